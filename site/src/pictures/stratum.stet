// One layer of the mound. Its walls line up with those of the house above.
import ./bones { Bones }

// The bones of those who are remembered have been lifted to the present floor, so only the
// forgotten are found down here.
pub view Stratum(number: Int, has_bones: Bool) {
  <svg viewBox="0 0 700 96" aria-hidden="true">
    <path d="M130 -96 h20 V192 h-20 Z M550 -96 h20 V192 h-20 Z" fill="url(#bricks)" opacity="0.55"/>
    <g fill="#b5643a" opacity="0.5">
      for i in 0..7 {
        (x, y) = ((i * 101 + number * 53) % 680, 16 + (i * 37 + number * 29) % 64)
        <path
          d="M0 0 l13 -3 l-3 8 l-7 1 Z"
          transform="translate({x} {y}) rotate({i * 70 + number * 40})"
        />
      }
    </g>
    <g transform="translate({180 + number * 97 % 220} 8)">
      if has_bones {
        <ellipse cx="60" cy="41" rx="60" ry="37" fill="#00000038"/>
        <g class="nameless"><Bones has_beads={false}/></g>
      } else {
        <circle
          cx="60"
          cy="41"
          r="18"
          fill="none"
          stroke="var(--pigment)"
          stroke-width="6"
          stroke-linecap="round"
          stroke-dasharray="0 8.08"
        />
      }
    </g>
  </svg>
}
