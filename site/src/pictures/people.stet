// People are drawn standing on the origin, 60 high, and then put in their place.
import ../rules/story { Party }

pub view Person(
  x: Int,
  y: Int,
  size: F64,
  cloth: Literal,
  hair: Literal = "#2c1c14",
  children: view(),
  ...g,
) {
  <g transform="translate({x} {y}) scale({size})" ...>
    <path
      d="M-4 0 V-18 M4 0 V-18 M-7 -42 q-6 8 -4 18 M7 -42 q6 8 4 18"
      fill="none"
      stroke="#8a4f30"
      stroke-width="3.6"
      stroke-linecap="round"
    />
    <path d="M-7 -45 Q0 -48 7 -45 L10.5 -14 Q0 -11 -10.5 -14 Z" fill={cloth}/>
    <path d="M-8.5 -30 h17" stroke="#2c1c1466" stroke-width="1.6"/>
    <circle cy="-53" r="6.5" fill="#9c5c38"/>
    <path d="M-7.2 -51 a7.3 7.6 0 1 1 14.4 -2 q-8 0 -10 -4 q-1 4 -4.4 6" fill={hair}/>
    children()
  </g>
}

// Whoever has brought the matter stands on the roof, dressed as their people dress.
pub view Visitor(party: Party) {
  match party {
    :aurochs => <Person x={96} y={300} size={1.1} cloth="#4a3328" class="visitor aurochs">
      <path
        d="M-5 -58 q-11 -1 -9 -12 M5 -58 q11 -1 9 -12"
        fill="none"
        stroke="#fff6e0"
        stroke-width="3"
        stroke-linecap="round"
      />
    </Person>
    :leopards => <Person x={604} y={288} size={1.1} cloth="#e2a63d" class="visitor leopards">
      <path
        d="M-3 -40 h0 M4 -36 h0 M-5 -25 h0 M1 -21 h0 M6 -25 h0 M-6 -18 h0 M6 -17 h0"
        stroke="#2c1c14"
        stroke-width="2.8"
        stroke-linecap="round"
      />
    </Person>
    :strangers => <Person x={274} y={262} size={1.1} cloth="#3f6475" class="visitor strangers">
      <path d="M-13 0 L-11 -66" stroke="#4a3328" stroke-width="2" stroke-linecap="round"/>
      <path d="M7 -48 q14 -2 12 14 q-2 8 -10 6 Z" fill="#c9a468"/>
    </Person>
    :family => {}
  }
}
