// Someone buried as the town buries its dead: on their side, with the knees drawn up. The drawing
// is 120 wide and 80 high.
pub view Bones(has_beads: Bool) {
  <g fill="none" stroke="currentColor" stroke-linecap="round" stroke-linejoin="round">
    <path d="M37 30 Q60 12 88 29" stroke-width="4" stroke-dasharray="1.5 4.6"/>
    <path
      d="M48 25 q-2 9 4 15 M55 22 q-2 11 4 18 M62 21 q-1 11 4 18 M69 22 q0 9 4 14"
      stroke-width="1.8"
    />
    <path d="M91 38 L60 55 M59 58 L90 59" stroke-width="4"/>
    <path
      d="M93 59 l3 7 m-1 -8 l6 5 M42 32 L52 50 L35 56 m0 0 l-7 -1 m7 1 l-6 3"
      stroke-width="2.4"
    />
  </g>
  <g fill="currentColor">
    <path d="M86 27 q11 -3 13 7 q0 8 -8 7 q-3 -7 -5 -14"/>
    <path
      fill-rule="evenodd"
      d="M15 35 a11.5 11 0 1 1 22 4 l-1 8 q-5 4 -10 1 l-1 -3 q-9 -1 -10 -10 Z M21 38 a3 3 0 1 0 6 0 a3 3 0 1 0 -6 0"
    />
  </g>
  if has_beads {
    <path
      d="M40 24 q6 9 0 21"
      fill="none"
      stroke="var(--pigment)"
      stroke-width="4.5"
      stroke-linecap="round"
      stroke-dasharray="0 5.2"
    />
  }
}
