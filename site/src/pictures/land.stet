// The sky, the plain and the rest of the town, which show the times. They run on past both sides of
// the picture, to fill a wide window.
import ../rules/times { Times }
import ./people { Person }

pub view Land(times: Times) {
  if times.is_dry { <Sun/> } else { <RainClouds/> }
  <path
    class="hills"
    d="M-900 160 V120 q200 -30 400 5 t380 0 t300 12 L330 128 L412 62 l16 5 l20 22 l26 -14 l14 3 L590 132 q150 -22 300 0 t400 -10 t400 8 t500 -6 V160 Z"
  />
  <path
    class="snow"
    d="M412 62 l16 5 l14 15 l-15 -3 l-10 9 l-8 -9 l-16 -1 Z M474 75 l14 3 l17 10 l-18 -2 l-8 6 l-6 -8 l-12 -2 Z"
  />
  <rect class="plain" x="-900" y="146" width="3100" height="340"/>
  <path
    class="fields"
    d="M-40 205 l60 -22 h90 l-40 22 Z M85 205 l38 -22 h70 l-22 22 Z M-260 222 l90 -30 h90 l-70 30 Z M590 178 l-24 -16 h70 l40 16 Z"
  />
  <path class="river" d="M-900 190 q400 -40 700 -15 t420 -12 t260 8 t330 26 t500 -10 t990 10"/>
  <path class="trail" d="M560 147 q-70 8 -150 40 t-90 80"/>
  if not times.has_empty_paths { <Travelers/> }
  if times.is_crowded { <Crowd/> } else { <Trees/> }
  <Neighbors/>
}

view Sun() {
  <g class="sun">
    <circle cx="590" cy="58" r="50" opacity="0.3"/>
    <circle cx="590" cy="58" r="30"/>
  </g>
}

view RainClouds() {
  for (x, y) in [(-330, 70), (230, 78), (560, 46), (1330, 60)] key x {
    <g transform="translate({x} {y})">
      <path
        class="rain"
        d="M22 -10 l-16 62 M46 -14 l-18 70 M70 -10 l-16 62 M94 -14 l-18 70 M116 -10 l-15 58"
      />
      <path
        class="cloud"
        d="M0 0 a17 17 0 0 1 20 -22 a28 28 0 0 1 52 -8 a21 21 0 0 1 36 12 a13 13 0 0 1 14 22 H4 Z"
      />
    </g>
  }
}

view Travelers() {
  <g class="travelers">
    for (x, y) in [(508, 157), (482, 163), (452, 172), (420, 184), (394, 195)] key x {
      <Person x={x} y={y} size={F64(y - 100) / 250.0} cloth="#3f6475">
        <circle cx="12" cy="-40" r="9" fill="#f0dcb0"/>
      </Person>
    }
  </g>
}

view Trees() {
  for (x, y) in [
    (-420, 330), (-150, 300), (-70, 270), (30, 248), (64, 238), (636, 240), (676, 252), (1260, 290),
    (1420, 320),
  ]
      key x {
    <g transform="translate({x} {y})">
      <path d="M0 0 v-20" stroke="#5d4128" stroke-width="3"/>
      <path class="leaves" d="M-14 -16 a11 11 0 0 1 2 -19 a13 13 0 0 1 24 0 a11 11 0 0 1 2 19 Z"/>
    </g>
  }
}

// The heights and widths only have to look uneven, so they come from remainders.
view Crowd() {
  <g class="crowd">
    for tier in 0..3 {
      for i in 0..34 {
        x = i * 88 - 880 + tier * 37 + i * i % 23
        top = 214 + tier * (24 + tier * 14) + (i * 7 + tier * 5) % 4 * 8
        <rect class="tier-{tier}" x={x} y={top} width="104" height={480 - top}/>
        <path class="parapet" d="M{x} {top} h104"/>
        if (i + tier) % 2 == 0 {
          <path class="rungs" d="M{x + 22} {top} l4 -17 m7 0 l-4 17 m-5 -6 h7 m-6 -6 h7"/>
        }
      }
    }
  </g>
}

view Neighbors() {
  <g class="neighbors">
    <path d="M-6 480 V300 H132 V480 Z M568 480 V288 H700 V480 Z"/>
    <path class="beams" d="M8 314 H126 M584 302 H696"/>
    <path class="parapet" d="M-8 300 H132 M568 288 H702"/>
    <path
      class="rungs"
      d="M24 300 l7 -30 m11 0 l-7 30 m-9 -9 h11 m-9 -10 h11 M660 288 l7 -30 m11 0 l-7 30 m-9 -9 h11 m-9 -10 h11"
    />
    <path
      class="emblem"
      d="M50 372 q-26 -4 -22 -32 q6 19 26 20 h16 q20 -1 26 -20 q4 28 -22 32 l-5 30 q-7 6 -14 0 Z"
    />
    <path
      class="emblem"
      d="M594 366 l3 -12 l5 5 q8 -1 11 6 h42 q16 -2 12 -20 l4 -1 q6 22 -12 27 l3 27 h-6 l-8 -17 h-26 l-6 17 h-6 l1 -21 l-16 -3 Z"
    />
    <path class="spots" d="M620 371 h0 M629 375 h0 M637 370 h0 M645 375 h0 M653 372 h0"/>
    <text x="62" y="432">"Aurochs"</text>
    <text x="634" y="432">"Leopards"</text>
  </g>
}
