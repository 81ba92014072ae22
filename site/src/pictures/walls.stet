// Each wall that can be built has its own place in the house, and each oath is a knotted cord.
import ../rules/estate { Bequest, Legacy }

pub view Bequests(bequests: [Bequest]) {
  for bequest in bequests if bequest.legacy.kind == :wall {
    <g class="wall life-{bequest.maker}" class.ended={not bequest.holds()}>
      <title>{bequest.legacy.title}</title>
      <Wall legacy={bequest.legacy}/>
    </g>
  }
  for i, bequest in bequests.filter(bequest => bequest.legacy.kind == :oath) {
    <g
      class="cord life-{bequest.maker}"
      class.ended={not bequest.holds()}
      transform="translate({540 - i * 11} 278)"
    >
      <title>{bequest.legacy.title}</title>
      <path d="M0 0 v{44 + i % 2 * 10} m-3 6 l3 -6 l3 6"/>
      for knot in 1..=3 { <circle cy={knot * 12 + i % 2 * 6} r="3.4"/> }
    </g>
  }
}

view Wall(legacy: Legacy) {
  match legacy {
    :shared_wall => <Bricks outline="M550 480 V278 h30 V480 Z"/>
    :own_wall => <Bricks outline="M116 480 V278 h34 V480 Z"/>
    :buttress => <Bricks outline="M150 480 V320 h10 l20 160 Z"/>
    :storeroom => <Bricks outline="M462 480 V352 H550 v10 H475 V480 Z"/>
    :drying_wall => {
      <path
        class="sheaves"
        d="M144 238 l-6 -16 m6 16 v-19 m0 19 l6 -16 M164 238 l-6 -16 m6 16 v-19 m0 19 l6 -16 M184 238 l-6 -16 m6 16 v-19 m0 19 l6 -16"
      />
      <Bricks outline="M130 262 v-24 h68 v24 Z"/>
    }
    :roof_room => {
      <Bricks outline="M466 262 v-66 h104 v66 Z"/>
      <path class="loft" d="M478 262 v-54 h80 v54 Z"/>
      <path class="bedding" d="M488 258 h44 m6 -1 h10"/>
    }
    :painted_wall => {
      <rect class="panel" x="304" y="322" width="140" height="62" rx="3"/>
      for i in 0..3 { <Crane x={332 + i * 42}/> }
    }
    // These are cords. They're listed so that a new wall can't be left undrawn.
    :brick_debt | :seed_debt | :blade_tithe | :promised_child | :herding_summer | :last_at_feast
      | :leopard_roof => {}
  }
}

view Bricks(outline: Str) {
  <path class="bricks" d={outline} fill="url(#bricks)"/>
}

pub view BrickPattern() {
  <pattern id="bricks" width="22" height="16" patternUnits="userSpaceOnUse">
    <rect width="22" height="16" fill="#9a5a38"/>
    <path d="M0 0.5 h22 M0 8.5 h22 M6 0 v8 M17 8 v8" stroke="#dcb98a" stroke-width="1.2"/>
  </pattern>
}

view Crane(x: Int) {
  <g class="crane" transform="translate({x} 356)">
    <path d="M-15 4 q10 -14 22 -5 q-6 10 -22 5 M-4 -4 l-12 -15 l17 11"/>
    <path d="M6 -1 q7 -8 1 -17 q0 -7 11 -3 M-2 4 v18 M1 4 l6 8 l-6 4" fill="none"/>
  </g>
}
