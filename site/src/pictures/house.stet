// The house, cut open. It has a jar for each grain, a person for each kin, and a handprint for each
// standing.
import ../rules/lineage { Life, matters_in_a_life }
import ../rules/saga { Saga }
import ../rules/stores { most }
import ./people { Person }
import ./walls { Bequests, BrickPattern }

pub view House(saga: Saga) {
  is_lived_in = not saga.stage.is_over()

  <defs><BrickPattern/></defs>
  <g class="house" class.abandoned={not is_lived_in}>
    <Shell/>
    <Bequests bequests={saga.bequests}/>
    for i in 0..saga.stores.standing { <Handprint x={284 + i * 16} y={304 + i % 2 * 5}/> }
    <Oven is_lit={is_lived_in}/>
    if is_lived_in { <Ladder/> }
    <Breaths saga={saga}/>
    if is_lived_in {
      for i in 0..saga.stores.grain { <Jar x={490 + i % 3 * 23} y={480 - i / 3 * 28}/> }
      for i in 0..saga.stores.kin { <Relative place={i}/> }
      if saga.stage is :dead(_) {
        <Shroud life={saga.lineage.living}/>
      } else {
        <Head life={saga.lineage.living}/>
      }
    }
  </g>
  if saga.stage.has_lasted() { <Procession kin={saga.stores.kin}/> }
}

// Those who are left go off across the roofs, with the ladder over their heads.
view Procession(kin: Int) {
  <g class="procession">
    for i in 0..kin {
      <Person
        x={320 + kin * 11 - i * 22}
        y={262}
        size={1.0 - F64(i % 3) * 0.18}
        cloth={cloths[i % cloths.size]}
      >
        ""
      </Person>
    }
    <g class="ladder" transform="translate(430 206) rotate(-91) scale(0.8)"><Rungs/></g>
  </g>
}

// The voices of the dead rise through the floor.
view Breaths(saga: Saga) {
  for i, ancestor in saga.lineage.ancestors if saga.is_speaking(ancestor.number) {
    <path
      class="breath life-{ancestor.number}"
      d="M{280 + i * 24} 480 q-12 -20 0 -40 t0 -40 t0 -40"
    />
  }
}

view Shell() {
  <rect class="mud" x="130" y="266" width="440" height="214"/>
  <rect class="plaster" x="150" y="278" width="400" height="202"/>
  <path class="dado" d="M150 448 H550 V480 H150 Z"/>
  <path class="daylight" d="M208 266 h48 L372 480 H250 Z"/>
  <path class="roof" d="M126 262 H208 v16 H126 Z M256 262 H574 v16 H256 Z"/>
  <path class="beams" d="M140 271 H200 M270 271 H570"/>
}

view Ladder() {
  <g class="ladder" transform="translate(244 480) skewX(7)"><Rungs/></g>
}

view Rungs() {
  <path d="M0 0 V-250 M22 0 V-250" stroke-width="4"/>
  for rung in 1..=11 { <path d="M0 {rung * -21} h22" stroke-width="3"/> }
}

view Oven(is_lit: Bool) {
  if is_lit {
    <path class="smoke" d="M206 432 q-14 -40 4 -80 t18 -86 t-6 -70 t22 -70"/>
  }
  <path class="oven" d="M180 480 v-20 a27 30 0 0 1 54 0 v20 Z"/>
  <path class="mouth" d="M194 480 v-12 a13 14 0 0 1 26 0 v12 Z"/>
  if is_lit {
    <path class="fire" d="M198 480 q-2 -9 5 -14 q0 5 3 5 q-1 -8 4 -12 q9 12 6 21 Z"/>
  }
}

view Handprint(x: Int, y: Int) {
  <g class="handprint" transform="translate({x} {y})">
    <circle r="3.8"/>
    <path d="M-3 0 l-4 -3 M-2 -2 l-2 -7 M0 -2 v-8.5 M2 -2 l1.5 -7.5 M3 -1 l3.5 -5"/>
  </g>
}

view Jar(x: Int, y: Int) {
  <g class="jar" transform="translate({x} {y})">
    <ellipse cy="-24" rx="6.5" ry="4"/>
    <path d="M-5 0 q-11 -13 -2 -21 l-1 -3 h16 l-1 3 q9 8 -2 21 Z"/>
  </g>
}

// Where each of the kin stands, indoors or on the roof, and how tall they are.
const places = [
  (366, 480, 1.05), (392, 480, 0.7), (340, 262, 0.95), (418, 480, 1.0), (366, 262, 0.6),
  (444, 480, 0.85), (420, 262, 0.9), (344, 480, 0.55), (446, 262, 1.0), (392, 262, 0.7),
  (166, 480, 0.6), (312, 262, 0.55),
]

claim places.size == most

const cloths: List<Literal> = ["#c8a877", "#a8553a", "#8b7a55", "#e0c9a0", "#7d5a44"]

view Relative(place: Int) {
  (x, y, size) = places[place]

  <Person x={x} y={y} size={size} cloth={cloths[place % cloths.size]} class="relative">""</Person>
}

// The head of the household grows up, and then goes gray.
view Head(life: Life) {
  age = life.memories.size

  <Person
    x={304}
    y={480}
    size={1.2 + 0.1 * F64(min(age, 2))}
    cloth="var(--pigment)"
    hair={if age >= matters_in_a_life - 1 { "#cfc8bd" } else { "#2c1c14" }}
    class="life-{life.number}"
  >
    <path class="beads" d="M-6 -44 q6 9 12 0"/>
  </Person>
}

view Shroud(life: Life) {
  <g class="shroud life-{life.number}">
    <path d="M274 480 q-6 -24 14 -25 q10 -8 28 -4 q22 4 18 29 Z"/>
    <path d="M292 453 q-5 14 0 27 M306 450 q-5 15 0 30 M320 452 q-4 14 0 28" fill="none"/>
  </g>
}
