// The layers of the mound, newest first, with what each life left behind.
import icons { Icon }
import ../game
import ../pictures/stratum { Stratum }
import ../rules/estate { Bequest }
import ./parts { Amount, kind_icon, ordinal }

pub view Remains() {
  lineage = game.current.lineage

  <section class="remains" aria-labelledby="remains">
    <h2 id="remains">"Deeper down: what remains"</h2>
    if game.current.bequests.is_empty() {
      <p class="untouched">
        "Only clean river clay, so far. Every wall and every oath will leave its mark here."
      </p>
    }
    for number in reverse 1..=lineage.living.number {
      left = game.current.bequests.filter(bequest => bequest.maker == number)
      if lineage.has_forgotten(number) or not left.is_empty() {
        <Layer number={number} left={left}/>
      }
    }
  </section>
}

view Layer(number: Int, left: [Bequest]) {
  lineage = game.current.lineage
  life = if number == lineage.living.number {
    some(lineage.living)
  } else {
    lineage.ancestor(number)
  }

  <div class="layer life-{number}" class.forgotten={life is none}>
    <Stratum number={number} has_bones={life is none}/>
    <div class="finds">
      <h3>{life?.name else "Someone"}" "<small>"the {ordinal(number)} life"</small></h3>
      if life is none {
        <p>
          if left.is_empty() {
            "No name, no advice, and nothing left but bones."
          } else {
            "Nobody remembers who, or why. It holds all the same."
          }
        </p>
      }
      <ul>
        for bequest in left {
          entry = bequest.legacy.lasting_entry()
          <li>
            <Icon name={kind_icon(bequest.legacy.kind)}/>
            <span>"{bequest.legacy.title} "</span>
            <small><Amount store={entry.store} amount={entry.amount}/>" each life"</small>
          </li>
        }
      </ul>
    </div>
  </div>
}
