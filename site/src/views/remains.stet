// The layers of the mound, newest first, with what each life left behind.
import icons { Icon }
import ../game
import ../pictures/stratum { Stratum }
import ../rules/estate { Bequest }
import ../rules/hearing { verdict }
import ./parts { kind_icon, ordinal }
import ./prospect { Figure, outlook }

pub view Remains() {
  lineage = game.current.lineage

  <section class="remains" aria-labelledby="remains">
    <h2 id="remains">"Deeper down: what remains"</h2>
    if game.current.bequests.is_empty() {
      <p class="untouched">
        "Only clean river clay, so far. Every wall and every oath will leave its mark here."
      </p>
    }
    for number in reverse 1..=lineage.living.number {
      left = game.current.bequests.filter(bequest => bequest.maker == number)
      if lineage.has_forgotten(number) or not left.is_empty() {
        <Layer number={number} left={left}/>
      }
    }
  </section>
}

view Layer(number: Int, left: [Bequest]) {
  lineage = game.current.lineage
  life = if number == lineage.living.number {
    some(lineage.living)
  } else {
    lineage.ancestor(number)
  }

  <div class="layer life-{number}" class.forgotten={life is none}>
    <Stratum number={number} has_bones={life is none}/>
    <div class="finds">
      <h3>{life?.shown_name() else "Someone"}" "<small>"the {ordinal(number)} life"</small></h3>
      if life is none {
        <p>
          if left.is_empty() {
            "No name, no advice, and nothing left but bones."
          } else if left.any(bequest => bequest.holds()) {
            "Nobody remembers who, or why. It holds all the same."
          } else {
            "Nobody remembers who, or why."
          }
        </p>
      }
      <ul>
        for bequest in left { <Find bequest={bequest}/> }
      </ul>
    </div>
  </div>
}

view Find(bequest: Bequest) {
  legacy = bequest.legacy
  prospect = game.current.prospect(bequest)

  <li class.ended={not bequest.holds()}>
    <Icon name={kind_icon(legacy.kind)}/>
    <span>"{legacy.title} "</span>
    if prospect is some(coming) { <small><Figure prospect={coming}/></small> }
    if bequest.answer is some(answer) {
      <small class="answered">" "<b>{verdict(legacy.kind, answer)}</b></small>
    }
    if prospect is some(coming) and outlook(coming) is some(words) {
      <small class="outlook">" {words}"</small>
    }
  </li>
}
