// The layers of the mound, newest first, with what each life left behind.
import icons { Icon }
import ../game
import ../pictures/stratum { Stratum }
import ../rules/estate { Bequest }
import ../rules/hearing { verdict }
import ../rules/saga { promise }
import ./parts { Amount, kind_icon, ordinal, outlook }

pub view Remains() {
  lineage = game.current.lineage

  <section class="remains" aria-labelledby="remains">
    <h2 id="remains">"Deeper down: what remains"</h2>
    if game.current.bequests.is_empty() {
      <p class="untouched">
        "Only clean river clay, so far. Every wall and every oath will leave its mark here."
      </p>
    }
    for number in reverse 1..=lineage.living.number {
      left = game.current.bequests.filter(bequest => bequest.maker == number)
      if lineage.has_forgotten(number) or not left.is_empty() {
        <Layer number={number} left={left}/>
      }
    }
  </section>
}

view Layer(number: Int, left: [Bequest]) {
  lineage = game.current.lineage
  life = if number == lineage.living.number {
    some(lineage.living)
  } else {
    lineage.ancestor(number)
  }

  <div class="layer life-{number}" class.forgotten={life is none}>
    <Stratum number={number} has_bones={life is none}/>
    <div class="finds">
      <h3>{life?.shown_name() else "Someone"}" "<small>"the {ordinal(number)} life"</small></h3>
      if life is none {
        <p>
          if left.is_empty() {
            "No name, no advice, and nothing left but bones."
          } else if left.any(bequest => bequest.holds()) {
            "Nobody remembers who, or why. It holds all the same."
          } else {
            "Nobody remembers who, or why."
          }
        </p>
      }
      <ul>
        for bequest in left { <Find bequest={bequest}/> }
      </ul>
    </div>
  </div>
}

view Find(bequest: Bequest) {
  legacy = bequest.legacy
  promised = promise(bequest)
  prospect = game.current.prospect(bequest)

  <li class.ended={not bequest.holds()}>
    <Icon name={kind_icon(legacy.kind)}/>
    <span>"{legacy.title} "</span>
    if promised is :each_life(entry) and bequest.holds() {
      <small><Amount store={entry.store} amount={entry.amount}/>" each life"</small>
    } else if promised is :on_leaving(entry) and prospect is not none {
      <small><Amount store={entry.store} amount={entry.amount}/>" on leaving"</small>
    }
    if bequest.answer is some(answer) {
      <small class="answered">" "<b>{verdict(legacy.kind, answer)}</b></small>
    }
    if promised is :each_life(_) and prospect is some(coming) {
      <small class="outlook">" {outlook(coming)}"</small>
    }
  </li>
}
