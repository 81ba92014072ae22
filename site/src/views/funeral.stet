// The end of a life.
import ../game
import ../rules/times { Times }
import ./ending { fortune }
import ./lessons { Lessons }
import ./parts { Entries, Signs, levels }

pub view Funeral(coming: Times) {
  life = game.living

  <section class="telling">
    <p class="kicker">"The end of a short life"</p>
    <h2 id="telling" tabindex="-1">"{life.shown_name()} has died"</h2>
    <p>"All of {life.shown_name()}'s advice will come from these four things."</p>
    <Lessons life={life}/>
    if life.has_heir() {
      <p class="kicker">"The times to come"</p>
      <Signs times={coming} beside={life.times} aria-label="The times to come"/>
      <HeirsDues coming={coming}/>
    } else {
      <Partings/>
    }
    if game.current.lineage.is_full() {
      <p class="summons">
        if life.has_heir() {
          "The floor is full, so the house must be pulled down and rebuilt on its old walls. "
        } else {
          "The town is moving across the river, and the house must be rebuilt there. "
        }
        "Only three names can go into the new one, and {life.shown_name()} will be one of them. "
        <strong>"Choose below whom to forget."</strong>
      </p>
    }
  </section>
  if not game.current.lineage.is_full() {
    <div class="actions">
      <button type="button" class="primary" on.click={game.play(:bury(none))}>
        "Bury {life.shown_name()} under the floor"
      </button>
    </div>
  }
}

view HeirsDues(coming: Times) {
  account = game.current.account_of_dues(coming)

  <p class="kicker">"The heir's dues"</p>
  if account.entries.is_empty() {
    <p class="why">"Nothing is due."</p>
  } else {
    <Entries account={account}/>
  }
  if account.after.kin == 0 { <p class="fatal">"No kin will be left."</p> }
}

view Partings() {
  <p class="kicker">"Once every oath is paid and every wall given up"</p>
  <ul class="entries partings">
    for ancestor in game.current.lineage.ancestors {
      after = game.current.account_of_leaving(ancestor.number).after
      <li>
        <span>"Forgetting {ancestor.shown_name()} leaves "<b>{levels(after)}</b>". "</span>
        if after.kin == 0 {
          <small class="fatal">"The hearth goes cold"</small>
        } else {
          <small>{fortune(after)}</small>
        }
      </li>
    }
  </ul>
}
