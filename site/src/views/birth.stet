// The start of a life: what it inherits, and what it will be called.
import ../game
import ../rules/lineage { lives }
import ../rules/names { NameFault, longest_name }
import ../rules/stores { Account }
import ../rules/times { Sign }
import ./parts { Entries, ordinal }

pub view Birth(dues: Account?) {
  <section class="telling">
    if dues is some(account) { <Inheritance account={account}/> } else { <Founding/> }
  </section>
  <NameForm key={game.living.number}/>
}

view Founding() {
  if game.is_unreadable {
    <p class="alert warning">"Your saved game couldn't be read, so this is a new one."</p>
  }
  <p class="kicker">"Nine thousand years ago"</p>
  <h2 id="telling" tabindex="-1">"A town with no streets"</h2>
  <p>
    "In Reedmound the houses stand wall to wall. People walk on the roofs, come in by ladder, and "
    "bury their dead beneath the floor, where they can still be heard."
  </p>
  <p>
    "You will lead one house for {lives} short lives. Each life that you finish becomes an ancestor, "
    "and advises the next. What goes well depends on the times, which are written in the sky. "
    <em>"The times will change. The advice will not."</em>
  </p>
}

view Inheritance(account: Account) {
  <p class="kicker">"The {ordinal(game.living.number)} life"</p>
  <h2 id="telling" tabindex="-1">
    if game.current.lineage.forgotten().is_empty() {
      "A child takes the ladder"
    } else {
      "A new house on the old walls"
    }
  </h2>
  <p>
    if turned_sign() is some(sign) {
      <strong>{news(sign)}</strong>
    } else {
      "The times are what they were."
    }
    " The household is yours now, with all that the dead have built and promised."
  </p>
  <Entries account={account}/>
}

fn turned_sign() -> Sign? {
  parent = try game.current.lineage.ancestors.last()
  Sign.all.first_where(sign => game.living.times.has(sign) and not parent.times.has(sign))
}

table news(sign: Sign) -> Str {
  :wet     => "The rains have come back."
  :dry     => "The river has shrunk to a thread."
  :roomy   => "Many have left, and there is room to build again."
  :crowded => "The town has filled to its last gap."
  :busy    => "There are travelers on the paths again."
  :empty   => "The travelers have stopped coming."
}

fn explain(fault: NameFault) -> Text {
  match fault {
    :blank => "You'll need a name to be remembered by."
    :too_long => "Nobody can remember more than {longest_name} letters."
    :taken => "Someone under the floor still answers to that."
  }
}

view NameForm() {
  var name = game.living.name
  live fault = game.current.lineage.name_fault(@name)

  <form class="actions naming" on.submit={game.play(:begin(@name))}>
    <label>
      "Your name"
      <input
        value={edit @name}
        autocomplete="off"
        aria-invalid={@fault is not none}
        aria-describedby="name-fault"
      />
    </label>
    <button class="primary" disabled={@fault is not none}>"Climb down the ladder"</button>
    <p id="name-fault" role="status">
      if @fault is some(fault) { {explain(fault)} }
    </p>
  </form>
}
