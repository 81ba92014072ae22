// The end of the house, and what is dug up long afterward.
import ../game
import ../rules/estate { Kind }
import ../rules/stores { Account, Stores }
import ./parts { Entries }

pub view Departure(leaving: Account?) {
  names = game.current.lineage.ancestors.map(ancestor => ancestor.shown_name())

  <section class="telling">
    <p class="kicker">"The house has lasted"</p>
    <h2 id="telling" tabindex="-1">{fortune(game.current.stores)}</h2>
    <p>
      "The last of you climbs out, pulls up the ladder and carries it across the river, saying "
      "three names: "
      <strong>{names.join(", ")}</strong>
      "."
    </p>
    if leaving is some(account) { <Entries account={account}/> }
    <Reckoning/>
  </section>
  <PlayAgain/>
}

pub view ColdHearth(account: Account) {
  <section class="telling">
    <p class="kicker">"No kin are left"</p>
    <h2 id="telling" tabindex="-1" class="badly">"The hearth goes cold"</h2>
    <p>"The neighbors borrow the ladder, and begin to throw their ashes in through the roof."</p>
    <Entries account={account}/>
    <Reckoning/>
  </section>
  <PlayAgain/>
}

pub fn fortune(stores: Stores) -> Str {
  match stores.grain + stores.kin + stores.standing {
    30.. => "The first house of the new town"
    18.. => "A good house, with jars to carry"
    else => "A thin house, but a living one"
  }
}

fn bequeathed(kind: Kind) -> Int {
  game.current.bequests.count(bequest => bequest.legacy.kind == kind)
}

view Reckoning() {
  tally = game.current.tally
  burials = game.living.number - 1

  <dl class="tally">
    <div><dt>"Matters that went well"</dt><dd>"{tally.went_well} of {tally.settled}"</dd></div>
    <div><dt>"Times you heeded the dead"</dt><dd>"{tally.heeded}"</dd></div>
    <div><dt>"Times that they misled you"</dt><dd>"{tally.misled}"</dd></div>
  </dl>
  <p class="dig">
    "Nine thousand years later, someone with a trowel finds {burials.with_noun("burial", "burials")}, "
    "{bequeathed(:wall).with_noun("added wall", "added walls")} and "
    "{bequeathed(:oath).with_noun("knotted cord", "knotted cords")}. "
    "She writes: “Purpose unknown. Probably ritual.”"
  </p>
}

view PlayAgain() {
  <div class="actions">
    <button type="button" class="primary" on.click={game.found_another()}>
      "Found another house"
    </button>
  </div>
}

expect fortune(Stores { grain: 12, kin: 12, standing: 6 }) == "The first house of the new town"
expect fortune(Stores { grain: 12, kin: 12, standing: 5 }) == "A good house, with jars to carry"
expect fortune(Stores { grain: 6, kin: 6, standing: 6 }) == "A good house, with jars to carry"
expect fortune(Stores { grain: 6, kin: 6, standing: 5 }) == "A thin house, but a living one"
