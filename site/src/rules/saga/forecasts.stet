// What the page can say of things to come. A move charges the very accounts that are shown here.
part of saga

// What a wall or an oath will do next.
pub type Prospect =
  // It gives or takes in each life, and has its hearing to come.
  | until_hearing(each_life: Entry, life: Int)
  // It gives or takes in each life, and no hearing is still to come, so leaving will settle it.
  | until_leaving(each_life: Entry)
  // The last life made it, so all that it will do is bring its price as the house leaves.
  | only_on_leaving(price: Entry)
  // The game ended while it still gave or took.
  | never_settled(each_life: Entry)

// This is none if it has been ended, or if the game is over and it never gave or took.
pub fn Saga.prospect(self, bequest: Bequest) -> Prospect? {
  if not bequest.holds() { return none }
  if bequest.maker >= lives {
    if @stage.is_over() { return none }

    // The last life can't be forgotten, so it's always there to bear witness.
    return :only_on_leaving(price(bequest.legacy, :end, true))
  }

  each_life = bequest.legacy.lasting_entry()
  if @stage.is_over() { return :never_settled(each_life) }

  // A hearing's moment has passed by the funeral.
  soonest = @lineage.living.number + (if @stage is :dead(_) { 1 } else { 0 })
  life = bequest.maker + lives_until_heard
  if bequest.answer is none and soonest <= life <= lives {
    :until_hearing(each_life, life)
  } else {
    :until_leaving(each_life)
  }
}

// At a funeral, this is what an ancestor made that will still come up, and when.
pub fn Saga.left_to_witness(self, maker: Int) -> List<(Legacy, Prospect)> {
  @bequests
    .filter(bequest => bequest.maker == maker)
    .filter_map(bequest => (bequest.legacy, try @prospect(bequest)))
}

// What an answer would do to the stores. The page shows this, and `play` charges it.
pub fn Saga.account_of_answer(self, bequest: Bequest, answer: Answer) -> Account {
  spec is_remembered = any ancestor in @lineage.ancestors { ancestor.number == bequest.maker }
  claim result == reckon(@stores, result.entries)
  claim if @bequests.has(bequest) {
    every store: Store {
      net(result.entries, store) == price_in(store, bequest.legacy, answer, is_remembered)
    }
  }

  reckon(@stores, [price(bequest.legacy, answer, testimony(@lineage, bequest) is not none)])
}

// What the heir's dues will do to the stores, whoever is forgotten.
pub fn Saga.account_of_dues(self, coming: Times) -> Account {
  reckon(@stores, dues(@bequests, coming))
}

// What leaving would do to the stores, if this ancestor were forgotten at the last funeral.
pub fn Saga.account_of_leaving(self, forgotten: Int?) -> Account {
  claim result == reckon(@stores, result.entries)

  // It's the price of ending all that still holds, with a witness for each maker who hasn't been
  // forgotten, before or now.
  claim if @lineage.can_bury(forgotten) {
    every store: Store {
      net(result.entries, store) == @bequests
        .filter(it => it.answer != :end)
        .sum(
          it => price_in(
            store,
            it.legacy,
            :end,
            not @lineage.has_forgotten(it.maker) and it.maker != forgotten,
          )
        )
    }
  }

  entries = @bequests
    .filter(bequest => bequest.holds())
    .map(bequest => price(bequest.legacy, :end, @lineage.will_remember(bequest.maker, forgotten)))
  reckon(@stores, entries)
}
