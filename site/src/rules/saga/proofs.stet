// What's said before a move is borne out after it. These follow from the laws in laws.stet.
part of saga

// A new memory's line names just those who spoke about the chosen way, for what they said.
pub proof fn line_begins_true(before: Saga, way: Way, luck: Int, stance: Stance, named: Life) {
  require before.stage is :facing(_)

  spec after = before.after(:settle(way), luck)
  claim after.stage is :settled(memory, _)
    and who_said(after.lineage, after.lineage.living.number, memory, stance).has(named)
      == (before.lineage.ancestors.has(named) and any advice in before.voices() {
        advice.speaker == named.number and advice.memory.way == way and advice.stance == stance
      })

  // Settling leaves the graves alone, and each voice is the advice of the one ancestor with its
  // number.
  if before.stage is :facing(matter) {
    prove after.lineage.ancestors == before.lineage.ancestors
    prove after.stage is :settled(memory, _) and memory.matter == matter and memory.way == way
    prove every one in before.lineage.ancestors {
      every other in before.lineage.ancestors { one.number != other.number or one == other }
    }

    prove every advice in before.voices() {
      any ancestor in before.lineage.ancestors {
        advise(ancestor, matter) == advice and advice.speaker == ancestor.number
      }
    }

    prove if before.lineage.ancestors.has(named) and advise(named, matter) is some(advice) {
      before.voices().has(advice) and advice.speaker == named.number
    }
  }
}

// No later move adds anyone to a line, and only forgetting someone takes them out of it.
pub proof fn line_stays_true(
  before: Saga,
  move: Move,
  luck: Int,
  life: Int,
  memory: Memory,
  stance: Stance,
  named: Life,
) {
  require life <= before.lineage.living.number

  spec after = before.after(move, luck)
  claim who_said(after.lineage, life, memory, stance).has(named)
    == (who_said(before.lineage, life, memory, stance).has(named)
      and not after.lineage.has_forgotten(named.number))

  if is_allowed(before, move) { law_of_the_dead(before, move, luck) }

  // A burial adds nobody older than this life, and takes out nobody who isn't forgotten.
  prove every one in before.lineage.ancestors {
    every other in before.lineage.ancestors { one.number != other.number or one == other }
  }

  prove if named.number < life and after.lineage.ancestors.has(named) {
    before.lineage.ancestors.has(named)
  }

  prove if before.lineage.ancestors.has(named) {
    after.lineage.ancestors.has(named) or after.lineage.has_forgotten(named.number)
  }
}

// Whoever is forgotten, the maker's burial brings just what was promised, at whichever `moment` the
// promise was made. That's for each life if a life follows, and for leaving if none does.
pub proof fn promise_is_kept(
  moment: Saga,
  before: Saga,
  bequest: Bequest,
  forgotten: Int?,
  luck: Int,
) {
  require before.stage is :dead(_) and before.lineage.can_bury(forgotten)
  require before.bequests.has(bequest) and bequest.maker == before.lineage.living.number

  spec after = before.after(:bury(forgotten), luck)
  claim after.stage.account() is some(account) and match moment.prospect(bequest) {
    some(:until_hearing(entry, _) | :until_leaving(entry) | :never_settled(entry)) =>
      account.entries.has(entry) and after.lineage.living.number <= 8
    some(:only_on_leaving(entry)) => account.entries.has(entry) and after.lineage.living.number > 8
    none => moment.stage.is_over() and after.lineage.living.number > 8
  }

  law_of_the_living(before, :bury(forgotten), luck)
  law_of_the_stores(before, :bury(forgotten), luck)
}
