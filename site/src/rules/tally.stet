// The figures that the ending shows.

// `heeded` counts the choices that the dead favored, and `misled` those of them that went badly.
pub data Tally { settled: Int = 0, went_well: Int = 0, heeded: Int = 0, misled: Int = 0 }

pub fn Tally.count(edit self, went_well: Bool, was_heeded: Bool) {
  claim counts(old self, self, went_well, was_heeded)

  @settled += 1
  if went_well { @went_well += 1 }
  if was_heeded { @heeded += 1 }
  if was_heeded and not went_well { @misled += 1 }
}

pub spec fn counts(before: Tally, after: Tally, went_well: Bool, was_heeded: Bool) -> Bool {
  after.settled == before.settled + 1
    and after.went_well == before.went_well + (if went_well { 1 } else { 0 })
    and after.heeded == before.heeded + (if was_heeded { 1 } else { 0 })
    and after.misled == before.misled + (if was_heeded and not went_well { 1 } else { 0 })
}
