// Where a game stands. Each stage has its own screen, and takes one kind of move until it's over.
import json { Json }
import ./estate { Bequest }
import ./lineage { Memory }
import ./matter { Matter }
import ./stores { Account }
import ./times { Times }

pub type Stage =
  | born(dues: Account?)
  | facing(Matter)
  | settled(Memory, Account)
  | hearing(Bequest)
  | heard(Bequest, Account)
  | dead(coming: Times)
  | left(Account)
  // Only a game that was finished before leaving had an account ends like this. No move leads here.
  | departed
  | died_out(Account)

pub Stage is Json

pub fn Stage.has_lasted(self) -> Bool { self is :left(_) | :departed }

pub fn Stage.is_over(self) -> Bool { @has_lasted() or self is :died_out(_) }

// The gains and losses that led to this stage, if it lists any.
pub spec fn Stage.account(self) -> Account? {
  match self {
    :born(account) => account
    :settled(_, account) | :heard(_, account) | :left(account) | :died_out(account) => account
    :facing(_) | :hearing(_) | :dead(_) | :departed => none
  }
}

pub fn matter_at_hand(stage: Stage) -> Matter? {
  match stage {
    :facing(matter) => matter
    :settled(memory, _) => memory.matter
    else => none
  }
}

pub fn bequest_at_hand(stage: Stage) -> Bequest? {
  match stage {
    :hearing(bequest) | :heard(bequest, _) => bequest
    else => none
  }
}
