// For a test that edits a game, such as to forge a save.
import json { Json }
import ../rules/estate { Bequest }
import ../rules/lineage { Life }
import ../rules/saga { Saga }
import ../rules/stage { Stage }
import ../rules/stores { Stores }
import ../rules/tally { Tally }

// A game as it's saved, but with no rules, so that a test can write anything in it.
pub data Draft {
  lineage: DraftLineage,
  bequests: List<Bequest>,
  stores: Stores,
  stage: Stage,
  tally: Tally,
}

pub data DraftLineage { living: Life, ancestors: List<Life> }

pub Draft is Json

pub fn draft_of(saga: Saga) -> Draft { json.decode<Draft>(json.encode(saga)) }

// This is none if the page would refuse the draft as a save.
pub fn Draft.read(self) -> Saga? { json.try_decode<Saga>(json.encode(self)) }

pub fn Draft.game(self) -> Saga { @read() else panic("no play could reach this") }
