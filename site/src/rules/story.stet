// The shape of a matter that a household has to settle. The words are in ../stories.
import ./estate { Legacy }
import ./stores { Store }
import ./times { Sign }

// `stake` is the store that gains or loses when a matter of this topic is settled.
pub table Topic | title: Str | stake: Store {
  grain         | "Grain"    | :grain
  marriage      | "Marriage" | :kin
  walls         | "Walls"    | :standing
}

pub table Party | title: Str {
  aurochs       | "The Aurochs"
  leopards      | "The Leopards"
  strangers     | "Strangers"
  family        | "Our own"
}

pub table Trouble | title: Str {
  need            | "A need"
  offer           | "An offer"
  quarrel         | "A quarrel"
}

// Every matter can be settled in the same three ways, which lets advice carry from one to another.
pub table Way | title: Str     | advice: Str {
  open        | "Open hand"    | "open your hand"
  closed      | "Closed hand"  | "close your hand"
  joined      | "Joined hands" | "join hands on a bargain"
}

// `deed` follows the word "I". The choice goes well in times that have the sign that it `needs`.
pub data Choice {
  label: Text,
  deed: Text,
  needs: Sign,
  well: Text,
  badly: Text,
  leaves: Legacy? = none,
}

// `recalled` follows the word "When".
pub data Story {
  title: Text,
  topic: Topic,
  party: Party,
  trouble: Trouble,
  scene: Text,
  recalled: Text,
  open: Choice,
  closed: Choice,
  joined: Choice,
}

pub fn Story.choice(self, way: Way) -> read Choice {
  match way {
    :open => @open
    :closed => @closed
    :joined => @joined
  }
}
