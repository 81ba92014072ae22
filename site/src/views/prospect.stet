// The words for what a wall or an oath will do next.
import ../rules/saga { Prospect }
import ./parts { Amount, ordinal }

// What it gives or takes, and when, as in "+1 grain each life".
pub view Figure(prospect: Prospect, each_life: Str = "each life") {
  match prospect {
    :until_hearing(entry, _) | :until_leaving(entry) | :never_settled(entry) => {
      <Amount store={entry.store} amount={entry.amount}/>" {each_life}"
    }
    :only_on_leaving(entry) => {
      <Amount store={entry.store} amount={entry.amount}/>" on leaving"
    }
  }
}

// When it will come up. This is none if it never will, or if its figure already says so.
pub fn outlook(prospect: Prospect) -> Text? {
  match prospect {
    :until_hearing(_, life) => "To be heard in the {ordinal(life)} life"
    :until_leaving(_) => "To be settled on leaving"
    :only_on_leaving(_) | :never_settled(_) => none
  }
}
