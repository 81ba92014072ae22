// Small pieces that several parts of the page share.
import icons { Drawing, Icon }
import ../rules/estate { Kind }
import ../rules/stores { Account, Store, Stores }
import ../rules/story { Topic, Way }
import ../rules/times { Sign, Tide, Times }

pub table store_icon(store: Store) -> Drawing {
  :grain    => icons.wheat
  :kin      => icons.users
  :standing => icons.flame
}

pub table topic_icon(topic: Topic) -> Drawing {
  :grain    => icons.wheat
  :marriage => icons.heart
  :walls    => icons.brick_wall
}

pub table way_icon(way: Way) -> Drawing {
  :open   => icons.hand
  :closed => icons.hand_fist
  :joined => icons.handshake
}

pub table kind_icon(kind: Kind) -> Drawing {
  :wall => icons.brick_wall
  :oath => icons.link
}

table sign_icon(sign: Sign) -> Drawing {
  :wet     => icons.cloud_rain
  :dry     => icons.sun
  :roomy   => icons.trees
  :crowded => icons.boxes
  :busy    => icons.footprints
  :empty   => icons.wind
}

pub table ordinal(number: Int) -> Str {
  1    => "first"
  2    => "second"
  3    => "third"
  4    => "fourth"
  5    => "fifth"
  6    => "sixth"
  7    => "seventh"
  8    => "eighth"
  else => "next"
}

pub fn signed(amount: Int) -> Text {
  if amount < 0 { "−{-amount}" } else { "+{amount}" }
}

pub view Amount(store: Store, amount: Int) {
  <span class="amount" class.loss={amount < 0}>
    if amount == 0 { "nothing" } else { "{signed(amount)} {store.name}" }
  </span>
}

pub fn levels(stores: Stores) -> Text {
  Store.all.map(store => "{stores.level(store)} {store.name}").join(", ")
}

pub view Entries(account: Account) {
  <ul class="entries">
    for i, entry in account.entries key i {
      <li><span>"{entry.reason} "</span><Amount store={entry.store} amount={entry.amount}/></li>
    }
    if account.shortfall > 0 {
      <li>
        <span>"The house couldn't pay, so people left "</span>
        <Amount store={:kin} amount={-account.shortfall}/>
      </li>
    }
    for store in Store.all if account.surplus(store) > 0 {
      <li>
        <span>"More than the house can hold "</span>
        <Amount store={store} amount={-account.surplus(store)}/>
      </li>
    }
  </ul>
}

// The signs of some times. Those that differ from `beside` are marked.
pub view Signs(times: Times, beside: Times, ...ul) {
  <ul class="signs" ...>
    for tide in Tide.all {
      sign = times.sign(tide)
      has_changed = not beside.has(sign)
      <li
        class.changed={has_changed}
        title={if has_changed { some("This has changed") } else { none }}
      >
        <Icon name={sign_icon(sign)}/>
        {sign.title}
      </li>
    }
  </ul>
}
