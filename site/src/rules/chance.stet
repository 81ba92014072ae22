// All that's left to chance: which matter comes next, which tide turns, and what a child is called.
import random { Rng }
import ./estate { Bequest }
import ./lineage { Life, Lineage, lives, matters_in_a_life }
import ./matter { Matter }
import ./names { longest_name, name_key }
import ./story { Topic }
import ./times { Tide, Times }

// Nothing is kept of the forgotten, so an heir's name can't be checked against theirs. Instead each
// life has five names of its own to pass on, which no other life has.
const heir_names: List<Text> = [
  "Besh", "Kira", "Dunu", "Eshi", "Tamu",
  "Ilka", "Oren", "Nuala", "Sef", "Maru",
  "Yeva", "Hadi", "Luma", "Teshe", "Orsa",
  "Pell", "Wenna", "Zuri", "Anik", "Ruhe",
  "Isko", "Temmi", "Shan", "Uda", "Nesh",
  "Belu", "Koth", "Sura", "Mirru", "Ovi",
  "Daro", "Hesha", "Ennu", "Tirza", "Lek",
  "Gilu", "Senna", "Vash", "Okka", "Rimu",
]

const names_in_a_life = 5
claim heir_names.size == lives * names_in_a_life

// Each name, with the key by which names are compared.
const keyed_names: List<(Text, Text)> = heir_names.map(name => (name, name_key(name)))
claim keyed_names.all_distinct(it => it.1)

// Every life meets all three topics before it meets any of them again.
pub fn next_matter(lineage: Lineage, bequests: [Bequest], edit rng: Rng) -> Matter {
  proved require if is_founding(lineage) { bequests.is_empty() }
  proved require lineage.living.memories.size < matters_in_a_life
  claim never panics
  claim is_open(result, lineage.living, bequests)
  claim if is_founding(lineage) { result == :first_wall }
  claim is_due(result.story.topic, lineage.living)

  living = lineage.living
  if is_founding(lineage) { return :first_wall }

  topics = topics_due(living)
  possible = Matter.all.filter(
    matter => topics.has(matter.story.topic)
      and not has_met(living, matter)
      and not is_over(matter, bequests)
  )

  // However much has been built, each topic has a matter that leaves nothing behind. A life that
  // has met all three topics has met just one matter of each, and grain has a second such matter.
  prove possible.has(:empty_basket)
    or possible.has(:low_field)
    or possible.has(:shell_trader)
    or possible.has(:newcomers)

  draw(lineage, possible, edit rng)
}

// Draws lots, of which a fresher matter has more.
fn draw(lineage: Lineage, possible: [Matter], edit rng: Rng) -> Matter {
  proved require 1 <= possible.size <= Matter.all.size
  claim never panics
  claim possible.has(result)

  lots = possible.flat_map(matter => List.filled(freshness(lineage, matter), matter))
  rng.choice(lots) else panic("each matter has at least one lot")
}

pub spec fn is_due(topic: Topic, life: Life) -> Bool {
  not has_met_topic(life, topic) or every other: Topic { has_met_topic(life, other) }
}

spec fn has_met_topic(life: Life, topic: Topic) -> Bool {
  any memory in life.memories { memory.matter.story.topic == topic }
}

// Nobody meets a matter twice, or one that has already left a wall or an oath.
pub spec fn is_open(matter: Matter, life: Life, bequests: [Bequest]) -> Bool {
  (every memory in life.memories { memory.matter != matter })
    and (every bequest in bequests { not matter.can_leave(bequest.legacy) })
}

pub fn is_founding(lineage: Lineage) -> Bool {
  lineage.living.number == 1 and lineage.living.memories.is_empty()
}

fn topics_due(life: Life) -> List<Topic> {
  unmet = Topic.all.filter(topic => life.memories.all(memory => memory.matter.story.topic != topic))
  if unmet.is_empty() { Topic.all } else { unmet }
}

fn has_met(life: Life, matter: Matter) -> Bool {
  life.memories.any(memory => memory.matter == matter)
}

// A matter that has led to a wall or an oath is settled for good.
fn is_over(matter: Matter, bequests: [Bequest]) -> Bool {
  claim result == any bequest in bequests { matter.can_leave(bequest.legacy) }

  bequests.any(bequest => matter.legacies().has(bequest.legacy))
}

// History repeats itself now and then, but seldom three times running.
fn freshness(lineage: Lineage, matter: Matter) -> Size {
  claim 1 <= result <= 50

  match lineage.ancestors.count(ancestor => has_met(ancestor, matter)) {
    0 => 50
    1 => 20
    else => 1
  }
}

// The second life has the founder's times, so that the first advice is worth trusting. After that
// one tide turns with each life, though never the one that turned last.
pub fn coming_times(lineage: Lineage, edit rng: Rng) -> Times {
  proved require if lineage.ancestors.last() is some(parent) {
    can_follow(parent, lineage.living.times)
  }

  claim never panics
  claim can_follow(lineage.living, result)
  claim turns_nothing_back(lineage, result)

  now = lineage.living.times
  parent = lineage.ancestors.last() else return now
  steady = Tide.all.filter(tide => parent.times.sign(tide) == now.sign(tide))
  now.turned(rng.choice(steady) else panic("only one tide turns at a time"))
}

// Whether the heir of this life could have these times.
pub spec fn can_follow(life: Life, times: Times) -> Bool {
  turns = (if life.times.is_dry != times.is_dry { 1 } else { 0 })
    + (if life.times.is_crowded != times.is_crowded { 1 } else { 0 })
    + (if life.times.has_empty_paths != times.has_empty_paths { 1 } else { 0 })
  turns == if life.number == 1 { 0 } else { 1 }
}

pub spec fn turns_nothing_back(lineage: Lineage, coming: Times) -> Bool {
  now = lineage.living.times
  parent = lineage.ancestors.last() else return true
  every tide: Tide {
    parent.times.sign(tide) == now.sign(tide) or coming.sign(tide) == now.sign(tide)
  }
}

pub fn heir_name(lineage: Lineage, edit rng: Rng) -> Text {
  proved require lineage.living.number <= lives
  claim never panics
  claim 1 <= result.char_count() <= longest_name

  end = lineage.living.number * names_in_a_life
  offered = keyed_names[end - names_in_a_life..end]
  taken = (lineage.ancestors + [lineage.living]).map(life => name_key(life.name))
  unused = offered.filter(((_, key)) => not taken.has(key))

  // At most four names are taken, so one of the five is free.
  proof if unused.is_empty() { pigeonhole(offered, it => it.1, taken) }
  (name, _) = rng.choice(unused) else panic("there are more than four names")
  name
}
