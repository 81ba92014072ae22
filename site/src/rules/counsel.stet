// What the dead say about a matter. They go by how alike it is to one of their own, and they aren't
// told the present times, so they can't allow for what has changed.
import ./lineage { Life, Lineage, Memory }
import ./matter { Matter }
import ./story { Way }

// A respect in which two matters can be alike.
pub table Echo | weight: Int {
  topic        | 3
  party        | 2
  trouble      | 2
  very_same    | 1
}

pub fn Echo.is_between(self, one: Matter, other: Matter) -> Bool {
  match self {
    :topic => one.story.topic == other.story.topic
    :party => one.story.party == other.story.party
    :trouble => one.story.trouble == other.story.trouble
    :very_same => one == other
  }
}

pub fn likeness(one: Matter, other: Matter) -> Int {
  claim result
    == (if one.story.topic == other.story.topic { 3 } else { 0 })
      + (if one.story.party == other.story.party { 2 } else { 0 })
      + (if one.story.trouble == other.story.trouble { 2 } else { 0 })
      + (if one == other { 1 } else { 0 })

  Echo.all.sum(echo => if echo.is_between(one, other) { echo.weight } else { 0 })
}

pub type Stance = urges | warns

pub data Advice { key speaker: Int, memory: Memory, stance: Stance }

// Of two memories that are equally alike, the earlier one comes to mind.
pub fn advise(ancestor: Life, matter: Matter) -> Advice? {
  claim (result is none) == ancestor.memories.is_empty()
  claim if result is some(advice) { is_true_to(ancestor, matter, advice) }

  // Someone who faced this very matter never talks about another one.
  claim if result is some(advice) and ancestor.memories.any(memory => memory.matter == matter) {
    advice.memory.matter == matter
  }

  memory = try ancestor.memories.max_by(memory => likeness(memory.matter, matter))
  Advice {
    speaker: ancestor.number,
    memory,
    stance: if memory.went_well { :urges } else { :warns },
  }
}

// The advice cites the ancestor's own life, nothing in that life was more like this matter, and it
// urges what went well and warns against what went badly.
pub spec fn is_true_to(ancestor: Life, matter: Matter, advice: Advice) -> Bool {
  advice.speaker == ancestor.number
    and ancestor.memories.has(advice.memory)
    and (every other in ancestor.memories {
      likeness(other.matter, matter) <= likeness(advice.memory.matter, matter)
    })
    and (advice.stance == :urges) == advice.memory.went_well
}

pub fn counsel(lineage: Lineage, matter: Matter) -> List<Advice> {
  claim result.size <= 3
  claim every advice in result { not lineage.has_forgotten(advice.speaker) }
  claim every advice in result {
    any ancestor in lineage.ancestors { is_true_to(ancestor, matter, advice) }
  }

  claim every ancestor in lineage.ancestors {
    ancestor.memories.is_empty() or any advice in result { advice.speaker == ancestor.number }
  }

  lineage.ancestors.filter_map(ancestor => advise(ancestor, matter))
}

// The town respects a house that heeds its dead. This is the standing that a way wins or loses,
// by whether more of them urge it or warn against it.
pub fn custom(voices: [Advice], way: Way) -> Int {
  spec lead = voices.count(advice => advice.memory.way == way and advice.stance == :urges)
    - voices.count(advice => advice.memory.way == way and advice.stance == :warns)
  claim result == if lead > 0 { 1 } else if lead < 0 { -1 } else { 0 }

  urging = voices.count(advice => advice.memory.way == way and advice.stance == :urges)
  warning = voices.count(advice => advice.memory.way == way and advice.stance == :warns)
  (urging - warning).clamp(-1, 1)
}

// Who urged the way that this life chose at a matter, or who warned against it, eldest first.
//
// Nothing has to be saved for this. Whoever is remembered now, and is older than that life, was
// under the floor all through it, and would say the same again. The forgotten can't be asked, so
// their advice goes with them.
pub fn who_said(lineage: Lineage, life: Int, memory: Memory, stance: Stance) -> List<Life> {
  claim every i in 1..result.size { result[i - 1].number < result[i].number }

  // Nobody is named who is forgotten, or who wasn't dead yet.
  claim every named in result { lineage.ancestors.has(named) and named.number < life }

  lineage.ancestors.filter(
    ancestor => ancestor.number < life
      and advise(ancestor, memory.matter) is some(advice)
      and advice.memory.way == memory.way
      and advice.stance == stance
  )
}

// The line that goes with one of this life's memories, if there's anyone to name.
pub fn whose_word(lineage: Lineage, life: Int, memory: Memory) -> Text? {
  claim (result is none)
    == every stance: Stance { who_said(lineage, life, memory, stance).is_empty() }

  sentences = Stance.all.filter_map(stance => {
    names =
      try listed(who_said(lineage, life, memory, stance).map(ancestor => ancestor.shown_name()))
    match stance {
      :urges => "{names} urged it."
      :warns => "{names} warned against it."
    }
  })

  if sentences.is_empty() { none } else { sentences.join(" ") }
}

fn listed(names: [Text]) -> Text? {
  last = try names.last()
  if names.size == 1 { last } else { "{names[..names.size - 1].join(", ")} and {last}" }
}
