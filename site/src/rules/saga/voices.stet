// Who speaks from under the floor as a game stands, and what they say.
part of saga

// What the dead say about the matter that's being faced, or that has just been settled.
pub fn Saga.voices(self) -> List<Advice> {
  claim result.size <= 3

  // Everyone who is remembered speaks of the matter at hand, from the likest thing in their life.
  claim if matter_at_hand(@stage) is some(matter) {
    result.size == @lineage.ancestors.size
      and every i in 0..result.size { is_true_to(@lineage.ancestors[i], matter, result[i]) }
  } else {
    result.is_empty()
  }

  claim if matter_at_hand(@stage) is some(matter) { result == counsel(@lineage, matter) }

  // Whatever the stage, nobody hears from the forgotten, or of a thing that never happened.
  claim every advice in result {
    any ancestor in @lineage.ancestors {
      ancestor.number == advice.speaker and ancestor.memories.has(advice.memory)
    }
  }

  match @stage {
    :facing(matter) => counsel(@lineage, matter)
    :settled(memory, _) => counsel(@lineage, memory.matter)
    else => []
  }
}

// What's said from under the floor at a hearing, before and after the answer.
pub fn Saga.witness(self) -> Testimony? {
  // The maker speaks just if they're remembered, and nobody bears witness at any other time.
  claim if bequest_at_hand(@stage) is some(bequest) {
    (result is none) == @lineage.has_forgotten(bequest.maker)
      and if result is some(told) { is_makers_own(@lineage, bequest, told) }
  } else {
    result is none
  }

  testimony(@lineage, try bequest_at_hand(@stage))
}

// Whether this ancestor is speaking to a choice that's still to be made.
pub fn Saga.is_speaking(self, number: Int) -> Bool {
  @stage is :facing(_) or (@stage is :hearing(_) and @witness()?.speaker == number)
}
