// The times that a life is lived in. They decide what goes well, and they change between lives.
import json { Json }

// A tide is something about the world that turns one way and then back.
pub type Tide = rain | town | paths

pub table Sign | tide: Tide | title: Str      | reason: Str {
  wet          | :rain      | "Wet years"     | "the years were wet"
  dry          | :rain      | "Dry years"     | "the years were dry"
  roomy        | :town      | "Room to build" | "the town had room to spare"
  crowded      | :town      | "Crowded town"  | "the town was crowded"
  busy         | :paths     | "Busy paths"    | "the paths were busy"
  empty        | :paths     | "Empty paths"   | "the paths were empty"
}

// The defaults are the times in which the house is founded.
pub data Times { is_dry: Bool = false, is_crowded: Bool = false, has_empty_paths: Bool = false }
pub Times is Json

pub fn Times.sign(self, tide: Tide) -> Sign {
  claim result.tide == tide

  match tide {
    :rain => if @is_dry { :dry } else { :wet }
    :town => if @is_crowded { :crowded } else { :roomy }
    :paths => if @has_empty_paths { :empty } else { :busy }
  }
}

pub fn Times.has(self, sign: Sign) -> Bool { @sign(sign.tide) == sign }

pub fn Times.turned(self, tide: Tide) -> Times {
  claim every other: Tide { (result.sign(other) != @sign(other)) == (other == tide) }

  match tide {
    :rain => Times { ..self, is_dry: not @is_dry }
    :town => Times { ..self, is_crowded: not @is_crowded }
    :paths => Times { ..self, has_empty_paths: not @has_empty_paths }
  }
}

test "the house is founded in wet years, with room to build and busy paths" {
  expect Sign.all.filter(sign => Times {}.has(sign)) == [:wet, :roomy, :busy]
}

test "a tide that turns twice is back where it was" (times: Times, tide: Tide) {
  expect times.turned(tide) != times
  expect times.turned(tide).turned(tide) == times
}
