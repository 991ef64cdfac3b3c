// How many matches the person has won, lost and tied against each rival.
import json { Json }
import ./rival { Rival }

pub type Outcome = won | lost | tied

pub type Record { counts: Map<(Rival, Outcome), Size> = Map() }
pub Record is Json

pub fn Record.new() -> Record {
  claim every rival: Rival {
    every outcome: Outcome { result.count(rival, outcome) == 0 }
  }

  Record {}
}

pub fn Record.count(self, rival: Rival, outcome: Outcome) -> Size {
  @counts.get((rival, outcome)) else 0
}

pub fn Record.add(edit self, rival: Rival, outcome: Outcome) {
  claim every other: Rival {
    every kind: Outcome {
      @count(other, kind) == (old self).count(other, kind) + Int(other == rival and kind == outcome)
    }
  }

  @counts[(rival, outcome)] = @count(rival, outcome) + 1
}
