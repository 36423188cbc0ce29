// The best time for each lake, in seconds, by the lake's name.
import json { Json }
import ./lakes { Lake }

type Seconds = Int where 0 <= it

pub data Records { best: Map<Text, Seconds> = Map() }
pub Records is Json

pub fn Records.best_for(self, lake: Lake) -> Int? { @best.get(lake.name) }

// Returns true if this is the best time yet.
pub fn Records.note(edit self, lake: Lake, seconds: Seconds) -> Bool {
  claim result == (seconds < (old @best_for(lake) else seconds + 1))
  claim @best_for(lake) == min(seconds, old @best_for(lake) else seconds)
  claim every other: Lake {
    other == lake or @best_for(other) == (old self).best_for(other)
  }

  if @best_for(lake) is some(best) and best <= seconds { return false }
  @best[lake.name] = seconds
  true
}

test "only a quicker time is a record" {
  var records = Records {}
  expect [90, 95, 90, 89].map(seconds => records.note(:pond, seconds)) == [true, false, false, true]
  expect Lake.all.map(lake => records.best_for(lake)) == [some(89), none, none, none]
}
