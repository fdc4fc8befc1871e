// The player's best snowman on each hill.
import json { Json }

pub type Stars = Int where 0 <= it <= 3

// More stars win, and then a better shape.
pub data Score { stars: Stars, shape: Int }
pub Score is Json

// `best` goes by the hill's name.
pub data Records { best: Map<Text, Score> = Map() }
pub Records is Json

pub fn Records.add(edit self, hill: Str, score: Score) {
  // The hill keeps the better of its record and the new score, and no other hill is touched. So no
  // hill ever loses a star.
  claim if old @best.get(hill) is some(before) and not is_better(score, before) {
    @best.get(hill) == before
  } else {
    @best.get(hill) == score
  }

  claim every name: Text { name == hill or @best.get(name) == old @best.get(name) }

  if @best.get(hill) is some(best) and (best.stars, best.shape) >= (score.stars, score.shape) {
    return
  }

  @best[hill] = score
}

spec fn is_better(score: Score, other: Score) -> Bool {
  if score.stars == other.stars { score.shape > other.shape } else { score.stars > other.stars }
}

test "a record is replaced only by a better one" {
  var records = Records {}
  for (stars, shape) in [(2, 80), (2, 85), (1, 89), (2, 70)] {
    records.add("Knoll", Score { stars, shape })
  }

  expect records.best.get("Knoll") == Score { stars: 2, shape: 85 }
}
