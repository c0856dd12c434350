import ./geometry { Design, Position, Stretch }
import ./samples { cube }

fn outcome(pieces: [Piece], work: Int = 1_000_000) -> Text {
  var work_left = work
  match find(pieces, :shortest, edit work_left) {
    :found(hops) => hops.map(hop => "{hop.stage} {hop.path.to}").join(", ")
    :impossible => "impossible"
    :too_hard => "too hard"
  }
}

// The detector's path crosses the sample's when each is from 40 to 60.
fn detector() -> Piece { Piece.movable("detector", cube(0, 50, :x), 0, 100) }

fn sample(start: Position, goal: Position, parking: List<Int> = []) -> Piece {
  Piece.movable("sample", cube(50, 0, :y, parking), start, goal)
}

test "moves are ordered so that each has a clear path" {
  expect outcome([detector(), sample(50, 0)]) == "sample 0, detector 100"
  expect outcome([detector(), sample(0, 50)]) == "detector 100, sample 50"
  expect outcome([sample(50, 50)]) == ""
}

test "a stage is parked where it's out of the way, and brought back" {
  expect outcome([detector(), sample(50, 50, [40, 61])]) == "sample 61, detector 100, sample 50"
  expect outcome([detector(), sample(50, 50, [40, 60])]) == "impossible"
}

test "a stage that can't be moved blocks its whole stretch" {
  design = cube(50, 0, :y, [0])
  expect outcome([detector(), Piece.fixed("sample", design, Stretch { from: 0, to: 39 })])
    == "detector 100"
  expect outcome([detector(), Piece.fixed("sample", design, Stretch { from: 0, to: 100 })])
    == "impossible"
}

test "a pair that starts between its turn and its goal has to be clear all the way to the goal" {
  design = Design { ..cube(0, 50, :x), tolerance: 2, backlash: 20 }
  expect outcome([Piece.movable("detector", design, 35, 37), sample(50, 50, [0])])
    == "detector 17, detector 37"
  expect outcome([Piece.movable("detector", design, 35, 38), sample(50, 0)])
    == "sample 0, detector 18, detector 38"
}

test "a search that runs out of work doesn't call the plan impossible" {
  expect outcome([detector(), sample(50, 50, [0])], work: 1) == "too hard"
}
