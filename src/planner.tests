import random
import ./geometry { Axis, Design, Outline, Position, Stretch, Travel }
import ./samples { cube, extent }

fn moves(pieces: [Piece]) -> Text {
  plan(pieces).map(hop => "{hop.stage} {hop.path.to}").join(", ")
}

test "stages that don't have to wait for each other each move once" {
  pieces = List.filled_by(100, i => Piece.movable("s{i}", cube(0, i * 20, :x, [50]), 0, 100))
  expect plan(pieces).size == 100
}

test "stages on one rail move from the front" {
  pieces = List.filled_by(3, i => Piece.movable("s{i}", cube(i * 20, 0, :x), 0, 100))
  expect moves(pieces) == "s2 100, s1 100, s0 100"
}

test "a parking position is cleared by parking another stage" {
  pieces = [
    Piece.movable("detector", cube(0, 50, :x), 0, 100),
    Piece.movable("sample", cube(50, 0, :y, [0]), 50, 50),
    Piece.movable("slit", cube(0, 0, :x, [100]), 50, 50),
  ]
  expect moves(pieces) == "slit 100, sample 0, detector 100, sample 50, slit 50"
}

// The detector has to cross `count` screens that park easily, and then the sample.
fn gauntlet(count: Int, sample_parking: List<Int>) -> List<Piece> {
  long = Design { ..cube(0, 50, :x), mm_per_step: 1, travel: Travel { min: 0, max: 5_000 } }
  parking = [0, 1, 2, 3, 97, 98, 99, 100]
  var pieces = List.filled_by(count, i => {
    Piece.movable("screen-{i}", cube(200 + i * 20, 0, :y, parking), 50, 50)
  })

  pieces.push(Piece.movable("detector", long, 0, 5_000))
  pieces.push(Piece.movable("sample", cube(4_000, 0, :y, sample_parking), 50, 50))
  pieces
}

test "a path is cleared of 98 stages" { expect plan(gauntlet(98, [0])).size == 2 * 99 + 1 }

test "a chain of parking moves is found among many that don't matter" {
  var pieces = gauntlet(each(10, 40), [0])
  pieces.push(Piece.movable("slit", cube(3_950, 0, :x, [100]), 50, 50))
  pieces.push(Piece.movable("stop", cube(4_050, -50, :y, [0]), 50, 50))
  expect plan(pieces).size == 2 * (pieces.size - 1) + 1
}

test "only the stage that can't be parked is named, with the one that it blocks" {
  expect plan(gauntlet(each(0, 3, 98), [45])) fails Blockage {
    reason: :no_way_through,
    stages: ["detector", "sample"],
  }
}

test "a stage that blocks a parking position is named too" {
  var pieces = gauntlet(40, [0])
  pieces.push(Piece.fixed("slit", cube(4_000, 0, :x), Stretch.at(0)))
  expect plan(pieces) fails Blockage {
    reason: :no_way_through,
    stages: ["detector", "sample", "slit"],
  }
}

// ## Parking that doesn't clear the way

// `a` has to pass `count` blades, each of which is in its way from step 40 to step 60.
fn blades(count: Int, parking: List<Int>) -> List<Piece> {
  thin = Design {
    box: Outline { x: extent(0, 1), y: extent(50, 60), z: extent(0, 10) },
    axis: :x,
    mm_per_step: 1,
    travel: Travel { min: 0, max: 2_000 },
  }

  var pieces: List<Piece> = [Piece.movable("a", thin, 0, 2_000)]
  for i in 0..count {
    box = Outline { x: extent(10 + 10 * i, 15 + 10 * i), y: extent(0, 10), z: extent(0, 10) }
    pieces.push(Piece.movable("b{i}", Design { ..cube(0, 0, :y, parking), box }, 50, 50))
  }

  pieces
}

test "parking positions that don't clear the way add no moves" {
  count = each(4, 8, 12, 99)
  parking: List<Int> = each([45, 46, 47, 48, 49, 51, 52, 0], [45, 55, 0])
  expect plan(blades(count, parking)).size == 2 * count + 1
}

// ## A plain model
// Small stages on a millimeter grid, which it moves a step at a time. It shares no code with the
// planner or with geometry.stet.

data Toy {
  corner: [Int; 2],
  length: [Int; 2],
  axis: Size,
  sign: Int,
  stops: List<Position>,
  goal: Position,
}

fn Toy.low(self, axis: Int, steps: Int) -> Int {
  @corner[axis] + if axis == @axis { @sign * steps } else { 0 }
}

fn touch(a: Toy, a_steps: Int, b: Toy, b_steps: Int) -> Bool {
  every axis in 0..2 {
    a.low(axis, a_steps) <= b.low(axis, b_steps) + b.length[axis]
      and b.low(axis, b_steps) <= a.low(axis, a_steps) + a.length[axis]
  }
}

fn can_slide(toys: [Toy], layout: [Int], mover: Int, to: Int) -> Bool {
  every steps in min(layout[mover], to)..=max(layout[mover], to) {
    every other, toy in toys {
      other == mover or not touch(toys[mover], steps, toy, layout[other])
    }
  }
}

fn starts(toys: [Toy]) -> List<Int> { toys.map(toy => Int(toy.stops[0])) }
fn goals(toys: [Toy]) -> List<Int> { toys.map(toy => Int(toy.goal)) }

// Tries every layout, breadth first.
fn fewest_moves(toys: [Toy]) -> Int? {
  var distances = Map.of_pairs([(starts(toys), 0)]), queue = Deque<List<Int>>()
  queue.push_back(starts(toys))
  while queue.pop_front() is some(layout) {
    for mover, toy in toys {
      for stop in toy.stops {
        var next = copy layout
        next[mover] = stop
        if distances.has(next) or not can_slide(toys, layout, mover, stop) { continue }
        distances[next] = distances[layout] + 1
        queue.push_back(next)
      }
    }
  }

  distances.get(goals(toys))
}

fn random_toy(edit rng: random.Rng) -> Toy {
  stops: List<Position> = List.filled_by(1 + rng.below(4), _ => rng.below(13) - 6)
  Toy {
    corner: [rng.below(9), rng.below(9)],
    length: [rng.below(2), rng.below(2)],
    axis: rng.below(2),
    sign: rng.below(2) * 2 - 1,
    goal: stops[rng.below(stops.size)],
    stops,
  }
}

// Up to six stages, which touch neither at the start nor at the end.
fn random_toys(seed: u64) -> List<Toy> {
  var rng = random.new(seed), toys = List<Toy>()
  for _ in 0..2 + rng.below(5) {
    new = random_toy(edit rng)
    if toys.any(
      toy => touch(toy, toy.stops[0], new, new.stops[0]) or touch(toy, toy.goal, new, new.goal)
    ) {
      continue
    }

    toys.push(new)
  }

  toys
}

fn pieces_of(toys: [Toy]) -> List<Piece> {
  List.filled_by(toys.size, i => {
    toy = toys[i]
    design = Design {
      box: Outline {
        x: extent(toy.corner[0], toy.corner[0] + toy.length[0]),
        y: extent(toy.corner[1], toy.corner[1] + toy.length[1]),
        z: extent(0, 1),
      },
      axis: Axis.all[toy.axis],
      mm_per_step: if toy.sign > 0 { 1 } else { -1 },
      travel: Travel { min: -6, max: 6 },
      parking: toy.stops[1..],
    }

    Piece.movable("{i}", design, toy.stops[0], toy.goal)
  })
}

fn number_of(stage: Str) -> Int { stage.to_int() else panic("toys are named by number") }

fn expect_to_arrive(toys: [Toy], hops: [Hop]) {
  var layout = starts(toys)
  for hop in hops {
    mover = number_of(hop.stage)
    expect hop.path.from == layout[mover] and toys[mover].stops.has(hop.path.to)
    expect can_slide(toys, layout, mover, hop.path.to)
    layout[mover] = hop.path.to
  }

  expect layout == goals(toys)
}

// These stages have no plan, and would have one without any of them.
fn expect_all_to_block(named: [Toy]) {
  expect fewest_moves(named) is none
  for i in 0..named.size { expect fewest_moves(named[..i] + named[i + 1..]) is not none }
}

test "a plan is found whenever there is one, and has the fewest moves" {
  var parked = 0, blocked = 0
  for seed in 0..10_000 {
    toys = random_toys(u64(seed))
    hops = plan(pieces_of(toys)) catch blockage {
      expect blockage.reason is :no_way_through and fewest_moves(toys) is none
      expect_all_to_block(blockage.stages.map(stage => toys[number_of(stage)]))
      blocked += 1
      continue
    }

    expect_to_arrive(toys, hops)
    expect hops.size == fewest_moves(toys)
    :found(quick) = try_search(pieces_of(toys), :quickest) else panic("it tries everything")
    expect_to_arrive(toys, quick)
    if hops.size > toys.count(toy => toy.goal != toy.stops[0]) { parked += 1 }
  }

  // The samples do reach the hard cases.
  expect parked >= 100 and blocked >= 100
}
