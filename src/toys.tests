// A plain model of a beamline: small stages on a grid, which it moves a cell at a time.
// It shares no code with the planner or with geometry.stet.
import random
import ./geometry {
  Axis, Backlash, Design, Extent, Millimeters, Outline, Position, Tolerance, Travel,
}

// A drawn toy travels from this many steps below 0 to this many above.
const reach = 6

// It starts at the first of its `stops`, and the others are its parking positions.
pub data Toy {
  corner: [Int; 3],
  length: [Int; 3],
  axis: Size,
  cells_per_step: Int,
  stops: List<Position>,
  goal: Position,
  travel: Travel = Travel { min: -reach, max: reach },
  tolerance: Tolerance = 0,
  backlash: Backlash = 0,
  silence: Silence? = none,
}

pub type Silence = at_rest | on_way_to(Position)

pub fn Toy.start(self) -> Position { @stops[0] }

pub fn Toy.design(self) -> Design {
  extents = List.filled_by(3, axis => Extent {
    min: millimeters(@corner[axis]),
    max: millimeters(@corner[axis] + @length[axis]),
  })

  Design {
    box: Outline { x: extents[0], y: extents[1], z: extents[2] },
    axis: Axis.all[@axis],
    mm_per_step: millimeters(@cells_per_step),
    travel: @travel,
    parking: @stops[1..],
    tolerance: @tolerance,
    backlash: @backlash,
  }
}

// A cell is half a millimeter, so a step can pass over one.
fn millimeters(cells: Int) -> Millimeters { Millimeters.units(cells * 500_000_000) }

// ## Collisions

fn Toy.low(self, axis: Int, shift: Int) -> Int {
  @corner[axis] + if axis == @axis { shift } else { 0 }
}

fn touch(a: Toy, a_shift: Int, b: Toy, b_shift: Int) -> Bool {
  every axis in 0..3 {
    a.low(axis, a_shift) <= b.low(axis, b_shift) + b.length[axis]
      and b.low(axis, b_shift) <= a.low(axis, a_shift) + a.length[axis]
  }
}

// Whether two toys touch anywhere, if each may be anywhere between two steps.
pub fn may_touch(a: Toy, a_steps: (Int, Int), b: Toy, b_steps: (Int, Int)) -> Bool {
  (a_from, a_to) = (a_steps.0 * a.cells_per_step, a_steps.1 * a.cells_per_step)
  (b_from, b_to) = (b_steps.0 * b.cells_per_step, b_steps.1 * b.cells_per_step)
  any a_shift in min(a_from, a_to)..=max(a_from, a_to) {
    any b_shift in min(b_from, b_to)..=max(b_from, b_to) { touch(a, a_shift, b, b_shift) }
  }
}

// The steps between which a toy may be, on its way from one to another.
fn Toy.crosses(self, from: Int, to: Int) -> (Int, Int) {
  (min(from, to) - @tolerance, max(from, to) + @tolerance)
}

// The steps between which a toy may be, if it last stopped at this one.
fn Toy.occupies(self, steps: Int) -> (Int, Int) {
  @crosses(steps, if @silence is some(:on_way_to(end)) { end } else { steps })
}

// ## Plans

pub fn Toy.destinations(self) -> List<Position> {
  if @silence is none { @stops + [@goal] } else { [] }
}

pub data Slide { mover: Int, from: Int, to: Int }

// What a move is sent as. One to the goal becomes two, unless it goes in the direction of the
// backlash by more than twice the tolerance.
pub fn legs(toys: [Toy], move: Slide) -> List<Slide> {
  toy = toys[move.mover]
  if toy.backlash == 0 or move.to != toy.goal or move.from == move.to { return [move] }
  is_with_backlash = (move.to > move.from) == (toy.backlash > 0)
  if is_with_backlash and (move.to - move.from).abs() > 2 * toy.tolerance { return [move] }

  var turn = toy.goal - toy.backlash
  while (turn - toy.goal).abs() <= 2 * toy.tolerance { turn -= toy.backlash.sign() }
  [Slide { ..move, to: turn }, Slide { ..move, from: turn }]
}

// The moves that a plan counts as, which has to be just their legs.
pub fn moves_in(toys: [Toy], plan: [Slide]) -> List<Slide> {
  var moves = List<Slide>(), at = 0
  while plan.get(at) is some(first) {
    whole = Slide { ..first, to: toys[first.mover].goal }
    is_whole = has_room(toys, whole) and legs(toys, whole) == plan[at..].first_items(2)
    moves.push(if is_whole { whole } else { first })
    at += if is_whole { legs(toys, whole).size } else { 1 }
  }

  expect moves.flat_map(move => legs(toys, move)) == plan
  moves
}

// A turn has to be at least the tolerance inside the limits. Other stops only have to be within
// them.
fn has_room(toys: [Toy], move: Slide) -> Bool {
  toy = toys[move.mover]
  legs(toys, move).all(leg => {
    margin = if leg.to == move.to { 0 } else { toy.tolerance }
    toy.travel.min + margin <= leg.to <= toy.travel.max - margin
  })
}

pub fn can_move(toys: [Toy], layout: [Int], mover: Int, to: Int) -> Bool {
  move = Slide { mover, from: layout[mover], to }
  has_room(toys, move) and legs(toys, move).all(leg => can_slide(toys, layout, leg))
}

fn can_slide(toys: [Toy], layout: [Int], slide: Slide) -> Bool {
  mover = slide.mover
  path = toys[mover].crosses(slide.from, slide.to)
  every other, toy in toys {
    other == mover or not may_touch(toys[mover], path, toy, toy.occupies(layout[other]))
  }
}

pub fn starts(toys: [Toy]) -> List<Int> { toys.map(toy => Int(toy.start())) }
pub fn goals(toys: [Toy]) -> List<Int> { toys.map(toy => Int(toy.goal)) }

// Tries every layout, breadth first.
pub fn fewest_moves(toys: [Toy]) -> Int? {
  var distances = Map.of_pairs([(starts(toys), 0)]), queue = Deque<List<Int>>()
  queue.push_back(starts(toys))
  while queue.pop_front() is some(layout) {
    if layout == goals(toys) { return distances[layout] }
    for mover, toy in toys {
      for stop in toy.destinations() {
        var next = copy layout
        next[mover] = stop
        if distances.has(next) or not can_move(toys, layout, mover, stop) { continue }
        distances[next] = distances[layout] + 1
        queue.push_back(next)
      }
    }
  }

  none
}

// ## Drawn beamlines

// The most that a kind of beamline has of each thing. Its backlash may go either way.
pub table Kind | stages: Int | parking: Int | axes: Int | cells_per_step: Int | tolerance: Int
    | backlash: Int | has_trouble: Bool {
  flat    | 6  | 3 | 2 | 1 | 0 | 0 | false
  roomy   | 6  | 8 | 3 | 2 | 0 | 0 | true
  crowded | 16 | 3 | 3 | 2 | 0 | 0 | true
  loose   | 8  | 4 | 3 | 2 | 2 | 0 | true
  slack   | 6  | 4 | 3 | 2 | 1 | 4 | true
}

// `fewest_moves` may have to try them all.
const max_layouts = 5_000

// With trouble, some stages are silent, and now and then two touch at the start or at the end.
pub fn draw(edit rng: random.Rng, kind: Kind) -> List<Toy> {
  var toys = List<Toy>(), layouts = 1
  allows_touching = kind.has_trouble and rng.below(10) == 0
  for _ in 0..2 + rng.below(kind.stages - 1) {
    new = draw_toy(edit rng, kind)
    choices = max(1, Set.of(new.destinations()).size)
    if layouts * choices <= max_layouts
        and (allows_touching or toys.all(toy => fit_together(toy, new))) {
      toys.push(new)
      layouts *= choices
    }
  }

  toys
}

fn fit_together(a: Toy, b: Toy) -> Bool {
  not may_touch(a, a.occupies(a.start()), b, b.occupies(b.start()))
    and not may_touch(a, a.occupies(a.goal), b, b.occupies(b.goal))
}

fn draw_toy(edit rng: random.Rng, kind: Kind) -> Toy {
  stops = List.filled_by(1 + rng.below(kind.parking + 1), _ => draw_position(edit rng))
  toy = Toy {
    corner: [rng.below(9), rng.below(9), if kind.axes == 3 { rng.below(3) } else { 0 }],
    length: [rng.below(2), rng.below(2), 1 + rng.below(2)],
    axis: rng.below(kind.axes),
    cells_per_step: (1 + rng.below(kind.cells_per_step)) * (rng.below(2) * 2 - 1),
    goal: stops[rng.below(stops.size)],
    stops,
    tolerance: draw_between(edit rng, 0, kind.tolerance),
    backlash: draw_between(edit rng, -kind.backlash, kind.backlash),
  }

  if not kind.has_trouble { return toy }
  match rng.below(12) {
    0 => Toy { ..toy, goal: toy.start(), silence: :at_rest }
    1 => Toy { ..toy, goal: toy.start(), silence: :on_way_to(draw_position(edit rng)) }
    2 | 3 => Toy { ..toy, goal: toy.start() }
    4 | 5 => Toy { ..toy, goal: draw_position(edit rng) }
    else => toy
  }
}

fn draw_position(edit rng: random.Rng) -> Position { draw_between(edit rng, -reach, reach) }

// This draws nothing if there's no choice, so that a new column leaves the other kinds' beamlines
// as they were.
fn draw_between(edit rng: random.Rng, low: Int, high: Int) -> Int {
  if low == high { low } else { low + rng.below(high - low + 1) }
}

// Stages that could really be built: none is silent, and no two touch at the start.
pub fn draw_working(edit rng: random.Rng, kind: Kind) -> List<Toy> {
  var toys = List<Toy>()
  for drawn in draw(edit rng, kind) {
    new = Toy { ..drawn, goal: drawn.start(), silence: none }
    if toys.all(toy => fit_together(toy, new)) { toys.push(new) }
  }

  toys
}

// Where the stages are after some clear moves to any steps, which a plan may not be able to repeat.
pub fn draw_layout(edit rng: random.Rng, toys: [Toy]) -> List<Int> {
  var layout = starts(toys)
  for _ in 0..4 * toys.size {
    (mover, to) = (rng.below(toys.size), draw_position(edit rng))
    if can_slide(toys, layout, Slide { mover, from: layout[mover], to }) { layout[mover] = to }
  }

  layout
}

// Grows a beamline from one stage, keeping only the stages that call for more parking.
pub fn draw_tangle(edit rng: random.Rng, kind: Kind) -> List<Toy> {
  first = draw_toy(edit rng, :flat)
  var toys: List<Toy> = [Toy { ..first, goal: if first.start() < 0 { reach } else { -reach } }]
  var moves = 1
  for _ in 0..150 {
    if toys.size == 5 { break }
    new = draw_toy(edit rng, kind)
    if not toys.all(toy => fit_together(toy, new)) { continue }
    if fewest_moves(toys + [new]) is some(needed) and needed >= moves + 2 {
      toys.insert(rng.below(toys.size + 1), new)
      moves = needed
    }
  }

  toys
}
