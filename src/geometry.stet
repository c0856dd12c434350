// A stage as an engineer describes it: a box that slides along one axis.
import json { Json }

// A length, exact to a picometer, since a microstep is seldom a whole number of nanometers.
pub type Millimeters = Decimal(9)

// These ranges are a kilometer, a millimeter a step, and a controller's 32-bit counter.
pub type Coordinate = Millimeters where -1_000_000 <= it <= 1_000_000
pub type StepLength = Millimeters where -1 <= it <= 1 and it != 0, "must be -1 to 1, and not 0"
pub type Position = Int where -2_147_483_648 <= it <= 2_147_483_647

pub type Axis = x | y | z

pub data Extent { min: Coordinate, max: Coordinate } where min <= max, "min can't be above max"
pub data Outline { x: Extent, y: Extent, z: Extent }
pub data Travel { min: Position, max: Position } where min <= max, "min can't be above max"

pub fn Travel.has(self, steps: Int) -> Bool { @min <= steps <= @max }

pub const max_parking = 8
pub type Parking = List<Position> where it.size <= max_parking, "can have at most 8 positions"

// How many steps a stage may be from where it's taken to be, on either side.
pub type Tolerance = Int where 0 <= it <= 1_000_000

// How many steps it takes to take up a lead screw's slack. Its sign is the direction in which the
// stage has to finish.
pub type Backlash = Int where -1_000_000 <= it <= 1_000_000

// `box` is where the stage is at step 0. A negative `mm_per_step` runs against the axis.
pub data Design {
  box: Outline,
  axis: Axis,
  mm_per_step: StepLength,
  travel: Travel,
  parking: Parking = [],
  tolerance: Tolerance = 0,
  backlash: Backlash = 0,
} where parking.all(spot => travel.has(spot)), "parking has to be within the travel limits"

pub Design is Json

// Whether each step is the same place in both.
pub fn Design.has_geometry_of(self, other: Design) -> Bool {
  @axis == other.axis and @mm_per_step == other.mm_per_step and @box == other.box
}

pub fn Design.is_within_tolerance(self, steps: Int, position: Position) -> Bool {
  position - @tolerance <= steps <= position + @tolerance
}

// Where a stage is first sent on its way to its destination. That's a turn on the side that it
// finishes from, unless going straight is sure to take it in the direction of its backlash. It's
// none if its limits leave no room for the turn.
pub fn Design.first_stop(self, from: Position, destination: Position) -> Position? {
  spec is_single = @backlash == 0
    or from == destination
    or (@backlash > 0 and destination > from + 2 * @tolerance)
    or (@backlash < 0 and destination < from - 2 * @tolerance)
  spec turns_at = if @backlash > 0 {
    min(destination - @backlash, destination - 2 * @tolerance - 1)
  } else {
    max(destination - @backlash, destination + 2 * @tolerance + 1)
  }

  spec has_room = turns_at - @travel.min >= @tolerance and @travel.max - turns_at >= @tolerance
  claim (result is none) == not (is_single or has_room)
  claim if result is some(stop) {
    stop == if is_single { destination } else { turns_at }
  }

  // **No finish from the wrong side,** wherever the motor really is at each end of its last move.
  claim if result is some(stop) and @backlash != 0 and from != destination {
    last_start = if stop == destination { from } else { stop }
    every start: Int, end: Int {
      if (start - last_start).abs() <= @tolerance and (end - destination).abs() <= @tolerance {
        (end - start).sign() == @backlash.sign()
      }
    }
  }

  // **No stage is lost at a turn,** wherever it settles within its tolerance.
  claim if result is some(stop) and stop != destination {
    every settled: Int {
      if (settled - stop).abs() <= @tolerance { @travel.min <= settled <= @travel.max }
    }
  }

  if @backlash == 0 or from == destination { return destination }

  // The motor may be off by its tolerance at each end, so a shorter move may not take it that way.
  (direction, sure_steps) = (@backlash.sign(), 2 * @tolerance + 1)
  if (destination - from) * direction >= sure_steps { return destination }
  turn = destination - direction * max(@backlash.abs(), sure_steps)
  if @travel.has(turn - @tolerance) and @travel.has(turn + @tolerance) { turn } else { none }
}

// ## Swept space

// Lengths from here on are in picometers.
pub data Span { low: Int, high: Int }
pub data Space { x: Span, y: Span, z: Span }

// The steps from one position to another, in either direction. A stage at rest has both the same.
pub data Stretch { from: Position, to: Position }

pub fn Stretch.at(position: Position) -> Stretch { Stretch { from: position, to: position } }

pub fn Stretch.has(self, steps: Int) -> Bool { min(@from, @to) <= steps <= max(@from, @to) }

pub fn Stretch.ends_before(self, steps: Int) -> Bool { @from < @to < steps or steps < @to < @from }

fn Span.meets(self, other: Span) -> Bool { @low <= other.high and other.low <= @high }

// Boxes that only touch meet too.
pub fn Space.meets(self, other: Space) -> Bool {
  @x.meets(other.x) and @y.meets(other.y) and @z.meets(other.z)
}

// The smallest space that holds both.
pub fn Space.joined(self, other: Space) -> Space {
  Space { x: @x.joined(other.x), y: @y.joined(other.y), z: @z.joined(other.z) }
}

fn Span.joined(self, other: Span) -> Span {
  Span { low: min(@low, other.low), high: max(@high, other.high) }
}

// All the space that the stage's box may take up along a stretch. That includes its tolerance
// beyond each end, even past its travel limits.
pub fn Design.sweep(self, stretch: Stretch) -> Space {
  start = stretch.from * @mm_per_step.units
  end = stretch.to * @mm_per_step.units
  slack = @tolerance * @mm_per_step.units.abs()
  slide = Span { low: min(start, end) - slack, high: max(start, end) + slack }
  still = Span { low: 0, high: 0 }
  Space {
    x: @box.x.moved_by(if @axis is :x { slide } else { still }),
    y: @box.y.moved_by(if @axis is :y { slide } else { still }),
    z: @box.z.moved_by(if @axis is :z { slide } else { still }),
  }
}

fn Extent.moved_by(self, slide: Span) -> Span {
  Span { low: @min.units + slide.low, high: @max.units + slide.high }
}

// ## What a collision is
// The claims use these, which speak of points and share nothing with `sweep` or `meets`.

pub spec data Point { x: Int, y: Int, z: Int }

// Whether the point is in the stage's box, once that has slid `shift` picometers from step 0.
spec fn covers(design: Design, shift: Int, point: Point) -> Bool {
  (x, y, z) = match design.axis {
    :x => (point.x - shift, point.y, point.z)
    :y => (point.x, point.y - shift, point.z)
    :z => (point.x, point.y, point.z - shift)
  }

  design.box.x.min.units <= x <= design.box.x.max.units
    and design.box.y.min.units <= y <= design.box.y.max.units
    and design.box.z.min.units <= z <= design.box.z.max.units
}

// Whether that shift leaves the stage within its tolerance of the stretch, even between two steps.
spec fn passes(design: Design, stretch: Stretch, shift: Int) -> Bool {
  step = design.mm_per_step.units
  first = min(stretch.from, stretch.to) - design.tolerance
  last = max(stretch.from, stretch.to) + design.tolerance
  first * step <= shift <= last * step or last * step <= shift <= first * step
}

// Whether two stages can't touch, wherever each of them is within tolerance of its stretch.
pub spec fn never_touch(a: Design, a_stretch: Stretch, b: Design, b_stretch: Stretch) -> Bool {
  every a_shift: Int, b_shift: Int, point: Point {
    if passes(a, a_stretch, a_shift) and passes(b, b_stretch, b_shift) {
      not (covers(a, a_shift, point) and covers(b, b_shift, point))
    }
  }
}

pub fn stay_apart(a: Design, a_stretch: Stretch, b: Design, b_stretch: Stretch) -> Bool {
  claim result == never_touch(a, a_stretch, b, b_stretch)

  (a_space, b_space) = (a.sweep(a_stretch), b.sweep(b_stretch))

  // If the two spaces meet, both stages can reach the lowest corner of what they share.
  spec corner = Point {
    x: max(a_space.x.low, b_space.x.low),
    y: max(a_space.y.low, b_space.y.low),
    z: max(a_space.z.low, b_space.z.low),
  }

  spec a_shift = shift_toward(a, a_stretch, corner)
  spec b_shift = shift_toward(b, b_stretch, corner)
  prove if a_space.meets(b_space) {
    passes(a, a_stretch, a_shift)
      and covers(a, a_shift, corner)
      and passes(b, b_stretch, b_shift)
      and covers(b, b_shift, corner)
  }

  not a_space.meets(b_space)
}

// The least shift within tolerance of the stretch at which the box reaches as far as the point.
spec fn shift_toward(design: Design, stretch: Stretch, point: Point) -> Int {
  gap = match design.axis {
    :x => point.x - design.box.x.max.units
    :y => point.y - design.box.y.max.units
    :z => point.z - design.box.z.max.units
  }

  step = design.mm_per_step.units
  max(gap, min(stretch.from * step, stretch.to * step) - design.tolerance * step.abs())
}
