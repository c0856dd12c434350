// A simulated beamline. Its motors have real positions, which the server only knows from their
// polls. They follow the rules for controllers in README.md, and nothing but the server's orders
// keeps them apart.
import json
import random
import server/scenarios { Reply, power_loss, start, wait }
import ../geometry { Travel }
import ../toys { Slide, Toy }
import ./beamline { connect }
import ./calls {
  Motor, begin, cancel, engineer, latest_run, planned_moves, save, stage, with_new_key,
}

// Each motor's last order took it from its origin toward its target, which is where it will settle.
pub data Rig {
  beamline: List<Toy>,
  arrangements: List<List<Int>>,
  motors: List<Motor>,
  origins: List<Int>,
  positions: List<Int>,
  targets: List<Int>,
  orders: List<(Int, Int)> = [],    // each motor that was sent somewhere, and where
  headings: Map<Int, Int> = Map(),  // the direction in which each motor last really went
}

// One of the sample's parking positions is in the slit's path, and the other is in the detector's.
pub fn Rig.new() -> Rig {
  detector = Toy {
    corner: [0, 100, 0],
    length: [20, 20, 20],
    axis: 0,
    cells_per_step: 2,
    stops: [0, 0, 100],
    goal: 0,
    travel: Travel { min: 0, max: 100 },
  }

  sample = Toy { ..detector, corner: [100, 0, 0], axis: 1, stops: [50, 0, 50] }
  slit = Toy { ..detector, corner: [0, 0, 0], stops: [50, 100] }
  Rig.of([detector, sample, slit], [[100, 50, 50], [50, 0, 0], [0, 100, 45], [39, 60, 0]])
}

pub fn Rig.drawn(edit rng: random.Rng, kind: toys.Kind) -> Rig {
  beamline = toys.draw_working(edit rng, kind)
  Rig.of(beamline, List.filled_by(4, _ => toys.draw_layout(edit rng, beamline)))
}

pub fn Rig.of(beamline: List<Toy>, arrangements: List<List<Int>>) -> Rig {
  starts = toys.starts(beamline)
  motors = List.filled_by(starts.size, i => {
    expect engineer().put("/stages/s{i}", json.encode(beamline[i].design())).status() == 201
    connect("s{i}", starts[i])
  })

  for choice, layout in arrangements {
    positions = Map.of_pairs(List.filled_by(layout.size, i => ("s{i}", layout[i])))
    expect save("a{choice}", json.encode(positions)).status() == 201
  }

  Rig { beamline, arrangements, motors, origins: starts, positions: starts, targets: starts }
}

// ## Motors

pub fn Rig.is_moving(self, motor: Int) -> Bool { @positions[motor] != @targets[motor] }

// Whether a motor can get to a step without touching another, or any of its unfinished move.
fn Rig.is_clear(self, motor: Int, to: Int) -> Bool {
  mover = @beamline[motor]
  mover.travel.min <= to <= mover.travel.max and every other, toy in @beamline {
    other == motor or not toys.may_touch(mover, (@positions[motor], to), toy, @taken_by(other))
  }
}

fn Rig.taken_by(self, motor: Int) -> (Int, Int) {
  (if @is_moving(motor) { @origins[motor] } else { @positions[motor] }, @targets[motor])
}

pub fn Rig.slide(edit self, motor: Int, steps: Int) {
  to = @targets[motor].clamp(@positions[motor] - steps, @positions[motor] + steps)
  expect @is_clear(motor, to)
  if to != @positions[motor] { @headings[motor] = (to - @positions[motor]).sign() }
  @positions[motor] = to
}

// A motor may miss by as much as its tolerance, though its limit switches stop it.
fn Rig.settles_at(self, motor: Int, to: Int) -> Int {
  toy = @beamline[motor]
  miss = (to + motor).floor_mod(2 * toy.tolerance + 1) - toy.tolerance
  (to + miss).clamp(toy.travel.min, toy.travel.max)
}

// A motor that's told to hold, or gets no order, takes a few steps to stop.
pub fn Rig.poll(edit self, motor: Int) {
  (position, moving) = (@positions[motor], @is_moving(motor))
  reply = @motors[motor].send(position, moving)
  if reply.end is :status(200) and reply.text_at("order") == "move" {
    expect @is_clear(motor, reply.int_at("to"))
    @orders.push((motor, reply.int_at("to")))
    if not moving { @origins[motor] = position }
    @targets[motor] = @settles_at(motor, reply.int_at("to"))
  } else {
    @targets[motor] = @targets[motor].clamp(position - 5, position + 5)
  }
}

// A motor that's `stalled` neither polls nor gets any further.
pub fn Rig.run_for(edit self, rounds: Int, stalled: Int? = none) {
  for _ in 0..rounds {
    for motor in 0..@motors.size {
      if stalled == motor { continue }
      @poll(motor)
      @slide(motor, 60)
    }
  }
}

// ## Against the model

// The position on record for a motor, which has to be within tolerance of where it really is.
pub fn Rig.recorded(self, motor: Int) -> Int {
  // Each needless request leaves a simulation with fewer faults that it can try.
  if @beamline[motor].tolerance == 0 { return @positions[motor] }

  position = stage(@motors[motor].name).int_at("position")
  expect (position - @positions[motor]).abs() <= @beamline[motor].tolerance
  position
}

// The model's view of bringing the stages from where they are to a layout.
pub fn Rig.heading_for(self, layout: [Int]) -> List<Toy> {
  List.filled_by(layout.size, i => {
    var toy = Toy { ..@beamline[i], goal: layout[i] }
    toy.stops[0] = @recorded(i)
    toy
  })
}

pub fn Rig.slides_in(self, run: Reply) -> List<Slide> {
  planned_moves(run).map(move => {
    mover = @motors.find_where(motor => motor.name == move.stage) else panic("no such stage")
    Slide { mover, from: move.from, to: move.to }
  })
}

// Starts a run, which has to do just as well as the model does.
pub fn Rig.expect_run_like(edit self, model: [Toy], arrangement: Str, stalled: Int? = none) {
  run = begin(arrangement)
  fewest = toys.fewest_moves(model) else {
    named = json.decode<List<Text>>(run.json_at("blocked.stages"))
    if stalled is some(motor) and named.has("s{motor}") {
      expect run.text_at("blocked.reason") == "silent" and named.size == 1
    } else {
      expect run.text_at("blocked.reason") == "no_way_through"
    }

    return
  }

  slides = @slides_in(run)
  expect toys.moves_in(model, slides).size == fewest
  @orders.clear()
  @run_for(3 * slides.size, stalled)
  expect latest_run() == `"complete"`

  // Apart from repeats, the motors were sent just the listed moves, in order.
  @orders.dedup()
  expect @orders == slides.map(slide => (slide.mover, slide.to))
  for motor, toy in model { expect stalled == motor or @recorded(motor) == toy.goal }
  for slide in slides {
    backlash = model[slide.mover].backlash
    expect backlash == 0 or @headings.get(slide.mover) == backlash.sign()
  }
}

// Whatever has happened, the stages can still be brought to any arrangement that they can reach.
pub fn Rig.expect_to_recover(edit self, choice: Int) {
  @run_for(25)
  @expect_run_like(@heading_for(@arrangements[choice]), "a{choice}")
}

// ## Mishaps

pub fn Rig.suffer_mishaps(edit self, edit rng: random.Rng) {
  var run = begin("a0"), delayed = List<(Motor, Int, Bool)>()
  for _ in 0..400 {
    motor = rng.below(@motors.size)
    (position, moving) = (@positions[motor], @is_moving(motor))
    match rng.below(102) {
      0..=39 => @poll(motor)
      40..=69 => @slide(motor, rng.below(@beamline[motor].travel.max * 3 / 5))
      70..=74 => _ = @motors[motor].send(position, moving)  // Its reply is lost.
      75..=79 => {
        delayed.push((@motors[motor], position, moving))
        @motors[motor].sequence += 1
      }
      80..=84 => if delayed.pop() is some((sender, old_position, was_moving)) {
        var late = copy sender
        _ = late.send(old_position, was_moving)
      }
      85..=94 => {
        started = begin("a{rng.below(4)}")
        if started.status() == 201 { run = started }
      }
      95..=96 => _ = cancel(run)
      97..=98 => wait(6s)
      99..=100 => {
        name = @motors[motor].name
        @motors[motor] = Motor { name, client: with_new_key(name, "/stages/{name}/key") }
      }
      else => {
        power_loss()
        start([])
      }
    }
  }
}

// Gets partway through a run. It's then left to finish, or ended in one of the ways that it can be.
pub fn Rig.interrupt(edit self, run: Reply, edit rng: random.Rng) {
  for _ in 0..rng.below(3 * run.int_at("moves.size") + 1) {
    for motor in 0..@motors.size {
      @poll(motor)
      @slide(motor, rng.below(8))
    }
  }

  match rng.below(5) {
    0 => _ = cancel(run)
    1 => wait(11s)
    2 => @targets = @positions  // Any motor that's moving stops short, which is drift.
    3 => {
      power_loss()
      wait(11s)
      start([])
    }
    else => {}
  }

  @run_for(2)
  while latest_run() == `"running"` { @run_for(2) }
}
