// These tests run the real server on a simulated network, disk and clock.
import json
import random
import server/access_test { Customer }
import server/request_search
import server/scenarios { Reply, power_loss, start, wait }
import ./geometry { Travel }
import ./toys { Slide, Toy }
import ./scenes/beamline { connect, cube, install }
import ./scenes/calls {
  Motor, begin, cancel, engineer, latest_run, planned_moves, position_and_reported, return_of, save,
  scientist, stage, with_new_key, with_server,
}

with scenarios

// ## A simulated beamline
// These motors have real positions, which the server only knows from their polls. They follow the
// rules for controllers in README.md, and nothing but the server's orders keeps them apart.

// Each motor's last order took it from its origin toward its target, which is where it will settle.
type Rig {
  beamline: List<Toy>,
  arrangements: List<List<Int>>,
  motors: List<Motor>,
  origins: List<Int>,
  positions: List<Int>,
  targets: List<Int>,
  orders: List<(Int, Int)> = [],    // each motor that was sent somewhere, and where
  headings: Map<Int, Int> = Map(),  // the direction in which each motor last really went
}

// One of the sample's parking positions is in the slit's path, and the other is in the detector's.
fn Rig.new() -> Rig {
  detector = Toy {
    corner: [0, 100, 0],
    length: [20, 20, 20],
    axis: 0,
    cells_per_step: 2,
    stops: [0, 0, 100],
    goal: 0,
    travel: Travel { min: 0, max: 100 },
  }

  sample = Toy { ..detector, corner: [100, 0, 0], axis: 1, stops: [50, 0, 50] }
  slit = Toy { ..detector, corner: [0, 0, 0], stops: [50, 100] }
  Rig.of([detector, sample, slit], [[100, 50, 50], [50, 0, 0], [0, 100, 45], [39, 60, 0]])
}

fn Rig.drawn(edit rng: random.Rng, kind: toys.Kind) -> Rig {
  beamline = toys.draw_working(edit rng, kind)
  Rig.of(beamline, List.filled_by(4, _ => toys.draw_layout(edit rng, beamline)))
}

fn Rig.of(beamline: List<Toy>, arrangements: List<List<Int>>) -> Rig {
  starts = toys.starts(beamline)
  motors = List.filled_by(starts.size, i => {
    expect engineer().put("/stages/s{i}", json.encode(beamline[i].design())).status() == 201
    connect("s{i}", starts[i])
  })

  for choice, layout in arrangements {
    positions = Map.of_pairs(List.filled_by(layout.size, i => ("s{i}", layout[i])))
    expect save("a{choice}", json.encode(positions)).status() == 201
  }

  Rig { beamline, arrangements, motors, origins: starts, positions: starts, targets: starts }
}

fn Rig.is_moving(self, motor: Int) -> Bool { @positions[motor] != @targets[motor] }

// Whether a motor can get to a step without touching another, or any of its unfinished move.
fn Rig.is_clear(self, motor: Int, to: Int) -> Bool {
  mover = @beamline[motor]
  mover.travel.min <= to <= mover.travel.max and every other, toy in @beamline {
    other == motor or not toys.may_touch(mover, (@positions[motor], to), toy, @taken_by(other))
  }
}

fn Rig.taken_by(self, motor: Int) -> (Int, Int) {
  (if @is_moving(motor) { @origins[motor] } else { @positions[motor] }, @targets[motor])
}

fn Rig.slide(edit self, motor: Int, steps: Int) {
  to = @targets[motor].clamp(@positions[motor] - steps, @positions[motor] + steps)
  expect @is_clear(motor, to)
  if to != @positions[motor] { @headings[motor] = (to - @positions[motor]).sign() }
  @positions[motor] = to
}

// A motor may miss by as much as its tolerance, though its limit switches stop it.
fn Rig.settles_at(self, motor: Int, to: Int) -> Int {
  toy = @beamline[motor]
  miss = (to + motor).floor_mod(2 * toy.tolerance + 1) - toy.tolerance
  (to + miss).clamp(toy.travel.min, toy.travel.max)
}

// A motor that's told to hold, or gets no order, takes a few steps to stop.
fn Rig.poll(edit self, motor: Int) {
  (position, moving) = (@positions[motor], @is_moving(motor))
  reply = @motors[motor].send(position, moving)
  if reply.end is :status(200) and reply.text_at("order") == "move" {
    expect @is_clear(motor, reply.int_at("to"))
    @orders.push((motor, reply.int_at("to")))
    if not moving { @origins[motor] = position }
    @targets[motor] = @settles_at(motor, reply.int_at("to"))
  } else {
    @targets[motor] = @targets[motor].clamp(position - 5, position + 5)
  }
}

// A motor that's `stalled` neither polls nor gets any further.
fn Rig.run_for(edit self, rounds: Int, stalled: Int? = none) {
  for _ in 0..rounds {
    for motor in 0..@motors.size {
      if stalled == motor { continue }
      @poll(motor)
      @slide(motor, 60)
    }
  }
}

// The position on record for a motor, which has to be within tolerance of where it really is.
fn Rig.recorded(self, motor: Int) -> Int {
  // Each needless request leaves a simulation with fewer faults that it can try.
  if @beamline[motor].tolerance == 0 { return @positions[motor] }

  position = stage(@motors[motor].name).int_at("position")
  expect (position - @positions[motor]).abs() <= @beamline[motor].tolerance
  position
}

// The model's view of bringing the stages from where they are to a layout.
fn Rig.heading_for(self, layout: [Int]) -> List<Toy> {
  List.filled_by(layout.size, i => {
    var toy = Toy { ..@beamline[i], goal: layout[i] }
    toy.stops[0] = @recorded(i)
    toy
  })
}

fn Rig.slides_in(self, run: Reply) -> List<Slide> {
  planned_moves(run).map(move => {
    mover = @motors.find_where(motor => motor.name == move.stage) else panic("no such stage")
    Slide { mover, from: move.from, to: move.to }
  })
}

// Starts a run, which has to do just as well as the model does.
fn Rig.expect_run_like(edit self, model: [Toy], arrangement: Str, stalled: Int? = none) {
  run = begin(arrangement)
  fewest = toys.fewest_moves(model) else {
    named = json.decode<List<Text>>(run.json_at("blocked.stages"))
    if stalled is some(motor) and named.has("s{motor}") {
      expect run.text_at("blocked.reason") == "silent" and named.size == 1
    } else {
      expect run.text_at("blocked.reason") == "no_way_through"
    }

    return
  }

  slides = @slides_in(run)
  expect toys.moves_in(model, slides).size == fewest
  @orders.clear()
  @run_for(3 * slides.size, stalled)
  expect latest_run() == `"complete"`

  // Apart from repeats, the motors were sent just the listed moves, in order.
  @orders.dedup()
  expect @orders == slides.map(slide => (slide.mover, slide.to))
  for motor, toy in model { expect stalled == motor or @recorded(motor) == toy.goal }
  for slide in slides {
    backlash = model[slide.mover].backlash
    expect backlash == 0 or @headings.get(slide.mover) == backlash.sign()
  }
}

// Whatever has happened, the stages can still be brought to any arrangement that they can reach.
fn Rig.expect_to_recover(edit self, choice: Int) {
  @run_for(25)
  @expect_run_like(@heading_for(@arrangements[choice]), "a{choice}")
}

fn Rig.suffer_mishaps(edit self, edit rng: random.Rng) {
  var run = begin("a0"), delayed = List<(Motor, Int, Bool)>()
  for _ in 0..400 {
    motor = rng.below(@motors.size)
    (position, moving) = (@positions[motor], @is_moving(motor))
    match rng.below(102) {
      0..=39 => @poll(motor)
      40..=69 => @slide(motor, rng.below(@beamline[motor].travel.max * 3 / 5))
      70..=74 => _ = @motors[motor].send(position, moving)  // Its reply is lost.
      75..=79 => {
        delayed.push((@motors[motor], position, moving))
        @motors[motor].sequence += 1
      }
      80..=84 => if delayed.pop() is some((sender, old_position, was_moving)) {
        var late = copy sender
        _ = late.send(old_position, was_moving)
      }
      85..=94 => {
        started = begin("a{rng.below(4)}")
        if started.status() == 201 { run = started }
      }
      95..=96 => _ = cancel(run)
      97..=98 => wait(6s)
      99..=100 => {
        name = @motors[motor].name
        @motors[motor] = Motor { name, client: with_new_key(name, "/stages/{name}/key") }
      }
      else => {
        power_loss()
        start([])
      }
    }
  }
}

test "no stages collide, whichever polls are lost or late and whenever runs are canceled" {
  var rng = random.new(u64(each(0..20)))
  with_server(() => {
    var rig = Rig()
    rig.suffer_mishaps(edit rng)
    choice = rng.below(4)
    rig.expect_to_recover(choice)
    expect rig.positions == rig.arrangements[choice]
  })
}

test "no stages collide on a drawn beamline either" {
  set_time_limit(120s)
  var rng = random.new(u64(each(0..15)))
  kind = each(toys.Kind.all)
  with_server(() => {
    var rig = Rig.drawn(edit rng, kind)
    rig.suffer_mishaps(edit rng)
    rig.expect_to_recover(rng.below(4))
  })
}

test "on a drawn beamline, a stage that goes silent while moving blocks its path and no more" {
  set_time_limit(120s)
  var rng = random.new(u64(each(0..15)))
  kind = each(toys.Kind.all)
  with_server(() => {
    var rig = Rig.drawn(edit rng, kind)
    run = begin("a0")
    for motor in 0..rig.motors.size { rig.poll(motor) }
    stalled = List.filled_by(rig.motors.size, i => rig.is_moving(i)).find(true) else return

    // It's last heard one step from the end.
    rig.slide(stalled, (rig.targets[stalled] - rig.positions[stalled]).abs() - 1)
    rig.poll(stalled)
    wait(11s)
    for motor in 0..rig.motors.size {
      if motor == stalled { continue }
      for goal in [rig.beamline[motor].travel.min, rig.beamline[motor].travel.max] {
        var model = rig.heading_for(List.filled_by(rig.motors.size, i => rig.recorded(i)))
        model[motor].goal = goal
        model[stalled] = Toy {
          ..rig.beamline[stalled],
          silence: :on_way_to(run.int_at("moves.0.to")),
        }

        _ = save("aside", json.object().put("s{motor}", goal).finish())
        rig.run_for(1, stalled)
        rig.expect_run_like(model, "aside", stalled)
      }
    }
  })
}

// Gets partway through a run. It's then left to finish, or ended in one of the ways that it can be.
fn Rig.interrupt(edit self, run: Reply, edit rng: random.Rng) {
  for _ in 0..rng.below(3 * run.int_at("moves.size") + 1) {
    for motor in 0..@motors.size {
      @poll(motor)
      @slide(motor, rng.below(8))
    }
  }

  match rng.below(5) {
    0 => _ = cancel(run)
    1 => wait(11s)
    2 => @targets = @positions  // Any motor that's moving stops short, which is drift.
    3 => {
      power_loss()
      wait(11s)
      start([])
    }
    else => {}
  }

  @run_for(2)
  while latest_run() == `"running"` { @run_for(2) }
}

test "however runs end, none is complete until each stage that they moved aside is back" {
  set_time_limit(120s)
  var rng = random.new(u64(each(0..10)))
  kind = each(toys.Kind.flat, :slack)
  with_server(() => {
    tangle = toys.draw_tangle(edit rng, kind).map(toy => Toy { ..toy, silence: none })

    // The stages can always be parked where they began, so most runs have a plan.
    var rig = Rig.of(tangle.map(toy => Toy { ..toy, stops: [toy.start()] + toy.stops }), [])
    var owed = Map<Int, Int>()  // where each stage that was moved aside belongs
    for _ in 0..12 {
      layout = if rng.below(2) == 0 { toys.goals(tangle) } else { toys.starts(tangle) }
      listed = List
        .filled_by(tangle.size, i => i)
        .filter(i => tangle[i].goal != tangle[i].start() or rng.below(5) == 0)
      expect save("some", json.encode(Map.of(listed, i => ("s{i}", layout[i])))).status() < 300

      goals = List.filled_by(tangle.size, i => {
        if listed.has(i) { layout[i] } else { owed.get(i) else rig.recorded(i) }
      })

      model = rig.heading_for(goals)
      run = begin("some")
      expect (run.text_at("status") == "blocked") == (toys.fewest_moves(model) is none)
      if run.text_at("status") == "blocked" { continue }
      for slide in rig.slides_in(run) { owed[slide.mover] = goals[slide.mover] }
      owed.retain((motor, _) => not listed.has(motor))

      rig.interrupt(run, edit rng)
      if latest_run() == `"complete"` {
        expect List.filled_by(tangle.size, i => rig.recorded(i)) == goals
        owed.clear()
      }

      for motor in 0..tangle.size { expect return_of("s{motor}") == owed.get(motor) }
    }
  })
}

test "no stages collide if the server crashes or its disk fails as it issues a move" {
  with_server(() => {
    var rig = Rig()
    _ = begin("a0")
    simulate(() => rig.run_for(3))
    rig.expect_to_recover(1)
    expect rig.positions == rig.arrangements[1]
  })
}

// ## Every route

// Everyone shares the one beamline, so these tests are about roles.
fn set_up_customer(name: Str) -> Customer {
  y = if name == access_test.names[0] { 0 } else { 200 }
  var motor = install(name, cube(0, y, "x", [5_000]), 0)
  _ = install("{name}-slit", cube(0, y + 50, "x"), 0)
  _ = save(name, json.object().put(name, 10_000).put("{name}-slit", 0).finish())
  sam = scientist(name)

  _ = begin(name, sam)
  _ = motor.poll(0)
  _ = motor.poll(10_000)
  _ = save("{name}-home", json.object().put(name, 0).finish())
  _ = cancel(begin("{name}-home", sam))
  Customer {
    people: [engineer(), sam, motor.client],
    refused: [
      (sam, "POST PUT DELETE /* except /runs/*"),
      (sam, "/scientists/*"),
      (motor.client, "/* except /stages/:name/poll /healthz"),
    ],
  }
}

test "each route refuses the roles that it isn't for" {
  set_time_limit(5m)
  access_test.run(with_server, set_up_customer, [:shared("/*")])
}

// This sends thousands of generated requests, and fails if one breaks a rule in state.stet, causes
// a panic or gets a 500.
test "no sequence of requests breaks a rule" (seed: request_search.Seed) {
  request_search.run(with_server, seed, set_up_customer, except: ["POST /stages/:name/poll"])
}

// The search above can't replay a controller's key, so this sends the polls, which may say
// anything.
test "no sequence of reports breaks a rule" {
  var rng = random.new(u64(each(0..10)))
  positions = [-1, 0, 1, 50, 99, 100, 101, Int.min_value()]
  with_server(() => {
    var motors = Rig().motors
    for _ in 0..300 {
      motor = rng.below(3)
      seen = stage(motors[motor].name)
      position = if rng.below(4) == 0 {
        positions[rng.below(positions.size)]
      } else if seen.text_at("status") == "moving" {
        seen.int_at(if rng.below(2) == 0 { "path.to" } else { "path.from" })
      } else {
        seen.json_at("position").to_int() else 0
      }

      expect motors[motor].send(position, rng.below(10) == 0).status() == 200
      expect begin("a{rng.below(4)}").status() is 201 | 409
      if rng.below(40) == 0 { wait(9s) }
    }
  })
}

test "no sequence of jittery reports and new tolerances breaks a rule" {
  var rng = random.new(u64(each(0..10)))
  with_server(() => {
    var rig = Rig()
    for _ in 0..200 {
      motor = rng.below(3)
      name = rig.motors[motor].name
      if rng.below(5) == 0 {
        design = json.encode(Toy { ..rig.beamline[motor], tolerance: rng.below(5) }.design())
        expect engineer().put("/stages/{name}", design).status() is 200 | 409
      }

      seen = stage(name)
      is_arriving = seen.text_at("status") == "moving" and rng.below(2) == 0
      near = seen.json_at(if is_arriving { "path.to" } else { "position" }).to_int() else 10
      sent = near + rng.below(5) - 2
      expect rig.motors[motor].send(sent, rng.below(10) == 0).status() == 200
      if stage(name).text_at("status") != "lost" {
        (position, reported) = position_and_reported(name)
        expect reported == sent and 0 <= sent <= 100
        expect (sent - position).abs() <= seen.int_at("design.tolerance")
      }

      expect begin("a{rng.below(4)}").status() is 201 | 409
    }
  })
}
