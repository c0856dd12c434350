import random
import ./arrangement { Arrangement }
import ./geometry { Backlash, Design, Outline, Position, Stretch, Travel }
import ./samples { cube, extent }
import ./stage { Move, Stage, Whereabouts }
import ./state { State }
import ./survey
import ./toys { Slide, Toy, fewest_moves }

fn moves(pieces: [Piece]) -> Text {
  plan(pieces).map(hop => "{hop.stage} {hop.path.to}").join(", ")
}

test "stages that don't have to wait for each other each move once" {
  pieces = List.filled_by(100, i => Piece.movable("s{i}", cube(0, i * 20, :x, [50]), 0, 100))
  expect plan(pieces).size == 100
}

test "stages on one rail move from the front" {
  pieces = List.filled_by(3, i => Piece.movable("s{i}", cube(i * 20, 0, :x), 0, 100))
  expect moves(pieces) == "s2 100, s1 100, s0 100"
}

test "a parking position is cleared by parking another stage" {
  pieces = [
    Piece.movable("detector", cube(0, 50, :x), 0, 100),
    Piece.movable("sample", cube(50, 0, :y, [0]), 50, 50),
    Piece.movable("slit", cube(0, 0, :x, [100]), 50, 50),
  ]
  expect moves(pieces) == "slit 100, sample 0, detector 100, sample 50, slit 50"
}

// ## A row of screens

// The far end of the detector's travel, which is past 99 screens.
const far = 21_000

fn long_detector(parking: List<Int> = [], backlash: Backlash = 0, goal: Position = far) -> Piece {
  travel = Travel { min: 0, max: far }
  design = Design { ..cube(0, 50, :x), travel, parking: parking.map(spot => spot), backlash }
  Piece.movable("detector", design, 0, goal)
}

// A stage that rests at step 50, and has to end there too.
fn resting(name: Str, design: Design) -> Piece { Piece.movable(name, design, 50, 50) }

// Where a place in the row is, along the detector's axis.
fn x_of(number: Int) -> Int { 200 + number * 200 }

// A screen is in the detector's way from step 40 to 60.
fn screen(number: Int, parking: List<Int>, backlash: Backlash = 0) -> Piece {
  resting("screen-{number}", Design { ..cube(x_of(number), 0, :y, parking), backlash })
}

fn row_of_screens(count: Int, parking: List<Int>, backlash: Backlash = 0) -> List<Piece> {
  List.filled_by(count, i => screen(i, parking, backlash))
}

// A slit is across its screen's way below step 36, while the slit is from 40 to 60.
fn slit(number: Int, parking: List<Int>) -> Piece {
  resting("slit-{number}", cube(x_of(number) - 50, 25, :x, parking))
}

// Every screen has to wait for its slit, and only two of a slit's parking positions help.
fn screens_behind_slits(count: Int) -> List<Piece> {
  row_of_screens(count, [45, 0, 1, 2, 10, 20, 25, 30])
    + List.filled_by(count, i => slit(i, [45, 46, 55, 60, 40, 41, 70, 30]))
}

// The last place in the row.
const last_place = 98

// The detector has to cross `count` screens that park easily, and then the last one.
fn gauntlet(count: Int, last_parking: List<Int>) -> List<Piece> {
  row_of_screens(count, [0, 1, 2, 3, 97, 98, 99, 100])
    + [long_detector(), screen(last_place, last_parking)]
}

test "a path is cleared of 98 stages" { expect plan(gauntlet(98, [0])).size == 2 * 99 + 1 }

test "a chain of parking moves is found among many that don't matter" {
  var pieces = gauntlet(each(10, 40), [0])
  pieces.push(resting("slit", cube(x_of(last_place) - 50, 0, :x, [100])))
  pieces.push(resting("stop", cube(x_of(last_place) + 50, -50, :y, [0])))
  expect plan(pieces).size == 2 * (pieces.size - 1) + 1
}

test "only the stage that can't be parked is named, with the one that it blocks" {
  expect plan(gauntlet(each(0, 3, 98), [45])) fails Blockage {
    reason: :no_way_through,
    stages: ["detector", "screen-98"],
  }
}

test "a stage that blocks a parking position is named too" {
  var pieces = gauntlet(40, [0])
  pieces.push(Piece.fixed("slit", cube(x_of(last_place), 0, :x), Stretch.at(0)))
  expect plan(pieces) fails Blockage {
    reason: :no_way_through,
    stages: ["detector", "screen-98", "slit"],
  }
}

// ## Parking that doesn't clear the way

test "parking positions that don't clear the way add no moves" {
  count = each(4, 8, 12, 99)
  parking: List<Int> = each([45, 46, 47, 48, 49, 51, 52, 0], [45, 55, 0])
  expect plan([long_detector()] + row_of_screens(count, parking)).size == 2 * count + 1
}

test "parking positions that don't clear the way to another's parking add no moves" {
  count = each(1, 4, 8, 20)
  expect plan([long_detector()] + screens_behind_slits(count)).size == 4 * count + 1
}

// These are too large for the model below. But one screen has nothing to do with the next, so each
// should get what it gets with the detector alone.
test "screens with drawn parking positions are planned as well together as apart" {
  var rng = random.new(u64(each(0..40)))
  var pieces: List<Piece> = [long_detector()], moves_apart = 1, stuck: Blockage? = none
  may_stick = rng.below(3) == 0
  for i in 0..1 + rng.below(40) {
    pair: List<Piece> = [
      screen(i, List.filled_by(1 + rng.below(8), _ => rng.below(61))),
      slit(i, List.filled_by(1 + rng.below(8), _ => 30 + rng.below(41))),
    ]
    alone = plan([long_detector()] + pair) catch blockage {
      if may_stick and stuck is none {
        stuck = blockage
        pieces += pair
      }

      continue
    }

    moves_apart += alone.size - 1
    pieces += pair
  }

  hops = plan(pieces) catch blockage {
    expect stuck == blockage
    return
  }

  expect stuck is none and hops.size == moves_apart
}

// ## Backlash among many stages

// Its goal is one step away, so only the way past that crosses the other stages.
fn overshooting_detector() -> Piece { long_detector(backlash: 1 - far, goal: 1) }

test "the way past a goal is cleared of 99 stages" {
  parking: List<Int> = each([0, 1, 2, 3, 97, 98, 99, 100], [45, 46, 47, 48, 49, 51, 52, 0])
  expect plan([overshooting_detector()] + row_of_screens(99, parking)).size == 2 * 99 + 2
}

test "the way past a goal is cleared in the fewest moves when parking has to be cleared too" {
  count = each(1, 4, 8, 20)
  expect plan([overshooting_detector()] + screens_behind_slits(count)).size == 4 * count + 2
}

test "stages with no room for their backlash are parked on the side that they finish from" {
  (count, backlash) = (each(4, 12, 99), each(51, -51))
  expect plan([long_detector()] + row_of_screens(count, [0, 100], backlash)).size == 2 * count + 1
}

test "a stage that couldn't come back from its parking is named, with the one that it blocks" {
  stuck = screen(last_place, [100], backlash: 51)
  pieces = [long_detector(), stuck] + row_of_screens(each(0, 98), [0, 100])
  expect plan(pieces) fails Blockage { reason: :no_way_through, stages: ["detector", "screen-98"] }
}

// ## Where the search gives out
// README.md gives the figures for the tangles of 7 and 26 stages. If the planner gets better at any
// of these, find harder ones.

fn detector_with_parking() -> Piece {
  long_detector([300, 500, 700, 900, 1_100, 1_500, 3_100, 5_100])
}

test "a tangle of seven or nine stages can get a few more moves than it needs" {
  (screens, planned) = each((3, 15), (4, 20))
  expect plan([detector_with_parking()] + screens_behind_slits(screens)).size == planned
}

test "a tangle of 25 stages can lose its plan when one is given parking that it doesn't need" {
  // Each slit in turn has to wait for a stop.
  stop_parking: List<Int> = [45, 46, 55, 60, 40, 41, 10, 0]
  others = row_of_screens(8, [45, 0, 1, 2, 10, 20, 25, 30])
    + List.filled_by(8, i => slit(i, [45, 46, 55, 60, 40, 41, 70, 71]))
    + List.filled_by(8, i => resting("stop-{i}", cube(x_of(i) + 22, -25, :y, stop_parking)))

  expect plan([long_detector()] + others).size == 49
  expect plan([detector_with_parking()] + others) fails Blockage { reason: :search_limit, .. }
}

test "so can a tangle of 26 stages that have at most two parking positions each" {
  // Two detectors, one above the other, cross the same tall screens in opposite directions.
  travel = Travel { min: 0, max: 2_700 }
  has_parking = each(false, true)
  lower = Design { ..cube(0, 50, :x), travel, parking: if has_parking { [1_300] } else { [] } }
  var pieces: List<Piece> = [
    Piece.movable("det0", lower, 0, 2_700),
    Piece.movable("det1", at_height(lower, 20, 30), 2_700, 0),
  ]

  for i in 0..12 {
    pieces.push(resting("screen{i}", at_height(cube(x_of(i), 0, :y, [0, 10]), 0, 40)))
    pieces.push(resting("slit{i}", at_height(cube(x_of(i) - 50, 25, :x, [0, 100]), 0, 40)))
  }

  if has_parking {
    expect plan(pieces) fails Blockage { reason: :search_limit, .. }
  } else {
    expect plan(pieces).size == 50
  }
}

fn at_height(design: Design, low: Int, high: Int) -> Design {
  Design { ..design, box: Outline { ..design.box, z: extent(low, high) } }
}

test "the stages that are named at the search limit get no plan by themselves either" {
  tangle = [long_detector()] + screens_behind_slits(49)
  bystander = Piece.movable("bystander", cube(0, 500, :x), 0, 100)
  names = tangle.map(piece => piece.name).sorted()
  pieces = each(tangle + [bystander], tangle)

  // Silence only ever takes the place of `no_way_through`.
  expect survey.Survey.ready(pieces, awaited: ["slit-0"]).plan()
    == :blocked(Blockage { reason: :search_limit, stages: names })
}

// ## Against a plain model

// These go through the survey, which is what decides how a silent stage is treated.
fn survey_of(beamline: [Toy]) -> survey.Survey {
  (long_ago, now) = (Moment.epoch(), Moment.epoch() + 10s)
  var state = State {}

  // An arrangement can't be empty, and it may be that no toy has to move.
  var positions: Map<Text, Position> = Map.of_pairs([("placeholder", 0)])
  for i, toy in beamline {
    // A stage that went silent was last heard at the end of its path, but it may be anywhere on it.
    whereabouts: Whereabouts = if toy.silence is some(:on_way_to(to)) {
      :underway(Move { path: Stretch { from: toy.start(), to }, position: to, issued_at: long_ago })
    } else {
      :resting(toy.start())
    }

    heard_at = if toy.silence is none { now } else { long_ago }
    state.stages.put("{i}", Stage { design: toy.design(), whereabouts, heard_at })
    if toy.goal != toy.start() { positions["{i}"] = toy.goal }
  }

  survey.of(state, Arrangement { positions }, now)
}

fn number_of(stage: Str) -> Int { stage.to_int() else panic("toys are named by number") }

// Returns the moves that the hops count as.
fn expect_to_arrive(beamline: [Toy], hops: [Hop]) -> List<Slide> {
  slides =
    hops.map(hop => Slide { mover: number_of(hop.stage), from: hop.path.from, to: hop.path.to })
  counted = toys.moves_in(beamline, slides)
  var layout = toys.starts(beamline)
  for move in counted {
    expect move.from == layout[move.mover] and beamline[move.mover].destinations().has(move.to)
    expect toys.can_move(beamline, layout, move.mover, move.to)
    layout[move.mover] = move.to
  }

  expect layout == toys.goals(beamline)

  // Wherever the service itself chooses to stop a stage, it can settle without being lost.
  for slide in slides {
    toy = beamline[slide.mover]
    expect toy.destinations().has(slide.to)
      or (toy.travel.has(slide.to - toy.tolerance) and toy.travel.has(slide.to + toy.tolerance))
  }

  // However the model splits a move, no stage is left with its slack on the wrong side.
  for mover, toy in beamline {
    last = slides.last_where(slide => slide.mover == mover) else continue
    expect toy.backlash == 0 or (last.to - last.from).sign() == toy.backlash.sign()
  }

  counted
}

// These stages have no plan, and would have one without any of them.
fn expect_all_to_block(named: [Toy]) {
  expect fewest_moves(named) is none
  for i in 0..named.size { expect fewest_moves(named[..i] + named[i + 1..]) is not none }
}

// A run names just the silent blockers that a poll might get out of the way, if there are any.
fn expect_fair_reason(answer: survey.Plan, found: Blockage, beamline: [Toy]) {
  // The layout is never blamed if the stages that are named would have a way once they all polled.
  if answer is :blocked(Blockage { reason: :no_way_through, stages }) {
    polling = stages.map(stage => Toy { ..beamline[number_of(stage)], silence: none })
    expect fewest_moves(polling) is none
  }

  silent = found.stages.filter(stage => may_give_way(beamline[number_of(stage)])).sorted()
  expect answer == :blocked(
    if silent.is_empty() { found } else { Blockage { reason: :silent, stages: silent } }
  )
}

fn may_give_way(toy: Toy) -> Bool {
  match toy.silence {
    none => false
    some(:at_rest) => Set.of(toy.stops).size > 1
    some(:on_way_to(_)) => true
  }
}

// The stages that a plan parks or sends past their goals, or that are named as blocking it.
data Involved { parked: List<Toy> = [], sent_past: List<Toy> = [], named: List<Toy> = [] }

fn expect_to_match_model(beamline: [Toy]) -> Involved {
  surveyed = survey_of(beamline)
  :ready(pieces, _) = surveyed else panic("no toy is lost, and no silent one has to move")
  hops = plan(pieces) catch blockage {
    expect blockage.reason is :no_way_through and fewest_moves(beamline) is none
    named = blockage.stages.map(stage => beamline[number_of(stage)])
    expect_all_to_block(named)
    expect_fair_reason(surveyed.plan(), blockage, beamline)
    return Involved { named }
  }

  counted = expect_to_arrive(beamline, hops)
  expect counted.size == fewest_moves(beamline)
  :found(quick) = try_search(pieces, :quickest) else panic("it tries everything")
  _ = expect_to_arrive(beamline, quick)
  parkings = counted.filter(move => move.to != beamline[move.mover].goal)
  pairs = counted.filter(move => toys.legs(beamline, move).size == 2)
  Involved {
    parked: parkings.map(move => beamline[move.mover]),
    sent_past: pairs.map(move => beamline[move.mover]),
  }
}

test "a plan is found whenever there is one, and has the fewest moves" {
  set_time_limit(120s)
  (kind, count) = each(
    (toys.Kind.flat, 10_000),
    (:roomy, 10_000),
    (:crowded, 4_000),
    (:loose, 10_000),
    (:slack, 10_000),
  )
  var seen = List<(Int, Involved)>()
  for seed in 0..count {
    var rng = random.new(u64(seed))
    beamline = toys.draw(edit rng, kind)
    seen.push((beamline.size, expect_to_match_model(beamline)))
  }

  // The samples do reach the hard cases.
  with_parking = seen.filter(((_, involved)) => not involved.parked.is_empty())
  expect with_parking.size >= 100
  expect seen.count(((_, involved)) => not involved.named.is_empty()) >= 100
  if kind is :flat { return }

  parked = seen.flat_map(((_, involved)) => involved.parked)
  named = seen.flat_map(((_, involved)) => involved.named)
  expect parked.count(toy => toy.axis == 2) >= 10
  expect parked.count(toy => toy.stops.size == kind.parking + 1) >= 10
  expect named.count(toy => toy.silence == :at_rest and may_give_way(toy)) >= 10
  expect named.count(toy => toy.silence == :at_rest and not may_give_way(toy)) >= 10
  expect named.count(toy => toy.silence is some(:on_way_to(_))) >= 10
  if kind is :loose {
    expect parked.count(toy => toy.tolerance == 2) >= 10
    expect named.count(toy => toy.tolerance == 2 and toy.silence is not none) >= 10
  }

  if kind is :slack {
    sent_past = seen.flat_map(((_, involved)) => involved.sent_past)
    expect sent_past.count(toy => toy.goal == toy.start()) >= 10
    expect sent_past.count(toy => toy.tolerance > 0 and toy.cells_per_step < 0) >= 10
    expect parked.count(toy => not toy.travel.has(toy.goal - toy.backlash)) >= 10
    expect seen.count(((_, involved)) => involved.named.size == 1) >= 10
  }

  if kind is :crowded {
    expect with_parking.count(((stages, _)) => stages >= 8) >= 10
  }
}

// Above, hardly any plan parks more than one stage.
test "a plan that parks several stages has the fewest moves too" {
  set_time_limit(120s)
  kind = each(toys.Kind.flat, :roomy, :slack)
  var intricate = 0
  for seed in 0..500 {
    var rng = random.new(u64(seed))
    if expect_to_match_model(toys.draw_tangle(edit rng, kind)).parked.size >= 3 { intricate += 1 }
  }

  expect intricate >= 50
}

// `stet test --for` gives this one new seeds for as long as it runs.
test "the planner matches the model from any seed" (seed: u64, kind: toys.Kind) {
  var rng = random.new(seed)
  _ = expect_to_match_model(toys.draw(edit rng, kind))
}
