// Most of these tests break a rule on purpose. The routes never do, so nothing else would notice
// if one were weakened or removed.
import server/saved_state
import ./access
import ./arrangement { Arrangement }
import ./geometry { Design, Position, Stretch, Travel }
import ./piece { Hop }
import ./returns
import ./run { Blockage, PlannedMove, Run, Status }
import ./run_changes { finish_move, start_run }
import ./samples { cube }
import ./stage { Drift, Loss, Move, Stage, Whereabouts }

fn run_that_is(status: Status) -> Run {
  Run {
    arrangement: "far",
    started_by: "erin",
    started_at: Moment.epoch(),
    targets: Map.of_pairs([("detector", 100)]),
    moves: [PlannedMove { stage: "detector", from: 0, to: 100 }],
    status,
  }
}

fn underway(from: Position, to: Position) -> Whereabouts {
  :underway(Move { path: Stretch { from, to }, position: from, issued_at: Moment.epoch() })
}

fn State.place(edit self, name: Str, whereabouts: Whereabouts) {
  expect @stages.update(name, stage => stage.whereabouts = whereabouts)
}

fn State.redesign(edit self, name: Str) {
  expect @stages.update(name, stage => stage.design = cube(0, 0, :z))
}

// The two stages' paths cross where each is from 40 to 60.
fn crossing(sample: Whereabouts, run: Status = :running) -> State {
  var state = State {}
  heard_at = some(Moment.epoch())
  state.stages.put("detector", Stage {
    design: cube(0, 50, :x),
    whereabouts: :resting(0),
    heard_at,
  })

  state.stages.put("sample", Stage { design: cube(50, 0, :y), whereabouts: sample, heard_at })
  state.arrangements.put("far", Arrangement { positions: Map.of_pairs([("detector", 100)]) })
  state.add_run("1", run_that_is(run))
  state
}

type Author = engineer | scientist | detector | watchdog

// The first rule that the edit breaks, or "".
fn broken_by(author: Author, before: State, make_edit: fn(edit State)) -> Text {
  var tx = match author {
    :engineer => saved_state.fake_tx("erin", Moment.epoch(), access.engineer)
    :scientist => saved_state.fake_tx("scientist:sam", Moment.epoch(), access.scientist)
    :detector => saved_state.fake_tx("controller:detector", Moment.epoch(), access.controller)
    :watchdog => saved_state.fake_tx("", Moment.epoch(), 0)
  }

  var after = copy before
  make_edit(edit after)
  saved_state.run_rules(before, after, edit tx)
  if tx.broken_rule is some(broken) { broken.text() } else { "" }
}

fn broken_by_move(sample: Whereabouts) -> Text {
  broken_by(:detector, crossing(sample), state => state.place("detector", underway(0, 100)))
}

test "a move has to be clear, and alone" {
  expect broken_by_move(:resting(39)) == ""
  expect broken_by_move(:resting(40)) == "every move is clear"
  expect broken_by_move(underway(0, 100)) == "every move is clear"
  expect broken_by_move(underway(0, 39)) == "stages move one at a time"
}

test "an unfinished move keeps its path" {
  before = crossing(underway(0, 100), :canceled)
  rule = "an unfinished move keeps its path"
  expect broken_by(:engineer, before, state => state.stages.remove("sample")) == rule
  expect broken_by(:engineer, before, state => state.redesign("sample")) == rule

  freed: Whereabouts = each(:resting(0), underway(0, 99), underway(1, 100), :lost(:not_reported))
  expect broken_by(each(Author.all), before, state => state.place("sample", freed)) == rule
}

test "only its own report clears a stage that's moving by itself or outside its limits" {
  var before = crossing(:resting(0), :canceled)
  before.arrangements.remove("far")
  before.place("detector", :lost(each(Loss.runaway, :out_of_limits)))
  rule = "a stray stage stays lost until it reports"
  expect broken_by(each(Author.all), before, state => state.stages.remove("detector")) == rule
  expect broken_by(:engineer, before, state => state.place("detector", :lost(:not_reported)))
    == rule

  expect broken_by(:engineer, before, state => state.redesign("detector")) == ""
  expect broken_by(:detector, before, state => state.place("detector", :resting(0))) == ""
}

test "drift stops the run" {
  drift = Drift { expected: 0, reported: 1, moving: false, at: Moment.epoch() }
  broken = broken_by(:detector, crossing(:resting(0)), state => {
    _ = state.stages.update("detector", stage => stage.last_drift = drift)
  })

  expect broken == "drift stops the run"
}

test "runs end honestly, for good, and before the next starts" {
  (running, canceled) = (crossing(:resting(0)), crossing(:resting(0), :canceled))
  expect broken_by(:detector, running, state => state.runs.put("1", run_that_is(:complete)))
    == "a run is complete only when every stage is in place"
  expect broken_by(:scientist, running, state => state.add_run("2", run_that_is(:running)))
    == "a run starts only once the last has ended"
  expect broken_by(:scientist, canceled, state => state.runs.put("1", run_that_is(:running)))
    == "a run that has ended stays as it is"
  expect broken_by(:engineer, running, state => state.stages.remove("sample"))
    == "no stage is changed during a run"
}

test "no run is saved whose last move of a stage may go against its backlash" {
  (backlash, tolerance) = (each(-1, 0, 1), each(0, 4, 5))
  (turn, direction) = each((40, 1), (60, -1))
  var before = crossing(:resting(0), :canceled)
  expect before.stages.update("detector", detector => {
    detector.design = Design { ..detector.design, backlash, tolerance }
  })

  moves: List<PlannedMove> = [
    PlannedMove { stage: "detector", from: 50, to: turn },
    PlannedMove { stage: "detector", from: turn, to: 50 },
    PlannedMove { stage: "sample", from: 0, to: 10 },
  ]

  run = Run { ..run_that_is(:running), moves }
  rule = "a run finishes each stage in the direction of its backlash"
  expect broken_by(:scientist, before, state => state.add_run("2", run))
    == if backlash == 0 or (backlash == direction and tolerance < 5) { "" } else { rule }
}

test "a run that an earlier release planned keeps its moves, however short" {
  var before = crossing(:resting(0))
  expect before.stages.update("detector", detector => {
    detector.design = Design { ..detector.design, backlash: 1, tolerance: 50 }
    detector.whereabouts = :resting(100)
  })

  expect broken_by(:detector, before, state => finish_move(edit state, Moment.epoch())) == ""
}

test "a run isn't complete while a stage that it parked is still away" {
  // The run is started elsewhere, so that it has only its own targets to go by.
  var elsewhere = crossing(:resting(50), :canceled)
  far = elsewhere.arrangements.get("far") else panic("it has been saved")
  path = Stretch { from: 50, to: 0 }
  hops: List<Hop> = [Hop { stage: "sample", path, sweep: cube(50, 0, :y).sweep(path) }]
  var tx = saved_state.fake_tx("erin", Moment.epoch(), access.engineer)
  (_, started) = start_run(edit elsewhere, edit tx, "far", far, :moves(hops))
  run = Run { ..started, status: :complete }

  sample_at = each(0, 50)
  var before = crossing(:resting(sample_at))
  before.place("detector", :resting(100))
  expect broken_by(:detector, before, state => state.runs.put("1", run))
    == if sample_at == 50 { "" } else { "a run is complete only when every stage is in place" }
}

// The detector is at "far", and the sample belongs at 50.
fn owing_return(sample_at: Position, run: Status) -> State {
  var state = crossing(:resting(sample_at), run)
  state.place("detector", :resting(100))
  expect state.stages.update("sample", sample => sample.return_to = 50)
  state
}

fn State.list_sample(edit self) {
  @arrangements.put("far", Arrangement { positions: Map.of_pairs([("sample", 0)]) })
}

test "a run isn't complete while a stage that an earlier one parked is away, unless it lists it" {
  (sample_at, is_new, is_listed) = (each(0, 50), each(false, true), each(false, true))
  var before = owing_return(sample_at, if is_new { :canceled } else { :running })
  if is_listed { before.list_sample() }
  broken = broken_by(:scientist, before, state => {
    state.runs.put(if is_new { "2" } else { "1" }, run_that_is(:complete))
    returns.on_completion(edit state.stages)
  })

  rule = "a run is complete only when every parked stage is back"
  expect broken == if sample_at == 50 or (is_new and is_listed) { "" } else { rule }
}

test "a return_to is never changed, and a new run only clears it if it starts and lists the stage" {
  blocked: Status = :blocked(Blockage { reason: :silent, stages: ["sample"] })
  (status, is_listed) = (each(Status.running, blocked), each(false, true))
  return_to: Position? = each(none, 0)
  var before = owing_return(0, :canceled)
  if is_listed { before.list_sample() }
  broken = broken_by(:scientist, before, state => {
    state.add_run("2", run_that_is(status))
    expect state.stages.update("sample", sample => sample.return_to = return_to)
  })

  may_clear = status is :running and is_listed and return_to is none
  expect broken == if may_clear { "" } else { "a parked stage isn't forgotten" }
}

test "a cancel or new parking doesn't clear a return_to, and a new axis has to" {
  rule = "a parked stage isn't forgotten"
  canceling = broken_by(:scientist, owing_return(0, :running), state => {
    state.runs.put("1", run_that_is(:canceled))
    returns.on_completion(edit state.stages)
  })

  expect canceling == rule

  (design, return_to): (Design, Position?) =
    each((cube(50, 0, :y, [100]), none), (cube(50, 0, :z), 50))
  describing = broken_by(:engineer, owing_return(0, :canceled), state => {
    state.stages.put("sample", Stage { design, return_to })
  })

  expect describing == rule
}

fn broken_by_naming(stages: List<Text>) -> Text {
  blocked = run_that_is(:blocked(Blockage { reason: :no_way_through, stages }))
  broken_by(:watchdog, crossing(:resting(0)), state => state.runs.put("1", blocked))
}

test broken_by_naming {
  ["detector", "sample"] => ""
  ["detector", "ghost"]  => "a blocked run names stages"
  []                     => "a blocked run names stages"
}

test "each kind of caller changes only what's theirs" {
  before = crossing(:resting(0), :canceled)
  expect broken_by(:engineer, before, state => state.stages.remove("sample")) == ""
  expect broken_by(:scientist, before, state => state.stages.remove("sample"))
    == "only an engineer describes stages"
  expect broken_by(:scientist, before, state => state.controller_keys.put("sample", "hash"))
    == "only an engineer issues keys"
  expect broken_by(each(Author.all), before, state => state.place("sample", :resting(1)))
    == "only a stage's controller says where it is"
}

test "a description keeps a position just when it means the same and is within the travel" {
  (design, is_kept) = each(
    (cube(50, 0, :y), true),
    (cube(50, 0, :y, [100]), true),
    (Design { ..cube(50, 0, :y), backlash: -5 }, true),
    (Design { ..cube(50, 0, :y), travel: Travel { min: 50, max: 50 } }, true),
    (Design { ..cube(50, 0, :y), travel: Travel { min: 51, max: 100 } }, false),
    (Design { ..cube(50, 0, :y), mm_per_step: -1 }, false),
    (cube(50, 0, :z), false),
    (cube(50, 1, :y), false),
  )
  keeps = each(false, true) and design.travel.has(50)
  whereabouts: Whereabouts = if keeps { :resting(50) } else { :lost(:not_reported) }
  broken = broken_by(:engineer, crossing(:resting(50), :canceled), state => {
    state.stages.put("sample", Stage { design, whereabouts, heard_at: Moment.epoch() })
  })

  expect broken
    == if keeps == is_kept { "" } else { "a position is kept just while it fits the design" }
}

test "a description can't forget a position whose latest report still fits" {
  var before = crossing(:resting(50), :canceled)
  design = Design { ..cube(50, 0, :y), tolerance: 2 }
  sample = Stage { design, whereabouts: :resting(50), jitter: -2 }
  before.stages.put("sample", sample)
  (described, fits) = each(
    (Design { ..design, tolerance: 3 }, true),
    (Design { ..design, tolerance: 1 }, false),
    (Design { ..design, travel: Travel { min: 48, max: 50 } }, true),
    (Design { ..design, travel: Travel { min: 49, max: 50 } }, false),
    (Design { ..design, travel: Travel { min: 48, max: 49 } }, false),
  )
  lost = Stage { ..sample, design: described, whereabouts: :lost(:not_reported) }
  expect broken_by(:engineer, before, state => state.stages.put("sample", lost))
    == if fits { "a position is kept just while it fits the design" } else { "" }
}

test "only a stage's own poll changes its latest report" {
  var before = crossing(:resting(50), :canceled)
  expect before.stages.update("sample", stage => stage.design.tolerance = 2)
  broken = broken_by(each(Author.all), before, state => {
    expect state.stages.update("sample", stage => stage.jitter = 1)
  })

  expect broken == "only a poll changes what was heard"
}

test "only a stage's own poll changes when it was heard, or its drift" {
  drift = Drift { expected: 0, reported: 1, moving: false, at: Moment.epoch() }
  is_drift = each(false, true)
  broken = broken_by(each(Author.all), crossing(underway(0, 100), :canceled), state => {
    expect state.stages.update("sample", stage => {
      if is_drift { stage.last_drift = drift } else { stage.heard_at = none }
    })
  })

  expect broken == "only a poll changes what was heard"
}

test "a stage's sequence goes back only with a new key" {
  var before = crossing(:resting(0), :canceled)
  expect before.stages.update("sample", stage => stage.sequence = 7)
  before.controller_keys.put("sample", "old")
  key = each("old", "new")
  broken = broken_by(:engineer, before, state => {
    expect state.stages.update("sample", stage => stage.sequence = 0)
    state.controller_keys.put("sample", key)
  })

  expect broken == if key == "new" { "" } else { "only a new key starts the sequence again" }
}

test "arrangements stay within the travel limits" {
  before = crossing(:resting(0), :canceled)
  rule = "arrangements are within limits"
  too_far = Arrangement { positions: Map.of_pairs([("detector", 101)]) }
  design = Design { ..cube(0, 50, :x), travel: Travel { min: 0, max: 99 } }
  shorter = Stage { design, whereabouts: :resting(0), heard_at: Moment.epoch() }
  expect broken_by(:engineer, before, state => state.arrangements.put("far", too_far)) == rule
  expect broken_by(:engineer, before, state => state.stages.put("detector", shorter)) == rule
  expect broken_by(:engineer, before, state => state.stages.remove("detector")) == rule
}

test "there are at most 1,000 arrangements" {
  count = each(1_000, 1_001)
  saved = Arrangement { positions: Map.of_pairs([("detector", 0)]) }
  broken = broken_by(:engineer, crossing(:resting(0)), state => {
    for i in 1..count { state.arrangements.put("{i}", saved) }
  })

  expect broken.is_empty() == (count == 1_000)
}

test "the oldest run makes room for the 1,001st" {
  var state = State {}
  for i in 0..1_001 { state.add_run(i.zero_pad(4), run_that_is(:canceled)) }
  expect state.runs.size() == 1_000 and not state.runs.has("0000") and state.runs.has("0001")
  expect broken_by(:scientist, state, after => after.add_run("1001", run_that_is(:running))) == ""
}
