// Decides what each controller is told to do.
import error
import ./clearance
import ./geometry { Position, Stretch }
import ./poll_claims { Poll }
import ./run { Blockage, DriftedStage }
import ./run_changes { end_run, finish_move }
import ./safety
import ./stage { Move, Report }
import ./state { State }

pub type Order = move(Position) | hold(HoldReason)

pub type HoldReason =
  | idle     // There's no run.
  | waiting  // It's another stage's turn.
  | lost     // This stage has to report that it's at rest within its limits.

// Takes in a stage's report, and gives it an order. poll_claims.stet spells out each claim.
pub fn poll(edit state: State, name: Str, report: Report, now: Moment) -> Order {
  spec call = Poll { before: old state, name, report, now }

  // Stale polls
  claim succeeds == call.is_fresh()
  claim if succeeds { call.is_recorded(state) }

  // Orders
  claim if succeeds and result is :move(to) { call.has_cleared(state, to) }
  claim if succeeds and result is :move(_) { call.has_turn(state) }
  claim if succeeds { call.starts_moves_alone(state) }
  claim if succeeds { call.moves_if_ready(result) }
  claim if succeeds { call.keeps_move_going(state, result) }

  // Drift
  claim if succeeds { call.catches_creep(state) }
  claim if succeeds { call.catches_straying(state, result) }
  claim if succeeds { call.stops_run_on_drift(state) }

  // What's recorded of the stage
  claim if succeeds { call.follows_report(state) }
  claim if succeeds { call.records_number(state) }
  claim if succeeds { call.records_progress(state) }
  claim if succeeds { call.times_stall(state) }
  claim if succeeds { call.remembers_issue(state) }

  // What's left alone
  claim call.leaves_stages_during_run(state)
  claim call.leaves_stages_but_returns(state)
  claim call.leaves_other_runs(state)

  // This comes first, so that a stage that's back from a silence doesn't take up its move again.
  end_run_if_silent(edit state, now)
  take_report(edit state, name, report, now)

  // Without these steps, proving the same of the whole poll takes a long search.
  prove call.stops_run_on_drift(state)
  prove call.leaves_stages_during_run(state)
  prove call.leaves_other_runs(state)

  next_order(edit state, name, now)
}

fn take_report(edit state: State, name: Str, report: Report, now: Moment) {
  var stage = error.found(state.stages.get(name))

  // A report that was held up in the network says where the stage used to be.
  if report.sequence <= stage.sequence {
    fail error.conflict("The sequence has to be above {stage.sequence}.", code: "stale_poll")
  }

  has_turn = state.active_run() is some((_, run)) and run.next_move().stage == name
  news = stage.hear(report, has_turn, now)
  state.stages.put(name, stage)
  match news {
    :nothing => {}
    :arrived => if has_turn { finish_move(edit state, now) }
    :drifted(drift) => end_run(edit state, :drifted(DriftedStage { stage: name, drift }), now)
  }
}

// A move is cleared again each time that it's repeated, as it is until the stage arrives.
fn next_order(edit state: State, name: Str, now: Moment) -> Order {
  var stage = state.stages.get(name) else panic("its report has just been taken")
  position = stage.position() else return :hold(:lost)
  (_, run) = state.active_run() else return :hold(:idle)
  planned = run.next_move()
  if planned.stage != name { return :hold(:waiting) }

  move = if stage.whereabouts is :underway(unfinished) {
    unfinished
  } else {
    if is_any_moving(state, now) { return :hold(:waiting) }
    Move { path: Stretch { from: position, to: planned.to }, position, issued_at: now }
  }

  in_the_way = clearance.obstructions(state.stages, name, stage.design, move.path)
  if not in_the_way.is_empty() {
    end_run(edit state, :blocked(Blockage { reason: :not_cleared, stages: in_the_way }), now)
    return :hold(:idle)
  }

  stage.whereabouts = :underway(move)
  state.stages.put(name, stage)
  :move(move.path.to)
}

// A silent stage doesn't count, or one dead controller would stop the whole beamline.
fn is_any_moving(state: State, now: Moment) -> Bool {
  claim result == any name: Text { safety.is_heard_moving(state.stages, name, now) }

  state.stages.all()
    .values()
    .any(stage => stage.whereabouts is :underway(_) and not stage.is_silent(now))
}

// The stage that the run is waiting for, if it has gone silent.
pub fn silent_mover(state: State, now: Moment) -> Text? {
  (_, run) = try state.active_run()
  name = run.next_move().stage
  stage = state.stages.get(name) else panic("no stage is removed during a run")
  if stage.is_silent(now) { name } else { none }
}

pub fn end_run_if_silent(edit state: State, now: Moment) {
  name = silent_mover(state, now) else return
  end_run(edit state, :blocked(Blockage { reason: :silent, stages: [name] }), now)
}
