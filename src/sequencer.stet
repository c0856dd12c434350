// Decides what each controller is told to do.
import error
import ./clearance { Stages }
import ./geometry { Position, Stretch }
import ./returns
import ./run { Blockage, DriftedStage }
import ./run_changes { end_run, finish_move }
import ./safety
import ./stage { Drift, Move, Reading, Report, Stage }
import ./state { State }

pub type Order = move(Position) | hold(HoldReason)

pub type HoldReason =
  | idle     // There's no run.
  | waiting  // It's another stage's turn.
  | lost     // This stage has to report that it's at rest within its limits.

pub fn poll(edit state: State, name: Str, report: Report, now: Moment) -> Order {
  spec reading = (old state).stages.row(name)?.as_counted(report)
    else Reading { sent: report.position, counts_as: report.position, moving: report.moving }

  // **No collision.** A move is on record before it's sent. It's within the stage's limits, its
  // path and tolerance take in where the stage says it is, and nothing else can be in that space.
  claim if succeeds and result is :move(to) {
    state.stages.row(name) is some(stage)
      and stage.whereabouts is :underway(move)
      and move.path.to == to
      and stage.design.travel.min <= to <= stage.design.travel.max
      and min(move.path.from, to) <= reading.counts_as <= max(move.path.from, to)
      and (report.position - reading.counts_as).abs() <= stage.design.tolerance
      and clearance.is_clear(state.stages, name, stage.design, move.path)
  }

  // **No move out of turn.** So every stage is told to hold once a run has ended, however it did.
  claim if succeeds and result is :move(_) { planned_stop(state, name) is not none }

  // **No needless hold.** Holding every stage for ever would meet all of the other claims.
  claim if succeeds
      and planned_stop(old state, name) is some(to)
      and is_ready((old state).stages, name, reading, to, now) {
    result == :move(to)
  }

  // **A move goes on until it arrives or drifts.** The claims above would let every stage be told
  // to hold once it had started, or be excused for stopping as if it weren't its turn.
  claim if succeeds and awaited_move(old state, name, now) is some(move) {
    if move.goes_astray(reading) or move.falters(reading, last_poll(old state, name), now) {
      result is :hold(_) and is_stopped_by_drift(state, name, move, report, now)
    } else if report.moving or reading.counts_as != move.path.to {
      result == :move(move.path.to) or not is_still_clear((old state).stages, name, move)
    } else {
      true
    }
  }

  // **No going backward,** or off the path, even after a hold or a silence.
  claim if succeeds
      and (old state).stages.row(name)?.whereabouts is some(:underway(move))
      and move.goes_astray(reading) {
    result is :hold(_) and is_stopped_by_drift(state, name, move, report, now)
  }

  // **No creep,** and no drift from jitter. This doesn't rely on what a report counts as.
  claim if succeeds
      and (old state).stages.row(name) is some(was)
      and was.whereabouts is :resting(at) {
    state.stages.row(name) is some(stage)
      and if (report.position - at).abs() > was.design.tolerance {
        stage.last_drift
            == Drift { expected: at, reported: report.position, moving: report.moving, at: now }
          and state.active_run() is none
      } else if not report.moving and was.design.travel.has(report.position) {
        stage.position() == at and stage.last_drift == was.last_drift
      } else {
        stage.position() is none
      }
  }

  // Unless the stage is lost, the number that it sent is on record.
  claim if succeeds and state.stages.row(name) is some(stage) and stage.position() is not none {
    stage.reported() == report.position
  }

  // The next report is judged against what this one counts as.
  claim if succeeds and state.stages.row(name)?.whereabouts is some(:underway(move)) {
    move.position == reading.counts_as
  }

  // A stall counts from the first report of that position, or at the start from the move's issue.
  claim if succeeds and state.stages.row(name)?.whereabouts is some(:underway(move)) {
    move.stuck_since(now) == match (old state).stages.row(name)?.whereabouts {
      _ if reading.counts_as == move.path.from => move.issued_at
      some(:underway(was)) if reading.counts_as == was.position => {
        was.stuck_since(last_poll(old state, name))
      }
      else => now
    }
  }

  // A move is issued when it's first sent, and sending it again forgets nothing.
  claim if succeeds and state.stages.row(name)?.whereabouts is some(:underway(move)) {
    match (old state).stages.row(name)?.whereabouts {
      some(:underway(was)) if report.moving or reading.counts_as != was.path.to => {
        move.issued_at == was.issued_at
          and move.has_left() == (was.has_left() or reading.counts_as != was.path.from)
      }
      else => move.issued_at == now and not move.has_left()
    }
  }

  // Just the polls that are stale are refused, and each other one makes those before it stale.
  claim succeeds == ((old state).stages.row(name) is some(was) and report.sequence > was.sequence)
  claim if succeeds {
    state.stages.row(name) is some(stage)
      and stage.sequence == report.sequence
      and stage.heard_at == now
  }

  // **One at a time.** A move starts only if no other is unfinished, apart from silent stages'.
  claim if succeeds
      and safety.new_path((old state).stages.row(name), state.stages.row(name)) is not none {
    safety.is_alone(state.stages, name, now)
  }

  // What `Stage.hear` claims also holds of the stage that's saved, after any order is given.
  claim if succeeds and (old state).stages.row(name) is some(was) {
    state.stages.row(name) is some(stage) and follows_report(was, report, stage, now)
  }

  // **Drift stops the run.**
  claim if succeeds
      and state.stages.row(name)?.last_drift != (old state).stages.row(name)?.last_drift {
    state.active_run() is none
  }

  // A poll changes nothing that's known of any other stage, apart from its `return_to` as the run
  // ends, and no run but the one that's running.
  claim state.stages.differs_only_at((old state).stages, name) or state.active_run() is none
  claim every other: Text {
    other == name
      or returns.differs_only_in_return((old state).stages.row(other), state.stages.row(other))
  }

  claim every id: Text {
    (old state).runs.row(id)?.status == :running
      or identical(state.runs.row(id), (old state).runs.row(id))
  }

  // This comes first, so that a stage that's back from a silence doesn't take up its move again.
  end_run_if_silent(edit state, now)
  take_report(edit state, name, report, now)

  // Without this step, proving that drift stops the run takes a minute.
  prove state.stages.row(name)?.last_drift == (old state).stages.row(name)?.last_drift
    or state.active_run() is none

  // Without this one, proving that the other runs stay as they are takes a long search.
  prove every id: Text {
    (old state).runs.row(id)?.status == :running
      or identical(state.runs.row(id), (old state).runs.row(id))
  }

  next_order(edit state, name, now)
}

// Where the run in progress wants a stage to go, if it's that stage's turn.
spec fn planned_stop(state: State, name: Str) -> Position? {
  (_, run) = try state.active_run()
  move = try run.moves.get(run.moves_done)
  if run.status is :running and move.stage == name { move.to } else { none }
}

// The stage's unfinished move, if the run is waiting for it and the stage has kept polling.
spec fn awaited_move(state: State, name: Str, now: Moment) -> Move? {
  mover = try state.stages.row(name)
  :underway(move) = mover.whereabouts else return none
  if planned_stop(state, name) is none or mover.is_silent(now) { none } else { move }
}

spec fn last_poll(state: State, name: Str) -> Moment? { state.stages.row(name)?.heard_at }

spec fn is_still_clear(stages: Stages, name: Str, move: Move) -> Bool {
  stages.row(name) is some(mover) and clearance.is_clear(stages, name, mover.design, move.path)
}

spec fn is_stopped_by_drift(
  state: State,
  name: Str,
  move: Move,
  report: Report,
  now: Moment,
) -> Bool {
  state.active_run() is none
    and state.stages.row(name)?.last_drift is some(drift)
    and drift.expected == move.path.to
    and drift.reported == report.position
    and drift.at == now
}

// Whether a stage is polling from where it should be, with a clear path and no other one moving.
spec fn is_ready(stages: Stages, name: Str, reading: Reading, to: Position, now: Moment) -> Bool {
  stages.row(name) is some(stage)
    and stage.whereabouts is :resting(from)
    and reading.counts_as == from
    and not reading.moving
    and not stage.is_silent(now)
    and safety.is_alone(stages, name, now)
    and clearance.is_clear(stages, name, stage.design, Stretch { from, to })
}

spec fn follows_report(was: Stage, report: Report, stage: Stage, now: Moment) -> Bool {
  reading = was.as_counted(report)
  has_drift =
    stage.last_drift is some(drift) and drift.reported == report.position and drift.at == now
  is_believed = if stage.whereabouts is :resting(at) {
    not report.moving and at == reading.counts_as
  } else {
    true
  }

  // Unlike a stage that hasn't reported, a stray one can't be removed.
  is_stray = stage.whereabouts is :lost(:runaway | :out_of_limits)
  is_within_limits = was.design.travel.min <= report.position <= was.design.travel.max

  stage.design == was.design
    and is_believed
    and (is_within_limits or is_stray)
    and match was.whereabouts {
      :lost(_) => not report.moving or is_stray
      :resting(at) => (has_drift or (reading.counts_as == at and not report.moving))
        and (not report.moving or is_stray)
      :underway(Move { path, .. }) => {
        is_on_path = min(path.from, path.to) <= reading.counts_as <= max(path.from, path.to)
        keeps_path = stage.whereabouts is :underway(kept) and kept.path == path
        (is_on_path or has_drift)
          and (not report.moving or if is_on_path { keeps_path } else { is_stray })
      }
    }
}

fn take_report(edit state: State, name: Str, report: Report, now: Moment) {
  var stage = error.found(state.stages.get(name))

  // A report that was held up in the network says where the stage used to be.
  if report.sequence <= stage.sequence {
    fail error.conflict("The sequence has to be above {stage.sequence}.", code: "stale_poll")
  }

  has_turn = state.active_run() is some((_, run)) and run.next_move().stage == name
  news = stage.hear(report, has_turn, now)
  state.stages.put(name, stage)
  match news {
    :nothing => {}
    :arrived => if has_turn { finish_move(edit state, now) }
    :drifted(drift) => end_run(edit state, :drifted(DriftedStage { stage: name, drift }), now)
  }
}

// A move is cleared again each time that it's repeated, as it is until the stage arrives.
fn next_order(edit state: State, name: Str, now: Moment) -> Order {
  var stage = state.stages.get(name) else panic("its report has just been taken")
  if stage.whereabouts is :lost(_) { return :hold(:lost) }
  (_, run) = state.active_run() else return :hold(:idle)
  planned = run.next_move()
  if planned.stage != name { return :hold(:waiting) }
  if stage.whereabouts is :resting(_) and is_any_moving(state, now) { return :hold(:waiting) }

  move = match stage.whereabouts {
    :lost(_) => return :hold(:lost)
    :resting(position) => Move {
      path: Stretch { from: position, to: planned.to },
      position,
      issued_at: now,
    }
    :underway(unfinished) => unfinished
  }

  in_the_way = clearance.obstructions(state.stages, name, stage.design, move.path)
  if not in_the_way.is_empty() {
    end_run(edit state, :blocked(Blockage { reason: :not_cleared, stages: in_the_way }), now)
    return :hold(:idle)
  }

  stage.whereabouts = :underway(move)
  state.stages.put(name, stage)
  :move(move.path.to)
}

// A silent stage doesn't count, or one dead controller would stop the whole beamline.
fn is_any_moving(state: State, now: Moment) -> Bool {
  claim result == any name: Text { safety.is_heard_moving(state.stages, name, now) }

  state.stages.all()
    .values()
    .any(stage => stage.whereabouts is :underway(_) and not stage.is_silent(now))
}

// The stage that the run is waiting for, if it has gone silent.
pub fn silent_mover(state: State, now: Moment) -> Text? {
  (_, run) = try state.active_run()
  name = run.next_move().stage
  stage = state.stages.get(name) else panic("no stage is removed during a run")
  if stage.is_silent(now) { name } else { none }
}

pub fn end_run_if_silent(edit state: State, now: Moment) {
  name = silent_mover(state, now) else return
  end_run(edit state, :blocked(Blockage { reason: :silent, stages: [name] }), now)
}
