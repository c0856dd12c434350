// Spells out what `sequencer.poll` claims, in the same order. None of this runs.
import ./clearance { Stages }
import ./geometry { Position, Stretch }
import ./returns
import ./safety
import ./sequencer { Order }
import ./stage { Drift, Move, Reading, Report, Stage }
import ./state { State }

// A poll, and the state that it found. Below, `after` is the state that it left.
pub spec data Poll { before: State, name: Text, report: Report, now: Moment }

// The polling stage, as it was found.
spec fn Poll.was(self) -> Stage? { @before.stages.row(@name) }

spec fn Poll.reading(self) -> Reading {
  @was()?.as_counted(@report)
    else Reading { sent: @report.position, counts_as: @report.position, moving: @report.moving }
}

// ## Stale polls

// Just the polls that are stale are refused.
pub spec fn Poll.is_fresh(self) -> Bool { @was() is some(was) and @report.sequence > was.sequence }

// Each other one makes those before it stale.
pub spec fn Poll.is_recorded(self, after: State) -> Bool {
  after.stages.row(@name) is some(stage)
    and stage.sequence == @report.sequence
    and stage.heard_at == @now
}

// ## Orders

// **No collision.** A move is on record before it's sent. It's within the stage's limits, its path
// and tolerance take in where the stage says it is, and nothing else can be in that space.
pub spec fn Poll.has_cleared(self, after: State, to: Position) -> Bool {
  counts_as = @reading().counts_as
  after.stages.row(@name) is some(stage)
    and stage.whereabouts is :underway(move)
    and move.path.to == to
    and stage.design.travel.min <= to <= stage.design.travel.max
    and min(move.path.from, to) <= counts_as <= max(move.path.from, to)
    and (@report.position - counts_as).abs() <= stage.design.tolerance
    and clearance.is_clear(after.stages, @name, stage.design, move.path)
}

// **No move out of turn.** So every stage is told to hold once a run has ended, however it did.
pub spec fn Poll.has_turn(self, after: State) -> Bool { planned_stop(after, @name) is not none }

// Where the run in progress wants a stage to go, if it's that stage's turn.
spec fn planned_stop(state: State, name: Str) -> Position? {
  (_, run) = try state.active_run()
  move = try run.moves.get(run.moves_done)
  if run.status is :running and move.stage == name { move.to } else { none }
}

// **One at a time.** A move starts only if no other is unfinished, apart from silent stages'.
pub spec fn Poll.starts_moves_alone(self, after: State) -> Bool {
  if safety.new_path(@was(), after.stages.row(@name)) is not none {
    safety.is_alone(after.stages, @name, @now)
  } else {
    true
  }
}

// **No needless hold.** Holding every stage for ever would meet all of the other claims.
pub spec fn Poll.moves_if_ready(self, order: Order) -> Bool {
  to = planned_stop(@before, @name) else return true
  order == :move(to) or not @is_ready(to)
}

// Whether the stage is polling from where it should be, with a clear path and no other one moving.
spec fn Poll.is_ready(self, to: Position) -> Bool {
  @was() is some(was)
    and was.whereabouts is :resting(from)
    and @reading().counts_as == from
    and not @report.moving
    and not was.is_silent(@now)
    and safety.is_alone(@before.stages, @name, @now)
    and clearance.is_clear(@before.stages, @name, was.design, Stretch { from, to })
}

// **A move goes on until it arrives or drifts.** The claims above would let every stage be told to
// hold once it had started, or be excused for stopping as if it weren't its turn.
pub spec fn Poll.keeps_move_going(self, after: State, order: Order) -> Bool {
  move = @awaited_move() else return true
  reading = @reading()
  if move.goes_astray(reading) or move.falters(reading, @was()?.heard_at, @now) {
    order is :hold(_) and @is_stopped_by_drift(after, move)
  } else if @report.moving or reading.counts_as != move.path.to {
    order == :move(move.path.to) or not is_still_clear(@before.stages, @name, move)
  } else {
    true
  }
}

// The stage's unfinished move, if the run is waiting for it and the stage has kept polling.
spec fn Poll.awaited_move(self) -> Move? {
  mover = try @was()
  :underway(move) = mover.whereabouts else return none
  if planned_stop(@before, @name) is none or mover.is_silent(@now) { none } else { move }
}

spec fn is_still_clear(stages: Stages, name: Str, move: Move) -> Bool {
  stages.row(name) is some(mover) and clearance.is_clear(stages, name, mover.design, move.path)
}

// ## Drift

// **No creep,** and no drift from jitter. This doesn't rely on what a report counts as.
pub spec fn Poll.catches_creep(self, after: State) -> Bool {
  was = @was() else return true
  :resting(at) = was.whereabouts else return true
  stage = after.stages.row(@name) else return false
  if (@report.position - at).abs() > was.design.tolerance {
    drift = Drift { expected: at, reported: @report.position, moving: @report.moving, at: @now }
    stage.last_drift == drift and after.active_run() is none
  } else if not @report.moving and was.design.travel.has(@report.position) {
    stage.position() == at and stage.last_drift == was.last_drift
  } else {
    stage.position() is none
  }
}

// **No going backward,** or off the path, even after a hold or a silence.
pub spec fn Poll.catches_straying(self, after: State, order: Order) -> Bool {
  some(:underway(move)) = @was()?.whereabouts else return true
  not move.goes_astray(@reading()) or (order is :hold(_) and @is_stopped_by_drift(after, move))
}

spec fn Poll.is_stopped_by_drift(self, after: State, move: Move) -> Bool {
  after.active_run() is none
    and after.stages.row(@name)?.last_drift is some(drift)
    and drift.expected == move.path.to
    and drift.reported == @report.position
    and drift.at == @now
}

// **Drift stops the run.**
pub spec fn Poll.stops_run_on_drift(self, after: State) -> Bool {
  after.stages.row(@name)?.last_drift == @was()?.last_drift or after.active_run() is none
}

// ## What's recorded of the stage

// What `Stage.hear` claims also holds of the stage that's saved, after any order is given.
pub spec fn Poll.follows_report(self, after: State) -> Bool {
  was = @was() else return true
  stage = after.stages.row(@name) else return false
  (sent, counts_as, moving) = (@report.position, @reading().counts_as, @report.moving)
  has_drift = stage.last_drift is some(drift) and drift.reported == sent and drift.at == @now
  is_believed = if stage.whereabouts is :resting(at) {
    not moving and at == counts_as
  } else {
    true
  }

  // Unlike a stage that hasn't reported, a stray one can't be removed.
  is_stray = stage.whereabouts is :lost(:runaway | :out_of_limits)
  is_within_limits = was.design.travel.min <= sent <= was.design.travel.max

  stage.design == was.design
    and is_believed
    and (is_within_limits or is_stray)
    and match was.whereabouts {
      :lost(_) => not moving or is_stray
      :resting(at) => (has_drift or (counts_as == at and not moving)) and (not moving or is_stray)
      :underway(Move { path, .. }) => {
        is_on_path = min(path.from, path.to) <= counts_as <= max(path.from, path.to)
        keeps_path = stage.whereabouts is :underway(kept) and kept.path == path
        (is_on_path or has_drift) and (not moving or if is_on_path { keeps_path } else { is_stray })
      }
    }
}

// Unless the stage is lost, the number that it sent is on record.
pub spec fn Poll.records_number(self, after: State) -> Bool {
  stage = after.stages.row(@name) else return true
  stage.position() is none or stage.reported() == @report.position
}

// The next report is judged against what this one counts as.
pub spec fn Poll.records_progress(self, after: State) -> Bool {
  move = @move_in(after) else return true
  move.position == @reading().counts_as
}

// A stall counts from the first report of that position, or at the start from the move's issue.
pub spec fn Poll.times_stall(self, after: State) -> Bool {
  move = @move_in(after) else return true
  counts_as = @reading().counts_as
  move.stuck_since(@now) == match @move_in(@before) {
    _ if counts_as == move.path.from => move.issued_at
    some(earlier) if counts_as == earlier.position => earlier.stuck_since(@was()?.heard_at)
    else => @now
  }
}

// A move is issued when it's first sent, and sending it again forgets nothing.
pub spec fn Poll.remembers_issue(self, after: State) -> Bool {
  move = @move_in(after) else return true
  counts_as = @reading().counts_as
  match @move_in(@before) {
    some(earlier) if @report.moving or counts_as != earlier.path.to => {
      move.issued_at == earlier.issued_at
        and move.has_left() == (earlier.has_left() or counts_as != earlier.path.from)
    }
    else => move.issued_at == @now and not move.has_left()
  }
}

// The stage's unfinished move, if it has one.
spec fn Poll.move_in(self, state: State) -> Move? {
  if state.stages.row(@name)?.whereabouts is some(:underway(move)) { move } else { none }
}

// ## What's left alone

// No other stage changes at all while the run goes on.
pub spec fn Poll.leaves_stages_during_run(self, after: State) -> Bool {
  after.stages.differs_only_at(@before.stages, @name) or after.active_run() is none
}

// Even as it ends, nothing that's known of them changes but their `return_to`.
pub spec fn Poll.leaves_stages_but_returns(self, after: State) -> Bool {
  every other: Text {
    other == @name
      or returns.differs_only_in_return(@before.stages.row(other), after.stages.row(other))
  }
}

// No run changes but the one that was running.
pub spec fn Poll.leaves_other_runs(self, after: State) -> Bool {
  every id: Text {
    @before.runs.row(id)?.status == :running or identical(after.runs.row(id), @before.runs.row(id))
  }
}
