// The test behind each rule in rules.stet, in the same order. They're written apart from the code
// that makes the changes, so that a fault there saves nothing and sends no move.
//
// `before` and `after` are the whole state on either side of a change. `was` and `becomes` are one
// row on either side of it, or none where there's no such row.
import server/saved_state { Tx }
import ./access
import ./clearance { Stages }
import ./geometry { Design, Stretch }
import ./run { Run }
import ./stage { Stage }
import ./state { State }

// ## Motion

pub fn new_moves_are_clear(before: State, after: State) -> Bool {
  after.stages.all_changes(before.stages, (name, was, becomes) => {
    stage = becomes else return true
    path = new_path(was, becomes) else return true
    clearance.obstructions(after.stages, name, stage.design, path).is_empty()
  })
}

// The path of the move that a change has issued to a stage, if there is one.
pub fn new_path(was: Stage?, becomes: Stage?) -> Stretch? {
  if path_of(was) == path_of(becomes) { none } else { path_of(becomes) }
}

fn path_of(stage: Stage?) -> Stretch? {
  if stage?.whereabouts is some(:underway(move)) { move.path } else { none }
}

pub fn new_moves_are_alone(before: State, after: State, now: Moment) -> Bool {
  after.stages.all_changes(before.stages, (name, was, becomes) => {
    new_path(was, becomes) is none or moves_alone(after.stages, name, now)
  })
}

pub spec fn is_heard_moving(stages: Stages, name: Str, now: Moment) -> Bool {
  stages.row(name) is some(stage) and stage.whereabouts is :underway(_) and not stage.is_silent(now)
}

pub spec fn is_alone(stages: Stages, name: Str, now: Moment) -> Bool {
  every other: Text { other == name or not is_heard_moving(stages, other, now) }
}

fn moves_alone(stages: Stages, name: Str, now: Moment) -> Bool {
  claim result == is_alone(stages, name, now)

  prove every (other_name, other) in stages.entries() {
    is_heard_moving(stages, other_name, now) == not (path_of(other) is none or other.is_silent(now))
  }

  stages.all().to_list().all(((other_name, other)) => {
    other_name == name or path_of(other) is none or other.is_silent(now)
  })
}

// Only a report from its controller can end a move, and its stage can't be changed meanwhile.
pub fn paths_are_kept(before: State, after: State, tx: Tx) -> Bool {
  after.stages.all_changes(before.stages, (name, was, becomes) => {
    if path_of(was) is none { return true }
    was?.design == becomes?.design
      and (is_by_controller(tx, name) or path_of(was) == path_of(becomes))
  })
}

// A stage that's moving by itself, or is outside its limits, stops the others only for as long as
// it's on record. Its loss has to stay the same too, since one that hasn't reported can be removed.
pub fn strays_stay_lost(before: State, after: State, tx: Tx) -> Bool {
  after.stages.all_changes(before.stages, (name, was, becomes) => {
    if was?.whereabouts is not some(:lost(:runaway | :out_of_limits)) { return true }
    becomes is not none and (is_by_controller(tx, name) or was?.whereabouts == becomes?.whereabouts)
  })
}

// ## Runs

pub fn drift_stops_the_run(before: State, after: State) -> Bool {
  has_same_drift = after.stages.all_changes(before.stages, (_, was, becomes) => {
    becomes is none or was?.last_drift == becomes?.last_drift
  })

  has_same_drift or after.active_run() is none
}

pub fn complete_runs_are_at_targets(before: State, after: State) -> Bool {
  after.runs.all_changes(before.runs, (_, _, becomes) => {
    run = becomes else return true
    run.status is not :complete or is_at_targets(after.stages, run)
  })
}

fn is_at_targets(stages: Stages, run: Run) -> Bool {
  run.targets.all((name, target) => stages.get(name)?.whereabouts == some(:resting(target)))
}

pub fn new_plans_take_up_backlash(before: State, after: State) -> Bool {
  after.runs.all_changes(before.runs, (_, was, becomes) => {
    run = becomes else return true
    was?.moves == run.moves or takes_up_backlash(after.stages, run)
  })
}

// Whether each stage's last move in the run takes its motor in the direction of its backlash, if it
// has any, even if it's off by its tolerance at both ends.
fn takes_up_backlash(stages: Stages, run: Run) -> Bool {
  last_moves = Map.of(run.moves, move => (move.stage, move.to - move.from))
  last_moves.all((name, steps) => {
    design = stages.get(name)?.design else return true
    design.backlash == 0 or steps * design.backlash.sign() > 2 * design.tolerance
  })
}

pub fn blocked_runs_name_stages(before: State, after: State) -> Bool {
  after.runs.all_changes(before.runs, (_, _, becomes) => {
    some(:blocked(blockage)) = becomes?.status else return true
    not blockage.stages.is_empty() and blockage.stages.all(name => after.stages.has(name))
  })
}

pub fn new_runs_wait_for_the_last(before: State, after: State) -> Bool {
  after.runs.all_changes(before.runs, (_, was, _) => was is not none or before.active_run() is none)
}

pub fn endings_are_final(before: State, after: State) -> Bool {
  after.runs.all_changes(before.runs, (_, was, becomes) => {
    was is none or was?.status == :running or becomes is none
  })
}

pub fn designs_are_fixed_during_runs(before: State, after: State) -> Bool {
  has_same_designs(before, after) or after.active_run() is none
}

fn has_same_designs(before: State, after: State) -> Bool {
  after.stages.all_changes(before.stages, (_, was, becomes) => was?.design == becomes?.design)
}

// ## Returns

pub fn complete_runs_bring_stages_back(before: State, after: State) -> Bool {
  after.runs.all_changes(before.runs, (_, was, becomes) => {
    run = becomes else return true
    run.status is not :complete or before.stages.all().to_list().all(((name, stage)) => {
      return_to = stage.return_to else return true
      after.stages.get(name)?.whereabouts == some(:resting(return_to))
        or (was is none and lists_stage(after, run, name))
    })
  })
}

pub fn returns_are_kept(before: State, after: State) -> Bool {
  after.stages.all_changes(before.stages, (name, was, becomes) => {
    keeps_its_return(was, becomes)
      or (becomes?.return_to is none and run_clears_return(before, after, name))
  })
}

// Apart from runs, a `return_to` is lost just when a description makes it another place, or puts it
// outside the travel.
fn keeps_its_return(was: Stage?, becomes: Stage?) -> Bool {
  (some(earlier), some(later)) = (was, becomes) else return true
  return_to = earlier.return_to else return true
  is_kept = has_same_geometry(earlier.design, later.design) and later.design.travel.has(return_to)
  later.return_to == if is_kept { some(return_to) } else { none }
}

// Whether a run has completed, or one whose arrangement lists the stage has started.
fn run_clears_return(before: State, after: State, stage: Str) -> Bool {
  any_run_change(before, after, (was, becomes) => {
    run = becomes else return false
    has_started = was is none and run.status is :running
    run.status is :complete or (has_started and lists_stage(after, run, stage))
  })
}

// The store can only ask about all of a table's changes.
fn any_run_change(before: State, after: State, fits: fn(Run?, Run?) -> Bool) -> Bool {
  not after.runs.all_changes(before.runs, (_, was, becomes) => not fits(was, becomes))
}

// This only holds as the run starts, since its arrangement may be changed after that.
fn lists_stage(state: State, run: Run, stage: Str) -> Bool {
  state.arrangements.get(run.arrangement) is some(saved) and saved.positions.has(stage)
}

// ## Access

pub fn only_engineers_describe(before: State, after: State, tx: Tx) -> Bool {
  access.is_engineer(tx.role) or has_same_designs(before, after)
}

pub fn only_engineers_issue_keys(before: State, after: State, tx: Tx) -> Bool {
  has_same_keys = after.scientist_keys.all_changes(before.scientist_keys, (_, _, _) => false)
    and after.controller_keys.all_changes(before.controller_keys, (_, _, _) => false)
  access.is_engineer(tx.role) or has_same_keys
}

pub fn only_controllers_place_stages(before: State, after: State, tx: Tx) -> Bool {
  after.stages.all_changes(before.stages, (name, was, becomes) => {
    becomes?.position() is none
      or was?.whereabouts == becomes?.whereabouts
      or is_by_controller(tx, name)
  })
}

// Otherwise a stage that's moving could be made to look silent, and be worked around.
pub fn only_controllers_are_heard(before: State, after: State, tx: Tx) -> Bool {
  after.stages.all_changes(before.stages, (name, was, becomes) => {
    keeps_last_poll(was, becomes) or is_by_controller(tx, name)
  })
}

fn keeps_last_poll(was: Stage?, becomes: Stage?) -> Bool {
  becomes is none
    or (was?.heard_at == becomes?.heard_at
      and was?.last_drift == becomes?.last_drift
      and (was is none or was?.jitter == becomes?.jitter))
}

// Otherwise a late poll could free a path.
pub fn only_new_keys_restart_sequences(before: State, after: State) -> Bool {
  after.stages.all_changes(before.stages, (name, was, becomes) => {
    (some(earlier), some(later)) = (was, becomes) else return true
    later.sequence >= earlier.sequence
      or before.controller_keys.get(name) != after.controller_keys.get(name)
  })
}

fn is_by_controller(tx: Tx, stage: Str) -> Bool {
  access.is_controller_of(stage, tx.user_id, tx.role)
}

// ## Descriptions

pub fn positions_are_kept(before: State, after: State, tx: Tx) -> Bool {
  after.stages.all_changes(before.stages, (name, was, becomes) => {
    keeps_its_position(was, becomes) or is_by_controller(tx, name)
  })
}

// Forgetting a resting stage's position would hide its drift. So that happens just when a
// description changes more than its parking, backlash, tolerance and travel, or when its position
// and its latest report no longer fit those.
fn keeps_its_position(was: Stage?, becomes: Stage?) -> Bool {
  (some(earlier), some(later)) = (was, becomes) else return true
  :resting(position) = earlier.whereabouts else return true
  Design { travel, tolerance, .. } = later.design
  is_kept = has_same_geometry(earlier.design, later.design)
    and travel.has(position)
    and travel.has(position + earlier.jitter)
    and earlier.jitter.abs() <= tolerance
  later.whereabouts == if is_kept { :resting(position) } else { :lost(:not_reported) }
}

fn has_same_geometry(earlier: Design, later: Design) -> Bool {
  Design { travel, parking, tolerance, backlash, .. } = later
  later == Design { ..earlier, travel, parking, tolerance, backlash }
}

// ## Limits

pub fn arrangements_are_within_limits(before: State, after: State) -> Bool {
  saved_within_limits = after.arrangements.all_new_values(
    before.arrangements,
    saved => saved.positions,
    positions => positions.all((name, position) => {
      after.stages.get(name) is some(stage) and stage.design.travel.has(position)
    }),
  )
  still_within_limits = after.stages.all_changes(before.stages, (name, was, becomes) => {
    was?.design == becomes?.design or after.arrangements_against(name, becomes?.design).is_empty()
  })

  saved_within_limits and still_within_limits
}

const max_stages = 100
const max_arrangements = 1_000

pub fn stages_fit(state: State) -> Bool { state.stages.size() <= max_stages }
pub fn arrangements_fit(state: State) -> Bool { state.arrangements.size() <= max_arrangements }
