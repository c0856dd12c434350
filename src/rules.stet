// The rules that every change has to follow.
import server/saved_state { Tx }
import ./access
import ./run { Run }
import ./safety
import ./state { State }

const max_stages = 100
const max_arrangements = 1_000

// This runs after every change, whichever route made it. If a rule is broken, nothing is saved.
pub fn enforce(before: State, after: State, edit tx: Tx) {
  // A new table won't compile until it's listed here.
  State { stages, arrangements: _, runs: _, scientist_keys: _, controller_keys: _ } = after

  is_clear = safety.new_moves_are_clear(before.stages, stages)
  kept_clear = tx.keeps_rule("every move is clear", is_clear)
  proved require kept_clear

  guard_motion(before, after, edit tx)
  guard_runs(before, after, edit tx)
  guard_returns(before, after, edit tx)
  guard_access(before, after, edit tx)
  guard_limits(before, after, edit tx)
}

fn guard_motion(before: State, after: State, edit tx: Tx) {
  is_alone = safety.new_moves_are_alone(before.stages, after.stages, tx.now)
  kept_alone = tx.keeps_rule("stages move one at a time", is_alone)
  proved require kept_alone

  keeps_paths = after.stages.all_changes(before.stages, (name, was, now) => {
    safety.keeps_its_path(was, now, access.is_controller_of(name, tx.user_id, tx.role))
  })

  kept_paths = tx.keeps_rule("an unfinished move keeps its path", keeps_paths)
  proved require kept_paths

  strays_stay = after.stages.all_changes(before.stages, (name, was, now) => {
    safety.stays_lost(was, now, access.is_controller_of(name, tx.user_id, tx.role))
  })

  kept_strays = tx.keeps_rule("a stray stage stays lost until it reports", strays_stay)
  proved require kept_strays
}

fn guard_runs(before: State, after: State, edit tx: Tx) {
  has_drift = safety.has_new_drift(before.stages, after.stages)
  kept_drift = tx.keeps_rule("drift stops the run", not has_drift or after.active_run() is none)
  proved require kept_drift

  // These three depend on the planner, which isn't proved.
  truly_complete = after.runs.all_changes(before.runs, (_, _, now) => {
    run = now else return true
    run.status is not :complete or safety.is_at_targets(after.stages, run)
  })

  tx.guard_rule("a run is complete only when every stage is in place", truly_complete)

  takes_up_backlash = after.runs.all_changes(before.runs, (_, was, now) => {
    run = now else return true
    was?.moves == run.moves or safety.takes_up_backlash(after.stages, run)
  })

  tx.guard_rule("a run finishes each stage in the direction of its backlash", takes_up_backlash)

  names_stages = after.runs.all_changes(before.runs, (_, _, now) => {
    some(:blocked(blockage)) = now?.status else return true
    not blockage.stages.is_empty() and blockage.stages.all(name => after.stages.has(name))
  })

  tx.guard_rule("a blocked run names stages", names_stages)

  one_run = after.runs.all_changes(before.runs, (_, was, _) => {
    was is not none or before.active_run() is none
  })

  kept_one_run = tx.keeps_rule("a run starts only once the last has ended", one_run)
  proved require kept_one_run

  endings_are_final = after.runs.all_changes(before.runs, (_, was, now) => {
    was is none or was?.status == :running or now is none
  })

  kept_endings = tx.keeps_rule("a run that has ended stays as it is", endings_are_final)
  proved require kept_endings

  stages_stay = has_same_designs(before, after) or after.active_run() is none
  kept_stages = tx.keeps_rule("no stage is changed during a run", stages_stay)
  proved require kept_stages
}

fn guard_returns(before: State, after: State, edit tx: Tx) {
  all_are_back = after.runs.all_changes(before.runs, (_, was, now) => {
    run = now else return true
    run.status is not :complete or before.stages.all().to_list().all(((name, stage)) => {
      return_to = stage.return_to else return true
      after.stages.get(name)?.whereabouts == some(:resting(return_to))
        or (was is none and lists_stage(after, run, name))
    })
  })

  tx.guard_rule("a run is complete only when every parked stage is back", all_are_back)

  keeps_returns = after.stages.all_changes(before.stages, (name, was, now) => {
    safety.keeps_its_return(was, now)
      or (now?.return_to is none and run_clears_return(before, after, name))
  })

  tx.guard_rule("a parked stage isn't forgotten", keeps_returns)
}

// Whether a run has completed, or one whose arrangement lists the stage has started.
fn run_clears_return(before: State, after: State, stage: Str) -> Bool {
  not after.runs.all_changes(before.runs, (_, was, now) => {
    run = now else return true
    has_started = was is none and run.status is :running
    not (run.status is :complete or (has_started and lists_stage(after, run, stage)))
  })
}

// This only holds as the run starts, since its arrangement may be changed after that.
fn lists_stage(state: State, run: Run, stage: Str) -> Bool {
  state.arrangements.get(run.arrangement) is some(saved) and saved.positions.has(stage)
}

fn guard_access(before: State, after: State, edit tx: Tx) {
  is_engineer = tx.role == access.engineer
  tx.guard_rule("only an engineer describes stages", is_engineer or has_same_designs(before, after))

  same_keys = after.scientist_keys.all_changes(before.scientist_keys, (_, _, _) => false)
    and after.controller_keys.all_changes(before.controller_keys, (_, _, _) => false)
  tx.guard_rule("only an engineer issues keys", is_engineer or same_keys)

  own_reports = after.stages.all_changes(before.stages, (name, was, now) => {
    now?.position() is none
      or was?.whereabouts == now?.whereabouts
      or access.is_controller_of(name, tx.user_id, tx.role)
  })

  kept_own_reports = tx.keeps_rule("only a stage's controller says where it is", own_reports)
  proved require kept_own_reports

  keeps_positions = after.stages.all_changes(before.stages, (name, was, now) => {
    safety.keeps_its_position(was, now) or access.is_controller_of(name, tx.user_id, tx.role)
  })

  kept_positions =
    tx.keeps_rule("a position is kept just while it fits the design", keeps_positions)
  proved require kept_positions

  // Otherwise a stage that's moving could be made to look silent, and be worked around.
  own_polls = after.stages.all_changes(before.stages, (name, was, now) => {
    safety.keeps_last_poll(was, now) or access.is_controller_of(name, tx.user_id, tx.role)
  })

  kept_own_polls = tx.keeps_rule("only a poll changes what was heard", own_polls)
  proved require kept_own_polls

  // Otherwise a late poll could free a path. No proof can know that a random key is a new one.
  stale_stays_stale = after.stages.all_changes(before.stages, (name, was, now) => {
    (some(earlier), some(later)) = (was, now) else return true
    later.sequence >= earlier.sequence
      or before.controller_keys.get(name) != after.controller_keys.get(name)
  })

  tx.guard_rule("only a new key starts the sequence again", stale_stays_stale)
}

fn guard_limits(before: State, after: State, edit tx: Tx) {
  saved_within_limits = after.arrangements.all_new_values(
    before.arrangements,
    saved => saved.positions,
    positions => positions.all((name, position) => {
      after.stages.get(name) is some(stage) and stage.design.travel.has(position)
    }),
  )
  still_within_limits = after.stages.all_changes(before.stages, (name, was, now) => {
    was?.design == now?.design or after.arrangements_against(name, now?.design).is_empty()
  })

  kept_limits =
    tx.keeps_rule("arrangements are within limits", saved_within_limits and still_within_limits)
  proved require kept_limits

  tx.guard_rule(
    "there are at most 100 stages",
    after.stages.size() <= max_stages,
    message: "There can be at most 100 stages.",
  )
  tx.guard_rule(
    "there are at most 1,000 arrangements",
    after.arrangements.size() <= max_arrangements,
    message: "There can be at most 1,000 arrangements.",
  )
}

fn has_same_designs(before: State, after: State) -> Bool {
  after.stages.all_changes(before.stages, (_, was, now) => was?.design == now?.design)
}
