// How a run starts, advances and ends, and what that does to the stages' `return_to`.
import server/saved_state { Tx }
import ./arrangement { Arrangement }
import ./returns
import ./run { Run, Status }
import ./state { State }
import ./survey { Plan }

// Records a new run of the arrangement with this name, and returns it with its id. It ends at once
// if it's blocked, or has nothing to move.
pub fn start_run(
  edit state: State,
  edit tx: Tx,
  name: Str,
  arrangement: Arrangement,
  plan: Plan,
) -> (Text, Run) {
  // This comes first, since a `return_to` that it sets is one of the run's targets.
  if plan is :moves(hops) { returns.on_start(edit state.stages, arrangement, hops) }

  targets = returns.targets(state.stages, arrangement)
  var run = Run { arrangement: name, started_by: tx.user_id, started_at: tx.now, targets }
  match plan {
    :moves(hops) => run.follow(hops, tx.now)
    :blocked(blockage) => run.end(:blocked(blockage), tx.now)
  }

  if run.status is :complete { returns.on_completion(edit state.stages) }
  id = tx.new_id()
  state.add_run(id, run)
  (id, run)
}

// The stage that the active run was waiting for has arrived.
pub fn finish_move(edit state: State, now: Moment) {
  var is_complete = false
  state.update_active_run(run => {
    run.finish_move(now)
    is_complete = run.status is :complete
  })

  if is_complete { returns.on_completion(edit state.stages) }
}

// Ends the active run early, which leaves each `return_to` as it is.
pub fn end_run(edit state: State, status: Status, now: Moment) {
  claim status is :running or state.active_run() is none

  state.update_active_run(run => run.end(status, now))
}
