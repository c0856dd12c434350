// Lists the rules that every change has to follow. The test behind each one is in safety.stet.
//
// They're all checked as the server runs. One with `keeps_rule` and a `proved require` is also
// proved of every route.
part of state

pub State is saved_state.Stored {
  // A key may be revoked while its request is waiting.
  fn check_caller(self, user: saved_state.AppUser, _now: Moment) {
    hash = user.key_hash else return
    if @holder_of(hash) is none { fail error.new(401, code: "key_revoked") }
  }

  // This runs after every change, whichever route made it. If a rule is broken, nothing is saved.
  fn rules(before: State, after: State, edit tx: Tx) {
    // A new table won't compile until it's listed here.
    State { stages: _, arrangements: _, runs: _, scientist_keys: _, controller_keys: _ } = after

    // Unless this function has a `proved require` of its own, its helpers' don't reach the routes.
    kept_clear = tx.keeps_rule("every move is clear", safety.new_moves_are_clear(before, after))
    proved require kept_clear

    guard_motion(before, after, edit tx)
    guard_runs(before, after, edit tx)
    guard_returns(before, after, edit tx)
    guard_access(before, after, edit tx)
    guard_descriptions(before, after, edit tx)
    guard_limits(before, after, edit tx)
  }
}

fn guard_motion(before: State, after: State, edit tx: Tx) {
  kept_alone =
    tx.keeps_rule("stages move one at a time", safety.new_moves_are_alone(before, after, tx.now))
  proved require kept_alone

  kept_paths =
    tx.keeps_rule("an unfinished move keeps its path", safety.paths_are_kept(before, after, tx))
  proved require kept_paths

  kept_strays = tx.keeps_rule(
    "a stray stage stays lost until it reports",
    safety.strays_stay_lost(before, after, tx),
  )
  proved require kept_strays
}

fn guard_runs(before: State, after: State, edit tx: Tx) {
  kept_drift = tx.keeps_rule("drift stops the run", safety.drift_stops_the_run(before, after))
  proved require kept_drift

  // These three depend on the planner, which isn't proved.
  tx.guard_rule(
    "a run is complete only when every stage is in place",
    safety.complete_runs_are_at_targets(before, after),
  )
  tx.guard_rule(
    "a run finishes each stage in the direction of its backlash",
    safety.new_plans_take_up_backlash(before, after),
  )
  tx.guard_rule("a blocked run names stages", safety.blocked_runs_name_stages(before, after))

  kept_one_run = tx.keeps_rule(
    "a run starts only once the last has ended",
    safety.new_runs_wait_for_the_last(before, after),
  )
  proved require kept_one_run

  kept_endings =
    tx.keeps_rule("a run that has ended stays as it is", safety.endings_are_final(before, after))
  proved require kept_endings

  kept_stages = tx.keeps_rule(
    "no stage is changed during a run",
    safety.designs_are_fixed_during_runs(before, after),
  )
  proved require kept_stages
}

fn guard_returns(before: State, after: State, edit tx: Tx) {
  tx.guard_rule(
    "a run is complete only when every parked stage is back",
    safety.complete_runs_bring_stages_back(before, after),
  )
  tx.guard_rule("a parked stage isn't forgotten", safety.returns_are_kept(before, after))
}

fn guard_access(before: State, after: State, edit tx: Tx) {
  tx.guard_rule(
    "only an engineer describes stages",
    safety.only_engineers_describe(before, after, tx),
  )
  tx.guard_rule("only an engineer issues keys", safety.only_engineers_issue_keys(before, after, tx))

  kept_own_reports = tx.keeps_rule(
    "only a stage's controller says where it is",
    safety.only_controllers_place_stages(before, after, tx),
  )
  proved require kept_own_reports

  kept_own_polls = tx.keeps_rule(
    "only a poll changes what was heard",
    safety.only_controllers_are_heard(before, after, tx),
  )
  proved require kept_own_polls

  // No proof can know that a random key is a new one.
  tx.guard_rule(
    "only a new key starts the sequence again",
    safety.only_new_keys_restart_sequences(before, after),
  )
}

fn guard_descriptions(before: State, after: State, edit tx: Tx) {
  kept_positions = tx.keeps_rule(
    "a position is kept just while it fits the design",
    safety.positions_are_kept(before, after, tx),
  )
  proved require kept_positions
}

fn guard_limits(before: State, after: State, edit tx: Tx) {
  kept_limits = tx.keeps_rule(
    "arrangements are within limits",
    safety.arrangements_are_within_limits(before, after),
  )
  proved require kept_limits

  tx.guard_rule(
    "there are at most 100 stages",
    safety.stages_fit(after),
    message: "There can be at most 100 stages.",
  )
  tx.guard_rule(
    "there are at most 1,000 arrangements",
    safety.arrangements_fit(after),
    message: "There can be at most 1,000 arrangements.",
  )
}
