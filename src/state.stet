// The stored data, and the rules that every change has to follow. Each change is synced to disk
// before its response is sent.
import error
import server/saved_state { Tx }
import server/store
import ./access
import ./arrangement { Arrangement }
import ./geometry { Design }
import ./run { Run }
import ./stage { Stage }

pub const max_stages = 100
pub const max_arrangements = 1_000
pub const runs_kept = 1_000

// The SHA-256 hash of a key, by the name of its holder.
pub type Keys = store.Table<Text, Text, store.InMemory, KeyIndexes>
pub data KeyIndexes { hash: store.Index<Text> }

pub KeyIndexes is store.Indexes<Text, Text> {
  fn add_keys(edit self, _holder: Text, hash: Text) { @hash.add_unique(hash) }
}

pub type State {
  pub stages: store.Table<Text, Stage> = store.Table(),
  pub arrangements: store.Table<Text, Arrangement> = store.Table(),
  pub runs: store.Table<Text, Run> = store.Table(),  // by id, so oldest first
  pub scientist_keys: Keys = store.Table(),
  pub controller_keys: Keys = store.Table(),  // by the name of the stage
}

pub State is store.Tables

pub const database = saved_state.Database<State>.new()

// Only the latest run can be running.
pub fn State.active_run(self) -> (Text, Run)? {
  (id, run) = try @runs.all().reversed().limit(1).to_list().first()
  if run.status is :running { (id, run) } else { none }
}

pub fn State.update_active_run(edit self, change: fn(edit Run)) {
  (id, _) = @active_run() else return
  _ = @runs.update(id, change)
}

pub fn State.refuse_during_run(self) {
  if @active_run() is not none {
    fail error.conflict("Wait for the run to end, or cancel it.", code: "run_in_progress")
  }
}

pub fn State.add_run(edit self, id: Str, take run: Run) {
  @runs.insert(id, run)
  if @runs.size() > runs_kept { _ = @runs.remove_range(:all, limit: 1) }
}

// The arrangements that would make no sense if a stage had this design, or none once it's removed.
pub fn State.arrangements_against(self, stage: Str, design: Design?) -> List<Text> {
  @arrangements.all().to_list().filter_map(((name, saved)) => {
    if saved.allows(stage, design) { none } else { name }
  })
}

pub type KeyHolder = scientist(Text) | controller(Text)

pub fn State.holder_of(self, hash: Str) -> KeyHolder? {
  if @controller_keys.find(it => it.hash, hash) is some((stage, _)) { return :controller(stage) }
  (name, _) = try @scientist_keys.find(it => it.hash, hash)
  :scientist(name)
}

pub State is saved_state.Stored {
  // A key may be revoked while its request is waiting.
  fn check_caller(self, user: saved_state.AppUser, _now: Moment) {
    hash = user.key_hash else return
    if @holder_of(hash) is none { fail error.new(401, code: "key_revoked") }
  }

  fn rules(before: State, after: State, edit tx: Tx) {
    // A new table won't compile until it's listed here.
    State { stages, arrangements, runs, scientist_keys, controller_keys } = after

    same_designs = stages.all_changes(before.stages, (_, was, now) => was?.design == now?.design)
    tx.guard_rule("only an engineer describes stages", same_designs or tx.role == access.engineer)
    tx.guard_rule("no stage is changed during a run", same_designs or after.active_run() is none)

    own_reports = stages.all_changes(before.stages, (name, was, now) => {
      now is none
        or now?.position() is none
        or was?.whereabouts == now?.whereabouts
        or access.is_controller_of(name, tx.user_id, tx.role)
    })

    tx.guard_rule("only a stage's controller says where it is", own_reports)

    saved_within_limits = arrangements.all_new_values(
      before.arrangements,
      saved => saved.positions,
      positions => positions.all((name, position) => {
        stages.get(name) is some(stage) and stage.design.travel.has(position)
      }),
    )
    still_within_limits = stages.all_changes(before.stages, (name, was, now) => {
      was?.design == now?.design or after.arrangements_against(name, now?.design).is_empty()
    })

    tx.guard_rule("arrangements are within limits", saved_within_limits and still_within_limits)

    one_run = runs.all_changes(before.runs, (_, was, _) => {
      was is not none or before.active_run() is none
    })

    tx.guard_rule("a run starts only once the last has ended", one_run)

    endings_are_final = runs.all_changes(before.runs, (_, was, now) => {
      was is none or was?.status == :running or now is none
    })

    tx.guard_rule("a run that has ended stays as it is", endings_are_final)

    same_keys = scientist_keys.all_changes(before.scientist_keys, (_, _, _) => false)
      and controller_keys.all_changes(before.controller_keys, (_, _, _) => false)
    tx.guard_rule("only an engineer issues keys", same_keys or tx.role == access.engineer)

    tx.guard_rule(
      "there are at most 100 stages",
      stages.size() <= max_stages,
      message: "There can be at most 100 stages.",
    )
    tx.guard_rule(
      "there are at most 1,000 arrangements",
      arrangements.size() <= max_arrangements,
      message: "There can be at most 1,000 arrangements.",
    )
  }
}
