// The stored data. Each change has to pass the rules in rules.stet, and is synced to disk before
// its response is sent.
part rules

import error
import server/saved_state { Tx }
import server/store
import ./arrangement { Arrangement }
import ./geometry { Design }
import ./run { Run }
import ./safety
import ./stage { Stage }

pub const runs_kept = 1_000

// The SHA-256 hash of a key, by the name of its holder.
pub type Keys = store.Table<Text, Text, store.InMemory, KeyIndexes>
pub data KeyIndexes { hash: store.Index<Text> }

pub KeyIndexes is store.Indexes<Text, Text> {
  fn add_keys(edit self, _holder: Text, hash: Text) { @hash.add_unique(hash) }
}

pub type State {
  pub stages: store.Table<Text, Stage> = store.Table(),
  pub arrangements: store.Table<Text, Arrangement> = store.Table(),
  pub runs: store.Table<Text, Run> = store.Table(),  // by id, so oldest first
  pub scientist_keys: Keys = store.Table(),
  pub controller_keys: Keys = store.Table(),  // by the name of the stage
}

pub State is store.Tables

pub const database = saved_state.Database<State>.new()

// Only the latest run can be running.
pub fn State.active_run(self) -> (Text, Run)? {
  claim if @runs.entries().last() is some(latest) and latest.1.status is :running {
    identical(result, some(latest))
  } else {
    result is none
  }

  (id, run) = try @runs.all().reversed().limit(1).to_list().first()
  if run.status is :running { (id, run) } else { none }
}

pub fn State.update_active_run(edit self, change: fn(edit Run)) {
  (id, _) = @active_run() else return
  _ = @runs.update(id, change)
}

pub fn State.refuse_during_run(self) {
  if @active_run() is not none {
    fail error.conflict("Wait for the run to end, or cancel it.", code: "run_in_progress")
  }
}

pub fn State.add_run(edit self, id: Str, take run: Run) {
  @runs.insert(id, run)
  if @runs.size() > runs_kept { _ = @runs.remove_range(:all, limit: 1) }
}

// The arrangements that would make no sense if a stage had this design, or none once it's removed.
pub fn State.arrangements_against(self, stage: Str, design: Design?) -> List<Text> {
  // The routes and the rule on limits both ask this, so they'd share its mistakes.
  claim if result.is_empty() {
    every (_, saved) in @arrangements.entries() {
      if saved.positions.get(stage) is some(position) {
        design is some(known) and known.travel.min <= position <= known.travel.max
      }
    }
  }

  @arrangements.all().to_list().filter_map(((name, saved)) => {
    if saved.allows(stage, design) { none } else { name }
  })
}

pub type KeyHolder = scientist(Text) | controller(Text)

pub fn State.holder_of(self, hash: Str) -> KeyHolder? {
  if @controller_keys.find(it => it.hash, hash) is some((stage, _)) { return :controller(stage) }
  (name, _) = try @scientist_keys.find(it => it.hash, hash)
  :scientist(name)
}
