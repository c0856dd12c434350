// The stored data, and the rules that every change has to follow. Each change is synced to disk
// before its response is sent.
import server/saved_state { Tx }
import server/store
import ./access
import ./stage { Stage }

pub const max_stages = 100

pub type State { pub stages: store.Table<Text, Stage> = store.Table() }
pub State is store.Tables

pub const database = saved_state.Database<State>.new()

pub State is saved_state.Stored {
  fn rules(before: State, after: State, edit tx: Tx) {
    // A new table won't compile until it's listed here.
    State { stages } = after

    same_designs = stages.all_changes(before.stages, (_, was, now) => was?.design == now?.design)
    tx.guard_rule("only an engineer describes stages", same_designs or tx.role == access.engineer)

    tx.guard_rule(
      "there are at most 100 stages",
      stages.size() <= max_stages,
      message: "There can be at most 100 stages.",
    )
  }
}
