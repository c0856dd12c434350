// Ends a run whose next stage has gone silent, even if no other controller is polling. No safety
// rule depends on this, since an unfinished move keeps its path whether or not anyone notices.
import tasks
import server/rules
import ./sequencer
import ./state { database }

pub fn watch() {
  while tasks.sleep(1s) is :woke {
    if sequencer.silent_mover(database.state(), Clock.now()) is not none {
      database.change(rules.no_caller(), (state, tx) => {
        tx.allow_when_full()
        sequencer.end_run_if_silent(edit state, tx.now)
      })
    }
  }
}
