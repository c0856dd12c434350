// Decides what each controller is told to do.
import error
import ./run { DriftedStage, Status }
import ./stage { Report }
import ./state { State }

pub type Order = hold(HoldReason)
pub type HoldReason = idle | lost

pub fn poll(edit state: State, name: Str, report: Report, now: Moment) -> Order {
  var stage = error.found(state.stages.get(name))

  // A report that was held up in the network says where the stage used to be.
  if report.sequence <= stage.sequence {
    fail error.conflict("The sequence has to be above {stage.sequence}.", code: "stale_poll")
  }

  if stage.hear(report, now) is some(drift) {
    end_run(edit state, :drifted(DriftedStage { stage: name, drift }), now)
  }

  state.stages.put(name, stage)
  :hold(if stage.whereabouts is :lost(_) { :lost } else { :idle })
}

fn end_run(edit state: State, take status: Status, now: Moment) {
  (id, _) = state.active_run() else return
  _ = state.runs.update(id, run => run.end(status, now))
}
