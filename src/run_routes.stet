// The routes by which scientists start, follow and cancel runs.
import error
import json { Json }
import server/http { Created, Reply, Request, Response }
import server/verbs { Verbs }
import ./access { Scientist }
import ./run { Blockage, DriftedStage, PlannedMove, Run }
import ./run_changes { start_run }
import ./stage { Name }
import ./state { database }
import ./survey

pub fn add_routes(edit router: http.Router<Text>) {
  router.read("GET /runs", list)
  router.read("GET /runs/:id", show)
  router.write("POST /runs", start)
  router.write("POST /runs/:id/cancel", cancel)
}

data RunView is Json {
  id: Text,
  arrangement: Text,
  status: StatusName,
  blocked: Blockage?,
  drifted: DriftedStage?,
  moves: List<PlannedMove>,
  moves_done: Int,
  started_by: Text,
  started_at: Moment,
  ended_at: Moment?,
}

type StatusName = running | complete | canceled | blocked | drifted

fn view(id: Str, run: Run) -> RunView {
  RunView {
    id,
    arrangement: run.arrangement,
    status: match run.status {
      :running => :running
      :complete => :complete
      :canceled => :canceled
      :blocked(_) => :blocked
      :drifted(_) => :drifted
    },
    blocked: if run.status is :blocked(blockage) { blockage } else { none },
    drifted: if run.status is :drifted(drifted) { drifted } else { none },
    moves: run.moves,
    moves_done: run.moves_done,
    started_by: run.started_by,
    started_at: run.started_at,
    ended_at: run.ended_at,
  }
}

type PageSize = Int where 1 <= it <= 100
data Wanted is http.Query { from: Text = "", limit: PageSize = 20 }
data RunList is Json { runs: List<RunView>, next: Text? }

fn list(_: Scientist, request: Request, wanted: Wanted) -> RunList {
  database.read(request, state => {
    page = state.runs.all().reversed().page(wanted.from, wanted.limit, (id, run) => view(id, run))
    RunList { runs: page.items, next: page.next }
  })
}

fn show(_: Scientist, id: Str) -> RunView { view(id, error.found(database.state().runs.get(id))) }

data Choice is Json { arrangement: Name }

// Planning can take seconds, so it's done before the change, where it would hold up every poll.
// Refusals are left to the change, so that a repeated request gets its first response.
fn start(scientist: Scientist, request: Request, choice: Choice) -> Response {
  now = Clock.now()
  planned = database.read(request, state => {
    if state.active_run() is not none { return none }
    surveyed = survey.of(state, try state.arrangements.get(choice.arrangement), now)
    some((surveyed, surveyed.plan()))
  })

  database.write(request, scientist.caller, (state, tx) => {
    arrangement = error.found(state.arrangements.get(choice.arrangement))
    state.refuse_during_run()
    (surveyed, plan) = planned else fail changed_meanwhile()
    if surveyed != survey.of(state, arrangement, tx.now) { fail changed_meanwhile() }
    (id, run) = start_run(edit state, edit tx, choice.arrangement, arrangement, plan)
    Created(view(id, run)).respond()
  })
}

fn changed_meanwhile() -> error.Error {
  error.conflict("The beamline changed during planning. Try again.", code: "changed")
}

// A run that has already ended is left as it is.
fn cancel(scientist: Scientist, request: Request, id: Str) -> Response {
  database.write(request, scientist.caller, (state, tx) => {
    tx.allow_when_full()
    var run = error.found(state.runs.get(id))
    if run.status is :running {
      run.end(:canceled, tx.now)
      state.runs.put(id, run)
    }

    http.json_of(200, view(id, run))
  })
}
