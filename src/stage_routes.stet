// The routes by which engineers describe stages.
import error
import json { Json }
import server/http { Request, Response }
import server/verbs { Verbs }
import ./access { Engineer, Scientist }
import ./geometry { Design, Stretch }
import ./refusal
import ./stage { Drift, Loss, Name, Stage }
import ./state { database, State }

pub fn add_routes(edit router: http.Router<Text>) {
  router.read("GET /stages", list)
  router.read("GET /stages/:name", show)
  router.with_errors(explain_length, group => group.write("PUT /stages/:name", describe))
  router.write("DELETE /stages/:name", remove)
}

data StageView {
  name: Text,
  design: Design,
  status: Status,
  lost_because: Loss?,
  position: Int?,
  reported: Int?,
  path: Stretch?,
  return_to: Int?,
  silent: Bool,
  heard_at: Moment?,
  last_drift: Drift?,
}

StageView is Json { writes_null = true }
type Status = lost | resting | moving

data StageList is Json { stages: List<StageView> }

fn view(name: Str, stage: Stage, now: Moment) -> StageView {
  StageView {
    name,
    design: stage.design,
    status: match stage.whereabouts {
      :lost(_) => :lost
      :resting(_) => :resting
      :underway(_) => :moving
    },
    lost_because: if stage.whereabouts is :lost(loss) { loss } else { none },
    position: stage.position(),
    reported: stage.reported(),
    path: if stage.whereabouts is :underway(move) { move.path } else { none },
    return_to: stage.return_to,
    silent: stage.is_silent(now),
    heard_at: stage.heard_at,
    last_drift: stage.last_drift,
  }
}

fn list(_: Scientist, request: Request) -> StageList {
  now = Clock.now()
  database.read(request, state => {
    StageList {
      stages: state.stages.all().to_list().map(((name, stage)) => view(name, stage, now)),
    }
  })
}

fn show(_: Scientist, name: Name) -> StageView {
  view(name, error.found(database.state().stages.get(name)), Clock.now())
}

fn describe(engineer: Engineer, request: Request, name: Name, design: Design) -> Response {
  database.write(request, engineer.caller, (state, tx) => {
    if reason_to_refuse(state, name, design) is some(response) { return response }
    known = state.stages.get(name)

    // A lost stage may be described anew, since its limits may be what's wrong.
    if known?.whereabouts is some(:underway(_)) { fail has_to_stop() }
    stage = known?.described_as(design) else Stage { design }
    state.stages.put(name, stage)
    http.json_of(if known is none { 201 } else { 200 }, view(name, stage, tx.now))
  })
}

// The JSON reader doesn't say whether a length with an exponent is too large or has too many
// places.
fn explain_length(request: Request, failure: error.Error) -> Response {
  field = error.field_of(failure)
  is_vague = "{failure.reason}" == "is out of range"
  refused = if is_vague and field == "mm_per_step" {
    error.bad_request("must be -1 to 1, and not 0, with at most 9 digits after the point")
  } else if is_vague and field.starts_with("box.") {
    error.bad_request("must be -1000000 to 1000000, with at most 9 digits after the point")
  } else {
    fail failure
  }

  http.coded_errors(request, error.with_field(refused, field))
}

fn remove(engineer: Engineer, request: Request, name: Name) -> Response {
  database.write(request, engineer.caller, (state, _) => {
    if error.found(state.stages.get(name)).may_be_moving() { fail has_to_stop() }
    if reason_to_refuse(state, name, none) is some(response) { return response }
    state.stages.remove(name)
    state.controller_keys.remove(name)
    http.empty(204)
  })
}

fn has_to_stop() -> error.Error {
  error.conflict("The stage has to report that it has stopped.", code: "stage_moving")
}

// Says why a stage can't be given this design, or can't be removed if that's none.
fn reason_to_refuse(state: State, name: Str, design: Design?) -> Response? {
  state.refuse_during_run()
  spoiled = state.arrangements_against(name, design)
  if spoiled.is_empty() { return none }
  refusal.conflict("in_arrangement", "Change or remove these arrangements first.", spoiled)
}
