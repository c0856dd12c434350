// The routes by which engineers describe stages.
import error
import json { Json }
import server/http { Request, Response }
import server/verbs { Verbs }
import ./access { Engineer, Scientist }
import ./geometry { Design }
import ./stage { Name, Stage }
import ./state { database }

pub fn add_routes(edit router: http.Router<Text>) {
  router.read("GET /stages", list)
  router.read("GET /stages/:name", show)
  router.write("PUT /stages/:name", describe)
  router.write("DELETE /stages/:name", remove)
}

data StageView is Json { name: Text, design: Design }
data StageList is Json { stages: List<StageView> }

fn view(name: Str, stage: Stage) -> StageView { StageView { name, design: stage.design } }

fn list(_: Scientist, request: Request) -> StageList {
  database.read(request, state => {
    StageList { stages: state.stages.all().to_list().map(((name, stage)) => view(name, stage)) }
  })
}

fn show(_: Scientist, name: Name) -> StageView {
  view(name, error.found(database.state().stages.get(name)))
}

fn describe(engineer: Engineer, request: Request, name: Name, design: Design) -> Response {
  database.write(request, engineer.caller, (state, _) => {
    status: u16 = if state.stages.has(name) { 200 } else { 201 }
    state.stages.put(name, Stage { design })
    http.json_of(status, StageView { name, design })
  })
}

fn remove(engineer: Engineer, request: Request, name: Name) -> Response {
  database.write(request, engineer.caller, (state, _) => {
    _ = error.found(state.stages.get(name))
    state.stages.remove(name)
    state.controller_keys.remove(name)
    http.empty(204)
  })
}
