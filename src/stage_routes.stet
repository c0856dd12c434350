// The routes by which engineers describe stages.
import json { Json }
import server/http { Request, Response }
import server/verbs { Verbs }
import ./access { Engineer }
import ./geometry { Design }
import ./stage { Name, Stage }
import ./state { database }

pub fn add_routes(edit router: http.Router<Text>) { router.write("PUT /stages/:name", describe) }

data StageView is Json { name: Text, design: Design }

fn describe(engineer: Engineer, request: Request, name: Name, design: Design) -> Response {
  database.write(request, engineer.caller, (state, _) => {
    status: u16 = if state.stages.has(name) { 200 } else { 201 }
    state.stages.put(name, Stage { design })
    http.json_of(status, StageView { name, design })
  })
}
