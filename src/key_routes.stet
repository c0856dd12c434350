// The routes by which engineers issue keys. A key is shown once, and replaces its holder's last.
import codec
import error
import json { Json }
import server/auth
import server/http { Request, Response }
import server/verbs { Verbs }
import ./access { Engineer }
import ./stage { Name }
import ./state { database }

pub fn add_routes(edit router: http.Router<Text>) {
  router.read("GET /scientists", list_scientists)
  router.write("POST /scientists/:name/key", issue_to_scientist)
  router.write("DELETE /scientists/:name/key", revoke_from_scientist)
  router.write("POST /stages/:name/key", issue_to_controller)
}

data ScientistList is Json { scientists: List<Text> }

fn list_scientists(_: Engineer, request: Request) -> ScientistList {
  database.read(request, state => ScientistList { scientists: state.scientist_keys.all().keys() })
}

fn issue_to_scientist(engineer: Engineer, request: Request, name: Name) -> Response {
  token = auth.new_token()
  database.write(request, engineer.caller, (state, _) => {
    state.scientist_keys.put(name, codec.hex(token.hash))
    holder(name).with_token("key", token)
  })
}

fn revoke_from_scientist(engineer: Engineer, request: Request, name: Name) -> Response {
  database.write(request, engineer.caller, (state, _) => {
    _ = error.found(state.scientist_keys.get(name))
    state.scientist_keys.remove(name)
    http.empty(204)
  })
}

fn issue_to_controller(engineer: Engineer, request: Request, name: Name) -> Response {
  token = auth.new_token()
  database.write(request, engineer.caller, (state, _) => {
    // The new key's holder numbers its reports from 1.
    if not state.stages.update(name, stage => stage.sequence = 0) { fail error.not_found() }
    state.controller_keys.put(name, codec.hex(token.hash))
    holder(name).with_token("key", token)
  })
}

fn holder(name: Str) -> Response { http.json(201, json.object().put("name", name).finish()) }
