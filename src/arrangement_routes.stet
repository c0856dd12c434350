// The routes for saved arrangements.
import error
import json { Json }
import server/http { Request, Response }
import server/verbs { Verbs }
import ./access { Engineer, Scientist }
import ./arrangement { Arrangement, Positions }
import ./geometry { Stretch }
import ./refusal
import ./stage { Name }
import ./state { database, State }

pub fn add_routes(edit router: http.Router<Text>) {
  router.read("GET /arrangements", list)
  router.read("GET /arrangements/:name", show)
  router.write("PUT /arrangements/:name", save)
  router.write("DELETE /arrangements/:name", remove)
}

data ArrangementList is Json { arrangements: List<Text> }

fn list(_: Scientist, request: Request) -> ArrangementList {
  database.read(request, state => ArrangementList { arrangements: state.arrangements.all().keys() })
}

fn show(_: Scientist, name: Name) -> Arrangement {
  error.found(database.state().arrangements.get(name))
}

data Sent is Json { positions: Positions }

fn save(engineer: Engineer, request: Request, name: Name, sent: Sent) -> Response {
  arrangement = Arrangement { positions: sent.positions }
  database.write(request, engineer.caller, (state, _) => {
    if reason_to_refuse(state, arrangement) is some(response) { return response }
    status: u16 = if state.arrangements.has(name) { 200 } else { 201 }
    state.arrangements.put(name, arrangement)
    http.json_of(status, arrangement)
  })
}

fn reason_to_refuse(state: State, arrangement: Arrangement) -> Response? {
  var placed = List<(Text, geometry.Space)>()
  for name, position in arrangement.positions {
    stage = state.stages.get(name)
      else return refusal.conflict("unknown_stage", "There's no such stage.", [name])

    if not stage.design.travel.has(position) {
      return refusal.conflict("out_of_limits", "That's outside the stage's travel limits.", [name])
    }

    space = stage.design.sweep(Stretch.at(position))
    if placed.first_where(((_, taken)) => taken.meets(space)) is some((other, _)) {
      return refusal.conflict("collision", "These stages would touch.", [other, name])
    }

    placed.push((name, space))
  }

  none
}

fn remove(engineer: Engineer, request: Request, name: Name) -> Response {
  database.write(request, engineer.caller, (state, _) => {
    _ = error.found(state.arrangements.get(name))
    state.arrangements.remove(name)
    http.empty(204)
  })
}
