// The calls that the scenes make. Each scene runs the real server on a simulated network, disk and
// clock.
import json
import server/scenarios { Reply, TestClient, as_user }
import ../main
import ../run { PlannedMove }

pub fn with_server(scene: fn()) {
  scenarios.run(main.main, settings: ["ENGINEER_TOKENS=erin:[REDACTED]"], scene)
}

// ## Callers

pub fn engineer() -> TestClient {
  as_user("erin").with_header("authorization", "Bearer [REDACTED]")
}

pub fn with_new_key(name: Str, path: Str) -> TestClient {
  as_user(name).with_header("authorization", "Bearer {engineer().post(path, "").text_at("key")}")
}

pub fn scientist(name: Str = "sam") -> TestClient { with_new_key(name, "/scientists/{name}/key") }

pub data Motor { name: Text, client: TestClient, sequence: Int = 0 }

pub fn Motor.send_as(self, sequence: Int, position: Int, moving: Bool = false) -> Reply {
  report = json.object().put("sequence", sequence).put("position", position).put("moving", moving)
  @client.post("/stages/{@name}/poll", report.finish())
}

// Sends a report with the next sequence.
pub fn Motor.send(edit self, position: Int, moving: Bool) -> Reply {
  @sequence += 1
  @send_as(@sequence, position, moving)
}

// Returns the order as "move 50" or "hold idle".
pub fn Motor.poll(edit self, position: Int, moving: Bool = false) -> Text {
  reply = @send(position, moving)
  order = reply.text_at("order")
  if order == "move" { "move {reply.int_at("to")}" } else { "{order} {reply.text_at("reason")}" }
}

// ## Stages

pub fn stage(name: Str) -> Reply { engineer().get("/stages/{name}") }

// The positions that were expected and reported.
pub fn last_drift(name: Str) -> (Int, Int)? {
  shown = stage(name)
  if shown.json_at("last_drift") == "null" { return none }
  (shown.int_at("last_drift.expected"), shown.int_at("last_drift.reported"))
}

pub fn position_and_reported(name: Str) -> (Int, Int) {
  shown = stage(name)
  (shown.int_at("position"), shown.int_at("reported"))
}

pub fn return_of(name: Str) -> Int? {
  shown = stage(name)
  if shown.json_at("return_to") == "null" { none } else { shown.int_at("return_to") }
}

// ## Arrangements and runs

pub fn save(name: Str, positions: Str) -> Reply {
  engineer().put("/arrangements/{name}", "\{\"positions\":{positions}}")
}

pub fn begin(arrangement: Str, by: TestClient = engineer()) -> Reply {
  by.post("/runs", json.object().put("arrangement", arrangement).finish())
}

pub fn cancel(run: Reply, by: TestClient = engineer()) -> Reply {
  by.post("/runs/{run.text_at("id")}/cancel", "")
}

pub fn latest_run(field: Str = "status") -> Text {
  engineer().get("/runs").json_at("runs.0.{field}")
}

pub fn planned_moves(run: Reply) -> List<PlannedMove> {
  json.decode<List<PlannedMove>>(run.json_at("moves"))
}

pub fn plan_of(run: Reply) -> Text {
  planned_moves(run).map(move => "{move.stage} {move.from} to {move.to}").join(", ")
}
