// Runs the built server at its largest size, over real sockets and files: a detector has to cross
// 99 screens, each of which is parked and brought back, and the server is killed on the way. Then
// the same is done with backlash on every stage, and once more with a cancel and a retry.
//
// This starts in an empty folder, with the program's path in PROGRAM and its address in URL.
import exec
import json { Json }
import settings
import tasks
import web

const engineer_token: Literal = "a-long-token-for-erin"
const screens = 99

data Issued is Json { key: Text }
data Order is Json { order: Text, to: Int? }
data Move is Json { stage: Text, from: Int, to: Int }
data Blockage is Json { reason: Text, stages: List<Text> }
data Run is Json { id: Text, status: Text, moves: List<Move>, blocked: Blockage? }

type Motor { name: Text, api: web.Client, position: Int, sequence: Int = 0 }

// Starts the server, and waits until it says that it's ready.
fn start() -> exec.Child {
  program = settings.program("PROGRAM") else panic("PROGRAM isn't set")
  options = exec.Start {
    output: :pipe,
    settings: [exec.EnvVar { name: "ENGINEER_TOKENS", value: "erin:{engineer_token}" }],
    overrides: exec.any_environment(),
  }

  :started(server) = exec.start(program, options) else panic("the server didn't start")
  if Exec.stream(server, :output)?.next() is none { panic("the server didn't start") }
  server
}

fn client(token: Str) -> web.Client {
  url = settings.url("URL") else panic("URL isn't set")
  web.Client { site: web.site(url), auth: web.bearer_from_secret(copy token, url) }
}

fn put(api: web.Client, path: Url, body: Str) {
  _ = api.request(path, web.Request {
    method: "PUT",
    body: :bytes("application/json", copy body.bytes),
  })
}

// A 10 mm cube that travels 5,000 steps of 1 mm.
fn cube(x: Int, y: Int, axis: Str, parking: List<Int>, backlash: Int = 0) -> Text {
  box = json
    .object()
    .object("x", json.object().put("min", x).put("max", x + 10))
    .object("y", json.object().put("min", y).put("max", y + 10))
    .object("z", json.object().put("min", 0).put("max", 10))
  json
    .object()
    .object("box", box)
    .put("axis", axis)
    .put("mm_per_step", 1)
    .object("travel", json.object().put("min", 0).put("max", 5_000))
    .put("parking", parking)
    .put("backlash", backlash)
    .finish()
}

fn install(api: web.Client, name: Str, design: Str, position: Int) -> Motor {
  put(api, "/stages/{name}", design)
  key = api.post_json<Issued>("/stages/{name}/key", json.object().finish()).key
  Motor { name, api: client(key), position }
}

// Polls, and makes any move at once.
fn Motor.poll(edit self) {
  @sequence += 1
  report = json.object().put("sequence", @sequence).put("position", @position).put("moving", false)
  @position = @api.post_json<Order>("/stages/{@name}/poll", report.finish()).to else @position
}

fn poll_all(edit motors: [Motor]) { tasks.each(edit motors, (_, motor) => motor.poll()) }

fn begin(api: web.Client, edit motors: [Motor]) -> Run {
  poll_all(edit motors)
  api.post_json<Run>("/runs", json.object().put("arrangement", "far").finish())
}

// Makes the run's moves, and restarts the server partway.
fn finish(
  api: web.Client,
  run: Run,
  edit motors: [Motor],
  edit server: exec.Child,
  detector_at: Int,
) {
  for turn, move in run.moves {
    if turn % 20 == 0 { poll_all(edit motors) }
    edit mover = motors.first_where(motor => motor.name == move.stage) else panic("no such stage")
    mover.poll()
    if turn == 100 {
      _ = exec.stop(server, :kill, 0s)
      server = start()
    }

    mover.poll()
  }

  if api.get_json<Run>("/runs/{run.id}").status != "complete" { panic("the run isn't complete") }
  if motors[0].position != detector_at or motors[1..].any(motor => motor.position != 50) {
    panic("a stage is out of place")
  }
}

fn main() {
  var server = start()
  api = client(engineer_token)
  var motors: List<Motor> = [install(api, "detector", cube(0, 50, "x", []), 0)]
  parking: List<Int> = [0, 1, 2, 3, 97, 98, 99, 100]
  mostly_useless: List<Int> = [45, 46, 47, 48, 49, 51, 52, 0]
  for i in 0..screens {
    design = cube(200 + i * 20, 0, "y", if i % 2 == 0 { parking } else { mostly_useless })
    motors.push(install(api, "screen-{i}", design, 50))
  }

  // At first one screen has nowhere to park.
  put(api, "/arrangements/far", `{"positions":{"detector":5000}}`)
  put(api, "/stages/screen-70", cube(1_600, 0, "y", [45]))
  if begin(api, edit motors).blocked
      != Blockage { reason: "no_way_through", stages: ["detector", "screen-70"] } {
    panic("the wrong stages are named")
  }

  put(api, "/stages/screen-70", cube(1_600, 0, "y", parking))
  run = begin(api, edit motors)
  if run.moves.size != 2 * screens + 1 { panic("the plan has {run.moves.size} moves") }
  finish(api, run, edit motors, edit server, detector_at: 5_000)

  // Now the detector only crosses the screens to take up its backlash, and each comes back in two.
  put(api, "/arrangements/far", `{"positions":{"detector":4999}}`)
  put(api, "/stages/detector", cube(0, 50, "x", [], backlash: 4_999))
  for i in 0..screens {
    put(api, "/stages/screen-{i}", cube(200 + i * 20, 0, "y", mostly_useless, backlash: -4_950))
  }

  slack_run = begin(api, edit motors)
  if slack_run.moves.size != 3 * screens + 2 { panic("the plan has {slack_run.moves.size} moves") }
  finish(api, slack_run, edit motors, edit server, detector_at: 4_999)

  // This run is canceled once every screen is parked, so the retry has to bring them all back.
  put(api, "/arrangements/far", `{"positions":{"detector":0}}`)
  put(api, "/stages/detector", cube(0, 50, "x", []))
  canceled = begin(api, edit motors)
  while motors[1..].any(motor => motor.position == 50) { poll_all(edit motors) }
  _ = api.post_json<Run>("/runs/{canceled.id}/cancel", json.object().finish())
  finish(api, begin(api, edit motors), edit motors, edit server, detector_at: 0)

  if exec.stop(server, :term, 10s) is not :exited(0) { panic("the server didn't stop cleanly") }
}
