// How a run starts, goes on and ends.
import tasks
import server/scenarios { Reply, power_loss, start, wait }
import ./beamline { cube, describe, halfway, install, set_up }
import ./calls { begin, cancel, engineer, latest_run, save, scientist, stage, with_server }

with scenarios

// ## Starting

test "a scientist chooses an arrangement, and gets its plan" {
  with_server(() => {
    _ = set_up()
    sam = scientist()
    expect begin("nowhere", sam).status() == 404

    run = begin("far", sam)
    expect run.status() == 201 and run.text_at("started_by") == "scientist:sam"
    expect run.json_at("moves.0") == `{"stage":"sample","from":5000,"to":0}`
    expect run.json_at("moves.1") == `{"stage":"detector","from":0,"to":10000}`
    expect run.json_at("moves.2") == `{"stage":"sample","from":0,"to":5000}`
    expect sam.get("/runs/{run.text_at("id")}").text_at("status") == "running"
  })
}

test "a run is refused if no arrangement could have that name" {
  with_server(() => {
    _ = set_up()
    expect begin("Far").status() == 400
  })
}

test "a run with nothing to move is complete" {
  with_server(() => {
    _ = set_up()
    _ = save("home", `{"detector":0,"sample":5000}`)
    expect begin("home").text_at("status") == "complete"
  })
}

test "a run that has no plan names the stages that block it" {
  with_server(() => {
    _ = set_up()
    _ = install("bystander", cube(0, 200, "x"), 0)
    _ = install("pillar", cube(90, 50, "z"), 0)
    expect begin("far").json_at("blocked")
      == `{"reason":"no_way_through","stages":["detector","pillar"]}`

    _ = describe("new", cube(0, 400, "x"))
    expect begin("far").json_at("blocked") == `{"reason":"position_unknown","stages":["new"]}`
  })
}

test "of stages that hinder a run for different reasons, the first by name gives its reason" {
  (third, blocked) = each(
    ("analyzer", `{"reason":"position_unknown","stages":["analyzer"]}`),
    ("slit", `{"reason":"silent","stages":["detector"]}`),
  )
  with_server(() => {
    var (_, sample) = set_up()
    expect describe(third, cube(0, 200, "x")).status() == 201
    wait(10s)
    _ = sample.poll(5_000)
    expect begin("far").json_at("blocked") == blocked
  })
}

test "until a run is canceled, no other starts and no stage is changed" {
  with_server(() => {
    _ = set_up()
    run = begin("far")
    expect begin("far").text_at("error") == "run_in_progress"
    expect describe("slit", cube(0, 0, "z")).text_at("error") == "run_in_progress"
    expect engineer().delete("/stages/sample").text_at("error") == "run_in_progress"

    for _ in 0..2 { expect cancel(run).text_at("status") == "canceled" }
    expect begin("far").status() == 201
  })
}

test "of two runs that are started at once, one is refused" {
  with_server(() => {
    _ = set_up()
    statuses = simulate(only: [], () => tasks.map_index(2, _ => begin("far").status()))
    expect statuses.sorted() == [201, 409]
  })
}

test "a run that's repeated with its idempotency key starts once" {
  with_server(() => {
    _ = set_up()
    erin = engineer().with_header("idempotency-key", "k")
    expect begin("far", erin).text_at("id") == begin("far", erin).text_at("id")
  })
}

test "a run that races a drift never follows a plan from the old position" {
  with_server(() => {
    (detector, _) = set_up()
    replies = simulate(only: [], () => tasks.map_index(2, i => {
      var motor = copy detector
      if i == 0 { motor.send(500, false) } else { begin("far") }
    }))

    if replies[1].status() == 409 {
      expect replies[1].text_at("error") == "changed"
    } else {
      expect latest_run()
        == if replies[1].int_at("moves.1.from") == 500 { `"running"` } else { `"drifted"` }
    }
  })
}

// ## Moves

test "the stages move one at a time until the run is complete" {
  with_server(() => {
    var (detector, sample) = set_up()
    _ = begin("far")
    expect detector.poll(0) == "hold waiting"
    expect sample.poll(5_000) == "move 0"

    // The sample is out of the way, but it hasn't stopped.
    expect sample.poll(0, moving: true) == "move 0" and detector.poll(0) == "hold waiting"
    expect sample.poll(0) == "hold waiting"
    expect detector.poll(0) == "move 10000" and sample.poll(0) == "hold waiting"
    expect detector.poll(10_000) == "hold waiting"
    expect sample.poll(0) == "move 5000" and latest_run() == `"running"`
    expect sample.poll(5_000) == "hold idle" and latest_run() == `"complete"`
  })
}

test "a run keeps to its arrangement as it was at the start" {
  with_server(() => {
    var (detector, sample, _) = halfway()
    if each(true, false) {
      expect engineer().delete("/arrangements/far").status() == 204
    } else {
      expect save("far", `{"detector":0,"sample":1}`).status() == 200
    }

    expect detector.poll(10_000) == "hold waiting" and sample.poll(0) == "move 5000"
    expect sample.poll(5_000) == "hold idle" and latest_run() == `"complete"`
  })
}

// ## Canceling

test "a canceled move keeps its path until the stage has stopped, even through a power loss" {
  with_server(() => {
    var (detector, _, run) = halfway()
    _ = cancel(run)
    power_loss()
    start([])
    expect detector.poll(7_200, moving: true) == "hold idle"
    expect stage("detector").json_at("path") == `{"from":0,"to":10000}`
    expect begin("far").json_at("blocked") == `{"reason":"still_moving","stages":["detector"]}`
    expect describe("detector", cube(0, 0, "z")).text_at("error") == "stage_moving"
    expect engineer().delete("/stages/detector").text_at("error") == "stage_moving"

    expect detector.poll(7_300) == "hold idle" and stage("detector").json_at("last_drift") == "null"
    _ = begin("far")
    expect detector.poll(7_300) == "move 10000"
  })
}

test "any scientist may cancel a run" {
  with_server(() => {
    _ = set_up()
    canceled = cancel(begin("far", scientist("sam")), by: scientist("kim"))
    expect canceled.status() == 200 and canceled.text_at("status") == "canceled"
    expect canceled.text_at("started_by") == "scientist:sam"
  })
}

test "canceling a complete run leaves it just as it was" {
  with_server(() => {
    _ = set_up()
    _ = save("home", `{"detector":0}`)
    run = begin("home")
    expect run.text_at("status") == "complete"
    wait(1s)
    canceled = cancel(run, by: scientist())
    expect canceled.status() == 200 and canceled.body == run.body
    expect engineer().get("/runs/{run.text_at("id")}").body == run.body
  })
}

test "a cancel that races a poll either stops the move or leaves its path taken" {
  with_server(() => {
    (_, sample) = set_up()
    run = begin("far")
    replies = simulate(only: [], () => tasks.map_index(2, i => {
      var motor = copy sample
      if i == 0 { motor.send(5_000, false) } else { cancel(run) }
    }))

    was_sent = replies[0].text_at("order") == "move"
    expect stage("sample").text_at("status") == if was_sent { "moving" } else { "resting" }
    expect latest_run() == `"canceled"`
  })
}

// ## Looking runs up

test "a run that doesn't exist can't be shown or canceled" {
  with_server(() => {
    _ = set_up()
    sam = scientist()
    expect sam.get("/runs/nope").status() == 404
    expect sam.post("/runs/nope/cancel", "").status() == 404
  })
}

// Returns their ids, oldest first.
fn complete_runs(count: Int) -> List<Text> {
  _ = save("home", `{"detector":0}`)
  List.filled_by(count, _ => {
    run = begin("home")
    expect run.text_at("status") == "complete"
    run.text_at("id")
  })
}

fn ids_in(page: Reply) -> List<Text> {
  List.filled_by(page.int_at("runs.size"), i => page.text_at("runs.{i}.id"))
}

test "runs are listed newest first, a page at a time" {
  with_server(() => {
    _ = set_up()
    ids = complete_runs(3)
    first = engineer().get("/runs?limit=2")
    expect ids_in(first) == [ids[2], ids[1]]
    last = engineer().get("/runs?limit=2&from={first.text_at("next")}")
    expect ids_in(last) == [ids[0]] and not last.contains(`"next"`)
  })
}

test "a page has 20 runs, or from 1 to 100 if that's asked for" {
  with_server(() => {
    _ = set_up()
    newest_first = complete_runs(21).reversed()
    expect ids_in(engineer().get("/runs")) == newest_first[..20]
    expect ids_in(engineer().get("/runs?limit=1")) == newest_first[..1]
    longest = engineer().get("/runs?limit=100")
    expect longest.status() == 200 and ids_in(longest) == newest_first
    for limit in [0, 101] { expect engineer().get("/runs?limit={limit}").status() == 400 }
  })
}
