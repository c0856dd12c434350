// A stage whose controller has stopped polling.
import json
import server/scenarios { kill, start, wait }
import ./beamline {
  Description, cube, describe, halfway, install, jittery_detector, jittery_sample, readme_sample,
  set_up,
}
import ./calls {
  Motor, begin, cancel, engineer, latest_run, save, stage, with_new_key, with_server,
}

with scenarios

// ## The run that's waiting for it

test "a run is blocked once the stage that it's waiting for has been silent for 10 s" {
  with_server(() => {
    var (detector, _, _) = halfway()
    wait(9s)
    expect latest_run() == `"running"`
    wait(2s)
    expect latest_run("blocked") == `{"reason":"silent","stages":["detector"]}`
    expect stage("detector").json_at("silent") == "true"
    expect detector.poll(8_000, moving: true) == "hold idle"
  })
}

test "a run doesn't resume after a long outage" {
  with_server(() => {
    var (detector, _, _) = halfway()
    kill()
    wait(1m)
    start([])
    expect detector.poll(8_000) == "hold idle" and latest_run("blocked.reason") == `"silent"`
  })
}

test "a poll that can't be read counts as no poll" {
  position = each("80.5", "9223372036854775808")
  with_server(() => {
    (detector, _, _) = halfway()
    wait(9s)
    report = `{"sequence":99,"moving":false,"position":` + position + "}"
    expect detector.client.post("/stages/detector/poll", report).status() == 400
    expect latest_run() == `"running"` and stage("detector").int_at("position") == 7_000
    wait(2s)
    expect latest_run("blocked") == `{"reason":"silent","stages":["detector"]}`
  })
}

// ## Its unfinished move

test "a stage that goes silent while moving occupies its whole path" {
  with_server(() => {
    // The detector was last heard at 7000, which is past the sample's path.
    var (detector, sample, _) = halfway()
    wait(11s)
    _ = sample.poll(0)
    _ = save("in", `{"sample":4000}`)
    expect begin("in").json_at("blocked") == `{"reason":"silent","stages":["detector"]}`
    expect begin("far").json_at("blocked") == `{"reason":"silent","stages":["detector"]}`

    _ = detector.poll(10_000)
    _ = begin("in")
    expect sample.poll(0) == "move 4000"
  })
}

test "a silent stage takes up its tolerance beyond the end of its path" {
  to = each(3_997, 3_998)
  with_server(() => {
    var (detector, sample) = set_up(jittery_detector, jittery_sample, sample_at: 0)
    _ = save("in", json.object().put("sample", to).finish())
    _ = begin("in")
    expect sample.poll(0) == "move {to}"
    wait(10s)
    expect detector.poll(0) == "hold idle"
    expect stage("sample").int_at("path.from") == 0 and stage("sample").int_at("path.to") == to

    run = begin("far")
    if to == 3_998 {
      expect run.json_at("blocked") == `{"reason":"silent","stages":["sample"]}`
    } else {
      expect run.int_at("moves.size") == 1 and detector.poll(0) == "move 10000"
    }
  })
}

test "a silent stage keeps its path through a cancel, a new key and a description" {
  with_server(() => {
    (_, _, run) = halfway()
    wait(1h)
    expect cancel(run).text_at("status") == "blocked"
    _ = with_new_key("new", "/stages/detector/key")
    expect engineer().delete("/arrangements/far").status() == 204
    expect describe("detector", cube(0, 0, "z")).text_at("error") == "stage_moving"
    expect engineer().delete("/stages/detector").text_at("error") == "stage_moving"
    expect stage("detector").json_at("path") == `{"from":0,"to":10000}`
  })
}

test "a stage that died while moving is retired by a new key and a report of rest" {
  with_server(() => {
    _ = halfway()
    wait(1h)
    var stand_in = Motor { name: "detector", client: with_new_key("new", "/stages/detector/key") }
    expect stand_in.poll(8_000) == "hold idle"
    expect engineer().delete("/arrangements/far").status() == 204
    expect engineer().delete("/stages/detector").status() == 204
  })
}

test "other stages move around a silent one, but wait if it's heard moving again" {
  with_server(() => {
    var (detector, sample, _) = halfway()
    wait(11s)
    _ = sample.poll(0)
    _ = save("near", `{"sample":3999}`)
    expect begin("near").text_at("status") == "running"

    is_back = each(false, true)
    if is_back {
      expect detector.poll(9_000, moving: true) == "hold waiting"
        and sample.poll(0) == "hold waiting"
      expect detector.poll(9_100) == "hold waiting"
    }

    expect sample.poll(0) == "move 3999" and sample.poll(3_999) == "hold idle"
    expect latest_run() == `"complete"`
  })
}

test "a run waits until it's canceled for a stage that was told to hold and keeps moving" {
  with_server(() => {
    var (detector, sample, _) = halfway()
    wait(11s)
    _ = sample.poll(0)
    _ = save("near", `{"sample":3999}`)
    run = begin("near")
    for _ in 0..20 {
      expect detector.poll(9_000, moving: true) == "hold waiting"
        and sample.poll(0) == "hold waiting"
      wait(8s)
    }

    expect latest_run() == `"running"` and cancel(run).text_at("status") == "canceled"
  })
}

// ## The runs that it blocks

test "a silent stage that could be parked is named alone, until it polls" {
  with_server(() => {
    var (detector, sample) = set_up()
    wait(10s)
    _ = detector.poll(0)
    expect begin("far").json_at("blocked") == `{"reason":"silent","stages":["sample"]}`
    _ = sample.poll(5_000)
    expect begin("far").int_at("moves.size") == 3
  })
}

test "a silent stage whose unfinished move is in the way is named alone, and keeps its path" {
  parking: List<Int> = each([0], [])
  with_server(() => {
    var (detector, sample) = set_up(sample: Description { ..readme_sample, parking }, sample_at: 0)
    _ = save("in", `{"sample":5000}`)
    _ = begin("in")
    expect sample.poll(0) == "move 5000"
    wait(10s)
    expect detector.poll(0) == "hold idle"
    expect begin("far").json_at("blocked") == `{"reason":"silent","stages":["sample"]}`
    expect stage("sample").json_at("path") == `{"from":0,"to":5000}`
  })
}

test "a stage with nowhere else to park leaves no way through, silent or not" {
  parking: List<Int> = each([], [5_000])
  silence = each(0s, 10s)
  with_server(() => {
    var (detector, _) = set_up(sample: Description { ..readme_sample, parking })
    wait(silence)
    _ = detector.poll(0)
    expect begin("far").json_at("blocked")
      == `{"reason":"no_way_through","stages":["detector","sample"]}`
  })
}

test "just the silent stages that block a run and could be moved are named, in order" {
  (parking, named): (List<Int>, Str) = each(([10_000], `["lower","upper"]`), ([], `["lower"]`))
  with_server(() => {
    // A slit stands at each of the sample's parking positions.
    var (detector, sample) = set_up()
    _ = describe("sample", cube(50, 0, "y", [10_000, 0]))
    _ = install("upper", cube(0, 100, "x", parking), 5_000)
    _ = install("lower", cube(0, 0, "x", [10_000]), 5_000)
    _ = install("bystander", cube(0, 200, "x", [10_000]), 5_000)
    wait(10s)
    _ = detector.poll(0)
    _ = sample.poll(5_000)
    run = begin("far")
    expect run.text_at("blocked.reason") == "silent" and run.json_at("blocked.stages") == named
  })
}

test "a silent stage is in place only if it came to rest at its target" {
  (moving, status) = each((false, "complete"), (true, "blocked"))
  with_server(() => {
    var (detector, _, _) = halfway()
    _ = detector.poll(10_000, moving)
    wait(11s)
    _ = save("there", `{"detector":10000,"sample":0}`)
    expect begin("there").text_at("status") == status
  })
}
