// Stages that an ended run has parked, and their `return_to`.
import json
import server/scenarios { power_loss, start, wait }
import ./beamline { Description, cube, describe, install, readme_sample, set_up }
import ./calls { Motor, begin, cancel, engineer, latest_run, plan_of, return_of, save, with_server }

with scenarios

// Starts README.md's run "far", and cancels it once the sample has parked.
fn sample_left_parked() -> (Motor, Motor) {
  var (detector, sample) = set_up()
  expect return_of("sample") is none
  run = begin("far")
  expect return_of("sample") == 5_000 and return_of("detector") is none
  expect sample.poll(5_000) == "move 0" and sample.poll(0) == "hold waiting"
  expect cancel(run).text_at("status") == "canceled"
  (detector, sample)
}

test "a retry brings back the stage that a canceled run parked, despite a restart" {
  with_server(() => {
    var (detector, sample) = sample_left_parked()
    power_loss()
    start([])
    expect plan_of(begin("far")) == "detector 0 to 10000, sample 0 to 5000"
    expect detector.poll(0) == "move 10000" and detector.poll(10_000) == "hold waiting"
    expect sample.poll(0) == "move 5000" and latest_run() == `"running"`
    expect sample.poll(5_000) == "hold idle" and latest_run() == `"complete"`
    expect return_of("sample") is none and return_of("detector") is none
  })
}

test "a stage that drifts on its way to parking still returns to where it began" {
  with_server(() => {
    var (detector, sample) = set_up()
    _ = begin("far")
    expect sample.poll(5_000) == "move 0" and sample.poll(4_500) == "hold idle"
    expect latest_run() == `"drifted"`

    expect plan_of(begin("far")) == "sample 4500 to 0, detector 0 to 10000, sample 0 to 5000"
    expect sample.poll(4_500) == "move 0" and sample.poll(0) == "hold waiting"
    expect detector.poll(0) == "move 10000" and detector.poll(10_000) == "hold waiting"
    expect sample.poll(0) == "move 5000" and return_of("sample") == 5_000
    expect sample.poll(5_000) == "hold idle" and return_of("sample") is none
  })
}

test "any arrangement that leaves a parked stage out brings it back, and takes up its backlash" {
  (backlash, plan) = each((0, "sample 0 to 5000"), (-30, "sample 0 to 5030, sample 5030 to 5000"))
  with_server(() => {
    _ = sample_left_parked()
    _ = describe("sample", Description { ..readme_sample, backlash })
    _ = save("home", `{"detector":0}`)
    expect plan_of(begin("home")) == plan
  })
}

test "a run whose arrangement lists a parked stage clears its return_to as it starts" {
  (position, status, plan) = each((0, "complete", ""), (100, "running", "sample 0 to 100"))
  with_server(() => {
    _ = sample_left_parked()
    _ = save("out", json.object().put("sample", position).finish())
    run = begin("out")
    expect run.text_at("status") == status and plan_of(run) == plan
    expect return_of("sample") is none
  })
}

test "a stage that never left keeps its return_to until a run completes, even while it's silent" {
  with_server(() => {
    _ = set_up()
    _ = cancel(begin("far"))
    wait(10s)
    expect return_of("sample") == 5_000
    _ = save("home", `{"detector":0}`)
    expect begin("home").text_at("status") == "complete" and return_of("sample") is none
  })
}

test "a silent stage that has yet to return blocks a run, which clears nothing" {
  with_server(() => {
    var (detector, _) = sample_left_parked()
    wait(10s)
    _ = detector.poll(0)
    _ = save("out", `{"sample":100}`)
    expect begin(each("far", "out")).json_at("blocked") == `{"reason":"silent","stages":["sample"]}`
    expect return_of("sample") == 5_000
  })
}

test "an arrangement that takes a parked stage's place is blocked, and names both" {
  with_server(() => {
    _ = sample_left_parked()
    _ = save("middle", `{"detector":5000}`)
    expect begin("middle").json_at("blocked")
      == `{"reason":"no_way_through","stages":["detector","sample"]}`
    expect return_of("sample") == 5_000 and return_of("detector") is none
  })
}

test "a description keeps a return_to just while it's the same place, and within the travel" {
  (design, kept): (Description, Int?) = each(
    (cube(50, 0, "y", [0, 1_000]), 5_000),
    (Description { ..readme_sample, tolerance: 2, backlash: 30 }.with_travel(0, 5_000), 5_000),
    (Description { ..readme_sample, parking: [] }.with_travel(1, 10_000), 5_000),
    (readme_sample.with_travel(0, 4_999), none),
    (Description { ..readme_sample, mm_per_step: 0.02 }, none),
    (cube(50, 0, "z", [0]), none),
    (cube(51, 0, "y", [0]), none),
  )
  with_server(() => {
    var (_, sample) = sample_left_parked()
    if each(false, true) { expect sample.poll(-1) == "hold lost" }
    expect describe("sample", design).status() == 200
    expect return_of("sample") == kept
  })
}

test "a parked stage can be removed, and its return_to goes with it" {
  with_server(() => {
    _ = sample_left_parked()
    expect engineer().delete("/stages/sample").status() == 204
    _ = install("sample", readme_sample, 0)
    expect return_of("sample") is none
    expect plan_of(begin("far")) == "detector 0 to 10000"
  })
}
