// The moves that take up a stage's backlash.
import json
import server/scenarios { Reply, kill, start }
import ./beamline {
  Description, cube, describe, readme_detector, readme_sample, set_up, slack_detector,
}
import ./calls { begin, cancel, last_drift, latest_run, plan_of, save, with_server }

with scenarios

fn send_detector(to: Int) -> Reply {
  _ = save("there", json.object().put("detector", to).finish())
  begin("there")
}

test "a stage goes past its destination and comes back, despite a restart" {
  restarts = each(false, true)
  with_server(() => {
    var (detector, _) = set_up(slack_detector, detector_at: 10_000, sample_at: 0)
    expect plan_of(send_detector(2_000)) == "detector 10000 to 1950, detector 1950 to 2000"
    expect detector.poll(10_000) == "move 1950"
    if restarts {
      kill()
      start([])
    }

    // The second move is repeated like any other, in case a reply was lost.
    for _ in 0..each(1, 2) { expect detector.poll(1_950) == "move 2000" }
    expect latest_run() == `"running"` and latest_run("moves_done") == "1"
    expect detector.poll(2_000) == "hold idle" and latest_run() == `"complete"`
    expect latest_run("moves_done") == "2" and last_drift("detector") is none
  })
}

test "only a move that would finish against the backlash becomes two" {
  (backlash, from, plan) = each(
    (50, 0, "detector 0 to 2000"),
    (50, 1_990, "detector 1990 to 2000"),
    (50, 2_000, ""),
    (50, 2_001, "detector 2001 to 1950, detector 1950 to 2000"),
    (-50, 0, "detector 0 to 2050, detector 2050 to 2000"),
    (-50, 10_000, "detector 10000 to 2000"),
  )
  with_server(() => {
    _ = set_up(Description { ..readme_detector, backlash }, detector_at: from, sample_at: 0)
    expect plan_of(send_detector(2_000)) == plan
    expect latest_run() == if plan.is_empty() { `"complete"` } else { `"running"` }
  })
}

test "a parked stage takes up its backlash only on its way back" {
  (backlash, way_back) =
    each((-30, "sample 1000 to 5030, sample 5030 to 5000"), (30, "sample 1000 to 5000"))
  with_server(() => {
    _ = set_up(slack_detector)
    _ = describe("sample", Description { ..readme_sample, parking: [1_000], backlash })
    expect plan_of(begin("far")) == "sample 5000 to 1000, detector 0 to 10000, {way_back}"
  })
}

test "after a cancel between the two moves, a new run has just the second" {
  with_server(() => {
    var (detector, _) = set_up(slack_detector, detector_at: 10_000, sample_at: 0)
    run = send_detector(2_000)
    expect detector.poll(10_000) == "move 1950" and detector.poll(1_950) == "move 2000"
    _ = cancel(run)
    expect detector.poll(1_950) == "hold idle" and last_drift("detector") is none
    expect plan_of(send_detector(2_000)) == "detector 1950 to 2000"
  })
}

test "backlash is taken up as far as a limit, and past that the run is blocked" {
  (from, limit) = each((9_000, 0), (1_000, 10_000))
  room = 2_000 - limit
  with_server(() => {
    design = Description { ..readme_detector, backlash: room + room.sign() }
    var (detector, _) = set_up(design, detector_at: from, sample_at: 0)
    expect send_detector(2_000).json_at("blocked")
      == `{"reason":"no_way_through","stages":["detector"]}`
    expect detector.poll(from) == "hold idle"

    _ = describe("detector", Description { ..readme_detector, backlash: room })
    expect plan_of(send_detector(2_000)) == "detector {from} to {limit}, detector {limit} to 2000"
  })
}

test "with no room for its backlash, a stage comes by way of parking on the right side" {
  with_server(() => {
    _ = set_up(slack_detector, detector_at: 10_000, sample_at: 0)
    _ = describe("detector", Description { ..slack_detector, parking: [30, 5, 0] })
    _ = save("edge", `{"detector":0}`)
    expect begin("edge").json_at("blocked") == `{"reason":"no_way_through","stages":["detector"]}`
    _ = save("edge", `{"detector":5}`)
    expect plan_of(begin("edge")) == "detector 10000 to 0, detector 0 to 5"
  })
}

test "a stage that's only in the way of the overshoot is parked, or else named" {
  with_server(() => {
    _ = set_up(Description { ..readme_detector, backlash: -50 })
    _ = save("close", `{"detector":3950}`)
    run = begin("close")
    expect plan_of(run)
      == "sample 5000 to 0, detector 0 to 4000, detector 4000 to 3950, sample 0 to 5000"

    _ = cancel(run)
    _ = describe("sample", cube(50, 0, "y"))
    expect begin("close").json_at("blocked")
      == `{"reason":"no_way_through","stages":["detector","sample"]}`
    _ = save("close", `{"detector":3949}`)
    expect plan_of(begin("close")) == "detector 0 to 3999, detector 3999 to 3949"
  })
}

// ## With a tolerance

test "a move stays single only if it goes the right way by more than twice the tolerance" {
  (backlash, to, plan) = each(
    (50, 2_002, "detector 2000 to 1952, detector 1952 to 2002"),
    (50, 2_010, "detector 2000 to 1960, detector 1960 to 2010"),
    (50, 2_011, "detector 2000 to 2011"),
    (50, 2_000, ""),
    (-50, 1_990, "detector 2000 to 2040, detector 2040 to 1990"),
    (-50, 1_989, "detector 2000 to 1989"),
    (0, 2_002, "detector 2000 to 2002"),
  )
  with_server(() => {
    design = Description { ..readme_detector, backlash, tolerance: 5 }
    var (detector, _) = set_up(design, detector_at: 2_000, sample_at: 0)
    _ = detector.poll(2_005)
    expect plan_of(send_detector(to)) == plan
  })
}

test "a small backlash turns far enough away that the motor has to come back" {
  with_server(() => {
    design = Description { ..readme_detector, backlash: 4, tolerance: 5 }
    var (detector, _) = set_up(design, detector_at: 9_000, sample_at: 0)
    expect plan_of(send_detector(2_000)) == "detector 9000 to 1989, detector 1989 to 2000"
    expect detector.poll(9_000) == "move 1989"
    for _ in 0..2 {
      expect detector.poll(1_994) == "move 2000" and latest_run() == `"running"`
    }

    expect detector.poll(1_995) == "hold idle" and latest_run() == `"complete"`
  })
}

test "a turn keeps the tolerance inside the limits, or else there's no room for it" {
  (backlash, to, parking, plan): (Int, Int, List<Int>, Str) = each(
    (50, 52, [], "detector 2000 to 2, detector 2 to 52"),
    (50, 51, [], ""),
    (50, 50, [], ""),
    (50, 51, [46], "detector 2000 to 46, detector 46 to 51"),
    (50, 51, [47], ""),
    (-50, 9_948, [], "detector 2000 to 9998, detector 9998 to 9948"),
    (-50, 9_949, [], ""),
  )
  with_server(() => {
    design = Description { ..readme_detector, backlash, tolerance: 2, parking }
    _ = set_up(design, detector_at: 2_000, sample_at: 0)
    run = send_detector(to)
    expect plan_of(run) == plan
    if plan.is_empty() {
      expect run.json_at("blocked") == `{"reason":"no_way_through","stages":["detector"]}`
    }
  })
}

test "a parking position isn't a turn, so a stage may come by way of one that's right at a limit" {
  with_server(() => {
    design = Description { ..slack_detector, tolerance: 2, parking: [0] }
    _ = set_up(design, detector_at: 2_000, sample_at: 0)
    run = send_detector(5)
    expect plan_of(run) == "detector 2000 to 0, detector 0 to 5"
    _ = cancel(run)
    expect send_detector(4).json_at("blocked")
      == `{"reason":"no_way_through","stages":["detector"]}`
  })
}
