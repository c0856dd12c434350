// A stage that isn't where it should be.
import server/scenarios { kill, start, wait }
import ./beamline {
  detector_sent_far, halfway, install, jittery_detector, jittery_sample, readme_detector,
  sample_sent_back, set_up,
}
import ./calls {
  begin, cancel, last_drift, latest_run, position_and_reported, save, stage, with_server,
}

with scenarios

fn expect_detector_to_drift_on_its_path(reported: Int) {
  expect latest_run() == `"drifted"` and latest_run("drifted.stage") == `"detector"`
  expect latest_run("drifted.drift.expected") == "10000"
  expect latest_run("drifted.drift.reported") == "{reported}"
  expect stage("detector").json_at("path") == `{"from":0,"to":10000}`
  expect begin("far").json_at("blocked") == `{"reason":"still_moving","stages":["detector"]}`
}

// ## At rest

test "a stage that's found somewhere else has drifted" {
  with_server(() => {
    var detector = install("detector", readme_detector, 2_000)
    expect detector.poll(2_000) == "hold idle" and stage("detector").json_at("last_drift") == "null"

    expect detector.poll(2_001) == "hold idle"
    drifted = stage("detector")
    expect drifted.int_at("position") == 2_001
    expect drifted.int_at("last_drift.expected") == 2_000
      and drifted.int_at("last_drift.reported") == 2_001
  })
}

test "drift ends the run" {
  with_server(() => {
    var (detector, _) = set_up()
    _ = begin("far")
    expect detector.poll(1) == "hold idle"
    expect latest_run() == `"drifted"` and latest_run("drifted.stage") == `"detector"`
  })
}

test "a moving stage is told to hold once another drifts" {
  with_server(() => {
    var (detector, sample, _) = halfway()
    expect sample.poll(1) == "hold idle" and detector.poll(7_100, moving: true) == "hold idle"
  })
}

// ## Stopping short, straying and going backward

test "a stage that stops short or leaves its path has drifted" {
  (position, moving, order) = each(
    (2_000, false, "hold idle"),
    (5_001, false, "hold idle"),
    (5_001, true, "hold lost"),
    (-1, false, "hold lost"),
  )
  with_server(() => {
    var (detector, sample) = set_up()
    _ = begin("far")
    expect sample.poll(5_000) == "move 0" and sample.poll(position, moving) == order
    expect latest_run("drifted.drift.reported") == "{position}" and detector.poll(0) == "hold idle"
  })
}

test "a stage that left its start and is found there again has drifted" {
  with_server(() => {
    var (detector, _, _) = halfway()
    if each(false, true) { expect detector.poll(0, moving: true) == "hold idle" }
    expect detector.poll(0) == "hold idle"
    expect latest_run("drifted.drift.expected") == "10000"
      and latest_run("drifted.drift.reported") == "0"
  })
}

test "a moving stage that goes backward by one step has drifted, and keeps its path" {
  with_server(() => {
    var (detector, _, _) = detector_sent_far()
    expect detector.poll(7_000, moving: true) == "move 10000"
    expect detector.poll(6_999, moving: true) == "hold idle"
    expect_detector_to_drift_on_its_path(6_999)
  })
}

test "a stage that was told to hold has drifted if it goes backward to rest" {
  (position, drift) = each((0, some((10_000, 0))), (5_000, none), (5_200, none))
  with_server(() => {
    var (detector, _, run) = detector_sent_far()
    expect detector.poll(5_000, moving: true) == "move 10000"
    _ = cancel(run)
    expect detector.poll(position) == "hold idle"
    expect stage("detector").text_at("status") == "resting"
    expect stage("detector").int_at("position") == position
    expect last_drift("detector") == drift
  })
}

test "a stage that goes backward during a silence ends the run that's working around it" {
  moving = each(false, true)
  with_server(() => {
    var (detector, sample, _) = detector_sent_far()
    _ = detector.poll(7_000, moving: true)
    wait(11s)
    _ = sample.poll(0)
    _ = save("near", `{"sample":3000}`)
    _ = begin("near")
    expect sample.poll(0) == "move 3000"

    expect detector.poll(6_999, moving) == "hold idle"
    expect last_drift("detector") == (10_000, 6_999)
    expect latest_run("drifted.stage") == `"detector"`
    expect sample.poll(100, moving: true) == "hold idle"
  })
}

// ## Stalls

test "a move whose reply was lost is sent again, until the stage has had 10 s to start" {
  with_server(() => {
    var (_, sample) = set_up()
    _ = begin("far")
    for _ in 0..4 {
      expect sample.poll(5_000) == "move 0"
      wait(3s)
    }

    expect sample.poll(5_000) == "hold idle" and latest_run("drifted.drift.expected") == "0"
  })
}

test "a stage that says it's moving but hasn't left its start after 10 s has drifted" {
  with_server(() => {
    var (_, sample) = set_up()
    _ = begin("far")
    expect sample.poll(5_000) == "move 0"
    for _ in 0..3 {
      wait(3s)
      expect sample.poll(5_000, moving: true) == "move 0"
    }

    wait(3s)
    expect sample.poll(5_000, moving: true) == "hold idle"
    expect latest_run("drifted.drift.expected") == "0"
      and latest_run("drifted.drift.reported") == "5000"

    // It may yet come free, so it keeps its path until it says that it has stopped.
    expect sample.poll(5_000, moving: true) == "hold idle"
    expect stage("sample").json_at("path") == `{"from":5000,"to":0}`
    expect sample.poll(4_800) == "hold idle"
      and stage("sample").int_at("last_drift.reported") == 5_000
  })
}

test "a stage that jams partway, or at its end, has drifted after 10 s, despite a restart" {
  position = each(3_000, 10_000)
  restarts = each(false, true)
  with_server(() => {
    var (detector, sample, _) = detector_sent_far()
    for second in 0..10 {
      if restarts and second == 5 {
        kill()
        start([])
      }

      expect detector.poll(position, moving: true) == "move 10000"
      expect sample.poll(0) == "hold waiting"
      wait(1s)
    }

    expect detector.poll(position, moving: true) == "hold idle"
    expect_detector_to_drift_on_its_path(position)
  })
}

test "a stage that advances one step every 8 s hasn't jammed" {
  with_server(() => {
    var (detector, sample, _) = detector_sent_far()
    for position in 3_000..=3_005 {
      expect detector.poll(position, moving: true) == "move 10000"
      expect sample.poll(0) == "hold waiting"
      wait(8s)
    }

    expect detector.poll(10_000) == "hold idle" and latest_run() == `"complete"`
  })
}

test "a stage that was told to hold hasn't jammed, however long it takes to stop" {
  with_server(() => {
    var (detector, _, run) = detector_sent_far()
    _ = cancel(run)
    for _ in 0..5 {
      expect detector.poll(3_000, moving: true) == "hold idle"
      wait(8s)
    }

    expect last_drift("detector") is none
  })
}

// ## With a tolerance

test "jitter doesn't shift a resting stage's position, so creep adds up to drift" {
  with_server(() => {
    var (_, sample) = set_up(jittery_detector, jittery_sample)
    for position in [4_998, 5_001, 5_002] {
      expect sample.poll(position) == "hold idle" and last_drift("sample") is none
      expect position_and_reported("sample") == (5_000, position)
    }

    kill()
    start([])
    expect position_and_reported("sample") == (5_000, 5_002)

    expect sample.poll(5_003) == "hold idle" and last_drift("sample") == (5_000, 5_003)
    expect stage("sample").text_at("status") == "resting"
    expect position_and_reported("sample") == (5_003, 5_003)
  })
}

test "neither the limits nor a resting stage's motion get any tolerance" {
  (position, moving, loss) = each((-1, false, "out_of_limits"), (1, true, "runaway"))
  with_server(() => {
    var (_, sample) = set_up(jittery_detector, jittery_sample, sample_at: 0)
    expect sample.poll(position, moving) == "hold lost" and last_drift("sample") == (0, position)
    expect stage("sample").text_at("lost_because") == loss
    expect stage("sample").json_at("reported") == "null"

    // A lost stage's report counts as itself.
    expect sample.poll(1) == "hold idle" and position_and_reported("sample") == (1, 1)
  })
}

test "a stage that overshoots by more than its tolerance is a runaway" {
  with_server(() => {
    var sample = sample_sent_back()
    expect sample.poll(5_003, moving: true) == "hold lost" and latest_run() == `"drifted"`
    expect stage("sample").text_at("lost_because") == "runaway"
  })
}

test "a moving stage has gone backward only once that's beyond its tolerance" {
  with_server(() => {
    var (detector, _, _) = detector_sent_far(jittery_detector, jittery_sample)
    expect detector.poll(2) == "move 10000"
    for position in [7_000, 6_998] { expect detector.poll(position, moving: true) == "move 10000" }
    expect detector.poll(6_997, moving: true) == "hold idle"
    expect_detector_to_drift_on_its_path(6_997)
  })
}

test "a jammed stage that flickers still stalls" {
  with_server(() => {
    var (detector, sample, _) = detector_sent_far(jittery_detector, jittery_sample)
    expect detector.poll(3_000, moving: true) == "move 10000"
    for second in 1..=10 {
      wait(1s)
      expect sample.poll(0) == "hold waiting"
      order = detector.poll(if second % 2 == 1 { 2_999 } else { 3_002 }, moving: true)
      expect order == if second < 10 { "move 10000" } else { "hold idle" }
    }

    expect_detector_to_drift_on_its_path(3_002)
    expect position_and_reported("detector") == (3_000, 3_002)
  })
}
