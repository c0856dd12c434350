// Polls that come too late, or that leave a stage lost.
import server/scenarios
import ./beamline { cube, describe, halfway, install, readme_detector, set_up }
import ./calls { Motor, begin, cancel, engineer, stage, with_new_key, with_server }

with scenarios

// ## Stale polls

test "a sequence starts from 1 or more, and a repeat is told what to exceed" {
  with_server(() => {
    (_, sample) = set_up()
    expect sample.send_as(0, 5_000).status() == 400
    expect sample.send_as(7, 5_000).text_at("order") == "hold"
    repeat = sample.send_as(7, 5_000)
    expect repeat.status() == 409 and repeat.text_at("error") == "stale_poll"
    expect repeat.text_at("message") == "The sequence has to be above 7."
    expect sample.send_as(8, 5_000).text_at("order") == "hold"
  })
}

test "a report that arrives late is refused, and a new key starts the count again" {
  with_server(() => {
    var detector = install("detector", readme_detector, 2_000)
    var delayed = copy detector
    _ = detector.poll(3_000)
    expect delayed.send(2_000, false).text_at("error") == "stale_poll"
    expect stage("detector").int_at("position") == 3_000

    var replacement = Motor {
      name: "detector",
      client: with_new_key("new", "/stages/detector/key"),
    }

    expect replacement.poll(3_000) == "hold idle" and detector.send(3_000, false).status() == 401
  })
}

test "a late report is still refused after a new description" {
  with_server(() => {
    var detector = install("detector", readme_detector, 2_000)
    var delayed = copy detector
    _ = detector.poll(3_000)
    expect describe("detector", cube(0, 50, "y")).int_at("last_drift.reported") == 3_000
    expect delayed.send(2_000, false).text_at("error") == "stale_poll"
  })
}

test "a repeated idempotency key doesn't bring back a move that was canceled" {
  with_server(() => {
    var (detector, _, run) = halfway()
    detector.client = detector.client.with_header("idempotency-key", "k")
    var repeat = copy detector
    expect detector.poll(7_100, moving: true) == "move 10000"
    _ = cancel(run)
    expect repeat.send(7_100, true).text_at("error") == "stale_poll"
  })
}

// ## Lost stages

test "a stage that's outside its limits or moves by itself is lost until it rests within them" {
  (position, moving, loss) = each(
    (10_001, false, "out_of_limits"),
    (-1, true, "out_of_limits"),
    (Int.max_value(), false, "out_of_limits"),
    (2_000, true, "runaway"),
  )
  with_server(() => {
    var detector = install("detector", readme_detector, 2_000)
    expect detector.poll(position, moving) == "hold lost"
    lost = stage("detector")
    expect lost.text_at("lost_because") == loss and lost.json_at("position") == "null"
    expect lost.int_at("last_drift.reported") == position
    expect engineer().delete("/stages/detector").status() == 409

    expect detector.poll(10_000) == "hold idle" and stage("detector").text_at("status") == "resting"
  })
}

test "a stray stage stops the others, whatever an engineer does to it" {
  (position, moving) = each((10_001, false), (2_000, true))
  with_server(() => {
    _ = set_up()
    var stray = install("stray", cube(0, 200, "x"), 2_000)
    _ = stray.poll(position, moving)
    expect describe("stray", cube(0, 400, "x")).status() == 200
    stray = Motor { name: "stray", client: with_new_key("new", "/stages/stray/key") }
    expect engineer().delete("/stages/stray").text_at("error") == "stage_moving"
    expect begin("far").json_at("blocked") == `{"reason":"position_unknown","stages":["stray"]}`

    _ = stray.poll(2_000)
    expect engineer().delete("/stages/stray").status() == 204
  })
}
