// The space that a tolerance takes up, and arriving within it. The other subjects' files test what
// it does to their own rules.
import random
import server/scenarios
import ./beamline {
  Description, describe, detector_sent_far, install, jittery_detector, jittery_sample,
  readme_detector, readme_sample, sample_sent_back, set_up,
}
import ./calls { begin, latest_run, position_and_reported, save, with_server }

with scenarios

// ## Space

test "a stage is parked if it may be in the way within its tolerance" {
  (sample_at, moves, last) = each(
    (3_997, 1, `{"stage":"detector","from":0,"to":10000}`),
    (3_998, 3, `{"stage":"sample","from":0,"to":3998}`),
  )
  with_server(() => {
    _ = set_up(jittery_detector, jittery_sample, sample_at: sample_at)
    run = begin("far")
    expect run.int_at("moves.size") == moves and run.json_at("moves.{moves - 1}") == last
  })
}

test "a move takes up its stage's tolerance beyond its end" {
  with_server(() => {
    _ = set_up(jittery_detector, Description { ..jittery_sample, parking: [] })
    _ = save("near", `{"detector":3998}`)
    expect begin("near").text_at("blocked.reason") == "no_way_through"
    _ = save("near", `{"detector":3997}`)
    expect begin("near").int_at("moves.size") == 1
  })
}

test "stages that a new tolerance makes touch are still in place, but can't be moved" {
  with_server(() => {
    _ = set_up(detector_at: 3_998, sample_at: 3_998)
    expect save("close", `{"detector":3998,"sample":3998}`).status() == 201
    expect describe("detector", jittery_detector).status() == 200
    expect describe("sample", jittery_sample).status() == 200
    run = begin("close")
    expect run.text_at("status") == "complete" and run.int_at("moves.size") == 0

    _ = save("home", `{"detector":0}`)
    expect begin("home").json_at("blocked")
      == `{"reason":"no_way_through","stages":["detector","sample"]}`
  })
}

// ## Arriving

test "a run is complete once its stages have settled within tolerance of their targets" {
  with_server(() => {
    var sample = sample_sent_back()
    expect sample.poll(5_002, moving: true) == "move 5000"
    expect sample.poll(4_999) == "hold idle" and latest_run() == `"complete"`
    expect position_and_reported("detector") == (10_000, 9_998)
    expect position_and_reported("sample") == (5_000, 4_999)

    again = begin("far")
    expect again.text_at("status") == "complete" and again.int_at("moves.size") == 0
  })
}

test "a move that's shorter than the tolerance is still sent, and only arrives after that" {
  with_server(() => {
    var detector = install("detector", jittery_detector, 100)
    _ = save("nudge", `{"detector":101}`)
    expect begin("nudge").int_at("moves.size") == 1
    expect detector.poll(101) == "move 101" and latest_run() == `"running"`
    expect detector.poll(100) == "hold idle" and latest_run() == `"complete"`
    expect position_and_reported("detector") == (101, 100)
  })
}

test "a stage may arrive at a limit whatever its last report was off by" {
  with_server(() => {
    var (detector, _, _) = detector_sent_far(jittery_detector, jittery_sample)
    expect detector.poll(2) == "move 10000" and detector.poll(10_000) == "hold idle"
    expect position_and_reported("detector") == (10_000, 10_000)
  })
}

test "README.md's run always completes with one report in ten off by a step" {
  var rng = random.new(u64(each(0..20)))
  with_server(() => {
    // As README.md advises, the tolerance covers the whole spread, and the limits leave room for
    // it.
    designs = [readme_detector, readme_sample].map(design => {
      Description { ..design, tolerance: 2 }.with_travel(-2, 10_002)
    })

    var motors = [install("detector", designs[0], -1), install("sample", designs[1], 5_001)]
    var positions = [0, 5_000], targets = [0, 5_000]
    _ = save("far", `{"detector":10000}`)
    _ = begin("far")
    for _ in 0..25 {
      for i in 0..2 {
        flicker = if rng.below(10) == 0 { 2 * rng.below(2) - 1 } else { 0 }
        reply = motors[i].send(positions[i] + flicker, positions[i] != targets[i])
        if reply.text_at("order") == "move" { targets[i] = reply.int_at("to") }
        positions[i] = targets[i].clamp(positions[i] - 1_000, positions[i] + 1_000)
      }
    }

    expect latest_run() == `"complete"` and latest_run("moves_done") == "3"
  })
}
