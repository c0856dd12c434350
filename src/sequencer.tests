import ./geometry { Design, Tolerance, Travel }
import ./run { PlannedMove, Run, Status }
import ./samples { cube }
import ./stage { Stage, Whereabouts }

// A run sends the detector from 0 to 100, across the sample's path, whether or not that's clear.
fn run_despite(sample: Whereabouts, tolerance: Tolerance = 0) -> State {
  now = Moment.epoch()
  var state = State {}
  state.stages.put("detector", Stage {
    design: Design { ..cube(0, 50, :x), tolerance },
    whereabouts: :resting(0),
    heard_at: now,
  })

  state.stages.put("sample", Stage {
    design: Design { ..cube(50, 0, :y), tolerance },
    whereabouts: sample,
  })

  moves: List<PlannedMove> = [PlannedMove { stage: "detector", from: 0, to: 100 }]
  state.add_run("1", Run {
    arrangement: "far",
    started_by: "erin",
    started_at: now,
    targets: Map(),
    moves,
  })

  state
}

fn order_despite(sample: Whereabouts, tolerance: Tolerance = 0) -> (Order, Status?) {
  var state = run_despite(sample, tolerance)
  report = Report { sequence: 1, position: 0, moving: false }
  order = poll(edit state, "detector", report, Moment.epoch())
  (order, state.runs.get("1")?.status)
}

test "a planned move that isn't clear is never issued" {
  // This sample has already left the detector's path, but its move hasn't finished.
  past = Move { path: Stretch { from: 0, to: 100 }, position: 90, issued_at: Moment.epoch() }
  blocked: Status = :blocked(Blockage { reason: :not_cleared, stages: ["sample"] })
  sample: Whereabouts = each(:resting(40), :underway(past), :lost(:not_reported))
  expect order_despite(sample) == (:hold(:idle), some(blocked))
}

test "a planned move that's clear by one step is issued" {
  expect order_despite(:resting(39)).0 == :move(100)
}

test "a planned move has to clear another stage's tolerance too" {
  expect order_despite(:resting(37), tolerance: 2).0 == :move(100)
  expect order_despite(:resting(38), tolerance: 2).0 == :hold(:idle)
}

test "an earlier release's move counts a stall from its last poll, unless it's at its start" {
  (position, deadline) = each((30, 15s), (100, 15s), (0, 10s))
  issued_at = Moment.epoch()
  var state = run_despite(:resting(0))
  expect state.stages.update("detector", detector => {
    detector.whereabouts =
      :underway(Move { path: Stretch { from: 0, to: 100 }, position, issued_at })
    detector.heard_at = issued_at + 5s
  })

  report = Report { sequence: 1, position, moving: true }
  expect poll(edit state, "detector", report, issued_at + deadline - 1ms) == :move(100)
  again = Report { ..report, sequence: 2 }
  expect poll(edit state, "detector", again, issued_at + deadline) == :hold(:idle)
  expect state.runs.get("1")?.status is some(:drifted(_))
}

// ## Every course that a move can take

// A report, and how long after the move was issued it came.
data Sighting { after: Duration, position: Int, moving: Bool }

type Verdict = goes_on | arrived | drifted

// What README.md makes of the move from 0 to 100. Unlike the service, this sees all of its reports.
fn verdict_on(history: [Sighting]) -> Verdict {
  latest = history.last() else panic("the move was sent in reply to a report")
  if latest.position < 0 or latest.position > 100 { return :drifted }
  if history.any(seen => seen.position > latest.position) { return :drifted }
  if latest.position == 100 and not latest.moving { return :arrived }
  if history.any(seen => seen.position == latest.position and latest.after - seen.after >= 10s) {
    return :drifted
  }

  if latest.moving or latest.position == 0 { :goes_on } else { :drifted }
}

// The same reports, each with the position that it counts as.
fn as_counted(history: [Sighting], design: Design) -> List<Sighting> {
  var counted = List<Sighting>(), position = 0
  for seen in history {
    if seen.position < design.travel.min or seen.position > design.travel.max {
      position = seen.position
    } else if (seen.position - 100).abs() <= design.tolerance
        and (not seen.moving or seen.position > 100) {
      position = 100
    } else if (seen.position - position).abs() > design.tolerance {
      position = seen.position
    }

    counted.push(Sighting { ..seen, position })
  }

  counted
}

// Sends the last of these reports, and then each that could follow for as long as the move goes on.
fn expect_verdicts(before: State, history: List<Sighting>, positions: [Int], max_reports: Int) {
  latest = history.last() else panic("there's a report to send")
  var state = copy before
  report = Report { sequence: history.size, position: latest.position, moving: latest.moving }
  order = poll(edit state, "detector", report, Moment.epoch() + latest.after)
  status = state.runs.get("1")?.status
  detector = state.stages.get("detector") else panic("it's never removed")

  Log.line("{history.map(seen => (seen.after, seen.position, seen.moving))}")
  counted = as_counted(history, detector.design)
  counted_position = counted[counted.size - 1].position
  verdict = verdict_on(counted)
  expect (order == :move(100)) == (verdict is :goes_on)
  expect (status == :complete) == (verdict is :arrived)
  expect (status is some(:drifted(_))) == (verdict is :drifted)
  expect (detector.last_drift is not none) == (verdict is :drifted)
  if latest.moving and 0 <= counted_position <= 100 {
    expect detector.occupied() == Stretch { from: 0, to: 100 }
  }

  if detector.position() is some(position) {
    expect position == counted_position and detector.reported() == latest.position
  }

  if verdict is not :goes_on or history.size == max_reports { return }
  for position in positions {
    for moving in [false, true] {
      for gap in [1s, 9s] {
        next = Sighting { after: latest.after + gap, position, moving }
        expect_verdicts(state, history + [next], positions, max_reports)
      }
    }
  }
}

test "a move goes on, arrives or drifts just as all of its reports so far imply" {
  first = Sighting { after: 0s, position: 0, moving: false }
  expect_verdicts(run_despite(:resting(0)), [first], [-1, 0, 1, 2, 100, 101], max_reports: 5)
}

test "so does a move with a tolerance, whether or not its limits leave room for that" {
  room = each(0, 5)
  var state = run_despite(:resting(0), tolerance: 1)
  expect state.stages.update("detector", detector => {
    detector.design.travel = Travel { min: -room, max: 100 + room }
  })

  first = Sighting { after: 0s, position: 1, moving: false }
  expect_verdicts(state, [first], [-2, -1, 0, 1, 2, 3, 98, 99, 100, 101, 102], max_reports: 4)
}
