import ./run { PlannedMove, Run }
import ./samples { cube }
import ./stage { Whereabouts }

// Has the detector poll in a run that sends it across the sample's path, as a faulty planner might.
fn order_despite(sample: Whereabouts) -> (Order, Status?) {
  now = Moment.epoch()
  var state = State {}
  state.stages.put("detector", Stage {
    design: cube(0, 50, :x),
    whereabouts: :resting(0),
    heard_at: now,
  })

  state.stages.put("sample", Stage { design: cube(50, 0, :y), whereabouts: sample })
  moves: List<PlannedMove> = [PlannedMove { stage: "detector", from: 0, to: 100 }]
  state.add_run("1", Run {
    arrangement: "far",
    started_by: "erin",
    started_at: now,
    targets: Map(),
    moves,
  })

  order = poll(edit state, "detector", Report { sequence: 1, position: 0, moving: false }, now)
  (order, state.runs.get("1")?.status)
}

test "a planned move that isn't clear is never issued" {
  // This sample has already left the detector's path, but its move hasn't finished.
  past = Move { path: Stretch { from: 0, to: 100 }, position: 90, issued_at: Moment.epoch() }
  blocked: Status = :blocked(Blockage { reason: :not_cleared, stages: ["sample"] })
  sample: Whereabouts = each(:resting(40), :underway(past), :lost(:not_reported))
  expect order_despite(sample) == (:hold(:idle), some(blocked))
}

test "a planned move that's clear by one step is issued" {
  expect order_despite(:resting(39)).0 == :move(100)
}
