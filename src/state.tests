fn finished_run() -> Run {
  Run {
    arrangement: "far",
    started_by: "erin",
    started_at: Moment.epoch(),
    targets: Map(),
    status: :canceled,
  }
}

test "the oldest run makes room for the 1,001st" {
  var state = State {}
  for i in 0..1_001 { state.add_run(i.zero_pad(4), finished_run()) }
  expect state.runs.size() == 1_000 and not state.runs.has("0000") and state.runs.has("0001")
}
