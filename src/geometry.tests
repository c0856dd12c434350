import ./samples { cube }

test "a sweep meets a box that's between its ends" {
  (detector, sample) = (cube(0, 50, :x), cube(50, 0, :y))
  across = Stretch { from: 100, to: 0 }
  expect not stay_apart(detector, across, sample, Stretch.at(50))
  expect stay_apart(detector, across, sample, Stretch.at(0))
  expect not stay_apart(detector, across, sample, Stretch { from: 0, to: 100 })
}

test "boxes that just touch collide" {
  (detector, sample) = (cube(0, 50, :x), cube(50, 0, :y))
  expect stay_apart(detector, Stretch { from: 0, to: 39 }, sample, Stretch.at(50))
  expect not stay_apart(detector, Stretch { from: 0, to: 40 }, sample, Stretch.at(50))
}

test "a negative step length runs against the axis" {
  rising = cube(0, 0, :z)
  falling = Design { ..rising, mm_per_step: -0.0003125 }
  expect falling.sweep(Stretch.at(32_000)).z == Span { low: -10_000_000_000, high: 0 }
  expect not stay_apart(rising, Stretch.at(0), falling, Stretch.at(32_000))
  expect stay_apart(rising, Stretch.at(0), falling, Stretch.at(32_001))
}

test "a stage takes up its tolerance beyond each end, along its axis and even past its limits" {
  design = Design { ..cube(0, 0, :x), mm_per_step: each(1, -1) }
  stretch = each(Stretch { from: 0, to: 100 }, Stretch { from: 100, to: 0 })
  expect Design { ..design, tolerance: 2 }.sweep(stretch)
    == design.sweep(Stretch { from: -2, to: 102 })
}

test "no stage is too large to sweep" (design: Design, stretch: Stretch) {
  expect design.sweep(stretch).meets(design.sweep(Stretch.at(stretch.to)))
}
