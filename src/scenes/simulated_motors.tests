// Runs on the simulated beamline of rig.tests, which checks each order and each step that's taken.
import json
import random
import server/scenarios { wait }
import ../toys { Toy }
import ./calls { begin, latest_run, return_of, save, with_server }
import ./rig { Rig }

with scenarios

test "no stages collide, whichever polls are lost or late and whenever runs are canceled" {
  var rng = random.new(u64(each(0..20)))
  with_server(() => {
    var rig = Rig()
    rig.suffer_mishaps(edit rng)
    choice = rng.below(4)
    rig.expect_to_recover(choice)
    expect rig.positions == rig.arrangements[choice]
  })
}

test "no stages collide on a drawn beamline either" {
  set_time_limit(120s)
  var rng = random.new(u64(each(0..15)))
  kind = each(toys.Kind.all)
  with_server(() => {
    var rig = Rig.drawn(edit rng, kind)
    rig.suffer_mishaps(edit rng)
    rig.expect_to_recover(rng.below(4))
  })
}

test "on a drawn beamline, a stage that goes silent while moving blocks its path and no more" {
  set_time_limit(120s)
  var rng = random.new(u64(each(0..15)))
  kind = each(toys.Kind.all)
  with_server(() => {
    var rig = Rig.drawn(edit rng, kind)
    run = begin("a0")
    for motor in 0..rig.motors.size { rig.poll(motor) }
    stalled = List.filled_by(rig.motors.size, i => rig.is_moving(i)).find(true) else return

    // It's last heard one step from the end.
    rig.slide(stalled, (rig.targets[stalled] - rig.positions[stalled]).abs() - 1)
    rig.poll(stalled)
    wait(11s)
    for motor in 0..rig.motors.size {
      if motor == stalled { continue }
      for goal in [rig.beamline[motor].travel.min, rig.beamline[motor].travel.max] {
        var model = rig.heading_for(List.filled_by(rig.motors.size, i => rig.recorded(i)))
        model[motor].goal = goal
        model[stalled] = Toy {
          ..rig.beamline[stalled],
          silence: :on_way_to(run.int_at("moves.0.to")),
        }

        _ = save("aside", json.object().put("s{motor}", goal).finish())
        rig.run_for(1, stalled)
        rig.expect_run_like(model, "aside", stalled)
      }
    }
  })
}

test "no stages collide if the server crashes or its disk fails as it issues a move" {
  with_server(() => {
    var rig = Rig()
    _ = begin("a0")
    simulate(() => rig.run_for(3))
    rig.expect_to_recover(1)
    expect rig.positions == rig.arrangements[1]
  })
}

test "however runs end, none is complete until each stage that they moved aside is back" {
  set_time_limit(120s)
  var rng = random.new(u64(each(0..10)))
  kind = each(toys.Kind.flat, :slack)
  with_server(() => {
    tangle = toys.draw_tangle(edit rng, kind).map(toy => Toy { ..toy, silence: none })

    // The stages can always be parked where they began, so most runs have a plan.
    var rig = Rig.of(tangle.map(toy => Toy { ..toy, stops: [toy.start()] + toy.stops }), [])
    var owed = Map<Int, Int>()  // where each stage that was moved aside belongs
    for _ in 0..12 {
      layout = if rng.below(2) == 0 { toys.goals(tangle) } else { toys.starts(tangle) }
      listed = List
        .filled_by(tangle.size, i => i)
        .filter(i => tangle[i].goal != tangle[i].start() or rng.below(5) == 0)
      expect save("some", json.encode(Map.of(listed, i => ("s{i}", layout[i])))).status() < 300

      goals = List.filled_by(tangle.size, i => {
        if listed.has(i) { layout[i] } else { owed.get(i) else rig.recorded(i) }
      })

      model = rig.heading_for(goals)
      run = begin("some")
      expect (run.text_at("status") == "blocked") == (toys.fewest_moves(model) is none)
      if run.text_at("status") == "blocked" { continue }
      for slide in rig.slides_in(run) { owed[slide.mover] = goals[slide.mover] }
      owed.retain((motor, _) => not listed.has(motor))

      rig.interrupt(run, edit rng)
      if latest_run() == `"complete"` {
        expect List.filled_by(tangle.size, i => rig.recorded(i)) == goals
        owed.clear()
      }

      for motor in 0..tangle.size { expect return_of("s{motor}") == owed.get(motor) }
    }
  })
}
