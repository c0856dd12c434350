// Tests of every route at once. The scenes on each subject are in scenes/.
import json
import random
import server/access_test { Customer }
import server/request_search
import server/scenarios { wait }
import ./toys { Toy }
import ./scenes/beamline { cube, install }
import ./scenes/calls {
  begin, cancel, engineer, position_and_reported, save, scientist, stage, with_server,
}
import ./scenes/rig { Rig }

with scenarios

// Everyone shares the one beamline, so these tests are about roles.
fn set_up_customer(name: Str) -> Customer {
  y = if name == access_test.names[0] { 0 } else { 200 }
  var motor = install(name, cube(0, y, "x", [5_000]), 0)
  _ = install("{name}-slit", cube(0, y + 50, "x"), 0)
  _ = save(name, json.object().put(name, 10_000).put("{name}-slit", 0).finish())
  sam = scientist(name)

  _ = begin(name, sam)
  _ = motor.poll(0)
  _ = motor.poll(10_000)
  _ = save("{name}-home", json.object().put(name, 0).finish())
  _ = cancel(begin("{name}-home", sam))
  Customer {
    people: [engineer(), sam, motor.client],
    refused: [
      (sam, "POST PUT DELETE /* except /runs/*"),
      (sam, "/scientists/*"),
      (motor.client, "/* except /stages/:name/poll /healthz"),
    ],
  }
}

test "each route refuses the roles that it isn't for" {
  set_time_limit(5m)
  access_test.run(with_server, set_up_customer, [:shared("/*")])
}

// This sends thousands of generated requests, and fails if one breaks a rule in rules.stet, causes
// a panic or gets a 500.
test "no sequence of requests breaks a rule" (seed: request_search.Seed) {
  request_search.run(with_server, seed, set_up_customer, except: ["POST /stages/:name/poll"])
}

// The search above can't replay a controller's key, so this sends the polls, which may say
// anything.
test "no sequence of reports breaks a rule" {
  var rng = random.new(u64(each(0..10)))
  positions = [-1, 0, 1, 50, 99, 100, 101, Int.min_value()]
  with_server(() => {
    var motors = Rig().motors
    for _ in 0..300 {
      motor = rng.below(3)
      seen = stage(motors[motor].name)
      position = if rng.below(4) == 0 {
        positions[rng.below(positions.size)]
      } else if seen.text_at("status") == "moving" {
        seen.int_at(if rng.below(2) == 0 { "path.to" } else { "path.from" })
      } else {
        seen.json_at("position").to_int() else 0
      }

      expect motors[motor].send(position, rng.below(10) == 0).status() == 200
      expect begin("a{rng.below(4)}").status() is 201 | 409
      if rng.below(40) == 0 { wait(9s) }
    }
  })
}

test "no sequence of jittery reports and new tolerances breaks a rule" {
  var rng = random.new(u64(each(0..10)))
  with_server(() => {
    var rig = Rig()
    for _ in 0..200 {
      motor = rng.below(3)
      name = rig.motors[motor].name
      if rng.below(5) == 0 {
        design = json.encode(Toy { ..rig.beamline[motor], tolerance: rng.below(5) }.design())
        expect engineer().put("/stages/{name}", design).status() is 200 | 409
      }

      seen = stage(name)
      is_arriving = seen.text_at("status") == "moving" and rng.below(2) == 0
      near = seen.json_at(if is_arriving { "path.to" } else { "position" }).to_int() else 10
      sent = near + rng.below(5) - 2
      expect rig.motors[motor].send(sent, rng.below(10) == 0).status() == 200
      if stage(name).text_at("status") != "lost" {
        (position, reported) = position_and_reported(name)
        expect reported == sent and 0 <= sent <= 100
        expect (sent - position).abs() <= seen.int_at("design.tolerance")
      }

      expect begin("a{rng.below(4)}").status() is 201 | 409
    }
  })
}
