// Describes stages, and sets up README.md's beamline.
import json { Json }
import server/scenarios { Reply }
import ./calls { Motor, begin, engineer, save, with_new_key }

// What an engineer sends. Unlike a Design, it needn't make sense, and leaves out what's none.
pub data Description is Json {
  box: Outline,
  axis: Text,
  mm_per_step: F64 = 0.01,
  travel: Limits = Limits { min: 0, max: 10_000 },
  parking: List<Int> = [],
  tolerance: Int? = none,
  backlash: Int? = none,
}

pub data Outline { x: Limits, y: Limits, z: Limits }
pub data Limits { min: Int, max: Int }

// A 10 mm cube whose corner is at (x, y) at step 0.
pub fn cube(x: Int, y: Int, axis: Str, parking: List<Int> = []) -> Description {
  box = Outline {
    x: Limits { min: x, max: x + 10 },
    y: Limits { min: y, max: y + 10 },
    z: Limits { min: 0, max: 10 },
  }

  Description { box, axis, parking }
}

// Their paths cross where each is from 4000 to 6000.
pub const readme_detector = cube(0, 50, "x")
pub const readme_sample = cube(50, 0, "y", [0])

pub const jittery_detector = Description { ..readme_detector, tolerance: 2 }
pub const jittery_sample = Description { ..readme_sample, tolerance: 2 }
pub const slack_detector = Description { ..readme_detector, backlash: 50 }

pub fn Description.with_travel(self, min: Int, max: Int) -> Description {
  Description { ..self, travel: Limits { min, max } }
}

pub fn describe(name: Str, description: Description) -> Reply {
  engineer().put("/stages/{name}", json.encode(description))
}

// Sends JSON just as it's written, in place of a field that the description has, such as
// "box.x.max".
pub fn describe_with(name: Str, description: Description, field: Str, written: Str) -> Reply {
  var tree = json.decode<json.Tree>(json.encode(description))
  value = json.decode<json.Tree>(written)
  expect tree.edit_at(field.split('.').list(), usual => usual = value) is not none
  engineer().put("/stages/{name}", json.encode(tree))
}

// Issues a stage's key, with which its controller reports it at rest.
pub fn connect(name: Str, position: Int) -> Motor {
  var motor = Motor { name, client: with_new_key(name, "/stages/{name}/key") }
  expect motor.poll(position) == "hold idle"
  motor
}

pub fn install(name: Str, description: Description, position: Int) -> Motor {
  expect describe(name, description).status() == 201
  connect(name, position)
}

// Installs the detector and the sample, and saves "far". As they are by default, the sample is in
// the detector's way, and can be parked at 0.
pub fn set_up(
  detector: Description = readme_detector,
  sample: Description = readme_sample,
  detector_at: Int = 0,
  sample_at: Int = 5_000,
) -> (Motor, Motor) {
  motors = (install("detector", detector, detector_at), install("sample", sample, sample_at))
  expect save("far", `{"detector":10000}`).status() == 201
  motors
}

// ## Partway through "far"

// The sample is already out of the way, so the run's only move has been sent to the detector.
pub fn detector_sent_far(
  detector: Description = readme_detector,
  sample: Description = readme_sample,
) -> (Motor, Motor, Reply) {
  var motors = set_up(detector, sample, sample_at: 0)
  run = begin("far")
  expect motors.0.poll(0) == "move 10000"
  (motors.0, motors.1, run)
}

// The sample has been parked, and the detector has passed its path and is still moving.
pub fn halfway() -> (Motor, Motor, Reply) {
  var (detector, sample) = set_up()
  run = begin("far")
  expect sample.poll(5_000) == "move 0" and sample.poll(0) == "hold waiting"
  expect detector.poll(0) == "move 10000" and detector.poll(7_000, moving: true) == "move 10000"
  (detector, sample, run)
}

// The last move has been sent, and each of the others stopped 2 steps short, within tolerance.
pub fn sample_sent_back() -> Motor {
  var (detector, sample) = set_up(jittery_detector, jittery_sample)
  _ = begin("far")
  expect sample.poll(5_000) == "move 0" and sample.poll(2) == "hold waiting"
  expect detector.poll(0) == "move 10000" and detector.poll(9_998) == "hold waiting"
  expect sample.poll(2) == "move 5000"
  sample
}
