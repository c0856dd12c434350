// How engineers describe stages, and what a new description keeps.
import json
import server/scenarios { Reply, anonymous, kill, start }
import ./beamline {
  Description, cube, describe, describe_with, install, jittery_detector, jittery_sample,
  readme_detector, readme_sample, set_up, slack_detector,
}
import ./calls { engineer, last_drift, position_and_reported, stage, with_server }

with scenarios

test "an engineer describes a stage, and it survives a crash" {
  with_server(() => {
    expect anonymous().put("/stages/detector", json.encode(readme_detector)).status() == 401
    expect describe("detector", readme_detector).status() == 201
    kill()
    start([])
    again = describe("detector", cube(0, 50, "x", [10_000]))
    expect again.status() == 200 and again.int_at("design.parking.0") == 10_000
  })
}

test "stages are listed by name, and can be removed" {
  with_server(() => {
    for name in ["sample", "detector"] { _ = describe("{name}", readme_detector) }
    expect engineer().get("/stages").text_at("stages.0.name") == "detector"
    expect engineer().get("/stages/sample").text_at("design.axis") == "x"

    expect engineer().delete("/stages/sample").status() == 204
    expect engineer().delete("/stages/sample").status() == 404
    expect engineer().get("/stages/sample").status() == 404
    expect engineer().get("/stages").int_at("stages.size") == 1
  })
}

test "a tolerance is shown in the design, and is 0 if it's left out" {
  (tolerance, shown): (Int?, Int) = each((none, 0), (0, 0), (1_000_000, 1_000_000))
  with_server(() => {
    expect describe("sample", jittery_sample).int_at("design.tolerance") == 2
    expect describe("sample", Description { ..readme_sample, tolerance }).int_at("design.tolerance")
      == shown
  })
}

test "there are at most 100 stages" {
  with_server(() => {
    for i in 0..100 { expect describe("s{i}", cube(0, 0, "x")).status() == 201 }

    expect describe("extra", cube(0, 0, "x")).status() == 409
  })
}

test "a stage's name is at most 64 lower-case letters, digits, - or _" {
  with_server(() => {
    expect describe("a".repeat(64), readme_detector).status() == 201
    for name in ["a".repeat(65), "Detector", "a.b"] {
      expect describe(name, readme_detector).status() == 404
    }
  })
}

// ## What's refused

test "a description that makes no sense is refused" {
  (field, bad) = each(
    ("axis", `"w"`),
    ("parking", "[10001]"),
    ("parking", "[0, 1, 2, 3, 4, 5, 6, 7, 8]"),
    ("parking", "[0.5]"),
    ("box.x", `{"min": 1000000, "max": 1000010}`),
    ("box.y.max", "49"),
    ("mm_per_step", "0"),
    ("mm_per_step", "0.0000000015"),
    ("travel.max", "2147483648"),
  )
  with_server(() => {
    expect describe_with("detector", readme_detector, field, bad).status() == 400
  })
}

test "any other tolerance is refused, and changes nothing" {
  bad = each("-1", "1.5", "1000001")
  with_server(() => {
    _ = set_up(jittery_detector, jittery_sample)
    before = stage("sample").body
    expect describe_with("sample", jittery_sample, "tolerance", bad).status() == 400
    expect stage("sample").body == before
  })
}

test "any other backlash is refused, and changes nothing" {
  bad = each("1.5", "1000001", "-1000001")
  with_server(() => {
    _ = set_up(slack_detector, detector_at: 7_000, sample_at: 0)
    before = stage("detector").body
    expect describe_with("detector", slack_detector, "backlash", bad).status() == 400
    expect stage("detector").body == before
  })
}

// This box starts as low as any may, so that only the limits on a length can refuse its end.
fn describe_with_length(field: Str, number: Str) -> Reply {
  describe_with("detector", cube(-1_000_000, 50, "x"), field, number)
}

test "a length with more than nine places is told so, however it's written" {
  (field, number) = each(
    ("mm_per_step", "3.90625e-05"),
    ("mm_per_step", "0.0000390625"),
    ("mm_per_step", "1e-10"),
    ("box.x.max", "1e-10"),
  )
  with_server(() => {
    refused = describe_with_length(field, number)
    expect refused.status() == 400 and refused.text_at("field") == field
    expect refused.text_at("message").contains("at most 9 digits after the point")
  })
}

test "a step length with an exponent is accepted if it fits" {
  (number, status) = each(("7.8125e-05", 201), ("2", 400), ("1e30", 400))
  with_server(() => {
    expect describe_with_length("mm_per_step", number).status() == status
  })
}

test "a length is refused just when it breaks a limit, and is told one that it breaks" {
  (field, largest) = each(("mm_per_step", 1), ("box.x.max", 1_000_000))
  with_server(() => {
    _ = describe_with_length(field, "1")
    for digits in ["1", "-1", "25", "-390625"] {
      for exponent in [-400, -12, -10, -9, -5, 0, 1, 6, 7, 10, 30, 400] {
        number = "{digits}e{exponent}"
        is_too_fine = exponent < -9
        is_too_large =
          exponent > 7 or (number.to_float() else panic("it's one")).abs() > F64(largest)
        for spelling in [number, "{digits}.000E{exponent}"] {
          reply = describe_with_length(field, spelling)
          expect reply.status() == if is_too_fine or is_too_large { 400 } else { 200 }
          if is_too_fine { expect reply.text_at("message").contains("at most 9 digits") }
          if is_too_large {
            expect reply.text_at("message").contains("-{largest} to {largest}")
          }
        }

        // In quotes, no exponent is read, so no limit is to blame.
        quoted = describe_with_length(field, json.quote(number))
        expect quoted.status() == 400 and quoted.text_at("message") == "{field}: isn't valid"
      }
    }
  })
}

// ## What becomes of a stage's position

test "a stage has to report again once its geometry changes" {
  with_server(() => {
    _ = install("detector", readme_detector, 2_000)
    expect describe("detector", readme_detector).text_at("status") == "resting"
    changed = describe("detector", cube(0, 50, "y"))
    expect changed.text_at("lost_because") == "not_reported"
  })
}

test "a description that only changes parking doesn't hide drift" {
  with_server(() => {
    var (_, sample) = set_up()
    described = describe("sample", cube(50, 0, "y", [0, 10_000]))
    expect described.text_at("status") == "resting" and described.int_at("position") == 5_000
    expect sample.poll(4_000) == "hold idle" and last_drift("sample") == (5_000, 4_000)
  })
}

test "a description whose travel still reaches a resting stage keeps its position" {
  with_server(() => {
    _ = set_up()
    described = describe("sample", readme_sample.with_travel(0, 5_000))
    expect described.text_at("status") == "resting" and described.int_at("position") == 5_000
  })
}

test "any other new description leaves a stage lost until it reports, and that isn't drift" {
  changed = each(
    readme_sample.with_travel(0, 4_999),
    Description { ..readme_sample, mm_per_step: 0.02 },
    cube(50, 0, "z", [0]),
    cube(51, 0, "y", [0]),
  )
  with_server(() => {
    var (_, sample) = set_up()
    for design in [changed, Description { ..changed, parking: [1] }] {
      described = describe("sample", design)
      expect described.text_at("status") == "lost"
      expect described.text_at("lost_because") == "not_reported"
    }

    expect sample.poll(4_000) == "hold idle" and last_drift("sample") is none
  })
}

test "a description keeps a position only if the latest report fits its travel and tolerance" {
  (tolerance, travel, is_kept): (Int?, Int, Bool) = each(
    (5, 10_000, true),
    (2, 5_002, true),
    (1, 10_000, false),
    (none, 10_000, false),
    (2, 5_001, false),
  )
  with_server(() => {
    var (_, sample) = set_up(jittery_detector, jittery_sample)
    _ = sample.poll(5_002)
    design = Description { ..readme_sample, tolerance }.with_travel(0, travel)
    described = describe("sample", design)
    if is_kept {
      expect described.int_at("position") == 5_000 and described.int_at("reported") == 5_002
    } else {
      expect described.text_at("lost_because") == "not_reported"
      expect described.json_at("position") == "null" and described.json_at("reported") == "null"
      again = describe("sample", Description { ..readme_sample, tolerance: 5 })
      expect again.text_at("lost_because") == "not_reported"
      expect sample.poll(5_001) == "hold idle" and position_and_reported("sample") == (5_001, 5_001)
    }
  })
}

test "a new backlash is shown in the design, and neither loses a position nor hides drift" {
  backlash = each(-1_000_000, 0, 1_000_000)
  with_server(() => {
    var (detector, _) = set_up(slack_detector, detector_at: 7_000, sample_at: 0)
    described = describe("detector", Description { ..readme_detector, backlash })
    expect described.text_at("status") == "resting"
    expect described.int_at("design.backlash") == backlash

    expect describe("detector", readme_detector).int_at("design.backlash") == 0
    expect position_and_reported("detector") == (7_000, 7_000)
    expect detector.poll(7_001) == "hold idle" and last_drift("detector") == (7_000, 7_001)
  })
}

test "a new backlash keeps a report that's beside the position" {
  with_server(() => {
    var (_, sample) = set_up(jittery_detector, jittery_sample)
    _ = sample.poll(5_002)
    design = Description { ..readme_sample, tolerance: 2, backlash: 30 }
    expect describe("sample", design).status() == 200
    expect position_and_reported("sample") == (5_000, 5_002)
  })
}
