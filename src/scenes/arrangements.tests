// How engineers save arrangements.
import server/scenarios
import ./beamline {
  Description, cube, describe, install, jittery_detector, jittery_sample, readme_detector,
  readme_sample, set_up,
}
import ./calls { engineer, save, scientist, with_server }

with scenarios

test "an engineer saves arrangements, and a scientist reads them" {
  with_server(() => {
    _ = install("detector", readme_detector, 0)
    expect save("far", `{"detector":9000}`).status() == 201
    expect save("far", `{"detector":10000}`).status() == 200

    sam = scientist()
    expect sam.get("/arrangements").json_at("arrangements") == `["far"]`
    expect sam.get("/arrangements/far").int_at("positions.detector") == 10_000
    expect sam.delete("/arrangements/far").status() == 403

    expect engineer().delete("/arrangements/far").status() == 204
    expect sam.get("/arrangements/far").status() == 404
  })
}

test "an arrangement that can't exist is refused" {
  with_server(() => {
    _ = install("detector", readme_detector, 0)
    _ = install("sample", cube(50, 0, "y"), 0)
    expect save("bad", `{}`).status() == 400
    expect save("bad", `{"ghost":0}`).text_at("error") == "unknown_stage"
    expect save("bad", `{"detector":10001}`).text_at("error") == "out_of_limits"
    expect save("bad", `{"detector":4000,"sample":4000}`).json_at("names")
      == `["detector","sample"]`
    expect engineer().get("/arrangements").int_at("arrangements.size") == 0
  })
}

test "an arrangement isn't saved if its stages may touch within their tolerances" {
  with_server(() => {
    _ = set_up(jittery_detector, jittery_sample, sample_at: 0)
    refused = save("close", `{"detector":3998,"sample":3998}`)
    expect refused.status() == 409 and refused.text_at("error") == "collision"
    expect save("close", `{"detector":3998,"sample":3997}`).status() == 201

    // A description isn't refused for making them touch.
    expect describe("sample", Description { ..readme_sample, tolerance: 3 }).status() == 200
  })
}

test "a stage keeps the travel that its arrangements need" {
  with_server(() => {
    _ = install("detector", readme_detector, 0)
    _ = save("far", `{"detector":10000}`)
    shorter = readme_detector.with_travel(0, 9_999)
    expect describe("detector", shorter).json_at("names") == `["far"]`
    expect engineer().delete("/stages/detector").text_at("error") == "in_arrangement"

    _ = save("far", `{"detector":9999}`)
    expect describe("detector", shorter).status() == 200
  })
}
