// The keys of scientists and controllers.
import json
import tasks
import server/scenarios { as_user }
import ./beamline { cube, describe, install, readme_detector }
import ./calls { Motor, engineer, scientist, stage, with_new_key, with_server }

with scenarios

test "a scientist may look at the stages until their key is replaced or revoked" {
  with_server(() => {
    first = scientist()
    expect first.get("/stages").status() == 200
    expect first.put("/stages/detector", json.encode(readme_detector)).status() == 403
    expect first.post("/scientists/friend/key", "").status() == 403

    second = scientist()
    expect first.get("/stages").status() == 401 and second.get("/stages").status() == 200
    expect engineer().get("/scientists").json_at("scientists") == `["sam"]`

    expect engineer().delete("/scientists/sam/key").status() == 204
    expect second.get("/stages").status() == 401
  })
}

test "a controller's key ends with its stage" {
  with_server(() => {
    expect engineer().post("/stages/detector/key", "").status() == 404
    _ = describe("detector", readme_detector)
    controller = with_new_key("detector", "/stages/detector/key")
    expect controller.get("/stages").status() == 403

    _ = engineer().delete("/stages/detector")
    _ = describe("detector", readme_detector)
    expect controller.get("/stages").status() == 401
  })
}

test "only a stage's own controller may report for it" {
  with_server(() => {
    _ = install("detector", readme_detector, 0)
    sample = install("sample", cube(50, 0, "y"), 0)
    for client in [sample.client, scientist("detector"), engineer()] {
      var impostor = Motor { name: "detector", client, sequence: 10 }
      expect impostor.send(500, false).status() == 403
    }

    expect stage("detector").int_at("position") == 0
  })
}

test "a poll that races its key's replacement doesn't count after it" {
  with_server(() => {
    detector = install("detector", readme_detector, 2_000)
    replies = simulate(only: [], () => tasks.map_index(2, i => {
      var motor = copy detector
      if i == 0 { engineer().post("/stages/detector/key", "") } else { motor.send(2_000, false) }
    }))

    expect replies[1].status() is 200 | 401
    client = as_user("new").with_header("authorization", "Bearer {replies[0].text_at("key")}")
    var replacement = Motor { name: "detector", client }
    expect replacement.poll(2_000) == "hold idle"
  })
}
