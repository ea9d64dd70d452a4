import server/scenarios
import ./scenes { add_build, add_starter, maintainer, with_server }

with scenarios

test "a maintainer's sequences wait in their own build, and can be discarded" {
  with_server(() => {
    for name in ["v1", "v10"] { add_build(name) }
    id = add_starter("v1", ["mkdir /a", "rmdir /a"])
    waiting = maintainer().get("/builds/v1/candidates")
    expect waiting.json_at("items.0.operations") == `["mkdir /a","rmdir /a"]`
    expect waiting.json_at("items.0.first_worker") == "null"
    expect maintainer().get("/builds/v10/candidates").int_at("items.size") == 0

    expect maintainer().delete("/builds/v10/candidates/{id}").status() == 404
    expect maintainer().delete("/builds/v1/candidates/{id}").status() == 204
    expect maintainer().get("/builds/v1/candidates").int_at("items.size") == 0
  })
}

test "an empty or oversized sequence is refused, and so is any for a closed or unknown build" {
  with_server(() => {
    add_build("v1")
    longest = "x".repeat(8_192)
    too_large: List<List<Text>> = [
      [],
      [""],
      [longest + "x"],
      List.filled(257, "sync"),
      List.filled(9, longest),
    ]
    for operations in too_large {
      body = `{"sequences":[` + json.encode(operations) + "]}"
      expect maintainer().post("/builds/v1/candidates", body).status() == 400
    }

    body = `{"sequences":[["sync"]]}`
    expect maintainer().post("/builds/v2/candidates", body).status() == 404
    _ = maintainer().patch("/builds/v1", `{"is_open":false}`)
    expect maintainer().post("/builds/v1/candidates", body).text_at("error") == "build_closed"
  })
}
