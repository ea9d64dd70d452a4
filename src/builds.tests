import server/scenarios { anonymous, kill, start }
import ./scenes { maintainer, with_server }

with scenarios

test "a build is created once, and outlasts a crash" {
  with_server(() => {
    expect anonymous().post("/builds", `{"name":"v1"}`).status() == 401
    created = maintainer().post("/builds", `{"name":"v1","turn_within":50}`)
    expect created.status() == 201 and created.int_at("turn_within") == 50
    expect created.int_at("max_budget") == 10_000 and created.int_at("rest_after") == 100_000

    kill()
    start([])
    expect maintainer().post("/builds", `{"name":"v1"}`).text_at("error") == "name_taken"
  })
}

test "a build's name has to fit in a path, and its settings have to be positive" {
  with_server(() => {
    for name in ["", "..", "a/b", "a b", "a".repeat(65)] {
      expect maintainer().post("/builds", `{"name":"` + name + `"}`).status() == 400
    }

    expect maintainer().post("/builds", `{"name":"v1","turn_within":0}`).status() == 400
    expect maintainer().post("/builds", `{"name":"6.12-rc1_KASAN"}`).status() == 201
  })
}

test "builds are listed in pages" {
  with_server(() => {
    for name in ["b", "c", "a"] { _ = maintainer().post("/builds", `{"name":"` + name + `"}`) }
    first = maintainer().get("/builds?limit=2")
    expect first.int_at("items.size") == 2 and first.text_at("items.1.name") == "b"
    second = maintainer().get("/builds?limit=2&from={first.text_at("next")}")
    expect second.text_at("items.0.name") == "c" and second.json_at("next") == "null"
    expect maintainer().get("/builds/d").status() == 404
  })
}

test "a build's settings can change, but turn_within only upward" {
  with_server(() => {
    _ = maintainer().post("/builds", `{"name":"v1","turn_within":50,"rest_after":7}`)
    expect maintainer().patch("/builds/v1", `{"turn_within":49,"max_budget":1}`).status() == 409
    expect maintainer().patch("/builds/v1", `{"turn_within":51,"is_open":false}`).status() == 200
    shown = maintainer().get("/builds/v1")
    expect shown.int_at("turn_within") == 51 and shown.json_at("is_open") == "false"
    expect shown.int_at("rest_after") == 7 and shown.int_at("max_budget") == 10_000
  })
}
