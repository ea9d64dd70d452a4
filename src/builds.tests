import server/scenarios { anonymous, kill, start }
import ./scenes { maintainer, with_server }

with scenarios

test "a build is created once, and outlasts a crash" {
  with_server(() => {
    expect anonymous().post("/builds", `{"name":"v1"}`).status() == 401
    created = maintainer().post("/builds", `{"name":"v1","turn_within":50}`)
    expect created.status() == 201 and created.int_at("turn_within") == 50
    expect created.int_at("max_budget") == 10_000 and created.int_at("rest_after") == 100_000

    kill()
    start([])
    expect maintainer().post("/builds", `{"name":"v1"}`).text_at("error") == "name_taken"
  })
}

test "a build's name has to fit in a path, and its settings have to be positive" {
  with_server(() => {
    for name in ["", "..", "a/b", "a b", "a".repeat(65)] {
      expect maintainer().post("/builds", `{"name":"` + name + `"}`).status() == 400
    }

    expect maintainer().post("/builds", `{"name":"v1","turn_within":0}`).status() == 400
    expect maintainer().post("/builds", `{"name":"6.12-rc1_KASAN"}`).status() == 201
  })
}
