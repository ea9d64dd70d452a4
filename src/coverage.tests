import server/scenarios
import ./scenes { add_build, add_seed, maintainer, with_server }

with scenarios

test "a retired seed leaves the collection, but can still be looked up" {
  with_server(() => {
    for name in ["v1", "v2"] { add_build(name) }
    long = add_seed("v1", 3, [1, 2])
    _ = add_seed("v2", 1, [1, 2, 3])
    expect maintainer().get("/builds/v1/seeds/{long}").text_at("status") == "active"

    short = add_seed("v1", 2, [1, 2, 3])
    listed = maintainer().get("/builds/v1/seeds")
    expect listed.int_at("items.size") == 1 and listed.text_at("items.0.id") == short
    expect maintainer().get("/builds/v1/seeds/{long}").text_at("status") == "retired"
    build = maintainer().get("/builds/v1")
    expect build.int_at("seeds") == 1 and build.int_at("retired_seeds") == 1
  })
}
