import server/scenarios { as_user, kill, start }
import ./scenes { maintainer, new_worker, with_server }

with scenarios

test "a worker's key works until it's revoked" {
  with_server(() => {
    (ann, bo) = (new_worker("ann"), new_worker("bo"))
    expect ann.get("/builds").status() == 200
    expect as_user("eve").with_header("authorization", "Bearer guess").get("/builds").status()
      == 401

    id = maintainer().get("/workers").text_at("items.0.id")
    expect maintainer().delete("/workers/{id}").status() == 204
    expect maintainer().delete("/workers/nobody").status() == 404
    kill()
    start([])
    expect ann.get("/builds").status() == 401 and bo.get("/builds").status() == 200
    expect maintainer().get("/workers").json_at("items.0.is_revoked") == "true"
  })
}

test "a worker can't enroll another, or set up a build" {
  with_server(() => {
    ann = new_worker("ann")
    expect ann.post("/workers", `{"name":"ann again"}`).status() == 403
    expect ann.get("/workers").status() == 403
    expect ann.post("/builds", `{"name":"v1"}`).status() == 403
  })
}
