import tasks
import server/scenarios { TestClient, as_user, kill, start, stored_rows, wait }
import ./scenes {
  add_build, add_seed, cut_off_revocation, finish_check, maintainer, new_claim, new_worker,
  report_finds, start_check, with_server, worker_id,
}

with scenarios

test "a worker's key works until it's revoked" {
  with_server(() => {
    (ann, bo) = (new_worker("ann"), new_worker("bo"))
    expect ann.get("/builds").status() == 200
    expect as_user("eve").with_header("authorization", "Bearer guess").get("/builds").status()
      == 401

    id = maintainer().get("/workers").text_at("items.0.id")
    expect maintainer().delete("/workers/{id}").status() == 204
    expect maintainer().delete("/workers/nobody").status() == 404
    kill()
    start([])
    expect ann.get("/builds").status() == 401 and bo.get("/builds").status() == 200
    expect maintainer().get("/workers").json_at("items.0.is_revoked") == "true"
  })
}

test "a worker can't enroll another, or set up a build" {
  with_server(() => {
    ann = new_worker("ann")
    expect ann.post("/workers", `{"name":"ann again"}`).status() == 403
    expect ann.get("/workers").status() == 403
    expect ann.post("/builds", `{"name":"v1"}`).status() == 403
  })
}

test "a revoked worker's finds are dropped, and nobody else's are" {
  with_server(() => {
    add_build("v1")
    (ann, bo, _) = (new_worker("ann"), new_worker("bo"), add_seed("v1", 1, [1]))
    _ = report_finds(ann, "v1", new_claim(ann, "v1").int_at("id"), [(1, [2])])
    kept =
      report_finds(bo, "v1", new_claim(bo, "v1").int_at("id"), [(1, [3])]).text_at("finds.0.id")

    _ = maintainer().delete("/workers/{maintainer().get("/workers").text_at("items.0.id")}")
    waiting = maintainer().get("/builds/v1/candidates")
    expect waiting.int_at("items.size") == 1 and waiting.text_at("items.0.id") == kept
  })
}

test "a worker that's revoked in the middle of its requests leaves no claim or find behind" {
  with_server(() => {
    add_build("v1")
    (ann, _) = (new_worker("ann"), add_seed("v1", 1, [1]))
    (claimed, path) = (new_claim(ann, "v1").int_at("id"), "/workers/{worker_id("ann")}")
    statuses = simulate(only: [], () => tasks.map_index(3, i => match i {
      0 => maintainer().delete(path).status()
      1 => report_finds(ann, "v1", claimed, [(1, [2])]).status()
      else => new_claim(ann, "v1").status()
    }))

    expect statuses is [204, 200 | 401, 201 | 401]
    build = maintainer().get("/builds/v1")
    expect build.int_at("effort") == if statuses[1] == 200 { 100 } else { 0 }
    expect build.int_at("claims") == if statuses[2] == 201 { 2 } else { 1 }
    expect build.int_at("waiting_candidates") == 0 and stored_rows("claims").is_empty()
  })
}

test "a worker can be revoked however many builds its finds are waiting in" {
  set_time_limit(120s)
  with_server(() => {
    ann = new_worker("ann")
    builds = List.filled_by(40, i => "v{i}")
    finds = List<(Size, List<Int>)>.filled(100, (1, [2]))
    for build in builds {
      add_build(build)
      _ = add_seed(build, 1, [1])
      for _ in 0..5 {
        _ = report_finds(ann, build, new_claim(ann, build).int_at("id"), finds)
      }

      expect maintainer().get("/builds/{build}").int_at("waiting_candidates") == 500
    }

    expect maintainer().delete("/workers/{worker_id("ann")}").status() == 204
    expect ann.get("/builds").status() == 401
    for build in builds {
      expect maintainer().get("/builds/{build}").int_at("waiting_candidates") == 0
    }
  })
}

// Gives Ann a claim and two waiting finds. Bo is given the first one's check, whose id is returned.
fn leave_work(ann: TestClient, bo: TestClient) -> Text {
  add_build("v1")
  _ = add_seed("v1", 1, [1])
  _ = report_finds(ann, "v1", new_claim(ann, "v1").int_at("id"), [(1, [2]), (1, [3])])
  _ = new_claim(ann, "v1")
  start_check(bo, "v1").text_at("id")
}

test "finds that a cut-off revocation left behind are neither admitted nor handed out" {
  with_server(() => {
    (ann, bo) = (new_worker("ann"), new_worker("bo"))
    id = leave_work(ann, bo)
    cut_off_revocation(maintainer(), "ann")
    expect ann.get("/builds").status() == 401 and stored_rows("candidates").size == 2

    expect finish_check(bo, "v1", id, [2]).status() == 404
    wait(11m)
    expect start_check(bo, "v1").status() == 204 and stored_rows("candidates").is_empty()
  })
}

test "repeating a cut-off revocation finishes it, with or without an idempotency key" {
  sender = each(maintainer(), maintainer().with_header("idempotency-key", "k"))
  with_server(() => {
    _ = leave_work(new_worker("ann"), new_worker("bo"))
    cut_off_revocation(sender, "ann")
    expect stored_rows("candidates").size == 2 and stored_rows("claims").size == 1

    expect sender.delete("/workers/{worker_id("ann")}").status() == 204
    expect stored_rows("candidates").is_empty() and stored_rows("claims").is_empty()
  })
}
