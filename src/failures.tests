import server/scenarios { TestClient, wait }
import ./scenes {
  add_build, add_seed, add_starter, covered_branches, maintainer, new_claim, new_worker, run_check,
  start_check, with_server,
}
import ./tables { new_state }

fn failure_at(location: Str, length: Size, message: Str = "") -> Failure {
  Failure { operations: List.filled(length, "sync"), location, message }
}

fn report_failures(worker: TestClient, failures: List<Failure>) {
  id = new_claim(worker, "v1").int_at("id")
  body = json.object().put("effort", 10).put("failures", failures).finish()
  expect worker.post("/builds/v1/claims/{id}", body).status() == 200
}

test "failures are grouped by location, with the first and the shortest of each" with scenarios {
  with_server(() => {
    for name in ["v1", "v2"] { add_build(name) }
    (ann, bo, _) = (new_worker("ann"), new_worker("bo"), add_seed("v1", 1, [1]))
    report_failures(ann, [failure_at("inode.c:9", 5, "first"), failure_at("dir.c:4", 1)])
    wait(2h)
    report_failures(bo, [failure_at("inode.c:9", 2, "short"), failure_at("inode.c:9", 2, "tie")])

    groups = maintainer().get("/builds/v1/failures")
    expect groups.int_at("items.size") == 2 and groups.text_at("items.0.location") == "dir.c:4"
    expect groups.int_at("items.0.count") == 1 and groups.int_at("items.1.count") == 3
    expect groups.text_at("items.1.first.message") == "first"
    expect groups.text_at("items.1.shortest.message") == "short"
    expect groups.is_time_near("items.1.first.at", -2h)
    expect groups.is_time_near("items.0.last_seen", -2h)
    expect groups.is_time_near("items.1.last_seen", 0s)
    expect maintainer().get("/builds/v2/failures").int_at("items.size") == 0
    expect ann.get("/builds/v1/failures").status() == 403
  })
}

test "a candidate that fails its check is recorded as a failure, and isn't admitted"
    with scenarios {
  with_server(() => {
    add_build("v1")
    (bo, id) = (new_worker("bo"), add_starter("v1", ["mount"]))
    _ = run_check(new_worker("ann"), "v1", [1])
    _ = start_check(bo, "v1")
    body = `{"branches":[1],"failure":{"location":"super.c:7","message":"oops"}}`
    expect bo.post("/builds/v1/checks/{id}", body).text_at("outcome") == "failed"

    expect covered_branches("v1") == 0
    expect maintainer().get("/builds/v1").int_at("waiting_candidates") == 0
    expect maintainer().get("/builds/v1/failures").json_at("items.0.first.operations")
      == `["mount"]`
    expect maintainer().get("/builds/v1/failures").text_at("items.0.first.message") == "oops"
  })
}

test "one worker can't add locations without end" {
  var state = new_state()
  now = Moment.epoch()
  for line in 0..1_000 {
    record(edit state, "v1", "ann", failure_at("a.c:{line}", 1), now)
  }

  expect record(edit state, "v1", "ann", failure_at("b.c:1", 1), now) fails error.Error {
    status: 429,
    ..,
  }

  record(edit state, "v1", "bo", failure_at("b.c:1", 1), now)
  record(edit state, "v1", "ann", failure_at("b.c:1", 1), now)
  expect state.failures.get(("v1", "b.c:1"))?.count == 2
}
