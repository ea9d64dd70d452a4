import server/scenarios { TestClient, wait }
import ./scenes {
  add_build, add_seed, add_starter, covered_branches, maintainer, new_claim, new_worker, run_check,
  start_check, with_server, worker_id,
}
import ./tables { new_state }

fn failure_at(location: Str, length: Size, message: Str = "") -> Failure {
  Failure { operations: List.filled(length, "sync"), location, message }
}

fn report_failures(worker: TestClient, failures: List<Failure>, build: Str = "v1") {
  id = new_claim(worker, build).int_at("id")
  body = json.object().put("effort", 10).put("failures", failures).finish()
  expect worker.post("/builds/{build}/claims/{id}", body).status() == 200
}

test "failures are grouped by location, with the first and the shortest of each" with scenarios {
  with_server(() => {
    for name in ["v1", "v2"] { add_build(name) }
    (ann, bo, _) = (new_worker("ann"), new_worker("bo"), add_seed("v1", 1, [1]))
    report_failures(ann, [failure_at("inode.c:9", 5, "first"), failure_at("dir.c:4", 1)])
    wait(2h)
    report_failures(bo, [failure_at("inode.c:9", 2, "short"), failure_at("inode.c:9", 2, "tie")])

    groups = maintainer().get("/builds/v1/failures")
    expect groups.int_at("items.size") == 2 and groups.text_at("items.0.location") == "dir.c:4"
    expect groups.int_at("items.0.count") == 1 and groups.int_at("items.1.count") == 3
    expect groups.text_at("items.1.first.message") == "first"
    expect groups.text_at("items.1.shortest.message") == "short"
    expect groups.is_time_near("items.1.first.at", -2h)
    expect groups.is_time_near("items.0.last_seen", -2h)
    expect groups.is_time_near("items.1.last_seen", 0s)
    expect maintainer().get("/builds/v2/failures").int_at("items.size") == 0
    expect ann.get("/builds/v1/failures").status() == 403
  })
}

test "a candidate that fails its check is recorded as a failure, and isn't admitted"
    with scenarios {
  with_server(() => {
    add_build("v1")
    (bo, id) = (new_worker("bo"), add_starter("v1", ["mount"]))
    _ = run_check(new_worker("ann"), "v1", [1])
    _ = start_check(bo, "v1")
    body = `{"branches":[1],"failure":{"location":"super.c:7","message":"oops"}}`
    expect bo.post("/builds/v1/checks/{id}", body).text_at("outcome") == "failed"

    expect covered_branches("v1") == 0
    expect maintainer().get("/builds/v1").int_at("waiting_candidates") == 1
    expect maintainer().get("/builds/v1/failures").json_at("items.0.first.operations")
      == `["mount"]`
    expect maintainer().get("/builds/v1/failures").text_at("items.0.first.message") == "oops"
  })
}

test "one worker can't add locations without end" {
  var state = new_state()
  now = Moment.epoch()
  for line in 0..1_000 {
    record(edit state, "v1", "ann", failure_at("a.c:{line}", 1), now)
  }

  expect record(edit state, "v1", "ann", failure_at("b.c:1", 1), now) fails error.Error {
    status: 429,
    ..,
  }

  record(edit state, "v1", "bo", failure_at("b.c:1", 1), now)
  record(edit state, "v1", "ann", failure_at("b.c:1", 1), now)
  expect state.failures.get(("v1", "b.c:1"))?.count == 2
}

test "a maintainer discards one build's group, and a later failure starts it afresh"
    with scenarios {
  with_server(() => {
    for name in ["v1", "v2"] {
      add_build(name)
      _ = add_seed(name, 1, [1, 2])
    }

    (ann, bo, junk) = (new_worker("ann"), new_worker("bo"), failure_at("a b.c:1", 1))
    report_failures(ann, [junk, junk])
    report_failures(ann, [junk], "v2")
    other_build = maintainer().get("/builds/v2/failures").body

    path = "/builds/v1/failures?location=a%20b.c%3A1"
    expect ann.delete(path).status() == 403
    expect maintainer().delete(path).status() == 204
    expect maintainer().delete(path).status() == 404
    expect maintainer().get("/builds/v1").int_at("failure_locations") == 0
    expect maintainer().get("/builds/v2/failures").body == other_build

    report_failures(bo, [junk])
    groups = maintainer().get("/builds/v1/failures")
    expect groups.int_at("items.0.count") == 1
    expect groups.text_at("items.0.first.worker") == worker_id("bo")
  })
}

test "any location that a worker can report can be discarded, alone, even in a closed build"
    with scenarios {
  with_server(() => {
    add_build("v1")
    _ = add_seed("v1", 1, [1])
    odd: List<Text> = ["a", "A", "a ", " a", " ", "a+b", "a b", "a&b=c#d", "%61", "../a", "null"]
    locations = odd + ["a\n", "a\r\n", "a{Char(0)}", "é".repeat(250)]
    report_failures(new_worker("ann"), locations.map(location => failure_at(location, 1)))
    _ = maintainer().patch("/builds/v1", `{"is_open":false}`)

    expect maintainer().delete("/builds/v1/failures").status() == 400
    expect maintainer().delete("/builds/v2/failures?location=a").status() == 404
    for location in ["", "x".repeat(9_000)] {
      expect maintainer().delete("/builds/v1/failures?location={location}").status() == 404
    }

    for i, location in locations {
      path = "/builds/v1/failures?location={location.percent_encode()}"
      expect maintainer().delete(path).status() == 204
      expect maintainer().get("/builds/v1").int_at("failure_locations") == locations.size - i - 1
    }
  })
}

test "a discarded location no longer counts against its first reporter" with scenarios {
  with_server(() => {
    add_build("v1")
    (ann, _) = (new_worker("ann"), add_seed("v1", 1, [1]))
    for file in 0..10 {
      report_failures(ann, List.filled_by(100, line => failure_at("{file}.c:{line}", 1)))
    }

    path = "/builds/v1/claims/{new_claim(ann, "v1").int_at("id")}"
    one_more = `{"effort":1,"failures":[{"operations":["sync"],"location":"b.c:1"}]}`
    expect ann.post(path, one_more).text_at("error") == "too_many_locations"
    expect maintainer().delete("/builds/v1/failures?location=3.c:7").status() == 204
    expect ann.post(path, one_more).status() == 200
  })
}
