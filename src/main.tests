// Tests of the whole server. Each feature's own scenes are beside its module.
import tasks
import server/access_test { Customer }
import server/request_search
import server/scenarios { Reply, TestClient, wait }
import ./scenes {
  add_build, add_seed, add_starter, ask_for_trim, covered_branches, finish_check, maintainer,
  new_claim, new_worker, report_finds, report_trim, run_check, set_focus, shown, start_check,
  with_server,
}

with scenarios

test "whatever fails, an acknowledged find or seed is kept, and a retry doesn't add it twice" {
  set_time_limit(120s)
  with_server(() => {
    add_build("v1")
    _ = add_seed("v1", 3, [1])
    (ann, bo) = (new_worker("ann"), new_worker("bo"))
    candidate = add_starter("v1", ["sync"])
    _ = run_check(ann, "v1", [1, 2])
    _ = start_check(bo, "v1")
    claimed = new_claim(ann, "v1").int_at("id")

    replies = simulate(() => tasks.map_index(2, i => send_result(i, ann, claimed, bo, candidate)))
    if replies[0].end is :status(200) {
      expect maintainer().get("/builds/v1/candidates").contains(replies[0].text_at("finds.0.id"))
    }

    if replies[1].end is :status(200) {
      wait_until_judged(replies[1])
      expect covered_branches("v1") == 2
    }

    expect maintainer().get("/builds/v1").int_at("seeds") == 1

    retries = tasks.map_index(2, i => send_result(i, ann, claimed, bo, candidate))
    expect retries[0].text_at("finds.0.outcome") == "queued"
    expect retries[1].text_at("outcome") == "admitted"
    build = maintainer().get("/builds/v1")
    expect build.int_at("waiting_candidates") == 1 and build.int_at("effort") == 100
    expect build.int_at("seeds") == 1 and build.int_at("retired_seeds") == 1
    expect maintainer().get("/workers").int_at("items.3.agreed") == 1
  })
}

// If the disk failed just after a result was saved, its seed follows once that works again.
fn wait_until_judged(result: Reply) {
  if result.text_at("outcome") == "awaiting_room" { wait(2s) }
}

// The first result is a report with a find. The second confirms a seed, which retires another.
fn send_result(
  i: Int,
  finder: TestClient,
  claimed: Int,
  checker: TestClient,
  candidate: Str,
) -> Reply {
  if i == 0 {
    report_finds(finder.with_header("idempotency-key", "k"), "v1", claimed, [(2, [1, 9])])
  } else {
    finish_check(checker.with_header("idempotency-key", "k"), "v1", candidate, [1, 2])
  }
}

test "whatever fails, an acknowledged trim is kept, and a retry doesn't repeat it" {
  set_time_limit(120s)
  with_server(() => {
    add_build("v1")
    for branch in [1, 2] { _ = add_seed("v1", 3, [branch]) }
    (ann, bo) = (new_worker("ann"), new_worker("bo"))
    _ = report_trim(ann, "v1", ask_for_trim(ann, "v1").text_at("id"), ["sync"], [1])
    ids = [ask_for_trim(ann, "v1"), start_check(bo, "v1")].map(reply => reply.text_at("id"))
    workers = [ann, bo].map(worker => worker.with_header("idempotency-key", "k"))

    replies = simulate(() => tasks.map_index(2, i => send_trim_result(i, workers[i], ids[i])))
    if replies[0].end is :status(200) {
      expect maintainer().get("/builds/v1/candidates").contains(replies[0].text_at("trimmed.id"))
    }

    if replies[1].end is :status(200) {
      wait_until_judged(replies[1])
      expect maintainer().get("/builds/v1").int_at("operations") == 4
    }

    retries = tasks.map_index(2, i => send_trim_result(i, workers[i], ids[i]))
    expect retries[0].text_at("trimmed.outcome") == "queued"
    expect retries[1].text_at("outcome") == "admitted"
    build = maintainer().get("/builds/v1")
    expect build.int_at("waiting_candidates") == 1 and build.int_at("effort") == 8
    expect build.int_at("seeds") == 2 and build.int_at("operations") == 4
  })
}

// The first result is a report on one seed's trim. The second confirms the other's.
fn send_trim_result(i: Int, worker: TestClient, id: Str) -> Reply {
  if i == 0 {
    report_trim(worker, "v1", id, ["sync"], [2])
  } else {
    finish_check(worker, "v1", id, [1])
  }
}

test "claims made at once each count, and between them give every seed its turn" {
  with_server(() => {
    add_build("v1", turn_within: 3)
    seeds = [1, 2, 3].map(branch => add_seed("v1", 1, [branch]))
    workers = ["ann", "bo", "cy"].map(name => new_worker(name))
    replies = simulate(only: [], () => tasks.map_index(3, i => new_claim(workers[i], "v1")))
    expect replies.map(reply => reply.int_at("id")).sorted() == [1, 2, 3]
    expect replies.map(reply => reply.text_at("seed")).sorted() == seeds.sorted()
  })
}

test "whatever fails, a focus that's set during an admission has all of its seeds or none" {
  set_time_limit(120s)
  with_server(() => {
    add_build("v1")
    for branch in [1, 2] { _ = add_seed("v1", 1, [branch]) }
    (ann, bo, candidate) = (new_worker("ann"), new_worker("bo"), add_starter("v1", ["mount"]))
    _ = run_check(ann, "v1", [2, 3])
    _ = start_check(bo, "v1")

    replies = simulate(() => tasks.map_index(3, i => match i {
      0 => set_focus("v1", [2])
      1 => finish_check(bo, "v1", candidate, [2, 3])
      else => new_claim(ann, "v1")
    }))

    is_set = maintainer().get("/builds/v1").json_at("focus") == "[2]"
    if replies[0].end is :status(200) { expect is_set }
    expect shown("focused_seeds") == if is_set { shown("seeds") - 1 } else { 0 }
  })
}

// A build that has passed through each kind of work, and has some of each still open.
fn set_up_build(name: Str) -> Customer {
  add_build(name, turn_within: 3, rest_after: 100)
  (first, second) = (new_worker("{name} one"), new_worker("{name} two"))
  for length in [3, 2] { _ = add_seed(name, length, [1, length]) }
  _ = report_finds(first, name, new_claim(first, name).int_at("id"), [(1, [1, 2, 4]), (1, [5])])
  _ = run_check(second, name, [1, 2, 4])
  failure = `{"effort":1,"failures":[{"operations":["sync"],"location":"a.c:1"}]}`
  _ = second.post("/builds/{name}/claims/{new_claim(second, name).int_at("id")}", failure)
  _ = start_check(second, name)
  _ = new_claim(first, name)
  _ = ask_for_trim(second, name)
  _ = add_starter(name, ["mount"])
  _ = set_focus(name, [3, 5])

  spare = maintainer().post("/workers", `{"name":"spare"}`)
  _ = maintainer().delete("/workers/{spare.text_at("id")}")
  Customer {
    people: [maintainer(), first, second],
    refused: [
      (
        first,
        "/* except /builds /builds/:build /builds/:build/branches /builds/:build/checks/* /builds/:build/claims/* /builds/:build/trims/* /healthz",
      ),
      (first, "POST PATCH /builds /builds/:build"),
    ],
  }
}

// Everyone works on one project, so nothing is kept apart but the roles.
test "a worker is refused by every route that isn't for workers, and a stranger by all" {
  set_time_limit(5m)
  access_test.run(with_server, set_up_build, [:shared("/*")])
}

test "no sequence of requests breaks a rule or causes a panic" (seed: request_search.Seed) {
  set_time_limit(120s)
  request_search.run(with_server, seed, set_up_build)
}
