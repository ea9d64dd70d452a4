// Two runs out of three decide a candidate.
import json
import tasks
import server/scenarios { TestClient, kill, start, wait }
import ./scenes {
  add_build, add_seed, add_starter, covered_branches, cut_off_revocation, finish_check, maintainer,
  new_claim, new_worker, report_finds, run_check, start_check, with_server, worker_id,
}

with scenarios

// Plays a scene with Ann, Bo and Cy, in a build where Ann's and Bo's runs have covered 1 and 2.
fn with_trio(scene: fn(TestClient, TestClient, TestClient)) {
  with_server(() => {
    add_build("v1")
    (ann, bo, cy) = (new_worker("ann"), new_worker("bo"), new_worker("cy"))
    _ = add_starter("v1", ["sync"])
    for worker in [ann, bo] { _ = run_check(worker, "v1", [1, 2]) }
    scene(ann, bo, cy)
  })
}

// Returns the candidate's id.
fn add_find(worker: TestClient, branches: List<Int>) -> Text {
  claimed = new_claim(worker, "v1").int_at("id")
  report_finds(worker, "v1", claimed, [(2, branches)]).text_at("finds.0.id")
}

// Has the worker's next check fail, after it has reached these branches.
fn fail_check(worker: TestClient, branches: List<Int>) {
  id = start_check(worker, "v1").text_at("id")
  body = json.object()
    .put("branches", branches)
    .object("failure", json.object().put("location", "dir.c:88"))
  expect worker.post("/builds/v1/checks/{id}", body.finish()).text_at("outcome") == "failed"
}

fn revoke(name: Str) {
  expect maintainer().delete("/workers/{worker_id(name)}").status() == 204
}

fn waiting() -> Int { maintainer().get("/builds/v1").int_at("waiting_candidates") }

fn expect_seed(id: Str, branches: Str, first: Str, second: Str) {
  seed = maintainer().get("/builds/v1/seeds/{id}")
  expect seed.json_at("branches") == branches
  expect seed.text_at("first_worker") == worker_id(first)
  expect seed.text_at("second_worker") == worker_id(second)
}

// These are Ann's, Bo's and Cy's, in that order.
fn expect_counts(agreed: [Int], outvoted: [Int]) {
  listed = maintainer().get("/workers")
  expect [0, 1, 2].map(i => listed.int_at("items.{i}.agreed")) == agreed
  expect [0, 1, 2].map(i => listed.int_at("items.{i}.outvoted")) == outvoted
}

test "a find outlasts a run with no branches, and a restart, and a third run admits it" {
  with_trio((ann, bo, cy) => {
    id = add_find(ann, [1, 2, 3])
    expect run_check(bo, "v1", []) == "awaiting_third_run"
    for worker in [ann, bo] { expect start_check(worker, "v1").status() == 204 }
    expect finish_check(bo, "v1", id, [1, 2, 3]).status() == 404

    kill()
    start([])
    expect run_check(cy, "v1", [1, 2, 3]) == "admitted"
    expect_seed(id, "[1,2,3]", "ann", "cy")
    expect_counts(agreed: [2, 1, 1], outvoted: [0, 1, 0])
  })
}

test "a failed run is recorded and counts as one of the three" {
  with_trio((ann, bo, cy) => {
    _ = add_find(ann, [1, 2, 3])
    fail_check(bo, [1, 2, 3])
    groups = maintainer().get("/builds/v1/failures")
    expect groups.text_at("items.0.location") == "dir.c:88" and groups.int_at("items.0.count") == 1
    expect waiting() == 1 and start_check(bo, "v1").status() == 204

    expect run_check(cy, "v1", [1, 2]) == "nothing_new"
    expect waiting() == 0 and covered_branches("v1") == 2
    expect_counts(agreed: [1, 1, 0], outvoted: [0, 0, 0])
  })
}

test "nothing agrees with a failed run, whatever it reached" {
  with_trio((ann, bo, cy) => {
    id = add_starter("v1", ["mount"])
    fail_check(ann, [1, 4])
    expect run_check(bo, "v1", [1, 4]) == "awaiting_third_run"
    expect run_check(cy, "v1", [1, 4]) == "admitted"
    expect_seed(id, "[1,4]", "bo", "cy")
    expect_counts(agreed: [1, 2, 1], outvoted: [1, 0, 0])
  })
}

test "a second and a third run admit a maintainer's sequence that the first got wrong" {
  with_trio((ann, bo, cy) => {
    id = add_starter("v1", ["mount"])
    expect run_check(ann, "v1", [900]) == "awaiting_second_run"
    expect run_check(bo, "v1", [1, 4]) == "awaiting_third_run"
    expect run_check(cy, "v1", [1, 4, 5]) == "admitted"
    expect_seed(id, "[1,4]", "bo", "cy")
    expect_counts(agreed: [1, 2, 1], outvoted: [1, 0, 0])
  })
}

test "a third run that agrees with both is paired with the first" {
  with_trio((ann, bo, cy) => {
    id = add_find(ann, [3, 4])
    expect run_check(bo, "v1", [5, 6, 7]) == "awaiting_third_run"
    expect run_check(cy, "v1", [3, 4, 5, 6]) == "admitted"
    expect_seed(id, "[3,4]", "ann", "cy")
    expect_counts(agreed: [2, 1, 1], outvoted: [0, 1, 0])
  })
}

test "a maintainer's sequence is dropped by two runs with nothing new, and not by one" {
  (last, outcome, status) = each((2, "nothing_new", 204), (4, "awaiting_third_run", 201))
  with_trio((ann, bo, cy) => {
    _ = add_starter("v1", ["mount"])
    expect run_check(ann, "v1", []) == "awaiting_second_run"
    expect run_check(bo, "v1", [1, last]) == outcome
    expect start_check(cy, "v1").status() == status
  })
}

test "two failed runs drop a maintainer's sequence, and so does one with a run that has nothing new" {
  (first_fails, second_fails) = each((true, true), (true, false), (false, true))
  with_trio((ann, bo, _) => {
    _ = add_starter("v1", ["mount"])
    if first_fails { fail_check(ann, [4]) } else { _ = run_check(ann, "v1", [1]) }
    expect waiting() == 1
    if second_fails { fail_check(bo, [4]) } else { _ = run_check(bo, "v1", [1]) }
    expect waiting() == 0
  })
}

test "a worker that lists every branch confirms nothing, and a third run needs half of its own" {
  (last, outcome) = each((6, "admitted"), (7, "nothing_new"))
  with_trio((ann, bo, cy) => {
    id = add_find(ann, [1, 2, 3])
    expect run_check(bo, "v1", List.filled_by(20_000, i => i)) == "awaiting_third_run"
    expect run_check(cy, "v1", List.filled_by(last, i => i + 1)) == outcome
    if outcome == "admitted" { expect_seed(id, "[1,2,3]", "ann", "cy") }
  })
}

test "a candidate that needs another run goes to the back of the queue" {
  with_trio((ann, bo, cy) => {
    (first, second) = (add_find(ann, [3]), add_find(ann, [4]))
    wait(1s)
    expect run_check(bo, "v1", []) == "awaiting_third_run"
    expect [0, 1].map(_ => start_check(cy, "v1").text_at("id")) == [second, first]
  })
}

test "third runs that arrive at once for the same branch admit one seed" {
  with_trio((ann, bo, cy) => {
    for _ in 0..2 {
      _ = add_find(ann, [3])
      _ = run_check(bo, "v1", [])
    }

    others = [cy, new_worker("di")]
    ids = others.map(worker => start_check(worker, "v1").text_at("id"))
    outcomes = simulate(only: [], () => {
      tasks.map_index(2, i => finish_check(others[i], "v1", ids[i], [3]).text_at("outcome"))
    })

    expect outcomes.sorted() == ["admitted", "nothing_new"] and waiting() == 0
  })
}

test "a revoked worker's run doesn't confirm a maintainer's sequence" {
  with_trio((ann, bo, cy) => {
    id = add_starter("v1", ["mount"])
    _ = run_check(ann, "v1", [1, 4])
    revoke("ann")
    expect maintainer().get("/builds/v1/candidates").json_at("items.0.first_worker") == "null"
    expect run_check(bo, "v1", [1, 4]) == "awaiting_second_run"
    expect run_check(cy, "v1", [1, 4]) == "admitted"
    expect_seed(id, "[1,4]", "bo", "cy")
    expect_counts(agreed: [1, 2, 1], outvoted: [0, 0, 0])
  })
}

test "nor does it count against one, or use up one of a find's three runs" {
  with_trio((ann, bo, cy) => {
    (starter, found) = (add_starter("v1", ["mount"]), add_find(ann, [3]))
    for _ in 0..2 { _ = run_check(bo, "v1", []) }
    for id in [starter, found] { expect start_check(cy, "v1").text_at("id") == id }

    revoke("bo")
    expect finish_check(cy, "v1", starter, []).text_at("outcome") == "awaiting_second_run"
    expect finish_check(cy, "v1", found, []).text_at("outcome") == "awaiting_third_run"
  })
}

test "a second run becomes the first when the first run's worker is revoked" {
  with_trio((ann, bo, cy) => {
    id = add_starter("v1", ["mount"])
    _ = (run_check(ann, "v1", [3]), run_check(bo, "v1", [4]))
    revoke("ann")
    listed = maintainer().get("/builds/v1/candidates")
    expect listed.text_at("items.0.first_worker") == worker_id("bo")
    expect start_check(bo, "v1").status() == 204

    expect run_check(cy, "v1", [3]) == "awaiting_third_run"
    expect run_check(new_worker("di"), "v1", [3, 4]) == "admitted"
    expect_seed(id, "[4]", "bo", "di")
  })
}

test "a revoked worker's find isn't admitted on two other workers' runs" {
  is_cut_off = each(true, false)
  with_trio((ann, bo, cy) => {
    id = add_find(ann, [3])
    _ = (run_check(bo, "v1", [4]), start_check(cy, "v1"))
    if is_cut_off { cut_off_revocation(maintainer(), "ann") } else { revoke("ann") }
    expect finish_check(cy, "v1", id, [4]).status() == 404
  })
}

test "a run that races a revocation is judged wholly before it or wholly after" {
  with_trio((ann, bo, _) => {
    id = add_starter("v1", ["mount"])
    _ = (run_check(ann, "v1", [3]), start_check(bo, "v1"))
    path = "/workers/{worker_id("ann")}"
    replies = simulate(only: [], () => tasks.map_index(2, i => {
      if i == 0 { maintainer().delete(path) } else { finish_check(bo, "v1", id, [3]) }
    }))

    expect replies[0].status() == 204
    expect (replies[1].text_at("outcome")[..], covered_branches("v1"), waiting()) is (
      "admitted",
      3,
      0,
    ) | ("awaiting_second_run", 2, 1)
  })
}

// Returns the finds' outcomes.
fn add_finds(worker: TestClient, count: Size, branch: Int = 3) -> List<Text> {
  finds = List<(Size, List<Int>)>.filled(count, (2, [branch]))
  receipt = report_finds(worker, "v1", new_claim(worker, "v1").int_at("id"), finds)
  List.filled_by(count, i => receipt.text_at("finds.{i}.outcome"))
}

// Gives the worker 500 waiting finds, and the checker the first few of them. Returns their ids.
fn fill_queue(worker: TestClient, checker: TestClient, given: Size) -> List<Text> {
  for _ in 0..5 {
    expect add_finds(worker, 100).all(outcome => outcome == "queued")
  }

  List.filled_by(given, _ => start_check(checker, "v1").text_at("id"))
}

fn is_waiting(id: Str) -> Bool {
  listed = maintainer().get("/builds/v1/candidates?limit=1000")
  expect listed.json_at("next") == "null"
  listed.contains(id)
}

test "finds over a worker's limit replace those that are waiting for a third run" {
  with_trio((ann, bo, _) => {
    ids = fill_queue(ann, bo, 2)
    for id in ids { _ = finish_check(bo, "v1", id, []) }
    expect add_finds(ann, 3) == ["queued", "queued", "too_many_waiting"]
    expect waiting() == 500 and not ids.any(id => is_waiting(id))
  })
}

test "the find that's replaced had its second run first, even if it has been handed out since" {
  with_trio((ann, bo, cy) => {
    [older, newer] = fill_queue(ann, bo, 2) else panic("two were asked for")
    for id in [newer, older] { _ = finish_check(bo, "v1", id, []) }
    for _ in 0..498 { _ = start_check(cy, "v1") }
    expect start_check(cy, "v1").text_at("id") == newer

    kill()
    start([])
    expect add_finds(ann, 1, branch: 1) == ["nothing_new"] and is_waiting(newer)
    expect add_finds(ann, 1) == ["queued"]
    expect is_waiting(older) and not is_waiting(newer) and waiting() == 500
    expect finish_check(cy, "v1", newer, [3]).status() == 404
  })
}

test "a find replaces none under the limit, and none but its worker's own in its own build" {
  with_trio((ann, bo, cy) => {
    add_build("v10")
    _ = add_seed("v10", 1, [1])
    _ = report_finds(ann, "v10", new_claim(ann, "v10").int_at("id"), [(2, [3])])
    expect run_check(bo, "v10", []) == "awaiting_third_run"
    _ = (add_starter("v1", ["mount"]), run_check(ann, "v1", [3]), add_find(cy, [3]))
    own = add_find(ann, [3])
    for _ in 0..3 { expect run_check(bo, "v1", []) == "awaiting_third_run" }

    for count in [100, 100, 100, 100, 99] { _ = add_finds(ann, count) }
    expect is_waiting(own)
    expect add_finds(ann, 2) == ["queued", "too_many_waiting"]
    expect not is_waiting(own) and waiting() == 502
    expect maintainer().get("/builds/v10").int_at("waiting_candidates") == 1
  })
}

test "a find whose second run was a revoked worker's isn't replaced" {
  with_trio((ann, bo, cy) => {
    [by_bo] = fill_queue(ann, bo, 1) else panic("one was asked for")
    _ = finish_check(bo, "v1", by_bo, [])
    fail_check(cy, [3])
    revoke("bo")
    expect add_finds(ann, 2) == ["queued", "too_many_waiting"]
    expect is_waiting(by_bo) and waiting() == 500
  })
}

test "a find and a third run that race for the same candidate don't both get it" {
  with_trio((ann, bo, cy) => {
    id = add_find(ann, [4])
    _ = (run_check(bo, "v1", []), start_check(cy, "v1"))
    for count in [100, 100, 100, 100, 99] { _ = add_finds(ann, count) }
    claimed = new_claim(ann, "v1").int_at("id")
    replies = simulate(only: [], () => tasks.map_index(2, i => match i {
      0 => report_finds(ann, "v1", claimed, [(2, [3])])
      else => finish_check(cy, "v1", id, [4])
    }))

    expect replies[0].text_at("finds.0.outcome") == "queued" and waiting() == 500
    expect (replies[1].status(), covered_branches("v1")) is (200, 3) | (404, 2)
  })
}
