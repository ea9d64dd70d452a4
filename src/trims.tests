import json
import random
import tasks
import server/scenarios { TestClient, kill, start, wait }
import ./scenes {
  add_build, add_seed, add_starter, admit, ask_for_trim, finish_check, maintainer, new_claim,
  new_worker, report_finds, report_trim, run_check, shown, spelled, start_check, status_of,
  with_server, worker_id,
}
import ./tables { admit_seed, new_state }

with scenarios

// Plays a scene with Ann, Bo, Cy and the id of seed S, which keeps 3 and 4.
fn with_two_seeds(
  scene: fn(TestClient, TestClient, TestClient, Text),
  turn_within: Int = 1_000,
  rest_after: Int = 1_000,
) {
  with_server(() => {
    add_build("v1", turn_within, rest_after)
    (ann, bo, cy) = (new_worker("ann"), new_worker("bo"), new_worker("cy"))
    _ = admit("x", [1, 2])
    scene(ann, bo, cy, admit("a b c d", [1, 2, 3, 4]))
  })
}

// Returns the trim's id.
fn expect_given(worker: TestClient, seed: Str) -> Text {
  given = ask_for_trim(worker, "v1")
  expect given.status() == 201 and given.text_at("seed") == seed
  given.text_at("id")
}

fn expect_no_trim(worker: TestClient) { expect ask_for_trim(worker, "v1").status() == 204 }

fn report_nothing(worker: TestClient, id: Str, effort: Int = 4) -> scenarios.Reply {
  worker.post("/builds/v1/trims/{id}", json.object().put("effort", effort).finish())
}

// Has the worker trim this seed to `b d`, and returns the candidate's id.
fn add_trim(worker: TestClient, seed: Str, branches: List<Int>) -> Text {
  receipt = report_trim(worker, "v1", expect_given(worker, seed), spelled("b d"), branches)
  expect receipt.text_at("trimmed.outcome") == "queued"
  receipt.text_at("trimmed.id")
}

fn expect_seed(id: Str, parent: Str, branches: Str, first: Str, second: Str) {
  seed = maintainer().get("/builds/v1/seeds/{id}")
  expect seed.text_at("parent") == parent and seed.json_at("branches") == branches
  expect seed.text_at("first_worker") == worker_id(first)
  expect seed.text_at("second_worker") == worker_id(second)
}

// Returns this field of each item in a list.
fn column(path: Str, field: Str) -> List<Int> {
  listed = maintainer().get(path)
  List.filled_by(listed.int_at("items.size"), i => listed.int_at("items.{i}.{field}"))
}

fn revoke(name: Str) {
  expect maintainer().delete("/workers/{worker_id(name)}").status() == 204
}

test "a trim has its seed, the branches that it keeps and a capped budget, and isn't a turn" {
  with_two_seeds((ann, bo, _, s) => {
    given = ask_for_trim(ann, "v1")
    expect given.text_at("seed") == s and given.json_at("operations") == `["a","b","c","d"]`
    expect given.json_at("keep") == "[3,4]" and given.int_at("budget") == 50
    expect given.is_time_near("expires_at", 1h)
    expect_no_trim(bo)
    expect shown("claims") == 0 and maintainer().get("/builds/v1/seeds/{s}").int_at("turns") == 0

    _ = admit("p q", [70_000, 9, 1, 256])
    capped = ask_for_trim(bo, "v1", budget: 10_001)
    expect capped.json_at("keep") == "[9,256,70000]" and capped.int_at("budget") == 10_000
  })
}

test "the longest seed is trimmed first, and is handed out again once its trim expires" {
  with_two_seeds((ann, bo, _, s) => {
    (u, v) = (admit("p q r s", [6]), admit("k l m n o", [7]))
    ids = [v, s, u].map(seed => expect_given(ann, seed))
    expect_no_trim(ann)

    wait(59m)
    expect_no_trim(bo)
    wait(61s)
    expect report_nothing(ann, ids[0]).status() == 404
    _ = expect_given(bo, v)
    expect report_nothing(ann, expect_given(ann, s)).status() == 200
    expect report_nothing(ann, ids[0]).status() == 404
  })
}

test "of two equally long seeds, the older is the one that was admitted first, not queued first" {
  with_server(() => {
    add_build("v1")
    (ann, bo) = (new_worker("ann"), new_worker("bo"))
    ids = ["a b", "c d"].map(letters => add_starter("v1", spelled(letters)))
    for i in 0..2 { _ = run_check(ann, "v1", [i]) }
    for _ in ids { _ = start_check(bo, "v1") }
    for i in reverse 0..2 { _ = finish_check(bo, "v1", ids[i], [i]) }
    for id in reverse ids { _ = expect_given(ann, id) }
  })
}

test "a retired seed isn't trimmed, and nor is any in a full build" {
  with_two_seeds(turn_within: 2, scene: (ann, _, _, s) => {
    expect_no_trim(ann)
    _ = maintainer().patch("/builds/v1", `{"turn_within":4}`)
    _ = admit("y", [3, 4, 5])
    expect status_of(s) == "retired"
    expect_no_trim(ann)
  })
}

test "only a worker is given a trim, in an open build, and loses it when it's revoked" {
  with_two_seeds((ann, bo, cy, s) => {
    expect ask_for_trim(maintainer(), "v1").status() == 403
    expect ask_for_trim(ann, "v2").status() == 404
    _ = expect_given(ann, s)
    revoke("ann")
    id = expect_given(bo, s)
    _ = maintainer().patch("/builds/v1", `{"is_open":false}`)
    expect report_nothing(bo, id).text_at("error") == "build_closed"
    expect ask_for_trim(cy, "v1").text_at("error") == "build_closed"
  })
}

test "workers that ask at once are given different seeds, and a retry gets the same one" {
  with_two_seeds((ann, bo, cy, s) => {
    u = admit("p q", [6])
    workers = [ann, bo, cy].map(worker => worker.with_header("idempotency-key", "k"))
    replies = simulate(only: [], () => tasks.map_index(3, i => ask_for_trim(workers[i], "v1")))
    given = replies.filter(reply => reply.status() != 204).map(reply => reply.text_at("seed"))
    expect given.sorted() == [s, u]
    for i, worker in workers { expect ask_for_trim(worker, "v1").body == replies[i].body }
  })
}

test "a worker may hold 100 trims in each build, until they are reported or expire" {
  set_time_limit(120s)
  with_two_seeds((ann, bo, cy, _) => {
    for branch in 10..110 {
      _ = add_starter("v1", spelled("a b"))
      for worker in [bo, cy] { _ = run_check(worker, "v1", [branch]) }
    }

    ids = List.filled_by(100, _ => ask_for_trim(ann, "v1").text_at("id"))
    refused = ask_for_trim(ann, "v1")
    expect refused.status() == 429 and refused.text_at("error") == "too_many_trims"
    bos = ask_for_trim(bo, "v1").text_at("id")
    add_build("v10")
    _ = add_seed("v10", 2, [1])
    expect ask_for_trim(ann, "v10").status() == 201

    _ = report_nothing(ann, ids[0])
    _ = report_nothing(bo, bos)
    expect List.filled_by(2, _ => ask_for_trim(ann, "v1").status()) == [201, 429]
    wait(1h)
    expect ask_for_trim(ann, "v1").status() == 201
  })
}

test "a trim is reported once, as a claim is, but its effort doesn't rest its seed" {
  with_two_seeds(rest_after: 10, scene: (ann, bo, _, s) => {
    add_build("v10")
    id = expect_given(ann, s)
    expect report_nothing(bo, id).status() == 404
    expect ann.post("/builds/v10/trims/{id}", `{"effort":1}`).status() == 404
    expect report_nothing(ann, id, effort: 51).text_at("error") == "over_budget"

    body = `{"effort":50,"failures":[{"operations":["a"],"location":"dir.c:88"}],`
      + `"finds":[{"operations":["a","z"],"branches":[1,8]}]}`
    receipt = ann.post("/builds/v1/trims/{id}", body)
    expect receipt.text_at("finds.0.outcome") == "queued" and not receipt.contains("trimmed")
    expect ann.post("/builds/v1/trims/{id}", body).status() == 404
    expect shown("effort") == 50
    expect maintainer().get("/builds/v1/failures").int_at("items.0.count") == 1
    seed = maintainer().get("/builds/v1/seeds/{s}")
    expect seed.text_at("status") == "active"
    expect seed.int_at("turns") == 0 and seed.int_at("fruitless_effort") == 0

    expect run_check(bo, "v1", [1, 8]) == "admitted"
    expect maintainer().get("/builds/v1/seeds/{receipt.text_at("finds.0.id")}").text_at("parent")
      == s
  })
}

test "a seed gets one report from each of two workers, not counting those that are revoked" {
  revoked = each("ann", "bo")
  with_two_seeds((ann, bo, cy, s) => {
    _ = report_nothing(ann, expect_given(ann, s))
    expect_no_trim(ann)
    _ = report_nothing(bo, expect_given(bo, s))
    expect_no_trim(cy)

    revoke(revoked)
    expect_no_trim(if revoked == "ann" { bo } else { ann })
    _ = report_nothing(cy, expect_given(cy, s))
    expect_no_trim(new_worker("di"))
  })
}

test "a confirmed trim takes its seed's place, and can be trimmed in turn" {
  with_two_seeds((ann, bo, _, s) => {
    expect shown("operations") == 5
    id = add_trim(ann, s, [1, 3, 4])
    expect_no_trim(bo)
    kill()
    start([])
    check = start_check(bo, "v1")
    expect check.body == json.object().put("id", id).put("operations", ["b", "d"]).finish()
    expect finish_check(bo, "v1", id, [1, 3, 4]).text_at("outcome") == "admitted"

    expect status_of(s) == "retired" and status_of(id) == "active"
    expect_seed(id, parent: s, branches: "[1,3,4]", first: "ann", second: "bo")
    expect ["seeds", "operations", "covered_branches", "claims", "effort"].map(
      field => shown(field)
    ) == [2, 3, 4, 0, 4]
    expect column("/builds/v1/branches", "seed_count") == [2, 2, 1, 1]
    expect column("/builds/v1/coverage", "covered_branches") == [2, 4]
    _ = expect_given(ann, id)
  })
}

test "a report that isn't a trim is refused whole, and one that loses a branch still counts" {
  with_two_seeds((ann, bo, cy, s) => {
    id = expect_given(ann, s)
    for letters in ["d b", "a b c d", "a z", "b b", "", "a ".repeat(257)] {
      refused = report_trim(ann, "v1", id, spelled(letters), [1, 2, 3, 4])
      expect refused.status() == 400 and refused.text_at("error") == "not_a_trim"
    }

    expect shown("effort") == 0
    expect report_trim(ann, "v1", id, spelled("b d"), [1, 2, 3]).json_at("trimmed")
      == `{"outcome":"loses_branches"}`
    expect shown("waiting_candidates") == 0
    expect_no_trim(ann)
    _ = report_nothing(bo, expect_given(bo, s))
    expect_no_trim(cy)
    revoke("ann")
    _ = expect_given(cy, s)
  })
}

test "an uncovered branch doesn't make up for a kept one, and a third run can admit a trim" {
  with_two_seeds((ann, bo, cy, s) => {
    id = add_trim(ann, s, [1, 3, 4, 9])
    expect run_check(bo, "v1", [1, 3, 9]) == "awaiting_third_run"
    expect run_check(cy, "v1", [3, 4, 9]) == "admitted"
    expect_seed(id, parent: s, branches: "[3,4,9]", first: "ann", second: "cy")
    expect column("/workers", "agreed")[..3] == [1, 0, 1]
    expect column("/workers", "outvoted")[..3] == [0, 1, 0]
    expect column("/builds/v1/coverage", "covered_branches") == [2, 4, 5]
    expect column("/builds/v1/coverage", "seeds") == [1, 2, 2]
    expect column("/builds/v1/branches", "seed_count") == [2, 2, 1, 1, 1]
  })
}

test "listing every branch doesn't confirm a trim, and a third run that doesn't agree drops it" {
  with_two_seeds((ann, bo, cy, s) => {
    _ = add_trim(ann, s, [1, 3, 4])
    expect run_check(bo, "v1", List.filled_by(20_000, i => i)) == "awaiting_third_run"
    expect run_check(cy, "v1", [1, 3]) == "nothing_new"
    expect status_of(s) == "active"
    expect_no_trim(ann)
    _ = expect_given(bo, s)
  })
}

test "a trim needs only the branches that its seed keeps by then" {
  with_two_seeds((ann, bo, _, s) => {
    id = expect_given(ann, s)
    _ = admit("y", [4, 5])
    expect report_trim(ann, "v1", id, spelled("b d"), [1, 3]).text_at("trimmed.outcome") == "queued"
    expect run_check(bo, "v1", [1, 3]) == "admitted"
    expect status_of(s) == "retired" and column("/builds/v1/branches", "branch") == [1, 2, 3, 4, 5]
  })
}

test "a trim of a seed that has been retired is nothing new, whatever it reached" {
  with_two_seeds((ann, _, _, s) => {
    id = expect_given(ann, s)
    _ = admit("y", [3, 4, 5])
    receipt = report_trim(ann, "v1", id, spelled("b d"), each<List<Int>>([1, 3], [3, 4, 9]))
    expect receipt.json_at("trimmed") == `{"outcome":"nothing_new"}` and shown("effort") == 4
  })
}

test "a revoked worker's waiting trim is dropped, and its seed is handed out again" {
  with_two_seeds((ann, bo, _, s) => {
    _ = add_trim(ann, s, [1, 3, 4])
    revoke("ann")
    expect shown("waiting_candidates") == 0
    _ = expect_given(bo, s)
  })
}

test "a waiting trim is dropped with its seed, but not while that still keeps a branch" {
  with_two_seeds((ann, bo, _, s) => {
    id = add_trim(ann, s, [1, 3, 4, 9])
    expect start_check(bo, "v1").text_at("id") == id
    _ = admit("y", [4, 5])
    expect shown("waiting_candidates") == 1
    _ = admit("z", [3, 6])
    expect status_of(s) == "retired" and shown("waiting_candidates") == 0
    expect finish_check(bo, "v1", id, [1, 3, 4, 9]).status() == 404
  })
}

test "a seed's other variations outlast its trim" {
  with_two_seeds((ann, bo, _, s) => {
    _ = add_trim(ann, s, [3, 4])
    _ = new_claim(ann, "v1")
    claimed = new_claim(ann, "v1")
    expect claimed.text_at("seed") == s
    _ = report_finds(ann, "v1", claimed.int_at("id"), [(2, [8])])
    expect run_check(bo, "v1", [3, 4]) == "admitted" and run_check(bo, "v1", [8]) == "admitted"
  })
}

// Whichever is saved first, the other either finds the seed gone or retires the trim in turn.
test "a trim and a shorter seed that are confirmed at once leave the same collection" {
  with_two_seeds((ann, bo, cy, s) => {
    ids = [add_trim(ann, s, [3, 4]), add_starter("v1", spelled("y"))]
    _ = run_check(ann, "v1", [3, 4, 5])
    workers = [bo, cy]
    for i, worker in workers { expect start_check(worker, "v1").text_at("id") == ids[i] }
    statuses = simulate(
      only: [],
      () => tasks.map_index(2, i => finish_check(workers[i], "v1", ids[i], [3, 4, 5]).status()),
    )

    expect statuses is [200 | 404, 200]
    expect shown("retired_seeds") == if statuses[0] == 200 { 2 } else { 1 }
    expect ["seeds", "operations", "covered_branches", "waiting_candidates"].map(
      field => shown(field)
    ) == [2, 2, 5, 0]
  })
}

test "a trim takes a place among its worker's 500, after its report's finds" {
  with_two_seeds((ann, bo, cy, s) => {
    (u, v) = (admit("b c d", [6]), admit("a b d", [7]))
    for count in [100, 100, 100, 100, 98] {
      _ = report_finds(ann, "v1", new_claim(ann, "v1").int_at("id"), List.filled(count, (1, [8])))
    }

    body = `{"effort":1,"trimmed":{"operations":["b"],"branches":[3,4,6,7]},`
      + `"finds":[{"operations":["z"],"branches":[9]}]}`
    expect ann.post("/builds/v1/trims/{expect_given(ann, s)}", body).text_at("trimmed.outcome")
      == "queued"

    // There's one find to replace, and the report's own find gets its place.
    expect run_check(bo, "v1", []) == "awaiting_third_run"
    receipt = ann.post("/builds/v1/trims/{expect_given(ann, u)}", body)
    expect receipt.text_at("finds.0.outcome") == "queued"
    expect receipt.json_at("trimmed") == `{"outcome":"too_many_waiting"}`
    expect shown("waiting_candidates") == 500

    replaced = start_check(bo, "v1").text_at("id")
    _ = finish_check(bo, "v1", replaced, [])
    _ = add_trim(ann, v, [7])
    expect shown("waiting_candidates") == 500
    expect maintainer().delete("/builds/v1/candidates/{replaced}").status() == 404
    _ = expect_given(cy, u)
  })
}

test "a trim that's waiting for a third run can be replaced, which frees its seed" {
  with_two_seeds((ann, bo, cy, s) => {
    _ = add_trim(ann, s, [3, 4])
    expect run_check(bo, "v1", []) == "awaiting_third_run"
    for _ in 0..5 {
      expect_no_trim(cy)
      _ = report_finds(ann, "v1", new_claim(ann, "v1").int_at("id"), List.filled(100, (1, [8])))
    }

    expect shown("waiting_candidates") == 500
    _ = expect_given(cy, s)
  })
}

// Ann has trimmed most of them, and some are out.
test "a trim is of the longest and then oldest seed that the worker may trim" (seed: u64) {
  var state = new_state(), rng = random.new(seed), free = List<(Size, Text, List<Text>)>()
  now = Moment.epoch()
  for n in 0..40 {
    (id, length) = ("{rng.below(100)}-{n}", [1, 2, 3, 3, 256][rng.below(5)])
    trimmers = spelled(["ann", "ann", "ann", "ann bo", "bo", ""][rng.below(6)])
    admit_seed(edit state, id, length, [u32(n)])
    _ = state.rotation.update(("v1", id), standing => standing.trimmed_by = copy trimmers)
    if rng.below(3) == 0 {
      state.trims.insert(("v1", id), OpenTrim { id, worker: "di", budget: 1, expires_at: now + 1h })
    } else if length >= 2 and trimmers.size < 2 {
      free.push((length, id, trimmers))
    }

    for worker in spelled("ann bo cy") {
      expected = free.filter(it => not it.2.has(worker)).min_by(it => -it.0).map(it => copy it.1)
      expect next_seed(state, "v1", worker, now) == expected
    }
  }
}
