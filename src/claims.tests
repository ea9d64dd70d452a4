import tasks
import server/scenarios { wait }
import ./scenes {
  add_build, add_seed, covered_branches, maintainer, new_claim, new_worker, report_finds, run_check,
  start_check, with_server,
}

with scenarios

test "a claim gets a seed, and the budget that it asks for up to the build's limit" {
  with_server(() => {
    add_build("v1")
    ann = new_worker("ann")
    expect new_claim(ann, "v1").status() == 204
    seed = add_seed("v1", 2, [1])
    expect new_claim(maintainer(), "v1").status() == 403

    claimed = new_claim(ann, "v1", budget: 40)
    expect claimed.text_at("seed") == seed and claimed.json_at("operations") == `["sync","sync"]`
    expect claimed.int_at("id") == 1 and claimed.int_at("budget") == 40
    expect claimed.is_time_near("expires_at", 24h)
    expect new_claim(ann, "v1", budget: 10_001).int_at("budget") == 10_000
    expect report_finds(ann, "v1", 1, [], effort: 41).text_at("error") == "over_budget"
    expect report_finds(ann, "v1", 1, [], effort: 40).status() == 200
    _ = maintainer().patch("/builds/v1", `{"max_budget":30}`)
    expect new_claim(ann, "v1", budget: 40).int_at("budget") == 30

    _ = maintainer().patch("/builds/v1", `{"is_open":false}`)
    expect new_claim(ann, "v1").status() == 409 and report_finds(ann, "v1", 2, []).status() == 409
  })
}

test "a find with a new branch becomes a seed only when another worker confirms it" {
  with_server(() => {
    add_build("v1")
    (ann, parent) = (new_worker("ann"), add_seed("v1", 1, [1]))
    receipt = report_finds(ann, "v1", new_claim(ann, "v1").int_at("id"), [(2, [1]), (2, [2, 1])])
    expect receipt.text_at("finds.0.outcome") == "nothing_new"
    expect receipt.text_at("finds.1.outcome") == "queued"
    expect covered_branches("v1") == 1 and start_check(ann, "v1").status() == 204

    expect run_check(new_worker("bo"), "v1", [1, 2]) == "admitted"
    seed = maintainer().get("/builds/v1/seeds/{receipt.text_at("finds.1.id")}")
    expect seed.text_at("parent") == parent and seed.json_at("branches") == "[1,2]"
  })
}

test "a claim is reported once, in its own build, by its own worker, within a day" {
  with_server(() => {
    for name in ["v1", "v2"] { add_build(name) }
    (ann, _) = (new_worker("ann"), add_seed("v1", 1, [1]))
    (id, late) = (new_claim(ann, "v1").int_at("id"), new_claim(ann, "v1").int_at("id"))
    expect report_finds(new_worker("bo"), "v1", id, []).status() == 404
    expect report_finds(ann, "v2", id, []).status() == 404
    statuses =
      simulate(only: [], () => tasks.map_index(2, _ => report_finds(ann, "v1", id, []).status()))
    expect statuses.sorted() == [200, 404]

    wait(24h)
    expect report_finds(ann, "v1", late, []).status() == 404
  })
}

test "a worker's unreported claims are limited until they expire, and nobody else's are touched" {
  set_time_limit(120s)
  with_server(() => {
    add_build("v1")
    (bo, ann, _) = (new_worker("bo"), new_worker("ann"), add_seed("v1", 1, [1]))
    for _ in 0..1_000 { expect new_claim(ann, "v1").status() == 201 }
    expect new_claim(ann, "v1").status() == 429

    wait(23h)
    id = new_claim(bo, "v1").int_at("id")
    wait(1h)
    expect new_claim(ann, "v1").status() == 201
    expect report_finds(bo, "v1", id, []).status() == 200
  })
}

test "a worker is told when too many of its finds are waiting" {
  with_server(() => {
    add_build("v1")
    (ann, bo, _) = (new_worker("ann"), new_worker("bo"), add_seed("v1", 1, [1]))
    finds = List<(Size, List<Int>)>.filled(100, (1, [2]))
    for expected in ["queued", "queued", "queued", "queued", "queued", "too_many_waiting"] {
      receipt = report_finds(ann, "v1", new_claim(ann, "v1").int_at("id"), finds)
      expect receipt.text_at("finds.0.outcome") == expected
      expect receipt.text_at("finds.99.outcome") == expected
    }

    receipt = report_finds(bo, "v1", new_claim(bo, "v1").int_at("id"), finds)
    expect receipt.text_at("finds.0.outcome") == "queued"
  })
}

test "a seed rests after fruitless effort, and wakes when a variation of it is admitted" {
  with_server(() => {
    add_build("v1", rest_after: 200)
    (ann, seed) = (new_worker("ann"), add_seed("v1", 1, [1]))
    path = "/builds/v1/seeds/{seed}"
    _ = report_finds(ann, "v1", new_claim(ann, "v1").int_at("id"), [])
    expect maintainer().get(path).text_at("status") == "active"
    _ = report_finds(ann, "v1", new_claim(ann, "v1").int_at("id"), [(2, [1, 2])])
    expect maintainer().get(path).text_at("status") == "resting"

    expect run_check(new_worker("bo"), "v1", [1, 2]) == "admitted"
    woken = maintainer().get(path)
    expect woken.text_at("status") == "active" and woken.int_at("fruitless_effort") == 0
    expect woken.int_at("turns") == 2 and maintainer().get("/builds/v1").int_at("effort") == 200
  })
}

test "a report with too many branches in all is refused, and can be sent again with fewer" {
  with_server(() => {
    add_build("v1")
    (ann, _) = (new_worker("ann"), add_seed("v1", 1, [1]))
    id = new_claim(ann, "v1").int_at("id")
    most = List<(Size, List<Int>)>.filled(10, (1, List.filled(20_000, 2)))
    expect report_finds(ann, "v1", id, most + [(1, [2])]).status() == 400
    expect report_finds(ann, "v1", id, most).status() == 200
  })
}
