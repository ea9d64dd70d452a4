import random
import tasks
import server/scenarios { wait }
import ./scenes {
  add_build, add_seed, add_starter, covered_branches, finish_check, maintainer, new_claim,
  new_worker, report_finds, run_check, start_check, with_server, worker_id,
}

with scenarios

test "a worker is never given a candidate that it has already run" {
  with_server(() => {
    add_build("v1")
    (ann, bo) = (new_worker("ann"), new_worker("bo"))
    id = add_starter("v1", ["sync"])
    expect start_check(maintainer(), "v1").status() == 403
    expect start_check(ann, "v1").json_at("operations") == `["sync"]`
    expect finish_check(ann, "v1", id, [1]).text_at("outcome") == "awaiting_second_run"

    expect start_check(ann, "v1").status() == 204
    expect finish_check(ann, "v1", id, [1]).status() == 404
    second = start_check(bo, "v1")
    expect second.text_at("id") == id and not second.contains("branches")
  })
}

test "a check passes to another worker after ten minutes" {
  with_server(() => {
    add_build("v1")
    (ann, bo) = (new_worker("ann"), new_worker("bo"))
    id = add_starter("v1", ["sync"])
    expect start_check(ann, "v1").status() == 201
    wait(9m)
    expect start_check(bo, "v1").status() == 204
    expect finish_check(bo, "v1", id, [1]).status() == 404

    wait(61s)
    expect start_check(bo, "v1").text_at("id") == id
    expect finish_check(ann, "v1", id, [1]).status() == 404

    // A late result still counts, as long as nobody else has been given the check.
    wait(1h)
    expect finish_check(bo, "v1", id, [1]).status() == 200
  })
}

test "workers that ask at once are given different checks" {
  with_server(() => {
    add_build("v1")
    workers = ["ann", "bo", "cy"].map(name => new_worker(name))
    ids = ["sync", "fsync"].map(operation => add_starter("v1", [operation]))
    replies = simulate(only: [], () => tasks.map_index(3, i => start_check(workers[i], "v1")))
    given = replies.filter(reply => reply.status() == 201).map(reply => reply.text_at("id"))
    expect given.sorted() == ids.sorted()
  })
}

test "a seed is admitted by the second run, with only the branches that both reached" {
  with_server(() => {
    add_build("v1")
    id = add_starter("v1", ["sync"])
    _ = run_check(new_worker("ann"), "v1", [3, 1, 2, 3])
    expect covered_branches("v1") == 0
    expect maintainer().get("/builds/v1/seeds").int_at("items.size") == 0

    expect run_check(new_worker("bo"), "v1", [4, 3, 2, 2]) == "admitted"
    expect maintainer().get("/builds/v1/seeds/{id}").json_at("branches") == "[2,3]"
    expect maintainer().get("/builds/v1/branches").json_at("items")
      == `[{"branch":2,"seed_count":1},{"branch":3,"seed_count":1}]`
    expect maintainer().get("/builds/v1").int_at("waiting_candidates") == 0
  })
}

test "a seed names the two workers that ran it, and not one that only held its check" {
  with_server(() => {
    add_build("v1")
    (ann, bo, cy) = (new_worker("ann"), new_worker("bo"), new_worker("cy"))
    starter = add_starter("v1", ["sync"])
    _ = run_check(ann, "v1", [1])
    _ = start_check(bo, "v1")
    wait(11m)
    _ = run_check(cy, "v1", [1])
    receipt = report_finds(bo, "v1", new_claim(bo, "v1").int_at("id"), [(2, [2])])
    _ = run_check(ann, "v1", [2])

    // A bad worker has to be traced after it's been revoked too.
    _ = maintainer().delete("/workers/{worker_id("ann")}")
    listed = maintainer().get("/builds/v1/seeds")
    found = receipt.text_at("finds.0.id")
    for i, (id, first, second) in [(starter, "ann", "cy"), (found, "bo", "ann")] {
      shown = maintainer().get("/builds/v1/seeds/{id}")
      expect shown.text_at("first_worker") == worker_id(first)
      expect shown.text_at("second_worker") == worker_id(second)
      expect listed.text_at("items.{i}.first_worker") == worker_id(first)
      expect listed.text_at("items.{i}.second_worker") == worker_id(second)
    }
  })
}

test "a candidate is dropped unless two of its three runs reach the same new branch" {
  with_server(() => {
    add_build("v1")
    _ = (add_seed("v1", 1, [1]), add_starter("v1", ["fsync"]))
    expect run_check(new_worker("ann"), "v1", [1, 2]) == "awaiting_second_run"
    expect run_check(new_worker("bo"), "v1", [1, 3]) == "awaiting_third_run"
    expect run_check(new_worker("cy"), "v1", [1, 4]) == "nothing_new"
    expect covered_branches("v1") == 1 and start_check(new_worker("di"), "v1").status() == 204
  })
}

test "two runs agree only if they share at least half of each one's distinct branches" {
  (first, second, agree) =
    each((3, 6, true), (3, 7, false), (6, 3, true), (7, 3, false), (3, 10_000, false))

  with_server(() => {
    add_build("v1")
    _ = add_starter("v1", ["sync"])
    for name in ["ann", "bo"] {
      branches = List.filled_by(if name == "ann" { first } else { second }, i => i)
      _ = run_check(new_worker(name), "v1", branches + branches[..2])
    }

    expect covered_branches("v1") == if agree { 3 } else { 0 }
  })
}

test "of two candidates that are confirmed at once for the same branch, one is admitted" {
  with_server(() => {
    add_build("v1")
    (ann, others) = (new_worker("ann"), [new_worker("bo"), new_worker("cy")])
    for _ in 0..2 {
      _ = add_starter("v1", ["sync"])
      _ = run_check(ann, "v1", [1])
    }

    ids = others.map(worker => start_check(worker, "v1").text_at("id"))
    outcomes = simulate(only: [], () => {
      tasks.map_index(2, i => finish_check(others[i], "v1", ids[i], [1]).text_at("outcome"))
    })

    expect outcomes.sorted() == ["admitted", "nothing_new"]
  })
}

test "a branch that one build covers is still new in another" {
  with_server(() => {
    for name in ["v1", "v10"] { add_build(name) }
    id = add_seed("v10", 1, [1, 2])
    expect covered_branches("v1") == 0
    expect maintainer().get("/builds/v1/seeds/{id}").status() == 404
    _ = add_seed("v1", 1, [1])
    expect covered_branches("v1") == 1 and covered_branches("v10") == 2

    // Nor can a check be answered with another build's branches.
    ann = new_worker("ann")
    candidate = add_starter("v1", ["sync"])
    _ = start_check(ann, "v1")
    expect finish_check(ann, "v10", candidate, [9]).status() == 404
  })
}

test "candidates wait while a build is full, until its turn_within is raised" {
  with_server(() => {
    add_build("v1", turn_within: 1)
    (ann, bo) = (new_worker("ann"), new_worker("bo"))
    for branch in [1, 2] {
      _ = add_starter("v1", ["sync"])
      _ = run_check(ann, "v1", [branch])
    }

    (first, second) = (start_check(bo, "v1").text_at("id"), start_check(bo, "v1").text_at("id"))
    expect finish_check(bo, "v1", first, [1, 2]).text_at("outcome") == "admitted"
    expect finish_check(bo, "v1", second, [1, 2]).text_at("error") == "build_full"
    wait(1h)
    expect start_check(bo, "v1").status() == 204
    expect maintainer().get("/builds/v1").json_at("is_full") == "true"

    _ = maintainer().patch("/builds/v1", `{"turn_within":2}`)
    expect run_check(bo, "v1", [1, 2]) == "admitted"
  })
}

test "finds that another has overtaken are dropped, ten at a time, without a second run" {
  with_server(() => {
    add_build("v1")
    (ann, bo, _) = (new_worker("ann"), new_worker("bo"), add_seed("v1", 1, [1]))
    finds = List<(Size, List<Int>)>.filled(14, (1, [2])) + [(5, [2, 3])]
    _ = report_finds(ann, "v1", new_claim(ann, "v1").int_at("id"), finds)
    expect run_check(bo, "v1", [2]) == "admitted"
    expect run_check(bo, "v1", [2]) == "nothing_new"
    expect start_check(bo, "v1").int_at("operations.size") == 5
    expect maintainer().get("/builds/v1").int_at("waiting_candidates") == 1
  })
}

// Ann has run most of them, and many became ready at the same moment, or long after the last.
test "a check is of the longest-waiting candidate that the worker may run" (seed: u64) {
  var state = State(), rng = random.new(seed), at = Moment.epoch()
  workers: List<Text> = ["ann", "bo", "cy"]
  for n in 0..60 {
    at += [0ms, 0ms, 1ms, 2ms, 1h][rng.below(5)]
    runners = ["ann", "ann", "ann bo", "bo ann", "cy ann", "bo"][rng.below(6)]
    runs = runners.words().map(worker => Run(worker, []))
    (build, id) = (if rng.below(5) == 0 { "v10" } else { "v1" }, "{rng.below(100)}-{n}")
    state.candidates.insert((build, id), Candidate {
      operations: ["sync"],
      first_run: runs[0],
      second_run: runs.get(1),
      ready_at: at,
    })

    if rng.below(4) == 0 { state.add_unjudged(build, id, Run("di", [])) }
  }

  for now in state.candidates.all().values().map(candidate => candidate.ready_at) {
    for worker in workers {
      allowed = state.candidates.all().under("v1").to_list().filter(((key, candidate)) => {
        candidate.ready_at <= now
          and not candidate.was_run_by(worker)
          and not state.unjudged.has(key)
      })

      expected = allowed.min_by(((key, candidate)) => (candidate.ready_at, key.1[..]))
      expect next_candidate(state, "v1", worker, now) == expected.map(((key, _)) => copy key.1)
    }
  }
}
