// Other writers wait for each of a worker's requests, so none may take longer as work piles up.
// These tests count the server's steps, which a busy machine doesn't change.
import json
import runtime
import server/scenarios { Reply, TestClient }
import ./scenes {
  add_build, add_seed, add_starter, ask_for_trim, finish_check, maintainer, new_claim, new_worker,
  run_check, start_check, with_server,
}

with scenarios

// What piles up. The runs and the trims are Ann's.
type Pile = first_runs | second_runs | unclaimed_seeds | reported_trims

fn add_pile(pile: Pile, build: Str, count: Size, ann: TestClient, bo: TestClient) {
  batch: List<List<Text>> = List.filled_by(count, n => ["{n}", "a", "b"])
  body = json.object().put("sequences", batch).finish()
  expect maintainer().post("/builds/{build}/candidates", body).status() == 202
  for n in 0..count {
    _ = run_check(if pile is :first_runs { ann } else { bo }, build, [n])
  }

  if pile is :first_runs { return }

  for n in 0..count {
    _ = run_check(ann, build, if pile is :second_runs { [] } else { [n] })
  }

  if pile is not :reported_trims { return }

  for _ in 0..count {
    id = ask_for_trim(ann, build).text_at("id")
    expect ann.post("/builds/{build}/trims/{id}", `{"effort":1}`).status() == 200
  }
}

fn steps_so_far() -> Int {
  runtime.read(:test_steps) else panic("a test counts its steps")
}

fn steps_to_get(status: Int, send: fn() -> Reply) -> Int {
  began = steps_so_far()
  expect send().status() == status
  steps_so_far() - began
}

// Piles up 50 things in one build and 500 in another, and then compares the steps of some requests.
fn expect_same_pace(pile: Pile, measure: fn(Str, TestClient, TestClient) -> List<Int>) {
  with_server(() => {
    (ann, bo) = (new_worker("ann"), new_worker("bo"))
    for (build, count) in [("few", 50), ("many", 500)] {
      add_build(build)
      _ = add_seed(build, 2, [1_000])
      add_pile(pile, build, count, ann, bo)
    }

    (few, many) = (measure("few", ann, bo), measure("many", ann, bo))
    for i, steps in many { expect steps < few[i] * 3 / 2 }
  })
}

// She asks for each while there's one behind the pile, and while there's none.
test "asking for a check or a trim takes about as many steps, however many the worker has done" {
  set_time_limit(120s)
  pile = each(Pile.first_runs, :second_runs, :reported_trims)
  expect_same_pace(pile, (build, ann, _) => {
    _ = add_starter(build, ["sync"])
    [201, 204].map(status => steps_to_get(status, () => start_check(ann, build)))
      + [201, 204].map(status => steps_to_get(status, () => ask_for_trim(ann, build)))
  })
}

test "an admission and a claim take about as many steps, however many seeds have had no turn" {
  set_time_limit(120s)
  expect_same_pace(:unclaimed_seeds, (build, ann, bo) => {
    [1_001, 1_002, 1_003].flat_map(branch => {
      id = add_starter(build, ["sync"])
      _ = (run_check(ann, build, [branch]), start_check(bo, build))
      [steps_to_get(200, () => finish_check(bo, build, id, [branch]))]
        + [steps_to_get(201, () => new_claim(ann, build))]
    })
  })
}
