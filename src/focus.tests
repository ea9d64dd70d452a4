// Scenes in which a maintainer focuses a build on some branches.
import json
import server/scenarios { TestClient, kill, start }
import ./scenes {
  admit, ask_for_trim, maintainer, new_claim, new_worker, report_trim, run_check, set_focus, shown,
  spelled, status_of, with_server,
}

with scenarios

// Plays a scene with a worker, and seeds `a` to `d`. Each reaches branch 1 and one of 2 to 5, and
// has had one claim.
fn with_four_seeds(scene: fn(TestClient)) {
  with_server(() => {
    expect maintainer().post("/builds", `{"name":"v1"}`).status() == 201
    for i, letter in ["a", "b", "c", "d"] { _ = admit(letter, [1, 2 + i]) }
    ann = new_worker("ann")
    expect_shares(ann, ["a", "b", "c", "d"], 1)
    scene(ann)
  })
}

// Makes this many claims, and returns the operations of each one's seed.
fn next_claims(worker: TestClient, count: Size) -> List<Text> {
  List.filled_by(count, _ => {
    json.decode<List<Text>>(new_claim(worker, "v1").json_at("operations")).join(" ")
  })
}

// The next claims go to these seeds alone, and each gets this many.
fn expect_shares(worker: TestClient, seeds: List<Text>, share: Size) {
  given = next_claims(worker, seeds.size * share)
  expect seeds.map(seed => given.count(other => other == seed)) == List.filled(seeds.size, share)
}

fn focus_on(branches: List<Int>, focused_seeds: Int) {
  expect set_focus("v1", branches).int_at("focused_seeds") == focused_seeds
}

fn shown_focus() -> Text { maintainer().get("/builds/v1").json_at("focus") }

test "the focused seeds share the claims, even after other changes and a restart" {
  with_four_seeds(ann => {
    expect shown_focus() == "[]" and shown("focused_seeds") == 0
    expect set_focus("v1", [4, 3, 4]).json_at("focus") == "[3,4]"
    expect shown_focus() == "[3,4]" and shown("focused_seeds") == 2
    expect_shares(ann, ["b", "c"], 10)

    expect maintainer().patch("/builds/v1", `{"max_budget":7}`).status() == 200
    kill()
    start([])
    expect maintainer().get("/builds").json_at("items.0.focus") == "[3,4]"
    expect_shares(ann, ["b", "c"], 10)
  })
}

test "a focus that no seed reaches changes nothing until one does" {
  with_four_seeds(ann => {
    focus_on([9], focused_seeds: 0)
    expect_shares(ann, ["a", "b", "c", "d"], 5)
    _ = admit("e", [1, 9])
    expect shown("focused_seeds") == 1
    expect_shares(ann, ["e"], 10)
  })
}

test "a new seed outside the focus gets its first claim" {
  with_four_seeds(ann => {
    focus_on([3], focused_seeds: 1)
    _ = admit("e", [6])
    expect_shares(ann, ["e"], 1)
    expect_shares(ann, ["b"], 10)
  })
}

test "while the focused seed rests, the others have the claims" {
  with_four_seeds(ann => {
    expect maintainer().patch("/builds/v1", `{"rest_after":10,"focus":[3]}`).status() == 200
    claimed = new_claim(ann, "v1")
    expect claimed.json_at("operations") == `["b"]`
    report = `{"effort":10,"finds":[{"operations":["b","x"],"branches":[1,7]}]}`
    expect ann.post("/builds/v1/claims/{claimed.int_at("id")}", report).status() == 200
    expect status_of(claimed.text_at("seed")) == "resting" and shown("focused_seeds") == 1
    expect_shares(ann, ["a", "c", "d"], 3)

    expect run_check(new_worker("bo"), "v1", [1, 7]) == "admitted"
    expect status_of(claimed.text_at("seed")) == "active"
    expect_shares(ann, ["b x"], 1)
    expect_shares(ann, ["b"], 10)
  })
}

test "focused seeds are favored by the rarest of all their branches" {
  with_four_seeds(ann => {
    _ = admit("x", [7])
    _ = admit("y z", [7, 8])
    expect_shares(ann, ["x", "y z"], 1)
    focus_on([7], focused_seeds: 2)
    given = next_claims(ann, 30)
    expect given.count(seed => seed == "y z") == 20 and given.count(seed => seed == "x") == 10
  })
}

test "a trim is focused by its own branches, and not by its seed's" {
  with_four_seeds(ann => {
    _ = admit("p q r", [2, 8])
    expect_shares(ann, ["p q r"], 1)
    focus_on([2], focused_seeds: 2)
    _ = report_trim(ann, "v1", ask_for_trim(ann, "v1").text_at("id"), spelled("q"), [8])
    expect run_check(new_worker("bo"), "v1", [8]) == "admitted"
    expect shown("focused_seeds") == 1
    expect_shares(ann, ["q"], 1)
    expect_shares(ann, ["a"], 10)
  })
}

test "a change of focus applies from the next claim, and nothing is made up for afterwards" {
  with_four_seeds(ann => {
    focus_on([3], focused_seeds: 1)
    expect_shares(ann, ["b"], 100)
    focus_on([5], focused_seeds: 1)
    expect_shares(ann, ["d"], 10)
    focus_on([], focused_seeds: 0)
    expect_shares(ann, ["a", "b", "c", "d"], 10)
  })
}

test "a focus is one build's, is set only by a maintainer, and has up to 1,000 branches" {
  with_four_seeds(ann => {
    second = maintainer().post("/builds", `{"name":"v2","focus":[3]}`)
    expect second.json_at("focus") == "[3]" and second.int_at("focused_seeds") == 0
    expect ann.patch("/builds/v1", `{"focus":[3]}`).status() == 403
    most = List.filled_by(1_000, i => 4_294_967_295 - i)
    for refused in [[-1], [4_294_967_296], most + [3]] {
      expect set_focus("v1", refused).status() == 400
      body = json.object().put("name", "v3").put("focus", refused).finish()
      expect maintainer().post("/builds", body).status() == 400
    }

    expect set_focus("v2", most + most).json_at("focus") == json.encode(most.sorted())
    expect maintainer().patch("/builds/v1", `{"focus":[3],"turn_within":9}`).status() == 409
    expect shown_focus() == "[]"
    expect_shares(ann, ["a", "b", "c", "d"], 5)
  })
}
