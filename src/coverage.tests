import json { Json }
import random
import server/scenarios { wait }
import ./scenes {
  add_build, add_seed, add_starter, finish_check, maintainer, new_claim, new_worker, report_finds,
  run_check, start_check, with_server,
}

with scenarios

test "a retired seed leaves the collection, but can still be looked up" {
  with_server(() => {
    for name in ["v1", "v2"] { add_build(name) }
    long = add_seed("v1", 3, [1, 2])
    _ = add_seed("v2", 1, [1, 2, 3])
    expect maintainer().get("/builds/v1/seeds/{long}").text_at("status") == "active"

    short = add_seed("v1", 2, [1, 2, 3])
    listed = maintainer().get("/builds/v1/seeds")
    expect listed.int_at("items.size") == 1 and listed.text_at("items.0.id") == short
    expect listed.int_at("items.0.branch_count") == 3
    expect maintainer().get("/builds/v1/seeds/{long}").text_at("status") == "retired"
    build = maintainer().get("/builds/v1")
    expect build.int_at("seeds") == 1 and build.int_at("retired_seeds") == 1
  })
}

test "coverage over time has a point for each admission in that build" {
  with_server(() => {
    for name in ["v1", "v2"] { add_build(name) }
    (ann, _) = (new_worker("ann"), add_seed("v1", 3, [1, 2]))
    _ = add_seed("v2", 1, [7])
    _ = report_finds(ann, "v1", new_claim(ann, "v1").int_at("id"), [], effort: 60)
    wait(2h)
    short = add_seed("v1", 2, [1, 2, 3, 4, 5])

    points = maintainer().get("/builds/v1/coverage")
    expect points.int_at("items.size") == 2 and points.is_time_near("items.1.at", 0s)
    expect points.int_at("items.0.covered_branches") == 2 and points.int_at("items.0.effort") == 0
    expect points.int_at("items.1.covered_branches") == 5 and points.int_at("items.1.effort") == 60
    expect points.int_at("items.1.seeds") == 1 and points.int_at("items.1.claims") == 1
    expect points.text_at("items.1.seed") == short
  })
}

data Listed is Json { id: Text }
data Page is Json { items: List<Listed>, next: Text? }

// A copy of the collection, as far as it has been read.
data Pages { ids: List<Text> = [], next: Text? = "" }

fn Pages.read_page(edit self, limit: Int) {
  from = copy @next else return
  page = json.decode<Page>(maintainer().get("/builds/v1/seeds?limit={limit}&from={from}").body)
  @ids += page.items.map(seed => copy seed.id)
  @next = page.next
}

fn Pages.read_rest(edit self, limit: Int) {
  while @next is not none { @read_page(limit) }
}

test "a copy has a seed that was queued early, and retired another while the pages were read" {
  with_server(() => {
    add_build("v1")
    (ann, bo, cy) = (new_worker("ann"), new_worker("bo"), new_worker("cy"))
    short = add_starter("v1", ["short"])
    _ = start_check(cy, "v1")
    var seeds = List<Text>(), copied = Pages {}
    for n in 0..=100 {
      seeds.push(add_starter("v1", ["{n}", "x"]))
      for worker in [ann, bo] { _ = run_check(worker, "v1", [n]) }
    }

    copied.read_page(100)
    _ = finish_check(cy, "v1", short, [100, 500])
    expect run_check(ann, "v1", [100, 500]) == "admitted"
    copied.read_rest(100)
    expect copied.ids == seeds[..100] + [short]
  })
}

fn branches_of(seeds: [Text]) -> Set<Int> {
  Set.of(seeds.flat_map(id => {
    json.decode<List<Int>>(maintainer().get("/builds/v1/seeds/{id}").json_at("branches"))
  }))
}

fn collection() -> List<Text> {
  var whole = Pages {}
  whole.read_page(1_000)
  whole.ids
}

// Sequences are confirmed in any order, before the pages or between them, and claims are made too.
test "a copy has each seed that's there at its last page, once, and all that was covered at first" (
  seed: u64,
) {
  set_time_limit(120s)
  with_server(() => {
    add_build("v1")
    (ann, bo) = (new_worker("ann"), new_worker("bo"))
    var rng = random.new(seed), held = List<(Text, List<Int>)>(), copied = Pages {}
    for n in 0..10 {
      branches: List<Int> = [n, rng.below(10), rng.below(10)]
      id = add_starter("v1", List.filled(1 + rng.below(3), "x"))
      _ = (run_check(ann, "v1", branches), start_check(bo, "v1"))
      held.push((id, branches))
    }

    rng.shuffle(edit held)
    for (id, branches) in held[..4] { _ = finish_check(bo, "v1", id, branches) }
    covered = branches_of(collection())
    for (id, branches) in held[4..] {
      if rng.below(3) > 0 { copied.read_page(1) }
      if copied.next is none { break }
      _ = (finish_check(bo, "v1", id, branches), new_claim(ann, "v1"))
    }

    copied.read_rest(1 + rng.below(3))
    expect Set.of(copied.ids).size == copied.ids.size
    expect Set.of(copied.ids).has_all(Set.of(collection()))
    expect branches_of(copied.ids).has_all(covered)
  })
}
