// Runs the server beside a plain model that's written from the spec, and shares no code with it.
import json
import server/scenarios { TestClient, power_loss, start }
import ./scenes {
  add_build, add_starter, finish_check, maintainer, new_claim, new_worker, report_finds,
  start_check, with_server,
}

const turn_within = 5

// With five branches there are at most five seeds, so a build is never too full to admit one.
type Branch = Int where 0 <= it <= 4
type Length = Int where 1 <= it <= 3
type Which = Int where 0 <= it <= 1
type Someone = Int where 0 <= it <= 2

// A sequence, and what every run of it reaches. A run may also reach one flaky branch.
data Sample { length: Length, always: List<Branch> }

type Action =
  | add_starter(Which, Sample)
  | vary(Which, Someone, Sample, Branch?)
  | check(Which, Someone, Branch?)
  | settle(Which)
  | crash

type Actions = List<Action> where it.size <= 24

data Waiting { sample: Sample, runs: List<(Int, Set<Int>)> }
data ModelSeed { id: Text, length: Int, branches: Set<Int>, waited: Int = 0 }
data ModelBuild { name: Text, waiting: Map<Text, Waiting> = Map(), seeds: List<ModelSeed> = [] }

fn Sample.run(self, flaky: Branch?) -> Set<Int> {
  var reached = Set<Int>()
  for branch in @always { reached.add(branch) }
  if flaky is some(branch) { reached.add(branch) }
  reached
}

fn ModelBuild.covered(self) -> Set<Int> { Set.of(@seeds.flat_map(seed => seed.branches.keys())) }

fn ModelBuild.is_retired(self, i: Int) -> Bool {
  seed = @seeds[i]
  seed.branches.all(branch => {
    @seeds.any(other => other.length < seed.length and other.branches.has(branch))
      or @seeds[..i].any(older => older.length == seed.length and older.branches.has(branch))
  })
}

fn ModelBuild.vary(edit self, workers: [TestClient], who: Int, sample: Sample, flaky: Branch?) {
  claimed = new_claim(workers[who], @name)
  expect claimed.status() == if @seeds.is_empty() { 204 } else { 201 }
  if @seeds.is_empty() { return }

  for i in 0..@seeds.size {
    is_given = @seeds[i].id == claimed.text_at("seed")
    @seeds[i].waited = if is_given { 0 } else { @seeds[i].waited + 1 }
    expect if @is_retired(i) { not is_given } else { @seeds[i].waited < turn_within }
  }

  reached = sample.run(flaky)
  receipt =
    report_finds(workers[who], @name, claimed.int_at("id"), [(sample.length, reached.keys())])
  is_new = not @covered().has_all(reached)
  expect receipt.text_at("finds.0.outcome") == if is_new { "queued" } else { "nothing_new" }
  if is_new {
    @waiting[receipt.text_at("finds.0.id")] = Waiting { sample, runs: [(who, reached)] }
  }
}

fn ModelBuild.check(edit self, workers: [TestClient], who: Int, flaky: Branch?) {
  given = start_check(workers[who], @name)
  if given.status() == 204 {
    // Nothing is left that this worker could usefully run.
    expect @covered().size == 5
      or @waiting.all(
        (_, left) => left.runs.any(((by, reached)) => by == who or @covered().has_all(reached))
      )
    return
  }

  id = given.text_at("id")
  var candidate = @waiting.swap_remove(id) else panic("{id} isn't waiting in this build")
  expect candidate.runs.all(((by, _)) => by != who)
  reached = candidate.sample.run(flaky)
  candidate.runs.push((who, reached))
  agreed = reached.intersection(candidate.runs[0].1)

  outcome = finish_check(workers[who], @name, id, reached.keys()).text_at("outcome")
  if @covered().has_all(agreed) {
    expect outcome == "nothing_new"
  } else if candidate.runs.size == 1 {
    expect outcome == "awaiting_second_run"
    @waiting[id] = candidate
  } else {
    expect outcome == "admitted"
    @seeds.push(ModelSeed { id, length: candidate.sample.length, branches: agreed })
  }
}

fn ModelBuild.expect_same(self) {
  branches = json.parse(maintainer().get("/builds/{@name}/branches").body).at("items").items()
  expect Set.of(branches.map(item => item.at("branch").int())) == @covered()

  listed = maintainer().get("/builds/{@name}/seeds")
  var still_covered = Set<Int>(), count = 0
  for i, seed in @seeds {
    if @is_retired(i) { continue }
    expect listed.contains(`"id":"` + seed.id)
    still_covered.add_all(seed.branches)
    count += 1
  }

  expect listed.int_at("items.size") == count and still_covered == @covered()
}

test "the server agrees with a plain model of two builds" (actions: Actions) with scenarios {
  set_time_limit(120s)
  with_server(() => {
    workers = ["ann", "bo", "cy"].map(name => new_worker(name))
    var builds = [ModelBuild { name: "v1" }, ModelBuild { name: "v10" }]

    // Each build starts with a long seed, so that there's something to vary and to retire.
    first = Sample { length: 3, always: [0] }
    set_up: List<Action> = [:add_starter(0, first), :add_starter(1, first), :settle(0), :settle(1)]
    for build in builds { add_build(build.name, turn_within, rest_after: 200) }
    for action in set_up + actions {
      match action {
        :add_starter(which, sample) => {
          id = add_starter(builds[which].name, List.filled(sample.length, "sync"))
          builds[which].waiting[id] = Waiting { sample, runs: [] }
        }
        :vary(which, who, sample, flaky) => builds[which].vary(workers, who, sample, flaky)
        :check(which, who, flaky) => builds[which].check(workers, who, flaky)
        :settle(which) => for who in 0..3 { builds[which].check(workers, who, none) }
        :crash => {
          power_loss()
          start([])
        }
      }
    }

    for build in builds { build.expect_same() }
  })
}
