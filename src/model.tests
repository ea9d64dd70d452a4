// Runs the server beside a plain model that's written from SPEC.md and NOTES.md, and shares no code
// with it. After each action, all that a maintainer can see of both builds has to match.
import json { Json }
import server/scenarios { Reply, TestClient, move_clock, power_loss, start }
import ./scenes {
  add_build, maintainer, new_claim, new_worker, start_check, with_server, worker_id,
}

with scenarios

type Branch = Int where 0 <= it <= 5
type Length = Int where 1 <= it <= 3
type Which = Int where 0 <= it <= 1
type Someone = Int where 0 <= it <= 3
type Age = Int where 0 <= it <= 2  // 0 is the latest
type Location = inode | journal

// No sum of these falls on a deadline, so the milliseconds that requests take don't matter.
table Delay | minutes: Int {
  short     | 6
  long      | 780
}

const budget = 100

table Effort | runs: Int {
  all        | 100
  half       | 50
  too_much   | 101
}

// A sequence, and what every run of it reaches. A run may also reach one flaky branch.
data Sample { length: Length, always: List<Branch>, flaky: Branch? = none }

type Samples = List<Sample> where it.size <= 2
type Crashes = List<(Location, Length)> where it.size <= 2

// What a worker reports on a claim.
data Work { effort: Effort = :all, finds: Samples = [], failures: Crashes = [] }

// How a worker's run of a check goes. A wrong one has nothing to do with the sequence.
type Ending = steady | flaky(Branch) | wrong(List<Branch>) | failed(Location)

type Action =
  | add_starter(Which, Sample)
  | claim(Which, Someone)
  | report(Which, Age, Someone?, Work)  // by the claim's own worker, unless another is named
  | vary(Which, Someone, Work)          // a claim and its report
  | start_check(Which, Someone)
  | finish_check(Which, Age, Ending)  // by the worker that was given it
  | check(Which, Someone, Ending)     // both of those
  | settle(Which)                     // a check by each worker
  | discard(Which)
  | discard_failures(Which, Location)
  | revoke(Which)  // one of the first two workers, so that two are always left
  | open_or_close(Which)
  | raise_turn_within(Which)
  | set_rest_after(Which, Effort)
  | wait(Delay)
  | crash

type Actions = List<Action> where it.size <= 24

// The rarer things that can happen. The model notes each that it meets.
type Situation =
  | retirement
  | late_report
  | second_report
  | report_by_another
  | report_on_retired_seed
  | over_budget
  | repeated_failure
  | discarded_failures
  | reserved_turn_while_resting
  | waking
  | check_passed_on
  | result_after_passing_on
  | late_result
  | second_result
  | failed_check
  | first_and_third_agree
  | second_and_third_agree
  | no_two_of_three_agree
  | two_runs_with_nothing_new
  | overtaken_candidate
  | overtaken_starter
  | no_check_while_full
  | result_while_full
  | refused_while_closed
  | refused_after_revoking
  | find_revoked
  | run_revoked

data Volunteer { id: Text, client: TestClient, is_revoked: Bool = false }
data ModelCheck { who: Int, id: Text, always: Set<Int>, is_finished: Bool = false }
data ModelRun { worker: Text, reached: Set<Int>, has_failed: Bool = false }
data ModelClaim { who: Int, seed: Int, made_at: Int, is_reported: Bool = false }
data ModelFailure { location: Text, operations: List<Text>, worker: Text }

data Waiting {
  id: Text,
  operations: List<Text>,
  always: Set<Int>,
  parent: Int? = none,
  runs: List<ModelRun> = [],
  checker: Int? = none,
  ready_at: Int,
}

data ModelSeed {
  id: Text,
  operations: List<Text>,
  branches: Set<Int>,
  parent: Int?,
  workers: (Text, Text),
  ran_by: List<Text>,
  turns: Int = 0,
  waited: Int = 0,           // claims since its last turn
  promised_within: Int = 0,  // what turn_within was then
  fruitless_effort: Int = 0,
  is_resting: Bool = false,
}

// A seed is known by its position in `seeds`, a claim's number is one more than its position, and
// time is in minutes.
data Model {
  name: Text,
  workers: List<Volunteer>,
  turn_within: Int,
  is_open: Bool = true,
  rest_after: Int = 150,
  now: Int = 0,
  sequences_made: Int = 0,
  effort: Int = 0,
  waiting: List<Waiting> = [],
  seeds: List<ModelSeed> = [],
  claims: List<ModelClaim> = [],
  checks: List<ModelCheck> = [],  // one for each time that a candidate was handed out
  failures: List<ModelFailure> = [],
  points: List<ShownPoint> = [],
  met: Set<Situation> = Set(),
}

fn Model.covered(self) -> Set<Int> { Set.of(@seeds.flat_map(seed => seed.branches.keys())) }

fn Model.is_retired(self, i: Int) -> Bool {
  length = @seeds[i].operations.size
  @seeds[i].branches.all(branch => {
    @seeds.any(other => other.operations.size < length and other.branches.has(branch))
      or @seeds[..i].any(older => older.operations.size == length and older.branches.has(branch))
  })
}

fn Model.collection(self) -> List<Int> {
  List.filled_by(@seeds.size, i => i).filter(i => not @is_retired(i))
}

fn Model.is_full(self) -> Bool { @collection().size == @turn_within }

// Returns true if a worker's request had to be refused, whatever it asked for.
fn Model.turns_away(edit self, who: Int, reply: Reply) -> Bool {
  if @workers[who].is_revoked {
    expect reply.status() == 401
    @met.add(:refused_after_revoking)
  } else if not @is_open {
    expect reply.text_at("error") == "build_closed"
    @met.add(:refused_while_closed)
  }

  @workers[who].is_revoked or not @is_open
}

// No two are alike, so one can't be taken for another.
fn Model.new_sequence(edit self, length: Length) -> List<Text> {
  @sequences_made += 1
  List.filled(length, "touch /{@name}/{@sequences_made}")
}

fn reached_by(always: Set<Int>, flaky: Branch?) -> Set<Int> {
  if flaky is some(branch) { always.union(Set.of([Int(branch)])) } else { always }
}

fn Sample.branches(self) -> Set<Int> { Set.of(@always.map(branch => Int(branch))) }

fn Model.add_starter(edit self, sample: Sample) {
  operations = @new_sequence(sample.length)
  batch: List<List<Text>> = [operations]
  body = json.object().put("sequences", batch).finish()
  reply = maintainer().post("/builds/{@name}/candidates", body)
  expect reply.status() == if @is_open { 202 } else { 409 }
  if not @is_open { return }
  id = reply.text_at("ids.0")
  @waiting.push(Waiting { id, operations, always: sample.branches(), ready_at: @now })
}

fn Model.discard(edit self) {
  latest = @waiting.pop() else return
  expect maintainer().delete("/builds/{@name}/candidates/{latest.id}").status() == 204
}

fn Model.discard_failures(edit self, location: Str) {
  has_group = @failures.any(failure => failure.location == location)
  reply = maintainer().delete("/builds/{@name}/failures?location={location}")
  expect reply.status() == if has_group { 204 } else { 404 }
  @failures.retain(failure => failure.location != location)
  if has_group { @met.add(:discarded_failures) }
}

fn Model.send_settings(self) {
  limits = json.object().put("turn_within", @turn_within).put("rest_after", @rest_after)
  body = limits.put("is_open", @is_open).finish()
  expect maintainer().patch("/builds/{@name}", body).status() == 200
}

fn Model.note_revoked(edit self, who: Int) {
  @workers[who].is_revoked = true
  (worker, count) = (copy @workers[who].id, @waiting.size)
  @waiting.retain(candidate => candidate.parent is none or candidate.runs[0].worker != worker)
  if @waiting.size < count { @met.add(:find_revoked) }
  if @waiting.any(it => it.runs.any(run => run.worker == worker)) { @met.add(:run_revoked) }
  for edit candidate in @waiting { candidate.runs.retain(run => run.worker != worker) }
}

// The model doesn't say which seed gets a claim, only which mustn't, and which can't wait longer.
fn Model.claim_seed(edit self, who: Int) -> Bool {
  reply = new_claim(@workers[who].client, @name, budget)
  if @turns_away(who, reply) { return false }
  expect reply.status() == if @seeds.is_empty() { 204 } else { 201 }
  if @seeds.is_empty() { return false }

  given = @seeds.find_where(seed => seed.id == reply.text_at("seed")) else panic("no such seed")
  expect not @is_retired(given)
    and reply.json_at("operations") == json.encode(@seeds[given].operations)
  if @seeds[given].is_resting and @collection().any(i => not @seeds[i].is_resting) {
    expect @seeds[given].waited + 1 == @seeds[given].promised_within
    @met.add(:reserved_turn_while_resting)
  }

  @seeds[given].turns += 1
  @seeds[given].promised_within = @turn_within
  for i in @collection() {
    @seeds[i].waited = if i == given { 0 } else { @seeds[i].waited + 1 }
    expect @seeds[i].waited < @turn_within
  }

  @claims.push(ModelClaim { who, seed: given, made_at: @now })
  expect reply.int_at("id") == @claims.size and reply.int_at("budget") == budget
  true
}

data SentFind is Json { operations: List<Text>, branches: List<Int> }
data SentFailure is Json { operations: List<Text>, location: Text }

data SentReport is Json {
  effort: Int,
  finds: List<SentFind> = [],
  failures: List<SentFailure> = [],
}

fn Model.write_report(edit self, work: Work) -> SentReport {
  var sent = SentReport { effort: work.effort.runs }
  for sample in work.finds {
    branches = reached_by(sample.branches(), sample.flaky).keys()
    sent.finds.push(SentFind { operations: @new_sequence(sample.length), branches })
  }

  for (location, length) in work.failures {
    sent.failures.push(SentFailure { operations: @new_sequence(length), location: location.name })
  }

  sent
}

fn Model.why_refuse_report(self, claimed: ModelClaim, who: Int, effort: Int) -> Situation? {
  if who != claimed.who { return :report_by_another }
  if claimed.is_reported { return :second_report }
  if @now - claimed.made_at >= 24 * 60 { return :late_report }
  if effort > budget { :over_budget } else { none }
}

fn Model.report(edit self, age: Age, sender: Someone?, work: Work) {
  number = @claims.size - age
  claimed = @claims.get(number - 1) else return
  who: Int = if sender is some(other) { other } else { claimed.who }
  sent = @write_report(work)
  reply = @workers[who].client.post("/builds/{@name}/claims/{number}", json.encode(sent))
  if @turns_away(who, reply) { return }
  if @why_refuse_report(claimed, who, sent.effort) is some(reason) {
    expect reply.status() == if reason is :over_budget { 400 } else { 404 }
    @met.add(reason)
    return
  }

  expect reply.int_at("finds.size") == sent.finds.size
  @claims[number - 1].is_reported = true
  @effort += sent.effort
  @seeds[claimed.seed].fruitless_effort += sent.effort
  @seeds[claimed.seed].is_resting = @seeds[claimed.seed].fruitless_effort >= @rest_after
  if @is_retired(claimed.seed) { @met.add(:report_on_retired_seed) }
  for failure in sent.failures { @note_failure(who, failure.location, failure.operations) }

  for i, find in sent.finds {
    first = ModelRun { worker: @workers[who].id, reached: Set.of(find.branches) }
    is_new = not @covered().has_all(first.reached)
    expect reply.text_at("finds.{i}.outcome") == if is_new { "queued" } else { "nothing_new" }
    if not is_new { continue }
    (id, always) = (reply.text_at("finds.{i}.id"), work.finds[i].branches())
    @waiting.push(Waiting {
      id,
      operations: find.operations,
      always,
      parent: claimed.seed,
      runs: [first],
      ready_at: @now,
    })
  }
}

fn Model.note_failure(edit self, who: Int, location: Str, operations: List<Text>) {
  if @failures.any(earlier => earlier.location == location) { @met.add(:repeated_failure) }
  @failures.push(ModelFailure { location, operations, worker: @workers[who].id })
}

// Returns the position of the candidate that has waited longest, of those that this worker may run.
fn Model.next_for(self, who: Int) -> Int? {
  List
    .filled_by(@waiting.size, i => i)
    .filter(i => @waiting[i].ready_at <= @now)
    .filter(i => @waiting[i].runs.all(run => run.worker != @workers[who].id))
    .min_by(i => @waiting[i].ready_at)
}

fn Model.has_nothing_new(self, run: ModelRun) -> Bool {
  run.has_failed or @covered().has_all(run.reached)
}

fn Model.is_spent(self, candidate: Waiting) -> Bool {
  candidate.runs.size == 3
    or candidate.runs.count(run => @has_nothing_new(run)) >= 2
    or (candidate.parent is not none and @has_nothing_new(candidate.runs[0]))
}

fn Model.drop_overtaken(edit self, who: Int) {
  for _ in 0..10 {
    next = @next_for(who) else return
    if not @is_spent(@waiting[next]) { return }
    dropped = @waiting.remove(next)
    @met.add(if dropped.parent is none { :overtaken_starter } else { :overtaken_candidate })
  }
}

// Returns true if the worker was given a check.
fn Model.start_check(edit self, who: Int) -> Bool {
  reply = start_check(@workers[who].client, @name)
  if @turns_away(who, reply) { return false }
  if @is_full() {
    expect reply.status() == 204
    if @next_for(who) is not none { @met.add(:no_check_while_full) }
    return false
  }

  @drop_overtaken(who)
  expect reply.status() == if @next_for(who) is none { 204 } else { 201 }
  candidate = @waiting.remove(@next_for(who) else return false)
  expect reply.text_at("id") == candidate.id
  expect reply.json_at("operations") == json.encode(candidate.operations)
  if candidate.checker is some(other) and other != who { @met.add(:check_passed_on) }
  @checks.push(ModelCheck { who, id: candidate.id, always: candidate.always })
  @waiting.push(Waiting { ..candidate, checker: who, ready_at: @now + 10 })
  true
}

data SentLocation is Json { location: Text }
data SentResult is Json { branches: List<Int>, failure: SentLocation? = none }

fn write_result(always: Set<Int>, ending: Ending) -> SentResult {
  match ending {
    :steady => SentResult { branches: always.keys() }
    :flaky(branch) => SentResult { branches: reached_by(always, branch).keys() }
    :wrong(branches) => SentResult { branches: branches.map(branch => Int(branch)) }
    :failed(at) => SentResult {
      branches: always.keys(),
      failure: SentLocation { location: at.name },
    }
  }
}

fn Model.finish_check(edit self, age: Age, ending: Ending) {
  position = @checks.size - 1 - age
  ModelCheck { who, id, always, is_finished } = copy @checks.get(position) else return
  sent = write_result(always, ending)
  reply = @workers[who].client.post("/builds/{@name}/checks/{id}", json.encode(sent))
  if @turns_away(who, reply) { return }
  held = @waiting.find_where(candidate => candidate.id == id and candidate.checker == who) else {
    expect reply.status() == 404
    if is_finished {
      @met.add(:second_result)
    } else if @waiting.any(candidate => candidate.id == id) {
      @met.add(:result_after_passing_on)
    }

    return
  }

  if @is_full() and not @waiting[held].runs.is_empty() and sent.failure is none {
    expect reply.text_at("error") == "build_full"
    @met.add(:result_while_full)
    return
  }

  candidate = @waiting.remove(held)
  @checks[position].is_finished = true
  if candidate.ready_at <= @now { @met.add(:late_result) }
  outcome = @take_run(candidate, ModelRun {
    worker: @workers[who].id,
    reached: Set.of(sent.branches),
    has_failed: sent.failure is not none,
  })

  if sent.failure is some(failure) {
    expect reply.text_at("outcome") == "failed"
    @note_failure(who, failure.location, candidate.operations)
    @met.add(:failed_check)
  } else {
    expect reply.text_at("outcome") == outcome
  }
}

fn Model.check(edit self, who: Int, ending: Ending) {
  if @start_check(who) { @finish_check(0, ending) }
}

fn Model.agree(self, a: ModelRun, b: ModelRun) -> Bool {
  shared = a.reached.intersection(b.reached)
  not a.has_failed
    and not b.has_failed
    and not @covered().has_all(shared)
    and shared.size >= a.reached.difference(shared).size
    and shared.size >= b.reached.difference(shared).size
}

// Returns the outcome.
fn Model.take_run(edit self, candidate: Waiting, run: ModelRun) -> Text {
  if candidate.runs.find_where(earlier => @agree(earlier, run)) is some(i) {
    if candidate.runs.size == 2 {
      @met.add(if i == 0 { :first_and_third_agree } else { :second_and_third_agree })
    }

    @admit(candidate, candidate.runs[i], run)
    return "admitted"
  }

  next = Waiting { ..candidate, runs: candidate.runs + [run], checker: none, ready_at: @now }
  if @is_spent(next) {
    if next.runs.size == 3 {
      @met.add(:no_two_of_three_agree)
    } else if next.parent is none {
      @met.add(:two_runs_with_nothing_new)
    }

    return "nothing_new"
  }

  @waiting.push(next)
  if candidate.runs.is_empty() { "awaiting_second_run" } else { "awaiting_third_run" }
}

fn Model.admit(edit self, candidate: Waiting, first: ModelRun, run: ModelRun) {
  branches = first.reached.intersection(run.reached)
  if candidate.parent is some(parent) {
    if @seeds[parent].is_resting and not @is_retired(parent) { @met.add(:waking) }
    @seeds[parent].fruitless_effort = 0
    @seeds[parent].is_resting = false
  }

  Waiting { id, operations, parent, .. } = candidate
  ran_by = (candidate.runs + [run]).map(made => copy made.worker)
  @seeds.push(ModelSeed {
    id,
    operations,
    branches,
    parent,
    workers: (first.worker, run.worker),
    ran_by,
  })

  if @collection().size < @seeds.size { @met.add(:retirement) }
  @points.push(ShownPoint {
    covered_branches: @covered().size,
    seed: id,
    seeds: @collection().size,
    claims: @claims.size,
    effort: @effort,
  })
}

data ShownBuild is Json {
  is_open: Bool,
  is_full: Bool,
  covered_branches: Int,
  seeds: Int,
  operations: Int,
  retired_seeds: Int,
  waiting_candidates: Int,
  failure_locations: Int,
  claims: Int,
  effort: Int,
}

data ShownSeed is Json {
  id: Text,
  status: Text,
  turns: Int?,
  fruitless_effort: Int?,
  operations: List<Text>,
  branches: List<Int>?,
  parent: Text?,
  first_worker: Text,
  second_worker: Text,
}

data ShownCandidate is Json { id: Text, operations: List<Text>, first_worker: Text? }
data ShownBranch is Json { branch: Int, seed_count: Int }
data ShownPoint is Json { covered_branches: Int, seed: Text, seeds: Int, claims: Int, effort: Int }
data ShownSighting is Json { operations: List<Text>, worker: Text }

data ShownGroup is Json {
  location: Text,
  count: Int,
  first: ShownSighting,
  shortest: ShownSighting,
}

fn Model.get(self, path: Str) -> Reply { maintainer().get("/builds/{@name}{path}") }

fn Model.listed<T: Json + Owned>(self, path: Str) -> List<T> {
  json.decode<List<T>>(@get(path).json_at("items"))
}

fn Model.shown_seed(self, i: Int) -> ShownSeed {
  (seed, is_retired) = (@seeds[i], @is_retired(i))
  ShownSeed {
    id: seed.id,
    status: if is_retired { "retired" } else if seed.is_resting { "resting" } else { "active" },
    turns: if is_retired { none } else { seed.turns },
    fruitless_effort: if is_retired { none } else { seed.fruitless_effort },
    operations: seed.operations,
    branches: seed.branches.keys().sorted(),
    parent: seed.parent.map(parent => copy @seeds[parent].id),
    first_worker: seed.workers.0,
    second_worker: seed.workers.1,
  }
}

fn Model.shown_group(self, location: Str) -> ShownGroup? {
  seen = @failures
    .filter(failure => failure.location == location)
    .map(failure => ShownSighting { operations: failure.operations, worker: failure.worker })
  shortest = try seen.min_by(sighting => sighting.operations.size)
  ShownGroup { location, count: seen.size, first: seen[0], shortest }
}

fn Model.expect_same(self) {
  collection = @collection()
  groups = Location.all.filter_map(location => @shown_group(location.name))
  expect json.decode<ShownBuild>(@get("").body) == ShownBuild {
    is_open: @is_open,
    is_full: @is_full(),
    covered_branches: @covered().size,
    seeds: collection.size,
    operations: collection.sum(i => @seeds[i].operations.size),
    retired_seeds: @seeds.size - collection.size,
    waiting_candidates: @waiting.size,
    failure_locations: groups.size,
    claims: @claims.size,
    effort: @effort,
  }

  expect @listed<ShownGroup>("/failures") == groups
  expect @listed<ShownPoint>("/coverage") == @points
  expect @listed<ShownBranch>("/branches") == @covered().keys().sorted().map(branch => {
    ShownBranch { branch, seed_count: @seeds.count(seed => seed.branches.has(branch)) }
  })

  expect @listed<ShownCandidate>("/candidates") == @waiting.sorted_by(it => it.id[..]).map(it => {
    ShownCandidate { id: it.id, operations: it.operations, first_worker: it.runs.first()?.worker }
  })

  in_collection = collection.map(i => ShownSeed { ..@shown_seed(i), branches: none })
  expect @listed<ShownSeed>("/seeds") == in_collection.sorted_by(seed => seed.id[..])
  for i, seed in @seeds {
    expect json.decode<ShownSeed>(@get("/seeds/{seed.id}").body) == @shown_seed(i)
  }

  expect Set.of(collection.flat_map(i => @seeds[i].branches.keys())) == @covered()
}

data ShownWorker is Json { id: Text, is_revoked: Bool, agreed: Int, outvoted: Int }

fn expect_same_workers(builds: [Model]) {
  seeds = builds.flat_map(build => copy build.seeds)
  shown = json.decode<List<ShownWorker>>(maintainer().get("/workers").json_at("items"))
  expect shown == builds[0].workers.map(worker => {
    agreed = seeds.count(seed => seed.workers.0 == worker.id or seed.workers.1 == worker.id)
    ran = seeds.count(seed => seed.ran_by.has(worker.id))
    ShownWorker { id: worker.id, is_revoked: worker.is_revoked, agreed, outvoted: ran - agreed }
  })
}

fn act(edit builds: List<Model>, action: Action) {
  match action {
    :add_starter(which, sample) => builds[which].add_starter(sample)
    :claim(which, who) => _ = builds[which].claim_seed(who)
    :report(which, age, sender, work) => builds[which].report(age, sender, work)
    :vary(which, who, work) => if builds[which].claim_seed(who) {
      builds[which].report(0, none, work)
    }
    :start_check(which, who) => _ = builds[which].start_check(who)
    :finish_check(which, age, ending) => builds[which].finish_check(age, ending)
    :check(which, who, ending) => builds[which].check(who, ending)
    :settle(which) => for who in 0..4 { builds[which].check(who, :steady) }
    :discard(which) => builds[which].discard()
    :discard_failures(which, location) => builds[which].discard_failures(location.name)
    :revoke(who) => {
      expect maintainer().delete("/workers/{builds[0].workers[who].id}").status() == 204
      for edit build in builds { build.note_revoked(who) }
    }
    :open_or_close(which) => {
      builds[which].is_open = not builds[which].is_open
      builds[which].send_settings()
    }
    :raise_turn_within(which) => {
      builds[which].turn_within += 1
      builds[which].send_settings()
    }
    :set_rest_after(which, effort) => {
      builds[which].rest_after = effort.runs * 2
      builds[which].send_settings()
    }
    :wait(delay) => {
      move_clock(1m * delay.minutes)
      for edit build in builds { build.now += delay.minutes }
    }
    :crash => {
      power_loss()
      start([])
    }
  }
}

// Gives each build a long seed, so that there's something to vary and to retire, and then takes
// these actions. Returns the situations that the model met.
fn play(actions: [Action]) -> Set<Situation> {
  workers = ["ann", "bo", "cy", "di"].map(name => {
    client = new_worker(name)
    Volunteer { id: worker_id(name), client }
  })

  var builds: List<Model> = [
    Model { name: "v1", workers, turn_within: 5 },
    Model { name: "v10", workers, turn_within: 2 },  // This one is soon full.
  ]
  for which in 0..2 {
    add_build(builds[which].name, builds[which].turn_within, builds[which].rest_after)
    act(edit builds, :add_starter(which, Sample { length: 3, always: [0] }))
    act(edit builds, :settle(which))
  }

  for action in actions {
    act(edit builds, action)
    for build in builds { build.expect_same() }
    expect_same_workers(builds)
  }

  builds[0].met.union(builds[1].met)
}

test "the server agrees with a plain model of two builds" (actions: Actions) {
  set_time_limit(120s)
  with_server(() => _ = play(actions))
}

// Leaves finds waiting in both builds, and claims and checks that the next wait may end.
fn busy_start() -> List<Action> {
  finds: Samples = [Sample { length: 2, always: [0, 1] }, Sample { length: 3, always: [2] }]
  var actions: List<Action> = [:claim(0, 1), :claim(1, 1), :wait(:long)]
  for which in 0..2 {
    actions.push(:vary(which, 0, Work { finds }))
    actions.push(:vary(which, 2, finding(1, [1, 3])))
    for who in [1, 3] { actions.push(:start_check(which, who)) }
  }

  actions + [:wait(:short)]
}

test "it also agrees when the actions start in the middle of things" (actions: Actions) {
  set_time_limit(120s)
  with_server(() => _ = play(busy_start() + actions))
}

// Generated actions seldom line up for the rarer situations, so these stories do.
fn expect_to_meet(situations: [Situation], story: [Action]) {
  with_server(() => {
    met = play(story)
    expect situations.filter(situation => not met.has(situation)) == []
  })
}

fn finding(length: Length, take always: List<Branch>) -> Work {
  Work { finds: [Sample { length, always }] }
}

test "they agree on reports that are late, repeated, someone else's or over the budget" {
  work = Work { ..finding(1, [0, 1]), failures: [(:inode, 3), (:inode, 2)] }
  expect_to_meet(
    [
      :over_budget,
      :report_by_another,
      :second_report,
      :late_report,
      :repeated_failure,
      :retirement,
      :report_on_retired_seed,
    ],
    [
      :claim(0, 0),
      :claim(0, 0),
      :claim(0, 0),
      :claim(1, 0),
      :report(0, 0, none, Work { ..work, effort: :too_much }),
      :report(0, 0, 1, work),
      :report(0, 0, none, work),
      :crash,
      :report(0, 0, none, work),
      :settle(0),
      :wait(:long),
      :report(0, 1, none, work),
      :wait(:long),
      :report(0, 2, none, work),
    ],
  )
}

test "they agree on failures that are discarded, and then seen again" {
  expect_to_meet(
    [:discarded_failures],
    [
      :vary(0, 0, Work { failures: [(:inode, 1), (:journal, 1)] }),
      :vary(1, 0, Work { failures: [(:inode, 1)] }),
      :discard_failures(0, :inode),
      :crash,
      :discard_failures(0, :inode),
      :vary(0, 1, Work { failures: [(:inode, 3)] }),
    ],
  )
}

test "they agree on resting and waking" {
  tiring: List<Action> = [
    :vary(0, 0, Work {}),
    :vary(0, 0, Work { effort: :half }),
    :claim(0, 0),
    :add_starter(0, Sample { length: 3, always: [1] }),
    :settle(0),
    :report(0, 0, none, finding(3, [2])),
    :crash,
  ]

  claims = List<Action>.filled(6, :claim(0, 1))
  waking: List<Action> = [:settle(0), :set_rest_after(0, :half), :vary(0, 0, Work {})]
  expect_to_meet([:reserved_turn_while_resting, :waking], tiring + claims + waking)
}

test "they agree on checks that pass to another worker, end late or twice, or fail" {
  expect_to_meet(
    [:check_passed_on, :result_after_passing_on, :late_result, :second_result, :failed_check],
    [
      :vary(0, 0, finding(2, [1])),
      :start_check(0, 1),
      :wait(:short),
      :start_check(0, 2),
      :wait(:short),
      :start_check(0, 2),
      :finish_check(0, 1, :steady),
      :wait(:long),
      :finish_check(0, 0, :flaky(2)),
      :finish_check(0, 0, :steady),
      :vary(0, 0, finding(2, [2])),
      :check(0, 1, :failed(:journal)),
    ],
  )
}

test "they agree on each way that two or three runs can decide a candidate" {
  expect_to_meet(
    [
      :first_and_third_agree,
      :second_and_third_agree,
      :no_two_of_three_agree,
      :two_runs_with_nothing_new,
    ],
    [
      :vary(0, 0, finding(3, [1])),
      :check(0, 1, :wrong([])),
      :crash,
      :settle(0),
      :vary(0, 0, Work { finds: [Sample { length: 3, always: [], flaky: 5 }] }),
      :check(0, 1, :wrong([2])),
      :check(0, 2, :wrong([2, 3])),
      :vary(0, 0, finding(3, [3])),
      :check(0, 1, :wrong([0, 1, 2, 3, 4, 5])),
      :check(0, 2, :failed(:inode)),
      :add_starter(0, Sample { length: 1, always: [0] }),
      :check(0, 0, :failed(:inode)),
      :settle(0),
    ],
  )
}

test "they agree on candidates that are overtaken while they wait for a third run" {
  expect_to_meet(
    [:overtaken_starter, :overtaken_candidate],
    [
      :add_starter(0, Sample { length: 3, always: [1] }),
      :check(0, 0, :steady),
      :check(0, 1, :wrong([])),
      :vary(0, 0, finding(3, [1])),
      :check(0, 1, :wrong([2])),
      :vary(0, 0, finding(3, [1])),
      :check(0, 1, :steady),
      :check(0, 2, :steady),
    ],
  )
}

test "they agree on a build that's full, and then has room again" {
  expect_to_meet(
    [:result_while_full, :no_check_while_full, :overtaken_candidate],
    [
      :vary(1, 0, finding(3, [1])),
      :vary(1, 0, finding(3, [2])),
      :vary(1, 0, finding(1, [1])),
      :start_check(1, 1),
      :start_check(1, 2),
      :finish_check(1, 1, :steady),
      :finish_check(1, 0, :steady),
      :start_check(1, 3),
      :raise_turn_within(1),
      :start_check(1, 3),
      :finish_check(1, 0, :steady),
    ],
  )
}

test "they agree on a closed build, and on the work that it takes once it's reopened" {
  work: List<Action> = [
    :add_starter(0, Sample { length: 1, always: [4] }),
    :report(0, 0, none, finding(1, [5])),
    :finish_check(0, 0, :steady),
    :start_check(0, 1),
    :claim(0, 1),
  ]

  closing: List<Action> = [:claim(0, 1), :open_or_close(0)]
  story = busy_start() + closing + work + [:open_or_close(0)] + work
  expect_to_meet([:refused_while_closed], story)
}

test "they agree on what a revoked worker leaves behind" {
  expect_to_meet(
    [:find_revoked, :run_revoked, :refused_after_revoking],
    [
      :add_starter(0, Sample { length: 1, always: [4] }),
      :check(0, 0, :steady),
      :vary(0, 0, Work { ..finding(1, [1]), failures: [(:inode, 1)] }),
      :vary(1, 0, finding(1, [1])),
      :vary(1, 1, finding(1, [2])),
      :start_check(1, 2),
      :start_check(1, 0),
      :claim(0, 0),
      :revoke(0),
      :report(0, 0, none, finding(1, [3])),
      :finish_check(1, 0, :steady),
      :finish_check(1, 1, :steady),
      :wait(:long),
      :settle(0),
      :settle(1),
    ],
  )
}

test "they agree on candidates that a revoked worker had run, even once the build is full" {
  expect_to_meet(
    [:run_revoked, :result_while_full],
    [
      :add_starter(1, Sample { length: 3, always: [1] }),
      :check(1, 0, :steady),
      :vary(1, 1, finding(3, [2])),
      :check(1, 0, :wrong([])),
      :start_check(1, 1),
      :start_check(1, 2),
      :vary(1, 1, finding(3, [3])),
      :check(1, 3, :steady),
      :finish_check(1, 1, :steady),
      :revoke(0),
      :finish_check(1, 1, :steady),
      :finish_check(1, 2, :steady),
      :raise_turn_within(1),
      :finish_check(1, 1, :wrong([])),
      :settle(1),
    ],
  )
}
