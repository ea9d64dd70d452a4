// Runs the server beside a plain model that's written from SPEC.md and NOTES.md, and shares no code
// with it. After each action, all that a maintainer can see of both builds has to match.
import json { Json }
import server/scenarios { Reply, TestClient, move_clock, power_loss, start }
import ./scenes {
  add_build, ask_for_trim, maintainer, new_claim, new_worker, set_focus, start_check, with_server,
  worker_id,
}

with scenarios

type Branch = Int where 0 <= it <= 5
type Length = Int where 1 <= it <= 3
type Which = Int where 0 <= it <= 1
type Someone = Int where 0 <= it <= 3
type Age = Int where 0 <= it <= 2  // 0 is the latest
type Location = inode | journal

// No sum of these falls just short of a deadline, so the milliseconds that requests take don't
// matter.
table Delay | minutes: Int {
  short     | 6
  long      | 780
}

const budget = 100

table Effort | runs: Int {
  all        | 100
  half       | 50
  too_much   | 101
}

// A sequence, and what every run of it reaches. A run may also reach one flaky branch.
data Sample { length: Length, always: List<Branch>, flaky: Branch? = none }

type Samples = List<Sample> where it.size <= 2
type Crashes = List<(Location, Length)> where it.size <= 2

// What a worker reports on a claim.
data Work { effort: Effort = :all, finds: Samples = [], failures: Crashes = [] }

// What a worker sends as a trimmed sequence. A faithful one reaches all that its seed does.
type Cut = nothing | faithful | reaching(List<Branch>) | only_kept | whole | foreign

// How a worker's run of a check goes. A wrong one has nothing to do with the sequence.
type Ending = steady | flaky(Branch) | wrong(List<Branch>) | failed(Location)

type Action =
  | add_starter(Which, Sample)
  | claim(Which, Someone)
  | report(Which, Age, Someone?, Work)  // by the claim's own worker, unless another is named
  | vary(Which, Someone, Work)          // a claim and its report
  | ask_for_trim(Which, Someone)
  | report_trim(Which, Age, Someone?, Work, Cut)
  | trim(Which, Someone, Cut)  // both of those
  | start_check(Which, Someone)
  | finish_check(Which, Age, Ending)  // by the worker that was given it
  | check(Which, Someone, Ending)     // both of those
  | settle(Which)                     // a check by each worker
  | discard(Which)
  | discard_failures(Which, Location)
  | revoke(Which)  // one of the first two workers, so that two are always left
  | open_or_close(Which)
  | raise_turn_within(Which)
  | set_rest_after(Which, Effort)
  | set_focus(Which, List<Branch>)
  | wait(Delay)
  | crash

type Actions = List<Action> where it.size <= 24

// The rarer things that can happen. The model notes each that it meets.
type Situation =
  | retirement
  | late_report
  | second_report
  | report_by_another
  | report_on_retired_seed
  | over_budget
  | repeated_failure
  | discarded_failures
  | reserved_turn_while_resting
  | waking
  | check_passed_on
  | result_after_passing_on
  | late_result
  | second_result
  | failed_check
  | first_and_third_agree
  | second_and_third_agree
  | no_two_of_three_agree
  | two_runs_with_nothing_new
  | overtaken_candidate
  | overtaken_starter
  | no_check_while_full
  | result_while_full
  | refused_while_closed
  | refused_after_revoking
  | find_revoked
  | run_revoked
  | trim_admitted
  | trim_with_a_new_branch
  | trim_of_a_trim
  | trim_loses_branches
  | trim_of_retired_seed
  | trim_dropped_with_seed
  | trimmed_twice
  | trimmer_revoked
  | not_a_trim
  | first_turn_outside_focus
  | reserved_turn_outside_focus
  | focus_all_resting
  | focused_seed_retired

data Volunteer { id: Text, client: TestClient, is_revoked: Bool = false }
data ModelCheck { who: Int, id: Text, always: Set<Int>, is_finished: Bool = false }
data ModelRun { worker: Text, reached: Set<Int>, has_failed: Bool = false }
data ModelClaim { who: Int, seed: Int, made_at: Int, is_reported: Bool = false }
data ModelTrim { id: Text, given: ModelClaim }
data ModelFailure { location: Text, operations: List<Text>, worker: Text }

data Waiting {
  id: Text,
  operations: List<Text>,
  always: Set<Int>,
  parent: Int? = none,
  is_trim: Bool = false,
  runs: List<ModelRun> = [],
  checker: Int? = none,
  ready_at: Int,
}

data ModelSeed {
  id: Text,
  operations: List<Text>,
  branches: Set<Int>,
  parent: Int?,
  is_trim: Bool,
  workers: (Text, Text),
  ran_by: List<Text>,
  turns: Int = 0,
  waited: Int = 0,           // claims since its last turn
  promised_within: Int = 0,  // what turn_within was then
  fruitless_effort: Int = 0,
  is_resting: Bool = false,
}

// A seed is known by its position in `seeds`, a claim's number is one more than its position, and
// time is in minutes.
data Model {
  name: Text,
  workers: List<Volunteer>,
  turn_within: Int,
  is_open: Bool = true,
  rest_after: Int = 150,
  focus: Set<Int> = Set(),
  now: Int = 0,
  sequences_made: Int = 0,
  effort: Int = 0,
  waiting: List<Waiting> = [],
  seeds: List<ModelSeed> = [],
  claims: List<ModelClaim> = [],
  trims: List<ModelTrim> = [],
  checks: List<ModelCheck> = [],  // one for each time that a candidate was handed out
  failures: List<ModelFailure> = [],
  points: List<ShownPoint> = [],
  met: Set<Situation> = Set(),
}

fn Model.covered(self) -> Set<Int> { Set.of(@seeds.flat_map(seed => seed.branches.keys())) }

fn Model.is_retired(self, i: Int) -> Bool {
  length = @seeds[i].operations.size
  @seeds[i].branches.all(branch => {
    @seeds.any(other => other.operations.size < length and other.branches.has(branch))
      or @seeds[..i].any(older => older.operations.size == length and older.branches.has(branch))
  })
}

// The branches for which it's the shortest seed, or the oldest of several.
fn Model.kept(self, i: Int) -> Set<Int> {
  Set.of(
    @seeds[i].branches
      .filter(branch => {
        reaching = List.filled_by(@seeds.size, j => j).filter(j => @seeds[j].branches.has(branch))
        reaching.min_by(j => (@seeds[j].operations.size, j)) == i
      })
      .keys()
  )
}

fn Model.operations(self) -> Int { @collection().sum(i => @seeds[i].operations.size) }

fn Model.seed_count(self, branch: Int) -> Int {
  @seeds.count(seed => {
    is_inherited = seed.is_trim and seed.parent is some(i) and @seeds[i].branches.has(branch)
    seed.branches.has(branch) and not is_inherited
  })
}

fn Model.collection(self) -> List<Int> {
  List.filled_by(@seeds.size, i => i).filter(i => not @is_retired(i))
}

fn Model.focused(self) -> List<Int> {
  @collection().filter(i => @seeds[i].branches.has_any(@focus))
}

fn Model.is_full(self) -> Bool { @collection().size == @turn_within }

// Returns true if a worker's request had to be refused, whatever it asked for.
fn Model.turns_away(edit self, who: Int, reply: Reply) -> Bool {
  if @workers[who].is_revoked {
    expect reply.status() == 401
    @met.add(:refused_after_revoking)
  } else if not @is_open {
    expect reply.text_at("error") == "build_closed"
    @met.add(:refused_while_closed)
  }

  @workers[who].is_revoked or not @is_open
}

// No two are alike, so one can't be taken for another.
fn Model.new_sequence(edit self, length: Length) -> List<Text> {
  @sequences_made += 1
  List.filled_by(length, i => "touch /{@name}/{@sequences_made}/{i}")
}

fn reached_by(always: Set<Int>, flaky: Branch?) -> Set<Int> {
  if flaky is some(branch) { always.union(Set.of([Int(branch)])) } else { always }
}

fn Sample.branches(self) -> Set<Int> { Set.of(@always.map(branch => Int(branch))) }

fn Model.add_starter(edit self, sample: Sample) {
  operations = @new_sequence(sample.length)
  batch: List<List<Text>> = [operations]
  body = json.object().put("sequences", batch).finish()
  reply = maintainer().post("/builds/{@name}/candidates", body)
  expect reply.status() == if @is_open { 202 } else { 409 }
  if not @is_open { return }
  id = reply.text_at("ids.0")
  @waiting.push(Waiting { id, operations, always: sample.branches(), ready_at: @now })
}

fn Model.discard(edit self) {
  latest = @waiting.pop() else return
  expect maintainer().delete("/builds/{@name}/candidates/{latest.id}").status() == 204
}

fn Model.discard_failures(edit self, location: Str) {
  has_group = @failures.any(failure => failure.location == location)
  reply = maintainer().delete("/builds/{@name}/failures?location={location}")
  expect reply.status() == if has_group { 204 } else { 404 }
  @failures.retain(failure => failure.location != location)
  if has_group { @met.add(:discarded_failures) }
}

fn Model.send_settings(self) {
  limits = json.object().put("turn_within", @turn_within).put("rest_after", @rest_after)
  body = limits.put("is_open", @is_open).finish()
  expect maintainer().patch("/builds/{@name}", body).status() == 200
}

fn Model.set_focus(edit self, branches: List<Int>) {
  expect set_focus(@name, branches).status() == 200
  @focus = Set.of(branches)
}

fn Model.note_revoked(edit self, who: Int) {
  @workers[who].is_revoked = true
  (worker, count) = (copy @workers[who].id, @waiting.size)
  @waiting.retain(candidate => candidate.parent is none or candidate.runs[0].worker != worker)
  if @waiting.size < count { @met.add(:find_revoked) }
  if @trims.any(trim => trim.given.who == who and trim.given.is_reported) {
    @met.add(:trimmer_revoked)
  }

  if @waiting.any(it => it.runs.any(run => run.worker == worker)) { @met.add(:run_revoked) }
  for edit candidate in @waiting { candidate.runs.retain(run => run.worker != worker) }
}

// The model doesn't say which seed gets a claim, only which mustn't, and which can't wait longer.
fn Model.claim_seed(edit self, who: Int) -> Bool {
  reply = new_claim(@workers[who].client, @name, budget)
  if @turns_away(who, reply) { return false }
  expect reply.status() == if @seeds.is_empty() { 204 } else { 201 }
  if @seeds.is_empty() { return false }

  given = @seeds.find_where(seed => seed.id == reply.text_at("seed")) else panic("no such seed")
  expect not @is_retired(given)
    and reply.json_at("operations") == json.encode(@seeds[given].operations)
  if @seeds[given].is_resting and @collection().any(i => not @seeds[i].is_resting) {
    expect @seeds[given].waited + 1 == @seeds[given].promised_within
    @met.add(:reserved_turn_while_resting)
  }

  awake = @focused().filter(i => not @seeds[i].is_resting)
  if awake.is_empty() {
    if not @focused().is_empty() { @met.add(:focus_all_resting) }
  } else if not awake.has(given) {
    is_first = @seeds[given].turns == 0
    expect is_first or @seeds[given].waited + 1 == @seeds[given].promised_within
    @met.add(if is_first { :first_turn_outside_focus } else { :reserved_turn_outside_focus })
  }

  @seeds[given].turns += 1
  @seeds[given].promised_within = @turn_within
  for i in @collection() {
    @seeds[i].waited = if i == given { 0 } else { @seeds[i].waited + 1 }
    expect @seeds[i].waited < @turn_within
  }

  @claims.push(ModelClaim { who, seed: given, made_at: @now })
  expect reply.int_at("id") == @claims.size and reply.int_at("budget") == budget
  true
}

data SentFind is Json { operations: List<Text>, branches: List<Int> }
data SentFailure is Json { operations: List<Text>, location: Text }

data SentReport is Json {
  effort: Int,
  finds: List<SentFind> = [],
  failures: List<SentFailure> = [],
  trimmed: SentFind? = none,
}

fn Model.write_report(edit self, work: Work) -> SentReport {
  var sent = SentReport { effort: work.effort.runs }
  for sample in work.finds {
    branches = reached_by(sample.branches(), sample.flaky).keys()
    sent.finds.push(SentFind { operations: @new_sequence(sample.length), branches })
  }

  for (location, length) in work.failures {
    sent.failures.push(SentFailure { operations: @new_sequence(length), location: location.name })
  }

  sent
}

fn Model.why_refuse_report(
  self,
  claimed: ModelClaim,
  hours: Int,
  who: Int,
  effort: Int,
) -> Situation? {
  if who != claimed.who { return :report_by_another }
  if claimed.is_reported { return :second_report }
  if @now - claimed.made_at >= hours * 60 { return :late_report }
  if effort > budget { :over_budget } else { none }
}

fn Model.report(edit self, age: Age, sender: Someone?, work: Work) {
  number = @claims.size - age
  claimed = @claims.get(number - 1) else return
  who: Int = if sender is some(other) { other } else { claimed.who }
  sent = @write_report(work)
  reply = @workers[who].client.post("/builds/{@name}/claims/{number}", json.encode(sent))
  if @turns_away(who, reply) { return }
  if @why_refuse_report(claimed, 24, who, sent.effort) is some(reason) {
    expect reply.status() == if reason is :over_budget { 400 } else { 404 }
    @met.add(reason)
    return
  }

  @claims[number - 1].is_reported = true
  @seeds[claimed.seed].fruitless_effort += sent.effort
  @seeds[claimed.seed].is_resting = @seeds[claimed.seed].fruitless_effort >= @rest_after
  if @is_retired(claimed.seed) { @met.add(:report_on_retired_seed) }
  @take_report(claimed, work, sent, reply)
}

// What a claim's report and a trim's have in common.
fn Model.take_report(edit self, claimed: ModelClaim, work: Work, sent: SentReport, reply: Reply) {
  expect reply.int_at("finds.size") == sent.finds.size
  who = claimed.who
  @effort += sent.effort
  for failure in sent.failures { @note_failure(who, failure.location, failure.operations) }

  for i, find in sent.finds {
    first = ModelRun { worker: @workers[who].id, reached: Set.of(find.branches) }
    is_new = not @covered().has_all(first.reached)
    expect reply.text_at("finds.{i}.outcome") == if is_new { "queued" } else { "nothing_new" }
    if not is_new { continue }
    (id, always) = (reply.text_at("finds.{i}.id"), work.finds[i].branches())
    @waiting.push(Waiting {
      id,
      operations: find.operations,
      always,
      parent: claimed.seed,
      runs: [first],
      ready_at: @now,
    })
  }
}

// The trims of this seed that count, whether they're out or reported.
fn Model.trims_of(self, seed: Int) -> List<ModelClaim> {
  @trims.map(trim => trim.given).filter(given => {
    given.seed == seed
      and not @workers[given.who].is_revoked
      and (given.is_reported or @now - given.made_at < 60)
  })
}

fn Model.may_trim(self, who: Int, seed: Int) -> Bool {
  @seeds[seed].operations.size >= 2
    and @trims_of(seed).all(given => given.is_reported and given.who != who)
    and @trims_of(seed).size < 2
    and not @waiting.any(candidate => candidate.is_trim and candidate.parent == seed)
}

// Returns true if the worker was given a seed.
fn Model.ask_for_trim(edit self, who: Int) -> Bool {
  reply = ask_for_trim(@workers[who].client, @name, budget)
  if @turns_away(who, reply) { return false }
  if @collection().any(i => @trims_of(i).count(given => given.is_reported) == 2) {
    @met.add(:trimmed_twice)
  }

  allowed = @collection().filter(i => not @is_full() and @may_trim(who, i))
  expect reply.status() == if allowed.is_empty() { 204 } else { 201 }
  seed = allowed.min_by(i => (-@seeds[i].operations.size, i)) else return false
  expect reply.text_at("seed") == @seeds[seed].id and reply.int_at("budget") == budget
  expect reply.json_at("operations") == json.encode(@seeds[seed].operations)
  expect reply.json_at("keep") == json.encode(@kept(seed).keys().sorted())
  @trims.push(ModelTrim { id: reply.text_at("id"), given: ModelClaim { who, seed, made_at: @now } })
  true
}

fn Model.write_trim(self, i: Int, cut: Cut) -> SentFind? {
  (operations, branches) = (@seeds[i].operations, @seeds[i].branches.keys())
  shorter = copy operations[1..]
  match cut {
    :nothing => none
    :faithful => SentFind { operations: shorter, branches }
    :reaching(reached) => SentFind { operations: shorter, branches: reached.map(it => Int(it)) }
    :only_kept => SentFind { operations: copy operations[..1], branches: @kept(i).keys() }
    :whole => SentFind { operations, branches }
    :foreign => SentFind { operations: ["mount"], branches }
  }
}

fn Model.report_trim(edit self, age: Age, sender: Someone?, work: Work, cut: Cut) {
  position = @trims.size - 1 - age
  ModelTrim { id, given } = copy @trims.get(position) else return
  who: Int = if sender is some(other) { other } else { given.who }
  trimmed = @write_trim(given.seed, cut)
  sent = SentReport { ..@write_report(work), trimmed }
  reply = @workers[who].client.post("/builds/{@name}/trims/{id}", json.encode(sent))
  if @turns_away(who, reply) { return }
  if @why_refuse_report(given, 1, who, sent.effort) is some(reason) {
    expect reply.text_at("error")
      == if reason is :over_budget { "over_budget" } else { "not_found" }
    @met.add(reason)
  } else if cut is :whole | :foreign {
    expect reply.text_at("error") == "not_a_trim"
    @met.add(:not_a_trim)
  } else {
    @trims[position].given.is_reported = true
    @take_report(given, work, sent, reply)
    expect reply.contains("trimmed") == (sent.trimmed is not none)
    @take_trim(given, sent.trimmed else return, reply)
  }
}

fn Model.take_trim(edit self, given: ModelClaim, trimmed: SentFind, reply: Reply) {
  (outcome, reached) = (reply.text_at("trimmed.outcome"), Set.of(trimmed.branches))
  if @is_retired(given.seed) {
    expect outcome == "nothing_new"
    @met.add(:trim_of_retired_seed)
  } else if not reached.has_all(@kept(given.seed)) {
    expect outcome == "loses_branches"
    @met.add(:trim_loses_branches)
  } else {
    expect outcome == "queued"
    @waiting.push(Waiting {
      id: reply.text_at("trimmed.id"),
      operations: trimmed.operations,
      always: reached,
      parent: given.seed,
      is_trim: true,
      runs: [ModelRun { worker: @workers[given.who].id, reached }],
      ready_at: @now,
    })
  }
}

fn Model.note_failure(edit self, who: Int, location: Str, operations: List<Text>) {
  if @failures.any(earlier => earlier.location == location) { @met.add(:repeated_failure) }
  @failures.push(ModelFailure { location, operations, worker: @workers[who].id })
}

// Returns the position of the candidate that has waited longest, of those that this worker may run.
fn Model.next_for(self, who: Int) -> Int? {
  List
    .filled_by(@waiting.size, i => i)
    .filter(i => @waiting[i].ready_at <= @now)
    .filter(i => @waiting[i].runs.all(run => run.worker != @workers[who].id))
    .min_by(i => @waiting[i].ready_at)
}

fn Model.has_nothing_new(self, run: ModelRun) -> Bool {
  run.has_failed or @covered().has_all(run.reached)
}

fn Model.is_spent(self, candidate: Waiting) -> Bool {
  if candidate.is_trim { return candidate.runs.size == 3 }
  candidate.runs.size == 3
    or candidate.runs.count(run => @has_nothing_new(run)) >= 2
    or (candidate.parent is not none and @has_nothing_new(candidate.runs[0]))
}

fn Model.drop_overtaken(edit self, who: Int) {
  for _ in 0..10 {
    next = @next_for(who) else return
    if not @is_spent(@waiting[next]) { return }
    dropped = @waiting.remove(next)
    @met.add(if dropped.parent is none { :overtaken_starter } else { :overtaken_candidate })
  }
}

// Returns true if the worker was given a check.
fn Model.start_check(edit self, who: Int) -> Bool {
  reply = start_check(@workers[who].client, @name)
  if @turns_away(who, reply) { return false }
  if @is_full() {
    expect reply.status() == 204
    if @next_for(who) is not none { @met.add(:no_check_while_full) }
    return false
  }

  @drop_overtaken(who)
  expect reply.status() == if @next_for(who) is none { 204 } else { 201 }
  candidate = @waiting.remove(@next_for(who) else return false)
  expect reply.text_at("id") == candidate.id
  expect reply.json_at("operations") == json.encode(candidate.operations)
  if candidate.checker is some(other) and other != who { @met.add(:check_passed_on) }
  @checks.push(ModelCheck { who, id: candidate.id, always: candidate.always })
  @waiting.push(Waiting { ..candidate, checker: who, ready_at: @now + 10 })
  true
}

data SentLocation is Json { location: Text }
data SentResult is Json { branches: List<Int>, failure: SentLocation? = none }

fn write_result(always: Set<Int>, ending: Ending) -> SentResult {
  match ending {
    :steady => SentResult { branches: always.keys() }
    :flaky(branch) => SentResult { branches: reached_by(always, branch).keys() }
    :wrong(branches) => SentResult { branches: branches.map(branch => Int(branch)) }
    :failed(at) => SentResult {
      branches: always.keys(),
      failure: SentLocation { location: at.name },
    }
  }
}

fn Model.finish_check(edit self, age: Age, ending: Ending) {
  position = @checks.size - 1 - age
  ModelCheck { who, id, always, is_finished } = copy @checks.get(position) else return
  sent = write_result(always, ending)
  reply = @workers[who].client.post("/builds/{@name}/checks/{id}", json.encode(sent))
  if @turns_away(who, reply) { return }
  held = @waiting.find_where(candidate => candidate.id == id and candidate.checker == who) else {
    expect reply.status() == 404
    if is_finished {
      @met.add(:second_result)
    } else if @waiting.any(candidate => candidate.id == id) {
      @met.add(:result_after_passing_on)
    }

    return
  }

  if @is_full() and not @waiting[held].runs.is_empty() and sent.failure is none {
    expect reply.text_at("error") == "build_full"
    @met.add(:result_while_full)
    return
  }

  candidate = @waiting.remove(held)
  @checks[position].is_finished = true
  if candidate.ready_at <= @now { @met.add(:late_result) }
  outcome = @take_run(candidate, ModelRun {
    worker: @workers[who].id,
    reached: Set.of(sent.branches),
    has_failed: sent.failure is not none,
  })

  if sent.failure is some(failure) {
    expect reply.text_at("outcome") == "failed"
    @note_failure(who, failure.location, candidate.operations)
    @met.add(:failed_check)
  } else {
    expect reply.text_at("outcome") == outcome
  }
}

fn Model.check(edit self, who: Int, ending: Ending) {
  if @start_check(who) { @finish_check(0, ending) }
}

fn Model.agree(self, candidate: Waiting, a: ModelRun, b: ModelRun) -> Bool {
  shared = a.reached.intersection(b.reached)
  is_enough = if candidate.is_trim and candidate.parent is some(seed) {
    shared.has_all(@kept(seed))
  } else {
    not @covered().has_all(shared)
  }

  not a.has_failed
    and not b.has_failed
    and is_enough
    and shared.size >= a.reached.difference(shared).size
    and shared.size >= b.reached.difference(shared).size
}

// Returns the outcome.
fn Model.take_run(edit self, candidate: Waiting, run: ModelRun) -> Text {
  if candidate.runs.find_where(earlier => @agree(candidate, earlier, run)) is some(i) {
    if candidate.runs.size == 2 {
      @met.add(if i == 0 { :first_and_third_agree } else { :second_and_third_agree })
    }

    @admit(candidate, candidate.runs[i], run)
    return "admitted"
  }

  next = Waiting { ..candidate, runs: candidate.runs + [run], checker: none, ready_at: @now }
  if @is_spent(next) {
    if next.runs.size == 3 {
      @met.add(:no_two_of_three_agree)
    } else if next.parent is none {
      @met.add(:two_runs_with_nothing_new)
    }

    return "nothing_new"
  }

  @waiting.push(next)
  if candidate.runs.is_empty() { "awaiting_second_run" } else { "awaiting_third_run" }
}

fn Model.admit(edit self, candidate: Waiting, first: ModelRun, run: ModelRun) {
  branches = first.reached.intersection(run.reached)
  if candidate.parent is some(parent) {
    if @seeds[parent].is_resting and not @is_retired(parent) { @met.add(:waking) }
    @seeds[parent].fruitless_effort = 0
    @seeds[parent].is_resting = false
  }

  (covered, seeds, total) = (@covered(), @collection().size, @operations())
  focused = @focused()
  Waiting { id, operations, parent, is_trim, .. } = candidate
  ran_by = (candidate.runs + [run]).map(made => copy made.worker)
  @seeds.push(ModelSeed {
    id,
    operations,
    branches,
    parent,
    is_trim,
    workers: (first.worker, run.worker),
    ran_by,
  })

  if @collection().size < @seeds.size { @met.add(:retirement) }
  if focused.any(i => @is_retired(i)) { @met.add(:focused_seed_retired) }
  if is_trim and parent is some(i) {
    expect @is_retired(i) and @collection().size <= seeds and @operations() < total
    @met.add(if @covered() == covered { :trim_admitted } else { :trim_with_a_new_branch })
    if @seeds[i].is_trim { @met.add(:trim_of_a_trim) }
  }

  left = @waiting.filter(it => not (it.is_trim and it.parent is some(i) and @is_retired(i)))
  if left.size < @waiting.size { @met.add(:trim_dropped_with_seed) }
  @waiting = left
  if @covered() == covered { return }
  @points.push(ShownPoint {
    covered_branches: @covered().size,
    seed: id,
    seeds: @collection().size,
    claims: @claims.size,
    effort: @effort,
  })
}

data ShownBuild is Json {
  focus: List<Int>,
  is_open: Bool,
  is_full: Bool,
  covered_branches: Int,
  seeds: Int,
  focused_seeds: Int,
  operations: Int,
  retired_seeds: Int,
  waiting_candidates: Int,
  failure_locations: Int,
  claims: Int,
  effort: Int,
}

data ShownSeed is Json {
  id: Text,
  status: Text,
  turns: Int?,
  fruitless_effort: Int?,
  operations: List<Text>,
  branches: List<Int>?,
  parent: Text?,
  first_worker: Text,
  second_worker: Text,
}

data ShownCandidate is Json { id: Text, operations: List<Text>, first_worker: Text? }
data ShownBranch is Json { branch: Int, seed_count: Int }
data ShownPoint is Json { covered_branches: Int, seed: Text, seeds: Int, claims: Int, effort: Int }
data ShownSighting is Json { operations: List<Text>, worker: Text }

data ShownGroup is Json {
  location: Text,
  count: Int,
  first: ShownSighting,
  shortest: ShownSighting,
}

fn Model.get(self, path: Str) -> Reply { maintainer().get("/builds/{@name}{path}") }

fn Model.listed<T: Json + Owned>(self, path: Str) -> List<T> {
  json.decode<List<T>>(@get(path).json_at("items"))
}

fn Model.shown_seed(self, i: Int) -> ShownSeed {
  (seed, is_retired) = (@seeds[i], @is_retired(i))
  ShownSeed {
    id: seed.id,
    status: if is_retired { "retired" } else if seed.is_resting { "resting" } else { "active" },
    turns: if is_retired { none } else { seed.turns },
    fruitless_effort: if is_retired { none } else { seed.fruitless_effort },
    operations: seed.operations,
    branches: seed.branches.keys().sorted(),
    parent: seed.parent.map(parent => copy @seeds[parent].id),
    first_worker: seed.workers.0,
    second_worker: seed.workers.1,
  }
}

fn Model.shown_group(self, location: Str) -> ShownGroup? {
  seen = @failures
    .filter(failure => failure.location == location)
    .map(failure => ShownSighting { operations: failure.operations, worker: failure.worker })
  shortest = try seen.min_by(sighting => sighting.operations.size)
  ShownGroup { location, count: seen.size, first: seen[0], shortest }
}

fn Model.expect_same(self) {
  collection = @collection()
  groups = Location.all.filter_map(location => @shown_group(location.name))
  expect json.decode<ShownBuild>(@get("").body) == ShownBuild {
    focus: @focus.keys().sorted(),
    is_open: @is_open,
    is_full: @is_full(),
    covered_branches: @covered().size,
    seeds: collection.size,
    focused_seeds: @focused().size,
    operations: @operations(),
    retired_seeds: @seeds.size - collection.size,
    waiting_candidates: @waiting.size,
    failure_locations: groups.size,
    claims: @claims.size,
    effort: @effort,
  }

  expect @listed<ShownGroup>("/failures") == groups
  expect @listed<ShownPoint>("/coverage") == @points
  expect @listed<ShownBranch>("/branches") == @covered()
    .keys()
    .sorted()
    .map(branch => { ShownBranch { branch, seed_count: @seed_count(branch) } })

  expect @listed<ShownCandidate>("/candidates") == @waiting.sorted_by(it => it.id[..]).map(it => {
    ShownCandidate { id: it.id, operations: it.operations, first_worker: it.runs.first()?.worker }
  })

  in_collection = collection.map(i => ShownSeed { ..@shown_seed(i), branches: none })
  expect @listed<ShownSeed>("/seeds") == in_collection
  for i, seed in @seeds {
    expect json.decode<ShownSeed>(@get("/seeds/{seed.id}").body) == @shown_seed(i)
  }

  expect Set.of(collection.flat_map(i => @seeds[i].branches.keys())) == @covered()
}

data ShownWorker is Json { id: Text, is_revoked: Bool, agreed: Int, outvoted: Int }

fn expect_same_workers(builds: [Model]) {
  seeds = builds.flat_map(build => copy build.seeds)
  shown = json.decode<List<ShownWorker>>(maintainer().get("/workers").json_at("items"))
  expect shown == builds[0].workers.map(worker => {
    agreed = seeds.count(seed => seed.workers.0 == worker.id or seed.workers.1 == worker.id)
    ran = seeds.count(seed => seed.ran_by.has(worker.id))
    ShownWorker { id: worker.id, is_revoked: worker.is_revoked, agreed, outvoted: ran - agreed }
  })
}

fn act(edit builds: List<Model>, action: Action) {
  match action {
    :add_starter(which, sample) => builds[which].add_starter(sample)
    :claim(which, who) => _ = builds[which].claim_seed(who)
    :report(which, age, sender, work) => builds[which].report(age, sender, work)
    :vary(which, who, work) => if builds[which].claim_seed(who) {
      builds[which].report(0, none, work)
    }
    :ask_for_trim(which, who) => _ = builds[which].ask_for_trim(who)
    :report_trim(which, age, sender, work, cut) => builds[which].report_trim(age, sender, work, cut)
    :trim(which, who, cut) => if builds[which].ask_for_trim(who) {
      builds[which].report_trim(0, none, Work {}, cut)
    }
    :start_check(which, who) => _ = builds[which].start_check(who)
    :finish_check(which, age, ending) => builds[which].finish_check(age, ending)
    :check(which, who, ending) => builds[which].check(who, ending)
    :settle(which) => for who in 0..4 { builds[which].check(who, :steady) }
    :discard(which) => builds[which].discard()
    :discard_failures(which, location) => builds[which].discard_failures(location.name)
    :revoke(who) => {
      expect maintainer().delete("/workers/{builds[0].workers[who].id}").status() == 204
      for edit build in builds { build.note_revoked(who) }
    }
    :open_or_close(which) => {
      builds[which].is_open = not builds[which].is_open
      builds[which].send_settings()
    }
    :raise_turn_within(which) => {
      builds[which].turn_within += 1
      builds[which].send_settings()
    }
    :set_rest_after(which, effort) => {
      builds[which].rest_after = effort.runs * 2
      builds[which].send_settings()
    }
    :set_focus(which, branches) => builds[which].set_focus(branches.map(branch => Int(branch)))
    :wait(delay) => {
      move_clock(1m * delay.minutes)
      for edit build in builds { build.now += delay.minutes }
    }
    :crash => {
      power_loss()
      start([])
    }
  }
}

// Gives each build a long seed, so that there's something to vary and to retire, and then takes
// these actions. Returns the situations that the model met.
fn play(actions: [Action]) -> Set<Situation> {
  workers = ["ann", "bo", "cy", "di"].map(name => {
    client = new_worker(name)
    Volunteer { id: worker_id(name), client }
  })

  var builds: List<Model> = [
    Model { name: "v1", workers, turn_within: 5 },
    Model { name: "v10", workers, turn_within: 2 },  // This one is soon full.
  ]
  for which in 0..2 {
    add_build(builds[which].name, builds[which].turn_within, builds[which].rest_after)
    act(edit builds, :add_starter(which, Sample { length: 3, always: [0] }))
    act(edit builds, :settle(which))
  }

  for action in actions {
    act(edit builds, action)
    for build in builds { build.expect_same() }
    expect_same_workers(builds)
  }

  builds[0].met.union(builds[1].met)
}

test "the server agrees with a plain model of two builds" (actions: Actions) {
  set_time_limit(120s)
  with_server(() => _ = play(actions))
}

// Leaves finds waiting in both builds, and claims and checks that the next wait may end.
fn busy_start() -> List<Action> {
  finds: Samples = [Sample { length: 2, always: [0, 1] }, Sample { length: 3, always: [2] }]
  var actions: List<Action> = [:claim(0, 1), :claim(1, 1), :wait(:long)]
  for which in 0..2 {
    actions.push(:vary(which, 0, Work { finds }))
    actions.push(:vary(which, 2, finding(1, [1, 3])))
    for who in [1, 3] { actions.push(:start_check(which, who)) }
  }

  actions + [:wait(:short)]
}

test "it also agrees when the actions start in the middle of things" (actions: Actions) {
  set_time_limit(120s)
  with_server(() => _ = play(busy_start() + actions))
}

// Leaves a trim waiting in each build, and another out in the first.
fn trimming_start() -> List<Action> {
  [
    :add_starter(0, Sample { length: 3, always: [0, 1, 2] }),
    :settle(0),
    :trim(0, 0, :faithful),
    :trim(1, 1, :faithful),
    :ask_for_trim(0, 1),
  ]
}

test "it also agrees when they start in the middle of trimming" (actions: Actions) {
  set_time_limit(120s)
  with_server(() => _ = play(trimming_start() + actions))
}

// Leaves the first build focused on one of its three seeds.
fn focused_start() -> List<Action> {
  [
    :add_starter(0, Sample { length: 3, always: [1] }),
    :add_starter(0, Sample { length: 2, always: [2] }),
    :settle(0),
    :settle(0),
    :set_focus(0, [1, 5]),
  ]
}

test "it also agrees when they start with a focus" (actions: Actions) {
  set_time_limit(120s)
  with_server(() => _ = play(focused_start() + actions))
}

// Generated actions seldom line up for the rarer situations, so these stories do.
fn expect_to_meet(situations: [Situation], story: [Action]) {
  with_server(() => {
    met = play(story)
    expect situations.filter(situation => not met.has(situation)) == []
  })
}

fn finding(length: Length, take always: List<Branch>) -> Work {
  Work { finds: [Sample { length, always }] }
}

test "they agree on reports that are late, repeated, someone else's or over the budget" {
  work = Work { ..finding(1, [0, 1]), failures: [(:inode, 3), (:inode, 2)] }
  expect_to_meet(
    [
      :over_budget,
      :report_by_another,
      :second_report,
      :late_report,
      :repeated_failure,
      :retirement,
      :report_on_retired_seed,
    ],
    [
      :claim(0, 0),
      :claim(0, 0),
      :claim(0, 0),
      :claim(1, 0),
      :report(0, 0, none, Work { ..work, effort: :too_much }),
      :report(0, 0, 1, work),
      :report(0, 0, none, work),
      :crash,
      :report(0, 0, none, work),
      :settle(0),
      :wait(:long),
      :report(0, 1, none, work),
      :wait(:long),
      :report(0, 2, none, work),
    ],
  )
}

test "they agree on failures that are discarded, and then seen again" {
  expect_to_meet(
    [:discarded_failures],
    [
      :vary(0, 0, Work { failures: [(:inode, 1), (:journal, 1)] }),
      :vary(1, 0, Work { failures: [(:inode, 1)] }),
      :discard_failures(0, :inode),
      :crash,
      :discard_failures(0, :inode),
      :vary(0, 1, Work { failures: [(:inode, 3)] }),
    ],
  )
}

test "they agree on resting and waking" {
  tiring: List<Action> = [
    :vary(0, 0, Work {}),
    :vary(0, 0, Work { effort: :half }),
    :claim(0, 0),
    :add_starter(0, Sample { length: 3, always: [1] }),
    :settle(0),
    :report(0, 0, none, finding(3, [2])),
    :crash,
  ]

  claims = List<Action>.filled(6, :claim(0, 1))
  waking: List<Action> = [:settle(0), :set_rest_after(0, :half), :vary(0, 0, Work {})]
  expect_to_meet([:reserved_turn_while_resting, :waking], tiring + claims + waking)
}

test "they agree on checks that pass to another worker, end late or twice, or fail" {
  expect_to_meet(
    [:check_passed_on, :result_after_passing_on, :late_result, :second_result, :failed_check],
    [
      :vary(0, 0, finding(2, [1])),
      :start_check(0, 1),
      :wait(:short),
      :start_check(0, 2),
      :wait(:short),
      :start_check(0, 2),
      :finish_check(0, 1, :steady),
      :wait(:long),
      :finish_check(0, 0, :flaky(2)),
      :finish_check(0, 0, :steady),
      :vary(0, 0, finding(2, [2])),
      :check(0, 1, :failed(:journal)),
    ],
  )
}

test "they agree on each way that two or three runs can decide a candidate" {
  expect_to_meet(
    [
      :first_and_third_agree,
      :second_and_third_agree,
      :no_two_of_three_agree,
      :two_runs_with_nothing_new,
    ],
    [
      :vary(0, 0, finding(3, [1])),
      :check(0, 1, :wrong([])),
      :crash,
      :settle(0),
      :vary(0, 0, Work { finds: [Sample { length: 3, always: [], flaky: 5 }] }),
      :check(0, 1, :wrong([2])),
      :check(0, 2, :wrong([2, 3])),
      :vary(0, 0, finding(3, [3])),
      :check(0, 1, :wrong([0, 1, 2, 3, 4, 5])),
      :check(0, 2, :failed(:inode)),
      :add_starter(0, Sample { length: 1, always: [0] }),
      :check(0, 0, :failed(:inode)),
      :settle(0),
    ],
  )
}

test "they agree on candidates that are overtaken while they wait for a third run" {
  expect_to_meet(
    [:overtaken_starter, :overtaken_candidate],
    [
      :add_starter(0, Sample { length: 3, always: [1] }),
      :check(0, 0, :steady),
      :check(0, 1, :wrong([])),
      :vary(0, 0, finding(3, [1])),
      :check(0, 1, :wrong([2])),
      :vary(0, 0, finding(3, [1])),
      :check(0, 1, :steady),
      :check(0, 2, :steady),
    ],
  )
}

test "they agree on a build that's full, and then has room again" {
  expect_to_meet(
    [:result_while_full, :no_check_while_full, :overtaken_candidate],
    [
      :vary(1, 0, finding(3, [1])),
      :vary(1, 0, finding(3, [2])),
      :vary(1, 0, finding(1, [1])),
      :start_check(1, 1),
      :start_check(1, 2),
      :finish_check(1, 1, :steady),
      :finish_check(1, 0, :steady),
      :start_check(1, 3),
      :raise_turn_within(1),
      :start_check(1, 3),
      :finish_check(1, 0, :steady),
    ],
  )
}

test "they agree on a closed build, and on the work that it takes once it's reopened" {
  work: List<Action> = [
    :add_starter(0, Sample { length: 1, always: [4] }),
    :report(0, 0, none, finding(1, [5])),
    :finish_check(0, 0, :steady),
    :start_check(0, 1),
    :claim(0, 1),
  ]

  closing: List<Action> = [:claim(0, 1), :open_or_close(0)]
  story = busy_start() + closing + work + [:open_or_close(0)] + work
  expect_to_meet([:refused_while_closed], story)
}

test "they agree on what a revoked worker leaves behind" {
  expect_to_meet(
    [:find_revoked, :run_revoked, :refused_after_revoking],
    [
      :add_starter(0, Sample { length: 1, always: [4] }),
      :check(0, 0, :steady),
      :vary(0, 0, Work { ..finding(1, [1]), failures: [(:inode, 1)] }),
      :vary(1, 0, finding(1, [1])),
      :vary(1, 1, finding(1, [2])),
      :start_check(1, 2),
      :start_check(1, 0),
      :claim(0, 0),
      :revoke(0),
      :report(0, 0, none, finding(1, [3])),
      :finish_check(1, 0, :steady),
      :finish_check(1, 1, :steady),
      :wait(:long),
      :settle(0),
      :settle(1),
    ],
  )
}

test "they agree on candidates that a revoked worker had run, even once the build is full" {
  expect_to_meet(
    [:run_revoked, :result_while_full],
    [
      :add_starter(1, Sample { length: 3, always: [1] }),
      :check(1, 0, :steady),
      :vary(1, 1, finding(3, [2])),
      :check(1, 0, :wrong([])),
      :start_check(1, 1),
      :start_check(1, 2),
      :vary(1, 1, finding(3, [3])),
      :check(1, 3, :steady),
      :finish_check(1, 1, :steady),
      :revoke(0),
      :finish_check(1, 1, :steady),
      :finish_check(1, 2, :steady),
      :raise_turn_within(1),
      :finish_check(1, 1, :wrong([])),
      :settle(1),
    ],
  )
}

test "they agree on trims that are admitted, with or without a new branch, and trimmed again" {
  expect_to_meet(
    [:trim_admitted, :trim_with_a_new_branch, :trim_of_a_trim, :second_and_third_agree],
    trimming_start() + [
      :report_trim(0, 0, none, finding(1, [4]), :reaching([1, 2, 5])),
      :crash,
      :settle(0),
      :settle(0),
      :trim(0, 0, :only_kept),
      :check(0, 1, :failed(:inode)),
      :settle(0),
      :check(1, 0, :wrong([0, 1, 2])),
      :check(1, 2, :wrong([0, 1, 2, 3])),
    ],
  )
}

test "they agree on trims that are refused, lose branches or have had both their reports" {
  expect_to_meet(
    [
      :not_a_trim,
      :over_budget,
      :report_by_another,
      :late_report,
      :second_report,
      :trim_loses_branches,
      :trimmed_twice,
      :trimmer_revoked,
    ],
    [
      :ask_for_trim(0, 0),
      :report_trim(0, 0, none, finding(1, [1]), :whole),
      :report_trim(0, 0, none, Work { effort: :too_much }, :faithful),
      :report_trim(0, 0, 1, Work {}, :faithful),
      :wait(:long),
      :report_trim(0, 0, none, Work {}, :faithful),
      :trim(0, 0, :reaching([1])),
      :report_trim(0, 0, none, Work {}, :faithful),
      :trim(0, 1, :nothing),
      :ask_for_trim(0, 2),
      :revoke(0),
      :trim(0, 2, :faithful),
    ],
  )
}

test "they agree on trims whose seeds are retired while they're out or waiting" {
  expect_to_meet(
    [:trim_dropped_with_seed, :trim_of_retired_seed],
    trimming_start() + [
      :start_check(0, 3),
      :add_starter(0, Sample { length: 1, always: [0, 1, 2, 3] }),
      :check(0, 0, :steady),
      :check(0, 1, :steady),
      :finish_check(0, 2, :steady),
      :report_trim(0, 0, none, finding(2, [4]), :faithful),
    ],
  )
}

test "they agree on a focus whose seed rests, and is then retired" {
  claims = List<Action>.filled(6, :claim(0, 1))
  tiring = List<Action>.filled(5, :vary(0, 0, Work {}))
  replacing: List<Action> = [
    :set_focus(0, [1]),
    :crash,
    :add_starter(0, Sample { length: 1, always: [1, 3] }),
    :settle(0),
  ]

  expect_to_meet(
    [
      :first_turn_outside_focus,
      :reserved_turn_outside_focus,
      :focus_all_resting,
      :focused_seed_retired,
    ],
    focused_start() + claims + tiring + claims + replacing + claims,
  )
}
