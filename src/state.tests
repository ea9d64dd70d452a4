// These tests break each rule on purpose. The routes never do, so nothing else would notice if a
// rule were weakened.
import ./corpus
import ./failures
import ./schedule
import ./tables { admit_seed, admit_trim, collection, new_state, seed_of }

// Seed "s" covers branch 1. Ann has run candidate "c", and it's now with Bo.
fn starting_state() -> State {
  var state = new_state(turn_within: 3)
  for name in ["ann", "bo", "cy"] { state.workers.insert(name, Worker { name, key_hash: name }) }
  admit_seed(edit state, "s", 2, [1])
  state.candidates.insert(("v1", "c"), candidate_run_by("ann"))
  state
}

fn candidate_run_by(worker: Str) -> Candidate {
  first_run = Run { worker, branches: [1, 2] }
  Candidate { operations: ["sync"], first_run, checker: "bo", ready_at: Moment.epoch() }
}

// Returns the name of the first rule that this edit breaks, or "".
fn broken_by<E>(
  user: Str,
  make_edit: fn(edit State) fails E,
  before: State = starting_state(),
) -> Text {
  role = if user == "mia" { 1 } else { 0 }
  var after = copy before, tx = saved_state.fake_tx(user, Moment.epoch(), role)
  make_edit(edit after)
  saved_state.run_rules(before, after, edit tx)
  tx.broken_rule.map(broken => "{broken.text()}") else ""
}

// Returns the state once this worker's run of "c" has been saved for judging.
fn with_unjudged(state: State, branches: List<BranchId> = [1, 2], worker: Str = "bo") -> State {
  var saved = copy state
  saved.add_unjudged("v1", "c", Run { worker, branches })
  saved
}

// The same as broken_by, for an edit that's made for nobody once Bo's run has been saved.
fn broken_by_judging<E>(
  make_edit: fn(edit State) fails E,
  before: State = starting_state(),
  reached: List<BranchId> = [1, 2],
) -> Text {
  broken_by("", make_edit, with_unjudged(before, reached))
}

test "a seed needs a second worker, and a new branch that the first reached" {
  rule = "a seed is added only"
  expect broken_by_judging(state => admit_seed(edit state, "c", 1, [1, 2])) == ""
  expect broken_by_judging(state => admit_seed(edit state, "d", 1, [1, 2])).contains(rule)
  expect broken_by_judging(state => admit_seed(edit state, "c", 2, [1, 2])).contains(rule)
  expect broken_by_judging(state => admit_seed(edit state, "c", 1, [2, 3]), reached: [2, 3])
    .contains(rule)
  expect broken_by_judging(state => state.seeds.insert(("v1", "c"), seed_of(1, [1]))).contains(rule)
  expect broken_by_judging(state => state.seeds.remove(("v1", "s"))).contains(rule)

  run_by_cy = with_unjudged(starting_state(), worker: "cy")
  expect broken_by("", state => admit_seed(edit state, "c", 1, [1, 2]), run_by_cy).contains(rule)

  var found_by_bo = starting_state()
  found_by_bo.candidates.put(("v1", "c"), candidate_run_by("bo"))
  expect broken_by_judging(state => admit_seed(edit state, "c", 1, [2]), found_by_bo).contains(rule)
}

test "a seed needs a later run that an earlier change saved, and half or more of its branches" {
  rule = "a seed is added only"
  expect broken_by("bo", state => {
    state.add_unjudged("v1", "c", Run { worker: "bo", branches: [1, 2] })
    admit_seed(edit state, "c", 1, [1, 2])
  }).contains(rule)

  (reached, is_allowed) =
    each<(List<BranchId>, Bool)>(([1, 2, 3, 4], true), ([1, 2, 3, 4, 5], false), ([2], false))

  broken = broken_by_judging(state => admit_seed(edit state, "c", 1, [1, 2]), reached: reached)
  expect if is_allowed { broken == "" } else { broken.contains(rule) }
}

test "a run is saved for judging only once, by the worker that has the check, in its own name" {
  rule = "a run is saved for judging only"
  (user, worker, checker, is_allowed) = each(
    ("bo", "bo", "bo", true),
    ("bo", "cy", "bo", false),
    ("cy", "cy", "bo", false),
    ("ann", "ann", "ann", false),
  )

  var before = starting_state()
  _ = before.candidates.update(("v1", "c"), candidate => candidate.checker = checker)
  run = Run { worker, branches: [1] }
  broken = broken_by(user, state => state.add_unjudged("v1", "c", run), before)
  expect if is_allowed { broken == "" } else { broken.contains(rule) }

  other = Run { worker: "bo", branches: [3] }
  expect broken_by(
    "bo",
    state => state.unjudged.put(("v1", "c"), other),
    with_unjudged(starting_state()),
  ).contains(rule)
}

test "a run that's been judged is recorded just as it was saved" {
  (branch, is_allowed) = each((7, true), (8, false))
  second_run = Run { worker: "bo", branches: [u32(branch)] }
  disputed = Candidate { ..candidate_run_by("ann"), second_run, checker: none }
  broken = broken_by_judging(state => state.candidates.put(("v1", "c"), disputed), reached: [7])
  expect if is_allowed { broken == "" } else { broken.contains("a run is recorded only") }
}

test "a seed needs at least half of the earlier run's branches" {
  (reached, is_allowed) = each((4, true), (5, false))
  var before = starting_state()
  first_run = Run { worker: "ann", branches: List.filled_by(reached, i => u32(i)) }
  before.candidates.put(("v1", "c"), Candidate { ..candidate_run_by("ann"), first_run })
  broken = broken_by_judging(state => admit_seed(edit state, "c", 1, [1, 2]), before)
  expect if is_allowed { broken == "" } else { broken.contains("a seed is added only") }
}

// As in starting_state, but Cy has also run "c", and reached other branches.
fn disputed_state() -> State {
  var state = starting_state()
  second_run = Run { worker: "cy", branches: [1, 3] }
  state.candidates.put(("v1", "c"), Candidate { ..candidate_run_by("ann"), second_run })
  state
}

test "a third run's seed has the branches of one earlier run, and names that run's worker" {
  (first_worker, branches, rule) = each(
    ("ann", [1, 2], ""),
    ("cy", [1, 3], ""),
    ("cy", [2, 3], "a seed is added only"),
    ("ann", [1, 3], "a seed names"),
    ("cy", [1, 2], "a seed names"),
  )

  seed = Seed { ..seed_of(1, branches.map(branch => u32(branch))), first_worker }
  broken = broken_by_judging(state => corpus.admit(edit state, "v1", "c", seed), disputed_state(), [
    1, 2, 3,
  ])
  expect if rule == "" { broken == "" } else { broken.contains(rule) }
}

test "a worker that made either earlier run can't admit the candidate" {
  user = each("ann", "cy")
  var before = disputed_state()
  _ = before.candidates.update(("v1", "c"), candidate => candidate.checker = user)
  seed = Seed { ..seed_of(1, [1, 2]), second_worker: user }
  before = with_unjudged(before, worker: user)
  expect broken_by("", state => corpus.admit(edit state, "v1", "c", seed), before)
    .contains("a seed is added only")
}

test "a seed can't name other workers or another parent" {
  seed = seed_of(1, [1, 2])
  wrong = each(
    Seed { ..seed, first_worker: "cy" },
    Seed { ..seed, second_worker: "cy" },
    Seed { ..seed, first_worker: "bo", second_worker: "ann" },
    Seed { ..seed, parent: "s" },
  )

  expect broken_by_judging(state => corpus.admit(edit state, "v1", "c", wrong))
    .contains("a seed names the two workers")
}

test "a find can't be admitted once its worker has been revoked" {
  is_revoked = each(true, false)
  var before = starting_state()
  before.candidates.put(("v1", "c"), Candidate { ..candidate_run_by("ann"), parent: "s" })
  if is_revoked {
    before.workers.put("ann", Worker { name: "ann", key_hash: none })
  }

  seed = Seed { ..seed_of(1, [1, 2]), parent: "s" }
  broken = broken_by_judging(state => corpus.admit(edit state, "v1", "c", seed), before)
  expect if is_revoked { broken.contains("a revoked worker's find") } else { broken == "" }
}

test "a seed can't rest on a revoked worker's run, or be a revoked worker's find that two others ran" {
  (revoked, parent, is_allowed) = each<(Text, Text?, Bool)>(
    ("ann", none, true),
    ("ann", "s", false),
    ("cy", none, false),
    ("bo", none, false),
  )

  var before = disputed_state()
  _ = before.candidates.update(("v1", "c"), candidate => candidate.parent = parent)
  _ = before.workers.update(revoked, worker => worker.key_hash = none)
  seed = Seed { ..seed_of(1, [1, 3]), first_worker: "cy", parent }
  broken = broken_by_judging(state => corpus.admit(edit state, "v1", "c", seed), before, [1, 3])
  expect if is_allowed { broken == "" } else { broken.contains("a revoked worker's find") }
}

test "a run makes way for another only once its worker is revoked, and never if it's a finder's" {
  (revoked, parent, is_allowed) =
    each<(Text, Text?, Bool)>(("ann", none, true), ("ann", "s", false), ("cy", none, false))
  var before = disputed_state()
  _ = before.candidates.update(("v1", "c"), candidate => candidate.parent = parent)
  _ = before.workers.update(revoked, worker => worker.key_hash = none)
  broken = broken_by("bo", state => {
    _ = state.candidates.update(("v1", "c"), candidate => {
      candidate.first_run = replace(edit candidate.second_run, Run { worker: "bo", branches: [] })
    })
  }, before)

  expect if is_allowed { broken == "" } else { broken.contains("a run comes only") }
}

test "nobody records a run in another worker's name" {
  rule = "a run is recorded only"
  var with_cy = starting_state()
  unrun = Candidate { operations: ["sync"], checker: "cy", ready_at: Moment.epoch() }
  with_cy.candidates.put(("v1", "d"), unrun)
  by_cy = Candidate { ..candidate_run_by("cy"), checker: none }
  expect broken_by("cy", state => state.candidates.put(("v1", "d"), by_cy), with_cy) == ""
  expect broken_by("cy", state => state.candidates.put(("v1", "d"), candidate_run_by("ann")))
    .contains(rule)
  expect broken_by("mia", state => state.candidates.put(("v1", "d"), candidate_run_by("mia")))
    .contains(rule)
  swapped = Candidate { ..candidate_run_by("ann"), operations: ["mount"] }
  expect broken_by("cy", state => state.candidates.put(("v1", "c"), swapped)).contains(rule)
}

test "a candidate's sequence and parent can't change, even with its first run" {
  var before = starting_state()
  _ = before.candidates.update(("v1", "c"), candidate => candidate.first_run = none)
  ran = candidate_run_by("bo")
  expect broken_by("bo", state => state.candidates.put(("v1", "c"), ran), before) == ""
  changed = each(
    Candidate { ..ran, operations: ["mount"] },
    Candidate { ..ran, first_run: none, operations: ["mount"] },
    Candidate { ..ran, first_run: none, parent: "s" },
  )

  expect broken_by("bo", state => state.candidates.put(("v1", "c"), changed), before)
    .contains("a candidate keeps")
}

test "a check can't be given in another worker's name, or to a maintainer" {
  (user, checker, is_allowed) =
    each(("cy", "cy", true), ("ann", "cy", false), ("mia", "mia", false))
  given = Candidate { ..candidate_run_by("ann"), checker }
  broken = broken_by(user, state => state.candidates.put(("v1", "c"), given))
  expect if is_allowed { broken == "" } else { broken.contains("a check is given only") }
}

test "a covered branch can't be dropped, and nor can the seed that keeps it" {
  rule = "a covered branch keeps"
  expect broken_by("bo", state => state.branches.remove(("v1", 1))).contains(rule)
  expect broken_by("bo", state => state.rotation.remove(("v1", "s"))).contains(rule)
  unkept = Branch { keeper: "nobody", keeper_length: 1, seed_count: 1 }
  expect broken_by("bo", state => state.branches.put(("v1", 1), unkept)).contains(rule)
}

test "a branch can't pass to a seed that's as long or longer, whatever length is recorded" {
  (length, is_allowed) = each((1, true), (2, false), (3, false))
  var before = starting_state()
  operations = seed_of(length, []).operations
  before.candidates.put(("v1", "c"), Candidate { ..candidate_run_by("ann"), operations })
  broken = broken_by_judging(state => {
    admit_seed(edit state, "c", length, [1, 2])
    state.branches.put(("v1", 1), Branch { keeper: "c", keeper_length: 1, seed_count: 2 })
    state.rotation.remove(("v1", "s"))
  }, before)

  expect if is_allowed { broken == "" } else { broken.contains("a branch passes only") }
}

test "a retired seed can't come back, and nor can one that was never admitted get turns" {
  var before = starting_state()
  admit_seed(edit before, "c", 1, [1, 2])
  expect collection(before) == ["c"]
  id = each("s", "nobody")
  expect broken_by("bo", state => schedule.enter(edit state, "v1", id, seed_of(2, [1])), before)
    .contains("a retired seed never comes back")
}

test "a seed of one build can't change another's coverage" {
  var before = starting_state()
  before.branches.put(("v2", 1), Branch { keeper: "t", keeper_length: 1, seed_count: 1 })
  broken = broken_by_judging(state => {
    admit_seed(edit state, "c", 1, [1, 2])
    _ = state.branches.update(("v2", 1), branch => branch.seed_count += 1)
  }, before)

  expect broken.contains("coverage changes only")
}

test "coverage over time gets a point only from a seed of its own build, and keeps those it has" {
  key = each(("v2", 2), ("v1", 1))
  point = Milestone { at: Moment.epoch(), seed: "c", seeds: 1, claims: 0, effort: 0 }
  broken = broken_by_judging(state => {
    admit_seed(edit state, "c", 1, [1, 2])
    state.milestones.put(key, point)
  })

  expect broken.contains("coverage changes only")
}

// Builds "v1" and "v2" each have seeds "s" and "t". In each, Ann has claim 1, for "s", and claim 2,
// which has expired. She also has a trim of "s", and one of "t" that has expired.
fn state_with_claims() -> State {
  var state = starting_state()
  admit_seed(edit state, "t", 2, [7])
  state.builds.insert("v2", state.build("v1"))
  for id in ["s", "t"] { corpus.admit(edit state, "v2", id, state.seed("v1", id)) }
  open = OpenClaim { worker: "ann", seed: "s", budget: 9, expires_at: Moment.epoch() + 1h }
  for build in ["v1", "v2"] {
    state.claims.insert((build, 1), open)
    state.claims.insert((build, 2), OpenClaim { ..open, expires_at: Moment.epoch() })
    state.trims.insert((build, "s"), trim_for("ann"))
    state.trims.insert((build, "t"), OpenTrim { ..trim_for("ann"), expires_at: Moment.epoch() })
  }

  state
}

fn trim_for(worker: Str) -> OpenTrim {
  OpenTrim { id: "1", worker, budget: 9, expires_at: Moment.epoch() + 1h }
}

table Yield   | rule: Str {
  effort      | "effort comes only"
  seed_effort | "effort comes only"
  find        | "a run comes only"
  failure     | "a failure comes only"
}

fn Yield.record(self, edit state: State, build: Str, seed: Str) {
  match self {
    :effort => _ = state.builds.update(build, row => row.effort += 5)
    :seed_effort => _ = state.rotation.update((build, seed), row => row.fruitless_effort += 5)
    :find => {
      find = Candidate { ..candidate_run_by("ann"), parent: seed, checker: none }
      state.candidates.insert((build, "d"), find)
    }
    :failure => {
      failure = failures.Failure { operations: ["sync"], location: "a.c:1" }
      failures.record(edit state, build, "ann", failure, Moment.epoch())
    }
  }
}

// Returns the rule that's broken when Ann ends these claims, and records this for the build's seed.
fn broken_by_report(ended: [(Text, Int)], kind: Yield, build: Str, seed: Str = "s") -> Text {
  broken_by("ann", state => {
    for key in ended { state.claims.remove(key) }
    kind.record(edit state, build, seed)
  }, state_with_claims())
}

test "effort, finds and failures go only to the build of the one live claim that's ended" {
  kind = each(Yield.all)
  expect broken_by_report([("v1", 1)], kind, "v1") == ""
  expect broken_by_report([("v1", 1)], kind, "v2").contains(kind.rule)
  expect broken_by_report([("v1", 1), ("v2", 1)], kind, "v2").contains(kind.rule)
  expect broken_by_report([("v1", 2)], kind, "v1").contains(kind.rule)
  expect broken_by_report([], kind, "v1").contains(kind.rule)
}

test "a seed is credited only with the effort and finds of its own claim" {
  kind = each(Yield.seed_effort, :find)
  expect broken_by_report([("v1", 1)], kind, "v1", seed: "t").contains(kind.rule)
}

// The same as broken_by_report, but Ann ends the trims of these seeds.
fn broken_by_trim_report(ended: [Key], kind: Yield, build: Str, seed: Str = "s") -> Text {
  broken_by("ann", state => {
    for key in ended { state.trims.remove(key) }
    kind.record(edit state, build, seed)
  }, state_with_claims())
}

test "a trim's effort, finds and failures go only to the build of the one live trim that's ended" {
  kind = each(Yield.effort, :find, :failure)
  expect broken_by_trim_report([("v1", "s")], kind, "v1") == ""
  expect broken_by_trim_report([("v1", "s")], kind, "v2").contains(kind.rule)
  expect broken_by_trim_report([("v1", "s"), ("v2", "s")], kind, "v2").contains(kind.rule)
  expect broken_by_trim_report([("v1", "t")], kind, "v1", seed: "t").contains(kind.rule)
}

test "a trim's finds are credited only to its seed, and its effort to none" {
  (kind, seed) = each((Yield.find, "t"), (Yield.seed_effort, "s"))
  expect broken_by_trim_report([("v1", "s")], kind, "v1", seed).contains(kind.rule)
}

test "an admission clears the effort of no seed but its parent" {
  (woken, is_allowed) = each(("s", true), ("t", false))
  var before = state_with_claims()
  for id in ["s", "t"] { schedule.record_effort(edit before, "v1", id, 5) }
  before.candidates.put(("v1", "c"), Candidate { ..candidate_run_by("ann"), parent: "s" })
  broken = broken_by_judging(state => {
    corpus.admit(edit state, "v1", "c", Seed { ..seed_of(1, [2]), parent: "s" })
    schedule.record_yield(edit state, "v1", woken)
  }, before)

  expect if is_allowed { broken == "" } else { broken.contains("effort comes only") }
}

test "a check's run or failure goes only to its own build, and from the worker that has it" {
  (user, build, is_allowed) = each(("bo", "v1", true), ("bo", "v2", false), ("cy", "v1", false))
  failed = broken_by(user, state => {
    state.candidates.remove(("v1", "c"))
    Yield.failure.record(edit state, build, "s")
  })

  expect if is_allowed { failed == "" } else { failed.contains("a failure comes only") }

  var before = starting_state()
  _ = before.candidates.update(("v1", "c"), candidate => candidate.first_run = none)
  ran = broken_by(user, state => state.candidates.put((build, "c"), candidate_run_by(user)), before)
  expect if is_allowed { ran == "" } else { ran.contains("a run comes only") }
}

test "a first run can't be replaced, even by the worker that's checking it" {
  expect broken_by("bo", state => state.candidates.put(("v1", "c"), candidate_run_by("bo")))
    .contains("a run comes only")
}

test "a second run is added only by the worker that has the check, in its own name" {
  (user, worker, rule) =
    each(("bo", "bo", ""), ("bo", "cy", "a run is recorded only"), ("cy", "cy", "a run comes only"))

  second_run = Run { worker, branches: [] }
  disputed = Candidate { ..candidate_run_by("ann"), second_run, checker: none }
  broken = broken_by(user, state => state.candidates.put(("v1", "c"), disputed))
  expect if rule == "" { broken == "" } else { broken.contains(rule) }
}

test "a second run can't be replaced or removed, or made by the first run's worker" {
  second_run: Run? = each(some(Run { worker: "bo", branches: [] }), none)
  changed = Candidate { ..candidate_run_by("ann"), second_run }
  expect broken_by("bo", state => state.candidates.put(("v1", "c"), changed), disputed_state())
    .contains("a run comes only")

  var before = starting_state()
  before.candidates.put(("v1", "c"), candidate_run_by("bo"))
  twice = Candidate { ..candidate_run_by("bo"), second_run: Run { worker: "bo", branches: [] } }
  expect broken_by("bo", state => state.candidates.put(("v1", "c"), twice), before)
    .contains("a run comes only")
}

test "a failure can't be recorded by a worker that keeps its check" {
  expect broken_by("bo", state => Yield.failure.record(edit state, "v1", "s"))
    .contains("a failure comes only")
}

// Gives seed "s" a turn, and records the claim as Ann's and as being for `seed`.
fn claim_as_ann(edit state: State, seed: Str) {
  _ = schedule.take_turn(edit state, "v1")
  state.claims.insert(("v1", 1), OpenClaim {
    worker: "ann",
    seed,
    budget: 1,
    expires_at: Moment.epoch(),
  })
}

test "a turn has to be a real claim, and a claim has to be counted" {
  expect broken_by("ann", state => claim_as_ann(edit state, "s")) == ""
  expect broken_by("ann", state => claim_as_ann(edit state, "other")).contains("a seed's wait ends")
  expect broken_by("bo", state => claim_as_ann(edit state, "s")).contains("every claim is counted")

  uncounted = OpenClaim { worker: "ann", seed: "s", budget: 1, expires_at: Moment.epoch() }
  expect broken_by("ann", state => state.claims.insert(("v1", 0), uncounted))
    .contains("every claim is counted")
}

test "only a maintainer changes workers and builds' settings" {
  (user, is_allowed) = each(("mia", true), ("ann", false))
  closed = Build { ..starting_state().build("v1"), is_open: false }
  expect (broken_by(user, state => state.workers.remove("bo")) == "") == is_allowed
  expect (broken_by(user, state => state.builds.put("v1", closed)) == "") == is_allowed
  expect (broken_by(user, state => state.builds.put("v2", closed)) == "") == is_allowed
  expect (broken_by(user, state => schedule.set_focus(edit state, "v1", [1])) == "") == is_allowed
}

test "a change of focus can't also admit, retire, wake or rest a seed" {
  also = each("nothing", "admit", "retire", "wake", "rest")

  // Seed "t" keeps no branch, so no other rule is against retiring it.
  var before = starting_state()
  admit_seed(edit before, "t", 2, [1])
  schedule.record_effort(edit before, "v1", "t", 1_000)
  before = with_unjudged(before)
  broken = broken_by("mia", state => {
    schedule.set_focus(edit state, "v1", [1])
    if also == "admit" { admit_seed(edit state, "c", 1, [1, 2]) }
    if also == "retire" { state.rotation.remove(("v1", "t")) }
    if also == "wake" {
      _ = state.rotation.update(("v1", "t"), row => row.is_resting = false)
    }

    if also == "rest" {
      _ = state.rotation.update(("v1", "s"), row => row.is_resting = true)
    }
  }, before)

  expect if also == "nothing" { broken == "" } else { broken.contains("a change of focus") }
}

test "a claim is ended only by its worker or a maintainer" {
  (user, is_allowed) = each(("ann", true), ("mia", true), ("bo", false))
  var before = starting_state()
  claim_as_ann(edit before, "s")
  expect (broken_by(user, state => state.claims.remove(("v1", 1)), before) == "") == is_allowed
}

test "a trim goes to the worker that asks, and takes the place only of one that has expired" {
  (user, worker, seed, is_allowed) = each(
    ("bo", "bo", "t", true),
    ("bo", "bo", "s", false),
    ("bo", "cy", "t", false),
    ("mia", "mia", "t", false),
  )

  broken =
    broken_by(user, state => state.trims.put(("v1", seed), trim_for(worker)), state_with_claims())
  expect if is_allowed { broken == "" } else { broken.contains("a trim is given only") }
}

test "a trim is ended only by its worker or a maintainer" {
  (user, is_allowed) = each(("ann", true), ("mia", true), ("bo", false))
  broken = broken_by(user, state => state.trims.remove(("v1", "s")), state_with_claims())
  expect if is_allowed { broken == "" } else { broken.contains("only its own trims") }
}

// Returns true if this user may drop candidate "c", which Bo has been given.
fn may_drop(user: Str, before: State) -> Bool {
  broken = broken_by(user, state => state.candidates.remove(("v1", "c")), before)
  expect broken == "" or broken.contains("one worker can't drop")
  broken == ""
}

test "a maintainer's sequence is dropped only on two workers' runs, or by a maintainer" {
  var before = starting_state()
  expect may_drop("bo", before) and not may_drop("cy", before) and not may_drop("ann", before)
  expect may_drop("cy", disputed_state())

  _ = before.workers.update("ann", worker => worker.key_hash = none)
  expect not may_drop("bo", before) and may_drop("mia", before)
  _ = before.candidates.update(("v1", "c"), candidate => candidate.first_run = none)
  expect not may_drop("bo", before)
}

test "a find is dropped only on two other workers' runs, or for a reason that lies with its finder" {
  var before = disputed_state()
  _ = before.candidates.update(("v1", "c"), candidate => candidate.parent = "s")
  expect may_drop("bo", before) and may_drop("ann", before) and not may_drop("cy", before)

  _ = before.workers.update("cy", worker => worker.key_hash = none)
  expect not may_drop("bo", before) and not may_drop("ann", before)

  var overtaken = copy before
  admit_seed(edit overtaken, "t", 1, [2])
  _ = before.workers.update("ann", worker => worker.key_hash = none)
  expect may_drop("bo", overtaken) and may_drop("bo", before)
}

test "a failure group is discarded only by a maintainer, even in a report" {
  var before = state_with_claims()
  Yield.failure.record(edit before, "v1", "s")
  (user, is_allowed) = each(("mia", true), ("ann", false))
  broken = broken_by(user, state => {
    state.claims.remove(("v1", 1))
    state.failures.remove(("v1", "a.c:1"))
  }, before)

  expect if is_allowed { broken == "" } else { broken.contains("only a maintainer discards") }
}

test "the change that revokes a key leaves candidates, claims and trims for a later one" {
  dropped = each("nothing", "candidate", "claim", "trim")
  broken = broken_by("mia", state => {
    _ = state.workers.update("ann", worker => worker.key_hash = none)
    if dropped == "candidate" { state.candidates.remove(("v1", "c")) }
    if dropped == "claim" { state.claims.remove(("v1", 1)) }
    if dropped == "trim" { state.trims.remove(("v1", "s")) }
  }, state_with_claims())

  expect if dropped == "nothing" { broken == "" } else { broken.contains("a change to a worker") }
}

// As in starting_state, but "s" also keeps branch 2, and "c" is Ann's trim of it.
fn state_with_a_trim() -> State {
  var state = new_state()
  for name in ["ann", "bo", "cy"] { state.workers.insert(name, Worker { name, key_hash: name }) }
  admit_seed(edit state, "s", 2, [1, 2])
  state.candidates.insert(("v1", "c"), anns_trim())
  state
}

fn anns_trim() -> Candidate {
  Candidate { ..candidate_run_by("ann"), parent: "s", is_trim: true }
}

test "only a trim is admitted with no new branch, and only with all that its seed keeps" {
  var before = state_with_a_trim()
  expect broken_by_judging(state => admit_trim(edit state, "c", "s", 1, [1, 2]), before) == ""
  expect broken_by_judging(state => admit_trim(edit state, "c", "s", 1, [1]), before)
    .contains("a trim is admitted only with")

  _ = before.candidates.update(("v1", "c"), candidate => candidate.is_trim = false)
  expect broken_by_judging(state => admit_trim(edit state, "c", "s", 1, [1, 2]), before)
    .contains("a seed is added only")
}

test "a trim can't be admitted beside its seed, or after that has been retired" {
  (rule, standing) = ("an admitted trim retires", state_with_a_trim().standing("v1", "s"))
  expect broken_by_judging(state => {
    admit_trim(edit state, "c", "s", 1, [1, 2])
    state.rotation.put(("v1", "s"), standing)
  }, state_with_a_trim()).contains(rule)

  var before = state_with_a_trim()
  admit_seed(edit before, "t", 1, [1, 2, 3])
  before.candidates.put(("v1", "c"), anns_trim())
  expect broken_by_judging(state => admit_trim(edit state, "c", "s", 1, [1, 2]), before)
    .contains(rule)
}

test "a trim is queued only by a report on that seed's trim, and only if it's shorter" {
  (length, ends_trim, is_allowed) = each((1, true, true), (2, true, false), (1, false, false))
  trim = Candidate { ..anns_trim(), operations: seed_of(length, []).operations, checker: none }
  broken = broken_by("ann", state => {
    if ends_trim { state.trims.remove(("v1", "s")) } else { state.claims.remove(("v1", 1)) }
    state.candidates.insert(("v1", "d"), trim)
  }, state_with_claims())

  expect if is_allowed { broken == "" } else { broken.contains("a waiting trim comes") }
}

test "a find can't become a trim" {
  var before = state_with_a_trim()
  _ = before.candidates.update(("v1", "c"), candidate => candidate.is_trim = false)
  expect broken_by("bo", state => state.candidates.put(("v1", "c"), anns_trim()), before)
    .contains("a candidate keeps")
}

test "a trim isn't dropped for having nothing new, but is once its seed is retired" {
  var before = state_with_a_trim()
  expect not may_drop("bo", before)
  admit_seed(edit before, "t", 1, [1, 2, 3])
  before.candidates.put(("v1", "c"), anns_trim())
  expect may_drop("bo", before)
}
