// A check is one run of a candidate, as it's written. The worker isn't told what anyone else
// reached, so it has nothing to copy.
//
// Nor does it get a second guess. An admission takes far more room than a disagreement, so the
// store may refuse one and not the other. A second or third run is therefore saved in one change,
// which ends the check, and only then judged in another, which can be tried until there's room.
import error
import json { Json }
import tasks
import server/config
import server/http { Created, Reply, Request, Response, SignedIn }
import server/rules
import server/verbs { Verbs }
import ./access
import ./corpus
import ./failures { Failure }
import ./schedule
import ./search
import ./sequences { BranchId, Reached, are_ascending, are_same }
import ./state { Candidate, Location, Message, Run, Seed, State, Tallies, Tally, database }

// A worker has a check to itself for this long. After that, another may be given it.
const check_lease = 10m

// How many hopeless candidates one request may drop, which keeps its change short. If there are
// more, the next is handed out, and its result drops it.
const max_dropped = 10

// Second and third runs stop being taken this long before memory is 70% full, since few of their
// seeds would fit.
const spare_memory = 8 << 20

const time_between_tries = 500ms  // at judging the runs that there was no room for

pub fn add_routes(edit router: http.Router<Text>) {
  router.write("POST /builds/:build/checks", start)

  // An admission may retire 20,000 seeds, which takes about the second that a change usually gets.
  router.with(http.Options { max_body: sequences.max_upload, cpu: 30s }, group => {
    group.write("POST /builds/:build/checks/:id", finish)
  })

  router.background(judge_leftovers)
}

data Check is Json { id: Text, operations: List<Text> }

fn start(caller: SignedIn<Text>, request: Request, build: Str) -> Response {
  database.write(request, caller, (state, tx) => {
    worker = access.worker_for(state, tx)
    _ = state.open_build(build)
    if schedule.is_full(state, build) { return http.empty(204) }
    id = next_worth_running(edit state, build, worker, tx.now) else return http.empty(204)
    candidate = state.candidates.get((build, id)) else panic("it was just found")
    state.candidates.put((build, id), Candidate {
      ..candidate,
      checker: worker,
      ready_at: tx.now + check_lease,
    })

    Created(Check { id, operations: candidate.operations }).respond()
  })
}

// Returns the id of the candidate that has waited longest, of those that this worker may run.
fn next_candidate(state: State, build: Str, worker: Str, now: Moment) -> Text? {
  var from = Moment.epoch()
  loop {
    var own_at: Moment? = none
    for row in state.candidates
        .all_by(it => it.ready_at)
        .from((build, from))
        .through((build, now)) {
      // The rows may be large, so this reads each without copying it.
      if not row.read(candidate => candidate.was_run_by(worker)) {
        if not state.unjudged.has(row.key()) { return row.key().1 }
      } else if row.walk_key().1 > from {
        own_at = row.walk_key().1
        break
      }
    }

    from = try skip_own_runs(state, build, worker, try own_at, now)
  }
}

// A worker may have run any number of an import's sequences. This returns the first moment, from
// `from` through `now`, at which a candidate that it hasn't run became ready.
fn skip_own_runs(state: State, build: Str, worker: Str, from: Moment, now: Moment) -> Moment? {
  found = try search.lowest(from.ms(), now.ms(), ms => {
    to = Moment.from_ms(ms)
    ready = state.candidates.all_by(it => it.ready_at).from((build, from)).through((build, to))
    own = state.candidates.all_by(it => it.run_by).from((build, worker, from))
    ready.count() > own.through((build, worker, to)).count()
  })

  Moment.from_ms(found)
}

// Many workers may find the same branch at about the same time. Once one find is admitted, the
// others aren't worth another run. Nor is a find that a revocation has left behind. This drops
// those that come next for the worker, and returns the id of the candidate after them.
fn next_worth_running(edit state: State, build: Str, worker: Str, now: Moment) -> Text? {
  for _ in 0..max_dropped {
    id = try next_candidate(state, build, worker, now)
    stored = state.candidates.get((build, id)) else panic("it was just found")
    is_unwanted =
      state.is_withdrawn(stored) or is_hopeless(state, build, state.without_revoked_runs(stored))
    if not is_unwanted { return id }
    state.candidates.remove((build, id))
  }

  next_candidate(state, build, worker, now)
}

// It takes two runs with nothing new to give up on a candidate, unless one of them is its finder's.
// A trim needs nothing new.
fn is_hopeless(state: State, build: Str, candidate: Candidate) -> Bool {
  if candidate.is_trim { return false }
  first = candidate.first_run else return false
  if not first.is_overtaken(state, build) { return false }
  candidate.parent is not none
    or (candidate.second_run is some(second) and second.is_overtaken(state, build))
}

pub data CheckFailure is Json { location: Location, message: Message = "" }
pub data CheckResult is Json { branches: Reached, failure: CheckFailure? }

// The result reports no failure, and the run has exactly its branches.
pub spec fn CheckResult.matches(self, run: Run) -> Bool {
  @failure is none and every branch: BranchId { run.reached(branch) == @branches.has(branch) }
}

type Outcome =
  | awaiting_second_run
  | awaiting_third_run
  | awaiting_room
  | admitted
  | nothing_new
  | failed

data Verdict is Json { outcome: Outcome }

fn finish(
  caller: SignedIn<Text>,
  request: Request,
  build: Str,
  id: Str,
  sent: CheckResult,
) -> Response {
  claim before State.add_unjudged(_, to_build, to_id, run) {
    to_build == build and to_id == id and sent.matches(run)
  }

  claim before Run.new(_, reached) { are_same(reached, sent.branches) and are_ascending(reached) }

  has_room = config.has_memory_for_growth(spare_memory)
  branches = sequences.distinct(sent.branches)
  response = database.write(request, caller, (state, tx) => {
    run = Run(access.worker_for(state, tx), branches)
    _ = state.open_build(build)
    candidate = error.found(checked_by(state, build, id, run.worker))
    if state.unjudged.has((build, id)) { fail error.not_found() }

    outcome: Outcome = if sent.failure is some(CheckFailure { location, message }) {
      failure = Failure { operations: candidate.operations, location, message }
      failures.record(edit state, build, run.worker, failure, tx.now)
      state.candidates.remove((build, id))
      _ = requeue_or_drop(edit state, build, id, candidate, Run.failed(run.worker), tx.now)
      :failed
    } else if candidate.first_run is none {
      state.candidates.remove((build, id))
      requeue_or_drop(edit state, build, id, candidate, run, tx.now)
    } else {
      if not has_room {
        fail error.new(507, "there's no room for another seed", code: "memory")
      }

      save_for_judging(edit state, build, id, run)
      outcome_unless_agreed(state, build, candidate, run)
    }

    http.json_of(200, Verdict { outcome })
  })

  // The response that's kept for a repeat was made before the run was judged, so a repeat has to
  // ask this too.
  outcome = judged_outcome(build, id, caller.id) else return response
  verdict = http.json_of(200, Verdict { outcome })
  if response.is_repeat { verdict.as_repeat() } else { verdict }
}

// Returns the candidate, without revoked workers' runs, if this worker has its check.
fn checked_by(state: State, build: Str, id: Str, worker: Str) -> Candidate? {
  stored = try state.candidates.get((build, id))
  is_theirs = stored.checker == worker and not stored.was_run_by(worker)
  if not is_theirs or state.is_revoked(worker) or state.is_withdrawn(stored) { return none }
  state.without_revoked_runs(stored)
}

// Each run that's waiting to be judged holds a place in its build, in case it agrees.
fn save_for_judging(edit state: State, build: Str, id: Str, run: Run) {
  claim if (old state).builds.row(build) is some(settings) {
    fails
      == ((old state).rotation.count_under(build) + (old state).unjudged.count_under(build)
        >= settings.turn_within)
  }

  schedule.refuse_if_full(state, build, held: state.unjudged.count_under(build))
  state.add_unjudged(build, id, run)
}

// Judges the worker's run if that's still to be done, and returns what came of it. Returns none if
// that had been done, and the run hadn't admitted the candidate.
fn judged_outcome(build: Str, id: Str, worker: Str) -> Outcome? {
  is_waiting = database.state().unjudged.read((build, id), run => run.worker == worker) == true
  if is_waiting {
    match try_to_judge(build, id) {
      :judged(outcome) => return outcome
      :put_off => return :awaiting_room
      :void => fail error.not_found()
      :already_judged => {}
    }
  }

  is_admitted = database.state().seeds.read((build, id), seed => seed.second_worker == worker)
  if is_admitted == true { :admitted } else { none }
}

// Judges the runs that their own requests couldn't, for lack of room or because of a crash.
fn judge_leftovers() {
  while not tasks.is_canceled() {
    // These are listed before the wait, which gives their own requests the first try.
    leftovers = database.state().unjudged.all().keys()
    _ = tasks.sleep(time_between_tries)
    for (build, id) in leftovers {
      if not database.state().unjudged.has((build, id)) { continue }

      // A try holds up other writers, even if it fails.
      if try_to_judge(build, id) is :put_off { _ = tasks.sleep(time_between_tries) }
    }
  }
}

type Judgment =
  | judged(Outcome)
  | already_judged
  | put_off  // The run is still saved, and will be tried again.
  | void     // Since it was saved, its candidate has been dropped or its worker revoked.

// Running out of memory stops a task, so this has one of its own.
fn try_to_judge(build: Str, id: Str) -> Judgment {
  tasks.isolated(() => {
    database.change(rules.no_caller(), (state, tx) => judge(edit state, build, id, tx.now))
  }) catch _ {
    :put_off
  }
}

fn judge(edit state: State, build: Str, id: Str, now: Moment) -> Judgment {
  claim before admit_if_agreed(run: judged) { (old state).unjudged.row((build, id)) == judged }

  run = state.unjudged.get((build, id)) else return :already_judged
  state.remove_unjudged(build, id)
  candidate = checked_by(state, build, id, run.worker) else return :void
  state.candidates.remove((build, id))
  if not admit_if_agreed(edit state, build, id, candidate, run, now) {
    return :judged(requeue_or_drop(edit state, build, id, candidate, run, now))
  }

  count_runs(edit state.tallies, candidate, state.seed(build, id))
  :judged(:admitted)
}

// Returns what comes of a run that agrees with no earlier one.
fn outcome_unless_agreed(state: State, build: Str, candidate: Candidate, run: Run) -> Outcome {
  if candidate.second_run is not none { return :nothing_new }
  if is_hopeless(state, build, with_run(candidate, run)) { return :nothing_new }
  if candidate.first_run is none { :awaiting_second_run } else { :awaiting_third_run }
}

fn with_run(take candidate: Candidate, take run: Run) -> Candidate {
  var ran = candidate
  if ran.first_run is none { ran.first_run = run } else { ran.second_run = run }
  ran
}

// Takes a run that hasn't admitted its candidate, and puts that at the back of the queue if it's
// worth another.
fn requeue_or_drop(
  edit state: State,
  build: Str,
  id: Str,
  candidate: Candidate,
  run: Run,
  now: Moment,
) -> Outcome {
  // It's dropped at its third run, or once its finder's run or both of its runs have nothing new,
  // unless it's a trim.
  claim if candidate.first_run is some(first) {
    (result == :nothing_new)
      == (candidate.second_run is not none
        or (not candidate.is_trim
          and first.has_nothing_new(old state, build)
          and (candidate.parent is not none or run.has_nothing_new(old state, build))))
  }

  claim if result != :nothing_new {
    state.candidates.row((build, id)) is some(left) and left.was_run_by(run.worker)
  }

  outcome = outcome_unless_agreed(state, build, candidate, run)
  if outcome == :nothing_new { return outcome }
  waiting = Candidate { ..with_run(candidate, run), checked_at: now, checker: none, ready_at: now }
  state.candidates.insert((build, id), waiting)
  outcome
}

// Compares a second or third run with those before it. Returns true if that admits the candidate.
fn admit_if_agreed(
  edit state: State,
  build: Str,
  id: Str,
  candidate: Candidate,
  run: Run,
  now: Moment,
) -> Bool {
  // A candidate is admitted exactly when this run agrees with an earlier one.
  claim if succeeds {
    result
      == (run.agrees_with(candidate.first_run, old state, build, candidate.trimmed_seed())
        or run.agrees_with(candidate.second_run, old state, build, candidate.trimmed_seed()))
  }

  // Its seed then comes from the first run that agrees.
  claim if succeeds and result {
    state.seeds.row((build, id)) is some(added)
      and if run.agrees_with(candidate.first_run, old state, build, candidate.trimmed_seed()) {
        is_shared_by(added, candidate.first_run, run)
      } else {
        is_shared_by(added, candidate.second_run, run)
      }
  }

  // The store's rules are proved from this, since the whole admission is too long to read through.
  claim if succeeds and result {
    state.seeds.row((build, id)) is some(added)
      and added.operations == candidate.operations
      and added.parent == candidate.parent
      and corpus.adds_seed(old state, state, build, id, added)
  }

  // A trim that's shorter than its seed retires it, and leaves no seed that keeps nothing.
  claim if succeeds and result and (old state).has_shortest_keepers() {
    if candidate.trimmed_seed() is some(parent)
        and (old state).seeds.row((build, parent)) is some(original)
        and candidate.operations.size < original.operations.size {
      state.rotation.row((build, parent)) is none
        and (state.is_compact() or not (old state).is_compact())
    }
  }

  claim if succeeds and not result { identical(state, old state) }

  claim if fails and (old state).builds.row(build) is some(settings) {
    (old state).rotation.count_under(build) >= settings.turn_within
  }

  trimmed = candidate.trimmed_seed()
  agreement = run.agreement(candidate.first_run, state, build, trimmed)
    else run.agreement(candidate.second_run, state, build, trimmed)
    else return false

  seed = Seed {
    operations: candidate.operations,
    branches: agreement.branches,
    parent: candidate.parent,
    first_worker: agreement.first_worker,
    second_worker: run.worker,
    admitted_at: now,
  }

  corpus.admit(edit state, build, id, seed, trimmed is not none)
  true
}

// Counts each run of a candidate that has just become this seed.
fn count_runs(edit tallies: Tallies, candidate: Candidate, seed: Seed) {
  for ran in [candidate.first_run?.worker, candidate.second_run?.worker, some(seed.second_worker)] {
    worker = ran else continue
    var tally = tallies.get(worker) else Tally {}
    has_agreed = worker == seed.first_worker or worker == seed.second_worker
    if has_agreed { tally.agreed += 1 } else { tally.outvoted += 1 }
    tallies.put(worker, tally)
  }
}

// The seed names these runs' workers, and has exactly the branches that both reached.
spec fn is_shared_by(seed: Seed, earlier: Run?, later: Run) -> Bool {
  earlier is some(first)
    and seed.first_worker == first.worker
    and seed.second_worker == later.worker
    and every branch: BranchId {
      seed.branches.has(branch) == (first.reached(branch) and later.reached(branch))
    }
}
