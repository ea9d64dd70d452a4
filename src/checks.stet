// A check is one run of a candidate, as it's written. The worker isn't told what anyone else
// reached, so it has nothing to copy.
import error
import json { Json }
import server/config
import server/http { Created, Reply, Request, Response, SignedIn }
import server/saved_state { Tx }
import server/verbs { Verbs }
import ./access
import ./corpus
import ./failures { Failure }
import ./schedule
import ./sequences { BranchId, Reached, are_ascending, are_same }
import ./state { Candidate, Location, Message, Run, Seed, State, Tallies, Tally, database }

// A worker has a check to itself for this long. After that, another may be given it.
const check_lease = 10m

// How many hopeless candidates one request may drop, which keeps its change short. If there are
// more, the next is handed out, and its result drops it.
const max_dropped = 10

pub fn add_routes(edit router: http.Router<Text>) {
  router.write("POST /builds/:build/checks", start)
  router.with(http.Options { max_body: sequences.max_upload }, group => {
    group.write("POST /builds/:build/checks/:id", finish)
  })
}

data Check is Json { id: Text, operations: List<Text> }

fn start(caller: SignedIn<Text>, request: Request, build: Str) -> Response {
  database.write(request, caller, (state, tx) => {
    worker = access.worker_for(state, tx)
    _ = state.open_build(build)
    if schedule.is_full(state, build) { return http.empty(204) }
    drop_hopeless(edit state, build, worker, tx.now)
    id = next_candidate(state, build, worker, tx.now) else return http.empty(204)
    candidate = state.candidates.get((build, id)) else panic("it was just found")
    state.candidates.put((build, id), Candidate {
      ..candidate,
      checker: worker,
      ready_at: tx.now + check_lease,
    })

    Created(Check { id, operations: candidate.operations }).respond()
  })
}

// Returns the id of the candidate that has waited longest, of those that this worker may run.
fn next_candidate(state: State, build: Str, worker: Str, now: Moment) -> Text? {
  for row in state.candidates.all_by(it => it.ready_at).under(build).through((build, now)) {
    // This may pass over hundreds of large rows, so it reads each without copying it.
    is_own = state.candidates.read(row.key(), candidate => candidate.was_run_by(worker)) == true
    if not is_own { return row.key().1 }
  }

  none
}

// Many workers may find the same branch at about the same time. Once one find is admitted, the
// others aren't worth another run. Nor is a find that a revocation has left behind.
fn drop_hopeless(edit state: State, build: Str, worker: Str, now: Moment) {
  for _ in 0..max_dropped {
    id = next_candidate(state, build, worker, now) else return
    stored = state.candidates.get((build, id)) else panic("it was just found")
    is_unwanted =
      state.is_withdrawn(stored) or is_hopeless(state, build, state.without_revoked_runs(stored))
    if not is_unwanted { return }
    state.candidates.remove((build, id))
  }
}

// It takes two runs with nothing new to give up on a candidate, unless one of them is its finder's.
// A trim needs nothing new.
fn is_hopeless(state: State, build: Str, candidate: Candidate) -> Bool {
  if candidate.is_trim { return false }
  first = candidate.first_run else return false
  if not first.is_overtaken(state, build) { return false }
  candidate.parent is not none
    or (candidate.second_run is some(second) and second.is_overtaken(state, build))
}

pub data CheckFailure is Json { location: Location, message: Message = "" }
pub data CheckResult is Json { branches: Reached, failure: CheckFailure? }

pub spec fn CheckResult.confirms(self, seed: Seed) -> Bool {
  @failure is none and every branch in seed.branches { @branches.has(branch) }
}

type Outcome = awaiting_second_run | awaiting_third_run | admitted | nothing_new | failed
data Verdict is Json { outcome: Outcome }

fn finish(
  caller: SignedIn<Text>,
  request: Request,
  build: Str,
  id: Str,
  sent: CheckResult,
) -> Response {
  claim before State.add_seed(_, to_build, seed_id, seed) {
    to_build == build and seed_id == id and sent.confirms(seed)
  }

  claim before Run.new(_, reached) { are_same(reached, sent.branches) and are_ascending(reached) }

  claim before admit_if_agreed {
    any config.has_memory_for_growth(bytes) returned true { bytes >= corpus.max_admission_bytes }
  }

  claim before admit_if_agreed { Tx.allow_when_full called }

  // Nothing that the worker reached is left out, either.
  claim before admit_if_agreed(run: run) {
    every branch: BranchId { run.reached(branch) == sent.branches.has(branch) }
  }

  // This turns false a while before the store refuses anything. Left to itself, the store would
  // refuse an admission but take a wrong guess, and so tell the worker which it had sent.
  has_room = config.has_memory_for_growth(corpus.max_admission_bytes)

  branches = sequences.distinct(sent.branches)
  database.write(request, caller, (state, tx) => {
    run = Run(access.worker_for(state, tx), branches)
    _ = state.open_build(build)
    stored = error.found(state.candidates.get((build, id)))
    is_theirs = stored.checker == run.worker and not stored.was_run_by(run.worker)
    if not is_theirs or state.is_withdrawn(stored) { fail error.not_found() }

    candidate = state.without_revoked_runs(stored)
    state.candidates.remove((build, id))
    outcome: Outcome = if sent.failure is some(CheckFailure { location, message }) {
      failure = Failure { operations: candidate.operations, location, message }
      failures.record(edit state, build, run.worker, failure, tx.now)
      _ = requeue_or_drop(edit state, build, id, candidate, Run.failed(run.worker), tx.now)
      :failed
    } else if candidate.first_run is none {
      requeue_or_drop(edit state, build, id, candidate, run, tx.now)
    } else {
      if not has_room {
        fail error.new(507, "there's no room for another seed", code: "memory")
      }

      // On a full disk, the store keeps its reserve for changes that remove a row. So left to
      // itself, it would take an admission but refuse a wrong guess, and leave that check open.
      tx.allow_when_full()
      if admit_if_agreed(edit state, build, id, candidate, run, tx.now) {
        count_runs(edit state.tallies, candidate, state.seed(build, id))
        :admitted
      } else {
        requeue_or_drop(edit state, build, id, candidate, run, tx.now)
      }
    }

    http.json_of(200, Verdict { outcome })
  })
}

// Takes a run that hasn't admitted its candidate, and puts that at the back of the queue if it's
// worth another.
fn requeue_or_drop(
  edit state: State,
  build: Str,
  id: Str,
  candidate: Candidate,
  run: Run,
  now: Moment,
) -> Outcome {
  // It's dropped at its third run, or once its finder's run or both of its runs have nothing new,
  // unless it's a trim.
  claim if candidate.first_run is some(first) {
    (result == :nothing_new)
      == (candidate.second_run is not none
        or (not candidate.is_trim
          and first.has_nothing_new(old state, build)
          and (candidate.parent is not none or run.has_nothing_new(old state, build))))
  }

  claim if result != :nothing_new {
    state.candidates.row((build, id)) is some(left) and left.was_run_by(run.worker)
  }

  if candidate.second_run is not none { return :nothing_new }

  var waiting = Candidate { ..candidate, checked_at: now, checker: none, ready_at: now }
  if candidate.first_run is none { waiting.first_run = run } else { waiting.second_run = run }
  if is_hopeless(state, build, waiting) { return :nothing_new }

  state.candidates.insert((build, id), waiting)
  if candidate.first_run is none { :awaiting_second_run } else { :awaiting_third_run }
}

// Compares a second or third run with those before it. Returns true if that admits the candidate.
fn admit_if_agreed(
  edit state: State,
  build: Str,
  id: Str,
  candidate: Candidate,
  run: Run,
  now: Moment,
) -> Bool {
  // A candidate is admitted exactly when this run agrees with an earlier one.
  claim if succeeds {
    result
      == (run.agrees_with(candidate.first_run, old state, build, candidate.trimmed_seed())
        or run.agrees_with(candidate.second_run, old state, build, candidate.trimmed_seed()))
  }

  // Its seed then comes from the first run that agrees.
  claim if succeeds and result {
    state.seeds.row((build, id)) is some(added)
      and if run.agrees_with(candidate.first_run, old state, build, candidate.trimmed_seed()) {
        is_shared_by(added, candidate.first_run, run)
      } else {
        is_shared_by(added, candidate.second_run, run)
      }
  }

  // The store's rules are proved from this, since the whole admission is too long to read through.
  claim if succeeds and result {
    state.seeds.row((build, id)) is some(added)
      and added.operations == candidate.operations
      and added.parent == candidate.parent
      and corpus.adds_seed(old state, state, build, id, added)
  }

  // A trim that's shorter than its seed retires it, and leaves no seed that keeps nothing.
  claim if succeeds and result and (old state).has_shortest_keepers() {
    if candidate.trimmed_seed() is some(parent)
        and (old state).seeds.row((build, parent)) is some(original)
        and candidate.operations.size < original.operations.size {
      state.rotation.row((build, parent)) is none
        and (state.is_compact() or not (old state).is_compact())
    }
  }

  claim if succeeds and not result { identical(state, old state) }

  // Whether it's refused doesn't depend on what any run reached.
  claim if (old state).builds.row(build) is some(settings) {
    fails == ((old state).rotation.count_under(build) >= settings.turn_within)
  }

  // This comes before the runs are compared. A refusal leaves the check open, so one that depended
  // on them would let the worker test one guess after another.
  schedule.refuse_if_full(state, build)

  trimmed = candidate.trimmed_seed()
  agreement = run.agreement(candidate.first_run, state, build, trimmed)
    else run.agreement(candidate.second_run, state, build, trimmed)
    else return false

  seed = Seed {
    operations: candidate.operations,
    branches: agreement.branches,
    parent: candidate.parent,
    first_worker: agreement.first_worker,
    second_worker: run.worker,
    admitted_at: now,
  }

  corpus.admit(edit state, build, id, seed, trimmed is not none)
  true
}

// Counts each run of a candidate that has just become this seed.
fn count_runs(edit tallies: Tallies, candidate: Candidate, seed: Seed) {
  for ran in [candidate.first_run?.worker, candidate.second_run?.worker, some(seed.second_worker)] {
    worker = ran else continue
    var tally = tallies.get(worker) else Tally {}
    has_agreed = worker == seed.first_worker or worker == seed.second_worker
    if has_agreed { tally.agreed += 1 } else { tally.outvoted += 1 }
    tallies.put(worker, tally)
  }
}

// The seed names these runs' workers, and has exactly the branches that both reached.
spec fn is_shared_by(seed: Seed, earlier: Run?, later: Run) -> Bool {
  earlier is some(first)
    and seed.first_worker == first.worker
    and seed.second_worker == later.worker
    and every branch: BranchId {
      seed.branches.has(branch) == (first.reached(branch) and later.reached(branch))
    }
}
