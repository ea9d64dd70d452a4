// The routes by which a worker claims a seed to vary, and reports what came of it.
import error
import json { Json }
import server/http { Created, Reply, Request, Response, SignedIn }
import server/saved_state { Tx }
import server/verbs { Verbs }
import ./access
import ./corpus
import ./failures { Failure }
import ./schedule
import ./sequences { Reached, Sequence, are_ascending, are_same }
import ./state { Budget, Candidate, Key, OpenClaim, Run, State, database }

const claim_lifetime = 24h
const max_open_claims = 1_000  // for each worker
const max_waiting_finds = 500  // for each worker in each build

pub fn add_routes(edit router: http.Router<Text>) {
  router.write("POST /builds/:build/claims", claim_seed)
  router.with(http.Options { max_body: sequences.max_upload }, group => {
    group.write("POST /builds/:build/claims/:id", report)
  })
}

data NewClaim is Json { budget: Budget }

data ClaimView is Json {
  id: Int,
  seed: Text,
  operations: List<Text>,
  budget: Int,
  expires_at: Moment,
}

fn claim_seed(caller: SignedIn<Text>, request: Request, build: Str, new: NewClaim) -> Response {
  database.write(request, caller, (state, tx) => {
    worker = access.worker_for(state, tx)
    budget = min(new.budget, state.open_build(build).max_budget)

    // Expired claims are removed here, so no worker ever has more rows than its limit.
    expired = state.claims.all_by(it => it.expiry).under(worker).through((worker, tx.now)).keys()
    for key in expired { state.claims.remove(key) }
    if state.claims.count_by(it => it.worker, worker) >= max_open_claims {
      fail error.new(429, "too many claims haven't been reported", code: "too_many_claims")
    }

    seed = schedule.take_turn(edit state, build) else return http.empty(204)
    (id, expires_at) = (state.build(build).claims, tx.now + claim_lifetime)
    state.claims.insert((build, id), OpenClaim { worker, seed, budget, expires_at })
    operations = state.seed(build, seed).operations
    Created(ClaimView { id, seed, operations, budget, expires_at }).respond()
  })
}

// A variation of the seed, and what it reached.
pub data Find is Json { operations: Sequence, branches: Reached }

// Other writers wait while a report's branches are looked up, so their total is limited too.
pub type Finds = List<Find>
  where it.size <= 100 and it.sum(find => find.branches.size) <= 200_000,
    "must be at most 100 finds, with at most 200,000 branches in all"

pub type Failures = List<Failure> where it.size <= 100
pub type Effort = Int where it >= 0
pub data Report is Json { effort: Effort, finds: Finds = [], failures: Failures = [] }

pub type Outcome = queued | nothing_new | loses_branches | too_many_waiting
pub data FindReceipt is Json { outcome: Outcome, id: Text? = none }
pub data Receipt is Json { finds: List<FindReceipt>, trimmed: FindReceipt? = none }

fn report(caller: SignedIn<Text>, request: Request, build: Str, id: Int, sent: Report) -> Response {
  claim before Run.new(_, reached) {
    are_ascending(reached) and any find in sent.finds { are_same(reached, find.branches) }
  }

  database.write(request, caller, (state, tx) => {
    worker = access.worker_for(state, tx)
    _ = state.open_build(build)
    claimed = error.found(state.claims.get((build, id)))
    if claimed.worker != worker or claimed.expires_at <= tx.now { fail error.not_found() }
    error.check(sent.effort <= claimed.budget, "effort is over the budget", code: "over_budget")
    state.claims.remove((build, id))
    schedule.record_effort(edit state, build, claimed.seed, sent.effort)
    record_failures(edit state, build, worker, sent.failures, tx.now)
    http.json_of(200, take_finds(edit state, edit tx, build, worker, claimed.seed, sent.finds))
  })
}

pub fn record_failures(edit state: State, build: Str, worker: Str, sent: [Failure], now: Moment) {
  claim every key: Key {
    key.0 == build or state.failures.row(key) == (old state).failures.row(key)
  }

  claim every key: Key {
    (old state).failures.row(key) is none or state.failures.row(key) is not none
  }

  for failure in sent { failures.record(edit state, build, worker, failure, now) }
}

// A project with two workers has nobody to make a third run. So that it doesn't clog, each find
// that's over the worker's limit replaces one that is waiting for that. A trim counts as the last
// find.
pub fn take_finds(
  edit state: State,
  edit tx: Tx,
  build: Str,
  worker: Str,
  parent: Str,
  finds: [Find],
  trim: Find? = none,
) -> Receipt {
  claim every key: Key {
    if state.candidates.row(key) != (old state).candidates.row(key) {
      key.0 == build
        and if state.candidates.row(key) is some(added) {
          (old state).candidates.row(key) is none
            and added.parent == parent
            and added.second_run is none
            and (not added.is_trim
              or (trim?.operations == added.operations and added.first_run?.worker == tx.user_id))
        }
    }
  }

  // One whose third run has been saved is about to leave, and so makes way without being replaced.
  disputed = awaiting_third_run(state, build, worker)
  replaceable = disputed.filter(key => not state.unjudged.has(key))
  prove every key in replaceable { disputed.has(key) }
  limit = max_waiting_finds + disputed.size
  var receipt = queue_finds(edit state, edit tx, build, worker, parent, finds, limit)
  if trim is some(shorter) {
    receipt.trimmed = queue_trim(edit state, edit tx, build, worker, parent, shorter, limit)
  }

  excess = waiting_finds(state, build, worker) + replaceable.size - limit
  for key in replaceable.first_items(max(excess, 0)) { state.candidates.remove(key) }
  receipt
}

fn waiting_finds(state: State, build: Str, worker: Str) -> Int {
  state.candidates.count_by(it => it.finder, (worker, build))
}

// Returns the worker's finds that are waiting for a third run, longest-waiting first.
fn awaiting_third_run(state: State, build: Str, worker: Str) -> List<Key> {
  claim every key in result { key.0 == build }
  claim every key in result {
    state.candidates.row(key) is some(find)
      and find.parent is not none
      and find.first_run?.worker == worker
  }

  claim every key in result {
    state.candidates.row(key) is some(find) and state.counts(find.second_run)
  }

  disputed = state.candidates.all_by(it => it.disputed).under((worker, build)).keys()
  disputed.filter(key => state.candidates.read(key, find => state.counts(find.second_run)) == true)
}

fn queue_finds(
  edit state: State,
  edit tx: Tx,
  build: Str,
  worker: Str,
  parent: Str,
  finds: [Find],
  limit: Int,
) -> Receipt {
  claim every key: Key {
    state.candidates.row(key) == (old state).candidates.row(key)
      or (key.0 == build
        and (old state).candidates.row(key) is none
        and state.candidates.row(key) is some(added)
        and added.parent == parent
        and added.second_run is none
        and not added.is_trim)
  }

  var receipts = List<FindReceipt>()
  for find in finds {
    receipts.push(queue_find(edit state, edit tx, build, worker, parent, find, limit))
  }

  Receipt { finds: receipts }
}

fn queue_find(
  edit state: State,
  edit tx: Tx,
  build: Str,
  worker: Str,
  parent: Str,
  find: Find,
  limit: Int,
) -> FindReceipt {
  if not corpus.has_new_branch(state, build, find.branches) {
    return FindReceipt { outcome: :nothing_new }
  }

  queue(edit state, edit tx, build, worker, parent, find, limit, is_trim: false)
}

fn queue_trim(
  edit state: State,
  edit tx: Tx,
  build: Str,
  worker: Str,
  parent: Str,
  trim: Find,
  limit: Int,
) -> FindReceipt {
  if not state.rotation.has((build, parent)) { return FindReceipt { outcome: :nothing_new } }
  if not state.can_be_replaced(build, parent, trim.branches) {
    return FindReceipt { outcome: :loses_branches }
  }

  queue(edit state, edit tx, build, worker, parent, trim, limit, is_trim: true)
}

fn queue(
  edit state: State,
  edit tx: Tx,
  build: Str,
  worker: Str,
  parent: Str,
  find: Find,
  limit: Int,
  is_trim: Bool,
) -> FindReceipt {
  if waiting_finds(state, build, worker) >= limit {
    return FindReceipt { outcome: :too_many_waiting }
  }

  id = tx.new_id()
  state.candidates.insert((build, id), Candidate {
    operations: find.operations,
    parent,
    is_trim,
    first_run: Run(tx.user_id, sequences.distinct(find.branches)),
    ready_at: tx.now,
  })

  FindReceipt { outcome: :queued, id }
}
