// The routes by which a worker asks for a seed to shorten, and reports what came of it.
import error
import json { Json }
import server/http { Created, Reply, Request, Response, SignedIn }
import server/verbs { Verbs }
import ./access
import ./claims { Effort, Failures, Finds }
import ./schedule
import ./sequences { BranchId, are_ascending, are_same }
import ./state { Budget, OpenTrim, Run, State, database }

const trim_lifetime = 1h
const max_open_trims = 100  // for each worker in each build

pub fn add_routes(edit router: http.Router<Text>) {
  router.write("POST /builds/:build/trims", start)
  router.with(http.Options { max_body: sequences.max_upload }, group => {
    group.write("POST /builds/:build/trims/:id", report)
  })
}

data NewTrim is Json { budget: Budget }

data TrimView is Json {
  id: Text,
  seed: Text,
  operations: List<Text>,
  keep: List<BranchId>,
  budget: Int,
  expires_at: Moment,
}

fn start(caller: SignedIn<Text>, request: Request, build: Str, new: NewTrim) -> Response {
  database.write(request, caller, (state, tx) => {
    worker = access.worker_for(state, tx)
    budget = min(new.budget, state.open_build(build).max_budget)
    held = state.trims.all_by(it => it.expiry).under((worker, build)).after((worker, build, tx.now))
    if held.count() >= max_open_trims {
      fail error.new(429, "too many trims haven't been reported", code: "too_many_trims")
    }

    if schedule.is_full(state, build) { return http.empty(204) }
    seed = next_seed(state, build, worker, tx.now) else return http.empty(204)
    (id, expires_at) = (tx.new_id(), tx.now + trim_lifetime)
    state.trims.put((build, seed), OpenTrim { id, worker, budget, expires_at })
    (operations, keep) = (state.seed(build, seed).operations, state.kept_by(build, seed))
    Created(TrimView { id, seed, operations, keep, budget, expires_at }).respond()
  })
}

// Returns the id of the longest seed that this worker may trim, or the oldest of several.
fn next_seed(state: State, build: Str, worker: Str, now: Moment) -> Text? {
  for row in state.rotation.all_by(it => it.trimmable).under(build) {
    if state.rotation.read(row.key(), standing => standing.trimmed_by.has(worker)) == true {
      continue
    }

    is_out = state.trims.read(row.key(), open => now < open.expires_at) == true
    if not is_out { return row.key().1 }
  }

  none
}

pub data TrimReport is Json { effort: Effort, finds: Finds = [], failures: Failures = [] }

fn report(
  caller: SignedIn<Text>,
  request: Request,
  build: Str,
  id: Str,
  sent: TrimReport,
) -> Response {
  claim before Run.new(_, reached) {
    are_ascending(reached) and any find in sent.finds { are_same(reached, find.branches) }
  }

  database.write(request, caller, (state, tx) => {
    worker = access.worker_for(state, tx)
    _ = state.open_build(build)
    ((_, seed), open) = error.found(state.trims.find(it => it.id, (build, id)))
    if open.worker != worker or open.expires_at <= tx.now { fail error.not_found() }
    error.check(sent.effort <= open.budget, "effort is over the budget", code: "over_budget")
    state.trims.remove((build, seed))
    schedule.record_build_effort(edit state, build, sent.effort)

    // A seed that was retired in the meantime has no standing.
    _ = state.rotation.update((build, seed), standing => standing.trimmed_by.push(worker))
    claims.record_failures(edit state, build, worker, sent.failures, tx.now)
    http.json_of(200, claims.take_finds(edit state, edit tx, build, worker, seed, sent.finds))
  })
}
