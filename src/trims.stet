// The routes by which a worker asks for a seed to shorten, and reports what came of it.
import error
import json { Json }
import server/http { Created, Reply, Request, Response, SignedIn }
import server/verbs { Verbs }
import ./access
import ./claims { Effort, Failures, Find, Finds }
import ./schedule
import ./search
import ./sequences { BranchId, Reached, Sequence, are_ascending, are_same }
import ./state { Budget, OpenTrim, Run, State, database }

const trim_lifetime = 1h
const max_open_trims = 100  // for each worker in each build

pub fn add_routes(edit router: http.Router<Text>) {
  router.write("POST /builds/:build/trims", hand_out)
  router.with(http.Options { max_body: sequences.max_upload }, group => {
    group.write("POST /builds/:build/trims/:id", report)
  })
}

data NewTrim is Json { budget: Budget }

data TrimView is Json {
  id: Text,
  seed: Text,
  operations: List<Text>,
  keep: List<BranchId>,
  budget: Int,
  expires_at: Moment,
}

fn hand_out(caller: SignedIn<Text>, request: Request, build: Str, new: NewTrim) -> Response {
  database.write(request, caller, (state, tx) => {
    worker = access.worker_for(state, tx)
    budget = min(new.budget, state.open_build(build).max_budget)
    held = state.trims.all_by(it => it.expiry).under((worker, build)).after((worker, build, tx.now))
    if held.count() >= max_open_trims {
      fail error.new(429, "too many trims haven't been reported", code: "too_many_trims")
    }

    if schedule.is_full(state, build) { return http.empty(204) }
    seed = next_seed(state, build, worker, tx.now) else return http.empty(204)
    (id, expires_at) = (tx.new_id(), tx.now + trim_lifetime)
    state.trims.put((build, seed), OpenTrim { id, worker, budget, expires_at })
    (operations, keep) = (state.seed(build, seed).operations, state.kept_by(build, seed))
    Created(TrimView { id, seed, operations, keep, budget, expires_at }).respond()
  })
}

// Returns the id of the longest seed that this worker may trim, or the oldest of several.
fn next_seed(state: State, build: Str, worker: Str, now: Moment) -> Text? {
  claim if result is some(id) and state.trims.row((build, id)) is some(open) {
    open.expires_at <= now
  }

  var from = (Int.min_value(), 0)
  loop {
    var own_at: (Int, Int)? = none
    for row in state.rotation
        .all_by(it => it.trimmable)
        .under(build)
        .from((build, from.0, from.1)) {
      if row.read(standing => standing.trimmed_by.has(worker)) {
        own_at = (row.walk_key().1, row.walk_key().2)
        break
      }

      id = row.key().1
      is_out = state.trims.read((build, id), open => now < open.expires_at) == true
      is_waiting = state.candidates.count_by(it => it.trimmed_seed, (build, id)) > 0
      if not is_out and not is_waiting { return id }
    }

    from = try skip_own_trims(state, build, worker, try own_at)
  }
}

// A worker may have trimmed any number of seeds that no other has yet. This returns the first place
// in the index, from `from` on, of a seed that it hasn't. A place is minus a length, and a rank.
fn skip_own_trims(state: State, build: Str, worker: Str, from: (Int, Int)) -> (Int, Int)? {
  ranks = state.seeds.count_under(build)
  found = try search.lowest(from.0 * ranks + from.1, 0, number => {
    to = (number.floor_div(ranks), number.floor_mod(ranks))
    trimmable = state.rotation.all_by(it => it.trimmable).from((build, from.0, from.1))
    own = state.rotation.all_by(it => it.tried_by).from((build, worker, from.0, from.1))
    trimmable.through((build, to.0, to.1)).count()
      > own.through((build, worker, to.0, to.1)).count()
  })

  (found.floor_div(ranks), found.floor_mod(ranks))
}

// Its operations aren't a Sequence yet, so that all that aren't the seed's get the same refusal.
pub data Trimmed is Json { operations: List<Text>, branches: Reached }

pub data TrimReport is Json {
  effort: Effort,
  finds: Finds = [],
  failures: Failures = [],
  trimmed: Trimmed? = none,
}

pub spec fn TrimReport.lists(self, branches: [BranchId]) -> Bool {
  (@trimmed is some(trim) and are_same(branches, trim.branches))
    or any find in @finds { are_same(branches, find.branches) }
}

fn report(
  caller: SignedIn<Text>,
  request: Request,
  build: Str,
  id: Str,
  sent: TrimReport,
) -> Response {
  claim before Run.new(_, reached) { are_ascending(reached) and sent.lists(reached) }

  database.write(request, caller, (state, tx) => {
    worker = access.worker_for(state, tx)
    _ = state.open_build(build)
    ((_, seed), open) = error.found(state.trims.find(it => it.id, (build, id)))
    if open.worker != worker or open.expires_at <= tx.now { fail error.not_found() }
    error.check(sent.effort <= open.budget, "effort is over the budget", code: "over_budget")
    trim = sent.trimmed.map(trimmed => check_trim(trimmed, state.seed(build, seed).operations))
    state.trims.remove((build, seed))
    schedule.record_build_effort(edit state, build, sent.effort)

    // A seed that was retired in the meantime has no standing.
    _ = state.rotation.update((build, seed), standing => standing.trimmed_by.push(worker))
    claims.record_failures(edit state, build, worker, sent.failures, tx.now)
    http.json_of(200, claims.take_finds(edit state, edit tx, build, worker, seed, sent.finds, trim))
  })
}

fn check_trim(trimmed: Trimmed, original: Sequence) -> Find {
  operations = sequences.as_trim_of(trimmed.operations, original) else fail error.new(
    400,
    "a trim has some of its seed's operations, in order",
    code: "not_a_trim",
  )

  Find { operations, branches: trimmed.branches }
}
