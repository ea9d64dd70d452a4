// The routes by which a worker asks for a seed to shorten, and reports what came of it.
import error
import json { Json }
import server/http { Created, Reply, Request, Response, SignedIn }
import server/verbs { Verbs }
import ./access
import ./schedule
import ./sequences { BranchId }
import ./state { Budget, OpenTrim, State, database }

const trim_lifetime = 1h
const max_open_trims = 100  // for each worker in each build

pub fn add_routes(edit router: http.Router<Text>) {
  router.write("POST /builds/:build/trims", start)
}

data NewTrim is Json { budget: Budget }

data TrimView is Json {
  id: Text,
  seed: Text,
  operations: List<Text>,
  keep: List<BranchId>,
  budget: Int,
  expires_at: Moment,
}

fn start(caller: SignedIn<Text>, request: Request, build: Str, new: NewTrim) -> Response {
  database.write(request, caller, (state, tx) => {
    worker = access.worker_for(state, tx)
    budget = min(new.budget, state.open_build(build).max_budget)
    held = state.trims.all_by(it => it.expiry).under((worker, build)).after((worker, build, tx.now))
    if held.count() >= max_open_trims {
      fail error.new(429, "too many trims haven't been reported", code: "too_many_trims")
    }

    if schedule.is_full(state, build) { return http.empty(204) }
    seed = next_seed(state, build, tx.now) else return http.empty(204)
    (id, expires_at) = (tx.new_id(), tx.now + trim_lifetime)
    state.trims.put((build, seed), OpenTrim { id, worker, budget, expires_at })
    (operations, keep) = (state.seed(build, seed).operations, state.kept_by(build, seed))
    Created(TrimView { id, seed, operations, keep, budget, expires_at }).respond()
  })
}

// Returns the id of the longest seed that may be handed out, or the oldest of several.
fn next_seed(state: State, build: Str, now: Moment) -> Text? {
  for row in state.rotation.all_by(it => it.trimmable).under(build) {
    is_out = state.trims.read(row.key(), open => now < open.expires_at) == true
    if not is_out { return row.key().1 }
  }

  none
}
