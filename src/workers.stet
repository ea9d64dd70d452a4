// The routes by which maintainers enroll volunteers' machines and revoke their keys.
import codec
import error
import json { Json }
import server/auth
import server/http { Request, Response }
import server/verbs { Verbs }
import ./access { Maintainer }
import ./pages { Listing, Wanted }
import ./state { Key, Rotation, State, Tally, Worker, WorkerName, database, has_same_schedule }

const rows_per_change = 500

pub fn add_routes(edit router: http.Router<Text>) {
  router.write("POST /workers", enroll)
  router.read("GET /workers", list)

  // With a time limit, the CPU limit is on each batch and not on their total.
  router.with(http.Options { time_limit: 10m }, group => group.write("DELETE /workers/:id", revoke))
}

data WorkerView is Json {
  id: Text,
  name: Text,
  is_revoked: Bool,
  agreed: Int? = none,  // Only lists have the two counts.
  outvoted: Int? = none,
}

fn view_of(id: Str, worker: Worker) -> WorkerView {
  WorkerView { id, name: worker.name, is_revoked: worker.key_hash is none }
}

data NewWorker is Json { name: WorkerName }

// The response has the worker's key, which is never shown again.
fn enroll(caller: Maintainer, request: Request, new: NewWorker) -> Response {
  key = auth.new_token()
  database.write(request, caller, (state, tx) => {
    id = tx.new_id()
    worker = Worker { name: new.name, key_hash: codec.hex(key.hash) }
    state.workers.insert(id, worker)
    http.json_of(201, view_of(id, worker)).with_token("key", key)
  })
}

fn list(_: Maintainer, request: Request, wanted: Wanted) -> Listing<WorkerView> {
  database.read(request, state => {
    pages.listing(state.workers.all().page(wanted.from, wanted.limit, (id, worker) => {
      tally = state.tallies.get(id) else Tally {}
      WorkerView { ..view_of(id, worker), agreed: tally.agreed, outvoted: tally.outvoted }
    }))
  })
}

// The row stays, since seeds and failures name the worker. Its finds, claims and trims go, since
// its word no longer counts. There may be too many for one change, so the key is ended first. That
// alone stops its other runs from counting.
fn revoke(caller: Maintainer, request: Request, id: Str) -> Response {
  response = database.write(request, caller, (state, _) => {
    worker = error.found(state.workers.get(id))
    state.workers.put(id, Worker { ..worker, key_hash: none })
    http.empty(204)
  })

  // This runs for a repeat too, which so finishes a revocation that was cut off.
  while database.change(caller, (state, _) => drop_some_work(edit state, id)) {}
  response
}

// Drops a worker's claims, and a batch each of its finds, open trims and reported trims. Returns
// true if there may be more.
fn drop_some_work(edit state: State, id: Str) -> Bool {
  for key in state.claims.all_with_key(it => it.worker, id).keys() { state.claims.remove(key) }
  finds = state.candidates.all_by(it => it.finder).under(id).limit(rows_per_change).keys()
  for key in finds { state.candidates.remove(key) }
  trims = state.trims.all_by(it => it.expiry).under(id).limit(rows_per_change).keys()
  for key in trims { state.trims.remove(key) }
  trimmed = state.rotation.all_with_key(it => it.trimmer, id).limit(rows_per_change).keys()
  forget_trimmer(edit state.rotation, trimmed, id)
  [finds.size, trims.size, trimmed.size].has(rows_per_change)
}

fn forget_trimmer(edit rotation: Rotation, seeds: [Key], id: Str) {
  claim has_same_schedule(old rotation, rotation)

  for key in seeds {
    _ = rotation.update(key, standing => standing.trimmed_by.retain(worker => worker != id))
  }
}
