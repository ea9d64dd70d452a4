// The routes for the sequences that are waiting to be confirmed.
import error
import json { Json }
import server/http { Accepted, Reply, Request, Response }
import server/saved_state { Tx }
import server/verbs { Verbs }
import ./access { Maintainer }
import ./pages { Listing, Wanted }
import ./sequences { Sequence }
import ./state { Candidate, Key, State, database }

pub fn add_routes(edit router: http.Router<Text>) {
  router.with(http.Options { max_body: sequences.max_upload }, group => {
    group.write("POST /builds/:build/candidates", add_starters)
  })

  router.read("GET /builds/:build/candidates", list)
  router.write("DELETE /builds/:build/candidates/:id", discard)
}

type SequenceBatch = List<Sequence> where 1 <= it.size <= 1_000
data Starters is Json { sequences: SequenceBatch }
data Queued is Json { ids: List<Text> }

// A maintainer's sequences come without branches, so each needs runs by two workers.
fn add_starters(caller: Maintainer, request: Request, build: Str, new: Starters) -> Response {
  database.write(request, caller, (state, tx) => {
    _ = state.open_build(build)
    Accepted(queue_starters(edit state, edit tx, build, new.sequences)).respond()
  })
}

fn queue_starters(edit state: State, edit tx: Tx, build: Str, batch: [Sequence]) -> Queued {
  claim every key: Key {
    (old state).candidates.row(key) is none
      or state.candidates.row(key) == (old state).candidates.row(key)
  }

  claim every key: Key {
    if (old state).candidates.row(key) is none and state.candidates.row(key) is some(added) {
      added.first_run is none and added.second_run is none
    }
  }

  var ids = List<Text>()
  for operations in batch {
    id = tx.new_id()
    state.candidates.insert((build, id), Candidate { operations, ready_at: tx.now })
    ids.push(id)
  }

  Queued { ids }
}

data CandidateView { id: Text, operations: List<Text>, first_worker: Text? }
CandidateView is Json { writes_null = true }

fn list(_: Maintainer, request: Request, build: Str, wanted: Wanted) -> Listing<CandidateView> {
  database.read(request, state => {
    _ = state.build(build)
    rows = state.candidates.all().under(build)
    pages.listing(rows.page(wanted.from, wanted.limit, ((_, id), candidate) => {
      CandidateView {
        id,
        operations: candidate.operations,
        first_worker: first_worker(state, candidate),
      }
    }))
  })
}

fn first_worker(state: State, candidate: Candidate) -> Text? {
  if state.counts(candidate.first_run) { return candidate.first_run?.worker }
  if state.counts(candidate.second_run) { candidate.second_run?.worker } else { none }
}

// For a sequence that nobody can finish running, as when it takes the whole machine down.
fn discard(caller: Maintainer, request: Request, build: Str, id: Str) -> Response {
  database.write(request, caller, (state, _) => {
    if not state.candidates.has((build, id)) { fail error.not_found() }
    state.candidates.remove((build, id))
    http.empty(204)
  })
}
