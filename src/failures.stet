// The failures that workers have seen, grouped by where in the code they happened.
import error
import json { Json }
import server/http { Request, Response }
import server/verbs { Verbs }
import ./access { Maintainer }
import ./pages { Listing, Wanted }
import ./sequences { Sequence }
import ./state { FailureGroup, Location, Message, Sighting, State, database }

const max_locations = 1_000  // that one worker may be the first to report in one build

pub fn add_routes(edit router: http.Router<Text>) {
  router.read("GET /builds/:build/failures", list)
  router.write("DELETE /builds/:build/failures", discard)
}

// A failure, as a worker sends it.
pub data Failure is Json { operations: Sequence, location: Location, message: Message = "" }

pub fn record(edit state: State, build: Str, worker: Str, failure: Failure, now: Moment) {
  sighting = Sighting { operations: failure.operations, message: failure.message, worker, at: now }
  var group = state.failures.get((build, failure.location)) else {
    if state.failures.count_by(it => it.first_worker, (build, worker)) >= max_locations {
      fail error.new(429, "too many different locations", code: "too_many_locations")
    }

    FailureGroup { count: 0, first: sighting, shortest: sighting, last_seen: now }
  }

  group.count += 1
  group.last_seen = now
  if sighting.operations.size < group.shortest.operations.size { group.shortest = sighting }
  state.failures.put((build, failure.location), group)
}

data GroupView is Json {
  location: Text,
  count: Int,
  last_seen: Moment,
  first: Sighting,
  shortest: Sighting,
}

fn list(_: Maintainer, request: Request, build: Str, wanted: Wanted) -> Listing<GroupView> {
  database.read(request, state => {
    _ = state.build(build)
    rows = state.failures.all().under(build)
    pages.listing(rows.page(wanted.from, wanted.limit, ((_, location), group) => {
      FailureGroup { count, last_seen, first, shortest } = group
      GroupView { location, count, last_seen, first, shortest }
    }))
  })
}

data Unwanted is http.Query { location: Text }

// This is how a maintainer gets back the room that junk has taken, so it has to work without any.
fn discard(caller: Maintainer, request: Request, build: Str, unwanted: Unwanted) -> Response {
  database.write(request, caller, (state, tx) => {
    tx.allow_when_full()
    if not state.failures.has((build, unwanted.location)) { fail error.not_found() }
    state.failures.remove((build, unwanted.location))
    http.empty(204)
  })
}
