// The routes that set up builds and show them.
import error
import json { Json }
import server/http { Created, Reply, Request, Response, SignedIn }
import server/verbs { Verbs }
import ./access { Maintainer }
import ./pages { Listing, Wanted }
import ./schedule
import ./sequences { BranchId }
import ./state { Budget, Build, BuildName, State, TurnLimit, database }

pub fn add_routes(edit router: http.Router<Text>) {
  router.write("POST /builds", create)
  router.read("GET /builds", list)
  router.read("GET /builds/:build", show)

  // A new focus takes effect all at once, so one change looks at every seed. For 100,000, that's
  // more than the second that a change usually gets.
  router.with(http.Options { cpu: 30s }, group => group.write("PATCH /builds/:build", change))
}

// As a maintainer sends it: in any order, and perhaps with repeats.
type NewFocus = List<BranchId> where Set.of(it).size <= 1_000, "must be at most 1,000 branches"

data NewBuild is Json {
  name: BuildName,
  turn_within: TurnLimit = 10_000,
  max_budget: Budget = 10_000,
  rest_after: Budget = 100_000,
  focus: NewFocus = [],
}

data BuildView is Json {
  name: Text,
  turn_within: Int,
  max_budget: Int,
  rest_after: Int,
  focus: List<BranchId>,
  is_open: Bool,
  is_full: Bool,
  covered_branches: Int,
  seeds: Int,
  focused_seeds: Int,
  operations: Int,
  retired_seeds: Int,
  waiting_candidates: Int,
  failure_locations: Int,
  claims: Int,
  effort: Int,
}

fn view_of(state: State, name: Str) -> BuildView {
  build = state.build(name)
  BuildView {
    name,
    turn_within: build.turn_within,
    max_budget: build.max_budget,
    rest_after: build.rest_after,
    focus: state.focus(name),
    is_open: build.is_open,
    is_full: schedule.is_full(state, name),
    covered_branches: state.branches.count_under(name),
    seeds: state.rotation.count_under(name),
    focused_seeds: schedule.focused_seeds(state, name),
    operations: state.rotation.sum_by(it => it.operations, name),
    retired_seeds: state.seeds.count_under(name) - state.rotation.count_under(name),
    waiting_candidates: state.candidates.count_under(name),
    failure_locations: state.failures.count_under(name),
    claims: build.claims,
    effort: build.effort,
  }
}

fn create(caller: Maintainer, request: Request, new: NewBuild) -> Response {
  NewBuild { name, turn_within, max_budget, rest_after, focus } = new
  database.write(request, caller, (state, _) => {
    if state.builds.has(name) {
      fail error.conflict("a build has that name", code: "name_taken")
    }

    state.builds.insert(name, Build { turn_within, max_budget, rest_after })
    schedule.set_focus(edit state, name, focus)
    Created(view_of(state, name)).respond()
  })
}

fn list(_: SignedIn<Text>, request: Request, wanted: Wanted) -> Listing<BuildView> {
  database.read(request, state => {
    pages.listing(
      state.builds.all().page(wanted.from, wanted.limit, (name, _) => view_of(state, name))
    )
  })
}

fn show(_: SignedIn<Text>, build: Str) -> BuildView { view_of(database.state(), build) }

data BuildChanges is Json {
  turn_within: TurnLimit?,
  max_budget: Budget?,
  rest_after: Budget?,
  focus: NewFocus?,
  is_open: Bool?,
}

fn change(caller: Maintainer, request: Request, build: Str, changes: BuildChanges) -> Response {
  database.write(request, caller, (state, _) => {
    was = state.build(build)
    changed = Build {
      ..was,
      turn_within: changes.turn_within else was.turn_within,
      max_budget: changes.max_budget else was.max_budget,
      rest_after: changes.rest_after else was.rest_after,
      is_open: changes.is_open else was.is_open,
    }

    // Seeds have already been given turns as far ahead as the old number allowed.
    if changed.turn_within < was.turn_within {
      fail error.conflict("turn_within can only be raised", code: "turn_within_lowered")
    }

    state.builds.put(build, changed)
    if changes.focus is some(focus) { schedule.set_focus(edit state, build, focus) }
    http.json_of(200, view_of(state, build))
  })
}
