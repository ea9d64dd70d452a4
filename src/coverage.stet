// The routes that show a build's seeds and what they cover.
import json { Json }
import server/http { Request, SignedIn }
import server/verbs { Verbs }
import ./access { Maintainer }
import ./pages { Listing, Wanted }
import ./sequences { BranchId }
import ./state { Milestone, Standing, State, database }

pub fn add_routes(edit router: http.Router<Text>) {
  router.read("GET /builds/:build/seeds", list_seeds)
  router.read("GET /builds/:build/seeds/:id", show_seed)
  router.read("GET /builds/:build/branches", list_branches)
  router.read("GET /builds/:build/coverage", list_milestones)
}

type Status = active | resting | retired

fn status_of(standing: Standing?) -> Status {
  match standing?.is_resting {
    some(false) => :active
    some(true) => :resting
    none => :retired
  }
}

data SeedView is Json {
  id: Text,
  status: Status,
  turns: Int?,
  fruitless_effort: Int?,
  operations: List<Text>,
  branch_count: Int,
  parent: Text?,
  first_worker: Text,
  second_worker: Text,
  admitted_at: Moment,
  branches: List<BranchId>? = none,  // Lists leave these out.
}

fn view_of(state: State, build: Str, id: Str) -> SeedView {
  (seed, standing) = (state.seed(build, id), state.rotation.get((build, id)))
  SeedView {
    id,
    status: status_of(standing),
    turns: standing?.turns,
    fruitless_effort: standing?.fruitless_effort,
    operations: seed.operations,
    branch_count: seed.branches.size,
    parent: seed.parent,
    first_worker: seed.first_worker,
    second_worker: seed.second_worker,
    admitted_at: seed.admitted_at,
  }
}

// The compact collection, which leaves out retired seeds. It's in the order of admission, so a seed
// that's admitted while the pages are being read is on a later one, however long ago it was queued.
fn list_seeds(_: Maintainer, request: Request, build: Str, wanted: Wanted) -> Listing<SeedView> {
  database.read(request, state => {
    _ = state.build(build)
    rows = state.rotation.all_by(it => it.rank).under(build)
    pages.listing(rows.page(wanted.from, wanted.limit, ((_, id), _) => view_of(state, build, id)))
  })
}

fn show_seed(_: Maintainer, request: Request, build: Str, id: Str) -> SeedView {
  database.read(request, state => {
    SeedView { ..view_of(state, build, id), branches: state.seed(build, id).branches }
  })
}

data BranchView is Json { branch: BranchId, seed_count: Int }

// Workers may read this too, so that they needn't send sequences that reach nothing new.
fn list_branches(
  _: SignedIn<Text>,
  request: Request,
  build: Str,
  wanted: Wanted,
) -> Listing<BranchView> {
  database.read(request, state => {
    _ = state.build(build)
    rows = state.branches.all().under(build)
    pages.listing(rows.page(wanted.from, wanted.limit, ((_, branch), covered) => {
      BranchView { branch, seed_count: covered.seed_count }
    }))
  })
}

data MilestoneView is Json {
  at: Moment,
  covered_branches: Int,
  seed: Text,
  seeds: Int,
  claims: Int,
  effort: Int,
}

// Coverage over time, oldest first.
fn list_milestones(
  _: Maintainer,
  request: Request,
  build: Str,
  wanted: Wanted,
) -> Listing<MilestoneView> {
  database.read(request, state => {
    _ = state.build(build)
    rows = state.milestones.all().under(build)
    pages.listing(rows.page(wanted.from, wanted.limit, ((_, covered_branches), milestone) => {
      Milestone { at, seed, seeds, claims, effort } = milestone
      MilestoneView { at, covered_branches, seed, seeds, claims, effort }
    }))
  })
}
