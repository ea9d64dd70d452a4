// The routes that show a build's seeds and what they cover.
import error
import json { Json }
import server/http { Request, SignedIn }
import server/verbs { Verbs }
import ./access { Maintainer }
import ./pages { Listing, Wanted }
import ./sequences { BranchId }
import ./state { Seed, database }

pub fn add_routes(edit router: http.Router<Text>) {
  router.read("GET /builds/:build/seeds", list_seeds)
  router.read("GET /builds/:build/seeds/:id", show_seed)
  router.read("GET /builds/:build/branches", list_branches)
}

data SeedView is Json {
  id: Text,
  operations: List<Text>,
  branch_count: Int,
  first_worker: Text,
  second_worker: Text,
  admitted_at: Moment,
  branches: List<BranchId>? = none,  // Lists leave these out.
}

fn view_of(id: Str, seed: Seed) -> SeedView {
  SeedView {
    id,
    operations: seed.operations,
    branch_count: seed.branches.size,
    first_worker: seed.first_worker,
    second_worker: seed.second_worker,
    admitted_at: seed.admitted_at,
  }
}

fn list_seeds(_: Maintainer, request: Request, build: Str, wanted: Wanted) -> Listing<SeedView> {
  database.read(request, state => {
    _ = state.build(build)
    rows = state.seeds.all().under(build)
    pages.listing(rows.page(wanted.from, wanted.limit, ((_, id), seed) => view_of(id, seed)))
  })
}

fn show_seed(_: Maintainer, request: Request, build: Str, id: Str) -> SeedView {
  database.read(request, state => {
    seed = error.found(state.seeds.get((build, id)))
    SeedView { ..view_of(id, seed), branches: seed.branches }
  })
}

data BranchView is Json { branch: BranchId, seed_count: Int }

// Workers may read this too, so that they needn't send sequences that reach nothing new.
fn list_branches(
  _: SignedIn<Text>,
  request: Request,
  build: Str,
  wanted: Wanted,
) -> Listing<BranchView> {
  database.read(request, state => {
    _ = state.build(build)
    rows = state.branches.all().under(build)
    pages.listing(rows.page(wanted.from, wanted.limit, ((_, branch), covered) => {
      BranchView { branch, seed_count: covered.seed_count }
    }))
  })
}
