// Each build's collection of seeds, and the branches that they cover.
import ./sequences { BranchId }
import ./state { Branch, Seed, State }

// Returns the branches that both runs reached. One that only a single run reached may be flaky, or
// made up.
pub fn confirmed_branches(first: [BranchId], second: [BranchId]) -> List<BranchId> {
  reached_again = Set.of(second)
  first.filter(branch => reached_again.has(branch))
}

pub fn has_new_branch(state: State, build: Str, branches: [BranchId]) -> Bool {
  branches.any(branch => not state.branches.has((build, branch)))
}

pub fn admit(edit state: State, build: Str, id: Str, seed: Seed) {
  state.seeds.insert((build, id), seed)
  for branch in seed.branches {
    seed_count = (state.branches.get((build, branch))?.seed_count else 0) + 1
    state.branches.put((build, branch), Branch { seed_count })
  }
}
