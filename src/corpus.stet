// Each build's collection of seeds, and the branches that they cover.
//
// Every covered branch has a keeper, which is the shortest seed that reaches it. A seed is retired
// when it no longer keeps any branch, so an admission only has to look at its own branches.
import ./schedule
import ./sequences { BranchId }
import ./state { Branch, Build, Milestone, Seed, State }

// Returns the branches that both runs reached. One that only a single run reached may be flaky, or
// made up.
pub fn confirmed_branches(first: [BranchId], second: [BranchId]) -> List<BranchId> {
  claim every branch: BranchId {
    result.has(branch) == (first.has(branch) and second.has(branch))
  }

  reached_again = Set.of(second)
  first.filter(branch => reached_again.has(branch))
}

pub fn has_new_branch(state: State, build: Str, branches: [BranchId]) -> Bool {
  branches.any(branch => not state.branches.has((build, branch)))
}

// Adds a seed, and retires those that it makes redundant. Fails if the build is full.
pub fn admit(edit state: State, build: Str, id: Str, seed: Seed) {
  schedule.enter(edit state, build, id)
  state.seeds.insert((build, id), seed)
  if seed.parent is some(parent) { schedule.record_yield(edit state, build, parent) }
  for displaced in cover(edit state, build, id, seed) {
    if state.branches.count_by(it => it.keeper, (build, displaced)) == 0 {
      state.rotation.remove((build, displaced))
    }
  }

  add_milestone(edit state, build, id, seed.admitted_at)
}

fn add_milestone(edit state: State, build: Str, seed: Str, at: Moment) {
  Build { claims, effort, .. } = state.build(build)
  milestone = Milestone { at, seed, seeds: state.rotation.count_under(build), claims, effort }
  state.milestones.insert((build, state.branches.count_under(build)), milestone)
}

// Records the seed's branches, and returns the ids of the seeds that it took a branch from.
fn cover(edit state: State, build: Str, id: Str, seed: Seed) -> Set<Text> {
  length = seed.operations.size
  var displaced = Set<Text>()
  for branch in seed.branches {
    var row = state.branches.get((build, branch))
      else Branch { keeper: id, keeper_length: length, seed_count: 0 }
    row.seed_count += 1
    if length < row.keeper_length {
      displaced.add(row.keeper)
      row.keeper = id
      row.keeper_length = length
    }

    state.branches.put((build, branch), row)
  }

  displaced
}
