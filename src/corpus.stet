// Each build's collection of seeds, and the branches that they cover.
//
// Every covered branch has a keeper, which is the shortest seed that reaches it. A seed is retired
// when it no longer keeps any branch, so an admission only has to look at its own branches.
import ./schedule
import ./sequences { BranchId }
import ./state {
  Branch, BranchTable, Build, Candidates, Key, Milestone, Rotation, Seed, State, is_keeper,
}

// More than the memory that one admission takes, even with 20,000 new branches.
pub const max_admission_bytes = 8 << 20

pub fn has_new_branch(state: State, build: Str, branches: [BranchId]) -> Bool {
  branches.any(branch => not state.branches.has((build, branch)))
}

// Adds a seed, and retires those that it makes redundant, along with their waiting trims. Fails if
// the build is full.
pub fn admit(edit state: State, build: Str, id: Str, seed: Seed, is_trim: Bool = false) {
  claim if succeeds and has_new_branch(old state, build, seed.branches) {
    if (old state).is_compact() { state.is_compact() }
  }

  is_gain = has_new_branch(state, build, seed.branches)
  counted = already_counted(state, build, seed, is_trim)
  schedule.enter(edit state, build, id, seed.operations.size)
  state.add_seed(build, id, seed)
  if seed.parent is some(parent) { schedule.record_yield(edit state, build, parent) }
  displaced = cover(edit state.branches, build, id, seed, counted)
  prove if has_new_branch(old state, build, seed.branches) { is_keeper(state.branches, build, id) }
  prove every name: Text, other: Text {
    if is_keeper((old state).branches, name, other) {
      is_keeper(state.branches, name, other) or (name == build and displaced.has(other))
    }
  }

  retire_unneeded(edit state.rotation, state.branches, build, displaced)
  drop_stale_trims(edit state.candidates, state.rotation, build, displaced)
  if is_gain { add_milestone(edit state, build, id, seed.admitted_at) }
}

// A trim takes its parent's place in `seed_count`, or trimming would make rare branches look
// common.
fn already_counted(state: State, build: Str, seed: Seed, is_trim: Bool) -> Set<BranchId> {
  if is_trim and seed.parent is some(parent) {
    Set.of(state.seed(build, parent).branches)
  } else {
    Set()
  }
}

fn add_milestone(edit state: State, build: Str, seed: Str, at: Moment) {
  Build { claims, effort, .. } = state.build(build)
  milestone = Milestone { at, seed, seeds: state.rotation.count_under(build), claims, effort }
  state.milestones.insert((build, state.branches.count_under(build)), milestone)
}

// Records the seed's branches, and returns the ids of the seeds that it took a branch from.
fn cover(
  edit branches: BranchTable,
  build: Str,
  id: Str,
  seed: Seed,
  counted: Set<BranchId>,
) -> Set<Text> {
  claim records(old branches, branches, build, id, seed.operations.size, seed.branches)
  claim lists_losers(old branches, branches, build, result)

  length = seed.operations.size
  var displaced = Set<Text>()
  for done, branch in seed.branches {
    invariant records(old branches, branches, build, id, length, seed.branches[..done])
    invariant lists_losers(old branches, branches, build, displaced)

    var row = branches.get((build, branch))
      else Branch { keeper: id, keeper_length: length, seed_count: 0 }
    if not counted.has(branch) { row.seed_count += 1 }
    if length < row.keeper_length {
      displaced.add(row.keeper)
      row.keeper = id
      row.keeper_length = length
    }

    branches.put((build, branch), row)
  }

  displaced
}

// The reached branches are covered in this build, each by its old keeper unless this seed is
// shorter. No other branch of any build has changed.
spec fn records(
  was: BranchTable,
  now: BranchTable,
  build: Str,
  id: Str,
  length: Int,
  reached: [BranchId],
) -> Bool {
  every name: Text, branch: BranchId {
    if name == build and reached.has(branch) {
      now.row((name, branch)) is some(row)
        and if was.row((name, branch)) is some(earlier) and earlier.keeper_length <= length {
          row.keeper == earlier.keeper and row.keeper_length == earlier.keeper_length
        } else {
          row.keeper == id and row.keeper_length == length
        }
    } else {
      now.row((name, branch)) == was.row((name, branch))
    }
  }
}

// Every seed that has lost a branch is among these ids.
spec fn lists_losers(was: BranchTable, now: BranchTable, build: Str, ids: Set<Text>) -> Bool {
  every branch: BranchId {
    if was.row((build, branch)) is some(earlier) {
      now.row((build, branch))?.keeper == earlier.keeper or ids.has(earlier.keeper)
    }
  }
}

// Retires those of these seeds that keep no branch.
fn retire_unneeded(edit rotation: Rotation, branches: BranchTable, build: Str, ids: Set<Text>) {
  claim every key: Key {
    rotation.row(key) == (old rotation).row(key)
      or (rotation.row(key) is none and branches.count_by(it => it.keeper, key) == 0)
  }

  claim every name: Text, branch: BranchId {
    if branches.row((name, branch)) is some(row) {
      rotation.row((name, row.keeper)) == (old rotation).row((name, row.keeper))
    }
  }

  claim every id in ids {
    if rotation.row((build, id)) is not none { is_keeper(branches, build, id) }
  }

  for id in ids {
    if not keeps_a_branch(branches, build, id) { rotation.remove((build, id)) }
  }
}

// Drops the waiting trims of those of these seeds that have been retired.
fn drop_stale_trims(edit candidates: Candidates, rotation: Rotation, build: Str, ids: Set<Text>) {
  for id in ids {
    if rotation.has((build, id)) { continue }
    for key in candidates.all_with_key(it => it.trimmed_seed, (build, id)).keys() {
      candidates.remove(key)
    }
  }
}

fn keeps_a_branch(branches: BranchTable, build: Str, id: Str) -> Bool {
  claim result == (branches.count_by(it => it.keeper, (build, id)) != 0)
  claim if result { is_keeper(branches, build, id) }

  branches.count_by(it => it.keeper, (build, id)) > 0
}
