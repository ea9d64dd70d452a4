// Each build's collection of seeds, and the branches that they cover.
//
// Every covered branch has a keeper, which is the shortest seed that reaches it. A seed is retired
// when it no longer keeps any branch, so an admission only has to look at its own branches.
import ./schedule
import ./sequences { BranchId }
import ./state {
  Branch, BranchTable, Build, Candidates, Key, Milestone, Rotation, Seed, State, is_keeper,
  is_true_mark,
}

pub fn has_new_branch(state: State, build: Str, branches: [BranchId]) -> Bool {
  branches.any(branch => not state.branches.has((build, branch)))
}

// Adds a seed, and retires those that it makes redundant, along with their waiting trims. Fails if
// the build is full.
pub fn admit(edit state: State, build: Str, id: Str, seed: Seed, is_trim: Bool = false) {
  claim if succeeds { adds_seed(old state, state, build, id, seed) }
  claim if succeeds and takes_a_branch((old state).branches, build, seed) {
    if (old state).is_compact() { state.is_compact() }
  }

  claim if succeeds and seed.parent is some(parent) and parent != id {
    if takes_over((old state).branches, build, seed, parent) {
      state.rotation.row((build, parent)) is none
    }
  }

  is_gain = has_new_branch(state, build, seed.branches)
  counted = already_counted(state, build, seed, is_trim)
  schedule.enter(edit state, build, id, seed)
  state.seeds.insert((build, id), seed)
  if seed.parent is some(parent) { schedule.record_yield(edit state, build, parent) }
  displaced = cover(edit state.branches, build, id, seed, counted)
  prove if takes_a_branch((old state).branches, build, seed) {
    is_keeper(state.branches, build, id)
  }

  prove every name: Text, other: Text {
    if is_keeper((old state).branches, name, other) {
      is_keeper(state.branches, name, other) or (name == build and displaced.has(other))
    }
  }

  prove if seed.parent is some(parent)
      and parent != id
      and takes_over((old state).branches, build, seed, parent) {
    not is_keeper(state.branches, build, parent) and displaced.has(parent)
  }

  retire_unneeded(edit state.rotation, state.branches, build, displaced)
  drop_stale_trims(edit state.candidates, state.rotation, build, displaced)
  if is_gain { add_milestone(edit state, build, id, seed.admitted_at) }
}

// All that an admission does to the tables, as far as the store's rules care.
pub spec fn adds_seed(was: State, now: State, build: Str, id: Str, seed: Seed) -> Bool {
  was.seeds.row((build, id)) is none
    and now.seeds.row((build, id)) == seed
    and now.seeds.differs_only_at(was.seeds, (build, id))
    and records(was.branches, now.branches, build, id, seed.operations.size, seed.branches)
    and starts_waiting(was, now, build, id)
    and keeps_other_standings(was, now, build, id, seed.parent)
    and retires_no_keeper(was, now, build, id)
    and drops_only_stale_trims(was.candidates, now.candidates, now.rotation, build)
    and every key: (Text, Int) {
      now.milestones.row(key) == was.milestones.row(key)
        or (key.0 == build and was.milestones.row(key) is none)
    }
}

spec fn starts_waiting(was: State, now: State, build: Str, id: Str) -> Bool {
  was.rotation.row((build, id)) is none
    and if now.rotation.row((build, id)) is some(standing) {
      was.builds.row(build) is some(current)
        and standing.waiting_since
          == current.claims
          < standing.due
          <= current.claims + current.turn_within
        and standing.fruitless_effort == 0
        and now.seeds.row((build, id)) is some(seed)
        and is_true_mark(standing.is_focused, seed, was.focuses.row(build))
    } else {
      true
    }
}

spec fn keeps_other_standings(was: State, now: State, build: Str, id: Str, parent: Text?) -> Bool {
  every key: Key {
    if key != (build, id) and now.rotation.row(key) is some(standing) {
      was.rotation.row(key) is some(earlier)
        and standing.waiting_since == earlier.waiting_since
        and standing.due == earlier.due
        and standing.is_focused == earlier.is_focused
        and (standing.fruitless_effort == earlier.fruitless_effort
          or (standing.fruitless_effort == 0 and key.0 == build and parent == key.1))
    }
  }
}

spec fn retires_no_keeper(was: State, now: State, build: Str, id: Str) -> Bool {
  (every key: Key {
    if was.rotation.row(key) is not none and now.rotation.row(key) is none {
      now.branches.count_by(it => it.keeper, key) == 0
    }
  })
    and every name: Text, branch: BranchId {
      if now.branches.row((name, branch)) is some(row)
          and (was.rotation.row((name, row.keeper)) is not none
            or (name == build and row.keeper == id)) {
        now.rotation.row((name, row.keeper)) is not none
      }
    }
}

spec fn drops_only_stale_trims(
  was: Candidates,
  now: Candidates,
  rotation: Rotation,
  build: Str,
) -> Bool {
  every key: Key {
    now.row(key) == was.row(key)
      or (now.row(key) is none
        and key.0 == build
        and was.row(key)?.trimmed_seed() is some(seed)
        and rotation.row((build, seed)) is none)
  }
}

// It reaches a branch that's uncovered, or that a longer seed keeps.
spec fn takes_a_branch(branches: BranchTable, build: Str, seed: Seed) -> Bool {
  any branch in seed.branches {
    if branches.row((build, branch)) is some(row) {
      seed.operations.size < row.keeper_length
    } else {
      true
    }
  }
}

// It reaches all that the other seed keeps, and is shorter.
spec fn takes_over(branches: BranchTable, build: Str, seed: Seed, other: Str) -> Bool {
  is_keeper(branches, build, other) and every branch: BranchId {
    if branches.row((build, branch)) is some(row) and row.keeper == other {
      seed.branches.has(branch) and seed.operations.size < row.keeper_length
    }
  }
}

// A trim takes its parent's place in `seed_count`, or trimming would make rare branches look
// common.
fn already_counted(state: State, build: Str, seed: Seed, is_trim: Bool) -> Set<BranchId> {
  parent = seed.parent else return Set()
  if not is_trim { return Set() }
  state.seeds.read((build, parent), original => Set.of(original.branches))
    else panic("seeds are never deleted")
}

fn add_milestone(edit state: State, build: Str, seed: Str, at: Moment) {
  Build { claims, effort, .. } = state.build(build)
  milestone = Milestone { at, seed, seeds: state.rotation.count_under(build), claims, effort }
  state.milestones.insert((build, state.branches.count_under(build)), milestone)
}

// Records the seed's branches, and returns the ids of the seeds that it took a branch from.
fn cover(
  edit branches: BranchTable,
  build: Str,
  id: Str,
  seed: Seed,
  counted: Set<BranchId>,
) -> Set<Text> {
  claim records(old branches, branches, build, id, seed.operations.size, seed.branches)
  claim lists_losers(old branches, branches, build, result)

  length = seed.operations.size
  var displaced = Set<Text>()
  for done, branch in seed.branches {
    // Both claims hold of the branches so far.
    invariant records(old branches, branches, build, id, length, seed.branches[..done])
    invariant lists_losers(old branches, branches, build, displaced)

    var row = branches.get((build, branch))
      else Branch { keeper: id, keeper_length: length, seed_count: 0 }
    if not counted.has(branch) { row.seed_count += 1 }
    if length < row.keeper_length {
      displaced.add(row.keeper)
      row.keeper = id
      row.keeper_length = length
    }

    branches.put((build, branch), row)
  }

  displaced
}

// The reached branches are covered in this build, each by its old keeper unless this seed is
// shorter. No other branch of any build has changed.
spec fn records(
  was: BranchTable,
  now: BranchTable,
  build: Str,
  id: Str,
  length: Int,
  reached: [BranchId],
) -> Bool {
  every name: Text, branch: BranchId {
    if name == build and reached.has(branch) {
      now.row((name, branch)) is some(row)
        and if was.row((name, branch)) is some(earlier) and earlier.keeper_length <= length {
          row.keeper == earlier.keeper and row.keeper_length == earlier.keeper_length
        } else {
          row.keeper == id and row.keeper_length == length
        }
    } else {
      now.row((name, branch)) == was.row((name, branch))
    }
  }
}

// Every seed that has lost a branch is among these ids.
spec fn lists_losers(was: BranchTable, now: BranchTable, build: Str, ids: Set<Text>) -> Bool {
  every branch: BranchId {
    if was.row((build, branch)) is some(earlier) {
      now.row((build, branch))?.keeper == earlier.keeper or ids.has(earlier.keeper)
    }
  }
}

// Retires those of these seeds that keep no branch.
fn retire_unneeded(edit rotation: Rotation, branches: BranchTable, build: Str, ids: Set<Text>) {
  claim every key: Key {
    rotation.row(key) == (old rotation).row(key)
      or (rotation.row(key) is none and branches.count_by(it => it.keeper, key) == 0)
  }

  claim every name: Text, branch: BranchId {
    if branches.row((name, branch)) is some(row) {
      rotation.row((name, row.keeper)) == (old rotation).row((name, row.keeper))
    }
  }

  claim every id in ids {
    if rotation.row((build, id)) is not none { is_keeper(branches, build, id) }
  }

  for id in ids {
    if not keeps_a_branch(branches, build, id) { rotation.remove((build, id)) }
  }
}

// Drops the waiting trims of those of these seeds that have been retired.
fn drop_stale_trims(edit candidates: Candidates, rotation: Rotation, build: Str, ids: Set<Text>) {
  claim drops_only_stale_trims(old candidates, candidates, rotation, build)

  for id in ids {
    if rotation.has((build, id)) { continue }
    for key in candidates.all_with_key(it => it.trimmed_seed, (build, id)).keys() {
      candidates.remove(key)
    }
  }
}

fn keeps_a_branch(branches: BranchTable, build: Str, id: Str) -> Bool {
  claim result == (branches.count_by(it => it.keeper, (build, id)) != 0)
  claim if result { is_keeper(branches, build, id) }

  branches.count_by(it => it.keeper, (build, id)) > 0
}
