// A run's branches are private, which is what keeps a check blind. Other modules can only ask the
// two questions below, and main.stet says which functions may.
part of state

// What one worker says that a sequence reached, in ascending order.
pub type Run { pub readonly worker: Text, branches: List<BranchId> }
pub Run is store.Row

pub fn Run.new(worker: Str, take branches: List<BranchId>) -> Run { Run { worker, branches } }

// A run that failed vouches for no branch, so it agrees with no other and has none that's
// uncovered.
pub fn Run.failed(worker: Str) -> Run { Run { worker, branches: [] } }

pub spec fn Run.reached(self, branch: BranchId) -> Bool { @branches.has(branch) }

pub spec fn Run.has_nothing_new(self, state: State, build: Str) -> Bool {
  every branch: BranchId {
    if @reached(branch) { state.branches.row((build, branch)) is not none }
  }
}

// What the two share is at least half of each one's branches, and includes an uncovered one. If
// they're runs of a trim, it includes all that the trimmed seed keeps instead.
pub spec fn Run.agrees_with(self, earlier: Run?, state: State, build: Str, trimmed: Text?) -> Bool {
  first = earlier else return false
  shared = first.branches.count(branch => @branches.has(branch))
  if 2 * shared < first.branches.size or 2 * shared < @branches.size { return false }
  if trimmed is some(seed) {
    is_keeper(state.branches, build, seed) and every branch: BranchId {
      if state.branches.row((build, branch))?.keeper == seed {
        first.reached(branch) and @reached(branch)
      }
    }
  } else {
    any branch: BranchId {
      first.reached(branch) and @reached(branch) and state.branches.row((build, branch)) is none
    }
  }
}

// Returns true if the build already covers everything that this run reached.
pub fn Run.is_overtaken(self, state: State, build: Str) -> Bool {
  claim result == @has_nothing_new(state, build)

  @branches.all(branch => state.branches.has((build, branch)))
}

// What a run shares with an earlier one. A branch that only one of them reached may be flaky, or
// made up.
pub data Agreement { first_worker: Text, branches: List<BranchId> }

// Returns none unless this run agrees with the earlier one.
pub fn Run.agreement(self, earlier: Run?, state: State, build: Str, trimmed: Text?) -> Agreement? {
  claim (result is not none) == @agrees_with(earlier, state, build, trimmed)
  claim if result is some(found) {
    earlier is some(run)
      and found.first_worker == run.worker
      and found.branches.size * 2 >= max(run.branches.size, @branches.size)
      and every branch: BranchId {
        found.branches.has(branch) == (run.reached(branch) and @reached(branch))
      }
  }

  first = try earlier
  reached_again = Set.of(@branches)
  shared = first.branches.filter(branch => reached_again.has(branch))

  // Without this, a worker could list every branch, and so confirm a sequence that it never ran.
  if shared.size * 2 < max(first.branches.size, @branches.size) { return none }
  if trimmed is some(seed) {
    if not state.can_be_replaced(build, seed, shared) { return none }
  } else if shared.all(branch => state.branches.has((build, branch))) {
    return none
  }

  Agreement { first_worker: first.worker, branches: shared }
}
