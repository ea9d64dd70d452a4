// A run's branches are private, which is what keeps a check blind. Other modules can only ask the
// two questions below, and main.stet says which functions may.
part of state

// What one worker says that a sequence reached, in ascending order.
pub type Run { pub readonly worker: Text, branches: List<BranchId> }
pub Run is store.Row

pub fn Run.new(worker: Str, take branches: List<BranchId>) -> Run { Run { worker, branches } }

pub spec fn Run.reached(self, branch: BranchId) -> Bool { @branches.has(branch) }

// Returns true if the build already covers everything that this run reached.
pub fn Run.is_overtaken(self, state: State, build: Str) -> Bool {
  claim result == every branch: BranchId {
    if @reached(branch) { state.branches.row((build, branch)) is not none }
  }

  @branches.all(branch => state.branches.has((build, branch)))
}

// Returns the branches that both runs reached, if the runs agree. A branch that only one of them
// reached may be flaky, or made up.
pub fn Run.agreement(self, later: Run, state: State, build: Str) -> List<BranchId>? {
  reached_again = Set.of(later.branches)
  shared = @branches.filter(branch => reached_again.has(branch))

  // Without this, a worker could list every branch, and so confirm a sequence that it never ran.
  if shared.size * 2 < max(@branches.size, later.branches.size) { return none }
  if shared.all(branch => state.branches.has((build, branch))) { none } else { shared }
}
