// Helpers for the tests that work on a State directly, with no server.
import ./corpus
import ./sequences { BranchId }
import ./state { Build, Budget, Seed, State, TurnLimit }

// Returns a State whose only build is "v1".
pub fn new_state(turn_within: TurnLimit = 1_000, rest_after: Budget = 1_000) -> State {
  var made = State()
  made.builds.insert("v1", Build { turn_within, max_budget: 1_000, rest_after })
  made
}

pub fn seed_of(length: Size, branches: List<BranchId>) -> Seed {
  Seed {
    operations: List.filled(length, "sync"),
    branches,
    first_worker: "ann",
    second_worker: "bo",
    admitted_at: Moment.epoch(),
  }
}

pub fn admit_seed(edit into: State, id: Str, length: Size, branches: List<BranchId>) {
  corpus.admit(edit into, "v1", id, seed_of(length, branches))
}

// The ids of the seeds that aren't retired.
pub fn collection(of: State) -> List<Text> {
  of.rotation.all().under("v1").keys().map(key => copy key.1)
}

pub fn admit_trim(edit into: State, id: Str, parent: Str, length: Size, branches: List<BranchId>) {
  corpus.admit(edit into, "v1", id, Seed { ..seed_of(length, branches), parent }, is_trim: true)
}
