// Decides which seed each claim gets.
//
// A build's claims are numbered, and every seed has one of the next `turn_within` numbers reserved.
// A claim that's reserved goes to its seed. Any other goes to the seed at the front of a line,
// which is where rare branches are favored. Whichever way a seed gets a turn, it then reserves the
// claim that's `turn_within` later, which no other seed can have reserved yet.
//
// Resting seeds stand behind all the others, so they get only their reserved claims, unless every
// seed is resting.
import error
import ./sequences { BranchId }
import ./state { Build, Standing, State }

// Each seed needs a claim of its own to reserve.
pub fn is_full(state: State, build: Str) -> Bool {
  state.rotation.count_under(build) >= state.build(build).turn_within
}

pub fn refuse_if_full(state: State, build: Str) {
  if is_full(state, build) {
    fail error.conflict("the build has as many seeds as its turn_within allows", code: "build_full")
  }
}

// Puts a new seed at the front of the line, and reserves the first free claim for it.
pub fn enter(edit state: State, build: Str, id: Str, length: Size) {
  refuse_if_full(state, build)
  current = state.build(build)
  for due in current.claims + 1..=current.claims + current.turn_within {
    if state.rotation.count_by(it => it.due, (build, due)) == 0 {
      state.rotation.insert((build, id), Standing {
        waiting_since: current.claims,
        due,
        place: current.front,
        length,
        rank: state.seeds.count_under(build),
      })

      return
    }
  }

  panic("each seed reserves one claim, so a build that isn't full has a free one")
}

// Counts a claim, and returns the id of its seed. Returns none if the build has no seeds.
pub fn take_turn(edit state: State, build: Str) -> Text? {
  var current = state.build(build)
  (_, first_id) = try state.rotation.all_by(it => it.line).under(build).limit(1).keys().first()
  current.front = max(current.front, state.standing(build, first_id).place)
  current.claims += 1

  id = reserved_by(state, build, current.claims) else first_id
  seed = state.seed(build, id)
  was = state.standing(build, id)
  state.rotation.put((build, id), Standing {
    ..was,
    turns: was.turns + 1,
    waiting_since: current.claims,
    due: current.claims + current.turn_within,
    place: current.front + rarest_count(state, build, seed.branches),
  })

  state.builds.put(build, current)
  id
}

fn reserved_by(state: State, build: Str, number: Int) -> Text? {
  ((_, id), _) = try state.rotation.find(it => it.due, (build, number))
  id
}

// Returns how many seeds reach the rarest of these branches. That's how far back in the line a seed
// goes after its turn, so one that's alone on a branch comes round k times as often as one whose
// rarest branch has k seeds.
fn rarest_count(state: State, build: Str, branches: [BranchId]) -> Int {
  counts = branches.map(branch => {
    state.branches.get((build, branch))?.seed_count else panic("a seed's branches stay covered")
  })

  counts.min() else panic("a seed has at least one branch")
}

pub fn record_build_effort(edit state: State, build: Str, effort: Int) {
  current = state.build(build)
  state.builds.put(build, Build { ..current, effort: current.effort + effort })
}

// Counts the effort that a worker has spent on a seed, and rests the seed if that's enough. A find
// doesn't count as a yield until it's admitted, so a worker can't keep a seed awake by itself.
pub fn record_effort(edit state: State, build: Str, id: Str, effort: Int) {
  record_build_effort(edit state, build, effort)
  var standing = state.rotation.get((build, id)) else return  // It was retired in the meantime.
  standing.fruitless_effort += effort
  standing.is_resting = standing.fruitless_effort >= state.build(build).rest_after
  state.rotation.put((build, id), standing)
}

// Wakes a seed, unless it's retired, because one of its variations has been admitted.
pub fn record_yield(edit state: State, build: Str, id: Str) {
  standing = state.rotation.get((build, id)) else return
  state.rotation.put((build, id), Standing { ..standing, fruitless_effort: 0, is_resting: false })
}
