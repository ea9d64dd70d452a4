// Decides which seed each claim gets.
//
// A build's claims are numbered, and every seed has one of the next `turn_within` numbers reserved.
// A claim that's reserved goes to its seed. Any other goes to the seed at the front of a line,
// which is where rare branches are favored. Whichever way a seed gets a turn, it then reserves the
// claim that's `turn_within` later, which no other seed can have reserved yet.
//
// Resting seeds stand behind all the others, so they get only their reserved claims, unless every
// seed is resting.
//
// While a focused seed is awake, the front moves on for the focused seeds alone. The others stay as
// far from it as they were, so they have nothing to make up afterwards.
import error
import ./search
import ./sequences { BranchId }
import ./state { Build, Focus, Key, Seed, Standing, State, has_same_schedule, is_true_mark }

// Each seed needs a claim of its own to reserve.
pub fn is_full(state: State, build: Str) -> Bool {
  state.rotation.count_under(build) >= state.build(build).turn_within
}

// `held` is how many places are being kept for seeds that may be admitted first.
pub fn refuse_if_full(state: State, build: Str, held: Int = 0) {
  if state.rotation.count_under(build) + held >= state.build(build).turn_within {
    fail error.conflict("the build has as many seeds as its turn_within allows", code: "build_full")
  }
}

// Puts a new seed at the front of the line, and reserves the first free claim for it.
pub fn enter(edit state: State, build: Str, id: Str, seed: Seed) {
  refuse_if_full(state, build)
  current = state.build(build)
  is_focused = sequences.overlap(seed.branches, state.focus(build))
  state.rotation.insert((build, id), Standing {
    waiting_since: current.claims,
    due: first_free_claim(state, build, current),
    place: front_for(current, is_focused),
    is_focused,
    length: seed.operations.size,
    rank: state.seeds.count_under(build),
  })
}

// No two seeds reserve the same claim, so that's the first up to which there are fewer reservations
// than claims.
fn first_free_claim(state: State, build: Str, current: Build) -> Int {
  next = current.claims + 1
  search.lowest(next, current.claims + current.turn_within, due => {
    reserved = state.rotation.all_by(it => it.due).from((build, next)).through((build, due))
    reserved.count() <= due - next
  }) else panic("each seed reserves one claim, so a build that isn't full has a free one")
}

// Counts a claim, and returns the id of its seed. Returns none if the build has no seeds.
pub fn take_turn(edit state: State, build: Str) -> Text? {
  var current = state.build(build)
  var next_id = try first_in_line(state, build, current)
  first = state.standing(build, next_id)
  advance = max(distance(current, first), 0)
  if is_favored(first) {
    current.focus_lead += advance

    // A retirement can free a claim before a new seed's own, and a focus mustn't keep it from that.
    if first_unclaimed(state, build) is some(new_id) { next_id = new_id }
  } else {
    current.front += advance
  }

  current.claims += 1
  id = reserved_by(state, build, current.claims) else next_id
  seed = state.seed(build, id)
  was = state.standing(build, id)
  state.rotation.put((build, id), Standing {
    ..was,
    turns: was.turns + 1,
    waiting_since: current.claims,
    due: current.claims + current.turn_within,
    place: front_for(current, was.is_focused) + rarest_count(state, build, seed.branches),
  })

  state.builds.put(build, current)
  id
}

fn front_for(build: Build, is_focused: Bool) -> Int {
  if is_focused { build.front + build.focus_lead } else { build.front }
}

// Returns how far a seed is from the front. That's below 0 if it has been passed while resting.
fn distance(build: Build, standing: Standing) -> Int {
  standing.place - front_for(build, standing.is_focused)
}

fn is_favored(standing: Standing) -> Bool { standing.is_focused and not standing.is_resting }

// Compares the first of the focused seeds with the first of the others.
fn first_in_line(state: State, build: Str, current: Build) -> Text? {
  firsts = [true, false].flat_map(is_focused => {
    state.rotation.all_by(it => it.line).under((build, Int(is_focused))).limit(1).to_list()
  })

  ((_, id), _) = try firsts.min_by(((key, standing)) => {
    (not is_favored(standing), standing.is_resting, distance(current, standing), key.1[..])
  })

  id
}

fn first_unclaimed(state: State, build: Str) -> Text? {
  (_, id) = try state.rotation.all_by(it => it.unclaimed).under(build).limit(1).keys().first()
  id
}

fn reserved_by(state: State, build: Str, number: Int) -> Text? {
  ((_, id), _) = try state.rotation.find(it => it.due, (build, number))
  id
}

// Returns how many seeds reach the rarest of these branches. That's how far back in the line a seed
// goes after its turn, so one that's alone on a branch comes round k times as often as one whose
// rarest branch has k seeds.
fn rarest_count(state: State, build: Str, branches: [BranchId]) -> Int {
  counts = branches.map(branch => {
    state.branches.get((build, branch))?.seed_count else panic("a seed's branches stay covered")
  })

  counts.min() else panic("a seed has at least one branch")
}

// Replaces the build's focus. Each seed stays as far from the front as it was.
pub fn set_focus(edit state: State, build: Str, branches: [BranchId]) {
  claim has_same_schedule(old state.rotation, state.rotation)
  claim every key: Key {
    state.rotation.row(key)?.is_resting == (old state).rotation.row(key)?.is_resting
  }

  claim if succeeds and (old state).has_true_focus() { state.has_true_focus() }

  (current, focus) = (state.build(build), Focus { branches: sequences.distinct(branches) })
  if focus.branches == state.focus(build) { return }
  keys = state.rotation.all().under(build).keys()
  for done, key in keys {
    invariant every other: Key {
      if keys[..done].has(other) {
        state.rotation.row(other) is some(standing)
          and state.seeds.row(other) is some(seed)
          and is_true_mark(standing.is_focused, seed, focus)
      } else {
        state.rotation.row(other)?.is_focused == (old state).rotation.row(other)?.is_focused
      }
    }

    is_focused = state.seeds.read(key, seed => sequences.overlap(seed.branches, focus.branches))
      else panic("seeds are never deleted")
    was = state.standing(build, key.1)
    if was.is_focused == is_focused { continue }
    place = front_for(current, is_focused) + distance(current, was)
    state.rotation.put(key, Standing { ..was, is_focused, place })
  }

  state.focuses.put(build, focus)
}

pub fn focused_seeds(state: State, build: Str) -> Int {
  state.rotation.all_by(it => it.line).under((build, Int(true))).count()
}

pub fn record_build_effort(edit state: State, build: Str, effort: Int) {
  current = state.build(build)
  state.builds.put(build, Build { ..current, effort: current.effort + effort })
}

// Counts the effort that a worker has spent on a seed, and rests the seed if that's enough. A find
// doesn't count as a yield until it's admitted, so a worker can't keep a seed awake by itself.
pub fn record_effort(edit state: State, build: Str, id: Str, effort: Int) {
  record_build_effort(edit state, build, effort)
  var standing = state.rotation.get((build, id)) else return  // It was retired in the meantime.
  standing.fruitless_effort += effort
  standing.is_resting = standing.fruitless_effort >= state.build(build).rest_after
  state.rotation.put((build, id), standing)
}

// Wakes a seed, unless it's retired, because one of its variations has been admitted.
pub fn record_yield(edit state: State, build: Str, id: Str) {
  standing = state.rotation.get((build, id)) else return
  state.rotation.put((build, id), Standing { ..standing, fruitless_effort: 0, is_resting: false })
}
