import ./corpus
import ./sequences
import ./state { Build }
import ./tables { admit_seed, admit_trim, collection, new_state }

// Makes this many claims, and returns the seed that each got.
fn take_turns(edit state: State, count: Size) -> List<Text> {
  var given = List<Text>()
  for _ in 0..count {
    given.push(take_turn(edit state, "v1") else panic("there's no seed"))
  }

  given
}

// Seed "common" ends up with no branch that fewer than four seeds reach.
fn state_with_a_common_seed(turn_within: Int) -> State {
  var state = new_state(turn_within)
  admit_seed(edit state, "common", 1, [0])
  for branch in 1..=3 { admit_seed(edit state, "rare{branch}", 2, [0, u32(branch)]) }
  state
}

test "a build with no seeds counts no claim" {
  var state = new_state()
  expect take_turn(edit state, "v1") is none and state.build("v1").claims == 0
}

test "turns are shared in proportion to how rare each seed's rarest branch is" {
  var state = state_with_a_common_seed(1_000)
  given = take_turns(edit state, 130)
  expect given.count(id => id == "common") == 10
  for branch in 1..=3 { expect given.count(id => id == "rare{branch}") == 40 }
}

test "a seed that has been trimmed keeps its share of turns" {
  var state = new_state()
  admit_seed(edit state, "whole", 3, [1])
  admit_seed(edit state, "long", 3, [2])
  admit_trim(edit state, "shorter", "long", 2, [2])
  admit_trim(edit state, "shortest", "shorter", 1, [2])
  expect take_turns(edit state, 20).count(id => id == "shortest") == 10
}

test "an unfavored seed still gets its turn within the set number of claims" {
  turn_within = each(4, 5, 6)
  var state = state_with_a_common_seed(turn_within)
  given = take_turns(edit state, 60)
  for from in 0..=given.size - turn_within {
    expect Set.of(given[from..from + turn_within]).size == 4
  }
}

test "a new seed gets the first claim that isn't reserved for another" {
  var state = new_state(3)
  admit_seed(edit state, "old", 1, [1])
  admit_seed(edit state, "tired", 1, [2])
  expect take_turns(edit state, 2) == ["old", "tired"]
  record_effort(edit state, "v1", "tired", 1_000)
  expect take_turns(edit state, 2) == ["old", "old"]
  admit_seed(edit state, "new", 1, [3])
  expect take_turns(edit state, 2) == ["tired", "new"]
}

test "seeds that are admitted while nobody claims then get a turn each, in that order" {
  set_time_limit(120s)
  var state = new_state(100_000)
  ids = List.filled_by(2_400, n => "{n}")
  for n, id in ids { admit_seed(edit state, id, 3, [0, 1, u32(n + 2)]) }
  expect take_turns(edit state, ids.size) == ids
}

test "a full build admits nothing" {
  var state = state_with_a_common_seed(4)
  expect is_full(state, "v1") and not is_full(state_with_a_common_seed(5), "v1")
  expect admit_seed(edit state, "fifth", 2, [9]) fails error.Error { status: 409, .. }
}

test "a resting seed gets only its reserved turns" {
  var state = new_state(10, rest_after: 100)
  admit_seed(edit state, "tired", 1, [1])
  admit_seed(edit state, "fresh", 1, [2])
  record_effort(edit state, "v1", "tired", 99)
  expect take_turns(edit state, 20).count(id => id == "tired") == 10

  record_effort(edit state, "v1", "tired", 1)
  expect take_turns(edit state, 100).count(id => id == "tired") == 10

  // Once it's woken, it doesn't get back the turns that it missed. It had the last claim, so it
  // starts from behind the other seed.
  record_yield(edit state, "v1", "tired")
  expect take_turns(edit state, 6) == ["fresh", "fresh", "tired", "fresh", "tired", "fresh"]
}

test "when every seed is resting, they share the claims" {
  var state = state_with_a_common_seed(1_000)
  for id in collection(state) { record_effort(edit state, "v1", id, 1_000) }
  expect take_turns(edit state, 130).count(id => id == "common") == 10
}

test "a retired seed isn't brought back by a late report or a late yield" {
  var state = new_state()
  admit_seed(edit state, "long", 2, [1])
  admit_seed(edit state, "short", 1, [1, 2])
  record_effort(edit state, "v1", "long", 5)
  record_yield(edit state, "v1", "long")
  expect collection(state) == ["short"] and state.build("v1").effort == 5
}

test "seeds outside the focus still get their promised turns, and no others" {
  var state = state_with_a_common_seed(10)
  _ = take_turns(edit state, 4)
  set_focus(edit state, "v1", [2])
  given = take_turns(edit state, 100)
  expect given.count(id => id == "rare2") == 70
  for other in ["common", "rare1", "rare3"] { expect given.count(id => id == other) == 10 }
}

test "a new seed outside the focus gets a claim that a retired seed had reserved" {
  var state = state_with_a_common_seed(1_000)
  set_focus(edit state, "v1", [2])
  _ = take_turns(edit state, 10)
  admit_seed(edit state, "long", 3, [7])
  admit_trim(edit state, "short", "long", 1, [7])
  expect take_turns(edit state, 3) == ["short", "rare2", "rare2"]
}

test "after a focus, the seeds that waited go on just as they would have" {
  var state = state_with_a_common_seed(1_000)
  _ = take_turns(edit state, each(4..17))
  var unfocused = copy state
  set_focus(edit state, "v1", [2])
  _ = take_turns(edit state, 100)
  set_focus(edit state, "v1", [])
  given = take_turns(edit state, 130)
  expect 39 <= given.count(id => id == "rare2") <= 41
  expect given.filter(id => id != "rare2")[..80]
    == take_turns(edit unfocused, 130).filter(id => id != "rare2")[..80]
}

test "a focus that comes and goes at every claim starves none of its seeds" {
  var state = state_with_a_common_seed(1_000), given = List<Text>()
  _ = take_turns(edit state, 4)
  for _ in 0..20 {
    set_focus(edit state, "v1", [1, 2])
    given += take_turns(edit state, 1)
    set_focus(edit state, "v1", [3])
    expect take_turns(edit state, 1) == ["rare3"]
  }

  expect given.count(id => id == "rare1") == 10 and given.count(id => id == "rare2") == 10
}

test "when every seed is resting, a focus makes no difference" {
  var state = state_with_a_common_seed(1_000)
  set_focus(edit state, "v1", [2])
  _ = take_turns(edit state, 50)
  for id in collection(state) { record_effort(edit state, "v1", id, 1_000) }
  var cleared = copy state
  set_focus(edit cleared, "v1", [])
  expect take_turns(edit state, 50) == take_turns(edit cleared, 50)
}

type Small = Int where 1 <= it <= 6
type FewBranches = Int where 0 <= it <= 15
type Step = admit(Small, List<FewBranches>) | turn | rest(Small) | raise_limit | focus(FewBranches)

test "no seed waits longer than the set number of claims" (limit: Small, steps: List<Step>) {
  var state = new_state(limit), waited = Map<Text, Int>()
  for i, step in steps {
    build = state.build("v1")
    match step {
      :admit(length, reached) => if collection(state).size < build.turn_within {
        branches = sequences.distinct(reached.map(branch => u32(branch)))
        if corpus.has_new_branch(state, "v1", branches) {
          admit_seed(edit state, "{i}", length, branches)
        }
      }
      :rest(nth) => if collection(state).get(nth - 1) is some(id) {
        record_effort(edit state, "v1", id, build.rest_after)
      }
      :raise_limit => state.builds.put("v1", Build { ..build, turn_within: build.turn_within + 1 })
      :focus(branch) => set_focus(edit state, "v1", [u32(branch)])
      :turn => if take_turn(edit state, "v1") is some(given) {
        expect collection(state).has(given)
        for id in collection(state) { waited.increment(id) }
        waited[given] = 0
        expect collection(state).all(id => (waited.get(id) else 0) < build.turn_within)
      }
    }
  }
}
