import ./tables { admit_seed, admit_trim, collection, new_state, seed_of }

test "a seed is retired once shorter ones cover all of it between them" {
  var state = new_state()
  admit_seed(edit state, "a", 5, [1, 2])
  admit_seed(edit state, "b", 4, [1, 3])
  expect collection(state) == ["a", "b"]
  admit_seed(edit state, "c", 4, [2, 4])
  expect collection(state) == ["b", "c"]
  admit_seed(edit state, "d", 1, [1, 2, 3, 4, 5])
  expect collection(state) == ["d"] and state.branches.size() == 5
}

test "a later seed that's as long or longer retires nothing" {
  var state = new_state()
  admit_seed(edit state, "a", 3, [1])
  admit_seed(edit state, "b", 3, [1, 2])
  admit_seed(edit state, "c", 9, [1, 2, 3])
  expect collection(state) == ["a", "b", "c"]
}

test "of two equally long seeds, the older counts as the shorter" {
  var state = new_state()
  admit_seed(edit state, "a", 3, [1, 2])
  admit_seed(edit state, "b", 3, [1, 3])
  admit_seed(edit state, "c", 2, [3, 4])
  expect collection(state) == ["a", "c"]
}

fn seed_counts(state: State) -> List<Int> {
  state.branches.all().values().map(row => row.seed_count)
}

test "a trim counts only on branches that its parent didn't reach, and a variation on all" {
  var state = new_state()
  admit_seed(edit state, "t", 1, [1, 2])
  admit_seed(edit state, "s", 4, [1, 3])
  admit_trim(edit state, "s2", "s", 3, [1, 2, 3, 4])
  expect collection(state) == ["s2", "t"] and seed_counts(state) == [2, 2, 1, 1]
  admit_trim(edit state, "s3", "s2", 2, [2, 3, 4])
  expect collection(state) == ["s3", "t"] and seed_counts(state) == [2, 2, 1, 1]
  admit(edit state, "v1", "v", Seed { ..seed_of(2, [3, 5]), parent: "s3" })
  expect seed_counts(state) == [2, 2, 2, 1, 1]
}

test "a trim adds a milestone only if it covers a new branch" {
  var state = new_state()
  admit_seed(edit state, "s", 4, [1])
  admit_trim(edit state, "s2", "s", 3, [1])
  admit_trim(edit state, "s3", "s2", 2, [1, 2])
  expect state.milestones.all().values().map(point => copy point.seed) == ["s", "s3"]
}

type Length = Int where 1 <= it <= 4
type FewBranches = Int where 0 <= it <= 7
data Offer { length: Length, branches: List<FewBranches> }

test "the collection covers all that was admitted, and has no seed that shorter ones cover" (
  offers: List<Offer>,
) {
  var state = new_state(), admitted = List<Offer>()
  for offer in offers {
    branches = sequences.distinct(offer.branches.map(branch => u32(branch)))
    if not has_new_branch(state, "v1", branches) { continue }
    admit_seed(edit state, admitted.size.zero_pad(2), offer.length, branches)
    admitted.push(offer)

    for i, seed in admitted {
      is_redundant = seed.branches.all(branch => {
        admitted[..i].any(older => older.length <= seed.length and older.branches.has(branch))
          or admitted.any(other => other.length < seed.length and other.branches.has(branch))
      })

      expect collection(state).has(i.zero_pad(2)) == not is_redundant
    }

    kept = collection(state).map(id => state.seeds.get(("v1", id)) else panic("no such seed"))
    for seed in admitted {
      expect seed.branches.all(branch => kept.any(other => other.branches.has(u32(branch))))
    }
  }
}
