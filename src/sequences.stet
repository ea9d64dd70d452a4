// What workers run, and what a run reaches.

// Such as "mkdir /a". Only workers look inside one.
pub type Operation = Text where 1 <= it.size <= 8_192

// A sequence's length is its number of operations.
pub type Sequence = List<Operation>
  where 1 <= it.size <= 256 and it.sum(operation => operation.size) <= 65_536,
    "must be 1 to 256 operations, of at most 65,536 bytes in all"

// The number that a build's instrumentation gives a branch.
pub type BranchId = u32

// As a worker sends them: in any order, and perhaps with repeats.
pub type Reached = List<BranchId> where it.size <= 20_000

// The largest request that may carry sequences and branches, in bytes.
pub const max_upload = 4 << 20

pub spec fn are_same(a: [BranchId], b: [BranchId]) -> Bool {
  every branch: BranchId { a.has(branch) == b.has(branch) }
}

// So none is repeated.
pub spec fn are_ascending(branches: [BranchId]) -> Bool {
  every i in 1..branches.size { branches[i - 1] < branches[i] }
}

// Returns each branch once, in ascending order.
pub fn distinct(reached: [BranchId]) -> List<BranchId> {
  claim are_same(result, reached) and are_ascending(result)

  var branches = reached.sorted()
  branches.dedup()
  branches
}

expect distinct([7, 2, 7, 0, 2]) == [0, 2, 7]

// Returns true if the lists have a branch in common. Both have to be in ascending order.
pub fn overlap(a: [BranchId], b: [BranchId]) -> Bool {
  claim if result {
    any branch in a { b.has(branch) }
  }

  claim if are_ascending(a) and are_ascending(b) and not result {
    every branch in a { not b.has(branch) }
  }

  (fewer, more) = if a.size <= b.size { (a, b) } else { (b, a) }
  fewer.any(branch => more.get(more.partition_point(other => other < branch)) == branch)
}

// Returns none unless these are the original's operations, in order, with at least one left out.
// An empty list is no sequence, and so no trim.
pub fn as_trim_of(sent: [Text], original: [Operation]) -> Sequence? {
  claim if result is some(trim) { trim.size == sent.size < original.size }

  var matched = List<Operation>()
  for operation in original {
    if sent.get(matched.size) is some(next) and next == operation { matched.push(operation) }
  }

  if matched.size != sent.size or matched.size >= original.size { return none }
  Sequence.of(matched)
}
