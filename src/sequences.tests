// Each of the number's low bits stands for one of two operations.
fn spelled(bits: Int, length: Size) -> List<Operation> {
  List.filled_by(length, i => if ((bits >> i) & 1) == 0 { "read" } else { "write" })
}

// Returns each list that deleting one or more operations can leave.
fn deletions(operations: List<Operation>) -> List<List<Operation>> {
  var found = List<List<Operation>>()
  for i in 0..operations.size {
    var rest = copy operations
    _ = rest.remove(i)
    found.append(deletions(rest))
    found.push(rest)
  }

  found
}

test "a trim is exactly what's left once some operations are deleted" {
  original = spelled(each(0..16), 4)
  trims = deletions(original)
  for length in 0..=5 {
    for bits in 0..32 {
      sent = spelled(bits, length)
      trim = as_trim_of(sent.map(operation => Text(operation)), original)
      expect if length > 0 and trims.has(sent) {
        trim is some(it) and it == sent
      } else {
        trim is none
      }
    }
  }
}

type FewBranches = u32 where it <= 20

test "two lists overlap if a branch is in both" (a: List<FewBranches>, b: List<FewBranches>) {
  (first, second) = (distinct(a.map(it => u32(it))), distinct(b.map(it => u32(it))))
  expect overlap(first, second) == a.any(branch => b.has(branch))
}
