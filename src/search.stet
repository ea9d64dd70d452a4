// An index counts the rows in a range without visiting them, so a search by counts can pass over
// any number of rows that a walk would have to read.

// Returns the lowest number from `first` through `last` for which `holds` is true. It has to be
// true for all those after that, too. The nearer that is to `first`, the fewer are tried.
pub fn lowest(first: Int, last: Int, holds: fn(Int) -> Bool) -> Int? {
  claim if result is some(found) { first <= found <= last }

  if first > last or not holds(last) { return none }
  var low = first, high = first
  while high < last and not holds(high) {
    low = high + 1
    high = min(low + (low - first), last)
  }

  low + (high - low).partition_point(i => not holds(low + i))
}

test "finds the lowest in any range, or none" {
  (first, last, threshold) = (each(-2..3), each(-3..20), each(-3..21))
  expected = max(first, threshold)
  expect lowest(first, last, n => n >= threshold) == if expected <= last { expected } else { none }
}
