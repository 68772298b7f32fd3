// Looks up a range of keys in a sorted list.

// Returns the items whose keys are from `from` up to `to`. Few usually are, so only the first is
// found by a binary search.
pub inline fn between<T>(sorted: [T], from: Int, to: Int, key: pure fn(T) -> Int) -> [T] {
  rest = sorted[sorted.partition_point(item => key(item) < from)..]
  rest.first_items(rest.find_where(item => key(item) >= to) else rest.size)
}
