test "the slice has just the items whose keys are in the range" (keys: List<u8>, from: u8, to: u8) {
  sorted = keys.sorted()
  expect between(sorted, from, to, key => key) == sorted.filter(key => from <= key < to)
}
