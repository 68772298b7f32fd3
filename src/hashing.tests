import fnv

test "mixing in each byte gives the FNV-1a hash" (bytes: List<u8>) {
  var hash = empty
  for byte in bytes { hash = mix(hash, byte) }
  expect hash == fnv.hash_32(bytes)
}
