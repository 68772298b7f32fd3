// This is FNV-1a, a step at a time. std's takes a whole list of bytes, but the index also hashes
// letters, and skips some of them. A collision only costs one more comparison.

// The hash of nothing.
pub const empty: u32 = 0x811c_9dc5

// Returns the hash with one more byte or letter.
pub fn mix(hash: u32, item: u32) -> u32 { (hash ^ item) *% 0x0100_0193 }
