// What both searches make their hashes from.

// This is 2^64 over the golden ratio, so a product's top bits depend on the whole of a number.
pub const golden: u64 = 0x9e37_79b9_7f4a_7c15

// Returns a hash whose low bits depend on the whole of a number too.
pub inline fn mixed(bits: u64) -> u64 { (bits *% golden) ^ bits.mul_high(golden) }
