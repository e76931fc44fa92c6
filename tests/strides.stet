// Distances between fault codes that would defeat a hash that only multiplied once by `hash_factor`
// (lookup.stet). The tests use them to show that the real one still spreads such codes out.

// The inverse of `hash_factor`, modulo 2^64. Its multiples are scattered over all 64 bits, and come
// in no order, but that one multiplication turns them into 0, 1, 2 and so on, which share a home.
pub const inverse_stride: u64 = 0xf1de_83e1_9937_733d

// A Fibonacci number. `hash_factor` is 2^64 divided by the golden ratio, so their product is very
// nearly a multiple of 2^64, and codes that are this far apart would crowd into a few homes.
pub const fibonacci_stride: u64 = 832_040
