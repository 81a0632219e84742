// The rules take a seed for what they pick at random, so that they stay pure. This supplies one.
pub fn new_seed() -> u32 { u32(Random.below(1 << 32)) }
