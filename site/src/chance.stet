import random { Rng }

pub fn between(low: F64, high: F64, edit rng: Rng) -> F64 { low + (high - low) * rng.float() }

// A number that's no more than `most` either side of zero.
pub fn within(most: F64, edit rng: Rng) -> F64 { between(-most, most, edit rng) }
