// This is the largest prime that a ring can have, 2^63 - 25.
pub const largest_prime = 9_223_372_036_854_775_783
