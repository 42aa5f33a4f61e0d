// Types for the values that scenes have drawn for them.

// For a test whose runs each take several seconds, so that it has a few long ones.
pub type Seed = Int where 0 <= it < 24

// How many milliseconds a caller is behind. A save takes several, so the calls still overlap.
pub type Lag = Int where 0 <= it <= 3
