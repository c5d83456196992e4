// The numbers that a designer enters. Their range is far wider than any microphone needs, and keeps
// the solver's cubes and quotients clear of overflow and underflow.

pub type Positive = F64 where 1e-6 <= it <= 1e6, "must be from 0.000001 to 1000000"
pub type NonNegative = F64 where 0.0 <= it <= 1e6, "must be from 0 to 1000000"

// Whether one size is larger than another by more than rounding. In binary, 4.1 - 0.1 is below 4.
pub fn exceeds(size: F64, other: F64) -> Bool { size > other * (1.0 + 1e-9) }
