// Small tools for shaping numbers.

pub fn mix(from: F64, to: F64, share: F64) -> F64 { from + (to - from) * share }

// Rises smoothly from 0 at `from` to 1 at `to`, which may be the smaller of the two.
pub fn ramp(from: F64, to: F64, at: F64) -> F64 {
  share = ((at - from) / (to - from)).clamp(0.0, 1.0)
  share * share * (3.0 - 2.0 * share)
}

// A number from -1 to 1 that looks random, but is always the same for the same arguments.
pub fn scatter(seed: Int, index: Int) -> F64 {
  wild = (F64(seed) * 78.233 + F64(index) * 12.9898 + 1.0).sin() * 43758.5453
  (wild - wild.floor()) * 2.0 - 1.0
}

expect ramp(2, 4, 1) == 0.0 and ramp(2, 4, 3) == 0.5 and ramp(4, 2, 1) == 1.0

test "scattered numbers stay between -1 and 1" (seed: u16, index: u16) {
  expect -1.0 <= scatter(seed, index) <= 1.0
}
