// What a search was asked to do.

pub const default_max_steps = 100_000

pub type Count = Int where it >= 1, "has to be at least 1"
pub type Steps = Int where it >= 0, "can't be negative"

pub data Settings {
  trials: Count,
  max_reversals: u8,
  max_steps: Count,
  seed: u64,
  ignore_yields: Steps? = none,
}
