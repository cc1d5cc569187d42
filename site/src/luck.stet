// Random numbers that a seed repeats. They take only 32-bit sums, which are quick in a browser.
import shading

pub type Luck { state: u32 }

pub fn Luck.new(seed: u32) -> Luck { Luck { state: seed *% 2_654_435_761 } }

pub fn Luck.between(edit self, low: F32, high: F32) -> F32 {
  @state = @state +% 1
  shading.mix(low, high, shading.random(@state))
}

// A seed for someone else's luck.
pub fn Luck.seed(edit self) -> u32 {
  @state = @state +% 1
  @state
}

pub fn Luck.chance(edit self, probability: F32) -> Bool { @between(0, 1) < probability }

pub fn Luck.below(edit self, count: Int) -> Int {
  @between(0, F32(count)).to_int_clamped(0, count - 1)
}

// A number within `reach` of 0, and more often near it than not.
pub fn Luck.around(edit self, reach: F32) -> F32 { (@between(0, 1) - @between(0, 1)) * reach }
