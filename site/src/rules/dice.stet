// Random numbers that a seed repeats. The beach rolls thousands in a step, so this is a 32-bit
// xorshift, which needs none of the 64-bit arithmetic that's slow in a browser.
import bytes { Bytes }

pub type Sides = Int where 1 <= it <= 65_536

pub type Dice { state: u32 }
pub Dice is Bytes

pub fn Dice.new(seed: u32) -> Dice { Dice { state: (seed *% 2_654_435_761) | 1 } }

// A whole number from 0 to sides - 1.
pub fn Dice.below(edit self, sides: Sides) -> u16 {
  @state ^= @state <<% 13
  @state ^= @state >> 17
  @state ^= @state <<% 5
  u16(Int(@state >> 8) % sides)
}

pub fn Dice.one_in(edit self, sides: Sides) -> Bool { @below(sides) == 0 }

pub fn Dice.between(edit self, low: F32, high: F32) -> F32 {
  low + (high - low) * F32(@below(4096)) / 4096
}
