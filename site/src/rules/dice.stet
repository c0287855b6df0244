// Random numbers that a seed repeats. The standard generator works in 64 bits, which is too slow in
// a browser for a million rolls a second.

pub type Sides = Int where 1 <= it <= 65_536
pub type Roll = Int where 0 <= it < 65_536

pub type Dice { state: u32 }

pub fn Dice.new(seed: u32) -> Dice { Dice { state: seed } }

pub fn Dice.below(edit self, sides: Sides) -> Roll {
  claim result < sides

  @state = @state +% 0x9e3779b9
  mixed = (@state ^ (@state >> 16)) *% 0x21f0aaad
  Int(((mixed ^ (mixed >> 15)) *% 0x735a2d97) >> 8) % sides
}
