// Makes 64-bit random numbers from a caller's source, whose own may have fewer random bits.
//
// Users keep a seed and expect the same points later, so the order of the bits has to stay as it
// is.

// How many of a number's lowest bits are random.
pub type BitCount = Int where 1 <= it <= 64

// A type that a source can return. Asking for a u64 instead would accept a narrower number too, and
// silently fill its highest bits with zeros.
pub trait Unsigned: Plain {
  const width: BitCount
  widened(self) -> u64 uses nothing
}

u8 is Unsigned {
  width = 8
  fn widened(self) -> u64 { self }
}

u16 is Unsigned {
  width = 16
  fn widened(self) -> u64 { self }
}

u32 is Unsigned {
  width = 32
  fn widened(self) -> u64 { self }
}

u64 is Unsigned {
  width = 64
  fn widened(self) -> u64 { self }
}

// Takes the fewest numbers that have 64 random bits in all, and writes those bits side by side,
// with the first number's highest. Returns the lowest 64.
pub fn next_word<N: Unsigned, E>(random_bits: BitCount, next_random: fn() -> N fails E) -> u64
    fails E {
  mask = u64.max_value() >> (64 - random_bits)
  var word = next_random().widened() & mask, filled: Int = random_bits
  while filled < 64 {
    word = (word <<% random_bits) | (next_random().widened() & mask)
    filled += random_bits
  }

  word
}
