// A set of the bits of an input, which is a word of strokes and a context.

pub data Bits { strokes: u64 = 0, context: u64 = 0 }

pub const input_size = 128

// The strokes' bits are numbered first, and then the context's.
pub fn Bits.at(index: Int) -> Bits {
  require 0 <= index < input_size

  if index < 64 {
    Bits { strokes: u64(1) << index }
  } else {
    Bits { context: u64(1) << (index - 64) }
  }
}

pub fn Bits.union(self, other: Bits) -> Bits {
  Bits { strokes: @strokes | other.strokes, context: @context | other.context }
}

pub fn Bits.intersection(self, other: Bits) -> Bits {
  Bits { strokes: @strokes & other.strokes, context: @context & other.context }
}

pub fn Bits.without(self, other: Bits) -> Bits {
  Bits { strokes: @strokes & ~other.strokes, context: @context & ~other.context }
}

pub fn Bits.is_empty(self) -> Bool { (@strokes | @context) == 0 }

pub fn Bits.count(self) -> Int { @strokes.count_ones() + @context.count_ones() }

pub fn Bits.lowest(self) -> Bits {
  if @strokes != 0 { return Bits { strokes: @strokes & (0 -% @strokes) } }
  Bits { context: @context & (0 -% @context) }
}
