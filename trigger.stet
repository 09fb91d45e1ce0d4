// When a binding applies, and which of two that both apply is the more specific.

import ./pattern { Pattern }
import ./stroke { Sequence }

// Up to 64 facts about the application, such as that it has a selection. It chooses a bit for each.
pub type Context = u64

// The flags that have to be on, and those that have to be off. The rest are ignored.
pub data Condition { on: Context = 0, off: Context = 0 } where (on & off) == 0

pub fn Condition.holds(self, context: Context) -> Bool {
  claim result == ((context & @on) == @on and (context & @off) == 0)

  @differences(context) == 0
}

// Returns the flags that are tested and wrong.
internal fn Condition.differences(self, context: Context) -> u64 { (context ^ @on) & @mask() }

internal fn Condition.mask(self) -> u64 { @on | @off }

pub data Trigger { pattern: Pattern, condition: Condition = Condition {} }

pub fn Trigger.matches(self, strokes: Sequence, context: Context) -> Bool {
  @pattern.matches(strokes) and @condition.holds(context)
}

// A higher number is more specific. Its bytes, from the top, count the strokes, the named keys, the
// context flags and how strict the modifiers are.
pub fn Trigger.specificity(self) -> u32 {
  claim result / 0x100_0000 == @pattern.size

  keys = (@pattern.mask & 0x0001_0001_0001_0001).count_ones()
  flags = @condition.mask().count_ones()

  // Each modifier key that's tested counts 2. "Either Ctrl" tests one bit too, but it allows more
  // than "left Ctrl, whatever the right one does", so it counts 1.
  modifiers =
    2 * (@pattern.mask & 0xff00_ff00_ff00_ff00).count_ones() - @pattern.either.count_ones()

  prove 0 <= modifiers <= 128 by {
    prove @pattern.either.count_ones()
      <= (@pattern.mask & 0xff00_ff00_ff00_ff00).count_ones() by bits
  }

  u32((@pattern.size << 24) + (keys << 16) + (flags << 8) + modifiers)
}
