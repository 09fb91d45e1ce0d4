// The strokes that a binding listens for, as a value and a mask over a Sequence's word.

part proofs/pattern

import ./notation { ParseError }
import ./stroke {
  Key, Modifiers, Sequence, Stroke, first_key, first_modifier, lane, lanes, max_strokes,
}

// What a pattern asks of one stroke. A modifier key that's in none of the three sets has to be up.
pub data Step {
  key: Key?,               // none is a wildcard, which stands for any key.
  held: Modifiers = 0,     // Each of these has to be down.
  either: Modifiers = 0,   // Pairs, such as `ctrl`, of which at least one key has to be down.
  ignored: Modifiers = 0,  // These may be up or down.
} where (held & either) == 0 and ((held | either) & ignored) == 0 and either >> 4 == (either & 0xf)

// One to four Steps, packed so that they're all tested at once.
//
// "Either Ctrl" allows three of a pair's four states, which no value and mask can say. So `either`
// marks the left bits into which the right ones are ORed before the comparison. Those left bits are
// then required, and the right ones are masked out.
pub type Pattern {
  pub readonly value: u64,
  pub readonly mask: u64,
  pub readonly either: u64,
  pub readonly size: PatternSize,
}
  claim (@mask & ~lanes(@size)) == 0 and (@value & ~@mask) == 0
  claim (@either & ~(@value & left_modifiers)) == 0 and ((@either <<% 4) & @mask) == 0
  claim every i in 0..max_strokes { is_key_or_wildcard(@value >> (16 * i), @mask >> (16 * i)) }

pub Pattern is Equal

Pattern is Shown {
  fn text(self) -> Text {
    List.filled_by(@size, i => notation.step_text(@at(i))).join(" ")
  }
}

pub type PatternSize = Int where 1 <= it <= max_strokes

// The four left modifier keys of each stroke in a word.
internal const left_modifiers: u64 = 0x0f00_0f00_0f00_0f00

pub fn Pattern.new(step: Step) -> Pattern {
  claim result.size == 1 and result.at(0) == step

  either = step.either & 0x0f
  tested = ~(step.ignored | (either << 4))
  Pattern {
    value: u64(step.key else 0) | (u64(step.held | either) << 8),
    mask: (if step.key is none { 0 } else { 0xff }) | (u64(tested) << 8),
    either: u64(either) << 8,
    size: 1,
  }
}

// Reads steps with spaces between them, such as "Ctrl+K LAlt+Shift?+*". A modifier is on either
// side unless it begins with L or R, a ? means that it's ignored, and * is any key.
pub fn Pattern.parse(text: Str) -> Pattern fails ParseError { notation.parse_pattern(text) }

// Returns this pattern with one more step at its end.
pub fn Pattern.then(self, step: Step) -> Pattern {
  require @size < max_strokes
  claim result.size == @size + 1 and result.at(@size) == step
  claim every i in 0..max_strokes {
    if i < @size { result.at(i) == @at(i) }
  }

  last = Pattern(step)
  offset = 16 * @size
  proof {
    lane_is_added(@value, last.value, @size)
    lane_is_added(@mask, last.mask, @size)
    lane_is_added(@either, last.either, @size)
  }

  Pattern {
    value: @value | (last.value << offset),
    mask: @mask | (last.mask << offset),
    either: @either | (last.either << offset),
    size: @size + 1,
  }
}

pub fn Pattern.at(self, index: Int) -> Step {
  require 0 <= index < @size

  unpack(lane(@value, index), lane(@mask, index), lane(@either, index))
}

internal fn unpack(value: u16, mask: u16, either: u16) -> Step {
  require (value & ~mask) == 0

  left = u8(either >> 8) & 0x0f
  pairs = left | (left << 4)
  Step {
    key: Key.of(value & 0xff),
    held: u8(value >> 8) & ~pairs,
    either: pairs,
    ignored: ~(u8(mask >> 8) | pairs),
  }
}

// Whether these are exactly as many strokes as the pattern has steps, and each fits its step.
pub fn Pattern.matches(self, strokes: Sequence) -> Bool {
  claim result == (strokes.size() == @size and @agrees_with(strokes))

  strokes.size() == @size and @differences(strokes) == 0
}

// Returns the bits of these strokes that are tested and wrong.
internal fn Pattern.differences(self, strokes: Sequence) -> u64 {
  claim (result == 0) == @agrees_with(strokes) by {
    lane_agrees(self, strokes, result, 0)
    lane_agrees(self, strokes, result, 1)
    lane_agrees(self, strokes, result, 2)
    lane_agrees(self, strokes, result, 3)
  }

  folded = strokes.bits | ((strokes.bits >> 4) & @either)
  (folded ^ @value) & @mask & lanes(strokes.size())
}

// Whether each stroke fits its step, as far as there are both.
pub spec fn Pattern.agrees_with(self, strokes: Sequence) -> Bool {
  opaque
  every i in 0..max_strokes {
    if i < @size and i < strokes.size() { @at(i).accepts(strokes.at(i)) }
  }
}

// What a step means, one modifier key at a time.
pub spec fn Step.accepts(self, stroke: Stroke) -> Bool {
  opaque
  down = stroke.modifiers()
  (@key is none or @key == stroke.key()) and every k in 0..8 {
    if has_bit(@held, k) {
      has_bit(down, k)
    } else if has_bit(@either, k) {
      has_bit(down, k % 4) or has_bit(down, k % 4 + 4)
    } else {
      has_bit(@ignored, k) or not has_bit(down, k)
    }
  }
}

// Tests the lowest lane of a value and a mask.
fn is_key_or_wildcard(value: u64, mask: u64) -> Bool {
  (mask & 0xff) == 0 or ((mask & 0xff) == 0xff and first_key <= (value & 0xff) < first_modifier)
}
