// Lemmas that take a pattern's word apart, so that each fact is about one lane of sixteen bits.

part of pattern

proof fn lane_is_added(word: u64, last: u64, size: Int) {
  require 1 <= size < max_strokes, (word & ~lanes(size)) == 0, last <= 0xffff
  claim lane(word | (last <<% (16 * size)), size) == lane(last, 0) by { cases size }
  claim every i in 0..max_strokes {
    if i < size { lane(word | (last <<% (16 * size)), i) == lane(word, i) }
  }
}

spec fn lane_differences(bits: u16, value: u16, mask: u16, either: u16) -> u16 {
  ((bits | ((bits >> 4) & either)) ^ value) & mask
}

internal spec fn is_lane(value: u16, mask: u16, either: u16) -> Bool {
  (value & ~mask) == 0
    and (either & ~(value & 0x0f00)) == 0
    and ((either <<% 4) & mask) == 0
    and is_key_or_wildcard(u64(value), u64(mask))
}

proof fn unpacked_accepts(stroke: Stroke, value: u16, mask: u16, either: u16) {
  require is_lane(value, mask, either)
  claim unpack(value, mask, either).accepts(stroke)
    == (lane_differences(stroke.bits, value, mask, either) == 0)
}

internal proof fn lanes_are_valid(pattern: Pattern, i: Int) {
  require 0 <= i < max_strokes
  claim is_lane(lane(pattern.value, i), lane(pattern.mask, i), lane(pattern.either, i))

  claim if i >= pattern.size { lane(pattern.mask, i) == 0 }
}

proof fn lane_of_differences(bits: u64, value: u64, mask: u64, either: u64, size: Int, i: Int) {
  require 0 <= i < max_strokes, 0 <= size <= max_strokes, (either & ~left_modifiers) == 0
  claim lane(((bits | ((bits >> 4) & either)) ^ value) & mask & lanes(size), i)
    == if i < size {
      lane_differences(lane(bits, i), lane(value, i), lane(mask, i), lane(either, i))
    } else {
      0
    }
}

proof fn lane_agrees(pattern: Pattern, strokes: Sequence, differences: u64, i: Int) {
  require 0 <= i < max_strokes
  require differences
    == (((strokes.bits | ((strokes.bits >> 4) & pattern.either)) ^ pattern.value)
      & pattern.mask
      & lanes(strokes.size()))
  claim (lane(differences, i) == 0)
    == (i >= pattern.size or i >= strokes.size() or pattern.at(i).accepts(strokes.at(i)))

  lanes_are_valid(pattern, i)
  lane_of_differences(strokes.bits, pattern.value, pattern.mask, pattern.either, strokes.size(), i)
  if i < strokes.size() {
    unpacked_accepts(
      strokes.at(i),
      lane(pattern.value, i),
      lane(pattern.mask, i),
      lane(pattern.either, i),
    )
  }
}

// The exact bits are right, and each "either side" has a key down.
internal spec fn fits_masks(bits: u64, pattern: Pattern) -> Bool {
  ((bits ^ pattern.value) & pattern.mask & ~pattern.either) == 0
    and (pattern.either & ~(bits | (bits >> 4))) == 0
}

internal proof fn matching_is_fitting(pattern: Pattern, strokes: Sequence) {
  require strokes.size() >= pattern.size
  claim pattern.agrees_with(strokes) == fits_masks(strokes.bits, pattern)

  prove (pattern.differences(strokes) == 0) == fits_masks(strokes.bits, pattern) by {
    folding_is_fitting(
      strokes.bits,
      strokes.bits >> 4,
      pattern.value,
      pattern.mask,
      pattern.either,
      lanes(strokes.size()),
    )
  }
}

internal proof fn more_lanes(few: Int, many: Int) {
  require 0 <= few <= many <= max_strokes
  claim (lanes(few) & ~lanes(many)) == 0
}

proof fn folding_is_fitting(
  bits: u64,
  rights: u64,
  value: u64,
  mask: u64,
  either: u64,
  typed: u64,
) {
  require (either & ~value) == 0, (value & ~mask) == 0, (mask & ~typed) == 0
  claim ((((bits | (rights & either)) ^ value) & mask & typed) == 0)
    == (((bits ^ value) & mask & ~either) == 0 and (either & ~(bits | rights)) == 0) by bits
}
