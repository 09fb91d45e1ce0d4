// Why a special case ranks higher. A few of the inputs that it matches show that its masks test all
// that the general trigger's do, and so none of its counts can be lower.

part of trigger

// A value and a mask ask for all that the general ones do. It suits a word, or one lane of it.
spec fn asks_as_much(
  value: u64,
  mask: u64,
  either: u64,
  general_value: u64,
  general_mask: u64,
  general_either: u64,
) -> Bool {
  exact = general_mask & ~general_either
  (exact & (~mask | either | (value ^ general_value))) == 0
    and (general_either & ~(value | (value >> 4))) == 0
}

spec fn is_narrower(a: Pattern, b: Pattern) -> Bool {
  a.size == b.size and asks_as_much(a.value, a.mask, a.either, b.value, b.mask, b.either)
}

// Strokes that a pattern matches. Whatever it leaves open is as low as can be, or else high.
spec fn example_bits(pattern: Pattern, is_high: Bool) -> u64 {
  if is_high {
    (pattern.value & ~pattern.either)
      | (~pattern.mask & 0xff05_ff05_ff05_ff05 & lanes(pattern.size))
  } else {
    pattern.value | (~pattern.mask & 0x0004_0004_0004_0004 & lanes(pattern.size))
  }
}

internal spec fn example(pattern: Pattern, is_high: Bool) -> Sequence {
  opaque

  claim result.bits == example_bits(pattern, is_high) by { cases pattern.size }
  claim result.size() == pattern.size by { cases pattern.size }
  claim pattern.matches(result) by {
    example_fits(pattern, is_high)
    matching_is_fitting(pattern, result)
  }

  Sequence.from_bits(example_bits(pattern, is_high)) else Sequence()
}

proof fn example_fits(pattern: Pattern, is_high: Bool) {
  claim fits_masks(example_bits(pattern, is_high), pattern) by bits
}

proof fn pattern_is_narrower(a: Trigger, b: Trigger) {
  require a.is_within(b)
  claim is_narrower(a.pattern, b.pattern)

  prove a.matches(example(a.pattern, false), a.condition.on)
  prove a.matches(example(a.pattern, true), a.condition.on)

  matching_is_fitting(b.pattern, example(a.pattern, false))
  matching_is_fitting(b.pattern, example(a.pattern, true))
  examples_show_masks(a.pattern, b.pattern)
}

proof fn examples_show_masks(a: Pattern, b: Pattern) {
  require fits_masks(example_bits(a, false), b),
    fits_masks(example_bits(a, true), b),
    a.size == b.size
  claim is_narrower(a, b)

  low = example_bits(a, false)
  high = example_bits(a, true)
  exact = b.mask & ~b.either
  keys_are_whole(a)
  keys_are_whole(b)
  prove (exact & (low ^ high)) == 0
  prove (exact & (~a.mask | a.either)) == 0 by bits
  prove (exact & (a.value ^ b.value)) == 0
  prove (b.either & ~(a.value | (a.value >> 4))) == 0
}

// A pattern tests all of a key's bits, or none.
proof fn keys_are_whole(pattern: Pattern) {
  claim ((pattern.mask ^ (pattern.mask >> 1)) & 0x007f_007f_007f_007f) == 0
}

proof fn condition_is_narrower(a: Trigger, b: Trigger) {
  require a.is_within(b)
  claim (b.condition.on & ~a.condition.on) == 0 and (b.condition.off & ~a.condition.off) == 0

  prove a.matches(example(a.pattern, false), a.condition.on)
  prove a.matches(example(a.pattern, false), ~a.condition.off)
}

proof fn narrower_condition_counts_more(a: Condition, b: Condition) {
  require (b.on & ~a.on) == 0, (b.off & ~a.off) == 0
  claim a == b or tested_flags(a) > tested_flags(b)

  flags_are_counted(a)
  flags_are_counted(b)
  more_bits_count_more(a.mask(), b.mask(), 64)
}

proof fn more_bits_count_more(a: u64, b: u64, count: Int) {
  require (b & ~a) == 0, 0 <= count <= 64
  claim low_bits(a, count) == low_bits(b, count)
    or low_bits(a, count).count_ones() > low_bits(b, count).count_ones()

  if count > 0 {
    more_bits_count_more(a, b, count - 1)
    next_bit_is_counted(a, count - 1)
    next_bit_is_counted(b, count - 1)
    prove if has_bit(b, count - 1) { has_bit(a, count - 1) }
    prove if low_bits(a, count - 1) == low_bits(b, count - 1)
        and has_bit(a, count - 1) == has_bit(b, count - 1) {
      low_bits(a, count) == low_bits(b, count)
    }
  }
}

proof fn narrower_pattern_counts_more(a: Pattern, b: Pattern) {
  require is_narrower(a, b), a != b
  claim (named_keys(a), strictness(a)) != (named_keys(b), strictness(b))
  claim named_keys(a) >= named_keys(b) and strictness(a) >= strictness(b)

  counts_by_step(a)
  counts_by_step(b)
  narrower_step_counts_more(a, b, 0)
  narrower_step_counts_more(a, b, 1)
  narrower_step_counts_more(a, b, 2)
  narrower_step_counts_more(a, b, 3)
}

spec fn counts_more(a: Step, b: Step) -> Bool {
  (a.key is not none or b.key is none)
    and step_strictness(a) >= step_strictness(b)
    and ((a.key is not none and b.key is none) or step_strictness(a) > step_strictness(b))
}

spec data Lane { value: u16, mask: u16, either: u16 }

spec fn lane_of(pattern: Pattern, i: Int) -> Lane {
  require 0 <= i < max_strokes

  Lane {
    value: lane(pattern.value, i),
    mask: lane(pattern.mask, i),
    either: lane(pattern.either, i),
  }
}

proof fn narrower_step_counts_more(a: Pattern, b: Pattern, i: Int) {
  require is_narrower(a, b), 0 <= i < max_strokes
  claim counts_at(a, i).0 >= counts_at(b, i).0 and counts_at(a, i).1 >= counts_at(b, i).1
  claim lane_of(a, i) == lane_of(b, i)
    or counts_at(a, i).0 + counts_at(a, i).1 > counts_at(b, i).0 + counts_at(b, i).1

  lanes_are_valid(a, i)
  lanes_are_valid(b, i)
  narrower_lane_counts_more(lane_of(a, i), lane_of(b, i))
  prove lane_of(a, i) == lane_of(b, i) or (i < a.size and counts_more(a.at(i), b.at(i)))
}

proof fn narrower_lane_counts_more(a: Lane, b: Lane) {
  require is_lane(a.value, a.mask, a.either),
    is_lane(b.value, b.mask, b.either),
    asks_as_much(a.value, a.mask, a.either, b.value, b.mask, b.either)
  claim a == b or counts_more(unpack(a.value, a.mask, a.either), unpack(b.value, b.mask, b.either))

  lane_is_counted(a.value, a.mask, a.either)
  lane_is_counted(b.value, b.mask, b.either)
}
