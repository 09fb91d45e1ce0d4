// Why counting the bits of a trigger's masks counts its keys, its flags and its modifiers.

part of trigger

proof fn flags_are_counted(condition: Condition) {
  claim condition.mask().count_ones() == tested_flags(condition)

  ones_are_counted(condition.mask(), 64)
  prove every k in 0..64 {
    has_bit(condition.mask(), k) == (has_bit(condition.on, k) or has_bit(condition.off, k))
  }
}

internal spec fn low_bits(word: u64, count: Int) -> u64 {
  if 0 <= count < 64 { word & ((u64(1) <<% count) -% 1) } else { word }
}

proof fn ones_are_counted(word: u64, count: Int) {
  require 0 <= count <= 64
  claim low_bits(word, count).count_ones() == range_list(0, count).count(k => has_bit(word, k))

  if count > 0 {
    ones_are_counted(word, count - 1)
    next_bit_is_counted(word, count - 1)
  }
}

proof fn next_bit_is_counted(word: u64, k: Int) {
  require 0 <= k < 64
  claim low_bits(word, k + 1).count_ones()
      == low_bits(word, k).count_ones() + Int(has_bit(word, k)) by {
    cases k
  }
}

proof fn ones_by_lane(word: u64) {
  claim word.count_ones()
    == lane(word, 0).count_ones()
      + lane(word, 1).count_ones()
      + lane(word, 2).count_ones()
      + lane(word, 3).count_ones() by bits
}

proof fn lane_is_counted(value: u16, mask: u16, either: u16) {
  require is_lane(value, mask, either)
  claim (mask & 1).count_ones() == Int(unpack(value, mask, either).key is not none)
  claim 2 * (mask & 0xff00).count_ones() - either.count_ones()
    == step_strictness(unpack(value, mask, either))
}

// What one lane adds to the named keys, and to the strictness.
spec fn counts_at(pattern: Pattern, i: Int) -> (Int, Int) {
  opaque
  if not (0 <= i < pattern.size) { return (0, 0) }
  (Int(pattern.at(i).key is not none), step_strictness(pattern.at(i)))
}

proof fn counts_by_step(pattern: Pattern) {
  claim named_keys(pattern)
    == counts_at(pattern, 0).0
      + counts_at(pattern, 1).0
      + counts_at(pattern, 2).0
      + counts_at(pattern, 3).0
  claim strictness(pattern)
    == counts_at(pattern, 0).1
      + counts_at(pattern, 1).1
      + counts_at(pattern, 2).1
      + counts_at(pattern, 3).1

  steps = range_list(0, pattern.size)
  prove named_keys(pattern) == steps.sum(i => counts_at(pattern, i).0)
  prove strictness(pattern) == steps.sum(i => counts_at(pattern, i).1)
  prove every i in pattern.size..max_strokes { counts_at(pattern, i) == (0, 0) }
  prove steps == [0] or steps == [0, 1] or steps == [0, 1, 2] or steps == [0, 1, 2, 3]
}

proof fn step_is_counted(pattern: Pattern, i: Int) {
  require 0 <= i < max_strokes
  claim lane(pattern.mask & 0x0001_0001_0001_0001, i).count_ones() == counts_at(pattern, i).0
  claim 2 * lane(pattern.mask & 0xff00_ff00_ff00_ff00, i).count_ones()
      - lane(pattern.either, i).count_ones()
    == counts_at(pattern, i).1

  lanes_are_valid(pattern, i)
  lane_of_masked(pattern.mask, i)
  lane_is_counted(lane(pattern.value, i), lane(pattern.mask, i), lane(pattern.either, i))
}

proof fn lane_of_masked(word: u64, i: Int) {
  require 0 <= i < max_strokes
  claim lane(word & 0x0001_0001_0001_0001, i) == (lane(word, i) & 1)
  claim lane(word & 0xff00_ff00_ff00_ff00, i) == (lane(word, i) & 0xff00)
}

proof fn steps_are_counted(pattern: Pattern) {
  claim (pattern.mask & 0x0001_0001_0001_0001).count_ones() == named_keys(pattern)

  claim 2 * (pattern.mask & 0xff00_ff00_ff00_ff00).count_ones() - pattern.either.count_ones()
    == strictness(pattern)

  claim strictness(pattern) >= 0

  ones_by_lane(pattern.mask & 0x0001_0001_0001_0001)
  ones_by_lane(pattern.mask & 0xff00_ff00_ff00_ff00)
  ones_by_lane(pattern.either)
  counts_by_step(pattern)
  step_is_counted(pattern, 0)
  step_is_counted(pattern, 1)
  step_is_counted(pattern, 2)
  step_is_counted(pattern, 3)
}
