// When a binding applies, and which of two that both apply is the more specific.

part proofs/special_case, proofs/trigger

import ./pattern {
  Pattern, Step, fits_masks, is_lane, lanes_are_valid, matching_is_fitting, unpack,
}
import ./stroke { Sequence, lane, lanes, max_strokes }

// Up to 64 facts about the application, such as that it has a selection. It chooses a bit for each.
pub type Context = u64

// The flags that have to be on, and those that have to be off. The rest are ignored.
pub data Condition { on: Context = 0, off: Context = 0 } where (on & off) == 0

pub fn Condition.holds(self, context: Context) -> Bool {
  claim result == ((context & @on) == @on and (context & @off) == 0)

  @differences(context) == 0
}

// Returns the flags that are tested and wrong.
internal fn Condition.differences(self, context: Context) -> u64 { (context ^ @on) & @mask() }

internal fn Condition.mask(self) -> u64 { @on | @off }

pub data Trigger { pattern: Pattern, condition: Condition = Condition {} }

pub fn Trigger.matches(self, strokes: Sequence, context: Context) -> Bool {
  @pattern.matches(strokes) and @condition.holds(context)
}

// A higher number is more specific. Its bytes, from the top, count the strokes, the named keys, the
// context flags and how strict the modifiers are.
pub fn Trigger.specificity(self) -> u32 {
  claim result / 0x100_0000 == @pattern.size
  claim result / 0x1_0000 % 256 == named_keys(@pattern)
  claim result / 0x100 % 256 == tested_flags(@condition)
  claim result % 256 == strictness(@pattern)

  keys = (@pattern.mask & 0x0001_0001_0001_0001).count_ones()
  flags = @condition.mask().count_ones()

  // Each modifier key that's tested counts 2. "Either Ctrl" tests one bit too, but it allows more
  // than "left Ctrl, whatever the right one does", so it counts 1.
  modifiers =
    2 * (@pattern.mask & 0xff00_ff00_ff00_ff00).count_ones() - @pattern.either.count_ones()

  proof {
    steps_are_counted(@pattern)
    flags_are_counted(@condition)
  }

  u32((@pattern.size << 24) + (keys << 16) + (flags << 8) + modifiers)
}

// What "more specific" means, in terms of steps and flags and not of masks. Tuples are compared
// from the left, so each count only matters if those before it are equal.
pub spec fn Trigger.rank(self) -> (Int, Int, Int, Int) {
  (@pattern.size, named_keys(@pattern), tested_flags(@condition), strictness(@pattern))
}

spec fn named_keys(pattern: Pattern) -> Int {
  opaque
  range_list(0, pattern.size).count(i => pattern.at(i).key is not none)
}

spec fn tested_flags(condition: Condition) -> Int {
  opaque
  range_list(0, 64).count(k => has_bit(condition.on, k) or has_bit(condition.off, k))
}

spec fn strictness(pattern: Pattern) -> Int {
  opaque
  range_list(0, pattern.size).sum(i => step_strictness(pattern.at(i)))
}

spec fn step_strictness(step: Step) -> Int {
  opaque

  claim result >= 0

  pair_strictness(step, 0)
    + pair_strictness(step, 1)
    + pair_strictness(step, 2)
    + pair_strictness(step, 3)
}

// "Either side" counts 1, and otherwise each of a modifier's keys counts 2 unless it's ignored.
spec fn pair_strictness(step: Step, left: Int) -> Int {
  opaque
  if has_bit(step.either, left) { return 1 }
  2 * Int(not has_bit(step.ignored, left)) + 2 * Int(not has_bit(step.ignored, left + 4))
}

pub proof fn specificity_follows_rank(a: Trigger, b: Trigger) {
  claim (a.specificity() > b.specificity()) == (a.rank() > b.rank())
  claim (a.specificity() == b.specificity()) == (a.rank() == b.rank())
}

// The other trigger matches wherever this one does.
pub spec fn Trigger.is_within(self, other: Trigger) -> Bool {
  opaque
  every strokes: Sequence {
    every context: Context {
      if @matches(strokes, context) { other.matches(strokes, context) }
    }
  }
}

// This is judged by what the two match, so it doesn't depend on how a rank is counted.
pub proof fn special_case_ranks_higher(special: Trigger, general: Trigger) {
  require special.is_within(general), special != general
  claim special.rank() > general.rank()

  pattern_is_narrower(special, general)
  condition_is_narrower(special, general)
  if special.pattern != general.pattern {
    narrower_pattern_counts_more(special.pattern, general.pattern)
  }

  narrower_condition_counts_more(special.condition, general.condition)
}
