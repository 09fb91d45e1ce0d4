// Why a way out of the zones is just an input that the wanted triggers match, and no others do.

part of search

spec fn Input.bits(self) -> Bits { Bits { strokes: @strokes.bits, context: @context } }

spec fn is_in(trigger: Trigger, input: Bits) -> Bool {
  opaque
  zone_of(trigger).has(input)
}

spec fn is_solution(wanted: [Trigger], unwanted: [Trigger], input: Bits) -> Bool {
  opaque
  (every trigger in wanted { is_in(trigger, input) })
    and every trigger in unwanted { not is_in(trigger, input) }
}

// The guess and the zones leave just the inputs that these triggers do.
spec fn stands_for(guess: Guess, zones: [Zone], wanted: [Trigger], unwanted: [Trigger]) -> Bool {
  opaque
  every input: Bits {
    is_solution(wanted, unwanted, input) == (guess.allows(input) and not is_covered(zones, input))
  }
}

spec fn holds_first_pairs(either: u64, strokes: u64, count: Int) -> Bool {
  opaque

  claim if count == 0 { result }
  claim if count == 64 { result == holds_pairs(either, strokes) }

  holds_pairs(low_bits(either, count), strokes)
}

spec fn has_keys(strokes: u64, count: Int) -> Bool {
  opaque

  claim if count == 0 { result }

  every lane in 0..max_strokes {
    lane >= count or 0x04 <= ((strokes >> (16 * lane)) & 0xff) < 0xe0
  }
}

proof fn pair_is_required(before: [Zone], after: [Zone], either: u64, index: Int) {
  require 0 <= index < 64

  spec left = either & (u64(1) <<% index)

  require after == if left == 0 { before } else { before + [stroke_zone(0, left | (left <<% 4))] }

  claim every input: Bits {
    (is_covered(after, input) or not holds_first_pairs(either, input.strokes, index))
        == (is_covered(before, input) or not holds_first_pairs(either, input.strokes, index + 1))
      and (is_covered(after, input) or not is_covered(before, input))
  } by {
    stroke_zone_has(0, left | (left <<% 4), input)
    next_pair(either, input.strokes, index)
  }
}

proof fn stroke_zone_has(value: u64, mask: u64, input: Bits) {
  claim stroke_zone(value, mask).has(input) == (((input.strokes ^ value) & mask) == 0)
}

proof fn next_pair(either: u64, strokes: u64, index: Int) {
  require 0 <= index < 64

  spec left = either & (u64(1) <<% index)
  claim holds_first_pairs(either, strokes, index + 1)
    == (holds_first_pairs(either, strokes, index)
      and (left == 0 or (strokes & (left | (left <<% 4))) != 0))
}

proof fn key_is_required(before: [Zone], after: [Zone], lane: Int) {
  require 0 <= lane < max_strokes

  spec too_low = stroke_zone(0, low_code_mask <<% (16 * lane))
  spec too_high = stroke_zone(high_code_mask <<% (16 * lane), high_code_mask <<% (16 * lane))

  require after == before + [too_low] + [too_high]

  claim every input: Bits {
    (is_covered(after, input) or not has_keys(input.strokes, lane))
        == (is_covered(before, input) or not has_keys(input.strokes, lane + 1))
      and (is_covered(after, input) or not is_covered(before, input))
  } by {
    next_key(input, lane)
  }
}

proof fn next_key(input: Bits, lane: Int) {
  require 0 <= lane < max_strokes

  spec too_low = stroke_zone(0, low_code_mask <<% (16 * lane))
  spec too_high = stroke_zone(high_code_mask <<% (16 * lane), high_code_mask <<% (16 * lane))
  claim has_keys(input.strokes, lane + 1)
      == (has_keys(input.strokes, lane) and not too_low.has(input) and not too_high.has(input)) by {
    cases lane
  }
}

proof fn search_begins(guess: Guess, zones: [Zone], unwanted: [Trigger]) {
  require guess.known == Bits {}, zones.size == unwanted.size
  require every i, trigger in unwanted { zones[i] == zone_of(trigger) }
  claim stands_for(guess, zones, [], unwanted)
}

proof fn deciding_a_zone(guess: Guess, zone: Zone, input: Bits) {
  require not zone.excludes(guess)
  claim (guess.decide(zone.exact_bits(), zone.value).allows(input)
      and holds_pairs(zone.either, input.strokes))
    == (guess.allows(input) and zone.has(input))

  deciding_bits(guess, zone.exact_bits(), zone.value, input)
}

proof fn deciding_bits(guess: Guess, bits: Bits, values: Bits, input: Bits) {
  require agree_on(guess.known.intersection(bits), guess.values, values)
  claim guess.decide(bits, values).allows(input)
    == (guess.allows(input) and agree_on(bits, input, values))
}

proof fn trigger_is_added(
  guess: Guess,
  before: [Zone],
  after: [Zone],
  wanted: [Trigger],
  done: Int,
  unwanted: [Trigger],
) {
  require 0 <= done < wanted.size

  spec zone = zone_of(wanted[done])

  require stands_for(guess, before, wanted[..done], unwanted), not zone.excludes(guess)
  require every input: Bits {
    is_covered(after, input)
      == (is_covered(before, input) or not holds_pairs(zone.either, input.strokes))
  }

  spec next = guess.decide(zone.exact_bits(), zone.value)
  claim stands_for(next, after, wanted[..done + 1], unwanted)

  prove every input: Bits {
    is_solution(wanted[..done + 1], unwanted, input)
      == (next.allows(input) and not is_covered(after, input))
  } by {
    deciding_a_zone(guess, zone, input)
    one_more_is_wanted(wanted, done, unwanted, input)
  }
}

proof fn one_more_is_wanted(wanted: [Trigger], done: Int, unwanted: [Trigger], input: Bits) {
  require 0 <= done < wanted.size
  claim is_solution(wanted[..done + 1], unwanted, input)
    == (is_solution(wanted[..done], unwanted, input) and is_in(wanted[done], input))
  claim if is_solution(wanted, unwanted, input) { is_solution(wanted[..done + 1], unwanted, input) }
}

proof fn clash_leaves_no_input(
  guess: Guess,
  zones: [Zone],
  wanted: [Trigger],
  done: Int,
  unwanted: [Trigger],
) {
  require 0 <= done < wanted.size
  require stands_for(guess, zones, wanted[..done], unwanted), zone_of(wanted[done]).excludes(guess)
  require every other in unwanted {
    any trigger in wanted { other.pattern.size <= trigger.pattern.size }
  }

  claim every input: Input { not input.separates(wanted, unwanted) } by {
    if input.separates(wanted, unwanted) {
      separating_input_is_solution(wanted, unwanted, input)
      excluded_is_outside(zone_of(wanted[done]), guess, input.bits())
    }
  }
}

// A zone is its trigger, for any input that has enough strokes.
proof fn zone_is_trigger(trigger: Trigger, input: Input) {
  claim input.begins_with(trigger)
    == (trigger.pattern.size <= input.strokes.size() and is_in(trigger, input.bits()))

  size = trigger.pattern.size
  front = input.strokes.first(size)
  if size <= input.strokes.size() {
    matching_is_fitting(trigger.pattern, front)
    later_lanes_are_ignored(trigger, input.bits(), size)
    zone_is_masks(trigger, Bits { strokes: front.bits, context: input.context })
  }
}

proof fn zone_is_masks(trigger: Trigger, input: Bits) {
  claim is_in(trigger, input)
    == (fits_masks(input.strokes, trigger.pattern) and trigger.condition.holds(input.context))
}

proof fn later_lanes_are_ignored(trigger: Trigger, input: Bits, size: StrokeCount) {
  require trigger.pattern.size <= size

  spec front = Bits { strokes: input.strokes & lanes(size), context: input.context }
  claim is_in(trigger, front) == is_in(trigger, input)

  zone_is_masks(trigger, input)
  zone_is_masks(trigger, front)

  // The prover can find these steps here, but not when a caller's own claim relies on the audit's.
  prove (trigger.pattern.either & ~lanes(size)) == 0 by {
    more_lanes(trigger.pattern.size, size)
    pairs_are_within(trigger.pattern, lanes(size))
  }

  pairs_stay_in_their_lanes(trigger.pattern.either, input.strokes, size)
  prove (front.strokes ^ trigger.pattern.value) & trigger.pattern.mask
    == (input.strokes ^ trigger.pattern.value) & trigger.pattern.mask
}

proof fn pairs_are_within(pattern: Pattern, bits: u64) {
  require (lanes(pattern.size) & ~bits) == 0
  claim (pattern.either & ~bits) == 0
}

proof fn pairs_stay_in_their_lanes(either: u64, strokes: u64, size: StrokeCount) {
  require (either & ~left_modifiers) == 0, (either & ~lanes(size)) == 0
  claim holds_pairs(either, strokes & lanes(size)) == holds_pairs(either, strokes)
}

proof fn zones_are_triggers(triggers: [Trigger], input: Input) {
  claim every trigger in triggers {
    input.begins_with(trigger)
      == (trigger.pattern.size <= input.strokes.size() and is_in(trigger, input.bits()))
  } by {
    zone_is_trigger(trigger, input)
  }
}

proof fn separating_input_is_solution(wanted: [Trigger], unwanted: [Trigger], input: Input) {
  require input.separates(wanted, unwanted)
  require every other in unwanted {
    any trigger in wanted { other.pattern.size <= trigger.pattern.size }
  }

  claim is_solution(wanted, unwanted, input.bits())
  claim every trigger in wanted { trigger.pattern.size <= input.strokes.size() }

  zones_are_triggers(wanted, input)
}

proof fn keys_make_a_sequence(bits: u64, size: StrokeCount) {
  require has_keys(bits, size)
  claim Sequence.from_bits(bits & lanes(size)) is some(strokes) and strokes.size() == size
}

proof fn solution_separates(wanted: [Trigger], unwanted: [Trigger], bits: Bits, input: Input) {
  spec size = input.strokes.size()

  require is_solution(wanted, unwanted, bits), is_longest(wanted, size)
  require every other in unwanted { other.pattern.size <= size }
  require input.bits() == Bits { strokes: bits.strokes & lanes(size), context: bits.context }

  claim input.separates(wanted, unwanted)

  prove every trigger in wanted { input.begins_with(trigger) } by {
    zone_is_trigger(trigger, input)
    later_lanes_are_ignored(trigger, bits, size)
  }

  prove every trigger in unwanted { not input.begins_with(trigger) } by {
    later_lanes_are_ignored(trigger, bits, size)
  }
}

proof fn answer_is_right(
  guess: Guess,
  without_keys: [Zone],
  zones: [Zone],
  wanted: [Trigger],
  unwanted: [Trigger],
  size: StrokeCount,
  answer: Answer,
) {
  require stands_for(guess, without_keys, wanted, unwanted), is_longest(wanted, size)
  require every other in unwanted {
    any trigger in wanted { other.pattern.size <= trigger.pattern.size }
  }

  require every input: Bits {
    is_covered(zones, input)
      == (is_covered(without_keys, input) or not has_keys(input.strokes, size))
  }

  require if answer is :found(bits) { guess.allows(bits) and not is_covered(zones, bits) }
  require if answer is :dead_end(cause) { is_dead_end(zones, guess, cause) }
  claim if answer is :found(bits) {
    Sequence.from_bits(bits.strokes & lanes(size)) is some(strokes)
      and strokes.size() == size
      and Input { strokes, context: bits.context }.separates(wanted, unwanted)
  }

  claim if answer is :dead_end(_) {
    every input: Input { not input.separates(wanted, unwanted) }
  }

  match answer {
    :found(bits) => {
      keys_make_a_sequence(bits.strokes, size)
      if Sequence.from_bits(bits.strokes & lanes(size)) is some(strokes) {
        solution_separates(wanted, unwanted, bits, Input { strokes, context: bits.context })
      }
    }
    :dead_end(cause) => {
      prove every input: Input { not input.separates(wanted, unwanted) } by {
        if input.separates(wanted, unwanted) {
          separating_input_is_solution(wanted, unwanted, input)
          dead_end_covers_guess(zones, guess, cause, input.bits())
        }
      }
    }
  }
}

proof fn dead_end_covers_guess(zones: [Zone], guess: Guess, cause: Bits, input: Bits) {
  require is_dead_end(zones, guess, cause), guess.allows(input)
  claim is_covered(zones, input)
}

proof fn shared_input_overlaps(a: Trigger, b: Trigger, input: Input) {
  require input.begins_with(a), input.begins_with(b)

  spec guess = Guess {}.decide(zone_of(a).exact_bits(), zone_of(a).value)
  claim not zone_of(b).excludes(guess)

  zone_is_trigger(b, input)
  deciding_a_zone(Guess {}, zone_of(a), input.bits())
  if zone_of(b).excludes(guess) { excluded_is_outside(zone_of(b), guess, input.bits()) }
}
