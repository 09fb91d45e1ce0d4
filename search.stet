// Finds strokes and a context that some triggers match and others don't, or that there are none.
//
// An input is 128 bits, so they can't all be tried. The search decides one bit at a time, and only
// bits that an unwanted trigger tests. This is satisfiability, so a keymap that's built as a puzzle
// can take exponential time.

part steering, proofs/search, proofs/zones

import ./bits { Bits, input_size }
import ./pattern { Pattern, fits_masks, left_modifiers, matching_is_fitting, more_lanes }
import ./stroke { Sequence, StrokeCount, first_key, first_modifier, lanes, max_strokes }
import ./trigger { Context, Trigger, low_bits }

pub data Input { strokes: Sequence, context: Context }

// A partly decided input. A bit that isn't known has the value 0.
type Guess { known: Bits = Bits {}, values: Bits = Bits {} }
  claim @values.without(@known).is_empty()

// Inputs that the search has to stay out of. `either` means what it does in a Pattern.
type Zone { value: Bits, mask: Bits, either: u64 = 0 }
  claim (@either & ~left_modifiers) == 0 and (@either & ~@mask.strokes) == 0

// A dead end comes with the bits that caused it.
type Answer = found(Bits) | dead_end(Bits)

// Whether the trigger matches the first of the input's strokes, in its context.
pub spec fn Input.begins_with(self, trigger: Trigger) -> Bool {
  opaque
  trigger.matches(@strokes.first(trigger.pattern.size), @context)
}

pub spec fn Input.separates(self, wanted: [Trigger], unwanted: [Trigger]) -> Bool {
  (every trigger in wanted { @begins_with(trigger) })
    and every trigger in unwanted { not @begins_with(trigger) }
}

// Returns an input that all of `wanted` match and none of `unwanted` does. It has as many strokes
// as the longest wanted trigger, and a shorter trigger is matched against the first of them.
pub fn find_input(wanted: [Trigger], unwanted: [Trigger]) -> Input? {
  require every other in unwanted {
    any trigger in wanted { other.pattern.size <= trigger.pattern.size }
  }

  claim if result is some(input) {
    input.separates(wanted, unwanted) and is_longest(wanted, input.strokes.size())
  }

  claim if result is none {
    every input: Input { not input.separates(wanted, unwanted) }
  }

  var guess = Guess {}, zones = unwanted.map(zone_of), size: StrokeCount = 0
  proof search_begins(guess, zones, unwanted)
  for done, trigger in wanted {
    // The guess and the zones leave just the inputs that suit the triggers so far.
    invariant stands_for(guess, zones, wanted[..done], unwanted)

    zone = zone_of(trigger)
    if zone.excludes(guess) {
      proof clash_leaves_no_input(guess, zones, wanted, done, unwanted)
      return none
    }

    spec guess_before = guess
    spec zones_before = zones
    guess = guess.decide(zone.exact_bits(), zone.value)
    size = max(size, trigger.pattern.size)
    require_pairs(edit zones, zone.either)
    proof trigger_is_added(guess_before, zones_before, zones, wanted, done, unwanted)
  }

  spec without_keys = zones
  require_keys(edit zones, size)
  var blame = Blame {}
  answer = escape(zones, guess, edit blame)
  proof answer_is_right(guess, without_keys, zones, wanted, unwanted, size, answer)

  :found(bits) = answer else return none
  strokes = Sequence.from_bits(bits.strokes & lanes(size)) else never
  Input { strokes, context: bits.context }
}

pub spec fn is_longest(triggers: [Trigger], size: Int) -> Bool {
  (every trigger in triggers { trigger.pattern.size <= size })
    and (size == 0 or any trigger in triggers { trigger.pattern.size == size })
}

// To hold either key of a pair is to stay out of the zone in which both are up.
fn require_pairs(edit zones: List<Zone>, either: u64) {
  claim every input: Bits {
    is_covered(zones, input)
      == (is_covered(old zones, input) or not holds_pairs(either, input.strokes))
  }

  for index in 0..64 {
    invariant every input: Bits {
      is_covered(zones, input)
        == (is_covered(old zones, input) or not holds_first_pairs(either, input.strokes, index))
    }

    left = either & (u64(1) << index)
    spec before = zones
    if left != 0 { zones.push(stroke_zone(0, left | (left <<% 4))) }
    proof pair_is_required(before, zones, either, index)
  }
}

// The codes on each side of Key's range make one zone, since there are 4 below it and 32 above, and
// both are powers of two. A code is too low if the first mask's bits are all clear, and too high if
// the second's are all set.
const low_code_mask: u64 = 0xff & ~(first_key - 1)
const high_code_mask: u64 = first_modifier

// A wildcard mustn't be given a code that isn't a Key.
fn require_keys(edit zones: List<Zone>, size: StrokeCount) {
  claim every input: Bits {
    is_covered(zones, input) == (is_covered(old zones, input) or not has_keys(input.strokes, size))
  }

  for lane in 0..size {
    spec before = zones
    zones.push(stroke_zone(0, low_code_mask << (16 * lane)))
    zones.push(stroke_zone(high_code_mask << (16 * lane), high_code_mask << (16 * lane)))
    proof key_is_required(before, zones, lane)
  }
}

// A quick test that's false only if no input matches both, as far as the shorter one goes.
pub fn may_overlap(a: Trigger, b: Trigger) -> Bool {
  claim every input: Input {
    if input.begins_with(a) and input.begins_with(b) { result }
  } by {
    shared_input_overlaps(a, b, input)
  }

  zone = zone_of(a)
  not zone_of(b).excludes(Guess {}.decide(zone.exact_bits(), zone.value))
}

// Completes a guess so that it's outside every zone, by trying both values of one bit at a time.
fn escape(zones: [Zone], guess: Guess, edit blame: Blame) -> Answer {
  claim if result is :found(bits) { guess.allows(bits) and not is_covered(zones, bits) }
  claim if result is :dead_end(cause) { is_dead_end(zones, guess, cause) }
  claim terminates
  decreases (~guess.known.strokes, ~guess.known.context)

  near = zones.filter(zone => not zone.excludes(guess))
  proof only_near_zones_matter(zones, near, guess)

  // The zone with the fewest ways out comes first, so that forced moves are made before free ones.
  tightest = near.min_by(zone => zone.open_bits(guess).count()) else return :found(guess.values)
  if tightest.open_bits(guess).is_empty() {
    proof no_way_out(zones, tightest, guess)
    culprits = tightest.read_bits().intersection(guess.known)
    blame.add(tightest, culprits)
    return :dead_end(culprits)
  }

  Move { bit, away } = blame.next_move(tightest, guess)
  back = bit.without(away)
  proof knows_more(guess.known, bit, guess.decide(bit, away).known)

  // allow(deep-input): each level decides one more of the 128 bits.
  first = escape(near, guess.decide(bit, away), edit blame)
  proof answer_carries_over(near, guess, bit, away, first)

  // If this bit had no part in a dead end, its other value leads to the same one. Without that
  // test, each unrelated binding could double the time.
  first_cause = first.cause_involving(bit) else return first

  // allow(deep-input): as above.
  last = escape(near, guess.decide(bit, back), edit blame)
  proof answer_carries_over(near, guess, bit, back, last)
  last_cause = last.cause_involving(bit) else return last

  proof both_ways_are_dead(near, guess, bit, away, first_cause, last_cause)
  :dead_end(first_cause.union(last_cause).without(bit))
}

// Returns none unless this is a dead end that the bit had a part in.
fn Answer.cause_involving(self, bit: Bits) -> Bits? {
  if self is :dead_end(cause) and not cause.intersection(bit).is_empty() { cause } else { none }
}

fn Guess.decide(self, bits: Bits, values: Bits) -> Guess {
  Guess { known: @known.union(bits), values: @values.union(values.intersection(bits)) }
}

fn zone_of(trigger: Trigger) -> Zone {
  Zone {
    value: Bits { strokes: trigger.pattern.value, context: trigger.condition.on },
    mask: Bits { strokes: trigger.pattern.mask, context: trigger.condition.mask() },
    either: trigger.pattern.either,
  }
}

fn stroke_zone(value: u64, mask: u64) -> Zone {
  Zone { value: Bits { strokes: value }, mask: Bits { strokes: mask } }
}

// The bits that have the same value throughout the zone.
fn Zone.exact_bits(self) -> Bits { @mask.without(Bits { strokes: @either }) }

fn Zone.read_bits(self) -> Bits { @mask.union(Bits { strokes: @either <<% 4 }) }

// Whether the guess is outside the zone, however it's completed.
fn Zone.excludes(self, guess: Guess) -> Bool {
  wrong = Bits {
    strokes: guess.values.strokes ^ @value.strokes,
    context: guess.values.context ^ @value.context,
  }

  up = guess.known.strokes & ~guess.values.strokes
  (@either & up & (up >> 4)) != 0
    or not wrong.intersection(guess.known).intersection(@exact_bits()).is_empty()
}

// The undecided bits that could still take the guess out of the zone.
fn Zone.open_bits(self, guess: Guess) -> Bits {
  claim result.intersection(guess.known).is_empty()

  down = guess.values.strokes
  unmet = @either & ~(down | (down >> 4))
  @exact_bits().union(Bits { strokes: unmet | (unmet <<% 4) }).without(guess.known)
}
