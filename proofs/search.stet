// Why `escape` finds a way out of the zones whenever there is one.

part of search

spec fn agree_on(bits: Bits, a: Bits, b: Bits) -> Bool {
  ((a.strokes ^ b.strokes) & bits.strokes) == 0 and ((a.context ^ b.context) & bits.context) == 0
}

spec fn is_one_bit(bits: Bits) -> Bool {
  opaque

  claim if result { not bits.is_empty() }

  not bits.is_empty() and bits == bits.lowest()
}

spec fn Guess.allows(self, input: Bits) -> Bool {
  opaque
  agree_on(@known, input, @values)
}

spec fn holds_pairs(either: u64, strokes: u64) -> Bool {
  (either & ~(strokes | (strokes >> 4))) == 0
}

spec fn Zone.has(self, input: Bits) -> Bool {
  opaque
  agree_on(@exact_bits(), input, @value) and holds_pairs(@either, input.strokes)
}

spec fn is_covered(zones: [Zone], input: Bits) -> Bool {
  opaque
  any zone in zones { zone.has(input) }
}

// The cause is some of the known bits, and they alone put an input in one of the zones.
spec fn is_dead_end(zones: [Zone], guess: Guess, cause: Bits) -> Bool {
  opaque
  cause.without(guess.known).is_empty() and every input: Bits {
    if agree_on(cause, input, guess.values) { is_covered(zones, input) }
  }
}

proof fn excluded_is_outside(zone: Zone, guess: Guess, input: Bits) {
  require zone.excludes(guess), guess.allows(input)
  claim not zone.has(input)

  up = guess.known.strokes & ~guess.values.strokes
  prove (up & input.strokes) == 0
  prove ((up >> 4) & (input.strokes >> 4)) == 0
}

proof fn only_near_zones_matter(zones: [Zone], near: [Zone], guess: Guess) {
  require every zone in near { zones.has(zone) }
  require every zone in zones { zone.excludes(guess) or near.has(zone) }
  claim guess.allows(guess.values)
  claim every input: Bits {
    if guess.allows(input) and not is_covered(near, input) { not is_covered(zones, input) }
  } by {
    prove every zone in zones {
      if zone.excludes(guess) { not zone.has(input) }
    } by {
      excluded_is_outside(zone, guess, input)
    }
  }

  claim every cause: Bits {
    if is_dead_end(near, guess, cause) { is_dead_end(zones, guess, cause) }
  }

  prove every input: Bits {
    if is_covered(near, input) { is_covered(zones, input) }
  }
}

proof fn no_way_out(zones: [Zone], zone: Zone, guess: Guess) {
  require zones.has(zone), not zone.excludes(guess), zone.open_bits(guess).is_empty()
  claim is_dead_end(zones, guess, zone.read_bits().intersection(guess.known))

  prove every input: Bits {
    if agree_on(zone.read_bits().intersection(guess.known), input, guess.values) {
      is_covered(zones, input)
    }
  } by {
    closed_zone_has(zone, guess, input)
  }
}

proof fn closed_zone_has(zone: Zone, guess: Guess, input: Bits) {
  require not zone.excludes(guess), zone.open_bits(guess).is_empty()
  require agree_on(zone.read_bits().intersection(guess.known), input, guess.values)
  claim zone.has(input)

  prove zone.exact_bits().without(guess.known).is_empty()
  prove agree_on(zone.exact_bits(), guess.values, zone.value)
  prove agree_on(zone.exact_bits(), input, zone.value)

  unmet = zone.either & ~(guess.values.strokes | (guess.values.strokes >> 4))
  part_is_known(zone.exact_bits(), Bits { strokes: unmet | (unmet <<% 4) }, guess.known)
  closed_pairs_are_held(zone.either, guess.known.strokes, guess.values.strokes, input.strokes)
}

proof fn part_is_known(a: Bits, b: Bits, known: Bits) {
  require a.union(b).without(known).is_empty()
  claim (b.strokes & ~known.strokes) == 0
}

proof fn closed_pairs_are_held(either: u64, known: u64, down: u64, strokes: u64) {
  spec unmet = either & ~(down | (down >> 4))

  require (either & ~left_modifiers) == 0, ((unmet | (unmet <<% 4)) & ~known) == 0
  require (either & (known & ~down) & ((known & ~down) >> 4)) == 0
  require ((strokes ^ down) & (either | (either <<% 4)) & known) == 0, (down & ~known) == 0

  claim holds_pairs(either, strokes)
}

proof fn answer_carries_over(zones: [Zone], guess: Guess, bit: Bits, values: Bits, answer: Answer) {
  require bit.intersection(guess.known).is_empty()

  spec next = guess.decide(bit, values)
  claim if answer is :found(bits) and next.allows(bits) { guess.allows(bits) }
  claim if answer is :dead_end(cause)
      and cause.intersection(bit).is_empty()
      and is_dead_end(zones, next, cause) {
    is_dead_end(zones, guess, cause)
  }

  if answer is :dead_end(cause)
      and cause.intersection(bit).is_empty()
      and is_dead_end(zones, next, cause) {
    prove every input: Bits {
      if agree_on(cause, input, guess.values) { is_covered(zones, input) }
    } by {
      prove agree_on(cause, input, next.values)
    }
  }
}

proof fn both_ways_are_dead(
  zones: [Zone],
  guess: Guess,
  bit: Bits,
  away: Bits,
  first: Bits,
  last: Bits,
) {
  require is_one_bit(bit), bit.intersection(guess.known).is_empty()
  require is_dead_end(zones, guess.decide(bit, away), first)
  require is_dead_end(zones, guess.decide(bit, bit.without(away)), last)

  claim is_dead_end(zones, guess, first.union(last).without(bit))

  prove first.union(last).without(bit).without(guess.known).is_empty() by {
    causes_are_known(first, last, guess.known, bit)
  }

  prove every input: Bits {
    if agree_on(first.union(last).without(bit), input, guess.values) { is_covered(zones, input) }
  } by {
    one_bit_has_two_values(bit, input, away)
    if agree_on(bit, input, away) {
      way_is_dead(zones, guess, bit, away, first, input)
    } else {
      way_is_dead(zones, guess, bit, bit.without(away), last, input)
    }
  }
}

proof fn causes_are_known(first: Bits, last: Bits, known: Bits, bit: Bits) {
  require first.without(known.union(bit)).is_empty(), last.without(known.union(bit)).is_empty()
  claim first.union(last).without(bit).without(known).is_empty()
}

proof fn way_is_dead(
  zones: [Zone],
  guess: Guess,
  bit: Bits,
  values: Bits,
  cause: Bits,
  input: Bits,
) {
  require bit.intersection(guess.known).is_empty(),
    is_dead_end(zones, guess.decide(bit, values), cause)
  require agree_on(cause.without(bit), input, guess.values), agree_on(bit, input, values)
  claim is_covered(zones, input)

  prove agree_on(cause, input, guess.decide(bit, values).values)
}

proof fn one_bit_has_two_values(bit: Bits, input: Bits, away: Bits) {
  require is_one_bit(bit)
  claim agree_on(bit, input, away) or agree_on(bit, input, bit.without(away))
}

proof fn part_is_new(open: Bits, whole: Bits, known: Bits) {
  require open.without(whole).is_empty(), whole.intersection(known).is_empty()
  claim open.intersection(known).is_empty()
}

proof fn lowest_is_new(open: Bits, known: Bits) {
  require not open.is_empty(), open.intersection(known).is_empty()
  claim is_one_bit(open.lowest()) and open.lowest().intersection(known).is_empty()
}

proof fn knows_more(before: Bits, bit: Bits, after: Bits) {
  require not bit.is_empty(), bit.intersection(before).is_empty(), after == before.union(bit)
  claim ~after.strokes < ~before.strokes
    or (after.strokes == before.strokes and ~after.context < ~before.context)
}
