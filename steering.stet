// Chooses which bit the search decides next. That affects how long it takes and which input it
// finds, but never whether it finds one.

part of search

// How many dead ends each zone and each bit has caused so far.
type Blame { zones: Map<Zone, u32> = Map(), bits: [u32; input_size] = [0; input_size] }

// One bit to decide. It's first given the value that it has in `away`, which leads out of a zone.
type Move { bit: Bits, away: Bits }

// Takes the tightest zone's way out if it has just one, and otherwise makes a free move.
fn Blame.next_move(self, tightest: Zone, guess: Guess) -> Move {
  require not tightest.open_bits(guess).is_empty()

  // The search only relies on this being one bit that's still undecided.
  claim is_one_bit(result.bit) and result.bit.intersection(guess.known).is_empty()

  // A free move tries a way out of the most blamed zone, and so takes the panels one at a time. If
  // their other flags were decided first, the same dead end would be met for every mix of those.
  // The most blamed of all the bits won't do, since that may be a flag that several panels share.
  ways_out = tightest.open_bits(guess)
  is_forced = ways_out.count() == 1
  target = if is_forced { tightest } else { @worst_zone(guess) else tightest }
  open = if is_forced { ways_out } else { @worst_bit(target.open_bits(guess)) }
  proof {
    part_is_new(open, target.open_bits(guess), guess.known)
    lowest_is_new(open, guess.known)
  }

  Move { bit: open.lowest(), away: target.mask.without(target.value) }
}

// A count that stops at its limit still marks one of the worst.
fn Blame.add(edit self, zone: Zone, cause: Bits) {
  edit count = @zones.get_or_insert(zone, 0)
  count = count.saturating_add(1)
  for index in 0..input_size {
    if not cause.intersection(Bits.at(index)).is_empty() {
      @bits[index] = @bits[index].saturating_add(1)
    }
  }
}

// Returns the zone that matters most, of the blamed ones that the guess may still end up in. That's
// one that ties others together, such as the one for when no panel has the focus. It has a part in
// each proof that there's no way out, and it has many bits, one for each panel.
fn Blame.worst_zone(self, guess: Guess) -> Zone? {
  claim if result is some(zone) { not zone.open_bits(guess).is_empty() }

  var worst: Zone? = none, most = 0
  for zone, count in @zones {
    if zone.excludes(guess) { continue }
    open = zone.open_bits(guess)
    weight = Int(count) * open.count()
    if weight > most and not open.is_empty() {
      worst = zone
      most = weight
    }
  }

  worst
}

// Returns the most blamed of these bits, or all of them if none is blamed.
fn Blame.worst_bit(self, open: Bits) -> Bits {
  claim result.without(open).is_empty() and result.is_empty() == open.is_empty()

  // Most searches never meet a dead end.
  if @zones.is_empty() { return open }

  var worst = open, most: u32 = 0
  for index, count in @bits {
    invariant worst.without(open).is_empty() and worst.is_empty() == open.is_empty()

    bit_if_open = open.intersection(Bits.at(index))
    if count > most and not bit_if_open.is_empty() {
      worst = bit_if_open
      most = count
    }
  }

  worst
}
