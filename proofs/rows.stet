// Why the first fitting entry of one row is the best of all the bindings.

part of keymap

// A row has a true copy of each trigger that belongs in it, best first.
spec fn is_row(row: [Entry], index: Int, triggers: [Trigger]) -> Bool {
  opaque
  0 <= index < row_count
    and (every entry in row {
      entry.position < triggers.size and entry.trigger == triggers[entry.position]
    })
    and (every position, trigger in triggers {
      if belongs_in(trigger.pattern, u64(index)) {
        any entry in row { entry.position == position }
      }
    })
    and every j in 0..row.size {
      every i in 0..j {
        is_at_least(row[i].trigger, row[i].position, row[j].trigger, row[j].position)
      }
    }
}

spec fn is_inserted(before: [Entry], after: [Entry], entry: Entry, at: Int) -> Bool {
  0 <= at <= before.size
    and after == before[..at] + [entry] + before[at..]
    and (at == 0 or before[at - 1].trigger.specificity() > entry.trigger.specificity())
    and (at == before.size or before[at].trigger.specificity() <= entry.trigger.specificity())
}

proof fn row_gains(before: [Entry], after: [Entry], index: Int, triggers: [Trigger], entry: Entry) {
  require is_row(before, index, triggers), entry.position == triggers.size
  require any at in 0..=before.size { is_inserted(before, after, entry, at) }
  claim is_row(after, index, triggers + [entry.trigger])
}

proof fn row_is_right(pattern: Pattern, strokes: Sequence) {
  require not strokes.is_empty(), pattern.agrees_with(strokes)
  claim belongs_in(pattern, row_of(strokes.bits))

  prove pattern.differences(strokes) == 0

  first_lane_fits(strokes.bits, pattern.value, pattern.mask, pattern.either, lanes(strokes.size()))
}

proof fn first_lane_fits(bits: u64, value: u64, mask: u64, either: u64, typed: u64) {
  require (typed & 0xffff) == 0xffff,
    (value & ~mask) == 0,
    (either & ~(value & 0x0f00_0f00_0f00_0f00)) == 0
  require (((bits | ((bits >> 4) & either)) ^ value) & mask & typed) == 0
  claim (row_of(bits) & ~(row_of(~mask) & ~row_of(value))) == row_of(value) by bits
}

proof fn first_is_best(
  row: [Entry],
  triggers: [Trigger],
  strokes: Sequence,
  context: Context,
  longest: Int,
  at: Int,
) {
  require is_row(row, Int(row_of(strokes.bits)), triggers), longest == 0 or not strokes.is_empty()
  require 0 <= at <= row.size,
    every i in 0..at { not is_candidate(row[i].trigger, strokes, context, longest) }
  claim if at < row.size {
    row[at].position < triggers.size and row[at].trigger == triggers[row[at].position]
  }

  claim every other, trigger in triggers {
    if is_candidate(trigger, strokes, context, longest) {
      at < row.size and is_at_least(row[at].trigger, row[at].position, trigger, other)
    }
  } by {
    row_is_right(trigger.pattern, strokes)
  }
}
