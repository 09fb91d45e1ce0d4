// A keymap's index, by which a lookup only tries the few bindings that begin the right way.

part of keymap

// For one key and set of modifiers, sides apart, the bindings that can begin with them, best first.
// A binding is in every row that it fits, so that a lookup never has two rows to merge.
type Row = List<Entry>

// It has its own copy of the trigger, so that a row is read straight through.
type Entry { trigger: Trigger, position: Size }

const rows_per_key = 16
const row_count = 256 * rows_per_key

// Returns the row for the first stroke of a word. It's the key, and then a bit for each modifier.
fn row_of(word: u64) -> u64 { ((word & 0xff) << 4) | (((word >> 8) | (word >> 12)) & 0xf) }

// A row's bit is known if the pattern needs one of its keys down, or both of them up.
fn belongs_in(pattern: Pattern, row: u64) -> Bool {
  free = row_of(~pattern.mask) & ~row_of(pattern.value)
  (row & ~free) == row_of(pattern.value)
}

// Returns a range that has all of the rows that a pattern belongs in.
fn rows_to_try(pattern: Pattern) -> (Int, Int) {
  claim 0 <= result.0 <= result.1 <= row_count
  claim every row in 0..row_count {
    if belongs_in(pattern, u64(row)) { result.0 <= row < result.1 }
  }

  if (pattern.mask & 0xff) == 0 { return (0, row_count) }
  first = Int(pattern.value & 0xff) * rows_per_key
  (first, first + rows_per_key)
}

// The new entry goes before its equals, which is how the one added last wins a tie.
fn insert_ranked(edit row: Row, entry: Entry) {
  claim any at in 0..=(old row).size { is_inserted(old row, row, entry, at) }

  specificity = entry.trigger.specificity()
  row.insert(row.partition_point(other => other.trigger.specificity() > specificity), entry)
}

// Returns the position of the best binding of at most `longest` strokes that agrees with these as
// far as both go. Longer bindings rank first, so this one pass finds a binding to wait for, or else
// one for all of the strokes, or else one for the most of them.
internal fn Keymap.best(self, strokes: Sequence, context: Context, longest: StrokeCount) -> Size? {
  require longest == 0 or not strokes.is_empty()
  claim if result is some(position) {
    position < @bindings.size
      and is_candidate(@bindings[position].trigger, strokes, context, longest)
  }

  claim every other, binding in @bindings {
    if is_candidate(binding.trigger, strokes, context, longest) {
      result is some(position)
        and is_at_least(@bindings[position].trigger, position, binding.trigger, other)
    }
  }

  row = @rows[row_of(strokes.bits)]
  for at, entry in row {
    trigger = entry.trigger
    wrong = trigger.pattern.differences(strokes) | trigger.condition.differences(context)
    if wrong == 0 and trigger.pattern.size <= longest {
      proof first_is_best(row, @triggers(), strokes, context, longest, at)
      return entry.position
    }
  }

  // Every binding that could fit is in this row, so none does.
  proof first_is_best(row, @triggers(), strokes, context, longest, row.size)
  none
}
