// An application's bindings, indexed so that a lookup only tries the few that begin the right way.

import ./audit { Conflict }
import ./notation { ParseError }
import ./pattern { Pattern }
import ./stroke { Sequence, StrokeCount }
import ./trigger { Condition, Context, Trigger }

pub data Binding<Command: Plain> { trigger: Trigger, command: Command }

// A Command is the application's own name for what a shortcut does, such as a variant or a number.
pub type Keymap<Command: Plain> {
  // In the order that they were added. A binding is known by its position here.
  pub readonly bindings: List<Binding<Command>>,

  // For each key and set of modifiers, sides apart, the bindings that can begin with them, best
  // first. A binding is in every row that it fits, so that a lookup never has two rows to merge.
  rows: List<List<Entry>>,
} where rows.size == row_count
  claim every row in @rows {
    every entry in row {
      entry.position < @bindings.size and entry.trigger == @bindings[entry.position].trigger
    }
  }

// It has its own copy of the trigger, so that a row is read straight through.
type Entry { trigger: Trigger, position: Size }

const rows_per_key = 16
const row_count = 256 * rows_per_key

pub fn Keymap.new() -> Keymap<Command> {
  Keymap { bindings: [], rows: List.filled(row_count, List<Entry>()) }
}

// Adds a binding for a pattern in the form that Pattern.parse reads, such as "Ctrl+K Ctrl+C".
pub fn Keymap.bind(edit self, pattern: Str, command: Command, condition: Condition = Condition {})
    fails ParseError {
  @add(Trigger { pattern: Pattern.parse(pattern), condition }, command)
}

pub fn Keymap.add(edit self, trigger: Trigger, command: Command) {
  entry = Entry { trigger, position: @bindings.size }
  @bindings.push(Binding { trigger, command })
  (first, end) = rows_to_try(trigger.pattern)
  for row in first..end {
    if belongs_in(trigger.pattern, u64(row)) { insert_ranked(edit @rows[row], entry) }
  }
}

// Returns the row for the first stroke of a word. It's the key, and then a bit for each modifier.
fn row_of(word: u64) -> u64 { ((word & 0xff) << 4) | (((word >> 8) | (word >> 12)) & 0xf) }

// A row's bit is known if the pattern needs one of its keys down, or both of them up.
fn belongs_in(pattern: Pattern, row: u64) -> Bool {
  free = row_of(~pattern.mask) & ~row_of(pattern.value)
  (row & ~free) == row_of(pattern.value)
}

// Returns a range that has all of the rows that a pattern belongs in.
fn rows_to_try(pattern: Pattern) -> (Int, Int) {
  if (pattern.mask & 0xff) == 0 { return (0, row_count) }
  first = Int(pattern.value & 0xff) * rows_per_key
  (first, first + rows_per_key)
}

// The new entry goes before its equals, which is how the one added last wins a tie.
fn insert_ranked(edit row: List<Entry>, entry: Entry) {
  specificity = entry.trigger.specificity()
  row.insert(row.partition_point(other => other.trigger.specificity() > specificity), entry)
}

// Returns the position of the binding that wins for exactly these strokes, if any matches them.
pub fn Keymap.find(self, strokes: Sequence, context: Context) -> Size? {
  position = try @best(strokes, context, strokes.size())
  if @bindings[position].trigger.pattern.size == strokes.size() { position } else { none }
}

// Lists the conflicts, in the order of the bindings that suffer from them. A hidden binding has
// just one, and any other has one for each binding that it loses a tie to or has to wait for.
pub fn Keymap.audit(self) -> List<Conflict> { audit.conflicts_in(self) }

// Returns the position of the best binding of at most `longest` strokes that agrees with these as
// far as both go. Longer bindings rank first, so this one pass finds a binding to wait for, or else
// one for all of the strokes, or else one for the most of them.
internal fn Keymap.best(self, strokes: Sequence, context: Context, longest: StrokeCount) -> Size? {
  for entry in @rows[row_of(strokes.bits)] {
    trigger = entry.trigger
    wrong = trigger.pattern.differences(strokes) | trigger.condition.differences(context)
    if wrong == 0 and trigger.pattern.size <= longest { return entry.position }
  }

  none
}
