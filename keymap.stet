// An application's bindings, indexed so that a lookup only tries the few for the key at hand.

import ./audit { Conflict }
import ./notation { ParseError }
import ./pattern { Pattern }
import ./stroke { Key, Sequence, StrokeCount, lanes }
import ./trigger { Condition, Context, Trigger }

pub data Binding<Command: Plain> { trigger: Trigger, command: Command }

// A Command is the application's own name for what a shortcut does, such as a variant or a number.
pub type Keymap<Command: Plain> {
  // In the order that they were added. A binding is known by its position here.
  pub readonly bindings: List<Binding<Command>>,

  // For each key, the bindings that can begin with it, best first. One that begins with a wildcard
  // is in every row, so that a lookup never has two rows to merge.
  rows: List<List<Entry>>,
} where rows.size == row_count

// It has its own copy of the trigger, so that a row is read straight through.
type Entry { trigger: Trigger, position: Size }

const row_count = 256

pub fn Keymap.new() -> Keymap<Command> {
  Keymap { bindings: [], rows: List.filled(row_count, List<Entry>()) }
}

// Adds a binding for a pattern in the form that Pattern.parse reads, such as "Ctrl+K Ctrl+C".
pub fn Keymap.bind(edit self, pattern: Str, command: Command, condition: Condition = Condition {})
    fails ParseError {
  @add(Trigger { pattern: Pattern.parse(pattern), condition }, command)
}

pub fn Keymap.add(edit self, trigger: Trigger, command: Command) {
  entry = Entry { trigger, position: @bindings.size }
  @bindings.push(Binding { trigger, command })
  if trigger.pattern.at(0).key is some(key) {
    insert_ranked(edit @rows[key], entry)
  } else {
    for edit row in @rows { insert_ranked(edit row, entry) }
  }
}

// The new entry goes before its equals, which is how the one added last wins a tie.
fn insert_ranked(edit row: List<Entry>, entry: Entry) {
  specificity = entry.trigger.specificity()
  row.insert(row.partition_point(other => other.trigger.specificity() > specificity), entry)
}

// Returns the position of the binding that wins for exactly these strokes, if any matches them.
pub fn Keymap.find(self, strokes: Sequence, context: Context) -> Size? {
  position = try @best(strokes, context, strokes.size())
  if @bindings[position].trigger.pattern.size == strokes.size() { position } else { none }
}

// Lists the conflicts, in the order of the bindings that suffer from them. A hidden binding has
// just one, and any other has one for each binding that it loses a tie to or has to wait for.
pub fn Keymap.audit(self) -> List<Conflict> { audit.conflicts_in(self) }

// Returns the position of the best binding of at most `longest` strokes that agrees with these as
// far as both go. Longer bindings rank first, so this one pass finds a binding to wait for, or else
// one for all of the strokes, or else one for the most of them.
internal fn Keymap.best(self, strokes: Sequence, context: Context, longest: StrokeCount) -> Size? {
  typed = lanes(strokes.size())
  for entry in @rows[strokes.bits & 0xff] {
    trigger = entry.trigger
    wrong =
      (trigger.pattern.differences(strokes.bits) & typed) | trigger.condition.differences(context)
    if wrong == 0 and trigger.pattern.size <= longest { return entry.position }
  }

  none
}
