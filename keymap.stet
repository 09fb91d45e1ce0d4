// An application's bindings, and the calls that it makes on them. Removing is in removal.stet.

part removal, rows, proofs/rows

import ./audit { Conflict }
import ./focus { is_possible }
import ./loading { Warning, apply_rules }
import ./names { Names }
import ./notation { ParseError }
import ./pattern { Pattern }
import ./rules { LoadError, parse_rules }
import ./saving { SaveError, saved_text }
import ./stroke { Sequence, StrokeCount, lanes }
import ./trigger { Condition, Context, Trigger, specificity_follows_rank }

pub data Binding<Command: Plain> { trigger: Trigger, command: Command }

// A Command is the application's own name for what a shortcut does, such as a variant or a number.
pub type Keymap<Command: Plain> {
  // In the order that they were added. A binding is known by its position here.
  pub readonly bindings: List<Binding<Command>>,

  // The same bindings, by their first stroke (see rows.stet).
  rows: List<Row>,
} where rows.size == row_count
  claim every index in 0..@rows.size { is_row(@rows[index], index, @triggers()) }

pub fn Keymap.new() -> Keymap<Command> {
  claim result.bindings.is_empty()

  Keymap { bindings: [], rows: List.filled(row_count, Row()) }
}

internal fn Keymap.of(bindings: [Binding<Command>]) -> Keymap<Command> {
  claim identical(result.bindings, bindings)

  var keymap = Keymap<Command>()
  for done, binding in bindings {
    invariant identical(keymap.bindings, bindings[..done])

    keymap.add(binding.trigger, binding.command)
  }

  keymap
}

// Adds a binding for a pattern in the form that Pattern.parse reads, such as "Ctrl+K Ctrl+C".
pub fn Keymap.bind(edit self, pattern: Str, command: Command, condition: Condition = Condition {})
    fails ParseError {
  claim never panics
  claim if Pattern.parse(pattern) fails problem { fails problem }
  claim if fails { identical(self, old self) }
  claim if Pattern.parse(pattern) returns parsed {
    added = Binding { trigger: Trigger { pattern: parsed, condition }, command }
    succeeds and identical(@bindings, old @bindings + [added])
  }

  @add(Trigger { pattern: Pattern.parse(pattern), condition }, command)
}

pub fn Keymap.add(edit self, trigger: Trigger, command: Command) {
  claim identical(@bindings, old @bindings + [Binding { trigger, command }])

  spec before = @triggers()
  entry = Entry { trigger, position: @bindings.size }
  @bindings.push(Binding { trigger, command })
  (first, end) = rows_to_try(trigger.pattern)
  prove @triggers() == before + [trigger]
  for row in first..end {
    // Each row that's done has gained the new trigger if it belongs there, and the rest are as they
    // were.
    invariant every index in 0..row_count {
      if index < row and belongs_in(trigger.pattern, u64(index)) {
        is_row(@rows[index], index, before + [trigger])
      } else {
        is_row(@rows[index], index, before)
      }
    }

    if belongs_in(trigger.pattern, u64(row)) {
      spec was = @rows[row]
      insert_ranked(edit @rows[row], entry)
      proof row_gains(was, @rows[row], row, before, entry)
    }
  }

  prove every index in 0..row_count { is_row(@rows[index], index, before + [trigger]) }
}

// Returns the position of the binding that wins for exactly these strokes, if any matches them.
pub fn Keymap.find(self, strokes: Sequence, context: Context) -> Size? {
  claim never allocates
  claim if result is some(position) {
    @wins(position, strokes, context)
  } else {
    every binding in @bindings { not binding.trigger.matches(strokes, context) }
  }

  position = try @best(strokes, context, strokes.size())
  if @bindings[position].trigger.pattern.size == strokes.size() { position } else { none }
}

// Applies a user's text of `bind` and `unbind` rules, in order, and returns the warnings. If any
// line is bad, nothing changes.
pub fn Keymap.load<Command: Plain + Equal>(
  edit self,
  text: Str,
  names: Names<Command>,
) -> List<Warning> fails LoadError {
  claim terminates

  // The search for warnings is the audit's, which recurses at most 128 times.
  claim never panics except ["deep recursion"]
  claim if fails { identical(self, old self) }
  claim if parse_rules(text, names) fails refusal { fails refusal }
  claim if parse_rules(text, names) returns rules {
    succeeds
      and identical(@bindings, loading.after_rules(old @bindings, rules))
      and loading.are_the_warnings(result, old @bindings, rules, self)
  }

  apply_rules(edit self, parse_rules(text, names))
}

// Returns a text that gives any keymap just these bindings, in order, when it's loaded.
pub fn Keymap.save<Command: Plain + Equal>(self, names: Names<Command>) -> Text fails SaveError {
  saved_text(@bindings, names)
}

// Lists the conflicts, in the order of the bindings that suffer from them. A hidden binding has
// just one, and any other has one for each binding that it loses a tie to or has to wait for.
//
// `focus` has the flags of which at most one is ever on, such as `editor | terminal`. The audit
// takes no account of the contexts that have more.
pub fn Keymap.audit(self, focus: Context = 0) -> List<Conflict> {
  claim terminates

  // The search recurses once for each bit that it decides, so at most 128 times.
  claim never panics except ["deep recursion"]
  claim every conflict in result {
    conflict.is_real_in(self, focus) and conflict.happens_in(self)
  }

  claim audit.is_complete(result, self, focus)
  claim audit.is_in_order(result)

  audit.conflicts_in(self, focus)
}

// The binding matches, and any other that does is less specific, or as specific and older.
pub spec fn Keymap.wins(self, position: Int, strokes: Sequence, context: Context) -> Bool {
  0 <= position < @bindings.size
    and @bindings[position].trigger.matches(strokes, context)
    and every other, binding in @bindings {
      if binding.trigger.matches(strokes, context) {
        is_at_least(@bindings[position].trigger, position, binding.trigger, other)
      }
    }
}

// The binding wins some strokes in a context that has at most one of the focus flags on.
pub spec fn Keymap.can_run(self, position: Int, focus: Context) -> Bool {
  opaque
  any strokes: Sequence {
    any context: Context {
      is_possible(context, focus) and @wins(position, strokes, context)
    }
  }
}

pub spec fn is_at_least(a: Trigger, a_position: Int, b: Trigger, b_position: Int) -> Bool {
  opaque

  claim result
      == (a.specificity() > b.specificity()
        or (a.specificity() == b.specificity() and a_position >= b_position)) by {
    specificity_follows_rank(a, b)
  }

  a.rank() > b.rank() or (a.rank() == b.rank() and a_position >= b_position)
}

pub spec fn is_candidate(
  trigger: Trigger,
  strokes: Sequence,
  context: Context,
  longest: Int,
) -> Bool {
  trigger.pattern.size <= longest
    and trigger.pattern.agrees_with(strokes)
    and trigger.condition.holds(context)
}

internal spec fn Keymap.triggers(self) -> [Trigger] { @bindings.map(binding => binding.trigger) }
