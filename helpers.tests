// Short ways for the tests to write triggers, keymaps and conflicts, and to type at a keymap.

import ./audit { Conflict, ConflictKind }
import ./keymap { Keymap }
import ./matcher { Matcher, Outcome }
import ./model { PlainTrigger, list_of, typed }
import ./pattern { Pattern }
import ./stroke { Sequence }
import ./trigger { Condition, Context, Trigger }

pub fn trigger_of(pattern: Str, on: Context = 0, off: Context = 0) -> Trigger {
  Trigger { pattern: Pattern.parse(pattern), condition: Condition { on, off } }
}

// For the tests in which only the flags matter, so the key is always A.
pub fn when(on: Context = 0, off: Context = 0) -> Trigger { trigger_of("A", on, off) }

pub fn triggers_of(plain: [PlainTrigger]) -> List<Trigger> { plain.map(one => one.trigger()) }

// Binds the triggers in order. A binding's command is its position, unless `command_at` is given.
pub fn keymap_of(triggers: [Trigger], command_at: fn(Int) -> Int = own_position) -> Keymap<Int> {
  var keymap = Keymap<Int>()
  for position, trigger in triggers { keymap.add(trigger, command_at(position)) }
  keymap
}

pub fn own_position(position: Int) -> Int { position }

pub fn conflict(
  kind: ConflictKind,
  binding: Size,
  winner: Size,
  strokes: Str,
  context: Context,
) -> Conflict {
  Conflict { kind, binding, winner, strokes: typed(strokes), context }
}

// Types a report's strokes one by one, and returns the outcome at the timeout. Each stroke but the
// last has to leave the matcher waiting.
pub fn type_and_flush(keymap: Keymap<Int>, strokes: Sequence, context: Context) -> Outcome<Int> {
  var matcher = Matcher()
  for i, stroke in list_of(strokes) {
    if i > 0 { expect matcher.next(keymap, context) == :wait }
    matcher.push(stroke)
  }

  matcher.flush(keymap, context)
}
