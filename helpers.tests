// Short ways to write the triggers, keymaps and conflicts that the tests need.

import ./audit { Conflict, ConflictKind }
import ./keymap { Keymap }
import ./model { PlainTrigger, typed }
import ./pattern { Pattern }
import ./trigger { Condition, Context, Trigger }

pub fn trigger_of(pattern: Str, on: Context = 0, off: Context = 0) -> Trigger {
  Trigger { pattern: Pattern.parse(pattern), condition: Condition { on, off } }
}

// For the tests in which only the flags matter, so the key is always A.
pub fn when(on: Context = 0, off: Context = 0) -> Trigger { trigger_of("A", on, off) }

pub fn triggers_of(plain: [PlainTrigger]) -> List<Trigger> { plain.map(one => one.trigger()) }

// Binds the triggers in order. A binding's command is its position, unless `command_at` is given.
pub fn keymap_of(triggers: [Trigger], command_at: fn(Int) -> Int = own_position) -> Keymap<Int> {
  var keymap = Keymap<Int>()
  for position, trigger in triggers { keymap.add(trigger, command_at(position)) }
  keymap
}

pub fn own_position(position: Int) -> Int { position }

pub fn conflict(
  kind: ConflictKind,
  binding: Size,
  winner: Size,
  strokes: Str,
  context: Context,
) -> Conflict {
  Conflict { kind, binding, winner, strokes: typed(strokes), context }
}
