// Lists the bindings that get in each other's way, each with an input that shows it.

import ./keymap { Keymap }
import ./search { find_input, may_overlap }
import ./stroke { Sequence }
import ./trigger { Context, Trigger }

pub type ConflictKind =
  // The binding can never run. Wherever it matches, another wins, though not always the same one.
  | hidden

// `binding` and `winner` are positions in the keymap's bindings. Typing these strokes in this
// context runs the winner, at the expense of the other.
pub data Conflict {
  kind: ConflictKind,
  binding: Size,
  winner: Size,
  strokes: Sequence,
  context: Context,
}

pub fn conflicts_in<Command: Plain>(keymap: Keymap<Command>) -> List<Conflict> {
  triggers = keymap.bindings.map(binding => binding.trigger)
  var conflicts = List<Conflict>()
  for binding, trigger in triggers {
    if find_input([trigger], betters(triggers, binding)) is none {
      input = find_input([trigger], []) else panic("every trigger matches something")
      winner = keymap.find(input.strokes, input.context) else panic("the hidden binding matches")
      conflicts.push(Conflict {
        kind: :hidden,
        binding,
        winner,
        strokes: input.strokes,
        context: input.context,
      })
    }
  }

  conflicts
}

// Returns the triggers that may take an input away from the one at this position.
fn betters(triggers: [Trigger], position: Size) -> List<Trigger> {
  require position < triggers.size

  own = triggers[position]
  var found = List<Trigger>()
  for i, other in triggers {
    if other.pattern.size != own.pattern.size or not may_overlap(own, other) { continue }
    if (other.specificity(), i) > (own.specificity(), position) { found.push(other) }
  }

  found
}
