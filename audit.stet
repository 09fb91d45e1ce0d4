// Lists the bindings that get in each other's way, each with an input that shows it.

import ./keymap { Keymap }
import ./search { Input, find_input, may_overlap }
import ./stroke { Sequence }
import ./trigger { Context, Trigger }

pub type ConflictKind =
  // The binding can never run. Wherever it matches, another wins, though not always the same one.
  | hidden
  // Both match and they're equally specific, so the winner only wins by having been added later.
  | tie
  // The binding wins the first of the strokes, but has to wait, because the winner begins with
  // them.
  | prefix

// `binding` and `winner` are positions in the keymap's bindings. Typing these strokes in this
// context runs the winner, at the expense of the other.
pub data Conflict {
  kind: ConflictKind,
  binding: Size,
  winner: Size,
  strokes: Sequence,
  context: Context,
}

Conflict is Shown {
  fn text(self) -> Text {
    problem = match @kind {
      :hidden => "is hidden by"
      :tie => "loses a tie to"
      :prefix => "has to wait for"
    }

    "binding {@binding} {problem} binding {@winner}: try {@strokes} in context 0x{@context.hex(1)}"
  }
}

pub fn conflicts_in<Command: Plain>(keymap: Keymap<Command>) -> List<Conflict> {
  claim every conflict in result { conflict.happens_in(keymap) }

  triggers = keymap.bindings.map(binding => binding.trigger)
  var conflicts = List<Conflict>()
  for binding, own in triggers {
    rivals = betters(triggers, binding)
    if find_input([own], rivals) is none {
      input = find_input([own], []) else panic("every trigger matches something")
      winner = keymap.find(input.strokes, input.context) else panic("the hidden binding matches")
      conflicts.push(confirmed(keymap, :hidden, binding, winner, input))
      continue
    }

    for winner, other in triggers {
      if not may_overlap(own, other) { continue }
      if other.pattern.size > own.pattern.size {
        var unwanted = betters(triggers, winner)
        unwanted.extend(rivals)
        input = find_input([own, other], unwanted) else continue
        conflicts.push(confirmed(keymap, :prefix, binding, winner, input))
      } else if winner > binding and other.specificity() == own.specificity() {
        input = find_input([own, other], betters(triggers, winner)) else continue
        conflicts.push(confirmed(keymap, :tie, binding, winner, input))
      }
    }
  }

  conflicts
}

// The search only proposes an input. It's tried on the real keymap before anyone is told of it.
fn confirmed<Command: Plain>(
  keymap: Keymap<Command>,
  kind: ConflictKind,
  binding: Size,
  winner: Size,
  input: Input,
) -> Conflict {
  conflict = Conflict { kind, binding, winner, strokes: input.strokes, context: input.context }
  if not conflict.happens_in(keymap) { panic("the search finds inputs that show their conflicts") }
  conflict
}

// Whether the conflict's strokes and context do to these bindings what its kind says.
pub fn Conflict.happens_in<Command: Plain>(self, keymap: Keymap<Command>) -> Bool {
  if @binding == @winner or keymap.find(@strokes, @context) != @winner { return false }
  own = (keymap.bindings.get(@binding) else return false).trigger
  other = (keymap.bindings.get(@winner) else return false).trigger
  match @kind {
    :hidden => own.matches(@strokes, @context)
    :tie => own.matches(@strokes, @context) and own.specificity() == other.specificity()
    :prefix => keymap.find(@strokes.first(own.pattern.size), @context) == @binding
  }
}

// Returns the triggers that may take an input away from the one at this position.
fn betters(triggers: [Trigger], position: Size) -> List<Trigger> {
  require position < triggers.size
  claim every other in result { other.pattern.size == triggers[position].pattern.size }

  own = triggers[position]
  var found = List<Trigger>()
  for i, other in triggers {
    if other.pattern.size != own.pattern.size or not may_overlap(own, other) { continue }
    if (other.specificity(), i) > (own.specificity(), position) { found.push(other) }
  }

  found
}
