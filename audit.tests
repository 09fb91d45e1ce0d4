import ./model { all_contexts, list_of, typed, winner }
import ./trigger { Condition }
import ./worlds { World }

const always = Condition {}
const selection: Context = 1
const read_only: Context = 2

fn audit_of(bindings: [(Str, Condition)]) -> List<Conflict> {
  var keymap = Keymap<Int>()
  for i, (pattern, condition) in bindings { keymap.bind(pattern, i, condition) }
  keymap.audit()
}

fn conflict(kind: ConflictKind, binding: Size, by: Size, keys: Str, context: Context) -> Conflict {
  Conflict { kind, binding, winner: by, strokes: typed(keys), context }
}

test "a special case of a binding isn't a conflict" {
  expect audit_of([]).is_empty()
  expect audit_of([
    ("Ctrl+C", Condition { on: selection }),
    ("Ctrl+C", always),
    ("RCtrl+C", always),
    ("Ctrl+*", always),
  ]).is_empty()
}

test "a binding is hidden by a later copy" {
  expect audit_of([
    ("Ctrl+K S", Condition { on: selection }),
    ("Ctrl+K S", Condition { on: selection }),
  ]) == [conflict(:hidden, 0, 1, "LCtrl+K S", selection)]
}

test "a binding is hidden by several that cover it between them" {
  expect audit_of([
    ("Tab", Condition { on: selection }),
    ("Tab", Condition { off: selection, on: read_only }),
    ("Tab", Condition { off: selection | read_only }),
    ("Tab", always),
  ]) == [conflict(:hidden, 3, 2, "Tab", 0)]
  expect audit_of([("Shift?+Up", always), ("Up", always), ("Shift+Up", always)])
    == [conflict(:hidden, 0, 1, "Up", 0)]
}

test "the audit agrees with trying every input" (seed: Int, has_modifier: Bool) {
  world = World(seed, if has_modifier { each(1, 2) } else { each(2, 4) }, has_modifier)
  triggers = world.triggers

  var can_win = Set<Int>()
  for strokes in world.all_inputs() {
    for context in all_contexts() {
      if winner(triggers, strokes, context) is some(best) { can_win.add(best) }
    }
  }

  conflicts = world.keymap().audit()
  hidden = List.filled_by(triggers.size, i => i).filter(i => not can_win.has(i))
  expect conflicts.map(found => found.binding) == hidden

  for found in conflicts {
    strokes = list_of(found.strokes)
    expect winner(triggers, strokes, found.context) == found.winner
    expect triggers[found.binding].allows(strokes, found.context)
  }
}
