import ./matcher { Matcher }
import ./model { all_contexts, list_of, typed, winner }
import ./trigger { Condition }
import ./worlds { World }

const always = Condition {}
const selection: Context = 1
const read_only: Context = 2

fn audit_of(bindings: [(Str, Condition)]) -> List<Conflict> {
  var keymap = Keymap<Int>()
  for i, (pattern, condition) in bindings { keymap.bind(pattern, i, condition) }
  keymap.audit()
}

fn conflict(kind: ConflictKind, binding: Size, by: Size, keys: Str, context: Context) -> Conflict {
  Conflict { kind, binding, winner: by, strokes: typed(keys), context }
}

test "a special case of a binding isn't a conflict" {
  expect audit_of([]).is_empty()
  expect audit_of([
    ("Ctrl+C", Condition { on: selection }),
    ("Ctrl+C", always),
    ("RCtrl+C", always),
    ("Ctrl+*", always),
  ]).is_empty()
}

test "a binding is hidden by a later copy" {
  expect audit_of([
    ("Ctrl+K S", Condition { on: selection }),
    ("Ctrl+K S", Condition { on: selection }),
  ]) == [conflict(:hidden, 0, 1, "LCtrl+K S", selection)]
}

test "a binding is hidden by several that cover it between them" {
  expect audit_of([
    ("Tab", Condition { on: selection }),
    ("Tab", Condition { off: selection, on: read_only }),
    ("Tab", Condition { off: selection | read_only }),
    ("Tab", always),
  ]) == [conflict(:hidden, 3, 2, "Tab", 0)]
  expect audit_of([("Shift?+Up", always), ("Up", always), ("Shift+Up", always)])
    == [conflict(:hidden, 0, 1, "Up", 0)]
}

test "equally specific bindings tie where they overlap" {
  conflicts = audit_of([("F2", Condition { on: selection }), ("F2", Condition { on: read_only })])
  expect conflicts == [conflict(:tie, 0, 1, "F2", selection | read_only)]
  expect "{conflicts[0]}" == "binding 0 loses a tie to binding 1: try F2 in context 0x3"
  expect audit_of([("G *", always), ("* H", always)]) == [conflict(:tie, 0, 1, "G H", 0)]
}

test "a tie isn't reported if a third binding settles it" {
  expect audit_of([("G *", always), ("* H", always), ("G H", always)]).is_empty()
}

test "a binding that begins a longer one has to wait, if they share a context" {
  expect audit_of([("Ctrl+K", Condition { on: selection }), ("RCtrl+K *", always)])
    == [conflict(:prefix, 0, 1, "RCtrl+K A", selection)]
  expect audit_of([("G", Condition { on: selection }), ("G G", Condition { off: selection })])
    .is_empty()
}

fn plain_conflicts(world: World) -> Set<(ConflictKind, Int, Int?)> {
  triggers = world.triggers
  var can_win = Set<Int>(), found = Set<(ConflictKind, Int, Int?)>()
  for strokes in world.all_inputs() {
    for context in all_contexts() {
      best = winner(triggers, strokes, context) else continue
      can_win.add(best)
      for i, trigger in triggers {
        is_equal = i != best and trigger.specificity() == triggers[best].specificity()
        if is_equal and trigger.allows(strokes, context) { found.add((:tie, i, best)) }
      }

      for size in 1..strokes.size {
        if winner(triggers, strokes[..size], context) is some(i) { found.add((:prefix, i, best)) }
      }
    }
  }

  found.retain(((_, binding, _)) => can_win.has(binding))
  for i in 0..triggers.size {
    if not can_win.has(i) { found.add((:hidden, i, none)) }
  }

  found
}

fn small_world(seed: Int, has_modifier: Bool, is_long: Bool) -> World {
  World(seed, (if has_modifier { 1 } else { 2 }) * (if is_long { 2 } else { 1 }), has_modifier)
}

test "the audit lists just what trying every input finds" (seed: Int, has_modifier: Bool) {
  world = small_world(seed, has_modifier, each(false, true))
  listed: List<(ConflictKind, Int, Int?)> = world.keymap().audit().map(found => {
    (
      found.kind,
      Int(found.binding),
      if found.kind == :hidden { none } else { some(Int(found.winner)) },
    )
  })

  expected = plain_conflicts(world)
  expect Set.of(listed) == expected and listed.size == expected.size
}

test "typing a conflict's strokes shows the conflict" (seed: Int, has_modifier: Bool) {
  world = World(seed, each(1, 2, 4), has_modifier)
  keymap = world.keymap()
  for found in keymap.audit() {
    own = world.triggers[found.binding]
    strokes = list_of(found.strokes)
    expect own.allows(strokes[..own.steps.size], found.context)

    var matcher = Matcher()
    for i, stroke in strokes {
      if i > 0 { expect matcher.next(keymap, found.context) == :wait }
      if i == own.steps.size {
        var timed_out = copy matcher
        expect timed_out.flush(keymap, found.context) == :command(found.binding, matcher.held)
      }

      matcher.push(stroke)
    }

    expect (found.kind == :prefix) == (own.steps.size < strokes.size)
    expect matcher.flush(keymap, found.context) == :command(found.winner, found.strokes)
  }
}

test "a conflict that doesn't happen isn't confirmed" {
  var keymap = Keymap<Int>()
  for i, pattern in ["A", "A", "B", "B C", "*"] { keymap.bind(pattern, i) }
  expect conflict(:hidden, 0, 1, "A", 0).happens_in(keymap)
  expect conflict(:prefix, 2, 3, "B C", 0).happens_in(keymap)
  expect not each(
    conflict(:hidden, 1, 0, "A", 0),
    conflict(:hidden, 1, 1, "A", 0),
    conflict(:hidden, 2, 1, "A", 0),
    conflict(:hidden, 9, 1, "A", 0),
    conflict(:tie, 4, 1, "A", 0),
    conflict(:prefix, 4, 3, "B C", 0),
  ).happens_in(keymap)
}
