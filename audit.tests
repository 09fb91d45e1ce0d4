import random
import ./helpers { conflict, keymap_of, trigger_of, triggers_of, type_and_flush, when }
import ./matcher { Matcher }
import ./model { PlainTrigger, all_contexts, has_one_focus_at_most, list_of, typed, winner }
import ./panels { covering_conditions, stray_condition }
import ./sample { editor, explorer, read_only, selection, suggest, terminal }
import ./stroke { Stroke }
import ./trigger { Condition }
import ./worlds { WideWorld, World }

test "a special case of a binding isn't a conflict" {
  expect keymap_of([]).audit().is_empty()
  keymap = keymap_of([
    trigger_of("Ctrl+C", selection),
    trigger_of("Ctrl+C"),
    trigger_of("RCtrl+C"),
    trigger_of("Ctrl+*"),
  ])

  expect keymap.audit().is_empty()
}

test "a binding is hidden by a later copy" {
  expect keymap_of([trigger_of("Ctrl+K S", selection), trigger_of("Ctrl+K S", selection)]).audit()
    == [conflict(:hidden, 0, 1, "LCtrl+K S", selection)]
}

test "a binding is hidden by several that cover it between them" {
  expect keymap_of([
    trigger_of("Tab", selection),
    trigger_of("Tab", read_only, off: selection),
    trigger_of("Tab", off: selection | read_only),
    trigger_of("Tab"),
  ]).audit() == [conflict(:hidden, 3, 2, "Tab", 0)]
  expect keymap_of([trigger_of("Shift?+Up"), trigger_of("Up"), trigger_of("Shift+Up")]).audit()
    == [conflict(:hidden, 0, 1, "Up", 0)]
}

// The search has to decide each flag in turn, and so goes 64 levels deep.
test "a binding is hidden by 65 that use every flag, and by no fewer" {
  var triggers: List<Trigger> = [when(), when(off: ~u64(0))]
  for flag in 0..64 {
    triggers.push(when(u64(1) << flag, off: (u64(1) << flag) - 1))
  }

  expect keymap_of(triggers).audit().map(found => "{found}")
    == ["binding 0 is hidden by binding 1: try A in context 0x0"]

  _ = triggers.remove(each(1, 2, 33, 65))
  expect keymap_of(triggers).audit().is_empty()
}

// Escape does one thing in a panel with a selection, another in a panel without, and a third when
// no panel has the focus. That leaves nothing for the plain Escape.
test "a binding that 32 panels hide between them is found in good time" {
  var triggers: List<Trigger> = [trigger_of("Escape")], any_focus: Context = 0
  for panel in 0..32 {
    has_selection = u64(1) << (2 * panel)
    has_focus = u64(2) << (2 * panel)
    triggers.push(trigger_of("Escape", has_focus | has_selection))
    triggers.push(trigger_of("Escape", has_focus, off: has_selection))
    any_focus |= has_focus
  }

  triggers.push(trigger_of("Escape", off: any_focus))
  expect keymap_of(triggers).audit().filter(found => found.kind == :hidden)
    == [conflict(:hidden, 0, 65, "Escape", 0)]
}

// Trying each mix of the panels' states would take far longer than a test may.
test "panels don't multiply the work, however they're laid out and numbered" {
  var rng = random.new(each(0..24))
  var conditions = covering_conditions(edit rng)
  for _ in 0..rng.below(6) { conditions.push(stray_condition(edit rng)) }

  // The plain binding can run just if a context is left for it.
  is_hidden = rng.below(4) > 0
  if not is_hidden {
    spared = conditions[rng.below(conditions.size)].on
    conditions.retain(condition => not condition.holds(spared))
  }

  rng.shuffle(edit conditions)
  triggers = ([Condition {}] + conditions).map(one => trigger_of("Escape", one.on, one.off))
  conflicts = keymap_of(triggers).audit()
  expect conflicts.filter(found => found.binding == 0).map(found => found.kind)
    == if is_hidden { [ConflictKind.hidden] } else { [] }
}

test "equally specific bindings tie where they overlap" {
  conflicts = keymap_of([trigger_of("F2", selection), trigger_of("F2", read_only)]).audit()
  expect conflicts == [conflict(:tie, 0, 1, "F2", selection | read_only)]
  expect "{conflicts[0]}" == "binding 0 loses a tie to binding 1: try F2 in context 0x12"
  expect keymap_of([trigger_of("G *"), trigger_of("* H")]).audit()
    == [conflict(:tie, 0, 1, "G H", 0)]
}

test "a tie isn't reported if a third binding settles it" {
  expect keymap_of([trigger_of("G *"), trigger_of("* H"), trigger_of("G H")]).audit().is_empty()
}

test "a binding that begins a longer one has to wait, if they share a context" {
  expect keymap_of([trigger_of("Ctrl+K", selection), trigger_of("RCtrl+K *")]).audit()
    == [conflict(:prefix, 0, 1, "RCtrl+K A", selection)]
  expect keymap_of([trigger_of("G", selection), trigger_of("G G", off: selection)])
    .audit()
    .is_empty()
}

test "a conflict's winner may itself have to wait for the timeout" {
  keymap = keymap_of(["A", "A", "A B"].map(pattern => trigger_of(pattern)))
  expect keymap.audit()[0] == conflict(:hidden, 0, 1, "A", 0)

  var matcher = Matcher()
  matcher.push(typed("A").at(0))
  expect matcher.next(keymap, 0) == :wait
  expect matcher.flush(keymap, 0) == :command(1, typed("A"))
}

fn plain_conflicts(
  triggers: [PlainTrigger],
  inputs: [List<Stroke>],
  contexts: [Context],
) -> Set<(ConflictKind, Int, Int?)> {
  var can_win = Set<Int>(), found = Set<(ConflictKind, Int, Int?)>()
  for strokes in inputs {
    for context in contexts {
      best = winner(triggers, strokes, context) else continue
      can_win.add(best)
      for i, trigger in triggers {
        is_equal = i != best and trigger.specificity() == triggers[best].specificity()
        if is_equal and trigger.allows(strokes, context) { found.add((:tie, i, best)) }
      }

      for size in 1..strokes.size {
        if winner(triggers, strokes[..size], context) is some(i) { found.add((:prefix, i, best)) }
      }
    }
  }

  found.retain(((_, binding, _)) => can_win.has(binding))
  for i, trigger in triggers {
    can_match = contexts.any(context => trigger.begins_with([], context))
    if can_match and not can_win.has(i) { found.add((:hidden, i, none)) }
  }

  found
}

fn small_world(seed: Int, has_modifier: Bool, is_long: Bool) -> World {
  World(seed, (if has_modifier { 1 } else { 2 }) * (if is_long { 2 } else { 1 }), has_modifier)
}

test "the audit lists just what trying every input finds" (seed: Int, has_modifier: Bool) {
  world = small_world(seed, has_modifier, each(false, true))
  expect_plain_conflicts(world.triggers, world.all_inputs(), all_contexts())
}

test "the audit misses and invents nothing among many bindings of up to four strokes" (seed: Int) {
  world = WideWorld(seed)
  expect_plain_conflicts(world.triggers, world.inputs, world.contexts)
  expect_typing_shows_conflicts(world.triggers)
}

test "the wide worlds have each kind of conflict, at each length" {
  var seen = Set<(ConflictKind, Int)>()
  for seed in 0..20 {
    for found in keymap_of(triggers_of(WideWorld(seed).triggers)).audit() {
      seen.add((found.kind, found.strokes.size()))
    }
  }

  // A wait takes at least two strokes.
  expect seen.size == 3 * 4 - 1
}

fn expect_plain_conflicts(
  triggers: [PlainTrigger],
  inputs: [List<Stroke>],
  contexts: [Context],
  focus: Context = 0,
) {
  keymap = keymap_of(triggers_of(triggers))
  listed: List<(ConflictKind, Int, Int?)> = keymap.audit(focus).map(found => {
    (
      found.kind,
      Int(found.binding),
      if found.kind == :hidden { none } else { some(Int(found.winner)) },
    )
  })

  possible = contexts.filter(context => has_one_focus_at_most(context, focus))
  expected = plain_conflicts(triggers, inputs, possible)
  expect Set.of(listed) == expected and listed.size == expected.size
}

test "typing a conflict's strokes shows the conflict" (seed: Int, has_modifier: Bool) {
  expect_typing_shows_conflicts(World(seed, each(1, 2, 4), has_modifier).triggers)
}

fn expect_typing_shows_conflicts(triggers: [PlainTrigger], focus: Context = 0) {
  keymap = keymap_of(triggers_of(triggers))
  for found in keymap.audit(focus) {
    expect has_one_focus_at_most(found.context, focus)
    own = triggers[found.binding]
    strokes = list_of(found.strokes)
    expect own.allows(strokes[..own.steps.size], found.context)

    expect type_and_flush(keymap, found.strokes, found.context)
      == :command(found.winner, found.strokes)

    expect (found.kind == :prefix) == (own.steps.size < strokes.size)
    if found.kind == :prefix {
      front = found.strokes.first(own.steps.size)
      expect type_and_flush(keymap, front, found.context) == :command(found.binding, front)
    }
  }
}

test "a conflict that doesn't happen isn't confirmed" {
  keymap = keymap_of(["A", "A", "B", "B C", "*"].map(pattern => trigger_of(pattern)))
  expect conflict(:hidden, 0, 1, "A", 0).happens_in(keymap)
  expect conflict(:prefix, 2, 3, "B C", 0).happens_in(keymap)
  expect not each(
    conflict(:hidden, 1, 0, "A", 0),
    conflict(:hidden, 1, 1, "A", 0),
    conflict(:hidden, 2, 1, "A", 0),
    conflict(:hidden, 9, 1, "A", 0),
    conflict(:tie, 4, 1, "A", 0),
    conflict(:prefix, 4, 3, "B C", 0),
  ).happens_in(keymap)
}

// The rest of these tests give the audit focus flags.

const focus_flags = editor | terminal | explorer

fn copy_in_each_panel() -> Keymap<Int> {
  keymap_of([
    trigger_of("Ctrl+C", editor),
    trigger_of("Ctrl+C", terminal),
    trigger_of("Ctrl+C", explorer),
  ])
}

test "panels that bind the same key don't tie" {
  expect copy_in_each_panel().audit(focus: each(focus_flags, ~u64(0))).is_empty()
}

test "a panel whose flag isn't given still ties with the others" {
  expect copy_in_each_panel().audit(focus: editor | terminal) == [
    conflict(:tie, 0, 2, "LCtrl+C", editor | explorer),
    conflict(:tie, 1, 2, "LCtrl+C", terminal | explorer),
  ]
}

test "with no focus flags or just one, every tie is listed" {
  keymap = copy_in_each_panel()
  expect each(keymap.audit(), keymap.audit(focus: 0), keymap.audit(focus: explorer)) == [
    conflict(:tie, 0, 1, "LCtrl+C", editor | terminal),
    conflict(:tie, 0, 2, "LCtrl+C", editor | explorer),
    conflict(:tie, 1, 2, "LCtrl+C", terminal | explorer),
  ]
}

test "a binding waits for a global sequence, but not for another panel's" {
  keymap = keymap_of([
    trigger_of("Ctrl+K", terminal),
    trigger_of("Ctrl+K Ctrl+C", editor),
    trigger_of("Ctrl+K Ctrl+S"),
  ])
  global = conflict(:prefix, 0, 2, "LCtrl+K LCtrl+S", terminal)
  expect keymap.audit() == [conflict(:prefix, 0, 1, "LCtrl+K LCtrl+C", editor | terminal), global]
  expect keymap.audit(focus: focus_flags) == [global]
}

test "a tie within one panel is listed" {
  keymap = keymap_of([
    trigger_of("Escape", editor | selection),
    trigger_of("Escape", editor | suggest),
    trigger_of("Escape", terminal | selection),
  ])

  expect keymap.audit().map(found => found.kind) == [:tie, :tie, :tie]
  expect keymap.audit(focus: focus_flags)
    == [conflict(:tie, 0, 1, "Escape", editor | selection | suggest)]
}

test "a binding that's hidden within one panel is listed" {
  keymap =
    keymap_of([trigger_of("F2", explorer), trigger_of("F2", explorer), trigger_of("F2", editor)])
  hidden = conflict(:hidden, 0, 1, "F2", explorer)
  expect keymap.audit() == [hidden, conflict(:tie, 1, 2, "F2", editor | explorer)]
  expect keymap.audit(focus: focus_flags) == [hidden]
}

test "a keystroke with two focus flags on still runs its command after an audit" {
  keymap = copy_in_each_panel()
  expect keymap.audit(focus: focus_flags).is_empty()

  var matcher = Matcher()
  matcher.push(typed("LCtrl+C").at(0))
  expect matcher.next(keymap, editor | terminal)
    == :command(keymap.bindings[1].command, typed("LCtrl+C"))
}

test "a tie or a wait that's first found with two panels is kept if one panel shows it too" {
  (kind, keys) = each((ConflictKind.tie, "F2"), (ConflictKind.prefix, "F2 A"))
  keymap = keymap_of([
    trigger_of("F2", editor),
    trigger_of(keys, selection),
    trigger_of(keys, off: terminal | suggest),
  ])
  expect keymap.audit()[0] == conflict(kind, 0, 1, keys, editor | selection | terminal)
  expect keymap.audit(focus: focus_flags)[0]
    == conflict(kind, 0, 1, keys, editor | selection | suggest)
}

test "a binding that only wins with two focus flags on is hidden" {
  keymap = keymap_of([trigger_of("F2", editor), trigger_of("F2", editor, off: terminal)])
  expect keymap.audit().is_empty()
  expect keymap.audit(focus: focus_flags) == [conflict(:hidden, 0, 1, "F2", editor)]
}

test "a binding that only wins when no panel has the focus isn't hidden" {
  keymap = keymap_of([
    trigger_of("F2"),
    trigger_of("F2", editor),
    trigger_of("F2", terminal),
    trigger_of("F2", explorer),
  ])
  expect keymap.audit(focus: focus_flags).is_empty()
}

test "a binding that requires two focus flags is in no conflict" {
  keymap = keymap_of([
    trigger_of("F2", editor | terminal),
    trigger_of("F2", editor | terminal),
    trigger_of("F2 A"),
  ])
  expect keymap.audit().map(found => found.kind) == [:hidden, :prefix]
  expect keymap.audit(focus: focus_flags).is_empty()
}

// Some of the flags that the world's bindings test, and any that they don't.
fn random_focus(world: WideWorld, seed: Int, others: Context) -> Context {
  var rng = random.new(seed)
  tested = world.contexts[world.contexts.size - 1]
  world.contexts[rng.below(world.contexts.size)] | (others & ~tested)
}

test "with focus flags, the audit lists just what trying every possible input finds" (
  seed: Int,
  others: Context,
) {
  world = WideWorld(seed)
  focus = random_focus(world, seed, others)
  expect_plain_conflicts(world.triggers, world.inputs, world.contexts, focus)
  expect_typing_shows_conflicts(world.triggers, focus)
}

test "a conflict in a possible context stays as it is, unless its binding is now hidden" (
  seed: Int,
) {
  world = WideWorld(seed)
  focus = random_focus(world, seed, 0)
  keymap = keymap_of(triggers_of(world.triggers))
  listed = keymap.audit(focus)
  for plain in keymap.audit().filter(found => has_one_focus_at_most(found.context, focus)) {
    is_hidden = listed.any(found => found.kind == :hidden and found.binding == plain.binding)
    expect listed.has(plain) == (is_hidden == (plain.kind == :hidden))
  }
}

test "one focus flag changes nothing" (seed: Int) {
  world = WideWorld(seed)
  keymap = keymap_of(triggers_of(world.triggers))
  plain = keymap.audit()
  for focus in world.contexts.filter(flags => flags.count_ones() <= 1) {
    expect keymap.audit(focus) == plain
  }
}
