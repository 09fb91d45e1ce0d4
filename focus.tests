import random
import ./audit { ConflictKind }
import ./helpers { conflict, keymap_of, trigger_of, when }
import ./keymap { Keymap }
import ./matcher { Matcher }
import ./model { Flag, all_contexts, has_one_focus_at_most, typed }
import ./sample { editor, explorer, selection, suggest, terminal }

test "a context is possible unless two of the focus flags are on" {
  focus: Context = (1 << 63) | 0b101
  expect is_possible(each(0, 0b001, 0b1110, 1 << 63), focus)
  expect not is_possible(each(0b101, (1 << 63) | 1, ~u64(0)), focus)
  expect is_possible(~u64(0), each(0, 1, 1 << 63))
}

test "it looks further when the first answer has two focus flags on" {
  panel = u64(1) << each(2..64)
  unwanted = [when(off: 0b11)]
  expect find_input([when(panel)], unwanted)?.context == (panel | 0b01)
  expect find_possible_input([when(panel)], unwanted, panel | 0b01)?.context == (panel | 0b10)
  expect find_possible_input([when(panel)], unwanted, panel | 0b11) is none
}

test "it finds the answer in which no panel has the focus" {
  unwanted = [when(off: 0b101), when(0b01, off: 0b10), when(0b10, off: 0b01)]
  expect find_input([when()], unwanted)?.context == 0b011
  expect find_possible_input([when()], unwanted, 0b011)?.context == 0b100
}

const flags: [Flag; 6] = [0, 1, 2, 31, 62, 63]

test "it agrees with trying every possible context" (seed: Int) {
  var rng = random.new(seed)
  contexts = all_contexts(flags)
  triggers = List.filled_by(1 + rng.below(20), _ => {
    var mask: u64 = 0
    for _ in 0..3 { mask |= u64(1) << flags[rng.below(flags.size)] }
    value = contexts[rng.below(contexts.size)]
    when(mask & value, off: mask & ~value)
  })

  (wanted, unwanted) = (triggers[..1], triggers[1..])
  answers = contexts.filter(context => {
    wanted[0].condition.holds(context) and not unwanted.any(other => other.condition.holds(context))
  })

  for focus in contexts {
    possible = answers.filter(context => has_one_focus_at_most(context, focus))
    match find_possible_input(wanted, unwanted, focus) {
      some(input) => expect possible.has(input.context)
      none => expect possible.is_empty()
    }
  }
}

const panels = editor | terminal | explorer

fn copy_in_each_panel() -> Keymap<Int> {
  keymap_of([
    trigger_of("Ctrl+C", editor),
    trigger_of("Ctrl+C", terminal),
    trigger_of("Ctrl+C", explorer),
  ])
}

test "panels that bind the same key don't tie" {
  expect copy_in_each_panel().audit(focus: each(panels, ~u64(0))).is_empty()
}

test "a panel whose flag isn't given still ties with the others" {
  expect copy_in_each_panel().audit(focus: editor | terminal) == [
    conflict(:tie, 0, 2, "LCtrl+C", editor | explorer),
    conflict(:tie, 1, 2, "LCtrl+C", terminal | explorer),
  ]
}

test "with no focus flags or just one, every tie is listed" {
  keymap = copy_in_each_panel()
  expect each(keymap.audit(), keymap.audit(focus: 0), keymap.audit(focus: explorer)) == [
    conflict(:tie, 0, 1, "LCtrl+C", editor | terminal),
    conflict(:tie, 0, 2, "LCtrl+C", editor | explorer),
    conflict(:tie, 1, 2, "LCtrl+C", terminal | explorer),
  ]
}

test "a binding waits for a global sequence, but not for another panel's" {
  keymap = keymap_of([
    trigger_of("Ctrl+K", terminal),
    trigger_of("Ctrl+K Ctrl+C", editor),
    trigger_of("Ctrl+K Ctrl+S"),
  ])
  global = conflict(:prefix, 0, 2, "LCtrl+K LCtrl+S", terminal)
  expect keymap.audit() == [conflict(:prefix, 0, 1, "LCtrl+K LCtrl+C", editor | terminal), global]
  expect keymap.audit(focus: panels) == [global]
}

test "a tie within one panel is listed" {
  keymap = keymap_of([
    trigger_of("Escape", editor | selection),
    trigger_of("Escape", editor | suggest),
    trigger_of("Escape", terminal | selection),
  ])

  expect keymap.audit().map(found => found.kind) == [:tie, :tie, :tie]
  expect keymap.audit(focus: panels)
    == [conflict(:tie, 0, 1, "Escape", editor | selection | suggest)]
}

test "a binding that's hidden within one panel is listed" {
  keymap =
    keymap_of([trigger_of("F2", explorer), trigger_of("F2", explorer), trigger_of("F2", editor)])
  hidden = conflict(:hidden, 0, 1, "F2", explorer)
  expect keymap.audit() == [hidden, conflict(:tie, 1, 2, "F2", editor | explorer)]
  expect keymap.audit(focus: panels) == [hidden]
}

test "a keystroke with two focus flags on still runs its command after an audit" {
  keymap = copy_in_each_panel()
  expect keymap.audit(focus: panels).is_empty()

  var matcher = Matcher()
  matcher.push(typed("LCtrl+C").at(0))
  expect matcher.next(keymap, editor | terminal)
    == :command(keymap.bindings[1].command, typed("LCtrl+C"))
}

test "a tie or a wait that's first found with two panels is kept if one panel shows it too" {
  (kind, keys) = each((ConflictKind.tie, "F2"), (ConflictKind.prefix, "F2 A"))
  keymap = keymap_of([
    trigger_of("F2", editor),
    trigger_of(keys, selection),
    trigger_of(keys, off: terminal | suggest),
  ])
  expect keymap.audit()[0] == conflict(kind, 0, 1, keys, editor | selection | terminal)
  expect keymap.audit(focus: panels)[0] == conflict(kind, 0, 1, keys, editor | selection | suggest)
}

test "a binding that only wins with two focus flags on is hidden" {
  keymap = keymap_of([trigger_of("F2", editor), trigger_of("F2", editor, off: terminal)])
  expect keymap.audit().is_empty()
  expect keymap.audit(focus: panels) == [conflict(:hidden, 0, 1, "F2", editor)]
}

test "a binding that only wins when no panel has the focus isn't hidden" {
  keymap = keymap_of([
    trigger_of("F2"),
    trigger_of("F2", editor),
    trigger_of("F2", terminal),
    trigger_of("F2", explorer),
  ])
  expect keymap.audit(focus: panels).is_empty()
}

test "a binding that requires two focus flags is in no conflict" {
  keymap = keymap_of([
    trigger_of("F2", editor | terminal),
    trigger_of("F2", editor | terminal),
    trigger_of("F2 A"),
  ])
  expect keymap.audit().map(found => found.kind) == [:hidden, :prefix]
  expect keymap.audit(focus: panels).is_empty()
}
