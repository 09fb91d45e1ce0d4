import ./helpers { keymap_of, triggers_of }
import ./model { PlainStep, PlainTrigger, all_contexts, sequence_of, typed, winner }
import ./sample { read_only, selection }
import ./stroke { Key, Stroke }
import ./worlds { World }

test "a binding with a condition wins while that holds, even if it was added first" {
  var keymap = Keymap<Int>()
  keymap.bind("Ctrl+X", 0, Condition { on: selection, off: read_only })
  keymap.bind("Ctrl+X", 1)
  expect keymap.find(typed("RCtrl+X"), selection) == 0
  expect keymap.find(typed("RCtrl+X"), each(0, selection | read_only)) == 1
}

test "a side beats either side, which beats ignoring it, and any named key beats a wildcard" {
  var keymap = Keymap<Int>()
  for i, pattern in ["RAlt+E", "Alt+E", "Alt?+E", "RAlt+*"] { keymap.bind(pattern, i) }
  for i, strokes in ["RAlt+E", "LAlt+E", "E", "RAlt+F"] {
    expect keymap.find(typed(strokes), 0) == i
  }
}

test "a tie goes to the binding that was added last" {
  var keymap = Keymap<Int>()
  keymap.bind("F2", 0, Condition { on: selection })
  keymap.bind("F2", 1, Condition { on: read_only })
  expect keymap.find(typed("F2"), selection | read_only) == 1
}

test "find wants all of a binding's strokes, and no more" {
  var keymap = Keymap<Int>()
  keymap.bind("* *", 0)
  expect keymap.find(each(Sequence(), typed("A"), typed("A B C")), 0) is none
  expect keymap.find(typed("A B"), 0) == 0
}

test "bind adds the text's pattern, with its condition and its command" (plain: PlainTrigger) {
  trigger = plain.trigger()
  var keymap = Keymap<Int>()
  keymap.bind("{trigger.pattern}", 7, trigger.condition)
  expect keymap.bindings == [Binding { trigger, command: 7 }]
}

test "a pattern that's refused adds nothing" {
  var keymap = Keymap<Int>()
  expect keymap.bind("A Blue", 0) fails :unknown_key("Blue")
  expect keymap.bindings.is_empty() and keymap.find(typed("A"), 0) is none
}

test "the winner is the plain model's, for every input" (seed: Int, has_modifier: Bool) {
  world = World(seed, if has_modifier { 2 } else { 4 }, has_modifier)
  keymap = world.keymap()
  for strokes in world.all_inputs() {
    for context in all_contexts() {
      expect keymap.find(sequence_of(strokes), context) == winner(world.triggers, strokes, context)
    }
  }
}

test "a binding is in the row of every stroke that it matches" (step: PlainStep, other: Key) {
  var keymap = Keymap<Int>()
  keymap.add(Trigger { pattern: Pattern(step.step()) }, 0)
  for key in [step.key else other, other] {
    for modifiers in 0..256 {
      stroke = Stroke(key, u8(modifiers))
      expect (keymap.find(sequence_of([stroke]), 0) == 0) == step.allows(stroke)
    }
  }
}

fn keymap_to_remove_from() -> Keymap<Int> {
  var keymap = Keymap<Int>()
  keymap.bind("Ctrl+X", 7)
  keymap.bind("Ctrl+X", 8, Condition { on: selection })
  keymap.bind("Ctrl+X Ctrl?+C", 7, Condition { on: selection, off: read_only })
  keymap.bind("Ctrl+X", 7)
  keymap
}

test "a removal takes the bindings that have exactly the given parts, and counts them" {
  (selector, left) = each<(Selector<Int>, List<Int>)>(
    (Selector { command: 7 }, [1]),
    (Selector { command: 9 }, [0, 1, 2, 3]),
    (Selector { command: 7, pattern: Pattern.parse("Ctrl+X") }, [1, 2]),
    (Selector { command: 7, pattern: Pattern.parse("Ctrl+0x1b RCtrl?+LCtrl?+C") }, [0, 1, 3]),
    (Selector { command: 7, condition: Condition { on: selection } }, [0, 1, 2, 3]),
  )

  before = keymap_to_remove_from().bindings
  var keymap = keymap_to_remove_from()
  expect keymap.remove(selector) == before.size - left.size
  expect keymap.bindings == left.map(position => before[position])
}

test "a removal for any command goes by the pattern and the condition alone" {
  (pattern, condition, left) = each<(Pattern?, Condition?, List<Int>)>(
    (none, none, []),
    (Pattern.parse("control+x"), none, [2]),
    (Pattern.parse("LCtrl+X"), none, [0, 1, 2, 3]),
    (Pattern.parse("Ctrl+*"), none, [0, 1, 2, 3]),
    (none, Condition {}, [1, 2]),
    (none, Condition { on: selection }, [0, 2, 3]),
    (Pattern.parse("Ctrl+X"), Condition {}, [1, 2]),
  )

  before = keymap_to_remove_from().bindings
  var keymap = keymap_to_remove_from()
  expect keymap.remove_any_command(pattern, condition) == before.size - left.size
  expect keymap.bindings == left.map(position => before[position])
}

test "removing for any command leaves the other patterns" {
  var keymap = Keymap<Int>()
  keymap.bind("Ctrl+S", 0)
  keymap.bind("Ctrl+X", 1)
  expect keymap.remove_any_command(pattern: Pattern.parse("Ctrl+X")) == 1
  expect keymap.bindings.map(binding => "{binding.trigger.pattern}") == ["Ctrl+S"]
}

test "after a removal, the winner is the plain model's for the rest" (seed: Int) {
  world = World(seed, 2, true)
  var keymap = keymap_of(triggers_of(world.triggers), i => i % 3), rest = List<PlainTrigger>()
  for i, trigger in world.triggers {
    if i % 3 != 1 { rest.push(trigger) }
  }

  expect keymap.remove(Selector { command: 1 }) == world.triggers.size - rest.size
  for strokes in world.all_inputs() {
    for context in all_contexts() {
      expect keymap.find(sequence_of(strokes), context) == winner(rest, strokes, context)
    }
  }
}

test "a command that is itself none isn't taken for any command" {
  var keymap = Keymap<Int?>()
  keymap.bind("A", none)
  keymap.bind("B", 1)
  expect keymap.remove(Selector { command: none }) == 1
  expect keymap.bindings.map(binding => binding.command) == [1]
}
