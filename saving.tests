import ./helpers { keymap_of, triggers_of }
import ./keymap { Keymap }
import ./model { PlainTrigger }
import ./sample { Command, defaults, sample_names }
import ./trigger { Condition }

test "a saved text unbinds everything, and then binds each shortcut in one spelling" {
  names = sample_names()
  var keymap = defaults(), restored = defaults()
  text = "unbind cut control+x\r\nbind cut alt+x when !terminal selection # mine\r\n"
  _ = keymap.load(text, names)
  expect keymap.save(names) == """
    unbind *
    bind save Ctrl+S
    bind cut Shift+Delete when selection
    bind clear Ctrl+K when terminal
    bind comment Ctrl+K Ctrl+C when editor
    bind cut Alt+X when selection !terminal

    """

  expect restored.load(keymap.save(names), names).is_empty()
  expect restored == keymap and restored.bindings.size == 5
}

test "an empty keymap is saved as the unbind alone" {
  expect Keymap<Command>().save(Names()) == "unbind *\n"
}

test "flags are saved from the lowest bit up, whether on or off, and whenever they were named" {
  var keymap = Keymap<Int>(), names = Names<Int>()
  keymap.bind("A", 0, Condition { on: 1 << 5, off: (1 << 63) | 1 })
  names.add_command("go", 0)
  for (name, bit) in [("a", 63), ("c", 0), ("b", 5)] { names.add_flag(name, u64(1) << bit) }
  expect keymap.save(names) == "unbind *\nbind go A when !c b !a\n"
}

test "saving fails until a tested flag has a name" {
  var keymap = defaults(), names = sample_names()
  keymap.bind("F3", :find, Condition { on: 1 << 9 })
  expect keymap.save(names) fails SaveError { position: 5 }
  expect names.add_flag("2fast", 1 << 9) fails :malformed("2fast")
  expect names.add_flag("editor", 1 << 9) fails :taken("editor")
  names.add_flag("search.open", 1 << 9)
  expect keymap.save(names).ends_with("\nbind find F3 when search.open\n")
}

test "saving fails at the first binding that lacks any name" {
  var keymap = Keymap<Int>(), names = Names<Int>()
  keymap.bind("A", 0)
  keymap.bind("B", 0, Condition { off: 1 })
  keymap.bind("C", 1)
  names.add_command("go", 0)
  expect keymap.save(names) fails SaveError { position: 1 }
  names.add_flag("busy", 1)
  expect keymap.save(names) fails SaveError { position: 2 }
  expect "{SaveError { position: 2 }}" == "binding 2 has a command or a flag with no name"
}

// These could be mistaken for a rule's own words, a key or a modifier.
const awkward_names: List<Text> = ["when", "bind", "unbind", "A", "Ctrl", "x-1._"]

fn awkward_command(position: Int) -> Int { position % awkward_names.size }

fn expect_round_trip(saved: Keymap<Int>, take other: Keymap<Int>) {
  var names = Names<Int>()
  for command, name in awkward_names { names.add_command(name, command) }
  for bit in 0..64 {
    names.add_flag(awkward_names.get(bit) else "f{bit}", u64(1) << bit)
  }

  was_empty = other.bindings.is_empty()
  warnings = other.load(saved.save(names), names)
  expect other == saved
  expect warnings.map(warning => warning.line) == if was_empty { [1] } else { [] }
}

test "what's saved loads back over any keymap" (
  saved: List<PlainTrigger>,
  other: List<PlainTrigger>,
) {
  var unnamed = keymap_of(triggers_of(other), awkward_command)
  if other.size % 2 == 1 { unnamed.bind("A", 99) }
  expect_round_trip(keymap_of(triggers_of(saved), awkward_command), unnamed)
}

test "no key's name is lost in a saved text, even twice over and with every flag" {
  var keymap = Keymap<Int>()
  for code in 0x04..0xe0 {
    keymap.bind("0x{code.hex(2)} Ctrl+0x{code.hex(2)}", 0, Condition { on: 5, off: ~u64(5) })
    keymap.add(keymap.bindings[keymap.bindings.size - 1].trigger, 0)
  }

  expect_round_trip(keymap, Keymap())
}
