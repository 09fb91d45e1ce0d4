// Checks that 500 rules load over 500 defaults in under a second, however they share their keys.
import random { Rng }
import shortcuts { Keymap, Names }

const size = 500

// Most patterns are one of the first few keys with a modifier, and the rest are sequences or
// wildcards.
fn random_pattern(edit rng: Rng, key_count: Int) -> Text {
  modifiers = ["Ctrl", "Ctrl", "Ctrl+Shift", "Alt", "LCtrl+Shift?"]
  key = if rng.below(50) == 0 { "*" } else { "0x{(4 + rng.below(key_count)).hex(2)}" }
  stroke = "{modifiers[rng.below(modifiers.size)]}+{key}"
  if rng.below(4) == 0 { "Ctrl+K {stroke}" } else { stroke }
}

fn random_text(edit rng: Rng, key_count: Int, unbind_percent: Int) -> Text {
  var text = ""
  for _ in 0..size {
    verb = if rng.below(100) < unbind_percent { "unbind" } else { "bind" }
    text.add("{verb} command{rng.below(size)} {random_pattern(edit rng, key_count)}")
    var flags = List.filled_by(24, flag => flag)
    rng.shuffle(edit flags)
    for i, flag in flags[..rng.below(4)] {
      text.add("{if i == 0 { " when" } else { "" }} {if rng.below(4) == 0 { "!" } else { "" }}")
      text.add("flag{flag}")
    }

    text.add("\n")
  }

  text
}

fn main() -> u8 {
  var rng = random.new(1), names = Names<Int>(), slowest = 0s
  for command in 0..size { names.add_command("command{command}", command) }
  for flag in 0..24 { names.add_flag("flag{flag}", u64(1) << flag) }

  for key_count in [80, 26, 10] {
    var keymap = Keymap<Int>()
    _ = keymap.load(random_text(edit rng, key_count, unbind_percent: 0), names)
    text = random_text(edit rng, key_count, unbind_percent: 10)

    start = Clock.monotonic()
    warnings = keymap.load(text, names)
    took = Clock.monotonic() - start
    Console.print("{key_count} keys: {warnings.size} warnings in {took}")
    slowest = max(slowest, took)
  }

  if slowest < 1s { 0 } else { 1 }
}
