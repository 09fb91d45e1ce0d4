// Checks that 500 bindings over 32 panels are audited in under a second, even if they share a few
// keys.
import random { Rng }
import shortcuts { Condition, Context, Keymap }

// The low 32 flags are the panels' focus, and the rest are other facts.
const focus: Context = 0xffff_ffff

fn random_pattern(edit rng: Rng, key_count: Int) -> Text {
  key = if rng.below(50) == 0 { "*" } else { "0x{(4 + rng.below(key_count)).hex(2)}" }
  if rng.below(4) == 0 { "Ctrl+A Ctrl+{key}" } else { "Ctrl+{key}" }
}

// Most bindings are for one panel, and the rest are for any, or for all but one.
fn random_condition(edit rng: Rng) -> Condition {
  var facts: Context = 0
  for _ in 0..rng.below(3) { facts |= u64(1) << (32 + rng.below(32)) }
  on = facts & (u64(rng.below(1 << 32)) << 32)
  off = facts & ~on
  panel = u64(1) << rng.below(32)
  match rng.below(10) {
    0 => Condition { on, off }
    1 => Condition { on, off: off | panel }
    else => Condition { on: on | panel, off }
  }
}

fn main() -> u8 {
  var rng = random.new(1), slowest = 0s
  for key_count in [80, 16, 3] {
    var keymap = Keymap<Int>()
    for command in 0..500 {
      pattern = random_pattern(edit rng, key_count)
      keymap.bind(pattern, command, random_condition(edit rng))
    }

    start = Clock.monotonic()
    conflicts = keymap.audit(focus)
    took = Clock.monotonic() - start
    Console.print("{key_count} keys: {conflicts.size} conflicts in {took}")
    slowest = max(slowest, took)
  }

  if slowest < 1s { 0 } else { 1 }
}
