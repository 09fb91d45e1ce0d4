// Times the package on random keymaps that are shaped like an editor's.
import random { Rng }
import shortcuts { Condition, Key, Keymap, Matcher, Pattern, Step, Stroke, Trigger }

const stroke_count = 5_000_000
const letter_k: Key = 0x0e

fn random_key(edit rng: Rng) -> Key { Key(4 + rng.below(80)) }

fn random_step(edit rng: Rng) -> Step {
  sets = [shortcuts.ctrl, shortcuts.ctrl, shortcuts.ctrl | shortcuts.shift, shortcuts.alt]
  Step {
    key: if rng.below(100) == 0 { none } else { random_key(edit rng) },
    either: sets[rng.below(4)],
  }
}

// A quarter of the bindings are sequences that begin with Ctrl+K, and most have a condition.
fn random_keymap(edit rng: Rng, size: Int) -> Keymap<Int> {
  var keymap = Keymap<Int>()
  for command in 0..size {
    var pattern = Pattern(random_step(edit rng))
    if rng.below(4) == 0 {
      pattern = Pattern(Step { key: letter_k, either: shortcuts.ctrl })
      for _ in 0..=rng.below(3) { pattern = pattern.then(random_step(edit rng)) }
    }

    var flags: u64 = 0
    for _ in 0..rng.below(4) { flags |= u64(1) << rng.below(24) }
    on = flags & u64(rng.below(1 << 24))
    keymap.add(Trigger { pattern, condition: Condition { on, off: flags & ~on } }, command)
  }

  keymap
}

fn time_strokes(name: Str, keymap: Keymap<Int>, strokes: [Stroke]) {
  start = Clock.monotonic()
  var matcher = Matcher(), commands = 0
  for i, stroke in strokes {
    matcher.push(stroke)
    loop {
      match matcher.next(keymap, u64(i >> 4) *% 0x9e37_79b9) {
        :command(_, _) => commands += 1
        :miss(_) => {}
        :wait | :idle => break
      }
    }
  }

  each = F64((Clock.monotonic() - start).micros()) * 1000.0 / F64(strokes.size)
  Console.print("  {name}: {each.to_fixed(1)} ns a stroke, with {commands} commands")
}

fn main() {
  var rng = random.new(1)
  text = List.filled_by(stroke_count, _ => Stroke(Key(4 + rng.below(26))))
  single = List.filled_by(stroke_count, _ => Stroke(random_key(edit rng), shortcuts.left_ctrl))
  chords = List.filled_by(stroke_count, i => {
    if i % 2 == 0 { Stroke(letter_k, shortcuts.left_ctrl) } else { single[i] }
  })

  for size in [500, 5000] {
    start = Clock.monotonic()
    keymap = random_keymap(edit rng, size)
    Console.print("{size} bindings, added in {Clock.monotonic() - start}")
    time_strokes("plain text", keymap, text)
    time_strokes("shortcuts", keymap, single)
    time_strokes("sequences", keymap, chords)

    audit_start = Clock.monotonic()
    conflicts = keymap.audit()
    Console.print("  audit: {conflicts.size} conflicts in {Clock.monotonic() - audit_start}")
  }
}
