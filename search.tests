import random
import ./helpers { trigger_of, triggers_of, when }
import ./model { PlainTrigger, all_contexts, list_of, typed }
import ./pattern { Pattern, Step }
import ./stroke { Key, Stroke }
import ./trigger { Condition }
import ./worlds { World }

test "it finds the one state of a modifier that's left" {
  expect find_input([trigger_of("Ctrl+A")], [trigger_of("LCtrl+A"), trigger_of("RCtrl+A")])?.strokes
    == typed("LCtrl+RCtrl+A")
  expect find_input([trigger_of("Ctrl+A")], [trigger_of("LCtrl+RCtrl?+A"), trigger_of("RCtrl+A")])
    is none
}

test "it finds the one key that's left for a wildcard, and never a code that isn't a key" {
  all = List.filled_by(220, i => Trigger { pattern: Pattern(Step { key: Key(i + 4) }) })
  expect find_input([trigger_of("*")], all) is none

  spared = each(0, 1, 100, 219)
  others = all[..spared] + all[spared + 1..]
  expect find_input([trigger_of("*")], others)?.strokes.bits == u64(spared + 4)
}

// The 30 unrelated triggers have fewer bits, so they're tried first, in 2^30 possible ways.
test "unrelated triggers don't multiply the work" {
  unrelated = List.filled_by(30, i => when(u64(3) << (2 * i + 3)))
  cover = List.filled_by(8, i => when(u64(i), off: u64(7 - i)))
  expect find_input([trigger_of("A")], unrelated + cover) is none
  expect find_input([trigger_of("A")], unrelated + cover[1..]) is not none
}

test "it agrees with trying every context, when there are many conditions" (seed: Int) {
  var rng = random.new(seed)
  unwanted = List.filled_by(rng.below(60), _ => {
    var mask: u64 = 0
    for _ in 0..4 { mask |= u64(1) << rng.below(8) }
    value = u64(rng.below(256))
    when(mask & value, off: mask & ~value)
  })

  free = List
    .filled_by(256, i => u64(i))
    .filter(context => not unwanted.any(trigger => trigger.condition.holds(context)))
  match find_input([trigger_of("A")], unwanted) {
    some(input) => expect free.has(input.context)
    none => expect free.is_empty()
  }
}

fn fits(wanted: [PlainTrigger], unwanted: [PlainTrigger], strokes: [Stroke], context: u64) -> Bool {
  strokes.size == wanted.map(trigger => trigger.steps.size).max()
    and wanted.all(trigger => trigger.allows(strokes[..trigger.steps.size], context))
    and not unwanted.any(trigger => trigger.allows(strokes[..trigger.steps.size], context))
}

test "it agrees with trying every input" (seed: Int, has_two_wanted: Bool) {
  world = World(seed, 2, true)
  count = if has_two_wanted { 2 } else { 1 }
  if world.triggers.size < count { return }
  wanted = world.triggers[..count]
  unwanted = world.triggers[count..].filter(a => wanted.any(b => a.steps.size <= b.steps.size))

  match find_input(triggers_of(wanted), triggers_of(unwanted)) {
    some(input) => {
      expect fits(wanted, unwanted, list_of(input.strokes), input.context)
      expect may_overlap(wanted[0].trigger(), wanted[count - 1].trigger())
    }
    none => for strokes in world.all_inputs() {
      expect not all_contexts().any(context => fits(wanted, unwanted, strokes, context))
    }
  }
}

// With this many conditions there are few solutions, and finding one takes backtracking. That
// shows a slip in the causes of a dead end, which would call a working binding hidden.
test "it finds a context that was planted among many conditions" {
  var rng = random.new(1)
  for _ in 0..100 {
    planted = u64(rng.below(1 << 16))
    var unwanted = List<Trigger>()
    while unwanted.size < 70 {
      var mask: u64 = 0
      while mask.count_ones() < 3 { mask |= u64(1) << rng.below(16) }
      value = u64(rng.below(1 << 16))
      condition = Condition { on: mask & value, off: mask & ~value }
      if not condition.holds(planted) { unwanted.push(when(condition.on, condition.off)) }
    }

    input = find_input([trigger_of("A")], unwanted) else panic("{planted} was missed")
    expect not unwanted.any(trigger => trigger.condition.holds(input.context))
  }
}
