// Loads random texts, and compares what happens with a plain model that tries every input.

import random { Rng }
import ./audit { ConflictKind }
import ./helpers { keymap_of, triggers_of, type_and_flush }
import ./model { Flag, PlainTrigger, all_contexts, list_of, winner }
import ./names { Names }
import ./stroke { Stroke }
import ./worlds { WideWorld, World }

const command_count = 3

// `line` is none for a binding from before the load.
data PlainBinding { trigger: PlainTrigger, command: Int, line: Int? = none }

// An unbind takes its pattern or its flags, or both, from `like`.
data PlainUnbind { command: Int?, like: PlainTrigger, has_pattern: Bool, has_flags: Bool }

type PlainRule = bind(PlainTrigger, Int) | unbind(PlainUnbind)

// A line, and the positions of the binding and its winner if the warning is of a loss.
type PlainWarning = (Int, (Int, Int)?)

fn numbered_names() -> Names<Int> {
  var names = Names<Int>()
  for command in 0..command_count { names.add_command("c{command}", command) }
  for flag in 0..64 { names.add_flag("f{flag}", u64(1) << flag) }
  names
}

fn random_rules(edit rng: Rng, added: [PlainTrigger], all: [PlainTrigger]) -> List<PlainRule> {
  var rules = List<PlainRule>()
  for trigger in added {
    rules.push(:bind(trigger, rng.below(command_count)))
    if rng.below(4) > 0 { continue }

    like = all[rng.below(all.size)]
    rules.push(:unbind(PlainUnbind {
      command: if rng.below(3) == 0 { none } else { rng.below(command_count) },
      like,
      has_pattern: rng.below(8) > 0,
      has_flags: rng.below(2) == 0 and not like.flags.is_empty(),
    }))
  }

  rules
}

fn when_text(trigger: PlainTrigger) -> Text {
  if trigger.flags.is_empty() { return "" }
  "when " + trigger.flags.map((flag, is_on) => if is_on { "f{flag}" } else { "!f{flag}" }).join(" ")
}

fn PlainRule.line(self) -> Text {
  match self {
    :bind(trigger, command) => "bind c{command} {trigger.trigger().pattern} {when_text(trigger)}"
    :unbind(rule) => {
      command = if rule.command is some(number) { "c{number}" } else { "*" }
      pattern = if rule.has_pattern { "{rule.like.trigger().pattern}" } else { "" }
      "unbind {command} {pattern} {if rule.has_flags { when_text(rule.like) } else { "" }}"
    }
  }
}

fn PlainUnbind.removes(self, binding: PlainBinding) -> Bool {
  (@command is none or @command == binding.command)
    and (not @has_pattern or @like.steps == binding.trigger.steps)
    and (not @has_flags or @like.flags == binding.trigger.flags)
}

fn plain_load(
  edit bindings: List<PlainBinding>,
  rules: [PlainRule],
  inputs: [List<Stroke>],
  contexts: [u64],
) -> List<PlainWarning> {
  var warnings = Set<PlainWarning>()
  for index, rule in rules {
    match rule {
      :bind(trigger, command) => bindings.push(PlainBinding { trigger, command, line: index + 1 })
      :unbind(unbind) => {
        if not bindings.any(binding => unbind.removes(binding)) { warnings.add((index + 1, none)) }
        bindings.retain(binding => not unbind.removes(binding))
      }
    }
  }

  triggers = bindings.map(binding => binding.trigger)
  for strokes in inputs {
    for context in contexts {
      best = winner(triggers, strokes, context) else continue
      if bindings[best].line is not none { continue }
      for position, binding in bindings {
        line = binding.line else continue
        if binding.command != bindings[best].command and binding.trigger.allows(strokes, context) {
          warnings.add((line, (position, best)))
        }
      }
    }
  }

  warnings.keys().sorted_by(((line, pair)) => (line, (pair else (0, 0)).1))
}

// Some of the triggers are defaults, and the text binds the rest. Returns the warnings.
fn expect_plain_load(
  seed: Int,
  triggers: [PlainTrigger],
  inputs: [List<Stroke>],
  contexts: [u64],
) -> List<PlainWarning> {
  var rng = random.new(seed +% 1)
  split = rng.below(triggers.size + 1)
  var bindings =
    triggers[..split].map(trigger => PlainBinding { trigger, command: rng.below(command_count) })
  rules = random_rules(edit rng, triggers[split..], triggers)

  var keymap = keymap_of(triggers_of(triggers[..split]), i => bindings[i].command)
  warnings = keymap.load(rules.map(rule => rule.line()).join("\n"), numbered_names())
  expected = plain_load(edit bindings, rules, inputs, contexts)
  left = bindings.map(binding => binding.trigger)
  fresh = keymap_of(triggers_of(left), i => bindings[i].command)
  expect keymap == fresh and keymap.audit() == fresh.audit()

  var listed = List<PlainWarning>()
  for warning in warnings {
    :loses(loss) = warning.kind else {
      listed.push((warning.line, none))
      continue
    }

    listed.push((warning.line, (Int(loss.binding), Int(loss.winner))))
    strokes = list_of(loss.strokes)
    expect bindings[loss.binding].trigger.allows(strokes, loss.context)
    expect winner(left, strokes, loss.context) == loss.winner
    expect type_and_flush(keymap, loss.strokes, loss.context)
      == :command(bindings[loss.winner].command, loss.strokes)
  }

  expect listed == expected
  listed
}

test "a load gives the plain model's bindings and warnings" (seed: Int, has_modifier: Bool) {
  world = World(seed, each(1, 2), has_modifier)
  _ = expect_plain_load(seed, world.triggers, world.all_inputs(), all_contexts())
}

test "a load of many bindings of up to four strokes agrees with the plain model" (seed: Int) {
  world = WideWorld(seed)
  _ = expect_plain_load(seed, world.triggers, world.inputs, world.contexts)
}

test "the random texts get plenty of each kind of warning" {
  warnings = List.filled_by(30, seed => seed).flat_map(seed => {
    world = WideWorld(seed)
    expect_plain_load(seed, world.triggers, world.inputs, world.contexts)
  })

  expect warnings.count(((_, pair)) => pair is none) >= 10
  expect warnings.count(((_, pair)) => pair is not none) >= 10
}

// What the audit and a load report, less the inputs and the winners of hidden bindings, when each
// flag is moved to the bit that `bits` gives. The first half of the triggers are the defaults.
fn reports(
  triggers: [PlainTrigger],
  focus_flags: [Flag],
  bits: [Flag],
) -> (List<(ConflictKind, Int, Int)>, List<(Int, Int)>) {
  moved = triggers.map(trigger => PlainTrigger {
    ..trigger,
    flags: Map.of_pairs(trigger.flags.map((flag, is_on) => (bits[flag], is_on))),
  })

  var keymap = keymap_of(triggers_of(moved[..moved.size / 2]))
  text = moved[moved.size / 2..].map(trigger => PlainRule.bind(trigger, 0).line()).join("\n")
  losses = keymap.load(text, numbered_names()).map(warning => {
    :loses(loss) = warning.kind else panic("the text has no unbind")
    (Int(warning.line), Int(loss.winner))
  })

  conflicts = keymap.audit(focus_flags.sum(flag => u64(1) << bits[flag])).map(found => {
    (
      found.kind,
      Int(found.binding),
      Int(if found.kind == :hidden { found.binding } else { found.winner }),
    )
  })

  (conflicts, losses)
}

test "which bits the flags have doesn't change the conflicts or the warnings" (seed: Int) {
  var rng = random.new(seed +% 1)
  triggers = WideWorld(seed).triggers
  in_order = List.filled_by(64, flag => Flag(flag))
  focus_flags = in_order.filter(_ => rng.below(2) == 0)
  var shuffled = copy in_order
  rng.shuffle(edit shuffled)
  expect reports(triggers, focus_flags, shuffled) == reports(triggers, focus_flags, in_order)
}
