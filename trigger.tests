import ./model { Pair, PlainTrigger, all_contexts, all_pairs }
import ./pattern { Step }
import ./stroke { Key }

test "a condition tests its own flags, and no others" (plain: PlainTrigger, noise: u64) {
  condition = plain.trigger().condition
  fitting = (noise | condition.on) & ~condition.off
  for flipped in all_contexts() + List.filled_by(64, flag => u64(1) << flag) + [noise] {
    expect condition.holds(fitting ^ flipped) == plain.begins_with([], fitting ^ flipped)
  }
}

test "specificity sorts as the plain counts do" (a: PlainTrigger, other: PlainTrigger) {
  // With the same flags, it's more often the modifiers that decide.
  b = PlainTrigger { ..other, flags: if each(false, true) { a.flags } else { other.flags } }
  is_less = a.trigger().specificity() < b.trigger().specificity()
  expect is_less == (a.specificity() < b.specificity())
}

test "all 64 flags don't outweigh one named key" {
  wildcard = Trigger { pattern: Pattern(Step { key: none }), condition: Condition { on: ~u64(0) } }
  named = Trigger { pattern: Pattern(Step { key: 4, ignored: 0xff }) }
  expect wildcard.specificity() < named.specificity()
}

// The rule is judged here by what each trigger allows, and not by how specificity is counted.
fn allows_less(a: Pair, b: Pair) -> Bool {
  states = [(false, false), (false, true), (true, false), (true, true)]
  a != b and states.all(((left, right)) => not a.allows(left, right) or b.allows(left, right))
}

test "narrowing any one part makes a trigger more specific" (plain: PlainTrigger, key: Key) {
  specificity = plain.trigger().specificity()
  for i, step in plain.steps {
    if step.key is none {
      var narrower = copy plain
      narrower.steps[i].key = key
      expect narrower.trigger().specificity() > specificity
    }

    for j, pair in step.pairs {
      for other in all_pairs().filter(other => allows_less(other, pair)) {
        var narrower = copy plain
        narrower.steps[i].pairs[j] = other
        expect narrower.trigger().specificity() > specificity
      }
    }
  }

  for flag in 0..64 {
    if plain.flags.has(flag) { continue }
    for is_on in [true, false] {
      var narrower = copy plain
      narrower.flags[flag] = is_on
      expect narrower.trigger().specificity() > specificity
    }
  }
}
