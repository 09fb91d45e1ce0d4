// Keeps a search to the contexts that an application can have, given its focus flags: a set of
// context flags of which at most one is ever on.

part proofs/focus

import ./search { Input, find_input, is_longest }
import ./trigger { Condition, Context, Trigger }

pub fn is_possible(context: Context, focus: Context) -> Bool {
  // No focus flag is on but the lowest of those that are.
  spec focused = context & focus
  claim result == ((focused & (focused -% 1)) == 0)

  (context & focus).count_ones() <= 1
}

// Does what `find_input` does, among the possible contexts. If that one's answer is possible, this
// one's is the same.
pub fn find_possible_input(wanted: [Trigger], unwanted: [Trigger], focus: Context) -> Input? {
  require not wanted.is_empty()
  require every other in unwanted {
    any trigger in wanted { other.pattern.size <= trigger.pattern.size }
  }

  claim if result is some(input) {
    is_possible(input.context, focus)
      and input.separates(wanted, unwanted)
      and is_longest(wanted, input.strokes.size())
  }

  claim if result is none {
    every input: Input {
      not (is_possible(input.context, focus) and input.separates(wanted, unwanted))
    }
  }

  claim if focus.count_ones() <= 1 { result == find_input(wanted, unwanted) }

  first = try find_input(wanted, unwanted)
  if is_possible(first.context, focus) { return first }

  // That was only one of the answers, so try each panel with the others' flags off. Its own flag is
  // left free, which covers the contexts in which no panel has the focus.
  for index in 0..64 {
    invariant every input: Input {
      if is_possible(input.context, focus) and input.separates(wanted, unwanted) {
        panel_of(input.context, focus) >= index
      }
    }

    flag = u64(1) << index
    if (focus & flag) == 0 { continue }
    alone = Trigger { pattern: wanted[0].pattern, condition: Condition { off: focus & ~flag } }
    proof alone_turns_flags_off(wanted, unwanted, alone)

    // So this search covers every context of this panel.
    proof other_panels_are_off(focus, index, alone.condition.off)
    if find_input(wanted + [alone], unwanted) is some(input) { return input }
  }

  none
}
