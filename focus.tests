import random
import ./helpers { when }
import ./model { Flag, all_contexts, has_one_focus_at_most }

test "a context is possible unless two of the focus flags are on" {
  focus: Context = (1 << 63) | 0b101
  expect is_possible(each(0, 0b001, 0b1110, 1 << 63), focus)
  expect not is_possible(each(0b101, (1 << 63) | 1, ~u64(0)), focus)
  expect is_possible(~u64(0), each(0, 1, 1 << 63))
}

test "it looks further when the first answer has two focus flags on" {
  panel = u64(1) << each(2..64)
  unwanted = [when(off: 0b11)]
  expect find_input([when(panel)], unwanted)?.context == (panel | 0b01)
  expect find_possible_input([when(panel)], unwanted, panel | 0b01)?.context == (panel | 0b10)
  expect find_possible_input([when(panel)], unwanted, panel | 0b11) is none
}

test "it finds the answer in which no panel has the focus" {
  unwanted = [when(off: 0b101), when(0b01, off: 0b10), when(0b10, off: 0b01)]
  expect find_input([when()], unwanted)?.context == 0b011
  expect find_possible_input([when()], unwanted, 0b011)?.context == 0b100
}

const flags: [Flag; 6] = [0, 1, 2, 31, 62, 63]

test "it agrees with trying every possible context" (seed: Int) {
  var rng = random.new(seed)
  contexts = all_contexts(flags)
  triggers = List.filled_by(1 + rng.below(20), _ => {
    var mask: u64 = 0
    for _ in 0..3 { mask |= u64(1) << flags[rng.below(flags.size)] }
    value = contexts[rng.below(contexts.size)]
    when(mask & value, off: mask & ~value)
  })

  (wanted, unwanted) = (triggers[..1], triggers[1..])
  answers = contexts.filter(context => {
    wanted[0].condition.holds(context) and not unwanted.any(other => other.condition.holds(context))
  })

  for focus in contexts {
    possible = answers.filter(context => has_one_focus_at_most(context, focus))
    match find_possible_input(wanted, unwanted, focus) {
      some(input) => expect possible.has(input.context)
      none => expect possible.is_empty()
    }
  }
}
