// Conditions that are laid out like an application's, over all 64 flags in any order.

import random { Rng }
import ./trigger { Condition, Context }

// Each panel has a flag for its focus and a flag or two of its own, and may use one that's shared.
// Its conditions split its states between them, unless it holds panels itself. One more condition
// is for when no panel has the focus. So some condition holds in every context.
pub fn covering_conditions(edit rng: Rng) -> List<Condition> {
  var flags = List.filled_by(64, flag => u64(1) << flag)
  match rng.below(3) {
    0 => rng.shuffle(edit flags)
    1 => flags.reverse()
    else => {}
  }

  shared_count = rng.below(3)
  panels(edit rng, Condition {}, flags[shared_count..], flags[..shared_count])
}

// A condition on two flags, whichever panels they belong to.
pub fn stray_condition(edit rng: Rng) -> Condition {
  var condition = Condition {}
  while condition.mask().count_ones() < 2 {
    flag = (u64(1) << rng.below(64)) & ~condition.mask()
    if rng.below(2) == 0 { condition.on |= flag } else { condition.off |= flag }
  }

  condition
}

fn panels(edit rng: Rng, outer: Condition, flags: [Context], shared: [Context]) -> List<Condition> {
  var conditions = List<Condition>(), unfocused = outer, at = 0
  while at < flags.size {
    focused = Condition { ..outer, on: outer.on | flags[at] }
    unfocused.off |= flags[at]
    has_panels = rng.below(20) == 0
    own = flags[at + 1..].first_items(if has_panels { 8 } else { 1 + rng.below(4) / 3 })
    at += 1 + own.size
    if has_panels {
      conditions.append(panels(edit rng, focused, own, shared))
    } else {
      conditions.append(split(edit rng, focused, own + shared.filter(_ => rng.below(4) == 0)))
    }
  }

  conditions + [unfocused]
}

// Cuts a condition in two by the first flag, and may cut each half by the others.
fn split(edit rng: Rng, whole: Condition, flags: [Context]) -> List<Condition> {
  flag = flags.first() else return [whole]
  halves = [
    Condition { ..whole, on: whole.on | flag },
    Condition { ..whole, off: whole.off | flag },
  ]
  halves.flat_map(half => if rng.below(3) == 0 {
    [half]
  } else {
    split(edit rng, half, flags[1..])
  })
}
