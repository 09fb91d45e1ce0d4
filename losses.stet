// Finds the older bindings that take inputs away from newer ones. The audit lists only some of
// these, since losing to a special case isn't a conflict.

part of audit

// `binding` and `winner` are positions in the keymap's bindings. The binding matches these strokes
// in this context, but they run the winner. If they also begin a longer binding, it runs at the
// timeout.
pub data Loss { binding: Size, winner: Size, strokes: Sequence, context: Context }

// Lists each pair in which a binding before `first_new` wins an input of one from there on, and has
// another command. They're in the order of their winners.
pub fn losses_in<Command: Plain + Equal>(keymap: Keymap<Command>, first_new: Size) -> List<Loss> {
  require first_new <= keymap.bindings.size
  claim every loss in result { loss.needs_warning(keymap, first_new) }
  claim every loss: Loss {
    if loss.needs_warning(keymap, first_new) { lists_pair(result, loss) }
  }

  triggers = keymap.bindings.map(binding => binding.trigger)
  var losses = List<Loss>()
  for winner in 0..first_new {
    invariant lists_losses_before(losses, keymap, first_new, winner, first_new)

    // Most old bindings overlap no new one, and then their rivals needn't be found.
    other = triggers[winner]
    proof losers_may_lose(keymap, first_new, winner)
    if not triggers[first_new..].any(own => may_lose(own, other)) { continue }

    contest = Contest(triggers, winner)
    for binding in first_new..triggers.size {
      invariant lists_losses_before(losses, keymap, first_new, winner, binding)

      proof loss_is_separation(keymap, first_new, binding, winner, contest.rivals)
      own = triggers[binding]
      is_other_command = keymap.bindings[binding].command != keymap.bindings[winner].command
      if is_other_command
          and may_lose(own, other)
          and find_input([own, other], contest.rivals) is some(input) {
        losses.push(Loss { binding, winner, strokes: input.strokes, context: input.context })
      }
    }
  }

  losses
}

// A quick test that's false only if the older trigger can't win any input of the newer one.
fn may_lose(newer: Trigger, older: Trigger) -> Bool {
  newer.pattern.size == older.pattern.size
    and may_overlap(newer, older)
    and older.specificity() > newer.specificity()
}

// The binding is new and matches these strokes in this context, but the winner wins them, and is
// old and has another command.
pub spec fn Loss.needs_warning<Command: Plain + Equal>(
  self,
  keymap: Keymap<Command>,
  first_new: Int,
) -> Bool {
  opaque

  claim if result { @winner < first_new <= @binding < keymap.bindings.size }

  @winner < first_new <= @binding < keymap.bindings.size
    and keymap.bindings[@binding].command != keymap.bindings[@winner].command
    and keymap.bindings[@binding].trigger.matches(@strokes, @context)
    and keymap.wins(@winner, @strokes, @context)
}

// The same two bindings are listed, though perhaps with another input.
pub spec fn lists_pair(listed: [Loss], loss: Loss) -> Bool {
  any each in listed { each.binding == loss.binding and each.winner == loss.winner }
}
