// Why a loss is just what one search looks for.

part of audit

spec fn Loss.input(self) -> Input { Input { strokes: @strokes, context: @context } }

// Each listed loss needs a warning, and none that does is missing, as far as this pair of bindings.
spec fn lists_losses_before<Command: Plain + Equal>(
  listed: [Loss],
  keymap: Keymap<Command>,
  first_new: Int,
  winner: Int,
  binding: Int,
) -> Bool {
  (every loss in listed { loss.needs_warning(keymap, first_new) }) and every loss: Loss {
    if (loss.winner, loss.binding) < (winner, binding) and loss.needs_warning(keymap, first_new) {
      lists_pair(listed, loss)
    }
  }
}

proof fn losers_may_lose<Command: Plain + Equal>(
  keymap: Keymap<Command>,
  first_new: Size,
  winner: Size,
) {
  claim every loss: Loss {
    if loss.winner == winner and loss.needs_warning(keymap, first_new) {
      may_lose(keymap.triggers()[loss.binding], keymap.triggers()[winner])
    }
  } by {
    warned_loss_may_lose(keymap, first_new, loss)
  }
}

proof fn warned_loss_may_lose<Command: Plain + Equal>(
  keymap: Keymap<Command>,
  first_new: Size,
  loss: Loss,
) {
  require loss.needs_warning(keymap, first_new)

  spec own = keymap.bindings[loss.binding]
  spec other = keymap.bindings[loss.winner]
  claim own.command != other.command and may_lose(own.trigger, other.trigger)

  whole_input_matches(other.trigger, loss.input())
}

proof fn loss_is_separation<Command: Plain + Equal>(
  keymap: Keymap<Command>,
  first_new: Size,
  binding: Size,
  winner: Size,
  rivals: [Trigger],
) {
  require winner < first_new <= binding < keymap.bindings.size
  require are_rivals(rivals, keymap.triggers(), winner)

  spec own = keymap.bindings[binding]
  spec other = keymap.bindings[winner]
  claim every loss: Loss {
    if loss.binding == binding and loss.winner == winner {
      loss.needs_warning(keymap, first_new)
        == (own.command != other.command
          and may_lose(own.trigger, other.trigger)
          and loss.strokes.size() == other.trigger.pattern.size
          and loss.input().separates([own.trigger, other.trigger], rivals))
    }
  } by {
    whole_input_matches(own.trigger, loss.input())
    wins_whole_input(keymap, winner, loss.input())
    if loss.needs_warning(keymap, first_new) { warned_loss_may_lose(keymap, first_new, loss) }
  }
}
