// Why each kind of conflict is just what one search looks for. The work is done on a list of
// triggers, and the last few lemmas carry it over to the keymap.

part of audit

// The trigger at this position wins as many of the input's strokes as it has steps.
spec fn wins_front(triggers: [Trigger], position: Int, input: Input) -> Bool {
  opaque

  claim if result {
    0 <= position < triggers.size and input.begins_with(triggers[position])
  }

  0 <= position < triggers.size
    and input.begins_with(triggers[position])
    and every i, other in triggers {
      if other.pattern.size == triggers[position].pattern.size and input.begins_with(other) {
        is_at_least(triggers[position], position, other, i)
      }
    }
}

spec fn runs(triggers: [Trigger], position: Int, focus: Context) -> Bool {
  opaque
  any input: Input {
    is_possible(input.context, focus) and wins_front(triggers, position, input)
  }
}

spec fn Conflict.input(self) -> Input { Input { strokes: @strokes, context: @context } }

spec fn is_shown(triggers: [Trigger], conflict: Conflict) -> Bool {
  opaque
  input = conflict.input()
  own = triggers.get(conflict.binding) else return false
  other = triggers.get(conflict.winner) else return false
  conflict.binding != conflict.winner
    and wins_front(triggers, conflict.winner, input)
    and input.strokes.size() == other.pattern.size
    and match conflict.kind {
      :hidden => own.pattern.size == other.pattern.size and input.begins_with(own)
      :tie => own.specificity() == other.specificity() and input.begins_with(own)
      :prefix =>
        own.pattern.size < other.pattern.size and wins_front(triggers, conflict.binding, input)
    }
}

spec fn is_real(triggers: [Trigger], conflict: Conflict, focus: Context) -> Bool {
  is_possible(conflict.context, focus)
    and is_shown(triggers, conflict)
    and (conflict.kind == :hidden) != runs(triggers, conflict.binding, focus)
}

spec fn is_rival(triggers: [Trigger], i: Int, position: Int) -> Bool {
  own = triggers.get(position) else return false
  other = triggers.get(i) else return false
  other.pattern.size == own.pattern.size
    and may_overlap(own, other)
    and not is_at_least(own, position, other, i)
}

// The trigger at this position wins wherever it matches and none of the rivals does.
spec fn are_rivals(rivals: [Trigger], triggers: [Trigger], position: Int) -> Bool {
  0 <= position < triggers.size
    and (every rival in rivals { rival.pattern.size == triggers[position].pattern.size })
    and decide_winning(rivals, triggers, position)
}

spec fn decide_winning(rivals: [Trigger], triggers: [Trigger], position: Int) -> Bool {
  opaque
  0 <= position < triggers.size and every input: Input {
    wins_front(triggers, position, input) == input.separates([triggers[position]], rivals)
  }
}

proof fn rivals_decide_winning(rivals: [Trigger], triggers: [Trigger], position: Int) {
  require 0 <= position < triggers.size
  require every rival in rivals {
    any j in 0..triggers.size { rival == triggers[j] and is_rival(triggers, j, position) }
  }

  require every j in 0..triggers.size {
    if is_rival(triggers, j, position) { rivals.has(triggers[j]) }
  }

  claim are_rivals(rivals, triggers, position)

  prove every input: Input {
    wins_front(triggers, position, input) == input.separates([triggers[position]], rivals)
  }
}

proof fn prefix_is_separation(
  triggers: [Trigger],
  binding: Size,
  rivals: [Trigger],
  winner: Size,
  winners_rivals: [Trigger],
) {
  require are_rivals(rivals, triggers, binding), are_rivals(winners_rivals, triggers, winner)
  require triggers[binding].pattern.size < triggers[winner].pattern.size
  claim every input: Input {
    is_shown(triggers, conflict_at(input, :prefix, binding, winner))
      == (input.separates([triggers[binding], triggers[winner]], winners_rivals + rivals)
        and input.strokes.size() == triggers[winner].pattern.size)
  }
}

proof fn tie_is_separation(
  triggers: [Trigger],
  binding: Size,
  winner: Size,
  winners_rivals: [Trigger],
) {
  require are_rivals(winners_rivals, triggers, winner), binding < winner
  require triggers[binding].specificity() == triggers[winner].specificity()
  claim every input: Input {
    is_shown(triggers, conflict_at(input, :tie, binding, winner))
      == (input.separates([triggers[binding], triggers[winner]], winners_rivals)
        and input.strokes.size() == triggers[winner].pattern.size)
  }
}

spec fn is_ambiguity_of(
  triggers: [Trigger],
  binding: Int,
  conflict: Conflict,
  focus: Context,
) -> Bool {
  conflict.binding == binding
    and conflict.kind != :hidden
    and is_possible(conflict.context, focus)
    and is_shown(triggers, conflict)
}

// The binding's ties and waits are listed, for each winner before `end`.
spec fn lists_ambiguities(
  listed: [Conflict],
  triggers: [Trigger],
  binding: Int,
  end: Int,
  focus: Context,
) -> Bool {
  every conflict: Conflict {
    if conflict.winner < end and is_ambiguity_of(triggers, binding, conflict, focus) {
      lists(listed, conflict)
    }
  }
}

spec fn lists_all_of(
  listed: [Conflict],
  triggers: [Trigger],
  binding: Int,
  focus: Context,
) -> Bool {
  opaque
  own = triggers.get(binding) else return false
  if not is_possible(own.condition.on, focus) { return true }
  if runs(triggers, binding, focus) {
    lists_ambiguities(listed, triggers, binding, triggers.size, focus)
  } else {
    lists_as_hidden(listed, binding)
  }
}

proof fn ambiguity_has_one_kind(
  triggers: [Trigger],
  binding: Size,
  conflict: Conflict,
  focus: Context,
) {
  require is_ambiguity_of(triggers, binding, conflict, focus)
  claim conflict == conflict_at(conflict.input(), conflict.kind, binding, conflict.winner)
  claim triggers.get(binding) is some(own)
    and triggers.get(conflict.winner) is some(other)
    and may_overlap(own, other)
    and if conflict.kind == :prefix {
      own.pattern.size < other.pattern.size
    } else {
      conflict.winner > binding
        and own.specificity() == other.specificity()
        and own.pattern.size == other.pattern.size
    }
}

proof fn conflicts_overlap(triggers: [Trigger], binding: Size, winner: Size, focus: Context) {
  require binding < triggers.size, winner < triggers.size
  claim every conflict: Conflict {
    if conflict.winner == winner and is_ambiguity_of(triggers, binding, conflict, focus) {
      may_overlap(triggers[binding], triggers[winner])
        and is_possible(triggers[binding].condition.on | triggers[winner].condition.on, focus)
    }
  } by {
    required_flags_are_possible(triggers[binding], triggers[winner], conflict.input(), focus)
  }
}

proof fn whole_input_matches(trigger: Trigger, input: Input) {
  claim trigger.matches(input.strokes, input.context)
    == (input.begins_with(trigger) and trigger.pattern.size == input.strokes.size())

  all_are_first(input.strokes)
}

proof fn all_are_first(strokes: Sequence) {
  claim every count in 0..=max_strokes {
    if count >= strokes.size() { strokes.first(count) == strokes }
  }
}

proof fn something_matches(trigger: Trigger) {
  spec input = Input { strokes: example(trigger.pattern, false), context: trigger.condition.on }
  claim input.separates([trigger], [])

  whole_input_matches(trigger, input)
}

proof fn wins_in_keymap<Command: Plain>(keymap: Keymap<Command>, position: Size, input: Input) {
  require position < keymap.bindings.size

  spec size = keymap.bindings[position].trigger.pattern.size
  claim wins_front(keymap.triggers(), position, input)
    == keymap.wins(position, input.strokes.first(size), input.context)
}

proof fn wins_whole_input<Command: Plain>(keymap: Keymap<Command>, position: Size, input: Input) {
  require position < keymap.bindings.size
  claim keymap.wins(position, input.strokes, input.context)
    == (wins_front(keymap.triggers(), position, input)
      and input.strokes.size() == keymap.bindings[position].trigger.pattern.size)

  wins_in_keymap(keymap, position, input)
  all_are_first(input.strokes)
}

proof fn winner_hides<Command: Plain>(
  keymap: Keymap<Command>,
  binding: Size,
  winner: Size,
  input: Input,
  focus: Context,
) {
  require binding < keymap.bindings.size, is_possible(input.context, focus)
  require keymap.bindings[binding].trigger.matches(input.strokes, input.context),
    keymap.wins(winner, input.strokes, input.context)
  claim if not runs(keymap.triggers(), binding, focus) {
    is_shown(keymap.triggers(), conflict_at(input, :hidden, binding, winner))
  }

  wins_whole_input(keymap, winner, input)
  whole_input_matches(keymap.bindings[binding].trigger, input)
}

proof fn runs_in_keymap<Command: Plain>(keymap: Keymap<Command>, position: Size, focus: Context) {
  require position < keymap.bindings.size
  claim runs(keymap.triggers(), position, focus) == keymap.can_run(position, focus)

  prove every input: Input {
    if is_possible(input.context, focus) and wins_front(keymap.triggers(), position, input) {
      keymap.can_run(position, focus)
    }
  } by {
    wins_in_keymap(keymap, position, input)
  }

  prove every strokes: Sequence {
    every context: Context {
      if is_possible(context, focus) and keymap.wins(position, strokes, context) {
        runs(keymap.triggers(), position, focus)
      }
    }
  } by {
    wins_whole_input(keymap, position, Input { strokes, context })
  }
}

proof fn real_in_keymap<Command: Plain>(
  keymap: Keymap<Command>,
  conflict: Conflict,
  focus: Context,
) {
  claim is_real(keymap.triggers(), conflict, focus) == conflict.is_real_in(keymap, focus)

  if conflict.binding < keymap.bindings.size and conflict.winner < keymap.bindings.size {
    own = keymap.bindings[conflict.binding].trigger
    runs_in_keymap(keymap, conflict.binding, focus)
    wins_whole_input(keymap, conflict.winner, conflict.input())
    wins_in_keymap(keymap, conflict.binding, conflict.input())
    whole_input_matches(own, conflict.input())
    specificity_follows_rank(own, keymap.bindings[conflict.winner].trigger)
  }
}

proof fn only_the_winner_is_found<Command: Plain>(
  keymap: Keymap<Command>,
  position: Size,
  strokes: Sequence,
  context: Context,
) {
  claim (keymap.find(strokes, context) == position) == keymap.wins(position, strokes, context)
}

proof fn finding_shows<Command: Plain>(keymap: Keymap<Command>, conflict: Conflict) {
  claim (keymap.find(conflict.strokes, conflict.context) == conflict.winner)
    == keymap.wins(conflict.winner, conflict.strokes, conflict.context)
  claim if keymap.bindings.get(conflict.binding) is some(own)
      and keymap.bindings.get(conflict.winner) is some(other) {
    front = conflict.strokes.first(own.trigger.pattern.size)
    (keymap.find(front, conflict.context) == conflict.binding)
        == keymap.wins(conflict.binding, front, conflict.context)
      and (own.trigger.pattern.size < conflict.strokes.size() or front == conflict.strokes)
      and (own.trigger.specificity() == other.trigger.specificity())
        == (own.trigger.rank() == other.trigger.rank())
  }

  only_the_winner_is_found(keymap, conflict.winner, conflict.strokes, conflict.context)
  all_are_first(conflict.strokes)
}

proof fn complete_in_keymap<Command: Plain>(
  keymap: Keymap<Command>,
  listed: [Conflict],
  focus: Context,
) {
  require every binding in 0..keymap.bindings.size {
    lists_all_of(listed, keymap.triggers(), binding, focus)
  }

  claim is_complete(listed, keymap, focus)

  prove every conflict: Conflict {
    if conflict.kind != :hidden and conflict.is_real_in(keymap, focus) { lists(listed, conflict) }
  } by {
    real_in_keymap(keymap, conflict, focus)
    conflicts_overlap(keymap.triggers(), conflict.binding, conflict.winner, focus)
    prove lists_all_of(listed, keymap.triggers(), conflict.binding, focus)
  }
}
