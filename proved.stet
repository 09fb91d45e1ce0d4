// Laws about several calls. This file is only here for its proofs, and users can't import it.

// This covers the whole package, since shortcuts.stet is imported.
must only panic explicitly

// If this file doesn't import shortcuts.stet, `stet prove` lists the steps of Keymap.add as not
// proved, though it does prove them.
import ./shortcuts {
  Binding, Conflict, Context, Keymap, Loss, Matcher, Names, Outcome, Pattern, Sequence, Stroke,
  Trigger, max_strokes,
}
import ./loading { after_rules }
import ./rules { Rule }
import ./trigger { special_case_ranks_higher }

// A stroke, or none for a timeout. The keymap and the context may be different at each one.
pub data Event { stroke: Stroke?, keymap: Keymap<Int>, context: Context }

// Drives a Matcher as an application does, and returns the strokes that came out of it. However
// long the session, `push` always has room, and no stroke is lost, doubled or reordered.
pub fn session(events: [Event]) -> (List<Stroke>, Matcher) {
  claim terminates
  claim result.0 + result.1.held.list() == pressed(events)

  var matcher = Matcher(), out = List<Stroke>()
  for done, event in events {
    invariant out + matcher.held.list() == pressed(events[..done])

    // So the push has room.
    invariant matcher.held.size() < max_strokes

    if event.stroke is some(stroke) { matcher.push(stroke) }
    drain(edit matcher, event, edit out)
  }

  (out, matcher)
}

fn drain(edit matcher: Matcher, event: Event, edit out: List<Stroke>) {
  claim out + matcher.held.list() == old out + (old matcher).held.list()
  claim matcher.held.size() < max_strokes

  loop {
    invariant out + matcher.held.list() == old out + (old matcher).held.list()
    decreases matcher.held.size()

    outcome = if event.stroke is none {
      matcher.flush(event.keymap, event.context)
    } else {
      matcher.next(event.keymap, event.context)
    }

    match outcome {
      :command(_, strokes) => out.append(List.filled_by(strokes.size(), i => strokes.at(i)))
      :miss(stroke) => out.push(stroke)
      :wait | :idle => return
    }
  }
}

spec fn pressed(events: [Event]) -> [Stroke] {
  last = events.last() else return []
  pressed(events[..events.size - 1]) + if last.stroke is some(stroke) { [stroke] } else { [] }
}

// Types a conflict's strokes one by one, and returns the first outcome that isn't a wait. That's
// the winner's command, for all of the strokes. It takes a timeout if they begin a longer binding.
pub fn outcome_of_typing(conflict: Conflict, keymap: Keymap<Int>) -> Outcome<Int> {
  proved require conflict.happens_in(keymap)
  claim never panics
  claim result == :command(keymap.bindings[conflict.winner].command, conflict.strokes)

  strokes = conflict.strokes
  var matcher = Matcher()
  for typed in 0..strokes.size() {
    invariant matcher.held == strokes.first(typed)

    matcher.push(strokes.at(typed))
    proof same_strokes(matcher.held, strokes.first(typed + 1))
    proof front_agrees(keymap.bindings[conflict.winner].trigger, strokes, typed + 1)
    outcome = matcher.next(keymap, conflict.context)
    if outcome is not :wait {
      prove typed + 1 == strokes.size()
      proof same_strokes(strokes.first(typed + 1), strokes)
      proof winner_is_best(outcome, keymap, conflict, matcher.held)
      return outcome
    }

    proof same_strokes(matcher.held, strokes.first(typed + 1))
  }

  prove matcher.held == strokes
  outcome = matcher.flush(keymap, conflict.context)
  proof winner_is_best(outcome, keymap, conflict, matcher.held)
  outcome
}

proof fn winner_is_best(
  outcome: Outcome<Int>,
  keymap: Keymap<Int>,
  conflict: Conflict,
  left: Sequence,
) {
  spec strokes = conflict.strokes

  require keymap.wins(conflict.winner, strokes, conflict.context)
  require outcome.is_best_for(keymap, strokes, conflict.context)
  require strokes.list() == outcome.strokes() + left.list()

  claim outcome == :command(keymap.bindings[conflict.winner].command, strokes)

  same_strokes(strokes.first(strokes.size()), strokes)
  if outcome is :command(_, consumed) { same_strokes(consumed, strokes) }
}

proof fn same_strokes(a: Sequence, b: Sequence) {
  require a.list() == b.list()
  claim a == b
}

proof fn front_agrees(trigger: Trigger, strokes: Sequence, count: shortcuts.StrokeCount) {
  require trigger.pattern.agrees_with(strokes)
  claim trigger.pattern.agrees_with(strokes.first(count))

  prove every i in 0..strokes.first(count).size() { strokes.first(count).at(i) == strokes.at(i) }
}

// Focus flags never silence trouble that the application can meet. If a binding has a conflict in
// a possible context, the audit lists that binding, whichever context the plain audit would give.
pub proof fn focus_buries_nothing(keymap: Keymap<Int>, conflict: Conflict, focus: Context) {
  require conflict.is_real_in(keymap, 0), (conflict.context & focus).count_ones() <= 1
  claim any listed in keymap.audit(focus) { listed.binding == conflict.binding }

  own = keymap.bindings[conflict.binding].trigger
  prove (own.condition.on & focus).count_ones() <= 1
}

// Adds a binding, and returns who then wins an input. The new binding takes it just if it matches
// and is at least as specific as the last winner. Otherwise the winner doesn't change.
pub fn winner_after_adding(
  edit keymap: Keymap<Int>,
  trigger: Trigger,
  strokes: Sequence,
  context: Context,
) -> Size? {
  spec bindings = (old keymap).bindings
  spec was = (old keymap).find(strokes, context)
  spec is_outranked =
    was is some(position) and bindings[position].trigger.specificity() > trigger.specificity()

  claim if trigger.matches(strokes, context) and not is_outranked {
    result == bindings.size
  } else {
    result == was
  }

  keymap.add(trigger, 0)
  keymap.find(strokes, context)
}

// `unbind` compares patterns with `==`. That misses no other spelling, since two patterns that
// match the same strokes are equal.
pub proof fn same_meaning_is_same_pattern(a: Pattern, b: Pattern) {
  require every strokes: Sequence { a.matches(strokes) == b.matches(strokes) }
  claim a == b

  if a != b {
    special_case_ranks_higher(Trigger { pattern: a }, Trigger { pattern: b })
    special_case_ranks_higher(Trigger { pattern: b }, Trigger { pattern: a })
  }
}

// A binding never takes an input from a special case of itself, whichever was added first.
pub proof fn special_case_is_never_beaten(
  keymap: Keymap<Int>,
  special: Size,
  general: Size,
  strokes: Sequence,
  context: Context,
) {
  require special < keymap.bindings.size, general < keymap.bindings.size
  require keymap.bindings[special].trigger.is_within(keymap.bindings[general].trigger)
  require not keymap.bindings[general].trigger.is_within(keymap.bindings[special].trigger)
  require keymap.bindings[special].trigger.matches(strokes, context)
  claim not keymap.wins(general, strokes, context)
  claim keymap.find(strokes, context) != general

  special_case_ranks_higher(keymap.bindings[special].trigger, keymap.bindings[general].trigger)
}

// Loads a text, and returns who wins an input there and in a new keymap with the same bindings.
pub fn winners_after_loading(
  edit keymap: Keymap<Int>,
  text: Str,
  names: Names<Int>,
  strokes: Sequence,
  context: Context,
) -> (Size?, Size?) {
  claim if succeeds {
    result.0 == keymap.find(strokes, context) and result.1 == result.0
  }

  _ = keymap.load(text, names)
  (keymap.find(strokes, context), Keymap.of(keymap.bindings).find(strokes, context))
}

// Typing the strokes of a warning's loss runs its winner, and so not the new binding's command.
pub fn outcome_of_loss(loss: Loss, keymap: Keymap<Int>, first_new: Size) -> Outcome<Int> {
  proved require loss.needs_warning(keymap, first_new)
  claim result == :command(keymap.bindings[loss.winner].command, loss.strokes)
  claim result != :command(keymap.bindings[loss.binding].command, loss.strokes)

  Loss { binding, winner, strokes, context } = loss
  outcome_of_typing(Conflict { kind: :hidden, binding, winner, strokes, context }, keymap)
}

// The rules of a saved text, which are `unbind *` and then a `bind` for each binding, turn any
// bindings into just the saved ones. That the text is written and read as those rules is only
// tested.
pub proof fn saved_rules_restore(saved: [Binding<Int>], rules: [Rule<Int>], other: [Binding<Int>]) {
  require rules.size == saved.size + 1, rules[0].action == :unbind_any_command(none, none)
  require every i, binding in saved { rules[i + 1].action == :bind(binding) }
  claim after_rules(other, rules) == saved

  if saved.size > 0 {
    saved_rules_restore(saved[..saved.size - 1], rules[..saved.size], other)
  }
}
