// Lists the bindings that get in each other's way, each with an input that shows it.

part losses, proofs/audit, proofs/losses

import ./focus { find_possible_input, is_possible, required_flags_are_possible }
import ./keymap { Keymap, is_at_least }
import ./names { Names }
import ./search { Input, find_input, is_longest, may_overlap }
import ./stroke { Sequence, max_strokes }
import ./trigger { Context, Trigger, example, specificity_follows_rank }
import ./wording { conflict_text, named_binding, named_context, plain_binding, plain_context }

pub type ConflictKind =
  // The binding can never run. Wherever it matches, another wins, though not always the same one.
  | hidden
  // Both match and they're equally specific, so the winner only wins by having been added later.
  | tie
  // The binding wins the first of the strokes, but has to wait, because the winner begins with
  // them.
  | prefix

// `binding` and `winner` are positions in the keymap's bindings. Typing these strokes in this
// context runs the winner, at the expense of the other. If they also begin a longer binding, it
// runs at the timeout.
pub data Conflict {
  kind: ConflictKind,
  binding: Size,
  winner: Size,
  strokes: Sequence,
  context: Context,
}

Conflict is Shown {
  fn text(self) -> Text { conflict_text(self, plain_binding, plain_context) }
}

// Words the conflict for an end user. Pass the keymap as it was audited, since a removal moves
// positions.
pub fn Conflict.describe<Command: Plain + Equal>(
  self,
  keymap: Keymap<Command>,
  names: Names<Command>,
) -> Text {
  conflict_text(
    self,
    position => named_binding(position, keymap, names),
    context => named_context(context, names),
  )
}

// One binding among them all, and its rivals, which are the triggers that may take an input away
// from it. It wins just the inputs that it matches and none of them does.
type Contest { triggers: [Trigger], binding: Size, rivals: List<Trigger> }
  claim are_rivals(@rivals, @triggers, @binding)

fn Contest.new(triggers: [Trigger], binding: Size) -> Contest {
  require binding < triggers.size
  claim result.triggers == triggers and result.binding == binding

  own = triggers[binding]
  var rivals = List<Trigger>()
  for i, other in triggers {
    invariant every j in 0..i {
      if is_rival(triggers, j, binding) { rivals.has(triggers[j]) }
    }

    if other.pattern.size != own.pattern.size or not may_overlap(own, other) { continue }
    if (other.specificity(), i) > (own.specificity(), binding) { rivals.push(other) }
  }

  proof rivals_decide_winning(rivals, triggers, binding)
  Contest { triggers, binding, rivals }
}

pub fn conflicts_in<Command: Plain>(keymap: Keymap<Command>, focus: Context) -> List<Conflict> {
  claim every conflict in result { conflict.is_real_in(keymap, focus) } by {
    real_in_keymap(keymap, conflict, focus)
  }

  claim is_complete(result, keymap, focus) by { complete_in_keymap(keymap, result, focus) }
  claim is_in_order(result)

  triggers = keymap.bindings.map(binding => binding.trigger)
  var conflicts = List<Conflict>()
  for binding, own in triggers {
    invariant every conflict in conflicts {
      conflict.binding < binding and is_real(triggers, conflict, focus)
    }

    invariant every done in 0..binding { lists_all_of(conflicts, triggers, done, focus) }

    // A binding that requires two focus flags matches nothing, so it has nothing to lose.
    if not is_possible(own.condition.on, focus) { continue }

    contest = Contest(triggers, binding)
    winning = find_possible_input([own], contest.rivals, focus)
    found: List<Conflict> = if winning is none {
      [hidden_conflict(keymap, binding, focus)]
    } else {
      contest.ambiguities(focus)
    }

    conflicts.append(found)
  }

  conflicts
}

// Any possible input that a hidden binding matches will do, since it loses them all.
fn hidden_conflict<Command: Plain>(
  keymap: Keymap<Command>,
  binding: Size,
  focus: Context,
) -> Conflict {
  require binding < keymap.bindings.size
  require is_possible(keymap.bindings[binding].trigger.condition.on, focus)
  claim result.kind == :hidden and result.binding == binding

  // Only the caller knows that the binding is hidden. That's a condition here, and not a `proved
  // require`, since every release of a program that audits would have to prove one of those again.
  claim if not runs(keymap.triggers(), binding, focus) { is_real(keymap.triggers(), result, focus) }

  own = keymap.bindings[binding].trigger
  proof something_matches(own)
  input = find_possible_input([own], [], focus) else never
  proof whole_input_matches(own, input)
  winner = keymap.find(input.strokes, input.context) else never
  proof winner_hides(keymap, binding, winner, input, focus)
  conflict_at(input, :hidden, binding, winner)
}

// Lists the ties that the binding loses and the longer bindings that it waits for.
fn Contest.ambiguities(self, focus: Context) -> List<Conflict> {
  claim every conflict in result { is_ambiguity_of(@triggers, @binding, conflict, focus) }
  claim lists_ambiguities(result, @triggers, @binding, @triggers.size, focus)
    and is_in_order(result)

  own = @triggers[@binding]
  var conflicts = List<Conflict>()
  for winner, other in @triggers {
    invariant every conflict in conflicts {
      conflict.winner < winner and is_ambiguity_of(@triggers, @binding, conflict, focus)
    }

    // No tie with an earlier winner has been missed, and no wait for one.
    invariant lists_ambiguities(conflicts, @triggers, @binding, winner, focus)

    proof conflicts_overlap(@triggers, @binding, winner, focus)
    if may_overlap(own, other)
        and is_possible(own.condition.on | other.condition.on, focus)
        and @ambiguity(winner, focus) is some(conflict) {
      conflicts.push(conflict)
    }
  }

  conflicts
}

fn Contest.ambiguity(self, winner: Size, focus: Context) -> Conflict? {
  require winner < @triggers.size
  claim if result is some(found) {
    found.winner == winner and is_ambiguity_of(@triggers, @binding, found, focus)
  }

  claim every conflict: Conflict {
    if conflict.winner == winner and is_ambiguity_of(@triggers, @binding, conflict, focus) {
      result is some(found) and found.kind == conflict.kind
    }
  } by {
    ambiguity_has_one_kind(@triggers, @binding, conflict, focus)
  }

  own = @triggers[@binding]
  other = @triggers[winner]
  if other.pattern.size > own.pattern.size {
    // Each of the two has to beat its own rivals, at its own length.
    winners_contest = Contest(@triggers, winner)
    proof prefix_is_separation(@triggers, @binding, @rivals, winner, winners_contest.rivals)
    input = try find_possible_input([own, other], winners_contest.rivals + @rivals, focus)
    conflict_at(input, :prefix, @binding, winner)
  } else if winner > @binding and other.specificity() == own.specificity() {
    winners_contest = Contest(@triggers, winner)
    proof tie_is_separation(@triggers, @binding, winner, winners_contest.rivals)
    input = try find_possible_input([own, other], winners_contest.rivals, focus)
    conflict_at(input, :tie, @binding, winner)
  } else {
    none
  }
}

fn conflict_at(input: Input, kind: ConflictKind, binding: Size, winner: Size) -> Conflict {
  Conflict { kind, binding, winner, strokes: input.strokes, context: input.context }
}

// Whether the conflict's strokes and context do to these bindings what its kind says. It tries only
// that one input, so for :hidden it says that the binding loses there, and not that it can never
// run.
pub fn Conflict.happens_in<Command: Plain>(self, keymap: Keymap<Command>) -> Bool {
  claim result == @is_shown_in(keymap) by { finding_shows(keymap, self) }

  if @binding == @winner or keymap.find(@strokes, @context) != @winner { return false }
  own = (keymap.bindings.get(@binding) else return false).trigger
  other = (keymap.bindings.get(@winner) else return false).trigger
  match @kind {
    :hidden => own.matches(@strokes, @context)
    :tie => own.matches(@strokes, @context) and own.specificity() == other.specificity()
    :prefix => keymap.find(@strokes.first(own.pattern.size), @context) == @binding
  }
}

// The winner wins these strokes in this context, and the binding suffers there as the kind says.
pub spec fn Conflict.is_shown_in<Command: Plain>(self, keymap: Keymap<Command>) -> Bool {
  opaque
  if @binding == @winner or @binding >= keymap.bindings.size { return false }
  if not keymap.wins(@winner, @strokes, @context) { return false }
  own = keymap.bindings[@binding].trigger
  match @kind {
    :hidden => own.matches(@strokes, @context)
    :tie =>
      own.matches(@strokes, @context) and own.rank() == keymap.bindings[@winner].trigger.rank()
    :prefix => own.pattern.size < @strokes.size()
      and keymap.wins(@binding, @strokes.first(own.pattern.size), @context)
  }
}

// Its input is possible and shows it, and it calls the binding hidden exactly if that wins no
// possible input at all.
pub spec fn Conflict.is_real_in<Command: Plain>(
  self,
  keymap: Keymap<Command>,
  focus: Context,
) -> Bool {
  is_possible(@context, focus)
    and @is_shown_in(keymap)
    and (@kind == :hidden) != keymap.can_run(@binding, focus)
}

// Each binding that can't run is listed as hidden, unless it requires two focus flags. For any
// other, each tie and each wait that some possible input shows is listed, though perhaps with
// another input.
pub spec fn is_complete<Command: Plain>(
  listed: [Conflict],
  keymap: Keymap<Command>,
  focus: Context,
) -> Bool {
  (every binding in 0..keymap.bindings.size {
    if is_possible(keymap.bindings[binding].trigger.condition.on, focus) {
      keymap.can_run(binding, focus) or lists_as_hidden(listed, binding)
    }
  })
    and every conflict: Conflict {
      if conflict.kind != :hidden and conflict.is_real_in(keymap, focus) { lists(listed, conflict) }
    }
}

spec fn lists_as_hidden(listed: [Conflict], binding: Int) -> Bool {
  any each in listed { each.kind == :hidden and each.binding == binding }
}

spec fn lists(listed: [Conflict], conflict: Conflict) -> Bool {
  any each in listed {
    each.kind == conflict.kind
      and each.binding == conflict.binding
      and each.winner == conflict.winner
  }
}

// The order is strict, so no pair of bindings is listed twice.
pub spec fn is_in_order(listed: [Conflict]) -> Bool {
  every j in 0..listed.size {
    every i in 0..j {
      (listed[i].binding, listed[i].winner) < (listed[j].binding, listed[j].winner)
    }
  }
}
