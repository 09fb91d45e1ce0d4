// Applies a text's rules to a keymap, and finds what the user should be warned of.

part proofs/loading

import ./audit { Loss, losses_in }
import ./keymap { Binding, Keymap }
import ./names { Names }
import ./rules { Action, Rule }
import ./wording { named_binding, named_context, plain_binding, plain_context, warning_text }

pub type WarningKind =
  // The line is an `unbind` that selected no binding.
  | removed_nothing
  // The line added a binding, but one from before the load takes some of its inputs for another
  // command.
  | loses(Loss)

pub data Warning { line: Size, kind: WarningKind }

Warning is Shown {
  fn text(self) -> Text { warning_text(self, plain_binding, plain_context) }
}

// Words the warning for an end user. Pass the keymap as the load left it, since a removal moves
// positions.
pub fn Warning.describe<Command: Plain + Equal>(
  self,
  keymap: Keymap<Command>,
  names: Names<Command>,
) -> Text {
  warning_text(
    self,
    position => named_binding(position, keymap, names),
    context => named_context(context, names),
  )
}

// The bindings that the rules so far have left. Those from before the load stay in front of the
// text's own, since a binding is only ever added at the end.
type Draft<Command: Plain> { kept: List<Binding<Command>>, added: List<Addition<Command>> }

data Addition<Command: Plain> { line: Size, binding: Binding<Command> }

pub fn apply_rules<Command: Plain + Equal>(
  edit keymap: Keymap<Command>,
  rules: [Rule<Command>],
) -> List<Warning> {
  claim identical(keymap.bindings, after_rules((old keymap).bindings, rules))
  claim are_the_warnings(result, (old keymap).bindings, rules, keymap)

  spec before = keymap.bindings
  var draft = Draft { kept: keymap.bindings, added: [] }, warnings = List<Warning>()
  for done, rule in rules {
    invariant identical(draft.kept, survivors(before, rules[..done]))
    invariant identical(draft.added, additions(rules[..done]))
    invariant every warning in warnings {
      warning.kind is :removed_nothing and any i in 0..done {
        rules[i].line == warning.line and removes_nothing(before, rules, i)
      }
    }

    invariant every i in 0..done {
      if removes_nothing(before, rules, i) {
        warnings.has(Warning { line: rules[i].line, kind: :removed_nothing })
      }
    }

    proof old_ones_come_first(before, rules[..done])
    if not draft.apply(rule) {
      warnings.push(Warning { line: rule.line, kind: :removed_nothing })
    }
  }

  proof old_ones_come_first(before, rules)
  keymap = Keymap.of(draft.kept + draft.added.map(addition => addition.binding))
  losses = losses_in(keymap, draft.kept.size)
  warnings.append(losses.map(loss => Warning {
    line: draft.added[loss.binding - draft.kept.size].line,
    kind: :loses(loss),
  }))

  // The sort is stable, so each line's losses stay in the order of their winners.
  warnings.sort_by(warning => warning.line)
  warnings
}

// Returns whether the rule changed anything.
fn Draft.apply<Command: Plain + Equal>(edit self, rule: Rule<Command>) -> Bool {
  before = (@kept.size, @added.size)
  match rule.action {
    :bind(binding) => @added.push(Addition { line: rule.line, binding })
    :unbind(_) | :unbind_any_command(_, _) => {
      @kept.retain(binding => not rule.action.removes(binding))
      @added.retain(addition => not rule.action.removes(addition.binding))
    }
  }

  (@kept.size, @added.size) != before
}

// What the rules mean: each is applied to the bindings that those before it have left.
pub spec fn after_rules<Command: Plain + Equal>(
  bindings: [Binding<Command>],
  rules: [Rule<Command>],
) -> [Binding<Command>] {
  last = rules.last() else return bindings
  before = after_rules(bindings, rules[..rules.size - 1])
  if last.action is :bind(binding) { return before + [binding] }
  before.filter(binding => not last.action.removes(binding))
}

// Each listed warning is true, and each true one is listed, though perhaps with another input.
pub spec fn are_the_warnings<Command: Plain + Equal>(
  listed: [Warning],
  before: [Binding<Command>],
  rules: [Rule<Command>],
  after: Keymap<Command>,
) -> Bool {
  (every warning in listed { warning.is_true(before, rules, after) }) and every warning: Warning {
    if warning.is_true(before, rules, after) {
      any each in listed { each.is_like(warning) }
    }
  }
}

spec fn Warning.is_true<Command: Plain + Equal>(
  self,
  before: [Binding<Command>],
  rules: [Rule<Command>],
  after: Keymap<Command>,
) -> Bool {
  match @kind {
    :removed_nothing => any i, rule in rules {
      rule.line == @line and removes_nothing(before, rules, i)
    }
    :loses(loss) => {
      first_new = survivors(before, rules).size
      loss.needs_warning(after, first_new)
        and additions(rules).get(loss.binding - first_new) is some(addition)
        and addition.line == @line
    }
  }
}

spec fn Warning.is_like(self, other: Warning) -> Bool {
  @line == other.line and match (@kind, other.kind) {
    (:removed_nothing, :removed_nothing) => true
    (:loses(a), :loses(b)) => a.binding == b.binding and a.winner == b.winner
    else => false
  }
}

// The rule at this index is an `unbind` that selects none of the bindings that are there by then.
spec fn removes_nothing<Command: Plain + Equal>(
  bindings: [Binding<Command>],
  rules: [Rule<Command>],
  index: Int,
) -> Bool {
  opaque
  rules.get(index) is some(rule)
    and rule.action is not :bind(_)
    and every binding in after_rules(bindings, rules[..index]) { not rule.action.removes(binding) }
}

// The bindings from before the load that no rule removes.
spec fn survivors<Command: Plain + Equal>(
  bindings: [Binding<Command>],
  rules: [Rule<Command>],
) -> [Binding<Command>] {
  last = rules.last() else return bindings
  before = survivors(bindings, rules[..rules.size - 1])
  if last.action is :bind(_) { return before }
  before.filter(binding => not last.action.removes(binding))
}

// The bindings that the rules add and leave in place, with their lines.
spec fn additions<Command: Plain + Equal>(rules: [Rule<Command>]) -> [Addition<Command>] {
  last = rules.last() else return []
  before = additions(rules[..rules.size - 1])
  if last.action is :bind(binding) { return before + [Addition { line: last.line, binding }] }
  before.filter(addition => not last.action.removes(addition.binding))
}
