// Why a draft's two lists are the bindings that the rules leave.

part of loading

proof fn old_ones_come_first<Command: Plain + Equal>(
  bindings: [Binding<Command>],
  rules: [Rule<Command>],
) {
  claim identical(
    after_rules(bindings, rules),
    survivors(bindings, rules) + additions(rules).map(addition => addition.binding),
  )

  if rules.last() is some(last) {
    front = rules[..rules.size - 1]
    old_ones_come_first(bindings, front)
    if last.action is not :bind(_) { lines_dont_matter(additions(front), last.action) }
  }
}

proof fn lines_dont_matter<Command: Plain + Equal>(
  added: [Addition<Command>],
  action: Action<Command>,
) {
  claim identical(
    added.map(addition => addition.binding).filter(binding => not action.removes(binding)),
    added
      .filter(addition => not action.removes(addition.binding))
      .map(addition => addition.binding),
  )

  if added.size > 0 { lines_dont_matter(added[..added.size - 1], action) }
}
