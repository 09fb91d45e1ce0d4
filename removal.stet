// Takes bindings out of a keymap, for one command or for any.

part of keymap

// Chooses those of a command's bindings that have exactly this pattern and this condition. Either
// may be none, for any. The command can't be, since none is what an unknown name gives.
pub data Selector<Command: Plain> {
  command: Command,
  pattern: Pattern? = none,
  condition: Condition? = none,
}

pub fn Selector.selects<Command: Plain + Equal>(self, binding: Binding<Command>) -> Bool {
  @command == binding.command and binding.has_exactly(@pattern, @condition)
}

// A pattern or a condition that's none stands for any. Patterns that match the same strokes have
// the same masks, so `==` ignores how they were spelled.
internal fn Binding.has_exactly(self, pattern: Pattern?, condition: Condition?) -> Bool {
  (pattern is none or pattern == @trigger.pattern)
    and (condition is none or condition == @trigger.condition)
}

// Removes the selected bindings, and returns how many went. The rest keep their order, and their
// positions close up.
pub fn Keymap.remove<Command: Plain + Equal>(edit self, selector: Selector<Command>) -> Size {
  claim never panics
  claim identical(@bindings, (old @bindings).filter(binding => not selector.selects(binding)))
  claim result == (old @bindings).size - @bindings.size

  // No other command loses a binding.
  claim every binding in old @bindings {
    selector.command == binding.command or @bindings.has(binding)
  }

  @remove_where(binding => selector.selects(binding))
}

// Does what `remove` does, whatever a binding's command is. With no arguments, it removes them all.
pub fn Keymap.remove_any_command<Command: Plain + Equal>(
  edit self,
  pattern: Pattern? = none,
  condition: Condition? = none,
) -> Size {
  claim never panics
  claim identical(@bindings, (old @bindings).filter(binding => {
    (pattern is not none and pattern != binding.trigger.pattern)
      or (condition is not none and condition != binding.trigger.condition)
  }))

  claim result == (old @bindings).size - @bindings.size

  @remove_where(binding => binding.has_exactly(pattern, condition))
}

fn Keymap.remove_where(edit self, is_removed: pure fn(Binding<Command>) -> Bool) -> Size {
  claim identical(@bindings, (old @bindings).filter(binding => not is_removed(binding)))
  claim result == (old @bindings).size - @bindings.size

  kept = @bindings.filter(binding => not is_removed(binding))
  removed = @bindings.size - kept.size
  if removed > 0 { self = Keymap.of(kept) }
  removed
}
