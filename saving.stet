// Writes bindings as the rules that would add them.

import ./keymap { Binding }
import ./names { Names }
import ./trigger { Context, Trigger }

// The first binding whose command, or a flag that it tests, has no name.
pub data SaveError { position: Size }

SaveError is Shown {
  fn text(self) -> Text { "binding {@position} has a command or a flag with no name" }
}

pub fn saved_text<Command: Plain + Equal>(
  bindings: [Binding<Command>],
  names: Names<Command>,
) -> Text fails SaveError {
  var text = "unbind *\n"
  for position, binding in bindings {
    line = bind_line(binding, names) else fail SaveError { position }
    text.add("{line}\n")
  }

  text
}

// Returns none if the command or a tested flag has no name.
pub fn bind_line<Command: Plain + Equal>(
  binding: Binding<Command>,
  names: Names<Command>,
) -> Text? {
  Trigger { pattern, condition } = binding.trigger
  line = "bind {try names.of_command(binding.command)} {pattern}"
  flags = try flag_list(condition.on, condition.off, names)
  if flags.is_empty() { line } else { "{line} when {flags}" }
}

// Lists flags from the lowest bit up, and returns none if one of them has no name.
pub fn flag_list<Command: Plain + Equal>(
  on: Context,
  off: Context,
  names: Names<Command>,
) -> Text? {
  var words = List<Text>()
  for bit in 0..64 {
    flag = u64(1) << bit
    if (on & flag) != 0 { words.push(try names.of_flag(flag)) }
    if (off & flag) != 0 { words.push("!{try names.of_flag(flag)}") }
  }

  words.join(" ")
}
