// Bindings and contexts as a user would know them, for conflicts and warnings.

import ./keymap { Keymap }
import ./names { Names }
import ./saving { bind_line, flag_list }
import ./trigger { Context }

// Returns the binding's `bind` line in quotes. It returns the position instead if a name is
// missing, or if the keymap no longer has that position.
pub fn binding_text<Command: Plain + Equal>(
  position: Size,
  keymap: Keymap<Command>,
  names: Names<Command>,
) -> Text {
  if keymap.bindings.get(position) is some(binding) and bind_line(binding, names) is some(line) {
    "\"{line}\""
  } else {
    "binding {position}"
  }
}

// Names the flags that are on, or gives the whole context in hex if one of them has no name.
pub fn context_text<Command: Plain + Equal>(context: Context, names: Names<Command>) -> Text {
  if context == 0 { return "with no flags on" }
  "in context {flag_list(context, 0, names) else "0x{context.hex(1)}"}"
}
