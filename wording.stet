// The sentences for conflicts and warnings. Each takes the functions that word a binding and a
// context, which are the plain ones when it's printed, and the named ones when it's described.

import ./audit { Conflict }
import ./keymap { Keymap }
import ./loading { Warning }
import ./names { Names }
import ./saving { bind_line, flag_list }
import ./trigger { Context }

pub fn conflict_text(
  conflict: Conflict,
  binding_text: fn(Size) -> Text,
  context_text: fn(Context) -> Text,
) -> Text {
  problem = match conflict.kind {
    :hidden => "is hidden by"
    :tie => "loses a tie to"
    :prefix => "has to wait for"
  }

  "{binding_text(conflict.binding)} {problem} {binding_text(conflict.winner)}: "
    + "try {conflict.strokes} {context_text(conflict.context)}"
}

pub fn warning_text(
  warning: Warning,
  binding_text: fn(Size) -> Text,
  context_text: fn(Context) -> Text,
) -> Text {
  match warning.kind {
    :removed_nothing => "line {warning.line}: this unbind removed nothing"
    :loses(loss) =>
      "line {warning.line}: {binding_text(loss.binding)} loses to {binding_text(loss.winner)}: "
        + "try {loss.strokes} {context_text(loss.context)}"
  }
}

pub fn plain_binding(position: Size) -> Text { "binding {position}" }

pub fn plain_context(context: Context) -> Text { "in context 0x{context.hex(1)}" }

// Returns the binding's `bind` line in quotes. It's plain instead if a name is missing, or if the
// keymap no longer has that position.
pub fn named_binding<Command: Plain + Equal>(
  position: Size,
  keymap: Keymap<Command>,
  names: Names<Command>,
) -> Text {
  if keymap.bindings.get(position) is some(binding) and bind_line(binding, names) is some(line) {
    "\"{line}\""
  } else {
    plain_binding(position)
  }
}

// Names the flags that are on. The whole context is plain instead if one of them has no name.
pub fn named_context<Command: Plain + Equal>(context: Context, names: Names<Command>) -> Text {
  if context == 0 { return "with no flags on" }
  flags = flag_list(context, 0, names) else return plain_context(context)
  "in context {flags}"
}
