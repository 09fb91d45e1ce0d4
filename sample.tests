// A small application's names and defaults, which the tests share.

import ./helpers { trigger_of }
import ./keymap { Binding, Keymap }
import ./names { Names }
import ./trigger { Condition, Context }

pub type Command = save | cut | clear | comment | find

pub const editor: Context = 1 << 0
pub const selection: Context = 1 << 1
pub const terminal: Context = 1 << 2

// The defaults don't use these, and `sample_names` leaves them out.
pub const suggest: Context = 1 << 3
pub const read_only: Context = 1 << 4
pub const explorer: Context = 1 << 63

pub fn sample_names() -> Names<Command> {
  var names = Names<Command>()
  for command in Command.all { names.add_command(command.name, command) }
  names.add_flag("editor", editor)
  names.add_flag("selection", selection)
  names.add_flag("terminal", terminal)
  names
}

pub fn defaults() -> Keymap<Command> {
  var keymap = Keymap<Command>()
  keymap.bind("Ctrl+S", :save)
  keymap.bind("Ctrl+X", :cut, Condition { on: selection })
  keymap.bind("Shift+Delete", :cut, Condition { on: selection })
  keymap.bind("Ctrl+K", :clear, Condition { on: terminal })
  keymap.bind("Ctrl+K Ctrl+C", :comment, Condition { on: editor })
  keymap
}

pub fn binding_of(
  command: Command,
  pattern: Str,
  on: Context = 0,
  off: Context = 0,
) -> Binding<Command> {
  Binding { trigger: trigger_of(pattern, on, off), command }
}
