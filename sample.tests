// A small application's names and defaults, which the tests of users' texts share.

import ./keymap { Binding, Keymap }
import ./names { Names }
import ./pattern { Pattern }
import ./trigger { Condition, Context, Trigger }

pub type Command = save | cut | clear | comment | find

pub const editor: Context = 1 << 0
pub const selection: Context = 1 << 1
pub const terminal: Context = 1 << 2

pub fn sample_names() -> Names<Command> {
  var names = Names<Command>()
  for command in Command.all { names.add_command(command.name, command) }
  names.add_flag("editor", editor)
  names.add_flag("selection", selection)
  names.add_flag("terminal", terminal)
  names
}

pub fn defaults() -> Keymap<Command> {
  var keymap = Keymap<Command>()
  keymap.bind("Ctrl+S", :save)
  keymap.bind("Ctrl+X", :cut, Condition { on: selection })
  keymap.bind("Shift+Delete", :cut, Condition { on: selection })
  keymap.bind("Ctrl+K", :clear, Condition { on: terminal })
  keymap.bind("Ctrl+K Ctrl+C", :comment, Condition { on: editor })
  keymap
}

pub fn binding_of(
  command: Command,
  pattern: Str,
  on: Context = 0,
  off: Context = 0,
) -> Binding<Command> {
  trigger = Trigger { pattern: Pattern.parse(pattern), condition: Condition { on, off } }
  Binding { trigger, command }
}
