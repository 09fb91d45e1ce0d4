// A tiny editor that uses the package. It audits its keymap and is typed at, and then its user
// changes some shortcuts.
import shortcuts { Condition, Context, Keymap, Matcher, Names, Stroke }

type Command = save | select_all | copy_text | interrupt | clear_line | comment | set_mark

const has_selection: Context = 1 << 0
const in_terminal: Context = 1 << 1

const user_text = """
  unbind clear_line  # I keep hitting it.
  bind save F2
  bind comment Ctrl+/
  bind clear_line Ctrl+C
  unbind save LCtrl+S
  """

type Editor { keymap: Keymap<Command>, matcher: Matcher = Matcher(), context: Context = 0 }

fn default_keymap() -> Keymap<Command> {
  var keymap = Keymap<Command>()
  keymap.bind("Ctrl+S", :save)
  keymap.bind("Ctrl+A", :select_all)
  keymap.bind("Ctrl+C", :interrupt, Condition { on: in_terminal })
  keymap.bind("Ctrl+C", :copy_text, Condition { on: has_selection })
  keymap.bind("Ctrl+K", :clear_line)
  keymap.bind("Ctrl+K Ctrl?+C", :comment)
  keymap.bind("RAlt+M *", :set_mark)
  keymap
}

fn editor_names() -> Names<Command> {
  var names = Names<Command>()
  for command in Command.all { names.add_command(command.name, command) }
  names.add_flag("selection", has_selection)
  names.add_flag("terminal", in_terminal)
  names
}

fn Editor.load_settings(edit self, text: Str, names: Names<Command>) {
  Console.print("(the user's text is loaded)")
  warnings = @keymap.load(text, names) catch refusal {
    for bad in refusal.lines { Console.print("  error on {bad}") }
    return
  }

  for warning in warnings {
    Console.print("  warning on {warning.describe(@keymap, names)}")
  }
}

fn Editor.on_key(edit self, stroke: Stroke) {
  Console.print("{stroke}")
  @matcher.push(stroke)
  @handle_outcomes(is_timeout: false)
}

fn Editor.on_timeout(edit self) {
  Console.print("(a second passes)")
  @handle_outcomes(is_timeout: true)
}

fn Editor.handle_outcomes(edit self, is_timeout: Bool) {
  loop {
    outcome = if is_timeout {
      @matcher.flush(@keymap, @context)
    } else {
      @matcher.next(@keymap, @context)
    }

    match outcome {
      :command(command, strokes) => {
        Console.print("  runs {command}, for {strokes}")
        if command == :select_all { @context |= has_selection }
      }
      :miss(stroke) => Console.print("  hands back {stroke}")
      :wait => {
        // A real editor would start a timer here, and cancel it at the next key.
        Console.print("  waits")
        return
      }
      :idle => return
    }
  }
}

fn Editor.press(edit self, key: Str, modifiers: shortcuts.Modifiers = 0) {
  @on_key(Stroke.named(key, modifiers) else panic("there's no key named {key}"))
}

fn main() {
  var editor = Editor { keymap: default_keymap() }
  for conflict in editor.keymap.audit() {
    loser = editor.keymap.bindings[conflict.binding].command
    winner = editor.keymap.bindings[conflict.winner].command
    Console.print("{loser} and {winner} conflict, since {conflict}")
  }

  editor.press("C", shortcuts.left_ctrl)
  editor.press("A", shortcuts.right_ctrl)
  editor.press("C", shortcuts.left_ctrl)
  editor.press("K", shortcuts.left_ctrl)
  editor.press("C")
  editor.press("K", shortcuts.left_ctrl)
  editor.press("X")
  editor.press("M", shortcuts.right_alt)
  editor.press("7")
  editor.press("M", shortcuts.right_alt)
  editor.on_timeout()

  // The first text is refused as a whole, and the second has its mistakes mended.
  names = editor_names()
  editor.load_settings("unbind clear_line\nbind Save F2\nbind comment Ctrl+Slash", names)
  editor.load_settings(user_text, names)
  for conflict in editor.keymap.audit() { Console.print(conflict.describe(editor.keymap, names)) }

  editor.press("F2")
  Console.print(editor.keymap.save(names).trim_end())
}
