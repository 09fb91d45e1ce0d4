// A caller whose commands are whole numbers. test/release.sh releases it from another project.
import shortcuts { Condition, Context, Keymap, Matcher, Names, Selector, Stroke }

const editor: Context = 1 << 0
const terminal: Context = 1 << 1

fn main() {
  var keymap = Keymap<Int>(), names = Names<Int>()
  for command in 1..=3 { names.add_command("c{command}", command) }
  names.add_flag("editor", editor)
  names.add_flag("terminal", terminal)

  keymap.bind("F2", 1, Condition { on: editor })
  keymap.bind("F2", 2, Condition { on: terminal })
  keymap.bind("F2 A", 3, Condition { on: terminal })
  for conflict in keymap.audit(focus: editor | terminal) { Console.print("{conflict}") }

  var matcher = Matcher()
  matcher.push(Stroke.named("F2") else panic("no such key"))
  if matcher.next(keymap, editor) is :command(command, _) { Console.print("run {command}") }

  for warning in keymap.load("bind c3 F2", names) { Console.print("{warning}") }
  Console.print("removed {keymap.remove(Selector { command: 2 })}")
  Console.print(keymap.save(names).trim_end())
}
