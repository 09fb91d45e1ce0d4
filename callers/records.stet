// A caller whose commands are records, of a type that the package's own proofs never see. It calls
// every generic function, since a release checks each again for the caller's type.
import shortcuts { Keymap, Matcher, Names, Pattern, Selector, Stroke, Trigger }

data Scroll { lines: Int, is_smooth: Bool }

const down = Scroll { lines: 1, is_smooth: true }
const page_down = Scroll { lines: 40, is_smooth: false }

fn main() {
  var keymap = Keymap<Scroll>(), names = Names<Scroll>()
  names.add_command("down", down)
  names.add_command("page_down", page_down)
  names.add_flag("editor", 1)
  Console.print("{names.command("down") == down} {names.of_command(down) == "down"}")
  Console.print("{names.flag("editor") == 1} {names.of_flag(1) == "editor"}")

  keymap.bind("J", down)
  keymap.add(Trigger { pattern: Pattern.parse("J J") }, page_down)
  for conflict in keymap.audit() {
    Console.print("{conflict.describe(keymap, names)}: {conflict.happens_in(keymap)}")
  }

  var matcher = Matcher()
  matcher.push(Stroke.named("J") else panic("no such key"))
  Console.print("{keymap.find(matcher.held, 0) == 0} {matcher.next(keymap, 0)}")
  Console.print("{matcher.flush(keymap, 0)}")

  for warning in keymap.load("bind page_down Shift?+J", names) {
    Console.print(warning.describe(keymap, names))
  }

  selector = Selector { command: down }
  Console.print("{selector.selects(keymap.bindings[0])} {keymap.remove(selector)}")
  Console.print("{keymap.remove_any_command(pattern: Pattern.parse("J J"))}")
  Console.print(keymap.save(names).trim_end())
}
