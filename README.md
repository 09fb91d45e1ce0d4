# shortcuts
This Stet package finds which command a keystroke means, among hundreds of keyboard shortcuts. A shortcut can have up to four strokes, and can depend on a *context* of 64 flags that you choose, such as having a selection. The package also lists the shortcuts that get in each other's way, and lets your users change theirs in a text.

## Matching keystrokes
Add the package with `stet add PATH/TO/THIS/FOLDER my/shortcuts`. Then put your bindings in a `Keymap`, and push each stroke into a `Matcher`.

```stet
import my/shortcuts { Condition, Context, Keymap, Matcher, Stroke }

type Command = save | cut | comment

const selection: Context = 1 << 0

fn main() {
  var keymap = Keymap<Command>()
  keymap.bind("Ctrl+S", :save)
  keymap.bind("Ctrl+X", :cut, Condition { on: selection })
  keymap.bind("Ctrl+K Ctrl?+C", :comment)
  for conflict in keymap.audit() { Console.print("{conflict}") }

  var matcher = Matcher()
  for key in ["K", "C", "K", "X"] {
    matcher.push(Stroke.named(key, shortcuts.left_ctrl) else panic("no such key"))
    loop {
      match matcher.next(keymap, selection) {
        :command(command, _) => Console.print("run {command}")
        :miss(stroke) => Console.print("hand back {stroke}")
        :wait | :idle => break
      }
    }
  }
}
```
It prints:
```text
run comment
hand back LCtrl+K
run cut
```
After each push, call `next` with the current context until it says `:wait` or `:idle`. The matcher waits while the held strokes begin a longer binding. If the sequence breaks off, the longest binding at its front runs, or else its first stroke is handed back, and the rest are matched afresh.

The matcher has no clock, so when you've waited long enough, call `flush` until it says `:idle`. Do that before a click changes the context too, since held strokes are judged by the context and the keymap of the call that resolves them. demo/main.stet is a fuller example, with a timeout.

A `Stroke` is a key's USB HID code, which is also its SDL scancode, and the modifiers of a HID report. Convert a scancode with `Key.of`, which returns none for a modifier or a media key, and then call `Stroke(key, modifiers)`.

## Bindings
| Pattern | Matches |
|-|-|
| `Ctrl+S` | S with either Ctrl key or both, and no other modifier. The others are `Shift`, `Alt` and `Meta`. |
| `RAlt+E` | E with only the right Alt. `LAlt` is the left one. |
| `Shift?+Left` | Left, whether or not Shift is down. `RShift?` ignores just one side. |
| `Ctrl+*` | Any key with Ctrl. `*` is always any key, and never the asterisk. |
| `Ctrl+K Ctrl+C` | Two strokes in a row. |

Keys are named as on a US keyboard (see keys.stet), or by a code such as `0x87`. To do without text, build a `Pattern` from `Step`s and call `Keymap.add`. A `Condition` gives the flags that have to be `on`, and those that have to be `off`.

The most specific match wins. That's the one with more strokes, then more named keys, then more context flags, and then stricter modifiers. A tie goes to the binding that was added last.

`keymap.remove(Selector { command: :cut })` removes a command's bindings, and returns how many went. `keymap.remove_any_command()` removes every command's. Give either one a `pattern` or a `condition` to take only the bindings that have exactly that. The rest keep their order, and their positions close up.

## Finding conflicts
`keymap.audit()` lists the conflicts. Each names a binding and the one that wins over it, with strokes and a context that show it.

| Kind | Meaning |
|-|-|
| `:hidden` | The binding can never run, because others cover all that it matches. |
| `:tie` | It loses somewhere to an equally specific binding that was added later. |
| `:prefix` | It has to wait, because a longer binding begins with its strokes. |

If each of your panels has a flag for its focus, pass those, as in `keymap.audit(focus: editor | terminal)`. The audit then looks only at the *possible* contexts, which have at most one of them on, so two panels can bind the same key without a tie. A binding that requires two focus flags isn't listed, though it can never run. Matching and a load's warnings take no notice of focus flags.

## Letting users change their shortcuts
Name your commands and flags, and load the user's text over your defaults. For this and for removing, your commands have to be comparable with `==`.

```stet
import my/shortcuts { Condition, Context, Keymap, Names }

type Command = save | cut | clear

const selection: Context = 1 << 0
const terminal: Context = 1 << 1

const user_text = """
  unbind cut Ctrl+X
  bind cut Alt+X when selection !terminal  # The ! means that a flag has to be off.
  bind save Ctrl+K
  """

fn defaults() -> Keymap<Command> {
  var keymap = Keymap<Command>()
  keymap.bind("Ctrl+X", :cut, Condition { on: selection })
  keymap.bind("Ctrl+K", :clear, Condition { on: terminal })
  keymap
}

fn main() {
  var names = Names<Command>()
  for command in Command.all { names.add_command(command.name, command) }
  names.add_flag("selection", selection)
  names.add_flag("terminal", terminal)

  var keymap = defaults()
  warnings = keymap.load(user_text, names) catch refusal {
    for bad in refusal.lines { Console.print("{bad}") }
    return
  }

  for warning in warnings { Console.print(warning.describe(keymap, names)) }
}
```
It prints:
```text
line 3: "bind save Ctrl+K" loses to "bind clear Ctrl+K when terminal": try LCtrl+K in context terminal
```
Each line is `bind COMMAND PATTERN [when FLAGS]` or `unbind COMMAND [PATTERN] [when FLAGS]`. An `unbind` removes as `remove` does, with `*` for any command. All of the flags after `when` have to hold. A `#` begins a comment anywhere in a line. Lines end in LF or CRLF, and never in a lone CR.

If any line is bad, nothing changes, and the error has each bad line's number and first problem. Otherwise there's a warning for each `unbind` that removed nothing, and for each binding from before the load that takes some of a new one's keystrokes for another command. Warnings and conflicts hold positions, so `describe` them before you change the keymap again.

To reload an edited text, begin from a fresh copy of the defaults, since a load doesn't undo the last one.

`keymap.save(names)` returns `unbind *` and then a `bind` line for each binding, so a saved text replaces all of the defaults, including any that you ship later. It's better to keep a user's changes in a text of their own, since a line isn't warned of for losing to another line of the same text.

## Speed
With 500 bindings, bench/main.stet took 4 ns for a stroke of plain text, 26 ns for a shortcut and 3 ms for the audit. With 5,000, the audit took about a second. Loading 500 rules over 500 defaults took 7 ms, or half a second with all of them on one key.

The audit and the warnings are exact, so conditions that are built as a logic puzzle can take very long. A binding that begins with `*` can take milliseconds to add. Each load or removal builds the keymap afresh, so remove many bindings in one call where you can.

## What's proved
**Matching.** No stroke is lost, doubled or reordered, in a session of any length. A command runs only if its binding is the best match for the strokes and the context, and a general binding never beats a special case of itself. A stroke is handed back only if no binding matches the held strokes or the first few of them. `next` waits exactly when they begin a longer binding whose condition holds. Matching never allocates.

**The audit.** Each conflict really happens in a possible context, and typing its strokes there runs the winner, at once or at the timeout. A binding is listed as hidden exactly if it wins in no possible context, unless it requires two focus flags. If it can run, each of its ties and waits is listed. Conflicts are in the order of their bindings, and no pair is listed twice.

**Changing a keymap.** Adding a binding leaves the others as they were. A removal takes just the selected bindings, and `remove` never takes another command's. A text applies whole or not at all, and the proofs above hold for the changed keymap too. A load gives the warnings described above and no others, and typing a warning's strokes runs the old command.

**Panics.** No keymap or text makes matching, binding, removing, loading or the audit panic. A caller's own mistakes are checked on every call, and do panic. Those are pushing while four strokes are held, which the loop above never does, making a bad `Key`, `Step`, `Condition` or `ContextFlag`, and going past the end of a `Pattern` or a `Sequence`.

### Where the proofs stop
- **Text.** Apart from an `unbind`'s command, the proofs begin with the patterns and rules that were read from a text. That it's read rightly, or accepted at all, is only tested.
- **Time and memory.** The audit and a load always end, but nothing limits how long they take. No proof covers running out of memory, or out of stack in those two, which recurse about 128 calls deep at most.
- **A context that changes.** A held stroke is judged by the context of the call that resolves it, which may not be the one that it was pressed in. The audit and the warnings assume that the context stays the same throughout a sequence.
- **Your type of command.** The proofs are checked for whole numbers, variants and a record. Those in proved.stet are just for Int. They cover whole sessions, special cases, typing a report's strokes, and that no index, sum or contract inside the package can fail.

**Your release assumes all of this,** including that matching, auditing, loading and removing don't panic, since it's proved only here. `stet release` doesn't prove it again for your type of command, unless a claim of your own relies on it. It keeps a test at run time for each index or contract that needs those proofs, and reports them as places where the package can panic.

## What's only tested
- Tests cover reading patterns, names and rules, and printing and saving. That includes the keys' codes, and that a saved text loads back as the same bindings.
- They check which bindings a `Selector` or an `unbind` selects by pattern and condition, and that a `Selector` for a name that may be unknown doesn't compile.
- They check the order of warnings, that no warning or hidden binding is listed twice, and which input shows a conflict.
- They check that an audit with one focus flag equals a plain one, and that moving the flags to other bits gives the same reports, apart from their inputs and a hidden binding's winner.
- Scripts check that 500 bindings are audited, and 500 rules load, in under a second on sample keymaps. Others release both examples above, the demo and the programs in callers/ from a new project.

The tests also compare matching, loading and the audit with a plain model that uses no masks.
