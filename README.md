# shortcuts
A Stet package that finds which command a keystroke means, among hundreds of keyboard shortcuts. A stroke is sixteen bits, up to four of them make a word, and a binding is a value and a mask over that word and over 64 context flags. Matching never allocates, an audit lists the bindings that are hidden or ambiguous, and users can change their shortcuts in a text.

Add it with `stet add PATH/TO/THIS/FOLDER my/shortcuts`, and then:

```stet
import my/shortcuts { Condition, Context, Keymap, Matcher, Stroke }

type Command = save | cut | comment

const has_selection: Context = 1 << 0

fn main() {
  var keymap = Keymap<Command>()
  keymap.bind("Ctrl+S", :save)
  keymap.bind("Ctrl+X", :cut, Condition { on: has_selection })
  keymap.bind("Ctrl+K Ctrl?+C", :comment)
  for conflict in keymap.audit() { Console.print("{conflict}") }

  var matcher = Matcher()
  for key in ["K", "C", "K", "X"] {
    matcher.push(Stroke.named(key, shortcuts.left_ctrl) else panic("no such key"))
    loop {
      match matcher.next(keymap, has_selection) {
        :command(command, _) => Console.print("run {command}")
        :miss(stroke) => Console.print("hand back {stroke}")
        :wait | :idle => break
      }
    }
  }
}
```
It prints `run comment`, `hand back LCtrl+K` and `run cut`. demo/main.stet is a fuller example, with a timeout, a context that changes and a user's text. Build it with `stet build demo/main.stet -o tmp/demo`.

## Strokes
The low byte is the key's USB HID usage code, which is also its SDL scancode, and the high byte is the HID report's left and right modifiers. Make one with `Stroke(key, modifiers)`, `Stroke.named` or `Stroke.from_bits`. A modifier that's pressed by itself isn't a stroke, and `from_bits` returns none for it. SDL's media keys have scancodes above 255, which `from_bits` would read as a key with modifiers, so convert a scancode with `Key.of`, which returns none for any that isn't a key here.

## Bindings
| Pattern | Matches |
|-|-|
| `Ctrl+S` | S with either Ctrl key or both, and no other modifier. The others are `Shift`, `Alt` and `Meta` |
| `RAlt+E` | E with only the right Alt. `L` is the left one |
| `Shift?+Left` | Left, whether or not Shift is down. `RShift?` ignores just one side |
| `Ctrl+*` | Any key with Ctrl |
| `Ctrl+K Ctrl+C` | Two strokes in a row. There can be four |

Keys are named as on a US keyboard (see keys.stet), or by a code such as `0x87`. To do without text, build a `Pattern` from `Step`s, and pass it to `Keymap.add`. A `Condition` gives the context flags that have to be `on`, and those that have to be `off`.

The most specific match wins. That's the one with more strokes, then more named keys, then more context flags, and then stricter modifiers. A tie goes to the binding that was added last.

`keymap.remove(Selector { command: :cut })` removes bindings, and returns how many went. A `Selector` can also give a `pattern` and a `condition`, which have to be exactly the binding's. The rest keep their order, and their positions close up.

A `Selector` is always for one command, so if you look that up by name, you have to say what happens when the name is unknown. To remove for any command, ask for that outright:

```stet
command = names.command(name) else return  // `Selector { command: names.command(name) }` doesn't compile.
_ = keymap.remove(Selector { command })

// This takes the place of `Selector { command: none, pattern: … }`.
_ = keymap.remove_any_command(pattern: Pattern.parse("Ctrl+X"))
```
`remove_any_command` can take a `condition` too, and with no arguments it removes every binding.

## Matching
Push each stroke, and call `next` until it says `:wait` or `:idle`. Pass the context as it is at each call, since a command may have changed it.

The matcher waits while the held strokes begin a longer binding. It has no clock, so when you've waited long enough, call `flush` until it says `:idle`. Do the same before anything but a command changes the context, such as a click, or the held strokes may run a command of the new context. When a sequence breaks off, the longest binding at its front runs, or else its first stroke is handed back, and the rest are matched afresh.

## The audit
Each conflict has a binding, the one that wins over it, and strokes and a context that show it. Typing them runs the winner, though only at the timeout if they also begin a longer binding.

| Kind | The binding |
|-|-|
| `:hidden` | Can never run, because one or several others cover all that it matches |
| `:tie` | Loses somewhere to an equally specific one, only because that was added later |
| `:prefix` | Has to wait, because a longer one begins with its strokes |

If each panel has a flag for its focus, tell the audit that at most one of those is ever on. Otherwise two panels that bind the same key tie, in a context that you never have.

```stet
const editor: Context = 1 << 1
const terminal: Context = 1 << 2
const explorer: Context = 1 << 3

for conflict in keymap.audit(focus: editor | terminal | explorer) { Console.print("{conflict}") }
```
Any of the 64 flags can be a focus flag. The audit then looks only at the *possible* contexts, which have one of them on or none. Matching and a load's warnings take no notice of them.
- A tie or a wait is listed if any possible context shows it.
- A binding is hidden if it wins in none of them, as `F2 when editor` is beside `F2 when editor !terminal`. A plain audit doesn't list that one.
- A binding that requires two focus flags isn't listed at all, though it can never run.

## Users' shortcuts
Name your commands and flags, and then load a user's text over your defaults. For this and for removing, your commands have to be comparable with `==`.

```stet
var names = Names<Command>()
for command in Command.all { names.add_command(command.name, command) }
names.add_flag("selection", has_selection)

warnings = keymap.load(text, names) catch refusal {
  for bad in refusal.lines { Console.print("{bad}") }
  return
}

for warning in warnings { Console.print(warning.describe(keymap, names)) }
```
A name is case-sensitive, begins with an ASCII letter, and goes on with those, digits, `_`, `.` or `-`. A flag is given as its mask, such as `1 << 9`. The text has a rule on each line, and `#` begins a comment:

    bind COMMAND PATTERN [when FLAGS]
    unbind COMMAND [PATTERN] [when FLAGS]

    unbind cut Ctrl+X
    bind cut Alt+X when selection !terminal  # ! means that the flag has to be off.

- `bind` adds a binding that ranks like any other. `unbind` removes as `remove` does, with `*` for any command. Held strokes stay held, and the next call judges them by the changed keymap.
- If any line is bad, nothing changes, and the `LoadError` has each bad line's number, first problem and any offending word.
- There's a `Warning` for each `unbind` that removed nothing. There's also one for each new binding and each binding from before the load that takes some of its inputs for another command, with strokes and a context that show it. They're ordered by line and then by winner. Waits are left to the audit.
- A line isn't warned of for losing to another line of the same text, since a saved text would then warn of every deliberate special case at each load.
- `describe` prints a `Warning` or a `Conflict` with `bind` lines and flags' names, and falls back on a position or hex where a name is missing. Both hold positions, so describe them before you remove or load anything else.
- `keymap.save(names)` returns `unbind *` and then a `bind` line for each binding. It fails with the position of the first one whose command or tested flag has no name. A saved text replaces all of the defaults, including any that you ship later.

Keep a user's changes in a text of their own, and load it over the defaults. Then they're warned when a default takes their new shortcut. If they add the line to a saved text instead, the defaults are lines of that same text, and there's no warning.

## Speed
With 500 bindings, bench/main.stet took 4 ns for a stroke of plain text, 26 ns for a shortcut, 110 ns for a stroke of a sequence when about 125 begin alike, and 3 ms for the audit. With 5,000, the audit took about a second. Adding a binding that begins with `*` is slower than adding any other, and takes milliseconds if it also ignores every modifier. The audit and a load's warnings are exact, so their time has no useful bound, and conditions that are built as a logic puzzle can take very long.

In test/panels_time.stet, up to 32 panels bind one key up to 500 times, for each state of some flags that they share. An audit with their focus flags, or a load of one line, took under 50 ms with three or four flags for each panel, whichever bits the flags had. With panels of any shape, the slowest of 40 took 0.15 s. Without the focus flags, such an audit has 100,000 ties to list, and takes about a second.

In test/audit_time.stet, auditing 500 bindings with 32 focus flags took 5 ms with 80 keys, 20 ms with 16, and 0.2 s with 3. With just one key it took half a second.

In test/load_time.stet, loading 500 rules over 500 defaults took 7 ms with 80 keys, and 40 ms with 10. Warnings are found by the audit's search, once for each old and new binding that overlap, so with all of them on one key it took half a second. A load or a removal builds the keymap afresh, so remove many bindings in one call where you can.

## What's proved
An *input* is some strokes and a context, and a binding *wins* an input if it's the best match for it. The proofs stop in three places:
- **Text.** Apart from an `unbind`'s command, they begin with the patterns and rules that were read from a text. That it's read rightly, or accepted at all, is only tested.
- **Time.** The audit and a load always end, but nothing limits how long they take.
- **A context that changes.** A held stroke is judged by the context of the call that resolves it, which may not be the one that it was pressed in. The audit and the warnings assume that the context stays the same throughout a sequence.

**Matching**
- No stroke is lost, doubled or reordered, in a session of any length. Each is consumed by one command, handed back, or still held (proved.stet).
- A pattern matches just the strokes that its `Step`s describe.
- A command runs only if its binding's strokes and condition match.
- The binding that runs is the best match. None matches more of the held strokes, and none that matches the same strokes is more specific, or as specific and added later.
- A binding never takes an input from a special case of itself, whichever was added first. A special case matches only some of the general binding's inputs, and nothing else (proved.stet).
- A stroke is handed back only if no binding matches the held strokes, or the first few of them.
- `next` waits exactly when the held strokes begin a longer binding whose condition holds.
- `push`, `next` and `flush` never allocate, and never panic unless you push while four strokes are held.

**Adding a binding**
- `add` appends its binding, and leaves the others as they were.
- `bind` does the same for a pattern that's given as text. If the text is refused, it fails with the parser's error and changes nothing. No text makes it panic.

**Removing and loading**
- `remove` takes out just the selected bindings, keeps the rest in order, and returns how many went. It never takes a binding of another command than the `Selector`'s. Which of that command's it selects, and which bindings an `unbind` does, is only tested.
- `remove_any_command` does the same for just the bindings that have the given pattern and condition.
- Once a line is split into words, an `unbind` is for any command only if its second word is `*`, and otherwise for the command with that name.
- Two patterns that match the same strokes are equal, however they were built (proved.stet).
- A text applies whole or not at all. If it's refused, `load` fails with its errors and changes nothing, and otherwise its rules are applied in order. No text makes a load panic.
- The proofs about matching and the audit hold for a changed keymap too. After a load, each input has the same winner as in a new keymap with those bindings (proved.stet).
- An `unbind` is warned of exactly if it removed nothing.
- A new binding is warned of, on its line, exactly if an old one with another command wins one of its inputs. There's a warning for each such pair. An old binding is one from before the load.
- Typing such a warning's strokes in its context runs the old command, at once or at the timeout (proved.stet). That context may have two focus flags on.
- `unbind *` followed by `bind` rules, as in a saved text, leaves just those rules' bindings, over any keymap (proved.stet).

**The audit,** for any keymap and any focus flags. A context is *possible* if it has at most one focus flag on.
- Every conflict's context is possible.
- In each conflict, the winner wins the given strokes in the given context, and the other binding loses, ties or waits there as the kind says.
- Typing those strokes into a new `Matcher`, one by one, runs the winner for all of them, at once or at the timeout, and nothing before it (proved.stet).
- A binding is listed as hidden exactly if it wins no strokes in any possible context, and doesn't itself require two focus flags.
- If a binding can run, each of its ties and waits is listed, as long as the other binding really wins there in some possible context.
- A binding that a plain audit lists is still listed with focus flags, if one of its conflicts can happen in a possible context (proved.stet).
- Conflicts are in the order of their bindings, and no pair is listed twice.
- The audit doesn't panic.

The proofs about a keymap are checked here for three types of command: Int, the demo's variant and a record. Those marked proved.stet are just for Int, as is the rule there that no index, sum or contract inside the package can fail. None covers running out of memory, or out of stack in the audit or a load, which recurse about 128 calls deep at most.

**Your release assumes all of this,** including that matching, auditing, loading and removing don't panic, since it's proved only here. `stet release` doesn't prove it again for your type of command, unless a claim of your own relies on it. It keeps a test at run time for each index or contract that needs those proofs, and reports them as places where the package can panic.

**Checked on every call.** `push` panics if four strokes are already held, which can't happen if you call `next` until `:wait` or `:idle` after each push. A `Key`, `Step`, `Condition` or `ContextFlag` is checked where it's made, and so is the room or the index for a `Pattern`'s or a `Sequence`'s `then` and `at`.

**Only tested**
- That a program that adds the package can be released. test/release.sh releases the example above, the demo and the programs in callers/ from a new project.
- Reading patterns from text, and printing patterns, errors and conflicts. Each name of a key or a modifier is compared with its HID code, in tables that were written by hand.
- Which names are refused, reading a text as rules or errors, which of its command's bindings a `Selector` chooses, and printing warnings.
- That a `Selector` for an unchecked name doesn't compile (test/wrong_name.sh).
- That `save` writes the rules above and that they read back, so the whole round trip is only tested.
- That warnings are in order, and that none is listed twice.
- That a changed keymap's audit shows its conflicts with the same inputs as a new one's.
- That a hidden binding is listed just once.
- That an audit with one focus flag equals a plain one, and that with more, a conflict keeps its strokes and context if that's possible.
- Speed, on sample keymaps: that 500 bindings over 32 panels are audited in under a second, and that 500 rules load in under a second. That includes an audit, and a load of one line, over panels that share flags on any bits.
- That moving the flags to other bits gives the same conflicts and warnings, apart from their inputs and a hidden binding's winner.

The tests also compare matching, loading and the audit with a plain model that uses no masks. For loading and the audit, they use keymaps of up to 60 bindings.
