# shortcuts
A Stet package that finds which command a keystroke means, among hundreds of keyboard shortcuts. A stroke is sixteen bits, up to four of them make a word, and a binding is a value and a mask over that word and over 64 context flags. Matching never allocates, and an audit lists the bindings that are hidden or ambiguous.

Add it with `stet add PATH/TO/THIS/FOLDER my/shortcuts`, and then:

```stet
import my/shortcuts { Condition, Context, Keymap, Matcher, Stroke }

type Command = save | cut | comment

const has_selection: Context = 1 << 0

fn main() {
  var keymap = Keymap<Command>()
  keymap.bind("Ctrl+S", :save)
  keymap.bind("Ctrl+X", :cut, Condition { on: has_selection })
  keymap.bind("Ctrl+K Ctrl?+C", :comment)
  for conflict in keymap.audit() { Console.print("{conflict}") }

  var matcher = Matcher()
  for key in ["K", "C", "K", "X"] {
    matcher.push(Stroke.named(key, shortcuts.left_ctrl) else panic("no such key"))
    loop {
      match matcher.next(keymap, has_selection) {
        :command(command, _) => Console.print("run {command}")
        :miss(stroke) => Console.print("hand back {stroke}")
        :wait | :idle => break
      }
    }
  }
}
```
It prints `run comment`, `hand back LCtrl+K` and `run cut`. demo/main.stet is a fuller example, with a timeout and a context that changes. Build it with `stet build demo/main.stet -o tmp/demo`.

## Strokes
The low byte is the key's USB HID usage code, which is also its SDL scancode, and the high byte is the HID report's left and right modifiers. Make one with `Stroke(key, modifiers)`, `Stroke.named` or `Stroke.from_bits`. A modifier that's pressed by itself isn't a stroke, and `from_bits` returns none for it. SDL's media keys have scancodes above 255, which `from_bits` would read as a key with modifiers, so convert a scancode with `Key.of`, which returns none for any that isn't a key here.

## Bindings
| Pattern | Matches |
|-|-|
| `Ctrl+S` | S with either Ctrl key or both, and no other modifier. The others are `Shift`, `Alt` and `Meta` |
| `RAlt+E` | E with only the right Alt. `L` is the left one |
| `Shift?+Left` | Left, whether or not Shift is down. `RShift?` ignores just one side |
| `Ctrl+*` | Any key with Ctrl |
| `Ctrl+K Ctrl+C` | Two strokes in a row. There can be four |

Keys are named as on a US keyboard (see keys.stet), or by a code such as `0x87`. To do without text, build a `Pattern` from `Step`s, and pass it to `Keymap.add`. A `Condition` gives the context flags that have to be `on`, and those that have to be `off`.

The most specific match wins. That's the one with more strokes, then more named keys, then more context flags, and then stricter modifiers. A tie goes to the binding that was added last.

## Matching
Push each stroke, and call `next` until it says `:wait` or `:idle`. Pass the context as it is at each call, since a command may have changed it.

The matcher waits while the held strokes begin a longer binding. It has no clock, so when you've waited long enough, call `flush` until it says `:idle`. Do the same before anything but a command changes the context, such as a click, or the held strokes may run a command of the new context. When a sequence breaks off, the longest binding at its front runs, or else its first stroke is handed back, and the rest are matched afresh.

## The audit
Each conflict has a binding, the one that wins over it, and strokes and a context that show it. Typing them runs the winner, though only at the timeout if they also begin a longer binding.

| Kind | The binding |
|-|-|
| `:hidden` | Can never run, because one or several others cover all that it matches |
| `:tie` | Loses somewhere to an equally specific one, only because that was added later |
| `:prefix` | Has to wait, because a longer one begins with its strokes |

## Speed
With 500 bindings, bench/main.stet took 4 ns for a stroke of plain text, 26 ns for a shortcut, 110 ns for a stroke of a sequence when about 125 begin alike, and 3 ms for the audit. With 5,000, the audit took about a second. Adding a binding that begins with `*` is slower than adding any other, and takes milliseconds if it also ignores every modifier. The audit is exact, so its time has no useful bound. Dozens of panels that each bind the same key take tens of milliseconds, but conditions that are built as a logic puzzle can take far longer.

## What's proved
**Matching**
- Every stroke is consumed by one command or handed back, in order, in a session of any length (proved.stet).
- A pattern's masks match just the strokes that its steps describe.
- A command that runs is that of a binding whose strokes and condition match. No binding that matches the same strokes is more specific, or as specific and added later, and none matches more of the held strokes. "More specific" is the order given above, counted from a binding's steps and flags (`Trigger.rank`).
- A binding never takes an input from a special case of itself, whichever was added first. A special case is one that matches some of its inputs, and no others (proved.stet).
- A stroke is handed back only if no binding matches the held strokes or a front part of them.
- `next` waits exactly when the held strokes begin a longer binding whose condition holds.
- `push`, `next` and `flush` never allocate, and never panic, apart from the check below.

**Adding a binding**
- `add` appends its binding, and leaves the others as they were.
- `bind` does the same with the pattern that `Pattern.parse` reads, and with your condition and command. If the text is refused, it fails with the parser's error and changes nothing. No text makes it panic. That the parser reads the text rightly is only tested.

**The audit,** for any keymap
- In each conflict, the winner wins the given strokes in the given context, and the other binding loses, ties or waits there as the kind says.
- Typing those strokes into a new `Matcher`, one by one, runs the winner for all of them, at once or at the timeout, and nothing before it (proved.stet).
- A binding is listed as hidden exactly if it wins no strokes in any context.
- For every other binding, each tie and each wait is listed, if on some input the later or longer binding really wins.
- Conflicts are in the order of their bindings, and no pair is listed twice.
- The audit ends and doesn't panic. That doesn't limit its time, and it assumes enough stack for the search, which recurses once for each of an input's 128 bits at most.

The proofs about a keymap are checked here for two types of command, Int and the demo's, and those in proved.stet just for Int. None covers running out of memory.

**Checked on every call.** `push` panics if four strokes are already held, which can't happen if you call `next` until `:wait` or `:idle` after each push. A `Key`, `Step` or `Condition` is checked where it's made, and so is the room or the index for a `Pattern`'s or a `Sequence`'s `then` and `at`.

**Only tested**
- Reading patterns from text, and printing patterns, errors and conflicts. Each name of a key or a modifier is compared with its HID code, in tables that were written by hand.
- That a hidden binding is listed just once.
- That the audit of an ordinary keymap with many panels ends in good time.

The tests also compare matching and the audit with a plain model that uses no masks, on keymaps of up to 60 bindings for the audit.
