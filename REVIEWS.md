# Reviews

## 2027-01-07, at 9f333eb
I called the package from a separate project, and found two bugs.

### Bugs
**1. An audit with focus flags takes minutes if the panels share flags, and the focus flags are the high bits.**

Input: `f0` to `f63` are bits 0 to 63. Load the 498 lines that this prints, and call `audit(focus: 0x7fff_ffff << 32)`. Each of 31 panels binds Escape for each state of four flags, some of which its neighbors use too. One more binding is for when no panel has the focus, and the last is plain.

```python
from itertools import product
n = 31
rules = [f"Escape when f{32 + p} " + " ".join(f"{s}f{(p + j) % 32}" for j, s in enumerate(signs))
         for p in range(n) for signs in product(["", "!"], repeat=4)]
rules += ["Escape when " + " ".join(f"!f{32 + p}" for p in range(n)), "Escape"]
for i, rule in enumerate(rules): print(f"bind c{i} {rule}")
```

Right answer: one conflict, that 497 is hidden by 496, in under a second. The ticket allows a second for 500 ordinary bindings over 32 panels, and lets any flags be the focus flags. README.md says that dozens of panels that bind the same key take tens of milliseconds. This keymap is crowded, but it isn't a logic puzzle: with the two halves of the context swapped, so that the panels have the low bits, the audit takes 19 ms.

What it did: it found the one conflict after **394 s**. A plain audit took as long. With `n` at 12, 16 and 20, it took 0.07 s, 0.6 s and 12 s, and at 24 I stopped it after a minute.

Smaller keymaps show it too. With 32 panels that each use three flags drawn at random (258 bindings), 27 of 40 draws took over a second, and the worst took 9 s. All 40 took under 10 ms with the panels in the low bits. With two flags for each panel, on three keys, the worst of 40 took 0.5 s.

**2. A stroke with two mistakes is refused for the one on the right** (minor).

Input: load `bind c1 Crtl+Slash`.

Right answer: `there's no modifier named "Crtl"`, since NOTES.md says that a bad line's first problem is its leftmost.

What it did: `line 1: there's no key named "Slash"`. It says the same for `Ctrl+Ctrl+Slash`, where the repeated modifier comes first.

### For the owner to decide
These are as README.md or NOTES.md says, but each could hurt a user. I saw each one.
- **A binding that requires two focus flags is never reported.** A user who writes `F2 when editor terminal` to mean "in either" gets a dead shortcut, with no warning and no conflict.
- **Focus flags can add a conflict,** though the ticket only speaks of leaving some out. `F2 when editor` is listed as hidden by `F2 when editor !terminal`. The conflict is true, and it's an open question in NOTES.md.
- **A load can warn of a context that never happens.** `Ctrl+C when terminal`, loaded over `Ctrl+C when editor selection`, is warned of with both panels' flags on. The ticket asks for that, but it's the noise that it took out of the audit.
- **A held stroke can run another panel's command.** Bind `Ctrl+K Ctrl+C when editor` and `Ctrl+K when terminal`, press Ctrl+K in the editor, and click on the terminal. Unless the application flushes first, the timeout runs the terminal's command. The audit with focus flags lists nothing.
- **A text whose lines end in a lone CR is one line.** If it begins with a comment, it loads with no error or warning, and none of its rules applies.
- **`unbind cut #` removes all of `cut`'s bindings,** with no warning, though a user whose keyboard has a `#` key may have meant just that key.

### What I tried, and found right
- 1,500 random keymaps, users' texts and sets of focus flags, against a model of my own that tries every input. The warnings, the conflicts' kinds and bindings, their order and the saved text all agreed. Each saved text, loaded over the defaults, gave the same audit.
- About 30 odd texts: control characters, huge key codes, `when` as a name, stray `!`, `+` and `?`, and text that isn't ASCII. None panicked, and no refused text changed the keymap.
- An optional type of command, with `none` as a named command, through loading, removing and saving.
- The audit's time on 600 random keymaps of 500 bindings over 32 panels. With five keys or more, all took under a second. With three keys the worst took 1.1 s, and with one, 4 s. Bug 1 came from 400 more that were laid out by panel.
- Loading wildcards that ignore every modifier: 32 took 26 ms, and 500 took 6 s. README.md warns that these are slow.
