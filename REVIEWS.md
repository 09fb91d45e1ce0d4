# Reviews

## 2027-01-07, at 9f333eb
I called the package from a separate project, and found two bugs.

### Bugs
**1. An audit with focus flags takes minutes if the panels share flags, and the focus flags are the high bits.**

Input: `f0` to `f63` are bits 0 to 63. Load the 498 lines that this prints, and call `audit(focus: 0x7fff_ffff << 32)`. Each of 31 panels binds Escape for each state of four flags, some of which its neighbors use too. One more binding is for when no panel has the focus, and the last is plain.

```python
from itertools import product
n = 31
rules = [f"Escape when f{32 + p} " + " ".join(f"{s}f{(p + j) % 32}" for j, s in enumerate(signs))
         for p in range(n) for signs in product(["", "!"], repeat=4)]
rules += ["Escape when " + " ".join(f"!f{32 + p}" for p in range(n)), "Escape"]
for i, rule in enumerate(rules): print(f"bind c{i} {rule}")
```

Right answer: one conflict, that 497 is hidden by 496, in under a second. The ticket allows a second for 500 ordinary bindings over 32 panels, and lets any flags be the focus flags. README.md says that dozens of panels that bind the same key take tens of milliseconds. This keymap is crowded, but it isn't a logic puzzle: with the two halves of the context swapped, so that the panels have the low bits, the audit takes 19 ms.

What it did: it found the one conflict after **394 s**. A plain audit took as long. With `n` at 12, 16 and 20, it took 0.07 s, 0.6 s and 12 s, and at 24 I stopped it after a minute.

Smaller keymaps show it too. With 32 panels that each use three flags drawn at random (258 bindings), 27 of 40 draws took over a second, and the worst took 9 s. All 40 took under 10 ms with the panels in the low bits. With two flags for each panel, on three keys, the worst of 40 took 0.5 s.

**2. A stroke with two mistakes is refused for the one on the right** (minor).

Input: load `bind c1 Crtl+Slash`.

Right answer: `there's no modifier named "Crtl"`, since NOTES.md says that a bad line's first problem is its leftmost.

What it did: `line 1: there's no key named "Slash"`. It says the same for `Ctrl+Ctrl+Slash`, where the repeated modifier comes first.

### For the owner to decide
These are as README.md or NOTES.md says, but each could hurt a user. I saw each one.
- **A binding that requires two focus flags is never reported.** A user who writes `F2 when editor terminal` to mean "in either" gets a dead shortcut, with no warning and no conflict.
- **Focus flags can add a conflict,** though the ticket only speaks of leaving some out. `F2 when editor` is listed as hidden by `F2 when editor !terminal`. The conflict is true, and it's an open question in NOTES.md.
- **A load can warn of a context that never happens.** `Ctrl+C when terminal`, loaded over `Ctrl+C when editor selection`, is warned of with both panels' flags on. The ticket asks for that, but it's the noise that it took out of the audit.
- **A held stroke can run another panel's command.** Bind `Ctrl+K Ctrl+C when editor` and `Ctrl+K when terminal`, press Ctrl+K in the editor, and click on the terminal. Unless the application flushes first, the timeout runs the terminal's command. The audit with focus flags lists nothing.
- **A text whose lines end in a lone CR is one line.** If it begins with a comment, it loads with no error or warning, and none of its rules applies.
- **`unbind cut #` removes all of `cut`'s bindings,** with no warning, though a user whose keyboard has a `#` key may have meant just that key.

### What I tried, and found right
- 1,500 random keymaps, users' texts and sets of focus flags, against a model of my own that tries every input. The warnings, the conflicts' kinds and bindings, their order and the saved text all agreed. Each saved text, loaded over the defaults, gave the same audit.
- About 30 odd texts: control characters, huge key codes, `when` as a name, stray `!`, `+` and `?`, and text that isn't ASCII. None panicked, and no refused text changed the keymap.
- An optional type of command, with `none` as a named command, through loading, removing and saving.
- The audit's time on 600 random keymaps of 500 bindings over 32 panels. With five keys or more, all took under a second. With three keys the worst took 1.1 s, and with one, 4 s. Bug 1 came from 400 more that were laid out by panel.
- Loading wildcards that ignore every modifier: 32 took 26 ms, and 500 took 6 s. README.md warns that these are slow.

## 2027-01-07, a second review, at 538c2ba
I looked where the first review didn't: shipping a program that uses the package, the matcher, the notation, and other shapes of keymap. I found two bugs. The two above are still open.

### Bugs
**1. A program that adds the package can't be released, not even README.md's first example.**

Input, with the toolchain that package.stet names (stet 55):

```sh
stet new app tool && cd app
rm src/main.tests src/rules.stet test/run.sh
sed -i '2,$d' package.stet  # Drop the starter's limits.
stet add PATH/TO/THIS/FOLDER my/shortcuts
# Put README.md's first example in src/main.stet.
stet check --fix && stet release
```

Right answer: out/main is built. SPEC.md asks for a package that other programs import, README.md says to add it this way, and `stet release` is how a Stet program ships.

What it did: `stet run` and `stet build` work, but **the release fails and builds nothing**. I saw two refusals for this same program, and both are about the package's code:
- The first time, there were five errors, at audit.stet:106, 108 and 110, keymap.stet:190 and matcher.stet:91. They read like this: ``unproved: This index may be out of range, and `must only panic explicitly` covers it. This is in package `my/shortcuts`. Its author needs to fix it.``
- In a later new project, it was `the claim at deps/my.shortcuts/audit.stet:100 isn't proved`, since the search reached its limit at proofs/zones.stet:210. `stet prove --thorough` said that in the first project too.

Without the example's `audit` line, it still fails at matcher.stet:91, so matching alone is enough. With demo/main.stet as the program there are ten errors, which add loading.stet:88 and losses.stet:48 and 52. Using Int for the commands didn't help, and nor did `stet prove deps` or `must only panic explicitly` in the caller. The first version, bb3c09f, fails too.

Inside this folder, `stet release` and `stet release demo/main.stet` both pass, and no test adds the package to another project, so the gate doesn't see this. A caller that only calls `bind` can be released. So can one that matches but doesn't audit, against a scratch copy of the package without shortcuts.stet's `must` line. I can't say how much of this is the toolchain's doing.

**2. Loading one line of a user's text can take minutes.**

Input: load the 498 lines of the first review's bug 1 as the defaults, which takes under a millisecond. Then load the one line `bind c999 Shift?+Escape`.

Right answer: 497 warnings, in under a second. The ticket for texts allows a second for 500 ordinary rules over 500 defaults. README.md's slowest load, with all of those on one key, is half a second, and only the audit is said to take minutes. With the two halves of the context swapped, this load takes 10 ms.

What it did: it gave 497 warnings after **287 s**. With `n` at 12, 16 and 20, it took 0.04 s, 0.5 s and 8.6 s. The keymap is as crowded as before, and one cure may serve for both. I list it because an application that never audits still meets it, on a user's machine, each time that their text is loaded.

### For the owner to decide
These are as README.md or NOTES.md says, but each could hurt a user. I saw each one.
- **A misspelled name can remove every binding.** `keymap.remove(Selector { command: names.command("svae") })` compiles and empties the keymap, since `Names.command` returns none for an unknown name, and a `Selector` takes none for any command.
- **Loading an edited text again doesn't undo the last load.** A line that the user deleted stays in force, and the others' bindings are doubled, with no warning of either. The audit then lists each as hidden by its twin. README.md doesn't say to begin from a fresh copy of the defaults at each reload.
- **`*` meant as the asterisk key takes all plain typing.** After `bind search *`, pressing A runs `search`. There was no warning and no conflict.
- **A text can't remove just the binding that has no condition.** With `Ctrl+X` and `Ctrl+X when selection` both bound to `cut`, `unbind cut Ctrl+X` removes the two.

### What I tried, and found right
- 1,500 random sessions, with 400,000 calls of `next` and `flush`, against a model of my own. They had all ten ways to write each modifier, wildcards, sequences of up to four, and flags 0, 31, 32 and 63. The context changed, and bindings were loaded and removed, while strokes were held. Every outcome agreed.
- All 56,320 strokes and all 2,210,000 steps print as text that reads back the same. The steps do in upper case too. `Key.of` refuses modifiers' and media keys' scancodes.
- Commands that hold an Int, a float or a Char, through naming, loading, removing and saving. A caller can't build a `Pattern` from raw masks, or change a `Stroke`'s bits.
- Other editors' spellings, such as `Ctrl++`, `Ctrl + S`, `Ctrl+K, Ctrl+C` and `when a && b`, are all refused. So is a million-line log file, in half a second, and a word of 10 MB.
- A wildcard is hidden when all 220 codes are bound, and isn't when one is left.
- The audit's time on 612 bindings like Vim's, on 32 panels that each have catch-all wildcards, and on 500 bindings behind one leader key. All took under half a second.
- Sequences with many modifiers are slow, though I doubt that anyone has these. 500 bindings of four `Ctrl+Shift+Alt+` strokes, on 16 sequences over 32 panels, took 23 s to load over a copy of themselves. With two strokes of `Ctrl+Shift+`, it was 75 ms.
