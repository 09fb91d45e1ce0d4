# Notes

## Open questions
There are none.

## Rules that must always hold
1. No keystroke is lost, doubled or reordered. Each is consumed by one command or handed back.
2. The most specific binding that matches wins, and of equals, the one added last.
3. A command never runs for keys that I didn't press, or outside the context that it requires.
4. A special case is never beaten by a more general binding, whichever was added first.
5. A keystroke is held back only while a longer binding could still match, and handling it never allocates.
6. Each conflict that the audit reports really happens with the strokes and the context that it gives.
7. The audit misses no binding that is hidden or ambiguous, and never calls a binding hidden if it can run.
8. No keymap makes the audit panic, and no text makes a load panic.
9. A text applies whole or not at all, and afterwards the keymap matches and audits just like a new one given the resulting bindings in order.
10. Loading what I saved, over any keymap, gives back exactly the saved bindings in order.
11. I'm warned of every binding from before the load that takes my new shortcut for another command, and each such warning really happens.
12. With no focus flags, or just one, the audit gives exactly what a plain audit gives.
13. Giving focus flags never changes what a keystroke does.
14. A program that uses the package as the README shows can be released.
15. A removal never takes a binding of a command that I didn't name, unless I asked for any command.
16. Which bits I give my flags doesn't change which conflicts and warnings I get, apart from the input that shows each and a hidden binding's winner there.

## Other rules
- A match is more specific if it has more strokes, then more named keys (not `*`), then more context flags, and then stricter modifiers. So `Shift?+Left` with a selection beats a plain `Left`, and a global `Ctrl+S` beats a terminal's `Ctrl+*`.
- A finished shortcut always waits for a longer one that begins the same way, until the next stroke or the application's timeout, even if the short one asks for more context. The audit reports each such pair.
- When a sequence breaks off, the longest finished shortcut at its front runs, or else its first stroke is handed back, and the rest are matched afresh. So `Ctrl+K` and then `Ctrl+S` still saves.
- A held stroke is judged by the context and the keymap at the call that resolves it, even if a click, a load or a removal has changed them. The audit lists no conflict for that.
- A wildcard stands for all 220 codes, and isn't hidden while any is left for it. So a conflict or a warning may be shown with a rare key, such as `Pad7`, or with a bare code.
- Each modifier key that a pattern tests adds 2 to its strictness, and "either side" adds 1 for the pair.
- A longer binding never hides a shorter one, since a timeout still runs the shorter.
- A hidden binding has one conflict, which names the winner for one of its inputs, and its ties and waits aren't listed. A tie that a more specific binding always settles isn't a conflict.
- An audit with focus flags judges what's hidden or ambiguous by the contexts that have at most one of them on, and gives no other context. A tie or a wait is left out only if none of those shows it. It keeps the plain audit's strokes and context if that's one of them.
- A binding that only wins with two focus flags on is hidden, as `F2 when editor` is beside `F2 when editor !terminal`. So focus flags can add a `:hidden` conflict, which replaces that binding's ties and waits.
- An audit doesn't list a binding that itself requires two focus flags, such as `F2 when editor terminal`, even if a copy hides it.
- `Conflict.happens_in` tries only the conflict's own input. So for `:hidden` it says that the binding loses there, and only the audit says that it can never run.
- Names in a pattern may be in any case. `Control`, `Option`, `Cmd`, `Super`, `Win`, `Return`, `Esc` and `Del` are read too, but never printed.
- A pattern that names a modifier key twice in one stroke is refused, and a `Condition` with a flag both on and off panics where it's made.
- A removal takes every binding with the given command, a pattern that means the same, and exactly the given condition. A pattern or a condition that's left out matches any. The rest keep their order, and positions close up.
- A name is case-sensitive, begins with an ASCII letter, and goes on with those, digits, `_`, `.` or `-`. It stands for one command or one flag, which has no other. Giving the same name to the same thing again changes nothing, and a command and a flag may share a name.
- `bind`, `unbind` and `when` are in lower case, and can also be names. A rule's second word is always its command, and the first `when` after that ends its pattern.
- Only spaces and tabs separate a rule's words, so a form feed or a lone CR is part of a word. A byte order mark at the start of a text is ignored.
- A bad line's first problem is its leftmost, even within one stroke, and so is that of a pattern that an application gives as text. An offending flag is given without its `!`.
- A line isn't warned of for losing to another line of the same text, since a saved text would then warn of every deliberate special case at each load.
- A warning's positions are those after the load. A binding that the text removed and bound again counts as the text's own.
- Every `unbind` that removes nothing is warned of, including a saved text's `unbind *` over an empty keymap.
- A binding is printed as its position if its command or any flag that it tests has no name, and a context is printed wholly in hex if any flag that's on has none.
- Saving fails at the first binding whose command or tested flag has no name.
