# Notes

## Open questions
There are none.

## Rules that must always hold
1. No keystroke is lost, doubled or reordered. Each is consumed by one command or handed back.
2. The most specific binding that matches wins, and of equals, the one added last. So a special case is never beaten by a more general binding.
3. A command never runs for keys that I didn't press, or outside the context that it requires.
4. A keystroke is held back only while a longer binding could still match, and handling it never allocates.
5. Each conflict and each warning of a loss really happens with the strokes and the context that it gives.
6. The audit misses no binding that is hidden or ambiguous, and never calls a binding hidden if it can run.
7. I'm warned of every binding from before the load that takes my new shortcut for another command.
8. Which bits I give my flags doesn't change which conflicts and warnings I get, apart from the input that shows each and a hidden binding's winner there.
9. No keymap makes the audit panic, and no text makes a load panic.
10. A text applies whole or not at all, and afterwards the keymap matches and audits just like a new one given the resulting bindings in order.
11. Loading what I saved, over any keymap, gives back exactly the saved bindings in order.
12. A removal never takes a binding of a command that I didn't name, unless I asked for any command.
13. A program that uses the package as the README shows can be released.

## Other rules
### Matching and removing
- In ranking modifiers, each modifier key that a pattern tests counts 2, and "either side" counts 1 for the pair.
- A finished shortcut waits for a longer one that begins the same way even if the short one asks for more context.
- Held strokes stay held through a load or a removal.
- A removal compares patterns by what they match, and not by how they're spelled.

### Conflicts and warnings
- A wildcard stands for all 220 codes, and isn't hidden while any is left for it. So a conflict or a warning may be shown with a rare key, such as `Pad7`, or with a bare code.
- A longer binding never hides a shorter one, since a timeout still runs the shorter. A wait is a conflict, but never a warning.
- A hidden binding has one conflict, which names the winner for one of its inputs, and its ties and waits aren't listed. A tie that a more specific binding always settles isn't a conflict.
- Focus flags can add a `:hidden` conflict, for a binding that only wins with two of them on, as `F2 when editor` does beside `F2 when editor !terminal`.
- With focus flags, a conflict keeps the plain audit's strokes and context if that context is possible.
- `Conflict.happens_in` tries only the conflict's own input. So for `:hidden` it says that the binding loses there, and only the audit says that it can never run.
- Warnings are ordered by line and then by winner, and their positions are those after the load. A binding that the text removed and bound again counts as the text's own.
- A saved text's `unbind *` is warned of like any other if the keymap was empty.
- `describe` gives a binding's position if its command or a flag that it tests has no name, and gives a context wholly in hex if a flag that's on has none. It words an empty context as "with no flags on", which plain printing gives in hex.

### Reading and saving text
- Names in a pattern may be in any case. `Control`, `Option`, `Cmd`, `Super`, `Win`, `Return`, `Esc` and `Del` are read too, but never printed.
- A stroke that names a modifier key twice is refused, and a `Condition` can't have a flag both on and off.
- A command's or a flag's name is case-sensitive, begins with an ASCII letter, and goes on with those, digits, `_`, `.` or `-`. It stands for one command or one flag, which has no other. Giving the same name to the same thing again changes nothing, and a command and a flag may share a name.
- `bind`, `unbind` and `when` are in lower case, and can also be names. A rule's second word is always its command, and the first `when` after that ends its pattern.
- Only spaces and tabs separate a rule's words, so a form feed or a lone CR is part of a word. Any ASCII white space separates the strokes of a pattern that an application gives. A byte order mark at the start of a text is ignored.
- A line or a pattern is refused for its leftmost problem, even within one stroke. A bad line gives any offending word, and a flag without its `!`.
- Saving fails with the position of the first binding whose command or tested flag has no name.
