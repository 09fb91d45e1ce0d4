# Notes

## Open questions
- **What makes one match more specific than another?** SPEC.md doesn't say. Here it's more strokes, then more named keys (not `*`), then more context flags, and then stricter modifiers. So `Shift?+Left` with a selection beats a plain `Left`, and a global `Ctrl+S` beats a terminal's `Ctrl+*`.
- **Should a finished shortcut wait for a longer one that begins the same way?** Here it always does, until the next stroke or the application's timeout, even if the short one asks for more context. The audit reports each such pair as ambiguous.
- **What becomes of the strokes of a sequence that breaks off?** Here the longest finished shortcut at its front runs, or else its first stroke is handed back, and the rest are matched afresh. So `Ctrl+K` and then `Ctrl+S` still saves. Some editors swallow both.
- **Which context judges a stroke that was held?** Here it's the context and the keymap at the call that resolves it. So if I press `Ctrl+K` in the editor, where it begins a sequence, and then click on the terminal, the timeout runs the terminal's `Ctrl+K`. The audit lists no conflict for that. An application avoids it by flushing before it changes the context. The alternative is to hand held strokes back when the context changes.
- **Should a conflict's strokes use only keys that a keyboard has?** Here a wildcard stands for all 220 codes. So a conflict may be shown with a rare key, such as `Pad7` for `Ctrl+*` once the letters and digits are bound, or with a bare code. A wildcard isn't hidden while any code is left for it. The alternative is for the application to tell the audit which keys it has.

## Rules that must always hold
1. No keystroke is lost, doubled or reordered. Each is consumed by one command or handed back.
2. The most specific binding that matches wins, and of equals, the one added last.
3. A command never runs for keys that I didn't press, or outside the context that it requires.
4. A special case is never beaten by a more general binding, whichever was added first.
5. A keystroke is held back only while a longer binding could still match, and handling it never allocates.
6. Each conflict that the audit reports really happens with the strokes and the context that it gives.
7. The audit misses no binding that is hidden or ambiguous, and never calls a binding hidden if it can run.
8. No keymap makes the audit panic.

## Other rules
- Each modifier key that a pattern tests adds 2 to its strictness, and "either side" adds 1 for the pair.
- A longer binding never hides a shorter one, since a timeout still runs the shorter.
- A hidden binding has one conflict, which names the winner for one of its inputs, and its ties and waits aren't listed. A tie that a more specific binding always settles isn't a conflict.
- `Conflict.happens_in` tries only the conflict's own input. So for `:hidden` it says that the binding loses there, and only the audit says that it can never run.
- Names in a pattern may be in any case. `Control`, `Option`, `Cmd`, `Super`, `Win`, `Return`, `Esc` and `Del` are read too, but never printed.
- A pattern that names a modifier key twice in one stroke is refused, and a `Condition` with a flag both on and off panics where it's made.
- A binding can't be removed. Build a new keymap, which a Matcher can switch to at any time.
