// Finds the command that a keystroke means, among hundreds of keyboard shortcuts.
//
// Put the bindings in a Keymap, push each Stroke into a Matcher, and ask it for each Outcome.
// `Keymap.audit` lists the bindings that are hidden or ambiguous. With Names for the commands and
// the flags, `Keymap.load` and `Keymap.save` let users change their shortcuts in a text.

// The `must` line that has every guard proved is in proved.stet. If it were here, each caller's
// release would have to prove them again, and some need the package's claims. For the same reason,
// the code that callers run has no `proved require`.

pub module

import ./audit
import ./keymap
import ./loading
import ./matcher
import ./names
import ./notation
import ./pattern
import ./rules
import ./saving
import ./stroke
import ./trigger

pub type Key = stroke.Key
pub type Modifiers = stroke.Modifiers
pub type Stroke = stroke.Stroke
pub type Sequence = stroke.Sequence
pub type StrokeCount = stroke.StrokeCount
pub type Step = pattern.Step
pub type Pattern = pattern.Pattern
pub type PatternSize = pattern.PatternSize
pub type ParseError = notation.ParseError
pub type Context = trigger.Context
pub type Condition = trigger.Condition
pub type Trigger = trigger.Trigger
pub type Binding<Command: Plain> = keymap.Binding<Command>
pub type Selector<Command: Plain> = keymap.Selector<Command>
pub type Keymap<Command: Plain> = keymap.Keymap<Command>
pub type Matcher = matcher.Matcher
pub type Outcome<Command: Plain> = matcher.Outcome<Command>
pub type Conflict = audit.Conflict
pub type ConflictKind = audit.ConflictKind
pub type ContextFlag = names.ContextFlag
pub type Names<Command: Plain + Equal> = names.Names<Command>
pub type NameError = names.NameError
pub type LoadError = rules.LoadError
pub type BadLine = rules.BadLine
pub type LineProblem = rules.LineProblem
pub type Warning = loading.Warning
pub type WarningKind = loading.WarningKind
pub type Loss = audit.Loss
pub type SaveError = saving.SaveError

pub const max_strokes: Int = stroke.max_strokes

pub const left_ctrl: Modifiers = stroke.left_ctrl
pub const left_shift: Modifiers = stroke.left_shift
pub const left_alt: Modifiers = stroke.left_alt
pub const left_meta: Modifiers = stroke.left_meta
pub const right_ctrl: Modifiers = stroke.right_ctrl
pub const right_shift: Modifiers = stroke.right_shift
pub const right_alt: Modifiers = stroke.right_alt
pub const right_meta: Modifiers = stroke.right_meta
pub const ctrl: Modifiers = stroke.ctrl
pub const shift: Modifiers = stroke.shift
pub const alt: Modifiers = stroke.alt
pub const meta: Modifiers = stroke.meta
