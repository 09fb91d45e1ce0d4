// The rules again, the slow and obvious way, for the tests to compare with. Nothing here matches by
// a mask, and the package is only called to convert values.

import ./pattern { Pattern, Step }
import ./stroke { Key, Sequence, Stroke }
import ./trigger { Condition, Trigger }

// What's asked of one modifier key.
pub type Need = off | on | ignored

// What's asked of a modifier's left and right keys.
pub type Pair = either | sides(Need, Need)

// The pairs are Ctrl, Shift, Alt and Meta.
pub data PlainStep { key: Key?, pairs: [Pair; 4] }

pub fn is_set(bits: u64, index: Int) -> Bool { bits / u64(2).pow(index) % 2 == 1 }

pub fn Need.allows(self, is_on: Bool) -> Bool {
  match self {
    :off => not is_on
    :on => is_on
    :ignored => true
  }
}

pub fn Pair.allows(self, is_left_down: Bool, is_right_down: Bool) -> Bool {
  match self {
    :either => is_left_down or is_right_down
    :sides(left, right) => left.allows(is_left_down) and right.allows(is_right_down)
  }
}

pub fn PlainStep.allows(self, stroke: Stroke) -> Bool {
  if @key is some(key) and key != stroke.key() { return false }
  down = u64(stroke.modifiers())
  for i, pair in @pairs {
    if not pair.allows(is_set(down, i), is_set(down, i + 4)) { return false }
  }

  true
}

pub fn PlainStep.step(self) -> Step {
  var held: u8 = 0, either: u8 = 0, ignored: u8 = 0
  for i, pair in @pairs {
    match pair {
      :either => either += 0x11 << i
      :sides(left, right) => for (need, bit) in [(left, u8(1) << i), (right, u8(16) << i)] {
        if need == :on { held += bit }
        if need == :ignored { ignored += bit }
      }
    }
  }

  Step { key: @key, held, either, ignored }
}

pub type PlainSteps = List<PlainStep> where 1 <= it.size <= 4

pub fn pattern_of(steps: [PlainStep]) -> Pattern {
  var pattern = Pattern(steps[0].step())
  for step in steps[1..] { pattern = pattern.then(step.step()) }
  pattern
}

pub fn sequence_of(strokes: [Stroke]) -> Sequence {
  var sequence = Sequence()
  for stroke in strokes { sequence = sequence.then(stroke) }
  sequence
}

// Reads strokes such as "LCtrl+K A". A modifier with no side is the left one.
pub fn typed(text: Str) -> Sequence {
  Sequence.from_bits(Pattern.parse(text).value) else panic("{text} has a wildcard")
}

pub fn list_of(sequence: Sequence) -> List<Stroke> {
  List.filled_by(sequence.size(), i => sequence.at(i))
}

pub type Flag = Int where 0 <= it < 64

// Most tests use just these, so that they can try every context.
pub const few_flags: [Flag; 3] = [0, 31, 63]

// `flags` has each flag that's tested, and whether it has to be on.
pub data PlainTrigger { steps: PlainSteps, flags: Map<Flag, Bool> }

pub fn PlainTrigger.trigger(self) -> Trigger {
  var on: u64 = 0, off: u64 = 0
  for flag, is_on in @flags {
    if is_on { on += u64(1) << flag } else { off += u64(1) << flag }
  }

  Trigger { pattern: pattern_of(@steps), condition: Condition { on, off } }
}

// Whether the context fits, and the strokes fit the first few steps.
pub fn PlainTrigger.begins_with(self, strokes: [Stroke], context: u64) -> Bool {
  if strokes.size > @steps.size { return false }
  for flag, is_on in @flags {
    if is_set(context, flag) != is_on { return false }
  }

  for i, stroke in strokes {
    if not @steps[i].allows(stroke) { return false }
  }

  true
}

pub fn PlainTrigger.allows(self, strokes: [Stroke], context: u64) -> Bool {
  strokes.size == @steps.size and @begins_with(strokes, context)
}

pub fn PlainTrigger.specificity(self) -> (Int, Int, Int, Int) {
  keys = @steps.count(step => step.key is not none)
  (@steps.size, keys, @flags.size, @steps.sum(step => step.pairs.sum(pair => pair.strictness())))
}

fn Pair.strictness(self) -> Int {
  match self {
    :sides(:ignored, :ignored) => 0
    :either => 1
    :sides(:ignored, _) | :sides(_, :ignored) => 2
    :sides(_, _) => 4
  }
}

pub fn all_pairs() -> List<Pair> {
  Need.all.flat_map(left => Need.all.map(right => Pair.sides(left, right))) + [Pair.either]
}

pub fn all_contexts(flags: [Flag] = few_flags) -> List<u64> {
  var contexts: List<u64> = [0]
  for flag in flags {
    contexts.append(contexts.map(context => context + (u64(1) << flag)))
  }

  contexts
}

pub fn has_one_focus_at_most(context: u64, focus: u64) -> Bool {
  var focused = 0
  for flag in 0..64 {
    if is_set(focus, flag) and is_set(context, flag) { focused += 1 }
  }

  focused <= 1
}

// Returns the position of the most specific trigger that matches, and of equals, the last.
pub fn winner(triggers: [PlainTrigger], strokes: [Stroke], context: u64) -> Int? {
  var best: Int? = none
  for i, trigger in triggers {
    if not trigger.allows(strokes, context) { continue }
    if best is some(other) and triggers[other].specificity() > trigger.specificity() { continue }
    best = i
  }

  best
}

// Whether some trigger begins with these strokes, and has more to come.
pub fn may_continue(triggers: [PlainTrigger], strokes: [Stroke], context: u64) -> Bool {
  triggers.any(
    trigger => trigger.steps.size > strokes.size and trigger.begins_with(strokes, context)
  )
}
