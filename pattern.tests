import ./model { PlainStep, PlainSteps, pattern_of, sequence_of }
import ./stroke { ctrl, left_alt, left_ctrl, left_shift, right_ctrl, shift }

fn fits(step: Step, key: Key, modifiers: Modifiers) -> Bool {
  Pattern(step).matches(sequence_of([Stroke(key, modifiers)]))
}

test "either Ctrl is the left one, the right one or both, and nothing else" {
  step = Step { key: 4, either: ctrl }
  expect fits(step, 4, each(left_ctrl, right_ctrl, ctrl))
  expect not fits(step, 4, each(0, left_ctrl | left_shift)) and not fits(step, 5, left_ctrl)
}

test "a wildcard takes any key, and an ignored modifier may be up or down" {
  step = Step { key: none, held: left_alt, ignored: shift }
  expect fits(step, each(4, 0xdf), left_alt | each(0, left_shift, shift))
  expect not fits(step, 4, left_shift)
}

test "a pattern doesn't match fewer strokes or more, even if it tests no bits" {
  anything = Step { key: none, ignored: 0xff }
  size = each(0..=4)
  strokes = sequence_of(List.filled(size, Stroke(4)))
  expect Pattern(anything).then(anything).matches(strokes) == (size == 2)
}

test "a pattern gives back its steps" (steps: PlainSteps) {
  pattern = pattern_of(steps)
  expect List.filled_by(pattern.size, i => pattern.at(i)) == steps.map(step => step.step())
}

fn strokes_to_try(step: PlainStep, other_key: Key) -> List<Stroke> {
  [step.key else other_key, other_key].flat_map(key => List.filled_by(256, i => Stroke(key, u8(i))))
}

test "each lane agrees with the plain rule, for all modifiers" (steps: PlainSteps, other: Key) {
  pattern = pattern_of(steps)
  fitting = steps.filter_map(step => {
    strokes_to_try(step, other).first_where(stroke => step.allows(stroke))
  })

  for i, step in steps {
    var strokes = copy fitting
    for stroke in strokes_to_try(step, other) {
      strokes[i] = stroke
      expect pattern.matches(sequence_of(strokes)) == step.allows(stroke)
    }
  }
}
