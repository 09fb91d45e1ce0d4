import ./model { list_of }

test "a stroke is its key below its modifiers" {
  expect Stroke(0x16, left_ctrl | right_shift).bits == 0x2116
}

test "sixteen bits are a stroke exactly when their low byte is a key" {
  for bits in 0..=0xffff {
    stroke = Stroke.from_bits(u16(bits))
    expect (stroke is not none) == (4 <= bits % 256 <= 223)
    if stroke is some(found) { expect Stroke(found.key(), found.modifiers()) == found }
  }
}

test "four strokes fill a word, from its low end" {
  var sequence = Sequence()
  for key in [Key(4), 5, 6, 7] { sequence = sequence.then(Stroke(key, right_meta)) }
  expect sequence.bits == 0x8007_8006_8005_8004 and sequence.size() == 4
}

test "a word with a gap or a bad key isn't a sequence" {
  expect Sequence.from_bits(each(0x0004_0000, 0x0100, 0x00e0_0004, 0x0004_0000_0004_0004)) is none
}

test "a sequence behaves like a short list" (strokes: List<Stroke>, count: StrokeCount) {
  expected = strokes.first_items(max_strokes)
  var sequence = Sequence()
  for stroke in expected { sequence = sequence.then(stroke) }

  cut = min(count, expected.size)
  expect list_of(sequence) == expected and sequence.is_empty() == expected.is_empty()
  expect list_of(sequence.first(count)) == expected[..cut]
  expect list_of(sequence.after(count)) == expected[cut..]
  expect Sequence.from_bits(sequence.bits) == sequence
}
