import ./model { PlainSteps, pattern_of, sequence_of }
import ./stroke { Stroke, ctrl, left_alt, left_meta, right_alt, right_ctrl, shift }

test "a step is its modifiers and then its key" {
  expect parse_step("S") == Step { key: 0x16 }
  expect parse_step("Ctrl+S") == Step { key: 0x16, either: ctrl }
  expect parse_step("rctrl+LCMD+s") == Step { key: 0x16, held: right_ctrl | left_meta }
  expect parse_step("Shift?+Left") == Step { key: 0x50, ignored: shift }
  expect parse_step("LAlt+RAlt?+*") == Step { key: none, held: left_alt, ignored: right_alt }
}

test "text is printed in one order and one spelling" {
  expect "{parse_pattern("  cmd+control+esc\tshift?+* 0x87")}" == "Ctrl+Meta+Escape Shift?+* 0x87"
  expect "{sequence_of([Stroke(4, ctrl), Stroke(5)])}" == "LCtrl+RCtrl+A B"
}

test "bad text is refused, with the part that's wrong" {
  expect parse_pattern(" ") fails :no_strokes
  expect parse_pattern("A B C D E") fails :too_many_strokes
  expect parse_pattern("Ctrl+Blue") fails :unknown_key("Blue")
  expect parse_pattern("Ctrl") fails :unknown_key("Ctrl")
  expect parse_pattern("Ctrl+") fails :unknown_key("")
  expect parse_pattern("+A") fails :unknown_modifier("")
  expect parse_pattern("Ctrl??+A") fails :unknown_modifier("Ctrl??")
  expect parse_pattern("A Hyper+A") fails :unknown_modifier("Hyper")
  expect parse_pattern("Ctrl+LCtrl?+A") fails :repeated_modifier("LCtrl?")
}

test "a pattern's text reads back as the same pattern" (steps: PlainSteps) {
  expect Pattern.parse("{pattern_of(steps)}") == pattern_of(steps)
}

test "a stroke's text is a pattern for just that stroke" (pressed: Stroke) {
  pattern = Pattern.parse("{pressed}")
  expect pattern.value == pressed.bits and pattern.mask == 0xffff and pattern.either == 0
}

test "a stroke can be made from a key's name" {
  expect Stroke.named("f1", shift) == Stroke(0x3a, shift) and Stroke.named("Shift") is none
}

test "an error's text names the part that's wrong" {
  expect "{ParseError.unknown_key("Blue")}" == `there's no key named "Blue"`
  expect "{ParseError.too_many_strokes}" == "a shortcut can have at most 4 strokes"
}
