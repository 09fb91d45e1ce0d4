import ./model { PlainSteps, pattern_of, sequence_of }
import ./stroke { Stroke, ctrl, left_alt, left_meta, right_alt, right_ctrl, shift }

test "a step is its modifiers and then its key" {
  expect parse_step("S") == Step { key: 0x16 }
  expect parse_step("Ctrl+S") == Step { key: 0x16, either: ctrl }
  expect parse_step("rctrl+LCMD+s") == Step { key: 0x16, held: right_ctrl | left_meta }
  expect parse_step("Shift?+Left") == Step { key: 0x50, ignored: shift }
  expect parse_step("LAlt+RAlt?+*") == Step { key: none, held: left_alt, ignored: right_alt }
}

// The bits are those of a USB keyboard's report.
test "every name of a modifier means its own keys, on each side" {
  (name, printed, left, right) = each(
    ("Ctrl", "Ctrl", u8(0x01), u8(0x10)),
    ("Control", "Ctrl", 0x01, 0x10),
    ("Shift", "Shift", 0x02, 0x20),
    ("Alt", "Alt", 0x04, 0x40),
    ("Option", "Alt", 0x04, 0x40),
    ("Meta", "Meta", 0x08, 0x80),
    ("Cmd", "Meta", 0x08, 0x80),
    ("Super", "Meta", 0x08, 0x80),
    ("Win", "Meta", 0x08, 0x80),
  )

  for (form, step) in [
    ("#+A", Step { key: 4, either: left | right }),
    ("L#+A", Step { key: 4, held: left }),
    ("R#+A", Step { key: 4, held: right }),
    ("#?+A", Step { key: 4, ignored: left | right }),
    ("L#?+A", Step { key: 4, ignored: left }),
    ("R#?+A", Step { key: 4, ignored: right }),
  ] {
    text = form.replace("#", name)
    expect parse_step(text) == step and parse_step(text.upper_ascii()) == step
    expect step_text(step) == form.replace("#", printed)
  }
}

test "text is printed in one order and one spelling" {
  expect "{parse_pattern("  cmd+control+esc\tshift?+* 0x87")}" == "Ctrl+Meta+Escape Shift?+* 0x87"
  expect "{sequence_of([Stroke(4, ctrl), Stroke(5)])}" == "LCtrl+RCtrl+A B"
}

test "bad text is refused, with the part that's wrong" {
  expect parse_pattern(" ") fails :no_strokes
  expect parse_pattern("A B C D E") fails :too_many_strokes
  expect parse_pattern("Ctrl+Blue") fails :unknown_key("Blue")
  expect parse_pattern("Ctrl") fails :unknown_key("Ctrl")
  expect parse_pattern("Ctrl+") fails :unknown_key("")
  expect parse_pattern("+A") fails :unknown_modifier("")
  expect parse_pattern("Ctrl??+A") fails :unknown_modifier("Ctrl??")
  expect parse_pattern("A Hyper+A") fails :unknown_modifier("Hyper")
  expect parse_pattern("Ctrl+LCtrl?+A") fails :repeated_modifier("LCtrl?")
}

test "a pattern's text reads back as the same pattern" (steps: PlainSteps) {
  expect Pattern.parse("{pattern_of(steps)}") == pattern_of(steps)
}

test "a stroke's text is a pattern for just that stroke" (pressed: Stroke) {
  pattern = Pattern.parse("{pressed}")
  expect pattern.value == pressed.bits and pattern.mask == 0xffff and pattern.either == 0
}

test "a stroke can be made from a key's name" {
  expect Stroke.named("f1", shift) == Stroke(0x3a, shift) and Stroke.named("Shift") is none
}

test "an error's text names the part that's wrong" {
  expect "{ParseError.unknown_key("Blue")}" == `there's no key named "Blue"`
  expect "{ParseError.unknown_modifier("Hyper")}" == `there's no modifier named "Hyper"`
  expect "{ParseError.repeated_modifier("LAlt")}"
    == `"LAlt" names a modifier key that the stroke already has`
  expect "{ParseError.no_strokes}" == "a shortcut needs at least one stroke"
  expect "{ParseError.too_many_strokes}" == "a shortcut can have at most 4 strokes"
}
