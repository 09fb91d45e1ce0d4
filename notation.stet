// Patterns and strokes as text, such as "Ctrl+K Shift?+*".

import ./keys
import ./pattern { Pattern, Step }
import ./stroke { Modifiers, max_strokes }

pub type ParseError =
  | no_strokes
  | too_many_strokes
  | unknown_key(Text)
  | unknown_modifier(Text)
  | repeated_modifier(Text)

ParseError is Shown {
  fn text(self) -> Text {
    match self {
      :no_strokes => "a shortcut needs at least one stroke"
      :too_many_strokes => "a shortcut can have at most {max_strokes} strokes"
      :unknown_key(name) => "there's no key named \"{name}\""
      :unknown_modifier(name) => "there's no modifier named \"{name}\""
      :repeated_modifier(name) => "\"{name}\" names a modifier key that the stroke already has"
    }
  }
}

const modifier_names: [(Str, Modifiers); 4] = [
  ("Ctrl", stroke.ctrl),
  ("Shift", stroke.shift),
  ("Alt", stroke.alt),
  ("Meta", stroke.meta),
]

pub fn parse_pattern(text: Str) -> Pattern fails ParseError {
  var words = text.words()
  first = words.next() else fail :no_strokes
  var parsed = Pattern(parse_step(first))
  while words.next() is some(word) {
    if parsed.size == max_strokes { fail :too_many_strokes }
    parsed = parsed.then(parse_step(word))
  }

  parsed
}

pub fn parse_step(word: Str) -> Step fails ParseError {
  (before, after) = word.cut_last('+')
  var step = if after is none { Step { key: none } } else { parse_modifiers(before) }
  key_name = after else before
  if key_name != "*" {
    step.key = keys.find(key_name) else fail :unknown_key(key_name)
  }

  step
}

// Returns a step with these modifiers, and any key.
fn parse_modifiers(text: Str) -> Step fails ParseError {
  var step = Step { key: none }
  for name in text.split('+') {
    named = find_modifier(name.trim_suffix("?")) else fail :unknown_modifier(name)
    if (named & (step.held | step.either | step.ignored)) != 0 { fail :repeated_modifier(name) }

    if name.ends_with("?") {
      step.ignored |= named
    } else if named >> 4 == (named & 0xf) {
      step.either |= named
    } else {
      step.held |= named
    }
  }

  step
}

// "Ctrl" is both of its keys, and "LCtrl" and "RCtrl" are one each.
fn find_modifier(name: Str) -> Modifiers? {
  lower = name.lower_ascii()
  if lower.strip_prefix("l") is some(rest) { return (try find_pair(rest)) & 0x0f }
  if lower.strip_prefix("r") is some(rest) { return (try find_pair(rest)) & 0xf0 }
  find_pair(lower)
}

table find_pair(name: Str) -> Modifiers? {
  "ctrl" or "control"                 => stroke.ctrl
  "shift"                             => stroke.shift
  "alt" or "option"                   => stroke.alt
  "meta" or "cmd" or "super" or "win" => stroke.meta
  else                                => none
}

pub fn step_text(step: Step) -> Text {
  var text = ""
  for (name, pair) in modifier_names {
    if (step.either & pair) != 0 {
      text.add("{name}+")
    } else if (step.ignored & pair) == pair {
      text.add("{name}?+")
    } else {
      for (side, bit) in [("L", pair & 0x0f), ("R", pair & 0xf0)] {
        if (step.held & bit) != 0 { text.add("{side}{name}+") }
        if (step.ignored & bit) != 0 { text.add("{side}{name}?+") }
      }
    }
  }

  text + if step.key is some(key) { keys.name_of(key) } else { "*" }
}
