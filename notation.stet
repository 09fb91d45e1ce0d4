// Patterns and strokes as text, such as "Ctrl+K Shift?+*".

import ./keys
import ./pattern { Pattern, Step }
import ./stroke { Modifiers, max_strokes }

pub type ParseError =
  | no_strokes
  | too_many_strokes
  | unknown_key(Text)
  | unknown_modifier(Text)
  | repeated_modifier(Text)

ParseError is Shown {
  fn text(self) -> Text {
    match self {
      :no_strokes => "a shortcut needs at least one stroke"
      :too_many_strokes => "a shortcut can have at most {max_strokes} strokes"
      :unknown_key(name) => "there's no key named \"{name}\""
      :unknown_modifier(name) => "there's no modifier named \"{name}\""
      :repeated_modifier(name) => "\"{name}\" names a modifier key that the stroke already has"
    }
  }
}

const modifier_names: [(Str, Modifiers); 4] = [
  ("Ctrl", stroke.ctrl),
  ("Shift", stroke.shift),
  ("Alt", stroke.alt),
  ("Meta", stroke.meta),
]

// The leftmost of a pattern's words that can't be taken, and why.
pub data BadWord { word: Text, problem: ParseError }

pub fn parse_pattern(text: Str) -> Pattern fails ParseError {
  parsed = parse_words(text.words()) catch bad { fail bad.problem }
  parsed else fail :no_strokes
}

// Reads a step from each word, and returns none if there are no words. The caller does the
// splitting, since a user's rule has fewer separators than an application's text.
pub fn parse_words<Words: Iterator of Str>(take words: Words) -> Pattern?
    fails BadWord | Words.Failure {
  var parsed: Pattern? = none
  for word in take words {
    if parsed?.size == max_strokes { fail BadWord { word, problem: :too_many_strokes } }
    step = parse_step(word) catch problem { fail BadWord { word, problem } }
    parsed = if parsed is some(front) { front.then(step) } else { Pattern(step) }
  }

  parsed
}

fn parse_step(word: Str) -> Step fails ParseError {
  (modifiers, key_name) = match word.cut_last('+') {
    (front, some(name)) => (parse_modifiers(front), name)
    (name, none) => (Step { key: none }, name)
  }

  if key_name == "*" { return modifiers }
  Step { ..modifiers, key: keys.find(key_name) else fail :unknown_key(key_name) }
}

// Returns a step with these modifiers, and any key.
fn parse_modifiers(text: Str) -> Step fails ParseError {
  var step = Step { key: none }
  for name in text.split('+') {
    named = find_modifier(name.trim_suffix("?")) else fail :unknown_modifier(name)
    if (named & (step.held | step.either | step.ignored)) != 0 { fail :repeated_modifier(name) }

    if name.ends_with("?") {
      step.ignored |= named
    } else if named >> 4 == (named & 0xf) {
      step.either |= named
    } else {
      step.held |= named
    }
  }

  step
}

// "Ctrl" is both of its keys, and "LCtrl" and "RCtrl" are one each.
fn find_modifier(name: Str) -> Modifiers? {
  lower = name.lower_ascii()
  if lower.strip_prefix("l") is some(rest) { return (try find_pair(rest)) & 0x0f }
  if lower.strip_prefix("r") is some(rest) { return (try find_pair(rest)) & 0xf0 }
  find_pair(lower)
}

table find_pair(name: Str) -> Modifiers? {
  "ctrl" or "control"                 => stroke.ctrl
  "shift"                             => stroke.shift
  "alt" or "option"                   => stroke.alt
  "meta" or "cmd" or "super" or "win" => stroke.meta
  else                                => none
}

pub fn step_text(step: Step) -> Text {
  var text = ""
  for (name, pair) in modifier_names {
    if (step.either & pair) != 0 {
      text.add("{name}+")
    } else if (step.ignored & pair) == pair {
      text.add("{name}?+")
    } else {
      for (side, bit) in [("L", pair & 0x0f), ("R", pair & 0xf0)] {
        if (step.held & bit) != 0 { text.add("{side}{name}+") }
        if (step.ignored & bit) != 0 { text.add("{side}{name}?+") }
      }
    }
  }

  text + if step.key is some(key) { keys.name_of(key) } else { "*" }
}
