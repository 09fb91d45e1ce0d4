// The text in which users change their shortcuts. It has a rule on each line:
//
//     bind COMMAND PATTERN [when FLAGS]
//     unbind COMMAND [PATTERN] [when FLAGS]

import error
import ./keymap { Binding, Selector }
import ./names { Names }
import ./notation { ParseError, parse_step }
import ./pattern { Pattern }
import ./stroke { max_strokes }
import ./trigger { Condition, Trigger }

// Each does what one of a keymap's calls does: `add`, `remove` or `remove_any_command`.
pub type Action<Command: Plain> =
  | bind(Binding<Command>)
  | unbind(Selector<Command>)
  | unbind_any_command(Pattern?, Condition?)

pub fn Action.removes<Command: Plain + Equal>(self, binding: Binding<Command>) -> Bool {
  match self {
    :bind(_) => false
    :unbind(selector) => selector.selects(binding)
    :unbind_any_command(pattern, condition) => binding.has_exactly(pattern, condition)
  }
}

// Lines are numbered from 1.
pub data Rule<Command: Plain> { line: Size, action: Action<Command> }

// What's wrong with a line, and the offending word if there is one.
pub type LineProblem =
  | unknown_verb(Text)
  | no_command
  | unknown_command(Text)
  | no_pattern
  | bad_stroke(ParseError)
  | extra_stroke(Text)
  // Nothing follows `when`, or a `!`.
  | no_flag
  | unknown_flag(Text)
  | repeated_flag(Text)

LineProblem is Shown {
  fn text(self) -> Text {
    message = match self {
      :unknown_verb(word) => "a rule begins with bind or unbind, and not \"{word}\""
      :no_command => "a command is missing"
      :unknown_command(name) => "there's no command named \"{name}\""
      :no_pattern => "a shortcut is missing"
      :bad_stroke(problem) => "{problem}"
      :extra_stroke(word) => "{ParseError.too_many_strokes}, so \"{word}\" is one too many"
      :no_flag => "a flag's name is missing"
      :unknown_flag(name) => "there's no flag named \"{name}\""
      :repeated_flag(name) => "the flag \"{name}\" is given twice"
    }

    // A word may hold a stray CR or an escape, which would garble the message on a terminal.
    error.printable(message, Int.max_value())
  }
}

pub data BadLine { line: Size, problem: LineProblem }

BadLine is Shown {
  fn text(self) -> Text { "line {@line}: {@problem}" }
}

// Every bad line of a text, in order, each with its leftmost problem.
pub data LoadError { lines: List<BadLine> }

LoadError is Shown {
  fn text(self) -> Text { @lines.map(bad => "{bad}").join("\n") }
}

const separators = ascii_set(" \t")

pub fn parse_rules<Command: Plain + Equal>(text: Str, names: Names<Command>) -> List<Rule<Command>>
    fails LoadError {
  var rules = List<Rule<Command>>(), bad = List<BadLine>()
  for index, content in text.lines() {
    line = index + 1
    words = content.cut('#').0.split_in(separators).filter(word => not word.is_empty())
    verb = words.first() else continue
    action = parse_action(verb, words[1..], names) catch problem {
      bad.push(BadLine { line, problem })
      continue
    }

    rules.push(Rule { line, action })
  }

  if not bad.is_empty() { fail LoadError { lines: bad } }
  rules
}

fn parse_action<Command: Plain + Equal>(
  verb: Str,
  words: [Str],
  names: Names<Command>,
) -> Action<Command> fails LineProblem {
  // An `unbind` is for the command that it names, and for any only if it says `*`.
  claim if succeeds and result is :unbind(selector) {
    words.first() is some(word) and names.command(word) == some(selector.command)
  }

  claim if succeeds and result is :unbind_any_command(_, _) { words.first() == "*" }

  if verb != "bind" and verb != "unbind" { fail :unknown_verb(verb) }
  name = words.first() else fail :no_command

  // A command or a flag may be named `when` too, but no key is.
  when = words[1..].find("when")
  strokes = if when is some(at) { words[1..at + 1] } else { words[1..] }
  flags: [Str]? = if when is some(at) { words[at + 2..] } else { none }

  if verb == "unbind" and name == "*" {
    return :unbind_any_command(parse_strokes(strokes), parse_flags(flags, names))
  }

  command = names.command(name) else fail :unknown_command(name)
  if verb == "unbind" {
    pattern = parse_strokes(strokes)
    return :unbind(Selector { command, pattern, condition: parse_flags(flags, names) })
  }

  pattern = parse_strokes(strokes) else fail :no_pattern
  condition = parse_flags(flags, names) else Condition {}
  :bind(Binding { trigger: Trigger { pattern, condition }, command })
}

// Returns none if there are no words.
fn parse_strokes(words: [Str]) -> Pattern? fails LineProblem {
  var parsed: Pattern? = none
  for word in words {
    if parsed is some(full) and full.size == max_strokes { fail :extra_stroke(word) }
    step = parse_step(word) catch problem { fail :bad_stroke(problem) }
    parsed = if parsed is some(front) { front.then(step) } else { Pattern(step) }
  }

  parsed
}

// Reads the words after `when`, and returns none if there's no `when`.
fn parse_flags<Command: Plain + Equal>(flags: [Str]?, names: Names<Command>) -> Condition?
    fails LineProblem {
  words = try flags
  if words.is_empty() { fail :no_flag }

  var condition = Condition {}
  for word in words {
    name = word.trim_prefix("!")
    if name.is_empty() { fail :no_flag }
    flag = names.flag(name) else fail :unknown_flag(name)
    if (condition.mask() & flag) != 0 { fail :repeated_flag(name) }
    if word.starts_with("!") { condition.off |= flag } else { condition.on |= flag }
  }

  condition
}
