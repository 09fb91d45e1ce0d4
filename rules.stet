// The text in which users change their shortcuts. It has a rule on each line:
//
//     bind COMMAND PATTERN [when FLAGS]
//     unbind COMMAND [PATTERN] [when FLAGS]

import error
import ./keymap { Binding, Selector }
import ./names { Names }
import ./notation { ParseError, parse_words }
import ./pattern { Pattern }
import ./trigger { Condition, Trigger }

// Each does what one of a keymap's calls does: `add`, `remove` or `remove_any_command`.
pub type Action<Command: Plain> =
  | bind(Binding<Command>)
  | unbind(Selector<Command>)
  | unbind_any_command(Pattern?, Condition?)

pub fn Action.removes<Command: Plain + Equal>(self, binding: Binding<Command>) -> Bool {
  match self {
    :bind(_) => false
    :unbind(selector) => selector.selects(binding)
    :unbind_any_command(pattern, condition) => binding.has_exactly(pattern, condition)
  }
}

// Lines are numbered from 1.
pub data Rule<Command: Plain> { line: Size, action: Action<Command> }

// What's wrong with a line, and the offending word if there is one.
pub type LineProblem =
  | unknown_verb(Text)
  | no_command
  | unknown_command(Text)
  | no_pattern
  | bad_stroke(ParseError)
  | extra_stroke(Text)
  // Nothing follows `when`, or a `!`.
  | no_flag
  | unknown_flag(Text)
  | repeated_flag(Text)

LineProblem is Shown {
  fn text(self) -> Text {
    message = match self {
      :unknown_verb(word) => "a rule begins with bind or unbind, and not \"{word}\""
      :no_command => "a command is missing"
      :unknown_command(name) => "there's no command named \"{name}\""
      :no_pattern => "a shortcut is missing"
      :bad_stroke(problem) => "{problem}"
      :extra_stroke(word) => "{ParseError.too_many_strokes}, so \"{word}\" is one too many"
      :no_flag => "a flag's name is missing"
      :unknown_flag(name) => "there's no flag named \"{name}\""
      :repeated_flag(name) => "the flag \"{name}\" is given twice"
    }

    // A word may hold a stray CR or an escape, which would garble the message on a terminal.
    error.printable(message, Int.max_value())
  }
}

pub data BadLine { line: Size, problem: LineProblem }

BadLine is Shown {
  fn text(self) -> Text { "line {@line}: {@problem}" }
}

// Every bad line of a text, in order, each with its leftmost problem.
pub data LoadError { lines: List<BadLine> }

LoadError is Shown {
  fn text(self) -> Text { @lines.map(bad => "{bad}").join("\n") }
}

const separators = ascii_set(" \t")

pub fn parse_rules<Command: Plain + Equal>(text: Str, names: Names<Command>) -> List<Rule<Command>>
    fails LoadError {
  var rules = List<Rule<Command>>(), bad = List<BadLine>()
  for index, content in text.lines() {
    line = index + 1
    words = content.cut('#').0.split_in(separators).filter(word => not word.is_empty())
    verb = words.first() else continue
    action = parse_action(verb, words[1..], names) catch problem {
      bad.push(BadLine { line, problem })
      continue
    }

    rules.push(Rule { line, action })
  }

  if not bad.is_empty() { fail LoadError { lines: bad } }
  rules
}

fn parse_action<Command: Plain + Equal>(
  verb: Str,
  words: [Str],
  names: Names<Command>,
) -> Action<Command> fails LineProblem {
  // An `unbind` is for the command that it names, and for any only if it says `*`.
  claim if succeeds and result is :unbind(selector) {
    words.first() is some(word) and names.command(word) == some(selector.command)
  }

  claim if succeeds and result is :unbind_any_command(_, _) { words.first() == "*" }

  if verb != "bind" and verb != "unbind" { fail :unknown_verb(verb) }
  name = words.first() else fail :no_command
  (strokes, flags) = cut_at_when(words[1..])

  // The parts are read from left to right, so that a line is refused for its leftmost problem.
  if verb == "unbind" and name == "*" {
    pattern = parse_strokes(strokes)
    return :unbind_any_command(pattern, flags.map(given => parse_flags(given, names)))
  }

  command = names.command(name) else fail :unknown_command(name)
  if verb == "unbind" {
    pattern = parse_strokes(strokes)
    condition = flags.map(given => parse_flags(given, names))
    return :unbind(Selector { command, pattern, condition })
  }

  pattern = parse_strokes(strokes) else fail :no_pattern
  condition = flags.map(given => parse_flags(given, names)) else Condition {}
  :bind(Binding { trigger: Trigger { pattern, condition }, command })
}

// Returns the words before the first `when`, and those after it if there is one. A flag may be
// named `when` too, but no key is.
fn cut_at_when(words: [Str]) -> ([Str], [Str]?) {
  at = words.find("when") else return (words, none)
  (words[..at], words[at + 1..])
}

// Returns none if there are no words. Unlike an application, a user is told which is one too many.
fn parse_strokes(words: [Str]) -> Pattern? fails LineProblem {
  parse_words(WordList { rest: words }) catch bad {
    fail if bad.problem is :too_many_strokes {
      :extra_stroke(bad.word)
    } else {
      :bad_stroke(bad.problem)
    }
  }
}

// A rule's words in the form that `parse_words` takes.
type WordList { rest: [Str] }

WordList is Iterator {
  fn next(edit self) -> Str? {
    word = try @rest.first()
    @rest = @rest[1..]
    word
  }
}

// Reads the words after `when`.
fn parse_flags<Command: Plain + Equal>(words: [Str], names: Names<Command>) -> Condition
    fails LineProblem {
  if words.is_empty() { fail :no_flag }

  var condition = Condition {}
  for word in words {
    name = word.trim_prefix("!")
    if name.is_empty() { fail :no_flag }
    flag = names.flag(name) else fail :unknown_flag(name)
    if (condition.mask() & flag) != 0 { fail :repeated_flag(name) }
    if word.starts_with("!") { condition.off |= flag } else { condition.on |= flag }
  }

  condition
}
