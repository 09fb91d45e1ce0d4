import random
import ./sample { Command, binding_of, editor, sample_names, selection, terminal }
import ./stroke { max_strokes }

fn action_of(line: Str) -> Action<Command> {
  [rule] = parse_rules(line, sample_names()) else panic("\"{line}\" isn't one rule")
  rule.action
}

fn refusal_of(text: Str) -> Text {
  _ = parse_rules(text, sample_names()) catch refusal { return "{refusal}" }
  panic("\"{text}\" isn't refused")
}

test "bind takes a command, a pattern and any flags" {
  expect action_of("bind save Ctrl+S") == :bind(binding_of(:save, "Ctrl+S"))
  expect action_of("bind find * 0x87 alt?+\\ ; when !terminal selection !editor")
    == :bind(binding_of(:find, "* 0x87 Alt?+\\ ;", selection, terminal | editor))
}

test "unbind may leave out its pattern and its flags, and take any command" {
  any_key = Pattern.parse("*")
  off = Condition { off: editor }
  expect action_of("unbind cut") == :unbind(Selector { command: Command.cut })
  expect action_of("unbind *") == :unbind_any_command(none, none)
  expect action_of("unbind * *") == :unbind_any_command(any_key, none)
  expect action_of("unbind * when !editor") == :unbind_any_command(none, off)
  expect action_of("unbind cut * when !editor")
    == :unbind(Selector { command: Command.cut, pattern: any_key, condition: off })
}

test "comments, blank lines and a byte order mark are skipped, but their lines are counted" {
  text = "\u{feff}# mine\r\n\n \t\r\n\tbind \t save  F2# bind cut F3\r\nbind cut F4 #\nbind find F5"
  expect parse_rules(text, sample_names()) == [
    Rule { line: 4, action: :bind(binding_of(:save, "F2")) },
    Rule { line: 5, action: :bind(binding_of(:cut, "F4")) },
    Rule { line: 6, action: :bind(binding_of(:find, "F5")) },
  ]
  expect parse_rules("", sample_names()).is_empty()
}

test "the rules' own words can be names" {
  word = each("when", "bind", "unbind")
  var names = Names<Command>()
  names.add_command(word, :find)
  names.add_flag(word, 8)
  text = "bind {word} F3 when {word}\nunbind {word}\nunbind {word} when !{word}"
  expect parse_rules(text, names).map(rule => rule.action) == [
    :bind(binding_of(:find, "F3", 8)),
    :unbind(Selector { command: Command.find }),
    :unbind(Selector { command: Command.find, condition: Condition { off: 8 } }),
  ]
}

test "a bad line is refused for its leftmost problem" {
  (line, problem) = each<(Str, LineProblem)>(
    ("Bind nothing Foo", :unknown_verb("Bind")),
    ("save", :unknown_verb("save")),
    ("bind", :no_command),
    ("unbind # *", :no_command),
    ("bind Save Foo when", :unknown_command("Save")),
    ("bind editor", :unknown_command("editor")),
    ("bind * F4", :unknown_command("*")),
    ("unbind svae", :unknown_command("svae")),
    ("unbind when editor", :unknown_command("when")),
    ("bind find", :no_pattern),
    ("bind find when nothing", :no_pattern),
    ("bind find Ctrl+Foo when", :bad_stroke(:unknown_key("Foo"))),
    ("unbind * Hyper+A when nothing", :bad_stroke(:unknown_modifier("Hyper"))),
    ("bind find F3 When editor", :bad_stroke(:unknown_key("When"))),
    ("bind find A\u{c}B", :bad_stroke(:unknown_key("A\u{c}B"))),
    ("bind find A\rB", :bad_stroke(:unknown_key("A\rB"))),
    ("bind find A B C D E Foo", :extra_stroke("E")),
    ("bind find F3 when", :no_flag),
    ("unbind find when # editor", :no_flag),
    ("bind find F3 when ! editor", :no_flag),
    ("bind find F3 when !Editor editor editor", :unknown_flag("Editor")),
    ("bind find F3 when !!editor", :unknown_flag("!editor")),
    ("bind find F3 when editor when terminal", :unknown_flag("when")),
    ("bind find F3 when save", :unknown_flag("save")),
    ("bind find F3 when editor editor nothing", :repeated_flag("editor")),
    ("unbind * when !editor terminal editor", :repeated_flag("editor")),
  )

  expect parse_rules(line, sample_names()) fails LoadError { lines: [BadLine { line: 1, problem }] }
}

test "every bad line is printed with its number and its word" {
  text = """
    rebind
    bind
    bind Save F2
    bind save F2
    bind save
    bind save Ctrl+Foo
    bind save A B C D E
    bind save F2 when
    bind save F2 when \u{1b}[2J
    bind save F2 when editor !editor
    """

  expect refusal_of(text) == """
    line 1: a rule begins with bind or unbind, and not "rebind"
    line 2: a command is missing
    line 3: there's no command named "Save"
    line 5: a shortcut is missing
    line 6: there's no key named "Foo"
    line 7: a shortcut can have at most 4 strokes, so "E" is one too many
    line 8: a flag's name is missing
    line 9: there's no flag named "\\u\{1b}[2J"
    line 10: the flag "editor" is given twice
    """
}

test "a stroke with two mistakes is refused for the one on the left" {
  (pattern, problem) = each<(Str, ParseError)>(
    ("Crtl+Slash", :unknown_modifier("Crtl")),
    ("Crtl+", :unknown_modifier("Crtl")),
    ("Ctrl+Ctrl+Slash", :repeated_modifier("Ctrl")),
    ("Ctrl+Slash", :unknown_key("Slash")),
    ("Ctrl+Slash Crtl+S", :unknown_key("Slash")),
  )

  expect_refusal(pattern, problem)
}

test "wherever a pattern's mistakes are, it's refused for the leftmost" (seed: Int) {
  var rng = random.new(seed), strokes = List<Text>(), mistakes = List<ParseError>()
  for _ in 0..=rng.below(max_strokes) {
    var parts = List<Text>()
    for _ in 0..rng.below(4) {
      name = ["Ctrl", "Shift?", "LAlt", "Meta", "Crtl", "A", ""][rng.below(7)]
      if name is "Crtl" | "A" | "" {
        mistakes.push(:unknown_modifier(name))
      } else if parts.has(name) {
        mistakes.push(:repeated_modifier(name))
      }

      parts.push(name)
    }

    key = ["S", "*", "Slash", "Shift"][rng.below(4)]
    if key is "Slash" | "Shift" { mistakes.push(:unknown_key(key)) }
    parts.push(key)
    strokes.push(parts.join("+"))
  }

  pattern = strokes.join(" ")
  match mistakes.first() {
    some(leftmost) => expect_refusal(pattern, leftmost)
    none => expect action_of("bind cut {pattern}") == :bind(binding_of(:cut, pattern))
  }
}

test "any white space separates an application's strokes, but only spaces and tabs a rule's" {
  expect Pattern.parse(each("A\u{c}B", "A\nB")) == Pattern.parse("A B")
  expect refusal_of("bind find A\u{c}B") == `line 1: there's no key named "A\u{c}B"`
  expect refusal_of("bind find A\nB") == `line 2: a rule begins with bind or unbind, and not "B"`
}

test "a fifth stroke is refused unread, and only a rule's refusal names it" {
  expect Pattern.parse("A B C D Foo") fails :too_many_strokes
  expect refusal_of("bind find A B C D Foo")
    == `line 1: a shortcut can have at most 4 strokes, so "Foo" is one too many`
  expect_refusal("A B Foo D E", :unknown_key("Foo"))
}

test "a plus sign is never a key" { expect_refusal("Ctrl++", :unknown_modifier("")) }

// The pattern is refused for this problem, both in a user's rule and from an application.
fn expect_refusal(pattern: Str, problem: ParseError) {
  expect parse_rules("bind cut {pattern}", sample_names()) fails LoadError {
    lines: [BadLine { line: 1, problem: :bad_stroke(problem) }],
  }

  expect Pattern.parse(pattern) fails problem
}
