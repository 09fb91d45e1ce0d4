import ./helpers { conflict }
import ./matcher { Matcher, Outcome }
import ./keymap { Selector }
import ./model { typed }
import ./pattern { Pattern }
import ./trigger { Condition, Context }
import ./rules { BadLine, LoadError }
import ./sample { Command, binding_of, defaults, editor, sample_names, selection, terminal }

fn press(keymap: Keymap<Command>, stroke: Str, context: Context) -> Outcome<Command> {
  var matcher = Matcher()
  matcher.push(typed(stroke).at(0))
  matcher.next(keymap, context)
}

fn removed_nothing(line: Size) -> Warning { Warning { line, kind: :removed_nothing } }

fn loses(line: Size, binding: Size, winner: Size, strokes: Str, context: Context) -> Warning {
  Warning { line, kind: :loses(Loss { binding, winner, strokes: typed(strokes), context }) }
}

test "a user moves a shortcut, in any spelling" {
  var keymap = defaults()
  text = "unbind cut control+x\r\nbind cut alt+x when !terminal selection # mine\r\n"
  expect keymap.load(text, sample_names()).is_empty()
  expect press(keymap, "LCtrl+X", selection) == :miss(typed("LCtrl+X").at(0))

  stroke = each("LShift+Delete", "LAlt+X")
  expect press(keymap, stroke, selection) == :command(:cut, typed(stroke))
}

test "unbinding a pattern leaves the longer ones that begin with it, and positions close up" {
  var keymap = defaults()
  expect keymap.load("unbind * Ctrl+K\nbind find Ctrl+K", sample_names()).is_empty()
  expect keymap.bindings.map(binding => binding.command) == [:save, :cut, :cut, :comment, :find]
  expect press(keymap, "LCtrl+K", terminal) == :command(:find, typed("LCtrl+K"))
  expect press(keymap, "LCtrl+K", editor) == :wait
}

test "an unbind that only overlaps removes nothing, and one can undo an earlier line" {
  var keymap = defaults()
  text = "unbind save LCtrl+S\nunbind cut when selection editor\nbind find Ctrl+K\nunbind find"
  expect keymap.load(text, sample_names()) == [removed_nothing(1), removed_nothing(2)]
  expect keymap == defaults()
}

test "an unbind doesn't reach a later line" {
  var keymap = defaults()
  expect keymap.load("unbind find\nbind find F3", sample_names()) == [removed_nothing(1)]
  expect keymap.bindings == defaults().bindings + [binding_of(:find, "F3")]
}

test "a text with bad lines changes nothing" {
  var keymap = defaults()
  text = """
    unbind save
    bind Save F2

    bind find F3 when editor !editor
    bind find when editor
    bind find Ctrl+Foo
    bind * F4
    """

  expect keymap.load(text, sample_names()) fails LoadError {
    lines: [
      BadLine { line: 2, problem: :unknown_command("Save") },
      BadLine { line: 4, problem: :repeated_flag("editor") },
      BadLine { line: 5, problem: :no_pattern },
      BadLine { line: 6, problem: :bad_stroke(:unknown_key("Foo")) },
      BadLine { line: 7, problem: :unknown_command("*") },
    ],
  }

  expect keymap == defaults()
  expect press(keymap, "LCtrl+S", 0) == :command(:save, typed("LCtrl+S"))
}

test "a held stroke stays held, and is judged by the changed keymap" {
  var keymap = defaults(), matcher = Matcher()
  stroke = typed("LCtrl+K").at(0)
  matcher.push(stroke)
  expect matcher.next(keymap, editor) == :wait
  expect keymap.load("unbind comment", sample_names()).is_empty()
  expect matcher.next(keymap, editor) == :miss(stroke)
  expect matcher.next(keymap, editor) == :idle
}

test "a new binding is warned of if it loses to an old one, unless that has its command" {
  var keymap = defaults()
  expect keymap.load("bind find Ctrl+K\nbind cut Ctrl+X", sample_names())
    == [loses(1, 5, 3, "LCtrl+K", terminal)]
}

test "an old binding that no longer wins anywhere isn't warned of" {
  var keymap = defaults()
  expect keymap.load("bind find Ctrl?+K\nbind save Ctrl+K when terminal", sample_names()).is_empty()
  expect keymap.audit().filter(found => found.kind == :hidden)
    == [conflict(:hidden, 3, 6, "LCtrl+K", terminal)]
}

test "warnings are ordered by line and then by winner, with the positions after the load" {
  var keymap = defaults()
  text = "bind find Ctrl+K\nunbind find F9\nbind comment Ctrl+*\nunbind save\nunbind save"
  expect keymap.load(text, sample_names()) == [
    loses(1, 4, 2, "LCtrl+K", terminal),
    removed_nothing(2),
    loses(3, 5, 0, "LCtrl+X", selection),
    loses(3, 5, 2, "LCtrl+K", terminal),
    removed_nothing(5),
  ]
}

test "a wait isn't warned of, and nor is a loss to the text's own binding" {
  var keymap = defaults()
  text = each(
    "bind find Ctrl+S Ctrl+F",
    "bind find Ctrl+K when editor !terminal",
    "unbind clear\nbind clear Ctrl+K when terminal\nbind find Ctrl+K",
  )

  expect keymap.load(text, sample_names()).is_empty()
}

test "a line that's warned of over the defaults isn't when it's added to a saved text" {
  var keymap = defaults()
  names = sample_names()
  saved = keymap.save(names)
  expect keymap.load("bind find Ctrl+K", names) == [loses(1, 5, 3, "LCtrl+K", terminal)]
  expect keymap.load(saved + "bind find Ctrl+K", names).is_empty()
  expect press(keymap, "LCtrl+K", terminal) == :command(:clear, typed("LCtrl+K"))
}

test "loading a text again doubles its bindings, which only the audit tells of" {
  var keymap = defaults()
  for _ in 0..2 {
    expect keymap.load("bind find F3", sample_names()).is_empty()
  }

  expect keymap.bindings.size == 7
  expect keymap.audit(focus: editor | terminal).map(found => "{found}")
    == ["binding 5 is hidden by binding 6: try F3 in context 0x0"]
}

test "a # where a key could be begins a comment" {
  var keymap = defaults()
  expect keymap.load("unbind cut #", sample_names()).is_empty()
  expect keymap.bindings.map(binding => binding.command) == [:save, :clear, :comment]
}

test "a lone CR doesn't end a comment" {
  var keymap = defaults()
  expect keymap.load("# mine\runbind save", sample_names()).is_empty()
  expect keymap == defaults()
}

test "a * is any key, and not the asterisk" {
  var keymap = defaults()
  expect keymap.load("bind find *", sample_names()).is_empty()
  expect press(keymap, "A", 0) == :command(:find, typed("A"))
  expect press(keymap, "LShift+8", 0) == :miss(typed("LShift+8").at(0))
}

test "a Selector can ask for the empty condition, but an unbind with no flags takes any" {
  var keymap = defaults()
  _ = keymap.load("bind cut Ctrl+X", sample_names())

  var removed_from = copy keymap
  pattern = Pattern.parse("Ctrl+X")
  expect removed_from.remove(Selector { command: :cut, pattern, condition: Condition {} }) == 1
  expect removed_from == defaults()

  _ = keymap.load("unbind cut Ctrl+X", sample_names())
  expect keymap.bindings == [0, 2, 3, 4].map(position => defaults().bindings[position])
}

const pieces: List<Text> = [
  "bind ", "\nbind find ", "\nunbind * ", "\nunbind ", "cut ", "* ", "Ctrl+K ", "when ", "editor ",
  "!", "+", "?", "0x", "#", "\t", "\r", "\n", "é",
]

test "any text applies or changes nothing" (choices: List<u8>, noise: Text) {
  var keymap = defaults()
  text = choices.map(choice => pieces[Int(choice) % pieces.size]).join("") + each("", noise)
  names = sample_names()
  _ = keymap.load(text, names) catch refusal {
    expect not refusal.lines.is_empty() and keymap == defaults()
  }
}
