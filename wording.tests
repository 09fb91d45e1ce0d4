import ./sample { Command, defaults, sample_names, terminal }
import ./trigger { Condition }

fn described_conflicts(keymap: Keymap<Command>, names: Names<Command>) -> List<Text> {
  keymap.audit().map(conflict => conflict.describe(keymap, names))
}

test "a conflict is printed with its bind lines, and the flags that are on" {
  var keymap = defaults()
  _ = keymap.load("bind find Ctrl?+K\nbind save Ctrl+K when terminal", sample_names())
  comment = `"bind comment Ctrl+K Ctrl+C when editor": try LCtrl+K LCtrl+C`
  expect described_conflicts(keymap, sample_names()) == [
    `"bind clear Ctrl+K when terminal" is hidden by "bind save Ctrl+K when terminal": `
      + "try LCtrl+K in context terminal",
    `"bind find Ctrl?+K" has to wait for ` + "{comment} in context editor",
    `"bind save Ctrl+K when terminal" has to wait for ` + "{comment} in context editor terminal",
  ]
}

test "a context with no flag on is printed in words" {
  var keymap = Keymap<Command>()
  _ = keymap.load("bind cut F2 when !editor\nbind find F2 when !terminal", sample_names())
  expect described_conflicts(keymap, sample_names()) == [
    `"bind cut F2 when !editor" loses a tie to "bind find F2 when !terminal": `
      + "try F2 with no flags on",
  ]
}

test "where a name is missing, a binding is its position and a context is hex" {
  var keymap = Keymap<Command>()
  keymap.bind("F2", :cut, Condition { on: terminal })
  keymap.bind("F2", :find, Condition { on: 1 << 9 })
  expect described_conflicts(keymap, sample_names())
    == [`"bind cut F2 when terminal" loses a tie to binding 1: try F2 in context 0x204`]
  expect described_conflicts(keymap, Names()) == keymap.audit().map(conflict => "{conflict}")

  var flags_only = Names<Command>()
  flags_only.add_flag("terminal", terminal)
  flags_only.add_flag("search", 1 << 9)
  expect described_conflicts(keymap, flags_only)
    == ["binding 0 loses a tie to binding 1: try F2 in context terminal search"]
}

test "a warning is printed with its line, with names or without" {
  var keymap = defaults()
  warnings = keymap.load("unbind find\nbind find Ctrl+K", sample_names())
  expect warnings.map(warning => warning.describe(keymap, sample_names())) == [
    "line 1: this unbind removed nothing",
    `line 2: "bind find Ctrl+K" loses to "bind clear Ctrl+K when terminal": `
      + "try LCtrl+K in context terminal",
  ]

  plain = "line 2: binding 5 loses to binding 3: try LCtrl+K in context 0x4"
  expect "{warnings[1]}" == plain and warnings[1].describe(keymap, Names()) == plain
}

test "an empty context is hex when it's printed plainly, and words when it's described" {
  var keymap = defaults()
  [warning] = keymap.load("bind find Ctrl?+S", sample_names()) else panic("one warning is due")
  expect "{warning}" == "line 1: binding 5 loses to binding 0: try LCtrl+S in context 0x0"
  expect warning.describe(keymap, Names())
    == "line 1: binding 5 loses to binding 0: try LCtrl+S with no flags on"
}

test "a position that's gone is printed as a position" {
  var keymap = defaults()
  warnings = keymap.load("bind find Ctrl+K", sample_names())
  expect keymap.remove_any_command() == 6
  expect warnings[0].describe(keymap, sample_names())
    == "line 1: binding 5 loses to binding 3: try LCtrl+K in context terminal"
}
