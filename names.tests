test "a name and what it stands for can each be found from the other" {
  name = each("a", "Z", "when", "search.open", "Move-2_left", "x.")
  var names = Names<Int>()
  names.add_command(name, 7)
  names.add_flag(name, 1 << 63)
  expect names.command(name) == 7 and names.of_command(7) == name
  expect names.flag(name) == u64(1) << 63 and names.of_flag(1 << 63) == name
  expect names.of_command(8) is none and names.of_flag(1) is none
}

test "names are case-sensitive" {
  var names = Names<Int>()
  names.add_command("save", 0)
  expect names.command("Save") is none
  names.add_command("Save", 1)
  expect names.command("save") == 0 and names.command("Save") == 1
}

test "a malformed name is refused" {
  name = each("", "2fast", "_a", ".a", "-a", "*", "!a", " a", "a b", "a#", "a\n", "é", "café")
  var names = Names<Int>()
  expect names.add_command(name, 0) fails :malformed(name)
  expect names.add_flag(name, 1) fails :malformed(name)
  expect names.of_command(0) is none and names.of_flag(1) is none
}

test "a name has just the ASCII characters that the rule gives" {
  letters = "abcdefghijklmnopqrstuvwxyzABCDEFGHIJKLMNOPQRSTUVWXYZ"
  for code in 0..128 {
    character = "{Char(u8(code))}"
    expect is_well_formed(character) == letters.contains(character)
    expect is_well_formed("a{character}") == "{letters}0123456789_.-".contains(character)
  }
}

test "one name for two things is refused, and so is a second name for one" {
  var names = Names<Int>()
  names.add_command("save", 0)
  names.add_flag("editor", 1)
  before = copy names

  expect names.add_command("save", 1) fails :taken("save")
  expect names.add_command("write", 0) fails :already_named("save")
  expect names.add_flag("editor", 2) fails :taken("editor")
  expect names.add_flag("text", 1) fails :already_named("editor")

  // Neither of those is giving the same name again.
  names.add_command("save", 0)
  names.add_flag("editor", 1)
  expect names == before
}

test "an error's text has the name that's in the way" {
  expect "{NameError.malformed("2fast")}"
    == `"2fast" isn't a letter followed by letters, digits, _, . or -`
  expect "{NameError.taken("editor")}" == `"editor" is already the name of something else`
  expect "{NameError.already_named("save")}" == `it's already named "save"`
}
