// What an application calls its commands and its context flags, in the texts that its users see.

import ./trigger { Context }

// One bit of a Context, such as `1 << 9`.
pub type ContextFlag = Context where it.count_ones() == 1

// Each case has the name that's in the way.
pub type NameError =
  | malformed(Text)
  // The name stands for another command, or another flag.
  | taken(Text)
  // The command or the flag has this name already.
  | already_named(Text)

NameError is Shown {
  fn text(self) -> Text {
    match self {
      :malformed(name) => "\"{name}\" isn't a letter followed by letters, digits, _, . or -"
      :taken(name) => "\"{name}\" is already the name of something else"
      :already_named(name) => "it's already named \"{name}\""
    }
  }
}

// A name stands for one command or one flag, which has no other name. A command and a flag can
// share a name, since a rule never has one where the other could be.
pub type Names<Command: Plain + Equal> {
  commands: Map<Text, Command>,
  flags: Map<Text, ContextFlag>,
}

pub fn Names.new() -> Names<Command> { Names { commands: Map(), flags: Map() } }

pub fn Names.add_command(edit self, name: Str, command: Command) fails NameError {
  add_name(edit @commands, name, command)
}

pub fn Names.add_flag(edit self, name: Str, flag: ContextFlag) fails NameError {
  add_name(edit @flags, name, flag)
}

pub fn Names.command(self, name: Str) -> Command? { try @commands.get(name) }

pub fn Names.flag(self, name: Str) -> ContextFlag? { try @flags.get(name) }

pub fn Names.of_command(self, command: Command) -> Text? { name_of(@commands, command) }

pub fn Names.of_flag(self, flag: ContextFlag) -> Text? { name_of(@flags, flag) }

fn add_name<T: Plain + Equal>(edit named: Map<Text, T>, name: Str, value: T) fails NameError {
  if not is_well_formed(name) { fail :malformed(name) }
  if named.get(name) is some(other) and other != value { fail :taken(name) }
  if name_of(named, value) is some(first) and first != name { fail :already_named(first) }
  named[name] = value
}

fn name_of<T: Plain + Equal>(named: Map<Text, T>, value: T) -> Text? {
  for name, other in named {
    if other == value { return name }
  }

  none
}

fn is_well_formed(name: Str) -> Bool {
  first = name.get(0) else return false
  first.is_letter() and name.bytes.all(c => c.is_letter() or c.is_digit() or c is '_' | '.' | '-')
}
