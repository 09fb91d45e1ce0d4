#!/bin/sh
# Checks that a caller can't remove bindings for a name's command without handling an unknown name.
set -eu

mkdir -p tmp
program=tmp/wrong_name.stet
trap 'rm -f "$program"' EXIT

# Runs a program that removes the bindings for the command that $1 gives.
remove_for() {
  cat >"$program" <<END
import shortcuts { Keymap, Names, Selector }

type Command = save | cut

fn main() {
  var keymap = Keymap<Command>(), names = Names<Command>()
  for command in Command.all { names.add_command(command.name, command) }
  keymap.bind("Ctrl+S", :save)
  keymap.bind("Ctrl+X", :cut)
  removed = keymap.remove(Selector { command: $1 })
  Console.print("removed {removed}, left {keymap.bindings.map(each => each.trigger.pattern)}")
}
END
  nice stet run "$program" 2>&1 || true
}

expect() {
  case $1 in
    $2) ;;
    *) printf 'expected %s, but got:\n%s\n' "$2" "$1"; exit 1 ;;
  esac
}

expect "$(remove_for 'names.command("save") else panic("no such command")')" '*removed 1, left \[Ctrl+X\]'
expect "$(remove_for 'names.command("svae")')" "*$program:10:*: error: *"
