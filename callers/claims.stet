// A caller with a claim of its own that relies on the audit's. So its release has to prove the
// audit and the search again, which makes it the test of whether those proofs are steady.
import shortcuts { Conflict, Keymap }

type Command = first | second

fn conflicts_of(keymap: Keymap<Command>) -> List<Conflict> {
  claim every conflict in result { conflict.happens_in(keymap) }

  keymap.audit()
}

fn main() {
  var keymap = Keymap<Command>()
  for command in Command.all { keymap.bind("A", command) }
  for conflict in conflicts_of(keymap) { Console.print("{conflict}") }
}
