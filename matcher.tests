import random
import ./helpers { keymap_of, trigger_of }
import ./model { PlainTrigger, all_contexts, list_of, may_continue, sequence_of, typed, winner }
import ./sample { defaults, editor, selection, terminal }
import ./worlds { World }

// Types the words as strokes, and lists the outcomes. The word ... is a timeout.
fn play(patterns: [Str], input: Str) -> Text {
  keymap = keymap_of(patterns.map(pattern => trigger_of(pattern)))
  var matcher = Matcher(), log = List<Text>()
  for word in input.words() {
    if word != "..." { matcher.push(typed(word).at(0)) }
    loop {
      match if word == "..." { matcher.flush(keymap, 0) } else { matcher.next(keymap, 0) } {
        :command(command, strokes) => log.push("{command} for {strokes}")
        :miss(stroke) => log.push("miss {stroke}")
        :wait => {
          log.push("wait")
          break
        }
        :idle => break
      }
    }
  }

  log.join(", ")
}

test "a stroke gives a command, a wait or a miss" {
  expect play(["Ctrl+S", "Ctrl+K *"], "RCtrl+S S LCtrl+K 7")
    == "0 for RCtrl+S, miss S, wait, 1 for LCtrl+K 7"
}

test "a sequence that breaks off is handed back, and the stroke that broke it still counts" {
  expect play(["A B C D", "X"], "A B C X") == "wait, wait, wait, miss A, miss B, miss C, 1 for X"
}

test "the longest binding at the front runs, and the rest may begin another" {
  expect play(["A", "A B", "A B C D", "C E F"], "A B C E F")
    == "wait, wait, wait, 1 for A B, wait, 3 for C E F"
}

test "a timeout runs what was waiting, and hands back the rest" {
  expect play(["A", "A B C", "B C"], "A B ... C ...") == "wait, wait, 0 for A, miss B, miss C"
}

test "nothing waits for a binding whose context is missing" {
  keymap = keymap_of([trigger_of("A"), trigger_of("A B", editor)])
  var matcher = Matcher()
  matcher.push(typed("A").at(0))
  expect matcher.next(keymap, editor) == :wait
  expect matcher.next(keymap, 0) == :command(0, typed("A"))
}

test "a stroke that's matched afresh sees the context that the command before it left" {
  keymap =
    keymap_of([trigger_of("Escape"), trigger_of("Escape Escape"), trigger_of("Delete", selection)])
  var matcher = Matcher()
  for stroke in list_of(typed("Escape Delete")) { matcher.push(stroke) }
  expect matcher.next(keymap, selection) == :command(0, typed("Escape"))
  expect matcher.next(keymap, 0) == :miss(typed("Delete").at(0))
}

test "a stroke that's held while the focus moves runs the new panel's command, unaudited" {
  keymap = defaults()
  var matcher = Matcher()
  matcher.push(typed("LCtrl+K").at(0))
  expect matcher.next(keymap, editor) == :wait
  expect matcher.flush(keymap, terminal) == :command(:clear, typed("LCtrl+K"))
  expect keymap.audit(focus: editor | terminal).is_empty()
}

fn plain_outcome(
  triggers: [PlainTrigger],
  held: [Stroke],
  context: u64,
  is_timeout: Bool,
) -> Outcome<Int> {
  if held.is_empty() { return :idle }
  if not is_timeout and may_continue(triggers, held, context) { return :wait }
  for size in reverse 1..held.size + 1 {
    if winner(triggers, held[..size], context) is some(position) {
      return :command(position, sequence_of(held[..size]))
    }
  }

  :miss(held[0])
}

test "a long session agrees with the model, and loses no stroke" (seed: Int, has_modifier: Bool) {
  world = World(seed, 4, has_modifier)
  keymap = world.keymap()
  contexts = all_contexts()
  var rng = random.new(seed), matcher = Matcher(), context: Context = 0
  var pressed = List<Stroke>(), given_out = List<Stroke>()
  for _ in 0..300 {
    is_timeout = rng.below(8) == 0
    if not is_timeout {
      stroke = world.alphabet[rng.below(world.alphabet.size)]
      pressed.push(stroke)
      matcher.push(stroke)
    }

    loop {
      if rng.below(6) == 0 { context = contexts[rng.below(contexts.size)] }
      expected = plain_outcome(world.triggers, pressed[given_out.size..], context, is_timeout)
      outcome = if is_timeout {
        matcher.flush(keymap, context)
      } else {
        matcher.next(keymap, context)
      }

      expect outcome == expected
      match outcome {
        :command(_, strokes) => given_out.append(list_of(strokes))
        :miss(stroke) => given_out.push(stroke)
        :wait | :idle => break
      }
    }

    expect given_out + list_of(matcher.held) == pressed
  }
}
