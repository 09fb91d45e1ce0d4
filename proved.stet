// Laws about several calls. This file is only here for its proofs, and users can't import it.

must only panic explicitly

import ./keymap { Keymap }
import ./matcher { Matcher }
import ./stroke { Stroke, max_strokes }
import ./trigger { Context }

// A stroke, or none for a timeout. The keymap and the context may be different at each one.
pub data Event { stroke: Stroke?, keymap: Keymap<Int>, context: Context }

// Drives a Matcher as an application does, and returns the strokes that came out of it. However
// long the session, `push` always has room, and no stroke is lost, doubled or reordered.
pub fn session(events: [Event]) -> (List<Stroke>, Matcher) {
  claim terminates
  claim result.0 + result.1.held.list() == pressed(events)

  var matcher = Matcher(), out = List<Stroke>()
  for done, event in events {
    invariant out + matcher.held.list() == pressed(events[..done])

    // So the push has room.
    invariant matcher.held.size() < max_strokes

    if event.stroke is some(stroke) { matcher.push(stroke) }
    drain(edit matcher, event, edit out)
  }

  (out, matcher)
}

fn drain(edit matcher: Matcher, event: Event, edit out: List<Stroke>) {
  claim out + matcher.held.list() == old out + (old matcher).held.list()
  claim matcher.held.size() < max_strokes

  loop {
    invariant out + matcher.held.list() == old out + (old matcher).held.list()
    decreases matcher.held.size()

    outcome = if event.stroke is none {
      matcher.flush(event.keymap, event.context)
    } else {
      matcher.next(event.keymap, event.context)
    }

    match outcome {
      :command(_, strokes) => out.append(List.filled_by(strokes.size(), i => strokes.at(i)))
      :miss(stroke) => out.push(stroke)
      :wait | :idle => return
    }
  }
}

spec fn pressed(events: [Event]) -> [Stroke] {
  last = events.last() else return []
  pressed(events[..events.size - 1]) + if last.stroke is some(stroke) { [stroke] } else { [] }
}
