// Turns a stream of strokes into commands, and hands back the strokes that belong to none.

import ./keymap { Keymap, is_candidate }
import ./stroke { Sequence, Stroke, StrokeCount, max_strokes }
import ./trigger { Context, Trigger }

pub type Outcome<Command: Plain> =
  // A command, and the strokes that it consumed. Those say which key a wildcard matched.
  | command(Command, Sequence)
  // No binding wants this stroke, so it's the application's, to type as text for instance.
  | miss(Stroke)
  // The held strokes begin a longer binding. Push the next stroke, or flush after a timeout.
  | wait
  // Every stroke has been dealt with.
  | idle

// Push each stroke, and then call `next` until it says :wait or :idle. One stroke can have several
// outcomes, when it breaks off a sequence. They come one at a time because a command can change the
// context or the keymap, and the strokes after it have to see that.
pub type Matcher { pub readonly held: Sequence }

pub fn Matcher.new() -> Matcher { Matcher { held: Sequence() } }

// There's always room after a :wait or an :idle.
pub fn Matcher.push(edit self, stroke: Stroke) {
  require @held.size() < max_strokes
  claim never allocates
  claim never panics
  claim @held.list() == (old @held).list() + [stroke]

  @held = @held.then(stroke)
}

pub fn Matcher.next<Command: Plain>(
  edit self,
  keymap: Keymap<Command>,
  context: Context,
) -> Outcome<Command> {
  claim never allocates
  claim never panics
  claim (old @held).list() == result.strokes() + @held.list()
  claim if result is :wait | :idle {
    @held.size() < max_strokes
  } else {
    @held.size() < (old @held).size()
  }

  claim (result is :wait) == begins_longer(keymap, old @held, context)
  claim result is :wait or result.is_best_for(keymap, old @held, context)

  @resolve(keymap, context, max_strokes)
}

// Like `next`, but it never waits. When a wait has gone on too long, or the window loses its focus,
// call this until it says :idle.
pub fn Matcher.flush<Command: Plain>(
  edit self,
  keymap: Keymap<Command>,
  context: Context,
) -> Outcome<Command> {
  claim never allocates
  claim never panics
  claim (old @held).list() == result.strokes() + @held.list()
  claim if result is :idle { @held.is_empty() } else { @held.size() < (old @held).size() }
  claim result.is_best_for(keymap, old @held, context)

  @resolve(keymap, context, @held.size())
}

fn Matcher.resolve<Command: Plain>(
  edit self,
  keymap: Keymap<Command>,
  context: Context,
  longest: StrokeCount,
) -> Outcome<Command> {
  require longest == max_strokes or longest == @held.size()
  claim (old @held).list() == result.strokes() + @held.list()
  claim if result is :wait | :idle { @held == old @held } else { @held.size() < (old @held).size() }
  claim (result is :wait) == (longest == max_strokes and begins_longer(keymap, old @held, context))
  claim result is :wait or result.is_best_for(keymap, old @held, context)

  held = @held
  if held.is_empty() { return :idle }
  proof fronts_match(keymap.triggers(), held, context)

  position = keymap.best(held, context, longest) else {
    @held = held.after(1)
    return :miss(held.at(0))
  }

  binding = keymap.bindings[position]
  size = binding.trigger.pattern.size
  if size > held.size() { return :wait }
  @held = held.after(size)
  :command(binding.command, held.first(size))
}

// The strokes that an outcome consumes or hands back.
pub spec fn Outcome.strokes(self) -> [Stroke] {
  match self {
    :command(_, consumed) => consumed.list()
    :miss(stroke) => [stroke]
    :wait | :idle => []
  }
}

// Some strokes are held, and they begin a longer binding whose condition holds.
pub spec fn begins_longer<Command: Plain>(
  keymap: Keymap<Command>,
  held: Sequence,
  context: Context,
) -> Bool {
  not held.is_empty() and any binding in keymap.bindings {
    binding.trigger.pattern.size > held.size()
      and binding.trigger.pattern.agrees_with(held)
      and binding.trigger.condition.holds(context)
  }
}

// A command is the winner for the strokes that it consumes, and no binding matches more of the held
// ones. A stroke is only handed back if no binding matches any front part of them.
pub spec fn Outcome.is_best_for(
  self,
  keymap: Keymap<Command>,
  held: Sequence,
  context: Context,
) -> Bool {
  match self {
    :command(command, consumed) => none_longer(keymap, held, context, consumed.size())
      and any position, binding in keymap.bindings {
        keymap.wins(position, consumed, context) and identical(binding.command, command)
      }
    :miss(_) => none_longer(keymap, held, context, 0)
    :idle => held.is_empty()
    :wait => false
  }
}

spec fn none_longer<Command: Plain>(
  keymap: Keymap<Command>,
  held: Sequence,
  context: Context,
  size: Int,
) -> Bool {
  every binding in keymap.bindings {
    every count in 1..=held.size() {
      count <= size or not binding.trigger.matches(held.first(count), context)
    }
  }
}

proof fn fronts_match(triggers: [Trigger], held: Sequence, context: Context) {
  claim every trigger in triggers {
    every count in 1..=held.size() {
      trigger.matches(held.first(count), context)
        == (trigger.pattern.size == count and is_candidate(trigger, held, context, count))
    }
  } by {
    front_matches(trigger, held, context, count)
  }
}

proof fn front_matches(trigger: Trigger, held: Sequence, context: Context, count: StrokeCount) {
  require count <= held.size()
  claim trigger.matches(held.first(count), context)
    == (trigger.pattern.size == count and is_candidate(trigger, held, context, count))

  prove held.first(count).list() == held.list()[..count]
  prove every i in 0..count { held.first(count).at(i) == held.at(i) }
}
