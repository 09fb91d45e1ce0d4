// Turns a stream of strokes into commands, and hands back the strokes that belong to none.

import ./keymap { Keymap }
import ./stroke { Sequence, Stroke, StrokeCount, max_strokes }
import ./trigger { Context }

pub type Outcome<Command: Plain> =
  // A command, and the strokes that it consumed. Those say which key a wildcard matched.
  | command(Command, Sequence)
  // No binding wants this stroke, so it's the application's, to type as text for instance.
  | miss(Stroke)
  // The held strokes begin a longer binding. Push the next stroke, or flush after a timeout.
  | wait
  // Every stroke has been dealt with.
  | idle

// Push each stroke, and then call `next` until it says :wait or :idle. One stroke can have several
// outcomes, when it breaks off a sequence. They come one at a time because a command can change the
// context or the keymap, and the strokes after it have to see that.
pub type Matcher { pub readonly held: Sequence }

pub fn Matcher.new() -> Matcher { Matcher { held: Sequence() } }

// There's always room after a :wait or an :idle.
pub fn Matcher.push(edit self, stroke: Stroke) {
  require @held.size() < max_strokes
  claim never allocates
  claim @held.list() == (old @held).list() + [stroke]

  @held = @held.then(stroke)
}

pub fn Matcher.next<Command: Plain>(
  edit self,
  keymap: Keymap<Command>,
  context: Context,
) -> Outcome<Command> {
  claim never allocates
  claim (old @held).list() == result.strokes() + @held.list()
  claim if result is :wait | :idle {
    @held.size() < max_strokes
  } else {
    @held.size() < (old @held).size()
  }

  @resolve(keymap, context, max_strokes)
}

// Like `next`, but it never waits. When a wait has gone on too long, or the window loses its focus,
// call this until it says :idle.
pub fn Matcher.flush<Command: Plain>(
  edit self,
  keymap: Keymap<Command>,
  context: Context,
) -> Outcome<Command> {
  claim never allocates
  claim (old @held).list() == result.strokes() + @held.list()
  claim if result is :idle { @held.is_empty() } else { @held.size() < (old @held).size() }

  @resolve(keymap, context, @held.size())
}

fn Matcher.resolve<Command: Plain>(
  edit self,
  keymap: Keymap<Command>,
  context: Context,
  longest: StrokeCount,
) -> Outcome<Command> {
  claim (old @held).list() == result.strokes() + @held.list()

  held = @held
  if held.is_empty() { return :idle }

  position = keymap.best(held, context, longest) else {
    @held = held.after(1)
    return :miss(held.at(0))
  }

  binding = keymap.bindings[position]
  size = binding.trigger.pattern.size
  if size > held.size() { return :wait }
  @held = held.after(size)
  :command(binding.command, held.first(size))
}

// The strokes that an outcome consumes or hands back.
pub spec fn Outcome.strokes(self) -> [Stroke] {
  match self {
    :command(_, consumed) => consumed.list()
    :miss(stroke) => [stroke]
    :wait | :idle => []
  }
}
