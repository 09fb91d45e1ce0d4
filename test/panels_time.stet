// Checks that panels that share flags are audited, and have a line loaded over them, in under a
// second, whichever bits the flags have.
import random { Rng }
import shortcuts { Condition, Context, Keymap, Names }

// The flags 0 to 31 are shared, and 32 + p is the focus of panel p. A layout gives each its bit.
type Layout = in_order | halves_swapped | interleaved | shuffled

fn Layout.masks(self, edit rng: Rng) -> List<Context> {
  var masks = List.filled_by(
    64,
    flag => u64(1) << match self {
      :in_order | :shuffled => flag
      :halves_swapped => (flag + 32) % 64
      :interleaved => flag % 32 * 2 + flag / 32
    },
  )

  if self == :shuffled { rng.shuffle(edit masks) }
  masks
}

fn draw_shared(edit rng: Rng, count: Int) -> List<Int> {
  var flags = List.filled_by(32, flag => flag)
  rng.shuffle(edit flags)
  copy flags[..count]
}

// Cuts a condition into one for each state of the flags.
fn each_state(whole: Condition, flags: [Context]) -> List<Condition> {
  var states: List<Condition> = [whole]
  for flag in flags { states = states.flat_map(state => halves(state, flag)) }

  states
}

fn halves(whole: Condition, flag: Context) -> List<Condition> {
  [Condition { ..whole, on: whole.on | flag }, Condition { ..whole, off: whole.off | flag }]
}

data Defaults { conditions: List<Condition>, focus: Context }

// Each panel has a condition for each state of its shared flags, and one is for when no panel has
// the focus. That leaves no context over.
fn Defaults.new(panels: [List<Int>], masks: [Context]) -> Defaults {
  var conditions = List<Condition>(), focus: Context = 0
  for panel, flags in panels {
    focus |= masks[32 + panel]
    conditions += each_state(Condition { on: masks[32 + panel] }, flags.map(flag => masks[flag]))
  }

  Defaults { conditions: conditions + [Condition { off: focus }], focus }
}

// Up to 500 conditions in any order, for any number of panels. They're cut up unevenly, each by
// whichever shared flag, and that includes the one for when no panel has the focus.
fn Defaults.random(edit rng: Rng, masks: [Context]) -> Defaults {
  var defaults = Defaults(List.filled(2 + rng.below(31), List<Int>()), masks)
  shared_count = 8 + rng.below(25)
  for _ in 0..rng.below(500 - defaults.conditions.size) {
    whole = defaults.conditions.remove(
      if rng.below(4) == 0 { rng.below(defaults.conditions.size) } else { 0 }
    )
    flag = masks[rng.below(shared_count)]
    is_tested = ((whole.on | whole.off) & flag) != 0
    defaults.conditions += if is_tested { [whole] } else { halves(whole, flag) }
  }

  rng.shuffle(edit defaults.conditions)
  defaults
}

// Binds Escape for each condition and then plainly, and returns the slower of the two times.
fn Defaults.time(self) -> Duration {
  var keymap = Keymap<Int>(), names = Names<Int>()
  for command, condition in @conditions + [Condition {}] {
    keymap.bind("Escape", command, condition)
  }

  names.add_command("c999", 999)
  plain = @conditions.size

  start = Clock.monotonic()
  conflicts = keymap.audit(@focus)
  audited = Clock.monotonic()
  [hidden] = conflicts else panic("there are {conflicts.size} conflicts")
  if hidden.kind != :hidden or hidden.binding != plain or not hidden.happens_in(keymap) {
    panic("it's not so that {hidden}")
  }

  warnings = keymap.load("bind c999 Shift?+Escape", names)
  loaded = Clock.monotonic()
  if warnings.size != plain { panic("there are {warnings.size} warnings") }
  for winner, warning in warnings {
    :loses(loss) = warning.kind else panic("{warning}")
    if warning.line != 1
        or loss.winner != winner
        or keymap.find(loss.strokes, loss.context) != winner {
      panic("warning {winner} is {warning}")
    }
  }

  slower = max(audited - start, loaded - audited)
  if slower >= 1s { fail TooSlow { bindings: plain + 1, took: slower } }
  slower
}

data TooSlow { bindings: Int, took: Duration }

TooSlow is Shown {
  fn text(self) -> Text { "{@bindings} bindings took {@took}" }
}

fn main() {
  var rng = random.new(1)
  for layout in Layout.all {
    var slowest = 0s
    for _ in 0..10 {
      panels = List.filled_by(32, _ => draw_shared(edit rng, 3))
      slowest = max(slowest, Defaults(panels, layout.masks(edit rng)).time())
    }

    ring = List.filled_by(31, panel => List.filled_by(4, i => (panel + i) % 32))
    took = Defaults(ring, layout.masks(edit rng)).time()
    Console.print("{layout}: {slowest} for three random flags, and {took} for four in a ring")
  }

  var slowest = 0s
  for _ in 0..40 {
    masks = Layout.all[rng.below(Layout.all.size)].masks(edit rng)
    slowest = max(slowest, Defaults.random(edit rng, masks).time())
  }

  Console.print("{slowest} for panels of any shape")
}
