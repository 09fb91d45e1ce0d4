// Random keymaps over so few keys that their bindings often overlap, and every input can be tried.

import random
import ./keymap { Keymap }
import ./model { Need, Pair, PlainStep, PlainTrigger, all_pairs }
import ./stroke { Key, Stroke }

// Each of the triggers can only match the alphabet's strokes, or ones that differ from those in
// having another key that no trigger names.
pub data World { triggers: List<PlainTrigger>, alphabet: List<Stroke>, longest: Int }

const named_keys: [Key; 2] = [0x04, 0xdf]
const unnamed_key: Key = 0x2c

// One of the four modifiers is in play, unless the world has longer sequences instead.
pub fn World.new(seed: Int, longest: Int, has_modifier: Bool) -> World {
  var rng = random.new(seed)
  modifier = rng.below(4)
  up = Pair.sides(:off, :off)
  pairs = if has_modifier { all_pairs() + [Pair.either, Pair.either, up] } else { [up] }
  keys: List<Key?> = [named_keys[0], named_keys[0], named_keys[1], none]
  needs: List<Need> = [:on, :off, :ignored, :ignored, :ignored]

  var triggers = List<PlainTrigger>()
  for _ in 0..rng.below(14) {
    var steps = List<PlainStep>()
    for _ in 0..=rng.below(longest) {
      var step = PlainStep { key: keys[rng.below(keys.size)], pairs: [up; 4] }
      step.pairs[modifier] = pairs[rng.below(pairs.size)]
      steps.push(step)
    }

    var flags = [Need.ignored; 3]
    for edit flag in flags { flag = needs[rng.below(needs.size)] }
    triggers.push(PlainTrigger { steps, flags })
  }

  sides: List<u8> = if has_modifier { [0x00, 0x01, 0x10, 0x11] } else { [0x00] }
  alphabet = [named_keys[0], named_keys[1], unnamed_key].flat_map(key => {
    sides.map(held => Stroke(key, held << modifier))
  })

  World { triggers, alphabet, longest }
}

// Each binding's command is its own position.
pub fn World.keymap(self) -> Keymap<Int> {
  var keymap = Keymap<Int>()
  for i, trigger in @triggers { keymap.add(trigger.trigger(), i) }
  keymap
}

pub fn World.all_inputs(self) -> List<List<Stroke>> {
  var inputs = List<List<Stroke>>(), last: List<List<Stroke>> = [[]]
  for _ in 0..@longest {
    last = last.flat_map(strokes => @alphabet.map(stroke => strokes + [stroke]))
    inputs.extend(last)
  }

  inputs
}
