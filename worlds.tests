// Random keymaps over so few keys that their bindings often overlap, and every input can be tried.

import random
import ./helpers { keymap_of, triggers_of }
import ./keymap { Keymap }
import ./model {
  Flag, Need, Pair, PlainStep, PlainTrigger, all_contexts, all_pairs, few_flags, is_set,
}
import ./stroke { Key, Stroke }

// Each of the triggers can only match the alphabet's strokes, or ones that differ from those in
// having another key that no trigger names.
pub data World { triggers: List<PlainTrigger>, alphabet: List<Stroke>, longest: Int }

const named_keys: [Key; 2] = [0x04, 0xdf]
const unnamed_key: Key = 0x2c

// One of the four modifiers is in play, unless the world has longer sequences instead.
pub fn World.new(seed: Int, longest: Int, has_modifier: Bool) -> World {
  var rng = random.new(seed)
  modifier = rng.below(4)
  up = Pair.sides(:off, :off)
  pairs = if has_modifier { all_pairs() + [Pair.either, Pair.either, up] } else { [up] }
  keys: List<Key?> = [named_keys[0], named_keys[0], named_keys[1], none]

  var triggers = List<PlainTrigger>()
  for _ in 0..rng.below(14) {
    var steps = List<PlainStep>()
    for _ in 0..=rng.below(longest) {
      var step = PlainStep { key: keys[rng.below(keys.size)], pairs: [up; 4] }
      step.pairs[modifier] = pairs[rng.below(pairs.size)]
      steps.push(step)
    }

    triggers.push(PlainTrigger { steps, flags: random_flags(edit rng, few_flags) })
  }

  sides: List<u8> = if has_modifier { [0x00, 0x01, 0x10, 0x11] } else { [0x00] }
  alphabet = [named_keys[0], named_keys[1], unnamed_key].flat_map(key => {
    sides.map(held => Stroke(key, held << modifier))
  })

  World { triggers, alphabet, longest }
}

fn random_flags(edit rng: random.Rng, flags: [Flag]) -> Map<Flag, Bool> {
  var tested = Map<Flag, Bool>()
  for flag in flags {
    choice = rng.below(5)
    if choice < 2 { tested[flag] = choice == 0 }
  }

  tested
}

pub fn World.keymap(self) -> Keymap<Int> { keymap_of(triggers_of(@triggers)) }

pub fn World.all_inputs(self) -> List<List<Stroke>> {
  var inputs = List<List<Stroke>>(), last: List<List<Stroke>> = [[]]
  for _ in 0..@longest {
    last = last.flat_map(strokes => @alphabet.map(stroke => strokes + [stroke]))
    inputs.extend(last)
  }

  inputs
}

// Up to 60 triggers of up to four strokes, over any keys, modifiers and flags. All are variations
// on one sequence, and differ only in one key, two modifiers and five flags, so `inputs` and
// `contexts` can still have every case that tells them apart.
pub data WideWorld { triggers: List<PlainTrigger>, inputs: List<List<Stroke>>, contexts: List<u64> }

// One modifier of one stroke.
data Site { lane: Int, modifier: Int }

pub fn WideWorld.new(seed: Int) -> WideWorld {
  var rng = random.new(seed)
  var keys = List.filled_by(220, i => Key(i + 4)), flags = List.filled_by(64, i => Flag(i))
  rng.shuffle(edit keys)
  rng.shuffle(edit flags)
  base = List.filled_by(4, _ => Stroke(keys[rng.below(3)], u8(rng.below(256))))
  key_lane = rng.below(4)
  sites = List.filled_by(2, _ => Site { lane: rng.below(4), modifier: rng.below(4) })

  pairs = all_pairs() + [Pair.either, Pair.either, Pair.sides(:ignored, :ignored)]
  key_choices: List<Key?> = [keys[0], keys[0], keys[1], none]
  var triggers = List<PlainTrigger>()
  for _ in 0..rng.below(61) {
    var steps = base.map(exact_step)
    steps[key_lane].key = key_choices[rng.below(key_choices.size)]
    for site in sites {
      steps[site.lane].pairs[site.modifier] = pairs[rng.below(pairs.size)]
    }

    steps.truncate(1 + rng.below(5))
    triggers.push(PlainTrigger { steps, flags: random_flags(edit rng, flags[..5]) })
  }

  WideWorld {
    triggers,
    inputs: variations(base, key_lane, keys[..3], sites),
    contexts: all_contexts(flags[..5]),
  }
}

fn exact_step(stroke: Stroke) -> PlainStep {
  needs =
    List.filled_by(8, i => if is_set(u64(stroke.modifiers()), i) { Need.on } else { Need.off })
  var pairs = [Pair.either; 4]
  for i in 0..4 { pairs[i] = :sides(needs[i], needs[i + 4]) }
  PlainStep { key: stroke.key(), pairs }
}

// Returns the base and its front parts, with each of the keys and each state of the sites.
fn variations(base: [Stroke], key_lane: Int, keys: [Key], sites: [Site]) -> List<List<Stroke>> {
  var inputs = List<List<Stroke>>(), last: List<List<Stroke>> = [[]]
  for lane, original in base {
    var choices: List<Stroke> = [original]
    if lane == key_lane { choices = keys.map(key => Stroke(key, original.modifiers())) }
    for site in sites.filter(site => site.lane == lane) {
      choices = choices.flat_map(stroke => {
        [u8(0x00), 0x01, 0x10, 0x11].map(
          flip => Stroke(stroke.key(), stroke.modifiers() ^ (flip << site.modifier))
        )
      })
    }

    last = last.flat_map(strokes => choices.map(stroke => strokes + [stroke]))
    inputs.extend(last)
  }

  inputs
}
