// Keystrokes packed into sixteen bits, and sequences of them packed into a word.

// This has every build search long enough to take these guards out of the matcher's path. None
// needs a claim or depends on a type of command, so a caller's release can prove them too.
must only panic explicitly

import ./keys
import ./notation
import ./pattern { Step }

// A key's usage code on the USB HID keyboard page, which is also its SDL scancode. The codes below
// 4 aren't keys, and those from 0xe0 are the modifiers themselves. Leaving those out means that
// pressing Ctrl again in the middle of a sequence isn't a stroke, and so can't break it off.
pub type Key = u8 where first_key <= it < first_modifier

internal const first_key = 0x04
internal const first_modifier = 0xe0

// A set of modifier keys, laid out as in a USB keyboard's report. Each right key is four bits above
// its left one.
pub type Modifiers = u8

pub const left_ctrl: Modifiers = 0x01
pub const left_shift: Modifiers = 0x02
pub const left_alt: Modifiers = 0x04
pub const left_meta: Modifiers = 0x08
pub const right_ctrl: Modifiers = 0x10
pub const right_shift: Modifiers = 0x20
pub const right_alt: Modifiers = 0x40
pub const right_meta: Modifiers = 0x80

// Both keys of each modifier.
pub const ctrl: Modifiers = left_ctrl | right_ctrl
pub const shift: Modifiers = left_shift | right_shift
pub const alt: Modifiers = left_alt | right_alt
pub const meta: Modifiers = left_meta | right_meta

pub const max_strokes = 4

pub type StrokeCount = Int where 0 <= it <= max_strokes

// The key is in the low byte, and the modifiers that were held are in the high one.
pub type Stroke { pub readonly bits: u16 } where is_stroke(u64(bits))

pub Stroke is Equal

// The text can be parsed as a Pattern, which then matches just this stroke.
Stroke is Shown {
  fn text(self) -> Text { notation.step_text(Step { key: @key(), held: @modifiers() }) }
}

pub fn Stroke.new(key: Key, modifiers: Modifiers = 0) -> Stroke {
  claim result.key() == key and result.modifiers() == modifiers

  Stroke { bits: u16(key) | (u16(modifiers) << 8) }
}

// Finds a key by its name, such as "F5", and returns none if no key has that name.
pub fn Stroke.named(key: Str, modifiers: Modifiers = 0) -> Stroke? {
  Stroke(try keys.find(key), modifiers)
}

// Returns none if the low byte isn't a Key.
pub fn Stroke.from_bits(bits: u16) -> Stroke? {
  if is_stroke(u64(bits)) { Stroke { bits } } else { none }
}

pub fn Stroke.key(self) -> Key { u8(@bits & 0xff) }

pub fn Stroke.modifiers(self) -> Modifiers { u8(@bits >> 8) }

// Up to four strokes, with the first in the lowest sixteen bits. No stroke is 0, so the unused
// lanes are, and the size needs no bits of its own.
pub type Sequence { pub readonly bits: u64 } where is_sequence(bits)

pub Sequence is Equal

Sequence is Shown {
  fn text(self) -> Text { List.filled_by(@size(), i => @at(i).text()).join(" ") }
}

pub fn Sequence.new() -> Sequence { Sequence { bits: 0 } }

// Returns none if a lane isn't a stroke, or if a stroke follows an unused lane.
pub fn Sequence.from_bits(bits: u64) -> Sequence? {
  if is_sequence(bits) { Sequence { bits } } else { none }
}

pub fn Sequence.size(self) -> StrokeCount { (@bits.bit_width() + 15) / 16 }

pub fn Sequence.is_empty(self) -> Bool { @bits == 0 }

pub fn Sequence.at(self, index: Int) -> Stroke {
  require 0 <= index < @size()

  Stroke { bits: lane(@bits, index) }
}

// Returns this sequence with one more stroke at its end.
pub fn Sequence.then(self, stroke: Stroke) -> Sequence {
  require @size() < max_strokes
  claim result.list() == @list() + [stroke]

  longer = Sequence { bits: @bits | (u64(stroke.bits) << (16 * @size())) }
  prove longer.size() == @size() + 1 and longer.at(@size()) == stroke
  prove every i in 0..max_strokes {
    if i < @size() { longer.at(i) == @at(i) }
  } by bits

  longer
}

pub fn Sequence.first(self, count: StrokeCount) -> Sequence {
  claim result.list() == @list()[..min(count, @size())]

  front = Sequence { bits: @bits & lanes(count) }
  prove front.size() == min(count, @size()) by bits
  prove every i in 0..max_strokes {
    if i < front.size() { front.at(i) == @at(i) }
  } by {
    cases count
  }

  front
}

pub fn Sequence.after(self, count: StrokeCount) -> Sequence {
  claim result.list() == @list()[min(count, @size())..]

  Sequence { bits: if count == max_strokes { 0 } else { @bits >> (16 * count) } }
}

pub spec fn Sequence.list(self) -> [Stroke] {
  claim result.size == @size() and every i in 0..@size() { result[i] == @at(i) }

  range_list(0, @size()).map(i => @at(i))
}

internal fn lane(word: u64, index: Int) -> u16 {
  require 0 <= index < max_strokes

  u16.wrap(word >> (16 * index))
}

// Returns a mask of the first few strokes of a word.
internal fn lanes(count: StrokeCount) -> u64 {
  if count == max_strokes { u64.max_value() } else { (u64(1) << (16 * count)) - 1 }
}

// Tests the lowest lane of a word.
fn is_stroke(bits: u64) -> Bool { first_key <= (bits & 0xff) < first_modifier }

fn is_sequence(bits: u64) -> Bool {
  (bits == 0 or is_stroke(bits))
    and (bits >> 16 == 0 or is_stroke(bits >> 16))
    and (bits >> 32 == 0 or is_stroke(bits >> 32))
    and (bits >> 48 == 0 or is_stroke(bits >> 48))
}
