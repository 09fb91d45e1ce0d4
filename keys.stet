// The names of keys, as they're labeled on a US keyboard.

import ./stroke { Key }

// Each run has the code of its first key, and the names of keys with consecutive codes.
const runs: [(Int, Str); 6] = [
  (0x04, "A B C D E F G H I J K L M N O P Q R S T U V W X Y Z 1 2 3 4 5 6 7 8 9 0"),
  (0x28, "Enter Escape Backspace Tab Space - = [ ] \\"),
  (0x33, "; ' ` , . / CapsLock F1 F2 F3 F4 F5 F6 F7 F8 F9 F10 F11 F12 PrintScreen ScrollLock"),
  (0x48, "Pause Insert Home PageUp Delete End PageDown Right Left Down Up NumLock PadDivide"),
  (0x55, "PadTimes PadMinus PadPlus PadEnter Pad1 Pad2 Pad3 Pad4 Pad5 Pad6 Pad7 Pad8 Pad9 Pad0"),
  (0x63, "PadDot 0x64 Menu Power PadEquals F13 F14 F15 F16 F17 F18 F19 F20 F21 F22 F23 F24"),
]

const names: Map<Key, Text> = names_by_key()
const keys: Map<Text, Key> = keys_by_name()

// A key that has no name is written as its code, such as 0x87.
pub fn name_of(key: Key) -> Text { names.get(key) else "0x{u64(key).hex(2)}" }

// Finds a key by its name or its code, in upper or lower case.
pub fn find(name: Str) -> Key? {
  lower = name.lower_ascii()
  if lower.strip_prefix("0x") is some(digits) { return Key.of(try digits.parse_digits(16)) }
  try keys.get(lower)
}

fn names_by_key() -> Map<Key, Text> {
  var found = Map<Key, Text>()
  for (first, words) in runs {
    for i, name in words.words().list() {
      found[Key.of(first + i) else panic("a run holds only keys")] = name
    }
  }

  found
}

fn keys_by_name() -> Map<Text, Key> {
  var found = Map<Text, Key>.of_pairs([("return", 0x28), ("esc", 0x29), ("del", 0x4c)])
  for key, name in names { found[name.lower_ascii()] = key }
  found
}
