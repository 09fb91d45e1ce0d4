// The codes are from the USB HID usage tables, and include both ends of each run.
test find {
  "A"          => 0x04
  "z"          => 0x1d
  "0"          => 0x27
  "Enter"      => 0x28
  "Return"     => 0x28
  "Del"        => 0x4c
  "ESC"        => 0x29
  "\\"         => 0x31
  ";"          => 0x33
  "F1"         => 0x3a
  "ScrollLock" => 0x47
  "Pause"      => 0x48
  "Left"       => 0x50
  "PadDivide"  => 0x54
  "PadTimes"   => 0x55
  "Pad0"       => 0x62
  "PadDot"     => 0x63
  "F24"        => 0x73
  "0xDF"       => 0xdf
  "0xe0"       => none
  "0x03"       => none
  "0x104"      => none
  "0x"         => none
  "F25"        => none
  ""           => none
}

test "each key is found by its own name" {
  for code in 0x04..0xe0 { expect find(name_of(Key(code))) == Key(code) }
}

// The keyboard page of the USB HID usage tables, eight codes to a row. A key that the package
// doesn't name has its code. This is laid out apart from `runs`, so that one slip can't be in both.
const usages: [(Int, Str); 14] = [
  (0x04, "A B C D E F G H"),
  (0x0c, "I J K L M N O P"),
  (0x14, "Q R S T U V W X"),
  (0x1c, "Y Z 1 2 3 4 5 6"),
  (0x24, "7 8 9 0 Enter Escape Backspace Tab"),
  (0x2c, "Space - = [ ] \\ 0x32 ;"),
  (0x34, "' ` , . / CapsLock F1 F2"),
  (0x3c, "F3 F4 F5 F6 F7 F8 F9 F10"),
  (0x44, "F11 F12 PrintScreen ScrollLock Pause Insert Home PageUp"),
  (0x4c, "Delete End PageDown Right Left Down Up NumLock"),
  (0x54, "PadDivide PadTimes PadMinus PadPlus PadEnter Pad1 Pad2 Pad3"),
  (0x5c, "Pad4 Pad5 Pad6 Pad7 Pad8 Pad9 Pad0 PadDot"),
  (0x64, "0x64 Menu Power PadEquals F13 F14 F15 F16"),
  (0x6c, "F17 F18 F19 F20 F21 F22 F23 F24"),
]

test "every name has its HID code, in any case, and the keys after F24 have only a code" {
  for (first, row) in usages {
    for i, name in row.words().list() {
      key = Key(first + i)
      expect name_of(key) == name
      expect find(name) == key and find(name.lower_ascii()) == key
      expect find(name.upper_ascii()) == key
    }
  }

  for code in 0x74..0xe0 { expect name_of(Key(code)) == "0x{code.hex(2)}" }
}
