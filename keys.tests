// The codes are from the USB HID usage tables, and include both ends of each run.
test find {
  "A"          => 0x04
  "z"          => 0x1d
  "0"          => 0x27
  "Enter"      => 0x28
  "ESC"        => 0x29
  "\\"         => 0x31
  ";"          => 0x33
  "F1"         => 0x3a
  "ScrollLock" => 0x47
  "Pause"      => 0x48
  "Left"       => 0x50
  "PadDivide"  => 0x54
  "PadTimes"   => 0x55
  "Pad0"       => 0x62
  "PadDot"     => 0x63
  "F24"        => 0x73
  "0xDF"       => 0xdf
  "0xe0"       => none
  "0x03"       => none
  "0x104"      => none
  "0x"         => none
  "F25"        => none
  ""           => none
}

test "each key is found by its own name" {
  for code in 0x04..0xe0 { expect find(name_of(Key(code))) == Key(code) }
}
