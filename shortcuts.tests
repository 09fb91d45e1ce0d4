test "the modifiers that callers see are the bits of a USB keyboard's report" {
  expect [left_ctrl, left_shift, left_alt, left_meta] == [0x01, 0x02, 0x04, 0x08]
  expect [right_ctrl, right_shift, right_alt, right_meta] == [0x10, 0x20, 0x40, 0x80]
  expect [ctrl, shift, alt, meta] == [0x11, 0x22, 0x44, 0x88]
}
