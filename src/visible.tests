// White_Space and Default_Ignorable_Code_Point, as Unicode lists them.
table is_hidden(code: Int) -> Bool {
  0x9..=0xd or 0x20 or 0x85 or 0xa0 or 0x1680 or 0x2000..=0x200a => true
  0x2028 or 0x2029 or 0x202f or 0x205f or 0x3000 => true
  0xad or 0x34f or 0x61c or 0x115f or 0x1160 or 0x17b4 or 0x17b5 => true
  0x180b..=0x180f or 0x200b..=0x200f or 0x202a..=0x202e or 0x2060..=0x206f => true
  0x3164 or 0xfe00..=0xfe0f or 0xfeff or 0xffa0 or 0xfff0..=0xfff8 => true
  0x1bca0..=0x1bca3 or 0x1d173..=0x1d17a or 0xe0000..=0xe0fff => true
  else => false
}

test "every character shows, but for white space and the default ignorable ones" {
  for code in 0..=0x10ffff {
    letter = Char.of(code) else continue
    expect is_visible("{letter}") != is_hidden(code)
  }
}

test "a name shows if any of its characters does" (before: Text, after: Text) {
  expect not is_visible("")
  expect is_visible("{before}\u{ad} \u{3164}{after}") == (is_visible(before) or is_visible(after))
}
