test "a title can't control the terminal" {
  var captions = Captions.new(0)
  captions.add(1, 1, "a\u{1b}[2J\tb")
  expect captions.at(0).text == "1 \"a\u{fffd}[2J b\"".bytes
}

test "every character is shown as written, but for controls, line breaks and direction overrides" {
  for code in 0..=0x10_ffff {
    char = Char.of(u32(code)) else continue
    shown = match code {
      9 => ' '
      0..=0x1f | 0x7f..=0x9f | 0x2028..=0x202e | 0x2066..=0x2069 => '\u{fffd}'
      0x10_fe80..=0x10_feff => '\u{fffd}'  // Stet keeps these for the stray bytes of file names.
      else => char
    }

    var captions = Captions.new(0)
    captions.add(1, 1, "a{char}b")
    expect captions.at(0).text == "1 \"a{shown}b\"".bytes and captions.at(0).width == 7
  }
}

test "captions come back as they were added, on both sides of the short header's limits" {
  words = each("w", "é").repeat(each(1, 250, 251, 252))
  line = each(1, 254, 255, 256, 1 << 40)
  var captions = Captions.new(0)
  captions.add(line, 7, words)
  captions.add(line + 1, 8, "")

  first = captions.at(0)
  expect first.text == "7 \"{words}\"".bytes and first.width == words.char_count() + 4
  expect captions.at(first.next).text == "8".bytes
  expect captions.lines() == [line, line + 1]
}
