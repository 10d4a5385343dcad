fn tidy_of(line: [u8]) -> Tidy? {
  tidy(concat([line, "\n".repeat(tidy_window)])[..tidy_window])
}

test "the usual forms are tidy" {
  expect tidy_of("0") == Tidy { number: 0, digit_count: 1, size: 1, next_line: 2 }
  expect tidy_of("9876543 Go on\r")
    == Tidy { number: 9_876_543, digit_count: 7, size: 13, next_line: 15 }
  for size in 3..128 { expect tidy_of("1 {"w".repeat(size - 2)}")?.size == size }
}

test "the others aren't" {
  line = each("", " 1", "01", "12345678", "1 ", "1  a", "1 a ", "1\ta", "1 é", "1 a\rb")
  expect tidy_of(line) is none
  expect tidy_of("1 {"w".repeat(126)}") is none
}

test "only digits make a number, and only printable bytes make words" {
  for code in 0..256 {
    byte = u8(code)
    expect (tidy_of([byte, '1'])?.digit_count == 2) == (byte is '1'..='9')
    expect (tidy_of(['1', byte, '1'])?.digit_count == 3) == byte.is_digit()
    expect (tidy_of(['1', ' ', 'a', byte, 'a'])?.size == 5) == (byte is ' '..='~')
  }
}

test "no line that may be marked is skipped, wherever it falls in a block" {
  for size in 0..140 {
    for code in 0..256 {
      if not may_be_marked(u8(code)) { continue }

      text = concat(["a\n\n{"a".repeat(size)}\n", [u8(code)], "\n".repeat(100)])
      expect skip_prose(text, 0) == (size + 4, 3)
    }
  }
}
