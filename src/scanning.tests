fn tidy_of(line: [u8]) -> Tidy? {
  tidy(concat([line, "\n".repeat(tidy_window)])[..tidy_window])
}

test "the usual forms are tidy" {
  expect tidy_of("0") == Tidy { number: 0, digit_count: 1, size: 1, next_line: 2, has_sign: false }
  expect tidy_of("9876543 Go on\r")
    == Tidy { number: 9_876_543, digit_count: 7, size: 13, next_line: 15, has_sign: false }
  for size in 3..128 { expect tidy_of("1 {"w".repeat(size - 2)}")?.size == size }
}

test "the others aren't" {
  line = each("", " 1", "01", "12345678", "1 ", "1  a", "1 a ", "1\ta", "1 é", "1 a\rb")
  expect tidy_of(line) is none
  expect tidy_of("1 {"w".repeat(126)}") is none
}

test "only digits make a number, and only printable bytes make words" {
  for code in 0..256 {
    byte = u8(code)
    expect (tidy_of([byte, '1'])?.digit_count == 2) == (byte is '1'..='9')
    expect (tidy_of(['1', byte, '1'])?.digit_count == 3) == byte.is_digit()
    expect (tidy_of(['1', ' ', 'a', byte, 'a'])?.size == 5) == (byte is ' '..='~')
  }
}

test "a sign is noticed anywhere in the words, and not after them" {
  sign = each("=", ">", "@")
  for size in 0..125 {
    expect tidy_of("1 {"w".repeat(size)}{sign}")?.has_sign == true
    expect tidy_of("1 w{"w".repeat(size)}\n{sign}")?.has_sign == false
  }
}

test "no line that has a mark is skipped, wherever it falls in a block" {
  for size in 0..140 {
    for mark in ["==", "->", "@", "→", "⇒"] {
      for (indent, after) in [(0, 0), (0, 100), (3, 100), (70, 0), (70, 100)] {
        text = "a\n\n{"a".repeat(size)}\n{"a".repeat(indent)}{mark}{"\n".repeat(after)}"
        expect skip_prose(text, 0) == (size + 4, 3)
      }
    }
  }
}

test "a line with no mark's byte is skipped, unless it has no line feed" {
  for code in 0..256 {
    byte = u8(code)
    if byte is '=' | '>' | '@' | '\n' { continue }

    for size in [1, 63, 64, 130] {
      expect skip_prose(concat([List.filled(size, byte), "\n", [byte]]), 0) == (size + 1, 1)
    }
  }
}
