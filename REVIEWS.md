# Reviews

## 2027-01-06, at 7bdbd02

Two bugs, both in books that aren't saved as UTF-8. None was found in a UTF-8 book.

### Bug 1: another encoding hides a lost choice, and a broken book passes

    printf '== 1\n@start\n-> 2\n\x96> 9 Jump\n== 2\n@ending\n' | tmp/main check -

Line 4 is `–> 9 Jump`, with an en dash, in Windows-1252. There's no passage 9.

- **Right answer:** refuse the book, name line 4 and exit with 2, as for the same text in UTF-8.
  `–>` is one of README.md's arrows, and NOTES.md says that a book with such a line never gets a
  report (rule 8), and that one that can't be read as it was written is refused (rule 6).
- **It did:** print `No mistakes found.` and exit with 0, with no warning. So it does for `—>` in
  Windows-1252, and for `→` in Shift JIS or GBK.

### Bug 2: an indented `@ending` is dropped in Shift JIS and Big5

    printf '== 1\n@start\n-> 2\n-> 3\n== 2\n@ending\n== 3\n\x81\x40@ending\n-> 1 Again\n' |
      tmp/main check -

Line 8 is `@ending` after a full-width space (U+3000), in Shift JIS. Big5's `\xa1\x40` does the
same. In UTF-8, this book has two endings.

- **Right answer:** refuse the book, name line 8 and exit with 2, as for the same text in EUC-JP.
  README.md says "If another encoding or another kind of line break hides a mark, the book is
  refused, and the line is named."
- **It did:** report `1 ending`, `1: can end at 2` and `No mistakes found.`, and exit with 0.
  `route` leaves ending 3 out. Without the last line, `check` calls 3 a dead end.

### Known gaps, for the owner to decide
README.md or NOTES.md allows each of these.

- **A cut-off part that begins on a loop gets no head.** This is NOTES.md's open question. Deleting
  4178 -> 1789 from the generated book cuts off 490 passages, and 1789 is buried among them on the
  `no way in` line, which is the trouble that heads were meant to end. Of the 2,181 single deletions
  that cut anything off, 186 give no head for the passage to link again.
- **Lost choices and passages just outside the rule pass without a word.** Each of these, as line 4
  of bug 1's book, gets `No mistakes found.`:
  - other arrows: `➔ 9`, `⟶ 9`, `−> 9` with a minus sign, and the Wingdings arrow U+F0E0
  - `→ 9` with a zero-width space or a direction mark after the arrow, which looks just like a line
    that's refused
  - `Jump -> 9` with a Windows-1252 no-break space before the 9, or a line break
  - `Jump -> #9`, a full-width `＝＝ 3`, and `= 3 Cave` after a lone CR in a line of prose
- **`You die. @ending` is prose.** If that passage offers a choice, such as starting again, it isn't
  a dead end either, so the book passes with an ending missing from every list.
- **Some shapes are costly at ten times the spec's size.** With 50,000 passages, 25,000 heads that
  share one part take 5.7 s, and a book of nearly all endings takes 315 MB. At 5,000, no shape that
  was tried took more than a quarter of a second.

### What was tried, with nothing wrong
- About 11,000 random books of up to 400 passages, against a separate checker in Python: all output
  and exit codes of `check` and `route`, with their options, and the lines named for planted faults.
  They had numbers up to 2^63 - 1, long and non-ASCII captions, odd indents, and LF or CR LF.
- Chains, rings, stars, tangles and many heads, at 5,000 and 50,000 passages. Also four million
  choices, lines of 20 MB and more, and generated books of 20 to 399 passages and of a million.
- A book cut short at every byte, doubled, in UTF-16 or UTF-32, or with each header mistyped. One
  read through a link or a slow pipe, and a report piped back in.
- Odd options and file names, control characters in captions, full or closed output, and 200,000
  faults sent to a slow reader.

## 2027-01-06, a second review, at 1b5fe63

This one looked where the first didn't, and found no new kind of bug. The code hasn't changed, so
bugs 1 and 2 are still there, and each has one more case.

### Bugs 1 and 2 also happen in ISO-2022-JP, whose bytes are all valid UTF-8

    printf '== 1\n@start\n-> 2\n\033$B"*\033(B 9\n== 2\n@ending\n' | tmp/main check -
    printf '== 1\n@start\n-> 2\n-> 3\n== 2\n@ending\n== 3\n\033$B!!\033(B@ending\n-> 1 Again\n' |
      tmp/main check -

The first book's line 4 is `→ 9`, and the second's line 8 is `@ending` after a full-width space.

- **Right answer:** refuse each book, name that line and exit with 2, for the reasons given above.
- **It did:** print `No mistakes found.` and exit with 0 for both, and count `1 ending` in the
  second, which has two.

### More known gaps, for the owner to decide
Neither README.md nor NOTES.md rules these out. The first two can let a broken book pass.

- **Only a choice's first number counts.** As line 4 of bug 1's book, `-> 2 or 9` gets
  `No mistakes found.` So does `-> 1 200 Go`, with a space for the thousands, which goes to 1.
- **Escaped and look-alike marks are prose.** That's `-\> 9` and `\@ending`, as in Markdown,
  `-&gt; 9`, a full-width `＠ending`, and `@ending` after U+FFFC or U+2800, which can look blank.
  Each passes without a word in bug 1's or bug 2's book.
- **Some bad headers still get good lines blamed.** If a foreword with no last line feed is joined
  to a book, as `Foreword.== 1`, that line is rightly named. But its `@start` and choices then "come
  before the first passage", 1 "isn't in the book", and "no passage is marked @start". A control
  character before `== 1` does the same, and `=== 1` gets the choices to 1 called missing.
- **Direction marks in titles and choices are shown as U+FFFD,** as control characters are. That
  includes the U+200F that's common in Hebrew and Arabic.
- **One message can puzzle.** `-> 2 Go` with a no-break space after the 2, and a number past
  2^63 - 1, both get "expected a passage's number, in digits, and then a space", which they seem to
  have.

### What was tried, with nothing wrong
- 680 random books of 447 to 9,000 passages, on the plain, `--no-avx512` and `--dev` builds, against
  a new checker in Python. It compared all of `check`'s report, both exit codes, and a few of
  `route`'s entries from each book, with `--from` and `--avoid`. Most sizes were around powers of
  two, some books' numbers crossed 10^6, 10^7 or 2^32, and some captions were around 255 bytes long
  or 255 lines apart.
- Every Unicode character, in 16 places in and around a mark or an arrow, and in a choice's words.
- A book that was renamed over, deleted or rewritten while it was read. A read error partway, a
  terminal, a named pipe, pipes that don't block, and input or output that stalled for two minutes.
- Signals while reading and writing, a limit on the output's size, and closed or full standard
  error. No interrupted run exited with 0 or 1.
- The planted mistakes of 1,500 generated books, with seeds from -2^63 to 2^63 - 1.
- At 50,000 passages: numbers spaced to collide in a hash table, a loop with 25,000 entrances,
  49,999 loops, and 50,000 options. Each took under 0.2 s.

## Since those reviews

Bugs 1 and 2 are fixed, in ISO-2022-JP too. So are four of the gaps: a cut-off part that begins on a
loop, an `@ending` that shares its line, direction marks, and the puzzling message. The others stay.
