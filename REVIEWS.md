# Reviews

## 2027-01-06, at 7bdbd02

Two bugs, both in books that aren't saved as UTF-8. None was found in a UTF-8 book.

### Bug 1: another encoding hides a lost choice, and a broken book passes

    printf '== 1\n@start\n-> 2\n\x96> 9 Jump\n== 2\n@ending\n' | tmp/main check -

Line 4 is `–> 9 Jump`, with an en dash, in Windows-1252. There's no passage 9.

- **Right answer:** refuse the book, name line 4 and exit with 2, as for the same text in UTF-8.
  `–>` is one of README.md's arrows, and NOTES.md says that a book with such a line never gets a
  report (rule 8), and that one that can't be read as it was written is refused (rule 6).
- **It did:** print `No mistakes found.` and exit with 0, with no warning. So it does for `—>` in
  Windows-1252, and for `→` in Shift JIS or GBK.

### Bug 2: an indented `@ending` is dropped in Shift JIS and Big5

    printf '== 1\n@start\n-> 2\n-> 3\n== 2\n@ending\n== 3\n\x81\x40@ending\n-> 1 Again\n' |
      tmp/main check -

Line 8 is `@ending` after a full-width space (U+3000), in Shift JIS. Big5's `\xa1\x40` does the
same. In UTF-8, this book has two endings.

- **Right answer:** refuse the book, name line 8 and exit with 2, as for the same text in EUC-JP.
  README.md says "If another encoding or another kind of line break hides a mark, the book is
  refused, and the line is named."
- **It did:** report `1 ending`, `1: can end at 2` and `No mistakes found.`, and exit with 0.
  `route` leaves ending 3 out. Without the last line, `check` calls 3 a dead end.

### Known gaps, for the owner to decide
README.md or NOTES.md allows each of these.

- **A cut-off part that begins on a loop gets no head.** This is NOTES.md's open question. Deleting
  4178 -> 1789 from the generated book cuts off 490 passages, and 1789 is buried among them on the
  `no way in` line, which is the trouble that heads were meant to end. Of the 2,181 single deletions
  that cut anything off, 186 give no head for the passage to link again.
- **Lost choices and passages just outside the rule pass without a word.** Each of these, as line 4
  of bug 1's book, gets `No mistakes found.`:
  - other arrows: `➔ 9`, `⟶ 9`, `−> 9` with a minus sign, and the Wingdings arrow U+F0E0
  - `→ 9` with a zero-width space or a direction mark after the arrow, which looks just like a line
    that's refused
  - `Jump -> 9` with a Windows-1252 no-break space before the 9, or a line break
  - `Jump -> #9`, a full-width `＝＝ 3`, and `= 3 Cave` after a lone CR in a line of prose
- **`You die. @ending` is prose.** If that passage offers a choice, such as starting again, it isn't
  a dead end either, so the book passes with an ending missing from every list.
- **Some shapes are costly at ten times the spec's size.** With 50,000 passages, 25,000 heads that
  share one part take 5.7 s, and a book of nearly all endings takes 315 MB. At 5,000, no shape that
  was tried took more than a quarter of a second.

### What was tried, with nothing wrong
- About 11,000 random books of up to 400 passages, against a separate checker in Python: all output
  and exit codes of `check` and `route`, with their options, and the lines named for planted faults.
  They had numbers up to 2^63 - 1, long and non-ASCII captions, odd indents, and LF or CR LF.
- Chains, rings, stars, tangles and many heads, at 5,000 and 50,000 passages. Also four million
  choices, lines of 20 MB and more, and generated books of 20 to 399 passages and of a million.
- A book cut short at every byte, doubled, in UTF-16 or UTF-32, or with each header mistyped. One
  read through a link or a slow pipe, and a report piped back in.
- Odd options and file names, control characters in captions, full or closed output, and 200,000
  faults sent to a slow reader.
