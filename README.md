# gamebook

Finds a gamebook's unreachable passages, inescapable loops and dead ends, lists the endings that are
still open after every choice, and shows the route to each ending and each trap. Every choice counts
as available, whatever the dice might say.

    stet build -o tmp/gamebook
    tmp/gamebook check books/lighthouse.txt               # the whole report
    tmp/gamebook check books/lighthouse.txt --brief       # only the mistakes
    tmp/gamebook check books/lighthouse.txt --passage 3   # the mistakes, and one passage's choices
    tmp/gamebook route books/lighthouse.txt               # how to get to each ending and trap
    tmp/gamebook generate --passages 5000 --seed 7 | tmp/gamebook check - --brief

`generate` prints a made-up book, which begins with a list of the mistakes planted in it. `check`
exits with 0 for a sound book, 1 if it found mistakes, 2 if the book or the command line can't be
read, and 3 if output was lost.

## Writing a book

    == 1 The Harbor
    @start
    The lighthouse has gone dark.
    -> 2 Row out to the rock

    == 2 The Light Returns
    @ending

`==` begins a passage, and `->` is a choice. Each takes a passage's number, and then any words.
`@start` marks the one passage where readers begin, and `@ending` marks an ending. A line that
doesn't begin with `==`, `->` or `@` is prose, and is ignored. Passages can come in any order.

A line that looks like a lost choice or passage gets the book refused, whether it's prose, a title
or a choice, and even before the first passage. That's a line with one of these, and then a digit
from 0 to 9, with or without white space between (no-break spaces included):

- An arrow, anywhere but as the `->` that begins the line. An arrow is `→`, `⇒`, or a `>` that
  follows `-`, `=`, `–` or `—`, again with or without white space between.
- `==`, anywhere but as the mark that begins the line.
- A single `=` that begins the line.

So `Gold 5 -> 3` and `If SKILL == 7` have to be reworded, while `- 3 coins`, `> 3 knocks`,
`Roll >= 7`, `SKILL = 7` and `North → the river` are prose. A choice that's written any other way,
such as "turn to 9", is still prose too, and you get no warning.

`@ending` has to be alone on its line. Anywhere in prose, a title or a choice's words, even before
the first passage, it gets the book refused.

Only a choice's first number counts, so `-> 2 or 9` goes only to 2, and `-> 1 200` to 1. Look-alike
arrows and marks, such as `➔ 9`, `-\> 9`, `＝＝ 3` and `＠ending`, are prose, and you get no warning.

Save the book as UTF-8, with LF or CR LF line endings. If another kind of line break hides a mark,
the book is refused, and the line is named.

A book is refused if it has, anywhere, bytes that aren't UTF-8, or ESC followed by `$`, as
ISO-2022-JP does. Only the first such line is named, and no other fault. A properly encoded U+FFFD
is fine. The rule goes by the bytes alone, so text in another encoding that happens to pass it, as
UTF-7 and HZ do, is read as UTF-8, and an arrow or a mark in it can be missed. UTF-16 that passes is
still refused, for the hidden characters in its marks.

## Reading the report

The mistakes come first, and the last line counts them. Unreachable passages are shown by where each
cut-off part of the book begins:

    Passages that no reader can reach:
      9
      20, and behind it 4, 21-23
      Loop with no way in: 30-32
        and behind it 4, 33

- A head is an unreachable passage that no other passage offers a choice to, though it may offer one
  to itself. Each head has a line, by ascending number.
- Behind a head are the other unreachable passages that it leads to, even through an ending. Linking
  the head again mends them all. A passage that's behind several heads is listed for each.
- A loop with no way in is an unreachable loop of two or more passages that no passage outside it
  offers a choice into. Each has an entry after the heads, by its lowest number.
- Behind such a loop are the unreachable passages outside it that it leads to, even those that are
  also behind a head or another such loop. Linking any passage of the loop again mends them all.

After the mistakes comes each passage that offers a choice:

    3 "The Cliff Path": can end at 10-12
      -> 11 "Build a bonfire": only 11
      -> 6 "Follow the track": NO ENDING
      -> 1 "Turn back": the same

A choice can only close endings off, so its line is relative to its passage's: `the same`,
`the same except 10`, `only 11` or `NO ENDING`. No list is ever cut short.

## Finding routes

    gamebook route BOOK [--to N]... [--from N] [--avoid N]...

`route` reads a book as `check` does, and prints an entry for each goal:

    To the loop with 7 "The Reeds": 3 choices
      1 "The Harbor" -> 3 "Take the cliff path"
      3 "The Cliff Path" -> 6 "Follow the track": NO ENDING
      6 "The Marsh" -> 7 "Wade on": NO ENDING
      every route passes through 3, 6

- The goals are the `--to` passages, in the order given. With no `--to`, they're every ending, then
  every inescapable loop, then every dead end, each kind by ascending number. A loop is named by its
  lowest passage, and is reached on arriving at any of them.
- A route begins at the start, or at `--from`. It has no `--avoid` passage in it, even as its first
  or last, and may go on through an ending. A goal that has none gets `NO ROUTE`.
- The route shown has the fewest choices. Between equals, it's the one whose choice is written
  earlier in the passage where they part.
- The last line lists the passages that a reader can't skip, by any route however long, other than
  the first and the goal's own. It's left out if there are none.
- The goals and the `NO ENDING` marks are those of the whole book, whatever is avoided.

It exits with 0 if every goal has a route and 1 if not, whatever mistakes the book has. It exits
with 2 and 3 as `check` does, and a number that isn't in the book is a 2.

## How it works

Each passage has a row of bits for the passages that it leads to. src/closure.stet fills the rows by
Warshall's algorithm, and src/bits.stet merges one row into another with vector instructions.
Warshall's pivots can be taken in any order, so src/pivots.stet first walks the book to find the
best: passages that lead to each other share a row, and a pivot comes after all that it leads to.
Then no choice takes more than one merge, and a row is complete at its own turn. Only its endings
are kept after that, and the whole of the start's row.

The book is read in pieces, and its prose isn't kept. Lines in the usual form, in ASCII and with
numbers of up to seven digits, take a shortcut, and others are a few times slower. It all runs on
one core, since starting threads cost about as much as they saved.

| A whole report, to a file, with AVX-512 | 5,000 passages | 50,000 passages |
|-|-|-|
| The generated book | 1.6 ms, 1.7 MB | 16 ms, 11 MB |
| A tangled one, whose choices go anywhere | 2.0 ms, 1.5 MB | 60 ms, 9 MB |
| One that only runs forward, with 500 endings | 5.2 ms, 2.2 MB | |

`bench/load.py tmp/old tmp/main` times builds on those books. Memory can still grow with the square
of a book's size, if most passages have many endings of their own, or if choices jump far ahead and
never loop back.

What's behind a head or a loop with no way in is found by a search among the unreachable passages
alone (src/cut_off.stet), as its entry is written. That's slow only if many of them share a large
part: 2,500 heads that all lead to the same 2,500 passages take about 60 ms, and ten times as many
of each take 5 s.

`route` begins with the same analysis. Then one breadth-first search (src/shortest.stet) gives the
routes to all of the goals, and one dominator tree (src/bottlenecks.stet) gives the passages that
can't be skipped. The generated book of 50,000 passages takes about 50 ms.

## What's proved, and what's tested

The proofs are about the book as it was read, so they wouldn't notice a choice or a mark that was
taken for prose. They cover what's found in it and how a list is written, but putting those together
into what's printed is only tested. No proof rules out a panic or running out of memory, which stop
the command with an error. Working out the findings and the endings is proved to finish, but the
searches for cut-off parts and routes aren't. src/reach.stet, src/mistakes.stet and
src/best_routes.stet define the words below, and `stet prove --list-claims` lists every claim.

**Proved**
- **The book.** Every choice goes to one of its passages. Its numbers and endings are in ascending
  order, with none twice. Linking and sorting the passages keeps each one, with its marks, and with
  its choices in order and going to the numbers that they name.
- **What leads where.** One passage is said to lead to another exactly when a plain search
  (`reach.search`) gets there.
- **The findings.** They have every unreachable passage, inescapable loop, entrance to such a loop,
  dead end and passage that leads only to those, and no other. `check` exits with 0 only if a reader
  can reach every passage and finish from each, and with 1 only if not.
- **The heads.** The heads that are found are exactly the book's, in ascending order. A head's list
  names exactly the other unreachable passages that it leads to, and is left out only if there are
  none.
- **The loops with no way in.** Those that are found are exactly the book's, each once and whole, by
  lowest number. The list behind one names exactly the unreachable passages outside it that it leads
  to, and is left out only if there are none. Every unreachable passage is found as a head, in such
  a loop or behind one of those, and no reachable passage is.
- **The endings.** A passage's open endings are exactly those that it leads to, and one that's open
  after a choice is open from the passage that offers it. A choice is classed as `NO ENDING` exactly
  when it leaves none open, and otherwise as `the same` exactly when it keeps all of its passage's.
- **The best route.** The search finds a route to a goal exactly when some series of choices gets
  there and keeps out of the avoided passages. That route is such a series, none is shorter, and
  none as short takes an earlier choice where they part.
- **Renumbering.** If two books differ only in their passages' numbers and order, their findings
  are the same, passage for passage, and so are their heads, their loops with no way in and what's
  behind each. The best route to a goal takes the same choices in both.
- **The lists.** Each list of endings names exactly the open ones, or after `the same except` the
  lost ones. Any list's items and ranges cover just the numbers that it was given. Wrapping a long
  list changes only its white space. Keeping each number whole on its line is only tested.

**Only tested**
- Reading the lines: what each one means, its title or words, which faults are reported, and that a
  book with no fault is never refused. Two parts are proved. The quick pass over prose skips no line
  with a `=`, `>`, `@`, `→` or `⇒` in it. And once a piece of text that isn't UTF-8, or has ESC and
  `$`, has been added, no book is made. Cutting a file into those pieces is only tested.
  - Each kind of fault has a test. Each form of a lost choice or passage is tried in prose, titles
    and choices, and a random book with one mistyped header gets that line alone named.
  - An `@ending` that shares its line is tried in those places too, and before the first passage.
  - A random book loses no passage or choice. A book with an invisible character, an odd line break,
    a single stray byte or lines in UTF-16 loses none unless it's refused.
  - Each kind of sequence that isn't UTF-8 is tried at every place in a book, and gets its line
    named. test/encodings_refused.py tries books in eight real encodings on the built program.
- Putting the report together: that each head, passage and choice has its line, with the right
  number, words and list, that each loop with no way in and each kind of mistake show the passages
  that were found, the counts on the first and last lines, and the options. All that the command
  prints is compared with a plain version of it (src/plain.tests), on real, messy and damaged books.
- How a title or a choice's words are shown, for every Unicode character.
- Which passages are on every route. They come from the graph library's dominators, which have no
  such proof. They're compared with avoiding each passage in turn, on random books and on every book
  of four passages in which no choice is repeated or goes to its own passage.
- The rest of `route`: its options, its goals and their order, each entry's lines and `NO ENDING`
  marks, and its exit code. All that it prints is compared with the plain version on messy books.
- That nothing panics. test/full_size.py compares the built program's report with its own searches,
  on books of many shapes, from 5,000 to 50,000 passages. test/long_routes.py tries `route` on
  books of 50,000 to 500,000.
- That the mistakes found in a generated book are exactly those planted.

The closure, the findings, the cut-off parts and the printed endings are also compared with plain
searches on random books, and the first two on every book of three passages. That checks the claims'
definitions too.

**Checked at run time:** indexes and arithmetic, that rows have the same width when they're merged,
that a book's start and a route's beginning are among its passages, and that no goal is empty.
