# gamebook

In a gamebook, the reader goes from one numbered passage to another by making choices. After enough
revisions, no author can keep every route in mind. This command finds the passages that no reader
can reach, the loops with no way out and the dead ends, and it lists the endings that are still open
after each choice. Every choice counts as available, whatever the dice might say.

## Checking a book

Here is a small book, books/cave.txt:

    == 1 The Cave
    @start
    Two tunnels lead into the dark.
    -> 2 Go left
    -> 3 Go right

    == 2 Daylight
    @ending

    == 3 The Maze
    -> 3 Keep walking

    == 4 The Treasure
    -> 2 Carry it out

From the top of this project, build the program and check the book:

    stet build -o tmp/gamebook
    tmp/gamebook check books/cave.txt

It prints this report:

    4 passages, 4 choices and 1 ending. Readers start at 1.

    Passages that no reader can reach:
      4

    Loops with no way out to an ending:
      Loop of 3
        entered from 1

    Endings still open from each passage, and after each of its choices:
    1 "The Cave": can end at 2
      -> 2 "Go left": the same
      -> 3 "Go right": NO ENDING
    3 "The Maze": NO ENDING
      -> 3 "Keep walking": NO ENDING
    4 "The Treasure": can end at 2
      -> 2 "Carry it out": the same

    Found 1 unreachable passage, 1 inescapable loop and 0 dead ends.

So the book has two mistakes. No choice goes to the treasure, and a reader who goes right can never
finish.

`check` exits with 0 for a sound book, 1 if it found mistakes, 2 if the book or the command line
can't be read, and 3 if output was lost. You can try the other commands on a longer book:

    tmp/gamebook check books/lighthouse.txt --brief       # only the mistakes
    tmp/gamebook check books/lighthouse.txt --passage 3   # the mistakes, and one passage's choices
    tmp/gamebook route books/lighthouse.txt               # how to get to each ending and trap
    tmp/gamebook generate --passages 5000 --seed 7 | tmp/gamebook check - --brief

`generate` prints a made-up book, which begins with a list of the mistakes planted in it. A book
named `-` is read from standard input.

## Writing a book

`==` begins a passage, and `->` is a choice. Each takes a passage's number, and then any words.
`@start` marks the one passage where readers begin, and `@ending` marks an ending. Each of those two
is alone on its line. A line that doesn't begin with `==`, `->` or `@` is prose, and is ignored.
Passages can come in any order. A passage with no choices and no `@ending` is a dead end, which is a
mistake, and not an ending.

Save the book as UTF-8, with LF or CR LF line endings. A book that can't be read is refused, with
the lines at fault, and gets no report. Some prose can cause that, as [Limits](#limits) explains.

## Reading the report

The mistakes come first, and the last line counts them. Unreachable passages are shown by where each
cut-off part of the book begins:

    Passages that no reader can reach:
      9
      20, and behind it 4, 21-23
      Loop with no way in: 30-32
        and behind it 4, 33

- A head is an unreachable passage that no other passage offers a choice to, though it may offer one
  to itself. Each head has a line, by ascending number.
- Behind a head are the other unreachable passages that it leads to, even through an ending. Linking
  the head again mends them all. A passage that's behind several heads is listed for each.
- A loop with no way in is an unreachable loop of two or more passages that no passage outside it
  offers a choice into. Each has an entry after the heads, by its lowest number.
- Behind such a loop are the unreachable passages outside it that it leads to, even those that are
  also behind a head or another such loop. Linking any passage of the loop again mends them all.

After the mistakes comes each passage that offers a choice:

    3 "The Cliff Path": can end at 10-12
      -> 11 "Build a bonfire": only 11
      -> 6 "Follow the track": NO ENDING
      -> 1 "Turn back": the same

A choice can only close endings off, so its line is relative to its passage's: `the same`,
`the same except 10`, `only 11` or `NO ENDING`. No list is ever cut short.

## Finding routes

    gamebook route BOOK [--to N]... [--from N] [--avoid N]...

`route` reads a book as `check` does, and prints an entry for each goal:

    To the loop with 7 "The Reeds": 3 choices
      1 "The Harbor" -> 3 "Take the cliff path"
      3 "The Cliff Path" -> 6 "Follow the track": NO ENDING
      6 "The Marsh" -> 7 "Wade on": NO ENDING
      every route passes through 3, 6

- The goals are the `--to` passages, in the order given. With no `--to`, they're every ending, then
  every inescapable loop, then every dead end, each kind by ascending number. A loop is named by its
  lowest passage, and is reached on arriving at any of them.
- A route begins at the start, or at `--from`. It has no `--avoid` passage in it, even as its first
  or last, and may go on through an ending. A goal that has none gets `NO ROUTE`.
- The route shown has the fewest choices. Between equals, it's the one whose choice is written
  earlier in the passage where they part.
- The last line lists the passages that a reader can't skip, by any route however long, other than
  the first and the goal's own. It's left out if there are none.
- The goals and the `NO ENDING` marks are those of the whole book, whatever is avoided.

It exits with 0 if every goal has a route and 1 if not, whatever mistakes the book has. It exits
with 2 and 3 as `check` does, and a number that isn't in the book is a 2.

## What's proved

Stet's prover shows that these statements hold for every book. They're about the book as it was
read, so they wouldn't notice a choice or a mark that was taken for prose.

- **The book.** Every choice goes to one of its passages. Its numbers and endings are in ascending
  order, with none twice. Linking and sorting the passages keeps each one, with its marks, and with
  its choices in order and going to the numbers that they name.
- **What leads where.** One passage is said to lead to another exactly when a plain search
  (`reach.search`) gets there.
- **The findings.** They have every unreachable passage, inescapable loop, entrance to such a loop,
  dead end and passage that leads only to those, and no other. `check` exits with 0 only if a reader
  can reach every passage and finish from each, and with 1 only if not.
- **The heads.** The heads that are found are exactly the book's, in ascending order. A head's list
  names exactly the other unreachable passages that it leads to, and is left out only if there are
  none.
- **The loops with no way in.** Those that are found are exactly the book's, each once and whole, by
  lowest number. The list behind one names exactly the unreachable passages outside it that it leads
  to, and is left out only if there are none. Every unreachable passage is found as a head, in such
  a loop or behind one of those, and no reachable passage is.
- **The endings.** A passage's open endings are exactly those that it leads to, and one that's open
  after a choice is open from the passage that offers it. A choice is classed as `NO ENDING` exactly
  when it leaves none open, and otherwise as `the same` exactly when it keeps all of its passage's.
- **The best route.** The search finds a route to a goal exactly when some series of choices gets
  there and keeps out of the avoided passages. That route is such a series, none is shorter, and
  none as short takes an earlier choice where they part.
- **Renumbering.** If two books differ only in their passages' numbers and order, their findings
  are the same, passage for passage, and so are their heads, their loops with no way in and what's
  behind each. The best route to a goal takes the same choices in both.
- **The lists.** Each list of endings names exactly the open ones, or after `the same except` the
  lost ones. Any list's items and ranges cover just the numbers that it was given. Wrapping a long
  list changes only its white space. Keeping each number whole on its line is only tested.

src/reach.stet, src/mistakes.stet and src/best_routes.stet define those words. `stet prove` checks
the proofs, and `stet prove --list-claims` lists every claim.

## What's only tested

`stet test --scripts` runs the tests. Many of them compare the program with a slow, plain version of
it (src/plain.tests), or with plain searches, which checks the proofs' definitions too.

- **Reading a book.** What each line means, its title or words, which faults it gets, and that a
  book with no fault is never refused are only tested. So is cutting a file into pieces to read it.
  Two parts are proved. The quick pass over prose skips no line with a `=`, `>`, `@`, `→` or `⇒` in
  it, and no book is made once a piece that isn't UTF-8, or has ESC and `$`, has been read.
- **Printing the report.** The proofs cover what's found and how a list is written. Putting those
  together is only tested, and that includes each line's number, words and list, the counts on the
  first and last lines, and the options.
- **The rest of `route`.** Its options, its goals and their order, each entry's lines and its exit
  code are only tested. So are the passages on every route, which come from the graph library.
- **Generated books.** It's only tested that the mistakes found are exactly those planted.
- **Running to the end.** Working out the findings and the endings is proved to finish, but the
  searches for cut-off parts and routes aren't. No proof rules out a panic or running out of memory,
  which stop the command with an error.

Some things are checked each time that the program runs, and it panics if one is wrong. It checks
indexes and arithmetic, that rows of bits have the right width, that a book's start and a route's
beginning are among its passages, and that no goal is empty.

## Limits

### Some prose is refused

A line that looks like a lost choice or passage gets the book refused, whether it's prose, a title
or a choice, and even before the first passage. That's a line with one of these, and then a digit
from 0 to 9, with or without white space between (no-break spaces included):

- An arrow, anywhere but as the `->` that begins the line. An arrow is `→`, `⇒`, or a `>` that
  follows `-`, `=`, `–` or `—`, again with or without white space between.
- `==`, anywhere but as the mark that begins the line.
- A single `=` that begins the line.

So `Gold 5 -> 3` and `If SKILL == 7` have to be reworded, while `- 3 coins`, `> 3 knocks`,
`Roll >= 7`, `SKILL = 7` and `North → the river` are prose.

`@ending` has to be alone on its line. Anywhere in prose, a title or a choice's words, even before
the first passage, it gets the book refused.

### Some slips get no warning

- A choice that's written in any other way, such as "turn to 9" or `Jump -> #9`, is prose.
- Look-alike arrows and marks, such as `➔ 9`, `-\> 9`, `＝＝ 3` and `＠ending`, are prose too.
- Only a choice's first number counts, so `-> 2 or 9` goes only to 2, and `-> 1 200` to 1.
- If you give `route` more than one `--from`, the last one counts.

### Good lines can be blamed

After a header such as `Foreword.== 1` or `=== 1`, that line is rightly named, but good lines can
still be blamed too. The choices to 1 are called missing. If `Foreword.== 1` was to be the first
header, its marks and choices are also said to come before the first passage, and its `@start`
doesn't count. A control character before `== 1` does the same. Mend the header, and check again.

### A book has to be in UTF-8

A book is refused if it has, anywhere, bytes that aren't UTF-8, or ESC followed by `$`, as
ISO-2022-JP does. Only the first such line is named, and no other fault. A properly encoded U+FFFD
is fine. The rule goes by the bytes alone, so text in another encoding that happens to pass it, as
UTF-7 and HZ do, is read as UTF-8, and an arrow or a mark in it can be missed. UTF-16 that passes is
still refused, for the hidden characters in its marks.

If a line break other than LF or CR LF hides a mark, the book is refused, and the line is named.

### Some very large books are costly

Memory can grow with the square of a book's size, if most passages have many endings of their own,
or if choices jump far ahead and never loop back. A book of 50,000 passages that are nearly all
endings takes about 315 MB.

The report is slow if many heads or loops with no way in share a large part of the book. It takes
about 60 ms for 2,500 heads that all lead to the same 2,500 passages, and 5 s for ten times as many
of each.

## How it works

Each passage has a row of bits for the passages that it leads to. src/closure.stet fills the rows by
Warshall's algorithm, and src/bits.stet merges one row into another with vector instructions.
Warshall's pivots can be taken in any order, so src/pivots.stet first walks the book to find the
best: passages that lead to each other share a row, and a pivot comes after all that it leads to.
Then no choice takes more than one merge, and a row is complete at its own turn. Only its endings
are kept after that, and the whole of the start's row.

src/draft.stet reads the book in pieces, and doesn't keep its prose. src/lines.stet says what each
line is, and which faults it gets. Lines in the usual form, in ASCII and with numbers of up to seven
digits, take a shortcut, and others are a few times slower. It all runs on one core, since starting
threads cost about as much as they saved.

| A whole report, to a file, with AVX-512 | 5,000 passages | 50,000 passages |
|-|-|-|
| The generated book | 1.6 ms, 1.7 MB | 16 ms, 11 MB |
| A tangled one, whose choices go anywhere | 2.0 ms, 1.5 MB | 60 ms, 9 MB |
| One that only runs forward, with 500 endings | 5.2 ms, 2.2 MB | |

`bench/load.py tmp/old tmp/main` times builds on those books.

What's behind a head or a loop with no way in is found by a search among the unreachable passages
alone (src/cut_off.stet), as its entry is written.

`route` begins with the same analysis. Then one breadth-first search (src/shortest.stet) gives the
routes to all of the goals, and one dominator tree (src/bottlenecks.stet) gives the passages that
can't be skipped. The generated book of 50,000 passages takes about 50 ms.
