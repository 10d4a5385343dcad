# gamebook

Finds a gamebook's unreachable passages, inescapable loops and dead ends, and lists the endings that
are still open after every choice. Every choice counts as available, whatever the dice might say.

    stet build -o tmp/gamebook
    tmp/gamebook check books/lighthouse.txt               # the whole report
    tmp/gamebook check books/lighthouse.txt --brief       # only the mistakes
    tmp/gamebook check books/lighthouse.txt --passage 3   # the mistakes, and one passage's choices
    tmp/gamebook generate --passages 5000 --seed 7 | tmp/gamebook check - --brief

`generate` prints a made-up book, which begins with a list of the mistakes planted in it. `check`
exits with 0 for a sound book, 1 if it found mistakes, 2 if the book or the command line can't be
read, and 3 if output was lost.

## Writing a book

    == 1 The Harbor
    @start
    The lighthouse has gone dark.
    -> 2 Row out to the rock

    == 2 The Light Returns
    @ending

`==` begins a passage, and `->` is a choice. Each takes a passage's number, and then any words.
`@start` marks the one passage where readers begin, and `@ending` marks an ending. A line that
doesn't begin with `==`, `->` or `@` is prose, and is ignored. Passages can come in any order.

## Reading the report

The mistakes come first, and the last line counts them. In between is each passage that offers a
choice:

    3 "The Cliff Path": can end at 10-12
      -> 11 "Build a bonfire": only 11
      -> 6 "Follow the track": NO ENDING
      -> 1 "Turn back": the same

A choice can only close endings off, so its line is relative to its passage's: `the same`,
`the same except 10`, `only 11` or `NO ENDING`. No list is ever cut short.

## How it works

Each passage has a row of bits, one for each passage that it leads to. src/closure.stet fills the
rows by Warshall's algorithm, taking 64 pivots in each pass and sharing the rows among the cores.
src/bits.stet merges one row into another with vector instructions.

On four cores with AVX-512, the whole report on a generated book takes about 15 ms for 5,000
passages, 2 s for 50,000 and 50 s for 200,000. The rows of n passages take n² / 8 bytes, which comes
to 3 MB, 310 MB and 5 GB.

## What's proved, and what's tested

**Proved,** for calls that return: setting a bit changes no other, testing a bit reads that bit,
merging two rows gives exactly their union, and a bit is listed as shared by two rows exactly when
both have it. That each is listed once, and in order, is only tested.

**Only tested:** all that's built on those, including Warshall's algorithm itself.
- The closure, the findings and the printed endings are compared with plain searches on random
  books, and the first two on every book of three passages. test/full_size.py compares the built
  program's report with its own searches, at 5,000 passages.
- Renumbering a random book leaves its findings the same, and an ending that's open after a choice
  is open from the passage that offers it.
- Reading a book loses no passage or choice, and each kind of fault is refused.
- The mistakes found in a generated book are exactly those planted.
