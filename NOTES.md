# Notes

## Rules that must always hold
1. One passage is said to lead to another exactly when a plain search along the choices gets there.
   Every choice counts, and a passage leads to itself.
2. I'm told of every passage that no reader can reach, and of no other: as a head, in a loop with no
   way in, or behind one of those. A head is an unreachable passage that no other passage offers a
   choice to. A passage is listed behind a head exactly when it's another unreachable passage, and a
   plain search from that head gets there.
3. I'm told of every loop with no way out to an ending, and of no other. A book in which a reader
   can get stuck never passes.
4. The endings listed after a choice are exactly those that it can lead to, and each of them is
   open from the passage that offers the choice.
5. Renumbering the passages never changes the findings, which include the heads, the loops with no
   way in and what's behind each. Neither renumbering nor reordering them changes which choices a
   route takes.
6. A book that can't be read as I wrote it is refused, with the lines at fault, and no passage or
   choice is dropped. So a book never gets a report if any line, wherever it is and however long:
   - looks like a lost choice or passage, by README.md's rule,
   - has `@ending` in prose, a title or a choice's words, or
   - has bytes that aren't UTF-8, or ESC followed by `$`. No other book is refused for its encoding.
7. Every choice of a book goes to one of its passages. Its numbers and its endings are in ascending
   order, with none twice, and a list names exactly the numbers that it stands for.
8. A dot or a letter straight after the number in one header of a readable book gets that line
   named, and no other.
9. A goal gets a route exactly when a plain search that keeps out of the avoided passages gets
   there. The route is made of the book's choices, and none is shorter.
10. Apart from the first passage and the goal's own, a passage is listed as on every route exactly
    when avoiding it too would leave none.

## Other rules
- A loop is a largest set of passages that all lead to each other, or one passage with a choice back
  to itself. One whose only way out is into another loop or a dead end is inescapable too. A loop
  is reported even if no reader can enter it.
- An ending may offer choices, and they count like any others.
- An ending is open from itself. Unreachable passages have their endings listed like any others.
- A choice to a passage that isn't in the book, a repeated number, an unknown `@` mark, a choice or
  mark before the first passage, and a missing or second `@start` are faults. The book is refused
  with all of them, as `FILE:LINE: MESSAGE`, and gets no report.
- A header that's refused for its number, or for its single `=`, still begins a passage while the
  other faults are looked for, so its marks and choices are checked like any others. If its number
  begins with digits, after any white space, choices to that number aren't called missing. It never
  makes a number count as repeated.
- A passage's number is any whole number from 0 to 2^63 - 1, and 007 is 7. Passages are reported in
  order of their numbers, or in the order of the `--passage` options.
- A bad number is blamed on an unusual space if it would be accepted with ordinary spaces in place
  of its line's Unicode spaces (category Zs), and is called too large if its size alone is wrong.
  Any other gets the general message, as does one with both of those faults.
- Spaces around a line are ignored. So are invisible characters before it, such as a byte-order
  mark, a zero-width space or a direction mark.
- It's a fault if `==`, `->`, `@start` or `@ending` comes straight after one of these breaks inside
  a line: a lone CR, VT, FF, U+0085, U+2028 or U+2029.
- It's a fault too if a line would begin with one of those but for control characters, other
  characters that can't be shown, or U+FFFD.
- A line is told once at most that it looks like a choice or a passage, or failing that, that its
  `@ending` isn't alone. It's told neither if it's refused for a bad number, an unknown or hidden
  mark, or another kind of break. A passage or choice with such words still counts while the other
  faults are looked for.
- In README.md's rule on lost choices and passages, white space is all that Unicode calls so. A
  zero-width space isn't.
- `@ending` among other words is refused even inside a longer word, as in `me@endings`.
- In a title or a choice, the direction marks U+200E, U+200F and U+061C are printed as written, and
  a tab as a space. Control characters, line breaks, and the characters that embed, override or
  isolate a direction are shown as U+FFFD.
- A loop keeps the name of its lowest passage even if that one is avoided, and a route may still
  arrive at another. A route that begins in a loop has reached it.
- If several of `route`'s numbers aren't in the book, only one is named: the first `--to`, or else
  the `--from`, or else the first `--avoid`.
- A closed pipe, as after `| head`, isn't lost output: any command then ends quietly with 141.
- A generated book has at least 20 passages. It always has three unreachable passages, two
  inescapable loops and a dead end.
- There's no limit on a book's size but memory, up to 2^32 - 1 passages. For `route` it's 2^30
  passages and as many choices, which is all that the graph library holds.
