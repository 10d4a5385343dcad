# Notes

## Open questions
- **Can an ending offer choices,** such as "read the epilogue"? The spec doesn't say. It can, and
  they count like any others. So an ending that offers "start again" keeps every ending open that
  the start does.
- **Is a loop a mistake if no reader can get into it?** It's reported, since it becomes a trap as
  soon as the author links it up.

## Rules that must always hold
1. One passage is said to lead to another exactly when a plain search along the choices gets there.
   Every choice counts, and a passage leads to itself.
2. I'm told of every passage that no reader can reach, and of no other.
3. I'm told of every loop with no way out to an ending, and of no other. A book in which a reader
   can get stuck never passes.
4. The endings listed after a choice are exactly those that it can lead to, and each of them is
   open from the passage that offers the choice.
5. Renumbering the passages never changes the findings.
6. A book that can't be read as I wrote it is refused, with the lines at fault. No passage or
   choice is dropped.
