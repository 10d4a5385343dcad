// What the route command finds a way to.
import ./findings { Findings }

pub table Kind | heading: Str {
  passage      | "To "
  ending       | "To ending "
  trap         | "To the loop with "
  dead_end     | "To dead end "
}

// A goal is reached on arriving at any of its passages, and is named by the first.
pub data Goal { kind: Kind, passages: List<Size> } where not passages.is_empty()

// Returns the passages that were asked for, or if none was, every place where a reader may end up.
pub fn of(findings: Findings, wanted: [Size]) -> List<Goal> {
  if not wanted.is_empty() {
    return wanted.map(at => Goal { kind: :passage, passages: [at] })
  }

  findings.book.endings.map(at => Goal { kind: :ending, passages: [at] })
    + findings.loops.map(trap => Goal { kind: :trap, passages: trap.passages })
    + findings.dead_ends.map(at => Goal { kind: :dead_end, passages: [at] })
}
