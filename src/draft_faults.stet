// The faults that no line shows by itself, since they depend on the rest of the book.
part of draft

// Says why a line of this kind can't come next, if it can't.
fn Draft.misplacement(self, kind: Kind) -> Reason? {
  is_in_passage = not @numbers.is_empty() or not @refused_headers.is_empty()
  if not is_in_passage and kind is :choice(_, _) | :start | :ending { return :outside_passage }
  if kind is :start and @start is some(first) { :second_start(first.line) } else { none }
}

// Returns the lines' faults and those that only the whole book shows, in order of their lines.
fn Draft.all_faults(self, directory: Directory, missing: [Missing]) -> List<Fault> {
  // Each passage and each choice has a caption, so counting them finds its line.
  caption_lines = @captions.lines()
  var faults = copy @faults
  for passage, number in @numbers {
    first = directory.get(number) else panic("the directory has every number")
    if first != passage {
      reason = Reason.repeated_number(number, caption_lines[first + @choice_starts[first]])
      faults.push(Fault { line: caption_lines[passage + @choice_starts[passage]], reason })
    }
  }

  refused_numbers = Set.of(@refused_headers.filter_map(number => number))
  for item in missing {
    if refused_numbers.has(item.number) { continue }

    passages_before = @choice_starts.partition_point(start => start <= item.choice)
    line = caption_lines[passages_before + item.choice]
    faults.push(Fault { line, reason: :missing_target(item.number) })
  }

  if @start is none { faults.push(Fault { line: none, reason: :no_start }) }
  faults.sorted_by(fault => fault.line else Int.max_value())
}
