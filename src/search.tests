// The plain search that the spec measures everything against. It shares no code with the program.

// Returns, for each passage, whether a reader who's at `from` can get there.
pub fn reached_from(targets: [List<Size>], from: Size) -> List<Bool> {
  var reached = List.filled(targets.size, false), pending: List<Size> = [from]
  while pending.pop() is some(passage) {
    if reached[passage] { continue }
    reached[passage] = true
    pending.extend(targets[passage])
  }

  reached
}
