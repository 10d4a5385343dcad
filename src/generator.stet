// Makes up a book: a sound story, with a few mistakes planted in it. The story is a tree of
// chapters, so a reader's choices close off endings bit by bit.
import random { Rng }

pub type PassageCount = u32 where it >= 20, "has to be at least 20"

const planted_count = 9

const moods: List<Text> = ["Silent", "Flooded", "Gilded", "Ruined", "Frozen", "Crooked", "Hidden"]
const places: List<Text> = ["Hall", "Bridge", "Garden", "Crypt", "Market", "Tower", "Well", "Gate"]
const actions: List<Text> = ["Walk to", "Creep to", "Run for", "Climb to", "Search for"]

// The passages are in the story's order, and the start is the first.
type Plot { targets: List<List<Size>>, endings: Set<Size> = Set() }

// A line of the answer key.
type Planted { kind: Text, passages: List<Size> }

// Returns the book's text, which begins with a list of the mistakes. As in a printed gamebook, the
// numbers are shuffled, except that readers start at 1.
pub fn generate(count: PassageCount, seed: Int) -> Text {
  var rng = random.new(seed)
  var plot = Plot.sound(Int(count) - planted_count, edit rng)
  key = plot.plant_mistakes(edit rng)

  var numbers = List.filled_by(count, at => at + 1)
  rng.shuffle(edit numbers[1..])

  var out = "A gamebook made up from seed {seed}. These mistakes are planted in it:\n"
  for planted in key {
    listed = planted.passages.map(at => numbers[at]).sorted().map(number => "{number}")
    out.add("  {planted.kind} {listed.join(", ")}\n")
  }

  plot.write(edit out, numbers, edit rng)
  out
}

// Chapter c branches into chapters 2c + 1 and 2c + 2, and one with no branch has an ending. Each
// passage offers the next in its chapter, so all can be reached, and all lead to an ending.
fn Plot.sound(count: Size, edit rng: Rng) -> Plot {
  length = count.isqrt()
  var plot = Plot { targets: List.filled(count, List<Size>()) }
  for first in 0..count by length {
    last = min(first + length, count) - 1
    branches = [2 * first + length, 2 * first + 2 * length].filter(at => at < count)
    for branch in branches { plot.targets[last].push(branch) }
    if branches.is_empty() { plot.endings.add(last) }

    for at in first..last {
      edit choices = plot.targets[at]
      choices.push(at + 1)
      choices.push_unique(rng.between(at + 1, last))
      if at > first and rng.chance(0.2) { choices.push(rng.between(max(at - 5, first), at - 1)) }
      if rng.chance(0.05) and rng.choice(branches) is some(branch) { choices.push(branch) }
    }
  }

  plot
}

// Adds `planted_count` passages, and returns the mistakes that they make.
fn Plot.plant_mistakes(edit self, edit rng: Rng) -> List<Planted> {
  story = List.filled_by(@targets.size, at => Size(at)).filter(at => not @endings.has(at))
  hosts = rng.sample(story, 5)

  // Each of the twins has a choice that leads to it, so counting links wouldn't find them.
  stray = @add([hosts[0]])
  twin = @add([hosts[1]])
  other_twin = @add([twin])
  @targets[twin].push(other_twin)

  ring_end = @add([])
  ring_middle = @add([ring_end])
  ring_start = @add([ring_middle])
  @targets[ring_end].push(ring_start)
  lure = @add([ring_start, ring_middle])
  @targets[hosts[2]].push(lure)

  whirlpool = @add([])
  @targets[whirlpool].push(whirlpool)
  @targets[hosts[3]].push(whirlpool)

  dead_end = @add([])
  @targets[hosts[4]].push(dead_end)

  [
    Planted { kind: "Unreachable", passages: [stray, twin, other_twin] },
    Planted { kind: "Loop of", passages: [ring_start, ring_middle, ring_end] },
    Planted { kind: "Loop of", passages: [whirlpool] },
    Planted { kind: "Dead end", passages: [dead_end] },
  ]
}

// Adds a passage with these choices, and returns its position.
fn Plot.add(edit self, take choices: List<Size>) -> Size {
  @targets.push(choices)
  @targets.size - 1
}

fn Plot.write(self, edit out: Text, numbers: [Int], edit rng: Rng) {
  titles = List.filled_by(numbers.size, _ => "{pick(moods, edit rng)} {pick(places, edit rng)}")
  for at in List.filled_by(numbers.size, at => at).sorted_by(at => numbers[at]) {
    out.add("\n== {numbers[at]} The {titles[at]}\n")
    if at == 0 { out.add("@start\n") }
    out.add("You come to the {titles[at]}.\n")
    for target in @targets[at] {
      out.add("-> {numbers[target]} {pick(actions, edit rng)} the {titles[target]}\n")
    }

    if @endings.has(at) { out.add("Here your journey ends.\n@ending\n") }
  }
}

fn pick(words: [Text], edit rng: Rng) -> Text { words[rng.below(words.size)] }
