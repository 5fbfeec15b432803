// Studies for tests.
import random

pub const example: [u8] = embed "../examples/checkout.txt"

// A study as plain numbers, from which a test can work out what to expect. Choice 2's option 1 is
// named c2=o1.
pub data Sample {
  option_counts: List<Int>,
  forbidden: List<List<(Int, Int)>>,
  interactions: List<(Int, Int)>,
}

// Small and crowded, so that its rules often make effects impossible to separate.
pub fn random_sample(seed: Int, most_choices: Int = 5) -> Sample {
  var rng = random.new(seed)
  option_counts = List.filled_by(rng.between(1, most_choices), _ => rng.between(2, 3))
  choices = List<Int>.filled_by(option_counts.size, at => at)

  var forbidden = List<List<(Int, Int)>>()
  for _ in 0..rng.below(5) {
    picks = rng.sample(choices, rng.between(1, 3)).map(at => (at, rng.below(option_counts[at])))
    if picks.any(pick => pick.1 != 0) { forbidden.push(picks) }
  }

  var interactions = List<(Int, Int)>()
  for a in choices {
    for b in choices[a + 1..] {
      if rng.chance(0.3) { interactions.push((a, b)) }
    }
  }

  Sample { option_counts, forbidden, interactions }
}

// Every pair of its choices interacts, and some new options need another choice to change too. That
// makes some effects combinations of several others.
pub fn dependent_sample(seed: Int) -> Sample {
  var rng = random.new(seed)
  option_counts = List.filled_by(3, _ => rng.between(2, 3))
  forbidden = List<List<(Int, Int)>>.filled_by(rng.between(1, 3), _ => {
    changed = rng.below(3)
    [(changed, rng.between(1, option_counts[changed] - 1)), ((changed + rng.between(1, 2)) % 3, 0)]
  })

  var interactions: List<(Int, Int)> = [(0, 1), (0, 2), (1, 2)]
  rng.shuffle(edit interactions)
  Sample { option_counts, forbidden, interactions }
}

// Has up to twelve choices, up to twenty options for each, and up to sixty forbid lines.
pub fn wide_sample(seed: Int, most_combinations: Int = 600, most_effects: Int = 48) -> Sample {
  var rng = random.new(seed)
  var sample = Sample { option_counts: [], forbidden: [], interactions: [] }, combinations = 1
  most_options = [3, 6, 12, 20][rng.below(4)]
  for _ in 0..12 {
    count = rng.between(2, most_options)
    if combinations * count > most_combinations
        or sample.effect_count() + count - 1 > most_effects {
      continue
    }

    sample.option_counts.push(count)
    combinations *= count
  }

  choices = List<Int>.filled_by(sample.option_counts.size, at => at)
  for _ in 0..rng.below([4, 16, 61][rng.below(3)]) {
    // A line that names few choices rules out so much that many of those would leave nothing.
    size = if rng.chance(0.05) { 1 } else { rng.between(2, 5) }
    picks = rng.sample(choices, size).map(at => (at, rng.below(sample.option_counts[at])))
    if picks.any(pick => pick.1 != 0) { sample.forbidden.push(picks) }
  }

  for _ in 0..rng.below(8) {
    (a, b) = (rng.below(choices.size), rng.below(choices.size))
    if a == b or sample.interactions.has((min(a, b), max(a, b))) { continue }

    sample.interactions.push((min(a, b), max(a, b)))
    if sample.effect_count() > most_effects { _ = sample.interactions.pop() }
  }

  sample
}

pub fn Sample.effect_count(self) -> Int {
  changes = @option_counts.map(count => count - 1)
  changes.sum() + @interactions.sum(((a, b)) => changes[a] * changes[b])
}

pub fn Sample.source(self) -> Text {
  var text = ""
  for choice, count in @option_counts {
    options = List.filled_by(count, option => "o{option}").join(", ")
    text.add("choice c{choice}: {options}\n")
  }

  for picks in @forbidden {
    rule = picks.map(((choice, option)) => "c{choice} = o{option}").join(", ")
    text.add("forbid {rule}\n")
  }

  for (a, b) in @interactions { text.add("interact c{a}, c{b}\n") }
  text
}

// `options` has the position of a variant's option for each choice.
pub fn Sample.is_forbidden(self, options: [Int]) -> Bool {
  @forbidden.any(picks => picks.all(((choice, option)) => options[choice] == option))
}

pub fn Sample.allowed(self) -> List<List<Int>> {
  var all: List<List<Int>> = [[]]
  for count in @option_counts {
    all = all.flat_map(options => List.filled_by(count, option => options + [option]))
  }

  all.filter(options => not @is_forbidden(options))
}
