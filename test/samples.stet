// Studies for tests.
import random

pub const example: [u8] = embed "../examples/checkout.txt"

// The study that README.md takes from a plan to a decision.
pub const small: [u8] = embed "../examples/small.txt"

// A study as plain numbers, from which a test can work out what to expect. Choice 2's option 1 is
// named c2=o1.
pub data Sample {
  option_counts: List<Int>,
  forbidden: List<List<(Int, Int)>>,
  interactions: List<(Int, Int)>,
}

// Small and crowded, so that its rules often make effects impossible to separate.
pub fn random_sample(seed: Int, most_choices: Int = 5) -> Sample {
  var rng = random.new(seed)
  option_counts = List.filled_by(rng.between(1, most_choices), _ => rng.between(2, 3))
  choices = List<Int>.filled_by(option_counts.size, at => at)

  var forbidden = List<List<(Int, Int)>>()
  for _ in 0..rng.below(5) {
    picks = rng.sample(choices, rng.between(1, 3)).map(at => (at, rng.below(option_counts[at])))
    if picks.any(pick => pick.1 != 0) { forbidden.push(picks) }
  }

  var interactions = List<(Int, Int)>()
  for a in choices {
    for b in choices[a + 1..] {
      if rng.chance(0.3) { interactions.push((a, b)) }
    }
  }

  Sample { option_counts, forbidden, interactions }
}

// Every pair of its choices interacts, and some new options need another choice to change too. That
// makes some effects combinations of several others.
pub fn dependent_sample(seed: Int) -> Sample {
  var rng = random.new(seed)
  option_counts = List.filled_by(3, _ => rng.between(2, 3))
  forbidden = List<List<(Int, Int)>>.filled_by(rng.between(1, 3), _ => {
    changed = rng.below(3)
    [(changed, rng.between(1, option_counts[changed] - 1)), ((changed + rng.between(1, 2)) % 3, 0)]
  })

  var interactions: List<(Int, Int)> = [(0, 1), (0, 2), (1, 2)]
  rng.shuffle(edit interactions)
  Sample { option_counts, forbidden, interactions }
}

// Has up to twelve choices, up to twenty options for each, and up to sixty forbid lines.
pub fn wide_sample(seed: Int, most_combinations: Int = 600, most_effects: Int = 48) -> Sample {
  var rng = random.new(seed)
  var sample = Sample { option_counts: [], forbidden: [], interactions: [] }, combinations = 1
  most_options = [3, 6, 12, 20][rng.below(4)]
  for _ in 0..12 {
    count = rng.between(2, most_options)
    if combinations * count > most_combinations
        or sample.effect_count() + count - 1 > most_effects {
      continue
    }

    sample.option_counts.push(count)
    combinations *= count
  }

  choices = List<Int>.filled_by(sample.option_counts.size, at => at)
  for _ in 0..rng.below([4, 16, 61][rng.below(3)]) {
    // A line that names few choices rules out so much that many of those would leave nothing.
    size = if rng.chance(0.05) { 1 } else { rng.between(2, 5) }
    picks = rng.sample(choices, size).map(at => (at, rng.below(sample.option_counts[at])))
    if picks.any(pick => pick.1 != 0) { sample.forbidden.push(picks) }
  }

  for _ in 0..rng.below(8) {
    (a, b) = (rng.below(choices.size), rng.below(choices.size))
    if a == b or sample.interactions.has((min(a, b), max(a, b))) { continue }

    sample.interactions.push((min(a, b), max(a, b)))
    if sample.effect_count() > most_effects { _ = sample.interactions.pop() }
  }

  sample
}

// Variants of three choices, in which each step's effects are found by doubling the step before's.
// The chain starts at c0=o1, and ends at option `steps + 1` of c0.
pub fn doubling_chain(steps: Int) -> List<List<Int>> {
  var variants: List<List<Int>> = [[0, 0, 0]]
  for at in 1..=steps {
    variants.append([[at, at, 0], [at, 0, at], [at + 1, at, at]])
  }

  variants
}

// Lists each choice's new options in another order. Seed 0 keeps it, and 1 reverses it.
pub fn renumbered(take variants: List<List<Int>>, seed: Int) -> List<List<Int>> {
  var rng = random.new(seed)
  for choice, count in option_counts_of(variants) {
    var order = List<Int>.filled_by(count, option => option)
    if seed == 1 { order[1..].reverse() } else if seed != 0 { rng.shuffle(edit order[1..]) }
    for edit options in variants { options[choice] = order[options[choice]] }
  }

  variants
}

fn option_counts_of(variants: [List<Int>]) -> List<Int> {
  var counts = List.filled(variants[0].size, 2)
  for options in variants {
    for choice, option in options { counts[choice] = max(counts[choice], option + 1) }
  }

  counts
}

// A study that forbids every variant but these.
pub fn allowing_only(variants: [List<Int>]) -> Sample {
  option_counts = option_counts_of(variants)
  var forbidden = List<List<(Int, Int)>>()
  for choice, count in option_counts {
    used = Set.of(variants.map(options => copy options[..=choice]))
    for start in Set.of(variants.map(options => copy options[..choice])) {
      for option in 0..count {
        options = start + [option]
        if not used.has(options) {
          forbidden.push(List.filled_by(options.size, at => (at, options[at])))
        }
      }
    }
  }

  Sample { option_counts, forbidden, interactions: [] }
}

pub fn Sample.effect_count(self) -> Int {
  changes = @option_counts.map(count => count - 1)
  changes.sum() + @interactions.sum(((a, b)) => changes[a] * changes[b])
}

pub fn Sample.source(self) -> Text {
  var text = ""
  for choice, count in @option_counts {
    options = List.filled_by(count, option => "o{option}").join(", ")
    text.add("choice c{choice}: {options}\n")
  }

  for picks in @forbidden {
    rule = picks.map(((choice, option)) => "c{choice} = o{option}").join(", ")
    text.add("forbid {rule}\n")
  }

  for (a, b) in @interactions { text.add("interact c{a}, c{b}\n") }
  text
}

// `options` has the position of a variant's option for each choice.
pub fn Sample.is_forbidden(self, options: [Int]) -> Bool {
  @forbidden.any(picks => picks.all(((choice, option)) => options[choice] == option))
}

pub fn Sample.allowed(self) -> List<List<Int>> {
  var all: List<List<Int>> = [[]]
  for count in @option_counts {
    all = all.flat_map(options => List.filled_by(count, option => options + [option]))
  }

  all.filter(options => not @is_forbidden(options))
}
