// What the designers want to test: the choices, and which of their options can't go together.
part proofs/study

// Every swap is scored, so time and memory grow with the number of combinations. This is enough for
// any twelve choices that thirty variants could separate.
pub const max_combinations = 1 << 22

// A whole checkout, as a number with one digit for each choice. The digit is the option's position.
pub type Variant = distinct u32

// Each choice lists today's option first, so all the current checkout's digits are 0.
pub const current = Variant(0)

// `place` is the value of this choice's digit in a Variant.
pub data Choice { name: Text, options: List<Text>, place: u32 } where options.size >= 2, place >= 1

// One option of one choice, by their positions.
pub data Pick { choice: Size, option: Size }

pub type Study {
  pub readonly choices: List<Choice> = [],

  // No variant may have all the picks of one of these lists.
  pub readonly forbidden: List<List<Pick>> = [],

  // Pairs of choices, each with the earlier one first.
  pub readonly interactions: List<(Size, Size)> = [],
}
  // A name stands for just one choice, or for just one of a choice's options.
  claim @choices.all_distinct(choice => choice.name)
  claim every choice in @choices { choice.options.all_distinct(option => option) }

  // A digit's value is the number of ways to set the choices before it.
  claim every at, choice in @choices { choice.place == ways_to_set(@choices, at) }
  claim ways_to_set(@choices, @choices.size) <= max_combinations
  claim every picks in @forbidden { is_combination(@choices, picks) and is_change(picks) }
  claim every pair in @interactions { pair.0 < pair.1 < @choices.size }

// Counts the ways to set the first `count` choices.
pub spec fn ways_to_set(choices: [Choice], count: Int) -> Int {
  claim result >= 1

  if count <= 0 or count > choices.size { return 1 }
  ways_to_set(choices, count - 1) * choices[count - 1].options.size
}

// Each pick is an option that exists, and no two are for the same choice.
pub spec fn is_combination(choices: [Choice], picks: [Pick]) -> Bool {
  (every pick in picks {
    pick.choice < choices.size and pick.option < choices[pick.choice].options.size
  }) and picks.all_distinct(pick => pick.choice)
}

// The current checkout doesn't have all of these picks.
pub spec fn is_change(picks: [Pick]) -> Bool {
  any pick in picks { pick.option != 0 }
}

pub fn Study.new() -> Study {
  claim result.choices.is_empty() and result.forbidden.is_empty() and result.interactions.is_empty()

  Study {}
}

pub fn Study.add_choice(edit self, take name: Text, take options: List<Text>) {
  require options.size >= 2, options.size <= max_combinations / @combination_count()
  proved require options.all_distinct(option => option)
    and every choice in @choices { choice.name != name }
  claim @choices.size == old @choices.size + 1 and (old @choices).is_prefix_of(@choices)
  claim @choices[@choices.size - 1].name == old name
    and @choices[@choices.size - 1].options == old options
  claim @forbidden == old @forbidden and @interactions == old @interactions

  @choices.push(Choice { name, options, place: u32(@combination_count()) })
}

pub fn Study.forbid(edit self, take picks: List<Pick>) {
  proved require is_combination(@choices, picks) and is_change(picks)
  claim @forbidden == old @forbidden + [old picks]
  claim @choices == old @choices and @interactions == old @interactions

  @forbidden.push(picks)
}

pub spec fn Study.has_interaction(self, a: Size, b: Size) -> Bool {
  @interactions.has((min(a, b), max(a, b)))
}

pub fn Study.add_interaction(edit self, a: Size, b: Size) {
  require a != b, a < @choices.size, b < @choices.size
  claim every pair: (Size, Size) {
    @interactions.has(pair) == ((old @interactions).has(pair) or pair == (min(a, b), max(a, b)))
  }

  claim @choices == old @choices and @forbidden == old @forbidden

  @interactions.push_unique((min(a, b), max(a, b)))
}

// Returns the position of the option that the variant has for this choice.
pub fn Choice.option_in(self, variant: Variant) -> Size {
  claim result < @options.size
  claim if variant == current { result == 0 }

  Int(u32(variant) / @place) % @options.size
}

// Returns `option_in` for every choice, with fewer divisions.
pub fn Study.options_in(self, variant: Variant) -> List<u32> {
  claim result.size == @choices.size
  claim every at, choice in @choices { result[at] == choice.option_in(variant) }

  var rest = u32(variant)
  List.filled_by(@choices.size, at => {
    invariant rest == u32(variant) / ways_to_set(@choices, at)

    count = u32(@choices[at].options.size)
    option = rest % count
    rest /= count
    option
  })
}

// Returns the variant that has the option at each of these positions.
pub fn Study.variant_with(self, options: [Size]) -> Variant {
  require options.size == @choices.size,
    every at, choice in @choices { options[at] < choice.options.size }
  claim u32(result) < @combination_count()
  claim every at, choice in @choices { choice.option_in(result) == options[at] }

  var number = 0
  for at, choice in @choices {
    invariant 0 <= number < ways_to_set(@choices, at)
    invariant every done in 0..at { @digit(number, done) == options[done] }

    proof switches_one_digit(self, number, at, options[at])
    number += options[at] * Int(choice.place)
  }

  Variant(u32(number))
}

// Counts the variants, including the forbidden ones.
pub fn Study.combination_count(self) -> Size {
  claim result == ways_to_set(@choices, @choices.size)

  last = @choices.last() else return 1
  Int(last.place) * last.options.size
}

// Whether the variant with this number has every one of the picks.
pub spec fn Study.matches(self, number: Int, picks: [Pick]) -> Bool {
  number >= 0 and every pick in picks {
    pick.choice < @choices.size
      and number / @choices[pick.choice].place % @choices[pick.choice].options.size == pick.option
  }
}

// Whether the number is that of a variant, and the variant isn't forbidden.
pub spec fn Study.offers(self, number: Int) -> Bool {
  0 <= number < ways_to_set(@choices, @choices.size)
    and every picks in @forbidden { not @matches(number, picks) }
}

pub spec fn Study.allowed_count(self) -> Int {
  range_list(0, ways_to_set(@choices, @choices.size)).count(number => @offers(number))
}

pub fn Study.has_all(self, variant: Variant, picks: [Pick]) -> Bool {
  claim result == @matches(u32(variant), picks)

  picks.all(pick => @choices[pick.choice].option_in(variant) == pick.option)
}

pub fn Study.allows(self, variant: Variant) -> Bool {
  // An allowed variant differs from each forbidden combination in at least one choice.
  claim result == every picks in @forbidden {
    any pick in picks {
      pick.choice < @choices.size and @choices[pick.choice].option_in(variant) != pick.option
    }
  }

  claim if variant == current { result }
  claim if u32(variant) < @combination_count() { result == @offers(u32(variant)) }
  claim never panics

  not @forbidden.any(picks => @has_all(variant, picks))
}
