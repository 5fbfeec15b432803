// What the designers want to test: the choices, and which of their options can't go together.

// Every swap is scored, so time and memory grow with the number of combinations. This is enough for
// any twelve choices that thirty variants could separate.
pub const max_combinations = 1 << 22

// A whole checkout, as a number with one digit for each choice. The digit is the option's position.
pub type Variant = distinct u32

// Each choice lists today's option first, so all the current checkout's digits are 0.
pub const current = Variant(0)

// `place` is the value of this choice's digit in a Variant.
pub data Choice { name: Text, options: List<Text>, place: u32 } where options.size >= 2, place >= 1

// One option of one choice, by their positions.
pub data Pick { choice: Size, option: Size }

pub data Study {
  choices: List<Choice> = [],
  forbidden: List<List<Pick>> = [],  // No variant may have all the picks of one of these lists.
  interactions: List<(Size, Size)> = [],  // Pairs of choices, each with the earlier one first.
}

// Returns the position of the option that the variant has for this choice.
pub fn Choice.option_in(self, variant: Variant) -> Size {
  claim result < @options.size
  claim if variant == current { result == 0 }

  Int(u32(variant) / @place) % @options.size
}

// Returns `option_in` for every choice, with fewer divisions.
pub fn Study.options_in(self, variant: Variant) -> List<u32> {
  var rest = u32(variant)
  @choices.map(choice => {
    count = u32(choice.options.size)
    option = rest % count
    rest /= count
    option
  })
}

// Counts the variants, including the forbidden ones.
pub fn Study.combination_count(self) -> Size {
  last = @choices.last() else return 1
  Int(last.place) * last.options.size
}

pub fn Study.has_all(self, variant: Variant, picks: [Pick]) -> Bool {
  picks.all(pick => @choices[pick.choice].option_in(variant) == pick.option)
}

pub fn Study.allows(self, variant: Variant) -> Bool {
  // An allowed variant differs from each forbidden combination in at least one choice.
  claim result == every picks in @forbidden {
    any pick in picks {
      pick.choice < @choices.size and @choices[pick.choice].option_in(variant) != pick.option
    }
  }

  not @forbidden.any(picks => @has_all(variant, picks))
}
