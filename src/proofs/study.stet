// Why a variant's number and its options stand for each other.
part of study

// No two numbers are the same checkout.
pub proof fn different_numbers_differ_in_an_option(study: Study, a: Variant, b: Variant) {
  require a != b, u32(a) < study.combination_count(), u32(b) < study.combination_count()
  claim any choice in study.choices { choice.option_in(a) != choice.option_in(b) }

  if study.choices.all(choice => choice.option_in(a) == choice.option_in(b)) {
    same_digits(study, a, b, study.choices.size)
  }
}

proof fn same_digits(study: Study, a: Variant, b: Variant, count: Int) {
  require 0 <= count <= study.choices.size
  require every choice in study.choices { choice.option_in(a) == choice.option_in(b) }
  claim u32(a) % ways_to_set(study.choices, count) == u32(b) % ways_to_set(study.choices, count)

  if count > 0 {
    same_digits(study, a, b, count - 1)
    choice = study.choices[count - 1]
    top_digit(u32(a), choice.place, choice.options.size)
    top_digit(u32(b), choice.place, choice.options.size)
  }
}

proof fn top_digit(number: Int, place: Int, base: Int) {
  require number >= 0, place >= 1, base >= 1
  claim number % (place * base) == number / place % base * place + number % place
}

pub proof fn places_divide(choices: [Choice], low: Int, high: Int) {
  require 0 <= low <= high <= choices.size
  claim ways_to_set(choices, high) % ways_to_set(choices, low) == 0

  if low < high { places_divide(choices, low, high - 1) }
}

// The position of the option that the variant with this number has for a choice.
pub spec fn Study.digit(self, number: Int, at: Int) -> Int {
  choice = @choices.get(at) else return 0
  number / choice.place % choice.options.size
}

// Switching one choice from today's option leaves the others as they were.
pub proof fn switches_one_digit(study: Study, number: Int, at: Int, option: Int) {
  require 0 <= at < study.choices.size, 0 <= option < study.choices[at].options.size
  require number >= 0, study.digit(number, at) == 0

  spec switched = number + option * study.choices[at].place
  claim every other in 0..study.choices.size {
    study.digit(switched, other) == if other == at { option } else { study.digit(number, other) }
  }

  place = study.choices[at].place
  base = study.choices[at].options.size
  prove every other in 0..study.choices.size {
    study.digit(switched, other) == if other == at { option } else { study.digit(number, other) }
  } by {
    its = study.choices[other]
    if other < at {
      places_divide(study.choices, other + 1, at)
      keeps_lower_digit(number, option, place, its.place, its.options.size)
    } else if other > at {
      places_divide(study.choices, at + 1, other)
      keeps_higher_digits(number, option, place, base, its.place)
    } else {
      sets_own_digit(number, option, place, base)
    }
  }
}

proof fn keeps_lower_digit(number: Int, option: Int, place: Int, lower: Int, base: Int) {
  require number >= 0, option >= 0, place >= 1, lower >= 1, base >= 1, place % (lower * base) == 0
  claim (number + option * place) / lower % base == number / lower % base

  periods = option * (place / (lower * base))
  prove (number + periods * base * lower) / lower == number / lower + periods * base
}

proof fn sets_own_digit(number: Int, option: Int, place: Int, base: Int) {
  require number >= 0, 0 <= option < base, place >= 1, number / place % base == 0
  claim (number + option * place) / place % base == option
}

proof fn keeps_higher_digits(number: Int, option: Int, place: Int, base: Int, higher: Int) {
  require number >= 0, 0 <= option < base, place >= 1, number / place % base == 0
  require higher >= 1, higher % (place * base) == 0
  claim (number + option * place) / higher == number / higher
}
