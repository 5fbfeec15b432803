// Why a variant's number and its options stand for each other.
part of study

// No two numbers are the same checkout.
pub proof fn different_numbers_differ_in_an_option(study: Study, a: Variant, b: Variant) {
  require a != b, u32(a) < study.combination_count(), u32(b) < study.combination_count()
  claim any choice in study.choices { choice.option_in(a) != choice.option_in(b) }

  if study.choices.all(choice => choice.option_in(a) == choice.option_in(b)) {
    same_digits(study, a, b, study.choices.size)
  }
}

proof fn same_digits(study: Study, a: Variant, b: Variant, count: Int) {
  require 0 <= count <= study.choices.size
  require every choice in study.choices { choice.option_in(a) == choice.option_in(b) }
  claim u32(a) % ways_to_set(study.choices, count) == u32(b) % ways_to_set(study.choices, count)

  if count > 0 {
    same_digits(study, a, b, count - 1)
    choice = study.choices[count - 1]
    top_digit(u32(a), choice.place, choice.options.size)
    top_digit(u32(b), choice.place, choice.options.size)
  }
}

proof fn top_digit(number: Int, place: Int, base: Int) {
  require number >= 0, place >= 1, base >= 1
  claim number % (place * base) == number / place % base * place + number % place
}
