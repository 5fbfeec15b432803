// Why spreading the amounts along each choice gives every variant those of its effects.
part of totals

// The variant has the effect's picks, and today's option for every other choice.
spec fn is_home(study: Study, number: Int, effect: Effect) -> Bool {
  (every pick in effect.picks { study.digit(number, pick.choice) == pick.option })
    and every at in 0..study.choices.size {
      study.digit(number, at) == 0 or any pick in effect.picks { pick.choice == at }
    }
}

// Whether an amount has spread from `home` to `number`, after the first `done` choices.
spec fn reaches(study: Study, home: Int, number: Int, done: Int) -> Bool {
  every at in 0..study.choices.size {
    study.digit(home, at) == study.digit(number, at) or (at < done and study.digit(home, at) == 0)
  }
}

// Adds up those of the first `count` amounts that have reached a variant.
spec fn gathered(
  study: Study,
  homes: [Variant],
  amounts: [Int],
  number: Int,
  done: Int,
  count: Int,
) -> Int {
  if count <= 0 or count > homes.size or count > amounts.size { return 0 }
  gathered(study, homes, amounts, number, done, count - 1)
    + if reaches(study, u32(homes[count - 1]), number, done) { amounts[count - 1] } else { 0 }
}

// The same variant, with today's option for one choice.
spec fn unswitched(study: Study, number: Int, at: Int) -> Int {
  choice = study.choices.get(at) else return number
  number - study.digit(number, at) * choice.place
}

spec fn spread_to(totals: [i128], study: Study, at: Int, number: Int) -> Int {
  kept = if study.digit(number, at) == 0 {
    0
  } else {
    totals.get(unswitched(study, number, at)) else 0
  }

  (totals.get(number) else 0) + kept
}

proof fn starts_at_home(study: Study, home: Variant, variant: Variant) {
  require u32(home) < study.combination_count(), u32(variant) < study.combination_count()
  claim reaches(study, u32(home), u32(variant), 0) == (home == variant)

  if home != variant { different_numbers_differ_in_an_option(study, home, variant) }
}

proof fn clears_its_digit(study: Study, number: Int, at: Int) {
  require number >= 0, 0 <= at < study.choices.size
  claim 0 <= unswitched(study, number, at) <= number
  claim study.digit(unswitched(study, number, at), at) == 0
}

proof fn gathers_one_more_choice(
  study: Study,
  homes: [Variant],
  amounts: [Int],
  number: Int,
  at: Int,
  count: Int,
) {
  require number >= 0,
    0 <= at < study.choices.size,
    0 <= count <= homes.size,
    amounts.size == homes.size

  spec before = unswitched(study, number, at)
  claim 0 <= before <= number
  claim gathered(study, homes, amounts, number, at + 1, count)
    == gathered(study, homes, amounts, number, at, count)
      + if study.digit(number, at) == 0 {
        0
      } else {
        gathered(study, homes, amounts, before, at, count)
      }

  clears_its_digit(study, number, at)
  if count > 0 {
    gathers_one_more_choice(study, homes, amounts, number, at, count - 1)
    switches_one_digit(study, before, at, study.digit(number, at))
  }
}

proof fn gathers_its_effects(
  study: Study,
  effects: [Effect],
  homes: [Variant],
  amounts: [Int],
  variant: Variant,
  count: Int,
) {
  require are_for(study, effects), homes.size == effects.size, amounts.size == effects.size
  require 0 <= count <= effects.size,
    every at, home in homes { is_home(study, u32(home), effects[at]) }
  claim gathered(study, homes, amounts, u32(variant), study.choices.size, count)
    == Shift { amounts }.total(marks(study, effects, variant), count)

  if count > 0 {
    gathers_its_effects(study, effects, homes, amounts, variant, count - 1)

    // After the last choice, an amount has reached just the variants that have its effect.
    prove reaches(study, u32(homes[count - 1]), u32(variant), study.choices.size)
      == study.matches(u32(variant), effects[count - 1].picks)
  }
}
