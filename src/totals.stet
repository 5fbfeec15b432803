// Adds up each variant's effects, for all the variants at once.
part proofs/totals

import ./effects { Effect, are_for, are_switches, marks }
import ./span { Shift }
import ./study {
  Study, Variant, different_numbers_differ_in_an_option, is_combination, switches_one_digit,
}

// The total amount of the effects that the variant has.
pub spec fn total_for(study: Study, effects: [Effect], amounts: [Int], variant: Variant) -> Int {
  Shift { amounts }.total(marks(study, effects, variant), effects.size)
}

// Has a total for each variant's number. This takes one pass for each choice, however many effects
// there are.
pub fn by_variant(study: Study, effects: [Effect], amounts: [Int]) -> List<i128> {
  proved require are_for(study, effects) and amounts.size == effects.size
  claim result.size == study.combination_count() and every number, total in result {
    total == total_for(study, effects, amounts, Variant(u32(number)))
  }

  // Each amount starts at its home, which is the variant that has only that effect's picks.
  homes = effects.map(effect => with_only(study, effect))
  var totals = List.filled(study.combination_count(), i128(0))
  for at, home in homes {
    invariant every number, total in totals {
      total == gathered(study, homes, amounts, number, 0, at)
    }

    prove every number in 0..totals.size {
      reaches(study, u32(home), number, 0) == (number == u32(home))
    } by {
      starts_at_home(study, home, Variant(u32(number)))
    }

    totals[u32(home)] += amounts[at]
  }

  for at in 0..study.choices.size {
    invariant every number, total in totals {
      total == gathered(study, homes, amounts, number, at, homes.size)
    }

    spread(edit totals, study, at)
    prove every number, total in totals {
      total == gathered(study, homes, amounts, number, at + 1, homes.size)
    } by {
      gathers_one_more_choice(study, homes, amounts, number, at, homes.size)
    }
  }

  prove every number, total in totals {
    total == total_for(study, effects, amounts, Variant(u32(number)))
  } by {
    gathers_its_effects(study, effects, homes, amounts, Variant(u32(number)), homes.size)
  }

  totals
}

fn with_only(study: Study, effect: Effect) -> Variant {
  proved require is_combination(study.choices, effect.picks) and are_switches(effect.picks)
  claim u32(result) < study.combination_count() and is_home(study, u32(result), effect)

  var options = List<Size>.filled(study.choices.size, 0)
  for at, pick in effect.picks {
    invariant every done in effect.picks[..at] { options[done.choice] == done.option }
    invariant every choice, option in options {
      option == 0 or any done in effect.picks[..at] { done.choice == choice }
    }

    options[pick.choice] = pick.option
  }

  study.variant_with(options)
}

// A variant that switches this choice keeps the effects that it would have without the switch.
fn spread(edit totals: [i128], study: Study, at: Size) {
  proved require at < study.choices.size and totals.size == study.combination_count()
  claim every number, total in totals { total == spread_to(old totals, study, at, number) }

  choice = study.choices[at]
  for number in 0..totals.size {
    invariant every done in 0..number { totals[done] == spread_to(old totals, study, at, done) }
    invariant every later in number..totals.size { totals[later] == (old totals)[later] }

    proof clears_its_digit(study, number, at)
    option = choice.option_in(Variant(u32(number)))
    if option != 0 {
      totals[number] += totals[number - option * Int(choice.place)]
    }
  }
}
