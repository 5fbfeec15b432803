// Adds up each variant's effects, for all the variants at once.
import ./effects { Effect, are_for }
import ./study { Study, Variant }

// Has an entry for each variant's number, which is the total amount of the effects that it has.
// This takes one pass for each choice, however many effects there are.
pub fn by_variant(study: Study, effects: [Effect], amounts: [Int]) -> List<i128> {
  proved require are_for(study, effects) and amounts.size == effects.size

  // Each amount starts at the variant that has only that effect's picks.
  var totals = List.filled(study.combination_count(), i128(0))
  for at, effect in effects { totals[u32(with_only(study, effect))] += amounts[at] }

  for choice in 0..study.choices.size { spread(edit totals, study, choice) }
  totals
}

fn with_only(study: Study, effect: Effect) -> Variant {
  var options = List<Size>.filled(study.choices.size, 0)
  for pick in effect.picks { options[pick.choice] = pick.option }
  study.variant_with(options)
}

// A variant that switches this choice keeps the effects that it would have without the switch.
fn spread(edit totals: [i128], study: Study, at: Size) {
  choice = study.choices[at]
  for number in 0..totals.size {
    option = choice.option_in(Variant(u32(number)))
    if option != 0 {
      totals[number] += totals[number - option * Int(choice.place)]
    }
  }
}
