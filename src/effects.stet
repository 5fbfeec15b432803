// The effects that a study asks for, each measured against the current checkout.
import ./study { Pick, Study, Variant, is_change, is_combination }
import ./traffic { max_variants }

// Each effect takes a variant to measure, and so does the baseline.
pub const max_effects = max_variants - 1

// A variant has an effect if it has all of these picks. One pick is an option's own effect, and two
// are what they add when they're together. With none, it's the baseline, which every variant has.
pub data Effect { picks: List<Pick> }

pub data TooManyEffects { count: Int }

// The effects are made of this study's options, and the current checkout has only the first.
pub spec fn are_for(study: Study, effects: [Effect]) -> Bool {
  every at, effect in effects {
    is_combination(study.choices, effect.picks) and (at == 0 or is_change(effect.picks))
  }
}

// Lists the baseline, then each option's effect, and then the interactions as the study lists them.
// When they can't all be measured, the earlier ones come first.
pub fn requested(study: Study) -> List<Effect> {
  claim if succeeds { are_for(study, result) }

  changes = study.choices.map(choice => choice.options.size - 1)
  count = changes.sum() + study.interactions.sum(((a, b)) => changes[a] * changes[b])
  if count > max_effects { fail TooManyEffects { count } }

  var effects: List<Effect> = [Effect { picks: [] }]
  for choice in 0..study.choices.size {
    for pick in new_options(study, choice) { effects.push(Effect { picks: [pick] }) }
  }

  for (a, b) in study.interactions {
    for first in new_options(study, a) {
      for second in new_options(study, b) { effects.push(Effect { picks: [first, second] }) }
    }
  }

  effects
}

fn new_options(study: Study, choice: Size) -> List<Pick> {
  List.filled_by(study.choices[choice].options.size - 1, at => Pick { choice, option: at + 1 })
}

// A variant's row of the model's matrix, which has a column for each effect. It's true where the
// variant has that effect, for a 1, and false for a 0.
pub fn row(study: Study, effects: [Effect], variant: Variant) -> List<Bool> {
  claim result.size == effects.size
  claim every at, effect in effects { result[at] == study.matches(u32(variant), effect.picks) }

  options = study.options_in(variant)
  effects.map(effect => {
    var has_all = true
    for at, pick in effect.picks {
      invariant has_all == study.matches(u32(variant), effect.picks[..at])

      has_all &= options[pick.choice] == pick.option
    }

    has_all
  })
}

pub fn Effect.name(self, study: Study) -> Text {
  names = @picks.map(pick => {
    choice = study.choices[pick.choice]
    "{choice.name}={choice.options[pick.option]}"
  })

  names.join(" x ")
}
