// The effects that a study asks for, each measured against the current checkout.
import ./limits { max_effects }
import ./refusals { Mistake }
import ./study { Pick, Study, Variant, is_change, is_combination }

// A variant has an effect if it has all of these picks. One pick is an option's own effect, and two
// are what they add when they're together. With none, it's the baseline, which every variant has.
pub data Effect { picks: List<Pick> }

// The effects are made of this study's options, and the current checkout has only the first.
pub spec fn are_for(study: Study, effects: [Effect]) -> Bool {
  every at, effect in effects {
    is_combination(study.choices, effect.picks)
      and (at == 0 or is_change(effect.picks))
      and are_switches(effect.picks)
  }
}

// None of the picks is today's option.
pub spec fn are_switches(picks: [Pick]) -> Bool {
  every pick in picks { pick.option != 0 }
}

spec fn lists(effects: [Effect], picks: [Pick]) -> Bool {
  any effect in effects { effect.picks == picks }
}

// There's an effect for each new option of the choice.
spec fn lists_options(effects: [Effect], study: Study, choice: Size) -> Bool {
  choice < study.choices.size and every option in 1..study.choices[choice].options.size {
    lists(effects, [Pick { choice, option }])
  }
}

// There's an effect for each new option of one choice together with each of the other's.
spec fn lists_pairs(effects: [Effect], study: Study, pair: (Size, Size)) -> Bool {
  pair.0 < study.choices.size
    and pair.1 < study.choices.size
    and every first in 1..study.choices[pair.0].options.size {
      every second in 1..study.choices[pair.1].options.size {
        lists(effects, [
          Pick { choice: pair.0, option: first },
          Pick { choice: pair.1, option: second },
        ])
      }
    }
}

// Lists the baseline, then each option's effect, and then the interactions as the study lists them.
// When they can't all be measured, the earlier ones come first.
pub fn requested(study: Study) -> List<Effect> {
  claim if succeeds { are_for(study, result) }

  // No effect that was asked for is left out.
  claim if succeeds {
    every choice in 0..study.choices.size { lists_options(result[1..], study, choice) }
  }

  claim if succeeds {
    every pair in study.interactions { lists_pairs(result[1..], study, pair) }
  }

  changes = study.choices.map(choice => choice.options.size - 1)
  count = changes.sum() + study.interactions.sum(((a, b)) => changes[a] * changes[b])
  if count > max_effects {
    fail Mistake {
      place: :whole_study,
      message: "the study has {count} effects, and the limit is {max_effects}",
    }
  }

  var effects: List<Effect> = [Effect { picks: [] }]
  for choice in 0..study.choices.size {
    invariant every done in 0..choice { lists_options(effects[1..], study, done) }

    effects.append(own_effects(study, choice))
  }

  for at, pair in study.interactions {
    invariant every done in study.interactions[..at] { lists_pairs(effects[1..], study, done) }

    effects.append(interaction(study, pair))
  }

  effects
}

fn own_effects(study: Study, choice: Size) -> List<Effect> {
  claim lists_options(result, study, choice)
  claim every effect in result {
    is_combination(study.choices, effect.picks)
      and is_change(effect.picks)
      and are_switches(effect.picks)
  }

  effects = new_options(study, choice).map(pick => Effect { picks: [pick] })
  prove every option in 1..study.choices[choice].options.size {
    effects[option - 1].picks == [Pick { choice, option }]
  }

  effects
}

fn interaction(study: Study, pair: (Size, Size)) -> List<Effect> {
  proved require pair.0 < pair.1
  claim lists_pairs(result, study, pair)
  claim every effect in result {
    is_combination(study.choices, effect.picks)
      and is_change(effect.picks)
      and are_switches(effect.picks)
  }

  (firsts, seconds) = (new_options(study, pair.0), new_options(study, pair.1))
  var effects = List<Effect>()
  for first in firsts {
    effects.append(seconds.map(second => Effect { picks: [first, second] }))
  }

  prove every a in 1..=firsts.size {
    every b in 1..=seconds.size {
      lists(effects, [firsts[a - 1], seconds[b - 1]])
        and lists(effects, [Pick { choice: pair.0, option: a }, Pick { choice: pair.1, option: b }])
    }
  }

  effects
}

fn new_options(study: Study, choice: Size) -> List<Pick> {
  claim result.size == study.choices[choice].options.size - 1
  claim every at, pick in result { pick.choice == choice and pick.option == at + 1 }

  List.filled_by(study.choices[choice].options.size - 1, at => Pick { choice, option: at + 1 })
}

// Whether the variant has each effect.
pub spec fn marks(study: Study, effects: [Effect], variant: Variant) -> List<Bool> {
  effects.map(effect => study.matches(u32(variant), effect.picks))
}

// A variant's row of the model's matrix, which has a column for each effect. It's true where the
// variant has that effect, for a 1, and false for a 0.
pub fn row(study: Study, effects: [Effect], variant: Variant) -> List<Bool> {
  claim result == marks(study, effects, variant)

  options = study.options_in(variant)
  effects.map(effect => {
    var has_all = true
    for at, pick in effect.picks {
      invariant has_all == study.matches(u32(variant), effect.picks[..at])

      has_all &= options[pick.choice] == pick.option
    }

    has_all
  })
}

pub fn Effect.name(self, study: Study) -> Text {
  names = @picks.map(pick => {
    choice = study.choices[pick.choice]
    "{choice.name}={choice.options[pick.option]}"
  })

  names.join(" x ")
}
