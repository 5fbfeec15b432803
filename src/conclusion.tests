fn switch_for(outcome: Outcome, rate: Rate) -> Switch {
  Conclusion.of(outcome, [current, outcome.best], rate).switch else panic("nothing to switch to")
}

test "a gain rests on too few visitors from where its margin reaches the rate, or what's left" {
  outcome = Outcome {
    findings: [],
    changes: [],
    squared_misses: 0.0,
    spare_count: 0,
    allowed_count: 2,
    predicted_count: 2,
    best: Variant(1),
    gain: 50.0,
    gain_variance: 0.008051065101866156,
  }

  rate = each(Rate { buying: 3.0, leaving: 97.0 }, Rate { buying: 97.0, leaving: 3.0 })
  reached = switch_for(outcome, rate)
  expect reached.margin == 3.0 and reached.rests_on_too_few and reached.strength == :in_doubt

  short = switch_for(Outcome { ..outcome, gain_variance: outcome.gain_variance * 0.999999 }, rate)
  expect not short.rests_on_too_few and short.strength == :clear
}
