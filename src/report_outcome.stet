// Writes an experiment's outcome for people to read. precision.stet and conclusion.stet make the
// decisions, and this only words them.
part of report

pub fn write_outcome(study: Study, effects: [Effect], results: Results, outcome: Outcome) -> Text {
  names = effects.map(effect => effect.name(study))
  rate = Rate.overall(results)
  conclusion = Conclusion.of(outcome, results.variants(), rate)
  var sections: List<Text> = [
    "Results of {results.tested.size.with_commas()} variants. Visitors in all: {results.visitors.with_commas()}. Orders: {results.orders.with_commas()}.\n{separation_line(outcome.findings)}",
    effect_table(names, outcome, rate),
    best_section(study, results, outcome, conclusion),
  ]

  lines = problem_lines(names, outcome.findings, _ => true)
  if not lines.is_empty() { sections.push(problems_heading + lines) }
  sections.join("\n")
}

fn effect_table(names: [Text], outcome: Outcome, rate: Rate) -> Text {
  var rows: List<List<Text>> = [["effect", "change", "margin", "detects"]]
  for at in 1..names.size {
    rows.push(effect_row(names[at], outcome.findings[at], outcome.changes[at], rate))
  }

  """
    EFFECTS
    In percentage points, at the overall rate of {points(rate.buying)}%.
    {unicode.format_table(rows, [Align.left, :right, :right, :right])}{caution(outcome.findings, rate)}
    """
}

fn effect_row(name: Str, finding: Finding, change: F64, rate: Rate) -> List<Text> {
  // An effect that isn't separate says so, and nothing more.
  claim if not finding.is_separate() {
    result.size == 5
      and (result[4] == "can't be measured" or result[4] == "only mixed with others: see the end")
  }

  precision = Precision.of(finding, rate) else return [copy name, "-"] + precision_cells(none)
  var cells: List<Text> = [name, signed(change, precision.margin)]
  cells.append(precision_cells(precision))
  if precision.judge(change) is some(judgment) { cells.push(judgment_word(judgment)) }
  cells
}

table judgment_word(judgment: Judgment) -> Str {
  :better => "better"
  :worse  => "worse"
}

const poor_fit_warning =
  "WARNING: The tested rates don't fit. Check the counts, and look for an unlisted interaction.\n"

const few_visitors_warning = "WARNING: The gain rests on too few visitors.\n"

fn best_section(study: Study, results: Results, outcome: Outcome, conclusion: Conclusion) -> Text {
  claim if conclusion.switch is some(switch) { result.contains(gain_line(switch)) }
  claim if conclusion.fits_poorly { result.contains(poor_fit_warning) }
  claim if conclusion.switch is some(switch) and switch.rests_on_too_few {
    result.contains(few_visitors_warning)
  }

  claim if results.added_up_count > 0 { result.ends_with(added_up_line(results)) }

  var text = "BEST\nThese results predict {outcome.predicted_count.with_commas()} of the {outcome.allowed_count.with_commas()} allowed variants.\n"
  if conclusion.switch is some(switch) {
    text.add("Switch to {new_options(study, switch.variant).join(", ")}.\n")
    text.add(gain_line(switch))
  } else {
    text.add("Keep the current checkout.\n")
  }

  if conclusion.fits_poorly { text.add(poor_fit_warning) }
  if conclusion.switch is some(switch) and switch.rests_on_too_few {
    text.add(few_visitors_warning)
  }

  if results.added_up_count > 0 { text.add(added_up_line(results)) }
  text
}

fn added_up_line(results: Results) -> Text {
  "Lines were added up for {results.added_up_count.with_commas()} of the variants. Check that none is a repeat, and that the split never changed.\n"
}

fn gain_line(switch: Switch) -> Text {
  claim result.contains(strength_words(switch.strength))

  was = if switch.was_tested { "was" } else { "wasn't" }
  "Gain: {signed(switch.gain, switch.margin)} ±{points(switch.margin)}, which {strength_words(switch.strength)}. This variant {was} tested.\n"
}

fn strength_words(strength: Strength) -> Str {
  claim if strength != :clear { result == "is in doubt" or result == "could be chance" }

  match strength {
    :could_be_chance => "could be chance"
    :in_doubt => "is in doubt"
    :clear => "is clear"
  }
}

fn new_options(study: Study, variant: Variant) -> List<Text> {
  study.choices
    .filter(choice => choice.option_in(variant) != 0)
    .map(choice => "{choice.name}={choice.options[choice.option_in(variant)]}")
}

// Has as many decimals as the margin, and a + if it rounds to zero.
fn signed(change: F64, margin: F64) -> Text {
  digits = change.abs().to_fixed(places(margin))
  is_zero = digits.bytes.all(byte => byte is '0' | '.')
  if change < 0.0 and not is_zero { "-{digits}" } else { "+{digits}" }
}
