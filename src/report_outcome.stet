// Writes an experiment's outcome for people to read.
part of report

pub fn write_outcome(study: Study, effects: [Effect], results: Results, outcome: Outcome) -> Text {
  names = effects.map(effect => effect.name(study))
  rate = Rate.overall(results)
  var sections: List<Text> = [
    "Results of {results.tested.size.with_commas()} variants. Visitors in all: {results.visitors.with_commas()}. Orders: {results.orders.with_commas()}.\n{verdict(outcome.findings)}",
    effect_table(names, outcome, rate),
    best_section(study, results, outcome, rate),
  ]

  lines = problem_lines(names, outcome.findings, _ => true)
  if not lines.is_empty() { sections.push(problems_heading + lines) }
  sections.join("\n")
}

fn effect_table(names: [Text], outcome: Outcome, rate: Rate) -> Text {
  var rows: List<List<Text>> = [["effect", "change", "margin", "detects"]]
  for at in 1..names.size {
    rows.push(effect_row(names[at], outcome.findings[at], outcome.changes[at], rate))
  }

  """
    EFFECTS
    In percentage points, at the overall rate of {points(rate.buying)}%.
    {unicode.format_table(rows, [Align.left, :right, :right, :right])}{caution(outcome.findings, rate)}
    """
}

fn effect_row(name: Str, finding: Finding, change: F64, rate: Rate) -> List<Text> {
  // An effect that isn't separate says so, and nothing more.
  claim if not finding.is_separate() {
    result.size == 5
      and (result[4] == "can't be measured" or result[4] == "only mixed with others: see the end")
  }

  precision = Precision.of(finding, rate) else return [copy name, "-"] + precision_cells(none)
  var cells: List<Text> = [name, signed(change, precision.margin)]
  cells.append(precision_cells(precision))
  if precision.judge(change) is some(judgment) { cells.push(judgment_word(judgment)) }
  cells
}

table judgment_word(judgment: Judgment) -> Str {
  :better => "better"
  :worse  => "worse"
}

const poor_fit_warning =
  "WARNING: The tested rates don't fit. Check the counts, and look for an unlisted interaction.\n"

const few_visitors_warning = "WARNING: The gain rests on too few visitors.\n"

fn best_section(study: Study, results: Results, outcome: Outcome, rate: Rate) -> Text {
  claim if outcome.best != current { result.contains(gain_line(results, outcome, rate)) }
  claim if fits_poorly(outcome, rate) { result.contains(poor_fit_warning) }
  claim if outcome.best != current and rests_on_too_few(outcome, rate) {
    result.contains(few_visitors_warning)
  }

  claim if results.added_up_count > 0 { result.ends_with(added_up_line(results)) }

  var text = "BEST\nThese results predict {outcome.predicted_count.with_commas()} of the {outcome.allowed_count.with_commas()} allowed variants.\n"
  if outcome.best == current {
    text.add("Keep the current checkout.\n")
  } else {
    text.add("Switch to {switches(study, outcome.best).join(", ")}.\n")
    text.add(gain_line(results, outcome, rate))
  }

  if fits_poorly(outcome, rate) { text.add(poor_fit_warning) }
  if outcome.best != current and rests_on_too_few(outcome, rate) { text.add(few_visitors_warning) }
  if results.added_up_count > 0 { text.add(added_up_line(results)) }
  text
}

fn added_up_line(results: Results) -> Text {
  "Lines were added up for {results.added_up_count.with_commas()} of the variants. Check that none is a repeat, and that the split never changed.\n"
}

fn gain_line(results: Results, outcome: Outcome, rate: Rate) -> Text {
  claim result.contains(strength(outcome, rate))

  margin = gain_margin(outcome, rate)
  was = if results.variants().has(outcome.best) { "was" } else { "wasn't" }
  "Gain: {signed(outcome.gain, margin)} ±{points(margin)}, which {strength(outcome, rate)}. This variant {was} tested.\n"
}

// The best of many flatters itself, so the margin allows for every variant that could have won.
fn gain_margin(outcome: Outcome, rate: Rate) -> F64 {
  rivals = outcome.predicted_count - 1
  normal.upper_quantile(0.025 / F64(rivals)) * rate.error(outcome.gain_variance)
}

fn strength(outcome: Outcome, rate: Rate) -> Str {
  // A gain is never clear if the tested rates don't fit, or if it rests on too few visitors.
  claim if fits_poorly(outcome, rate) or rests_on_too_few(outcome, rate) {
    result == "is in doubt" or result == "could be chance"
  }

  if outcome.gain <= gain_margin(outcome, rate) { return "could be chance" }
  if fits_poorly(outcome, rate) or rests_on_too_few(outcome, rate) {
    "is in doubt"
  } else {
    "is clear"
  }
}

// Whether the tested rates are further from their fit than chance would usually put them. With no
// variant to spare, any rates fit.
fn fits_poorly(outcome: Outcome, rate: Rate) -> Bool {
  // Round counts can land exactly on the limit, and the floats' last digits mustn't tip them over.
  limit = (F64(outcome.spare_count).sqrt() + 2.0).powi(2) * (1.0 + 1e-9)
  outcome.spare_count > 0 and outcome.squared_misses / (rate.buying * rate.leaving) > limit
}

// Whether the gain's margin is too wide for the normal approximation that it comes from.
fn rests_on_too_few(outcome: Outcome, rate: Rate) -> Bool {
  gain_margin(outcome, rate) >= rate.room()
}

fn switches(study: Study, variant: Variant) -> List<Text> {
  study.choices
    .filter(choice => choice.option_in(variant) != 0)
    .map(choice => "{choice.name}={choice.options[choice.option_in(variant)]}")
}

// Has as many decimals as the margin, and a + if it rounds to zero.
fn signed(change: F64, margin: F64) -> Text {
  digits = change.abs().to_fixed(places(margin))
  is_zero = digits.bytes.all(byte => byte is '0' | '.')
  if change < 0.0 and not is_zero { "-{digits}" } else { "+{digits}" }
}
