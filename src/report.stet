// Writes a plan for people to read.
part report_outcome

import unicode { Align }
import ./conclusion { Conclusion, Strength, Switch }
import ./effects { Effect }
import ./model { Finding }
import ./outcome { Outcome }
import ./plan { Cause, Plan }
import ./precision { Judgment, Precision, Rate, rough_from }
import ./results { Results }
import ./study { Study, Variant, current }

pub type ConversionRate = F64
  where 0.000001 <= it < 100.0, "must be at least 0.000001 and below 100"

pub fn write(study: Study, effects: [Effect], plan: Plan, conversion: ConversionRate) -> Text {
  claim result.starts_with(summary(plan))

  names = effects.map(effect => effect.name(study))
  var sections: List<Text> = [summary(plan), variant_table(study, plan)]
  sections.push(precision_table(names, plan, conversion))
  if not plan.findings.all(finding => finding.is_separate()) {
    sections.push(problems(names, plan))
  }

  sections.join("\n")
}

// The parts of the report that warn, or none if it has no warning.
pub fn warning(study: Study, effects: [Effect], plan: Plan) -> Text? {
  if plan.findings.all(finding => finding.is_separate()) { return none }
  "{separation_line(plan.findings)}\n{problems(effects.map(effect => effect.name(study)), plan)}"
}

fn summary(plan: Plan) -> Text {
  claim result.ends_with(separation_line(plan.findings))

  allowed = plan.allowed_count.with_commas()
  which = if plan.variants.size == plan.allowed_count {
    "every allowed variant ({allowed})"
  } else {
    "{plan.variants.size.with_commas()} of the {allowed} allowed variants"
  }

  "Test {which}. Visitors in all: {plan.visitors.sum().with_commas()}.\n{separation_line(plan.findings)}"
}

// `findings` starts with the baseline's.
fn separation_line(findings: [Finding]) -> Text {
  claim result.starts_with("WARNING") == any finding in findings[1..] { not finding.is_separate() }

  lost = findings[1..].count(finding => not finding.is_separate())
  if lost == 0 {
    return "Every requested effect can be measured separately.\n"
  }

  "WARNING: {lost} of the {findings.size - 1} requested effects can't be measured separately. See the end.\n"
}

fn variant_table(study: Study, plan: Plan) -> Text {
  "VARIANTS\n" + unicode.format_table(variant_rows(study, plan), [Align.left, :right, :right])
}

fn variant_rows(study: Study, plan: Plan) -> List<List<Text>> {
  claim result.size == 1 + plan.variants.size
    and every row in result { row.size == 3 + study.choices.size }

  // Below each choice's name is the option that each variant has for it.
  claim every column, choice in study.choices {
    result[0][3 + column] == choice.name and every at, variant in plan.variants {
      result[1 + at][3 + column] == choice.options[choice.option_in(variant)]
    }
  }

  claim every at in 0..plan.variants.size {
    result[1 + at][1] == share_digits(plan.shares[at], plan.whole_percents) + "%"
      and result[1 + at][2] == decimal_with_commas(plan.visitors[at])
  }

  var heading: List<Text> = ["variant", "share", "visitors"]
  heading.append(study.choices.map(choice => copy choice.name))
  [heading] + List.filled_by(plan.variants.size, at => {
    variant = plan.variants[at]
    cells: List<Text> = [
      if variant == current { "{at + 1} (current)" } else { "{at + 1}" },
      share_with_percent_sign(plan.shares[at], plan.whole_percents),
      plan.visitors[at].with_commas(),
    ]

    cells + study.choices.map(choice => copy choice.options[choice.option_in(variant)])
  })
}

fn share_with_percent_sign(share: Size, is_whole: Bool) -> Text {
  "{share_digits(share, is_whole)}%"
}

// A share is in hundredths of a percent.
pub fn share_digits(share: Size, is_whole: Bool) -> Text {
  if is_whole { "{share / 100}" } else { "{share / 100}.{(share % 100).zero_pad(2)}" }
}

fn precision_table(names: [Text], plan: Plan, conversion: ConversionRate) -> Text {
  rate = Rate { buying: conversion, leaving: 100.0 - conversion }
  var rows: List<List<Text>> = [["effect", "margin", "detects"]]
  for column in 1..names.size {
    rows.push([copy names[column]] + precision_cells(Precision.of(plan.findings[column], rate)))
  }

  """
    PRECISION
    In percentage points, at a conversion rate of {conversion}%. "margin" is for 95% confidence, and
    "detects" is the smallest effect that would clear it 80% of the time.
    {unicode.format_table(rows, [Align.left, :right, :right])}{caution(plan.findings, rate)}
    """
}

// An effect's margin and what it detects, and then a note if it isn't separate.
fn precision_cells(found: Precision?) -> List<Text> {
  precision = found else return ["-", "-", "can't be measured"]
  var cells: List<Text> = ["±{points(precision.margin)}", points(precision.detects)]
  if not precision.is_separate { cells.push("only mixed with others: see the end") }
  cells
}

fn caution(findings: [Finding], rate: Rate) -> Text {
  limit = rough_from(findings, rate) else return ""
  "With so few visitors, the figures are only rough where \"detects\" is {points(limit)} or more.\n"
}

fn points(size: F64) -> Text { size.to_fixed(places(size)) }

// Two decimal places, or more if it takes that to show two digits.
fn places(size: F64) -> Int { (1.0 - size.log10().floor()).to_int_clamped(2, 100) }

const problems_heading = "WHAT CAN'T BE SEPARATED\n"

fn problems(names: [Text], plan: Plan) -> Text {
  var text: Text = problems_heading
  for cause in Cause.all {
    lines = problem_lines(names, plan.findings, column => plan.causes[column] == cause)
    if not lines.is_empty() { text.add("{advice(cause, plan)}\n{lines}") }
  }

  text
}

fn problem_lines(names: [Text], findings: [Finding], is_wanted: fn(Size) -> Bool) -> Text {
  var lines = ""
  for column, finding in findings {
    if finding is :unmeasured(mixed_with) and is_wanted(column) {
      lines.add("  {problem(names, column, mixed_with)}\n")
    }
  }

  lines
}

fn problem(names: [Text], column: Size, mixed_with: [Size]) -> Text {
  if mixed_with.is_empty() { return "{names[column]} is in none of the variants." }
  "{names[column]} can't be separated from {listing(names, mixed_with)}."
}

fn advice(cause: Cause, plan: Plan) -> Text {
  match cause {
    :forbidden_combinations =>
      "Because of the forbidden combinations, so more variants wouldn't help:"
    :forbidden_and_too_few => "Because of the forbidden combinations, though {plan.variants_needed} variants would change what these are mixed with:"
    :too_few_and_mixed => "Because there are too few variants, though with {plan.variants_needed} or more, the forbidden combinations would still leave these mixed with others:"
    :too_few_variants =>
      "Because there are too few variants. It takes at least {plan.variants_needed}:"
  }
}

fn listing(names: [Text], columns: [Size]) -> Text {
  columns.map(column => names[column]).join(", ")
}
