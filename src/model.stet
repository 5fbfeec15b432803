// What a set of variants can separate, and how precisely their visitors measure it.
import math
import ./effects { Effect, marks, row }
import ./information { Information }
import ./mixture { MixtureCheck }
import ./span { Shift, Span, prime }
import ./study { Study, Variant }

pub type Finding =
  // `variance` is for a visitor's outcome with a variance of 1. The effects at the positions in
  // `includes` can't be separated from this one, so they're part of what is measured.
  | measured(variance: F64, includes: List<Size>)
  // In these variants, it's a combination of these effects. If there are none, no variant has it.
  | unmeasured(mixed_with: List<Size>)

// Whether the effect can be measured by itself.
pub fn Finding.is_separate(self) -> Bool { self is :measured(_, includes) and includes.is_empty() }

pub data Model {
  full_rows: List<List<Bool>>,  // For each variant, with a column for each effect.
  span: Span,
  pivots: List<Size>,      // The effects that get a margin.
  rows: List<List<Bool>>,  // For each variant, with a column for each pivot.
}

// None of the variants shows that the effects' sizes were shifted.
pub spec fn is_hidden(shift: Shift, study: Study, effects: [Effect], variants: [Variant]) -> Bool {
  every variant in variants { shift.is_hidden_from(marks(study, effects, variant)) }
}

pub fn Model.of(study: Study, effects: [Effect], variants: [Variant]) -> Model {
  claim result.span.width() == effects.size and result.rows.size == variants.size
  claim every shift: Shift {
    if is_hidden(shift, study, effects, variants) { result.span.misses(shift) }
  }

  var span = Span.new(effects.size), full_rows = List<List<Bool>>()
  for variant in variants {
    ones = row(study, effects, variant)
    _ = span.add(ones)
    full_rows.push(ones)
  }

  pivots = span.pivots()
  rows = full_rows.map(ones => pivots.map(column => ones[column]))
  Model { full_rows, span, pivots, rows }
}

// Returns none if floats can't be trusted for it, or if they disagree with the span about what an
// effect that isn't measured is mixed with.
pub fn Model.information(self, visitors: [F64]) -> Information? {
  information = try Information.of(@rows, visitors)
  in_floats = MixtureCheck.new(@rows, visitors, information)
  for column in @span.free {
    partners: List<Size> =
      @span.pivots_behind(column).map(pivot => @pivots.find(pivot) else panic("not a pivot"))
    if not in_floats.is_mixture(@full_rows.map(ones => ones[column]), partners) { return none }
  }

  information
}

// Has a finding for each effect, including the baseline.
pub fn Model.findings(self, information: Information) -> List<Finding> {
  claim result.size == @span.width() and every shift: Shift {
    if @span.misses(shift) {
      every column, finding in result {
        if finding.is_separate() { shift.at(column) % prime == 0 }
      }
    }
  }

  List<Finding>.filled_by(@span.width(), column => {
    at = @pivots.find(column) else return :unmeasured(@span.pivots_behind(column))
    :measured(information.variance(at), @span.free_columns_using(column))
  })
}

// The variance of the sum of the effects that `ones` marks, which has to be in the span. Returns
// none if floats disagree that it is.
pub fn Model.variance_of_sum(
  self,
  ones: [Bool],
  visitors: [F64],
  information: Information,
) -> F64? {
  measured = @pivots.map(column => ones[column])
  solved = information.solve(measured)
  parts = List.filled_by(@rows.size, at => visitors[at] * total(@rows[at], solved))
  if not mixture.is_blend(ones, @full_rows, parts, @span.free) { return none }
  total(measured, solved)
}

// Adds up the values in the columns that a row has.
pub fn total(ones: [Bool], values: [F64]) -> F64 {
  math.sum_of_pairs(ones, values, (is_one, value) => if is_one { value } else { 0.0 })
}
