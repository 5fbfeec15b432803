// Plans an experiment: its variants, their traffic, and what it will be able to measure.
part proofs/plan

import ./effects { Effect, are_for, marks }
import ./limits { max_visitors, max_whole_variants }
import ./model { Finding, Model, is_hidden }
import ./pool { Pool }
import ./refusals { Unplannable }
import ./selection { Effort, VariantCount, select }
import ./span { Shift, Span, prime }
import ./study { Study, Variant, current, different_numbers_differ_in_an_option }
import ./traffic { all_traffic }

pub type Visitors = Int where 1 <= it <= max_visitors

pub data Request {
  variants: VariantCount,
  visitors: Visitors,
  effort: Effort = Effort {},
  whole_percents: Bool = false,
}

pub type Cause =
  // No number of variants could measure the effect, or separate it from those it's mixed with.
  | forbidden_combinations
  // No number of variants could measure the effect, but more would free one that it's mixed with.
  | forbidden_and_too_few
  // More variants would give the effect a margin, but no number of them could separate it.
  | too_few_and_mixed
  // More variants would measure the effect separately.
  | too_few_variants

pub data Plan {
  variants: List<Variant>,
  shares: List<Size>,       // For each variant, in hundredths of a percent.
  visitors: List<Size>,     // For each variant.
  findings: List<Finding>,  // For each effect, including the baseline.
  causes: List<Cause?>,     // For each effect, why it isn't measured.
  allowed_count: Size,
  variants_needed: Size,  // To measure all that the forbidden combinations leave measurable.
  whole_percents: Bool,   // Whether the shares were rounded to them.
}

spec fn go_together(study: Study, a: Effect, b: Effect, variants: [Variant]) -> Bool {
  every variant in variants {
    study.matches(u32(variant), a.picks) == study.matches(u32(variant), b.picks)
  }
}

pub fn make(study: Study, effects: [Effect], request: Request) -> Plan {
  proved require are_for(study, effects)

  // There are as many variants as were asked for, or else all that are allowed.
  claim if succeeds {
    result.allowed_count == study.allowed_count()
      and result.variants.size == min(request.variants, study.allowed_count())
  }

  // No two are the same checkout.
  claim if succeeds {
    every later, b in result.variants {
      every a in result.variants[..later] {
        any choice in study.choices { choice.option_in(a) != choice.option_in(b) }
      }
    }
  }

  claim if succeeds {
    every variant in result.variants { study.allows(variant) }
  }

  claim if succeeds { result.variants.first() == current }
  claim if succeeds {
    result.shares.size == result.variants.size and result.shares.sum() == all_traffic
  }

  claim if succeeds {
    result.visitors.size == result.variants.size and result.visitors.sum() == request.visitors
  }

  // Each variant keeps at least half of an even share.
  claim if succeeds {
    every share in result.shares { 2 * share * result.variants.size >= all_traffic }
  }

  // Whole percents are given just when they're asked for, and none of them is 0.
  claim if succeeds {
    result.whole_percents == request.whole_percents
      and if request.whole_percents {
        every share in result.shares { share % 100 == 0 and share >= 100 }
      }
  }

  // The variants are the search's, and it isn't told about whole percents.
  claim if succeeds {
    select(study, effects, Pool.of(study), request.variants, request.effort) is some(found)
      and result.variants == found.variants
  }

  // Each variant gets its share of the visitors, to within one.
  claim if succeeds {
    every at, count in result.visitors {
      -all_traffic < count * all_traffic - request.visitors * result.shares[at] < all_traffic
    }
  }

  // The current checkout isn't included in name only, and nor is any other variant.
  claim if succeeds { not result.visitors.has(0) }

  // Two visitors for each variant are always enough, and fewer never are.
  spec enough = 2 * min(request.variants, study.allowed_count())
  claim (fails Unplannable.too_few_visitors(_)) == (request.visitors < enough)
  claim if fails Unplannable.too_few_visitors(asked_for) { asked_for == enough }

  // With enough visitors, whole percents are refused just when over 100 variants would be tested.
  claim (fails Unplannable.too_many_variants(_))
    == (request.whole_percents
      and min(request.variants, study.allowed_count()) > 100
      and request.visitors >= enough)

  // If the effects' sizes could be shifted without any chosen variant showing it, then none of
  // those that moved is called separate.
  claim if succeeds {
    result.findings.size == effects.size and every shift: Shift {
      if is_hidden(shift, study, effects, result.variants) {
        every column, finding in result.findings {
          if finding.is_separate() { shift.at(column) % prime == 0 }
        }
      }
    }
  }

  // In particular, nor are two effects that the chosen variants only have together.
  claim if succeeds {
    every a in 0..effects.size {
      every b in 0..effects.size {
        if a != b and go_together(study, effects[a], effects[b], result.variants) {
          not result.findings[a].is_separate()
        }
      }
    }
  }

  pool = Pool.of(study)
  tested = min(request.variants, pool.count)
  if request.visitors < 2 * tested { fail Unplannable.too_few_visitors(2 * tested) }
  if request.whole_percents and tested > max_whole_variants {
    fail Unplannable.too_many_variants(tested)
  }

  chosen =
    select(study, effects, pool, request.variants, request.effort) else fail Unplannable.unstable

  prove every later, b in chosen.variants {
    every a in chosen.variants[..later] {
      any choice in study.choices { choice.option_in(a) != choice.option_in(b) }
    }
  } by {
    different_numbers_differ_in_an_option(study, a, b)
  }

  // What can be measured is worked out afresh from the chosen variants, whatever the search meant.
  model = Model.of(study, effects, chosen.variants)
  exact = traffic.shares(model.rows) else fail Unplannable.unstable
  shares = if request.whole_percents { traffic.in_whole_percents(exact) } else { exact }
  visitors = traffic.apportion(request.visitors, shares)

  // Half of an even share, of two visitors for each variant, is at least one visitor.
  prove request.visitors >= 2 * shares.size

  information = model.information(visitors.map(count => F64(count))) else fail Unplannable.unstable
  findings = model.findings(information)
  causes = List<Cause?>.filled_by(findings.size, column => {
    :unmeasured(mixed_with) = findings[column] else return none
    cause_of(column, mixed_with, chosen.reach)
  })

  prove every a in 0..effects.size {
    every b in 0..effects.size {
      if a != b and go_together(study, effects[a], effects[b], chosen.variants) {
        not findings[a].is_separate()
      }
    }
  } by {
    trade_is_hidden(study, effects, chosen.variants, a, b)
  }

  Plan {
    variants: chosen.variants,
    shares,
    visitors,
    findings,
    causes,
    allowed_count: chosen.allowed_count,
    variants_needed: chosen.reach.pivots().size,
    whole_percents: request.whole_percents,
  }
}

// Says why an effect isn't measured. `reach` is the span of every allowed variant.
fn cause_of(column: Size, mixed_with: [Size], reach: Span) -> Cause {
  if not reach.free.has(column) {
    is_separable = reach.free_columns_using(column).is_empty()
    return if is_separable { :too_few_variants } else { :too_few_and_mixed }
  }

  inseparable = reach.pivots_behind(column)
  if mixed_with.all(other => inseparable.has(other)) {
    :forbidden_combinations
  } else {
    :forbidden_and_too_few
  }
}
