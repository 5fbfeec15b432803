// Chooses the variants to test.
import ./candidates { Candidates }
import ./effects { Effect, row }
import ./exchange
import ./span { Span }
import ./study { Study, Variant, current }
import ./traffic { max_variants }

pub type VariantCount = Int where 2 <= it <= max_variants
pub type StartCount = Int where 1 <= it <= 1_000_000

pub data Effort { starts: StartCount? = none, seed: Int = 1 }

pub data Selection {
  variants: List<Variant>,
  allowed_count: Size,

  // The effects that testing every allowed variant would tell apart from those before them. It
  // takes one variant for each of these, counting the baseline.
  reachable: List<Size>,
}

// Picks `wanted` different variants, or all that are allowed if there aren't that many. Returns
// none if the arithmetic is too unstable.
pub fn select(study: Study, effects: [Effect], wanted: VariantCount, effort: Effort) -> Selection? {
  require study.allows(current)
  claim if result is some(selection) {
    selection.variants.first() == current
      and every variant in selection.variants { study.allows(variant) }
  }

  allowed = study.allowed_variants()
  size = min(wanted, allowed.size)

  // The search needs columns that can all be separated, so it gets the first ones that fit.
  (span, basis) = survey(study, effects, allowed)
  reachable = span.pivots()
  targets = reachable.first_items(size).map(column => effects[column])

  candidates = Candidates.new(allowed.size, targets.size, at => row(study, targets, allowed[at]))
  starts = effort.starts else exchange.default_starts(candidates, size)
  design =
    try exchange.best_design(candidates, basis, exchange.Search { size, starts, seed: effort.seed })

  // A design starts with candidate 0, and the current checkout is the first that's allowed.
  var variants: List<Variant> = [current]
  for at in design[1..] { variants.push(allowed[at]) }
  Selection { variants, allowed_count: allowed.size, reachable }
}

// Finds what the variants can separate, and the positions of a few that can do all of that.
pub fn survey(study: Study, effects: [Effect], variants: [Variant]) -> (Span, List<Size>) {
  var span = Span.new(effects.size), basis = List<Size>()
  for at, variant in variants {
    if span.is_full() { break }
    if span.add(row(study, effects, variant)) { basis.push(at) }
  }

  (span, basis)
}
