// Chooses the variants to test.
import ./candidates { Candidates }
import ./effects { Effect, row }
import ./exchange
import ./span { Span }
import ./study { Study, Variant, current }
import ./traffic { max_variants }

pub type VariantCount = Int where 2 <= it <= max_variants
pub type StartCount = Int where 1 <= it <= 1_000_000

pub data Effort { starts: StartCount? = none, seed: Int = 1 }

pub data Selection {
  variants: List<Variant>,
  allowed_count: Size,

  // The effects that testing every allowed variant would tell apart from those before them. It
  // takes one variant for each of these, counting the baseline.
  reachable: List<Size>,
}

// Picks `wanted` different variants, or all that are allowed if there aren't that many. Returns
// none if the arithmetic is too unstable.
pub fn select(study: Study, effects: [Effect], wanted: VariantCount, effort: Effort) -> Selection? {
  require study.allows(current)
  claim if result is some(selection) {
    selection.variants.first() == current
      and every variant in selection.variants { study.allows(variant) }
  }

  allowed = study.allowed_variants()
  allowed_count = allowed.size
  size = min(wanted, allowed_count)

  // The search needs columns that can all be separated, so it aims for the first ones that fit.
  (span, basis) = survey(study, effects, allowed)
  reachable = span.pivots()
  in_reach = reachable.map(column => effects[column])
  targets = in_reach.first_items(size)
  var pool = Pool { variants: allowed, basis }
  for surplus in reverse in_reach[targets.size..] { pool.avoid(study, surplus, targets) }

  candidates = Candidates.new(pool.variants.size, targets.size, at => {
    row(study, targets, pool.variants[at])
  })

  starts = effort.starts else exchange.default_starts(candidates, size)
  search = exchange.Search { size, starts, seed: effort.seed }
  design = try exchange.best_design(candidates, pool.basis, search)

  // A design starts with candidate 0, and the current checkout is first in the pool.
  var variants: List<Variant> = [current]
  for at in design[1..] { variants.push(pool.variants[at]) }
  Selection { variants, allowed_count, reachable }
}

// The variants to choose from. Those at the positions in `basis` separate all the search's targets.
type Pool { variants: List<Variant>, basis: List<Size> }

// An effect that there's no room to measure would get mixed into nearly all the others. So this
// drops the variants that have it, unless the targets can't be separated without them.
fn Pool.avoid(edit self, study: Study, surplus: Effect, targets: [Effect]) {
  variants = @variants.filter(variant => not study.has_all(variant, surplus.picks))
  (span, basis) = survey(study, targets, variants)
  if span.is_full() { self = Pool { variants, basis } }
}

// Finds what the variants can separate, and the positions of a few that can do all of that.
pub fn survey(study: Study, effects: [Effect], variants: [Variant]) -> (Span, List<Size>) {
  var span = Span.new(effects.size), basis = List<Size>()
  for at, variant in variants {
    if span.is_full() { break }
    if span.add(row(study, effects, variant)) { basis.push(at) }
  }

  (span, basis)
}
