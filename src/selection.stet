// Chooses the variants to test.
import ./effects { Effect, are_for }
import ./exchange
import ./field { Field }
import ./pool { Pool }
import ./split { Splitter }
import ./study { Study, Variant, current }
import ./traffic { max_variants }

pub type VariantCount = Int where 2 <= it <= max_variants
pub type StartCount = Int where 1 <= it <= 1_000_000

pub data Effort { starts: StartCount? = none, seed: Int = 1 }

pub data Selection {
  variants: List<Variant>,
  allowed_count: Size,

  // The effects that testing every allowed variant would tell apart from those before them. It
  // takes one variant for each of these, counting the baseline.
  reachable: List<Size>,
}

// Picks `wanted` different variants, or all that are allowed if there aren't that many. Returns
// none if the arithmetic is too unstable.
pub fn select(study: Study, effects: [Effect], wanted: VariantCount, effort: Effort) -> Selection? {
  proved require are_for(study, effects)
  claim if result is some(selection) {
    selection.allowed_count == study.allowed_count()
      and selection.variants.size == min(wanted, selection.allowed_count)
      and selection.variants.all_distinct(variant => variant)
  }

  claim if result is some(selection) {
    selection.variants.first() == current
      and every variant in selection.variants { study.offers(u32(variant)) }
  }

  var pool = Pool.of(study)
  allowed_count = pool.count
  prove study.offers(0)
  prove allowed_count >= 1
  size = min(wanted, allowed_count)

  // The search needs columns that can all be separated, so it aims for the first ones that fit.
  var survey = pool.survey(study, effects)
  reachable = survey.span.pivots()
  in_reach = reachable.map(column => effects[column])
  targets = in_reach.first_items(size)

  // An effect that there's no room to measure would get mixed into nearly all the others. So this
  // drops the variants that have it, unless the targets can't be separated without them.
  prove every at, effect in in_reach { at == 0 or not study.matches(0, effect.picks) }
  for surplus in reverse in_reach[targets.size..] {
    invariant pool.holds(0) and every number: Int {
      if pool.holds(number) { study.offers(number) }
    }

    fewer = pool.without(study, surplus.picks)
    its_survey = fewer.survey(study, targets)
    if its_survey.span.is_full() { (pool, survey) = (fewer, its_survey) }
  }

  split = Splitter.new(study, targets, pool.excluded, size).best(pool.count)
  field = Field.new(study, targets, pool, split)
  starts = effort.starts else exchange.default_starts(pool.count, targets.size, size)
  search = exchange.Search { size, starts, seed: effort.seed }
  design = try exchange.best_design(field, survey.basis, search)

  // A design starts with candidate 0, and the current checkout is first in the pool.
  variants = design.map(rank => pool.variant_at(rank))
  proof pool.first_is_lowest(u32(variants[0]))
  Selection { variants, allowed_count, reachable }
}
