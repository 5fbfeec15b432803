// Chooses the variants to test.
import ./effects { Effect, are_for }
import ./exchange
import ./search_space { SearchSpace }
import ./limits { max_variants }
import ./pool { Pool, Survey }
import ./span { Span }
import ./grouping { Grouper }
import ./study { Study, Variant, current, is_change, is_combination }

pub type VariantCount = Int where 2 <= it <= max_variants
pub type StartCount = Int where 1 <= it <= 1_000_000

pub data Effort { starts: StartCount? = none, seed: Int = 1 }

pub data Selection {
  variants: List<Variant>,
  allowed_count: Size,

  // What testing every allowed variant would separate. It takes one variant for each of its pivots,
  // counting the baseline.
  reach: Span,
}

// Picks `wanted` different variants, or all that are allowed if there aren't that many. `pool` has
// to hold all of those. Returns none if the arithmetic is too unstable.
pub fn select(
  study: Study,
  effects: [Effect],
  take pool: Pool,
  wanted: VariantCount,
  effort: Effort,
) -> Selection? {
  proved require are_for(study, effects)
  proved require pool.count == study.allowed_count()
    and every number: Int { pool.holds(number) == study.offers(number) }
  claim if result is some(selection) {
    selection.allowed_count == study.allowed_count()
      and selection.variants.size == min(wanted, selection.allowed_count)
      and selection.variants.all_distinct(variant => variant)
  }

  claim if result is some(selection) {
    selection.variants.first() == current
      and every variant in selection.variants { study.offers(u32(variant)) }
  }

  allowed_count = pool.count
  prove study.offers(0)
  prove allowed_count >= 1
  size = min(wanted, allowed_count)

  // The search needs columns that can all be separated, so it aims for the first ones that fit.
  var survey = pool.survey(study, effects)
  reach = copy survey.span
  reachable = reach.pivots()
  targets = reachable.first_items(size).map(column => effects[column])

  // An effect that there's no room to measure would get mixed into nearly all the others.
  var stuck = List<Size>()
  for at in reverse targets.size..reachable.size {
    if not keep_out(edit pool, edit survey, study, targets, effects[reachable[at]]) {
      stuck.push(reachable[at])
    }
  }

  // So would one that's out of reach. It's only worth trying those that involve a stuck effect,
  // since a combination of targets alone has to stay.
  for column in reverse 1..effects.size {
    if reach.free.has(column) and reach.pivots_behind(column).any(pivot => stuck.has(pivot)) {
      _ = keep_out(edit pool, edit survey, study, targets, effects[column])
    }
  }

  grouping = Grouper.new(study, targets, pool.excluded, size).best(pool.count)
  space = SearchSpace.new(study, targets, pool, grouping)
  starts = effort.starts else exchange.default_starts(pool.count, targets.size, size)
  search = exchange.Search { size, starts, seed: effort.seed }
  design = try exchange.best_design(space, survey.basis, search)

  // A design starts with candidate 0, and the current checkout is first in the pool.
  variants = design.map(rank => pool.variant_at(rank))
  proof pool.first_is_lowest(u32(variants[0]))
  Selection { variants, allowed_count, reach }
}

// The pool has the current checkout, and nothing that's forbidden.
spec fn is_usable(pool: Pool, study: Study) -> Bool {
  pool.holds(0) and every number: Int {
    if pool.holds(number) { study.offers(number) }
  }
}

// Drops the variants that have the effect, and surveys the rest. Returns false, and changes
// nothing, if the targets can't be separated without them.
fn keep_out(
  edit pool: Pool,
  edit survey: Survey,
  study: Study,
  targets: [Effect],
  effect: Effect,
) -> Bool {
  proved require is_combination(study.choices, effect.picks) and is_change(effect.picks)
  proved require is_usable(pool, study)
  claim is_usable(pool, study)

  fewer = pool.without(study, effect.picks)
  its_survey = fewer.survey(study, targets)
  if not its_survey.span.is_full() { return false }

  (pool, survey) = (fewer, its_survey)
  true
}
