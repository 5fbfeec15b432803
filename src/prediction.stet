// Finds the variants whose rates follow from those of the tested ones.
import random
import ./effects { Effect, are_for, marks }
import ./model { is_hidden }
import ./pool { Pool }
import ./span { Shift, Span, prime }
import ./study { Study, Variant }
import ./totals

// Two fits are equally good just when they differ by a shift that no tested variant shows. So every
// such fit gives this variant the same rate.
pub spec fn predicts(study: Study, effects: [Effect], tested: [Variant], variant: Variant) -> Bool {
  every shift: Shift {
    if is_hidden(shift, study, effects, tested) {
      shift.is_hidden_from(marks(study, effects, variant))
    }
  }
}

// Lists the pool's variants that the tested ones predict. `span` has the tested variants' rows.
//
// Reducing millions of rows would take minutes, so this tries one random shift that the tested
// variants don't show. A variant that isn't predicted has one chance in 2^61 of being listed.
pub fn predicted(
  study: Study,
  effects: [Effect],
  tested: [Variant],
  span: Span,
  pool: Pool,
) -> List<Variant> {
  proved require are_for(study, effects) and span.width() == effects.size
  claim every variant in result { pool.holds(u32(variant)) }

  // None is left out.
  claim every number in 0..study.combination_count() {
    if pool.holds(number) and predicts(study, effects, tested, Variant(u32(number))) {
      result.has(Variant(u32(number)))
    }
  }

  var rng = random.new(1)
  amounts = span.missed_shift(edit rng)
  moved = totals.by_variant(study, effects, amounts)

  // The proofs don't cover how the shift was made.
  if tested.any(variant => moved[u32(variant)] % prime != 0) { panic("a tested variant moved") }

  prove is_hidden(Shift { amounts }, study, effects, tested)

  var variants = List<Variant>()
  for number, total in moved {
    invariant every listed in variants { pool.holds(u32(listed)) }
    invariant every done in 0..number {
      if pool.holds(done) and moved[done] % prime == 0 { variants.has(Variant(u32(done))) }
    }

    variant = Variant(u32(number))
    if pool.has(variant) and total % prime == 0 { variants.push(variant) }
  }

  variants
}
