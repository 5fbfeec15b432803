// What an experiment found: the visitors and the orders of each variant that it tested.
import ./limits { max_variants, max_visitors }
import ./refusals { Unusable }
import ./study { Variant, current }

pub data Tally { variant: Variant, visitors: Size, orders: Size } where orders <= visitors

pub type Results {
  pub readonly tested: List<Tally>,  // The current checkout is first.
  pub readonly visitors: Size,
  pub readonly orders: Size,
  pub readonly added_up_count: Size,  // The variants that had more than one line with visitors.
}

pub fn Results.variants(self) -> List<Variant> { @tested.map(tally => tally.variant) }

// Adds up the lines of a sheet.
pub type Ledger {
  by_variant: Map<Variant, Tally>,
  added_up: Set<Variant>,
  visitors: Size = 0,
  lines: ProofOnly<List<Tally>> = proof_only([]),  // Those that had visitors.
}
  claim every variant, total in @by_variant {
    total.variant == variant and total.visitors > 0 and is_total(total, @lines)
  }
  claim every variant: Variant {
    @by_variant.has(variant) == (line_count(variant, @lines) > 0)
  }
  claim every variant: Variant { @added_up.has(variant) == (line_count(variant, @lines) > 1) }
  claim @visitors == @lines.sum(line => line.visitors)
  claim @visitors == @by_variant.values().sum(total => total.visitors)

spec fn line_count(variant: Variant, lines: [Tally]) -> Int {
  lines.count(line => line.variant == variant)
}

// Each of the variant's lines is counted once, and no other's is.
spec fn is_total(total: Tally, lines: [Tally]) -> Bool {
  total.visitors == lines.sum(line => if line.variant == total.variant { line.visitors } else { 0 })
    and total.orders
      == lines.sum(line => if line.variant == total.variant { line.orders } else { 0 })
}

pub fn Ledger.new() -> Ledger {
  claim result.lines.size == 0

  Ledger { by_variant: Map(), added_up: Set() }
}

pub fn Ledger.add(edit self, line: Tally) {
  claim if succeeds {
    @lines == if line.visitors > 0 { old @lines + [line] } else { old @lines }
  }

  if line.visitors == 0 { return }
  if @visitors + line.visitors > max_visitors { fail Unusable.too_many_visitors }

  @visitors += line.visitors
  edit total = @by_variant.get_or_insert(line.variant, Tally { ..line, visitors: 0, orders: 0 })
  if total.visitors > 0 { @added_up.add(line.variant) }
  total.visitors += line.visitors
  total.orders += line.orders
  @lines = proof_only(@lines + [line])
}

pub fn Ledger.results(self) -> Results {
  // Every line with visitors is counted exactly once.
  claim if succeeds {
    (every line in @lines {
      any total in result.tested { total.variant == line.variant }
    })
      and (every total in result.tested { is_total(total, @lines) })
      and result.tested.sum(total => total.visitors) == @lines.sum(line => line.visitors)
      and result.visitors == @lines.sum(line => line.visitors)
  }

  // The results say so if any were added up, and only then.
  claim if succeeds {
    (result.added_up_count > 0) == any variant: Variant { line_count(variant, @lines) > 1 }
  }

  prove if @added_up.size > 0 { line_count(@added_up.keys()[0], @lines) > 1 }

  if not @by_variant.has(current) { fail Unusable.no_current }
  if @by_variant.size < 2 { fail Unusable.too_few_variants }
  if @by_variant.size > max_variants { fail Unusable.too_many_variants }

  // Sorting keeps the order of the lines from changing how the fit rounds.
  tested = @by_variant.values().sorted_by(tally => u32(tally.variant))

  prove every line in @lines {
    @by_variant.get(line.variant) is some(total)
      and total.variant == line.variant
      and tested.has(total)
  }

  orders = tested.sum(tally => tally.orders)
  if orders == 0 { fail Unusable.no_orders }
  if orders == @visitors { fail Unusable.only_orders }

  Results { tested, visitors: @visitors, orders, added_up_count: @added_up.size }
}
