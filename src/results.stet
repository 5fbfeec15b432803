// What an experiment found: the visitors and the orders of each variant that it tested.
import ./study { Variant, current }
import ./traffic { max_variants }

pub data Tally { variant: Variant, visitors: Size, orders: Size } where orders <= visitors

pub type Results {
  pub readonly tested: List<Tally>,  // The current checkout is first.
  pub readonly visitors: Size,
  pub readonly orders: Size,
  pub readonly added_up_count: Size,  // The variants that had more than one line with visitors.
}

pub fn Results.variants(self) -> List<Variant> { @tested.map(tally => tally.variant) }

pub type Unusable =
  | no_current
  | too_few_variants
  | too_many_variants
  | too_many_visitors
  | no_orders
  | only_orders

pub fn Unusable.describe(self) -> Text {
  match self {
    :no_current => "the results have no visitors for the current checkout"
    :too_few_variants => "the results need visitors for at least two variants"
    :too_many_variants => "the results have over {max_variants.with_commas()} tested variants"
    :too_many_visitors => "the results have over {most_visitors.with_commas()} visitors"
    :no_orders => "the results have no orders"
    :only_orders => "the results have an order from every visitor"
  }
}

const most_visitors = 1 << 56  // This is the largest Size, and the most that a plan takes.

// Adds up the lines of a sheet.
pub type Ledger { by_variant: Map<Variant, Tally>, added_up: Set<Variant>, visitors: Size = 0 }

pub fn Ledger.new() -> Ledger { Ledger { by_variant: Map(), added_up: Set() } }

pub fn Ledger.add(edit self, line: Tally) {
  if line.visitors == 0 { return }

  @visitors = Size.of(@visitors + line.visitors) else fail Unusable.too_many_visitors
  edit total = @by_variant.get_or_insert(line.variant, Tally { ..line, visitors: 0, orders: 0 })
  if total.visitors > 0 { @added_up.add(line.variant) }
  total.visitors += line.visitors
  total.orders += line.orders
}

pub fn Ledger.results(self) -> Results {
  if not @by_variant.has(current) { fail Unusable.no_current }
  if @by_variant.size < 2 { fail Unusable.too_few_variants }
  if @by_variant.size > max_variants { fail Unusable.too_many_variants }

  // Sorting keeps the order of the lines from changing how the fit rounds.
  tested = @by_variant.values().sorted_by(tally => u32(tally.variant))
  orders = tested.sum(tally => tally.orders)
  if orders == 0 { fail Unusable.no_orders }
  if orders == @visitors { fail Unusable.only_orders }

  Results { tested, visitors: @visitors, orders, added_up_count: @added_up.size }
}
