// Why two effects that go together can't be separated.
part of plan

// Adds 1 to one effect, and takes it from another.
spec fn trade(width: Int, a: Int, b: Int) -> Shift {
  Shift { amounts: range_list(0, width).map(column => Int(column == a) - Int(column == b)) }
}

proof fn trade_is_hidden(study: Study, effects: [Effect], variants: [Variant], a: Int, b: Int) {
  require 0 <= a < effects.size, 0 <= b < effects.size, a != b
  require go_together(study, effects[a], effects[b], variants)
  claim is_hidden(trade(effects.size, a, b), study, effects, variants)
    and trade(effects.size, a, b).at(a) == 1

  prove every variant in variants {
    trade(effects.size, a, b).is_hidden_from(marks(study, effects, variant))
  } by {
    total_of_trade(marks(study, effects, variant), a, b, effects.size)
  }
}

proof fn total_of_trade(ones: [Bool], a: Int, b: Int, count: Int) {
  require 0 <= a < ones.size, 0 <= b < ones.size, 0 <= count <= ones.size
  claim trade(ones.size, a, b).total(ones, count)
    == Int(a < count and ones[a]) - Int(b < count and ones[b])

  if count > 0 { total_of_trade(ones, a, b, count - 1) }
}
