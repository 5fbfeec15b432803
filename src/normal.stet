// The standard normal distribution.

// Returns the number that a draw exceeds with this chance.
pub fn upper_quantile(chance: F64) -> F64 {
  require 0.0 < chance <= 0.5

  // No float is as small as the chance of exceeding 40.
  var low = 0.0, high = 40.0
  for _ in 0..64 {
    middle = (low + high) / 2.0
    if (middle / F64(2).sqrt()).erfc() / 2.0 > chance { low = middle } else { high = middle }
  }

  high
}

expect upper_quantile(0.025).is_near(1.9599639845, 1e-9)
expect upper_quantile(0.025 / 4751.0).is_near(4.4061152120, 1e-9)
expect upper_quantile(0.025 / 4_194_303.0).is_near(5.7008531207, 1e-9)
