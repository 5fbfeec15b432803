import random
import ./plain

test "an A/B test has the textbook variance" {
  information = Information.of([[true, false], [true, true]], [100.0, 400.0]) else panic("singular")
  expect information.variance(1).is_near(1.0 / 100.0 + 1.0 / 400.0, 1e-15)
}

type Width = Int where 1 <= it <= 10
type Spare = Int where 0 <= it <= 6

test "it agrees with plain determinants" (seed: Int, width: Width, spare: Spare) {
  rows = plain.random_rows(seed, width + spare, width, 0.5)
  even = Information.of(rows, List.filled(rows.size, 1.0))
  expect (even is none) == (plain.rank(rows) < width)

  information = even else return
  expect information.log_determinant.is_near(plain.volume(rows).ln(), 1e-9)

  var rng = random.new(seed)
  weights = List.filled_by(rows.size, _ => F64(rng.between(1, 100)))
  weighted = Information.of(rows, weights) else panic("singular")
  for column in 0..width {
    expect (weighted.variance(column) / plain.variance(rows, weights, column)).is_near(1.0, 1e-9)
  }
}
