import random
import /test/plain

expect apportion(100, [1, 1, 1]) == [33, 34, 33]
expect apportion(200_000, [350, 9650]) == [7000, 193_000]
expect apportion(1 << 56, [5000, 5000]) == [1 << 55, 1 << 55]

expect shares([[true]]) == [10_000]
expect shares([[true, false], [true, true]]) == [5000, 5000]

test "a control for four other arms gets twice their traffic, by the square root rule" {
  rows = List.filled_by(5, arm => List.filled_by(5, column => column == 0 or column == arm))
  parts = shares(rows) else panic("singular")
  expect (parts[0] - 3333).abs() <= 3
  for part in parts[1..] { expect (part - 1667).abs() <= 3 }
}

fn plain_total_variance(rows: [List<Bool>], weights: [F64]) -> F64 {
  var total = 0.0
  for column in 1..rows[0].size { total += plain.variance(rows, weights, column) }
  total
}

type Width = Int where 1 <= it <= 7
type Spare = Int where 0 <= it <= 12

test "the split starves nobody, and is no worse than an even one" (
  seed: Int,
  width: Width,
  spare: Spare,
) {
  var rows = plain.random_rows(seed, width + spare, width, 0.5)
  for edit row in rows { row[0] = true }
  found = shares(rows)
  expect (found is none) == (plain.rank(rows) < width)

  parts = found else return
  expect parts.all(part => 2 * part * rows.size >= all_traffic)

  // Rounding the shares may cost a little.
  even = plain_total_variance(rows, List.filled(rows.size, F64(all_traffic) / F64(rows.size)))
  expect plain_total_variance(rows, parts.map(part => F64(part))) <= even * 1.001
}

// A half goes up, and so does a share that would land below half of an even one.
expect in_whole_percents([1450, 2225, 3000, 3325]) == [1500, 2200, 3000, 3300]

expect in_whole_percents([715, 1440, 1445, 1600, 1600, 1600, 1600])
  == [800, 1400, 1400, 1600, 1600, 1600, 1600]

// Rounding alone would give 99%, 99%, 101% and 104%. In a tie, the earlier variant has more.
expect in_whole_percents([3333, 3334, 3333]) == [3300, 3400, 3300]
expect in_whole_percents([2020, 3940, 4040]) == [2000, 4000, 4000]
expect in_whole_percents([2560, 3470, 3970]) == [2500, 3500, 4000]
expect in_whole_percents(List.filled(8, 1250)) == [1300, 1300, 1300, 1300, 1200, 1200, 1200, 1200]

// The first share rose the most, but has nothing to spare.
expect in_whole_percents([1250, 2860, 2890, 3000]) == [1300, 2800, 2900, 3000]

test "one large share pays for all the small ones that go up" {
  expect in_whole_percents([5050] + List.filled(99, 50)) == List.filled(100, 100)
}

// Draws a split in which each share is at least half of an even one, and many are no more.
fn random_split(seed: Int, count: Int) -> List<Size> {
  var rng = random.new(seed)
  least = all_traffic.ceil_div(2 * count)
  var weights = List<Size>.filled_by(count, _ => rng.below(1 << rng.below(10)))
  weights[rng.below(count)] += 1
  apportion(all_traffic - least * count, weights).map(extra => least + extra)
}

// A share's nearest whole percent, or the next if that's below half of an even share.
fn plain_rounding(share: Int, count: Int) -> Int {
  nearest = share / 100 + Int(share % 100 >= 50)
  if F64(nearest) < 50.0 / F64(count) { nearest + 1 } else { nearest }
}

type WholeCount = Int where 1 <= it <= 100

test "whole percents add up, and are as near to plain rounding as that allows" (
  seed: Int,
  count: WholeCount,
) {
  exact = random_split(seed, count)
  parts = in_whole_percents(exact)
  expect parts.size == count and parts.sum() == 10_000
  expect parts.all(part => part % 100 == 0 and 2 * part * count >= 10_000)

  rounded = exact.map(share => 100 * plain_rounding(share, count))
  moved = List.filled_by(count, at => (parts[at] - rounded[at]).abs())
  expect moved.sum() == (rounded.sum() - 10_000).abs()

  for from in 0..count {
    can_spare = 2 * (parts[from] - 100) * count >= 10_000
    for to in 0..count {
      // No variant overtakes one that had more, and no point would be nearer somewhere else.
      if exact[from] > exact[to] { expect parts[from] >= parts[to] }
      if can_spare {
        expect (parts[from] - exact[from]) - (parts[to] - exact[to]) <= 100
      }
    }
  }
}
