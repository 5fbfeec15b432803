// Splits the traffic among the chosen variants.
import math
import ./information { Information }
import ./limits { max_variants, max_whole_variants }

// Shares are counted in hundredths of a percent.
pub const all_traffic = 10_000
pub const one_percent = 100

// The search for the best split stops at a round that lowers the variance by less than this part.
const least_gain = 1e-7

// Gives more traffic to the variants that do most to lower the effects' average variance. Each
// keeps at least half of an even share, so that none drops out of the experiment.
// Returns none if the rows are too close to singular.
pub fn shares(rows: [List<Bool>]) -> List<Size>? {
  require 1 <= rows.size <= max_variants
  claim if result is some(parts) { parts.size == rows.size and parts.sum() == all_traffic }
  claim if result is some(parts) {
    every part in parts { 2 * part * rows.size >= all_traffic }
  }

  least = all_traffic.ceil_div(2 * rows.size)
  spare = all_traffic - least * rows.size
  extras = try best_extras(rows, F64(least), F64(spare))
  weights = List<Size>.filled_by(rows.size, at => {
    (extras[at] * 1e6).round().to_int(0, 1 << 40) else panic("an extra share is out of range")
  })

  apportion(spare, weights).map(extra => least + extra)
}

// The multiplicative algorithm for A-optimal weights. It starts from an even split of `spare`, and
// only keeps a round that improves on it.
fn best_extras(rows: [List<Bool>], least: F64, spare: F64) -> List<F64>? {
  var extras = List.filled(rows.size, spare / F64(rows.size))
  var information = try Information.of(rows, extras.map(extra => least + extra))
  while total_variance(information) > 0.0 {
    pulls = List.filled_by(rows.size, at => extras[at] * benefit(information, rows[at]).sqrt())
    scale = spare / math.sum(pulls)
    next_extras = pulls.map(pull => pull * scale)
    next = Information.of(rows, next_extras.map(extra => least + extra)) else break
    if total_variance(next) > total_variance(information) * (1.0 - least_gain) { break }

    extras = next_extras
    information = next
  }

  extras
}

// This and `benefit` leave out column 0, since the baseline isn't an effect.
fn total_variance(information: Information) -> F64 {
  var total = 0.0
  for column in 1..information.width { total += information.variance(column) }
  total
}

// How fast the total variance falls as this variant gets more traffic.
fn benefit(information: Information, row: [Bool]) -> F64 {
  solved = information.solve(row)
  math.dot(solved[1..], solved[1..])
}

// The nearest whole percent, or the next one up if that's below half of an even share.
pub spec fn rounded(share: Int, count: Int) -> Int {
  nearest = share - share % 100 + if share % 100 >= 50 { 100 } else { 0 }
  if 2 * nearest * count < 10_000 { nearest + 100 } else { nearest }
}

// Rounds each share to the nearest whole percent that's at least half of an even share. If those
// don't add up to 100%, it moves as few points as it takes, each where it strays the least.
pub fn in_whole_percents(exact: [Size]) -> List<Size> {
  require 1 <= exact.size <= max_whole_variants, exact.sum() == all_traffic
  require exact.all(share => 2 * share * exact.size >= all_traffic)
  claim result.size == exact.size and result.sum() == all_traffic
  claim every part in result { part % 100 == 0 and 2 * part * exact.size >= all_traffic }

  // A share is only ever moved if rounding alone doesn't add up.
  spec alone = exact.map(share => rounded(share, exact.size))
  claim if alone.sum() == all_traffic {
    every at, part in result { part == alone[at] }
  }

  least = all_traffic.ceil_div(2 * exact.size).round_up(one_percent)
  var parts: List<Size> =
    exact.map(share => max((share + one_percent / 2) / one_percent * one_percent, least))

  prove every at, part in parts { part == alone[at] }
  proof sum_is_whole(parts)

  // A tie goes to the earlier variant, so it's the first to gain and the last to lose.
  places = List.filled_by(exact.size, at => at)
  while parts.sum() < all_traffic {
    invariant parts.size == exact.size and parts.sum() % 100 == 0
    invariant every part in parts { part % 100 == 0 and part >= least }
    invariant if alone.sum() == all_traffic { parts == alone }

    lowest = places.min_by(at => (parts[at] - exact[at], at)) else panic("there are no shares")
    parts[lowest] += one_percent
  }

  while parts.sum() > all_traffic {
    invariant parts.sum() >= all_traffic
    invariant parts.size == exact.size and parts.sum() % 100 == 0
    invariant every part in parts { part % 100 == 0 and part >= least }
    invariant if alone.sum() == all_traffic { parts == alone }

    givers = places.filter(at => parts[at] > least)
    highest = givers.max_by(at => (parts[at] - exact[at], at))
      else panic("the least shares add up to over 100%")
    parts[highest] -= one_percent
  }

  parts
}

proof fn sum_is_whole(parts: [Size]) {
  require every part in parts { part % 100 == 0 }
  claim parts.sum() % 100 == 0

  if parts.size > 0 { sum_is_whole(parts[..parts.size - 1]) }
}

// Divides a whole number in proportion to the weights. What one part loses or gains by rounding is
// carried to the next, so nothing is left over.
pub fn apportion(total: Size, weights: [Size]) -> List<Size> {
  require weights.sum() > 0
  claim result.size == weights.size and result.sum() == total

  // Each part is less than 1 away from its exact proportion.
  claim every at, part in result {
    -weights.sum() < part * weights.sum() - total * weights[at] < weights.sum()
  }

  whole = i128(weights.sum())
  var parts = List<Size>(), carry = whole / 2  // Starting at a half rounds to the nearest.
  for at, weight in weights {
    invariant 0 <= carry < whole and parts.size == at
    invariant parts.sum() * whole + carry == total * weights[..at].sum() + whole / 2

    due = i128(total) * weight + carry
    parts.push(Int(due / whole))
    carry = due % whole
  }

  parts
}
