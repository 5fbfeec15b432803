import /test/designs { Setting }
import /test/samples

// Compares a verdict with the plain search's scores, and so the tolerance with the real rounding.
fn check_verdict(setting: Setting, to_beat: F32) {
  (grid, pool, design) = (setting.grid, setting.pool, setting.design)
  tracker = setting.tracker()
  var judge = Judge.new(grid, tracker)
  verdict = judge.verdict(grid, pool, tracker, design, to_beat)

  scores = setting.plain_scores()
  var winners = List<(Size, Size)>(), highest = to_beat
  for rank, row in scores {
    for slot in 1..design.size {
      if design.has(rank) or row[slot] <= to_beat or row[slot] < highest { continue }
      if row[slot] > highest { winners.clear() }
      winners.push((rank, slot))
      highest = row[slot]
    }
  }

  match verdict {
    :no_gain => expect winners.is_empty()
    :clear(swap) => expect winners == [(swap.candidate, swap.slot)]
    :close(ranks) => {
      expect ranks.is_sorted() and not ranks.any(rank => design.has(rank))
      for (rank, _) in winners { expect ranks.has(rank) }
    }
  }

  if judge.leaders.best is some(best) {
    expect best.score.is_near(scores[best.candidate][best.slot], judge.leaders.tolerance / 4.0)
  }
}

type Spare = Int where 0 <= it <= 40

test "a verdict agrees with the plain search's scores" (seed: Int, spare: Spare, is_high: Bool) {
  text = samples.random_sample(seed, most_choices: 7).source()
  setting = designs.random_setting(text, spare, seed)
  if setting.design.size >= 2 {
    check_verdict(setting, if is_high { 4.0 } else { 1.00001 })
  }
}

type ManySpare = Int where 0 <= it <= 150

test "a verdict agrees with plain scores for many options, forbid lines and variants" (
  seed: Int,
  spare: ManySpare,
) {
  set_time_limit(120s)
  setting = designs.random_setting(samples.wide_sample(seed).source(), spare, seed)
  if setting.design.size >= 2 { check_verdict(setting, 1.00001) }
}

test "a verdict agrees with plain scores for a design that barely separates its effects" {
  set_time_limit(120s)
  check_verdict(designs.fragile_setting(each(1e3, 1e4, 1e5), each(0..4)), 1.00001)
}

test "a verdict agrees with plain scores for the example, with variants to spare and without" {
  set_time_limit(120s)
  check_verdict(designs.random_setting(samples.example.utf8_lossy(), each(0, 9), 2), 1.00001)
}
