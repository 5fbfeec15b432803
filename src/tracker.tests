import math
import random
import ./candidates { Candidates }
import /test/designs
import /test/samples
import ./scores

fn check_near(found: [WideLanes], expected: [WideLanes]) {
  for at, values in expected {
    for k in 0..lanes { expect found[at][k].is_near(values[k], 1e-8) }
  }
}

type Spare = Int where 0 <= it <= 24

test "after any swaps, a tracker has what a new one would" (seed: Int, spare: Spare) {
  text = samples.random_sample(seed, most_choices: 6).source()
  var setting = designs.random_setting(text, spare, seed), rng = random.new(seed)
  if setting.design.size < 2 { return }

  var information = setting.information() else panic("singular")
  var tracker = setting.tracker()
  for _ in 0..8 {
    (slot, rank) = (rng.between(1, setting.design.size - 1), rng.below(setting.pool.count))
    left = replace(edit setting.design[slot], rank)
    next = setting.information() else {
      setting.design[slot] = left
      continue
    }

    gain = tracker.swap(setting.grid, slot, setting.rows[rank])
    expect gain.ln().is_near(next.log_determinant - information.log_determinant, 1e-8)

    fresh = setting.tracker()
    check_near(tracker.products, fresh.products)
    check_near(tracker.leverages, fresh.leverages)
    expect tracker.rows == fresh.rows
    information = next
  }
}

// The best swap shrinks a large inverse, but not the errors that were in it.
test "an inverse that's nearly too large to update is still updated accurately" {
  set_time_limit(120s)
  var setting = designs.fragile_setting(largest_to_update / 4.0, each(0..3))
  information = setting.information() else panic("singular")
  var tracker = setting.tracker()
  variances = List.filled_by(tracker.width - 1, column => information.variance(column + 1))
  expect tracker.trace() >= math.sum(variances) * 0.999
  expect tracker.can_update()

  candidates = Candidates.new(setting.pool.count, tracker.width, at => setting.rows[at])
  best = scores.best_swap(candidates, setting.design, setting.chosen(), information, 1.0)
    else panic("no gain")
  setting.design[best.slot] = best.candidate
  _ = tracker.swap(setting.grid, best.slot, setting.rows[best.candidate])

  fresh = setting.tracker()
  check_near(tracker.products, fresh.products)
  check_near(tracker.leverages, fresh.leverages)
}
