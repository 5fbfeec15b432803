import /test/designs { Setting }
import /test/samples

// Checks that no rough score is too low, and returns by how many units the worst is too high,
// leaving out the lines of candidates that have a forbidden one among them.
fn check_sweep(setting: Setting) -> Int {
  grid = setting.grid
  tracker = setting.tracker()
  var terms = Terms.new(grid, tracker.leverages.size)
  terms.update(grid, tracker)
  var sweep = Sweep.new(grid, terms)
  sweep.run(grid, terms)

  var worst = 0
  for chunk in 0..terms.slacks.size {
    for a in 0..grid.sides[0].members.size {
      strip = chunk * grid.sides[0].quad_count() + a / 4
      for b in 0..grid.sides[1].members.size {
        var highest = [F32.min_value(); lanes], is_whole = true
        terms.score_line(grid, chunk, a, b, (c, scores) => {
          is_allowed = setting.pool.has(grid.variant(a, b, c))
          if is_allowed { highest = larger(highest, scores) } else { is_whole = false }
        })

        totals = sweep.totals[strip * grid.sides[1].padded_count() + b]
        for lane, score in highest {
          total = totals[lanes * (a % 4) + 2 * (lane % half_lanes) + lane / half_lanes]
          expect sweep.lowest[strip] <= total <= sweep.deficit_for(score)
          if is_whole { worst = max(worst, sweep.deficit_for(score) - total) }
        }
      }
    }
  }

  worst
}

type Spare = Int where 0 <= it <= 40

test "a rough score is never too low, nor over three units too high" (seed: Int, spare: Spare) {
  text = samples.random_sample(seed, most_choices: 7).source()
  setting = designs.random_setting(text, spare, seed)
  if setting.design.size >= 2 { expect check_sweep(setting) <= 3 }
}

type ManySpare = Int where 0 <= it <= 150

test "rough scores stay in bounds with many options, forbid lines and variants" (
  seed: Int,
  spare: ManySpare,
) {
  set_time_limit(120s)
  setting = designs.random_setting(samples.wide_sample(seed).source(), spare, seed)
  if setting.design.size >= 2 { expect check_sweep(setting) <= 3 }
}

test "rough scores stay in bounds for a design that barely separates its effects" {
  set_time_limit(120s)
  expect check_sweep(designs.fragile_setting(each(1e3, 1e4, 1e5), each(0..4))) <= 3
}

test "rough scores stay in bounds for the example, with variants to spare and without" {
  set_time_limit(120s)
  expect check_sweep(designs.random_setting(samples.example.utf8_lossy(), each(0, 9), 1)) <= 3
}
