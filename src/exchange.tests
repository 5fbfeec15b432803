import /test/designs { Setting }
import /test/plain
import /test/plain_selection
import /test/samples
import ./shortlist { Verdict }

// Every combination of some on-or-off choices, with a first column for the baseline.
fn on_or_off(choices: Int) -> List<List<Bool>> {
  List.filled_by(1 << choices, number => {
    List.filled_by(choices + 1, column => column == 0 or ((number >> (column - 1)) & 1) == 1)
  })
}

// Returns none if the rows don't separate all their columns.
fn search_rows(rows: [List<Bool>], search: Search) -> List<Size>? {
  (span, basis) = plain_selection.survey(rows)
  if not span.is_full() { return none }
  best_design(:listed(Candidates.new(rows.size, rows[0].size, at => rows[at])), basis, search)
}

fn volume_of(rows: [List<Bool>], design: [Size]) -> F64 { plain.volume(design.map(at => rows[at])) }

// Hadamard's bound, which only an orthogonal design reaches.
fn greatest_volume(size: Int, choices: Int) -> F64 { F64(size) * (F64(size) / 4.0).powi(choices) }

test "the search finds orthogonal designs, such as Plackett and Burman's for eleven choices" {
  set_time_limit(120s)
  (choices, size) = each((3, 4), (7, 8), (5, 16), (11, 12))
  rows = on_or_off(choices)

  // As few as 3 starts in 100 reach one of these, so it takes the program's own number of starts.
  starts = default_starts(rows.size, choices + 1, size)
  design = search_rows(rows, Search { size, starts, seed: 1 }) else panic("no design")
  expect (volume_of(rows, design) / greatest_volume(size, choices)).is_near(1.0, 1e-9)
}

type Width = Int where 1 <= it <= 6
type Spare = Int where 0 <= it <= 5
type Others = Int where 0 <= it <= 20

test "no single swap improves a finished design" (
  seed: Int,
  width: Width,
  spare: Spare,
  others: Others,
) {
  size = width + spare
  var rows = plain.random_rows(seed, size + others, width, 0.5)
  for edit row in rows { row[0] = true }
  found = search_rows(rows, Search { size, starts: 1, seed })
  expect (found is none) == (plain.rank(rows) < width)

  design = found else return
  expect design[0] == 0 and Set.of(design).size == size and design.size == size
  reached = volume_of(rows, design)
  expect reached > 0.5
  for slot in 1..size {
    for candidate in 0..rows.size {
      if design.has(candidate) { continue }

      var swapped = copy design
      swapped[slot] = candidate
      expect volume_of(rows, swapped) <= reached * 1.0001
    }
  }
}

test "an effect that only one candidate has is still covered" {
  var rows = on_or_off(8).map(row => row + [false])
  rows.push(List.filled_by(10, column => column == 0 or column == 9))
  design =
    search_rows(rows, Search { size: 10, starts: 1, seed: each(0..5) }) else panic("no design")
  expect design.has(256)
}

type Extra = Int where 0 <= it <= 30

test "a search on any grid ends where one on the list does" (seed: Int, extra: Extra) {
  set_time_limit(120s)
  check_grid_search(samples.random_sample(seed, most_choices: 7).source(), extra, seed)
}

test "grid and list searches end alike with many options, forbid lines and variants" (
  seed: Int,
  extra: Extra,
) {
  set_time_limit(120s)
  check_grid_search(samples.wide_sample(seed).source(), extra, seed)
}

fn check_grid_search(text: Str, extra: Size, seed: Int) {
  setting = designs.random_setting(text, extra, seed)
  (study, effects, pool) = (setting.study, setting.effects, setting.pool)
  basis = pool.survey(study, effects).basis
  search = Search { size: setting.design.size, starts: 2, seed }
  expect best_design(
    :on_grid(GridSpace { study, effects, pool, grid: setting.grid }),
    basis,
    search,
  ) == best_design(SearchSpace.new(study, effects, pool, none), basis, search)
}

// Searches on from this design in both ways. Returns the verdict on its first swap.
fn check_fragile(setting: Setting) -> Verdict {
  (study, effects, pool, grid) = (setting.study, setting.effects, setting.pool, setting.grid)
  first = setting.information() else panic("singular")
  tracker = setting.tracker()
  expect not tracker.can_update()

  var on_grid = Design { members: setting.design, rows: setting.chosen() }, listed = copy on_grid
  last =
    on_grid.improve_on_grid(GridSpace { study, effects, pool, grid }, first) else panic("singular")
  expected = listed.improve(Candidates.new(pool.count, effects.size, at => setting.rows[at]), first)
  expect on_grid.members == listed.members and on_grid.rows == listed.rows
  expect last.log_determinant == expected.log_determinant

  var judge = Judge.new(grid, tracker)
  judge.verdict(grid, pool, tracker, setting.design, least_gain)
}

test "a design whose inverse is too large to update is improved as on the list" {
  set_time_limit(120s)
  least_trace = each(1e4, 1e5)
  verdicts = List.filled_by(4, seed => check_fragile(designs.fragile_setting(least_trace, seed)))

  // A clear swap and a close call take different paths from there.
  expect verdicts.any(verdict => verdict is :clear(_))
    and verdicts.any(verdict => verdict is :close(_))
}
