// Random designs on a grid, for tests of the code that scores their swaps.
import math
import random
import /src/effects { Effect, requested, row }
import /src/grid { Grid }
import /src/information { Information }
import ./plain_selection
import /src/pool { Pool }
import /src/grouping { Grouper }
import /src/study { Study }
import /src/study_file
import /src/tracker { Tracker }

pub data Setting {
  study: Study,
  effects: List<Effect>,
  pool: Pool,
  grid: Grid,
  rows: List<List<Bool>>,  // For each variant in the pool.
  design: List<Size>,
}

// Any grouping has to work, so this takes a random one. The design has `spare` more variants than
// effects, if the pool has that many.
pub fn random_setting(text: Str, spare: Size, seed: Int) -> Setting {
  study = study_file.parse(text)
  pool = Pool.of(study)
  all_effects = requested(study)
  survey = pool.survey(study, all_effects)
  effects = survey.span.pivots().map(column => all_effects[column])

  var rng = random.new(seed), design = copy survey.basis
  while design.size < min(effects.size + spare, pool.count) {
    design.push_unique(rng.below(pool.count))
  }

  grouping = Grouper.new(study, effects, pool.excluded, design.size).random_grouping(edit rng)
  rows = List.filled_by(pool.count, rank => row(study, effects, pool.variant_at(rank)))
  Setting { grid: Grid.new(study, effects, pool, grouping), study, effects, pool, rows, design }
}

pub fn Setting.chosen(self) -> List<List<Bool>> { @design.map(rank => @rows[rank]) }

pub fn Setting.information(self) -> Information? {
  Information.of(@chosen(), List.filled(@design.size, 1.0))
}

pub fn Setting.tracker(self) -> Tracker {
  Tracker.new(@grid, @chosen(), @information() else panic("singular"))
}

fn Setting.trace(self) -> F64? {
  information = try @information()
  math.sum(List.filled_by(information.width, column => information.variance(column)))
}

const twenty_five_effects = """
  choice a: 0, 1, 2, 3
  choice b: 0, 1, 2, 3
  choice c: 0, 1, 2, 3, 4
  choice d: 0, 1, 2, 3
  choice e: 0, 1, 2
  forbid a = 1, c = 2
  forbid b = 3, d = 1, e = 2
  interact a, b
  """

// A design that barely separates its effects, so that its inverse's diagonal adds up to more than
// `least_trace`. Large designs start out like that by chance, and this one is made so by swaps.
pub fn fragile_setting(least_trace: F64, seed: Int) -> Setting {
  var setting = random_setting(twenty_five_effects, 0, seed), rng = random.new(seed)
  var reached = 0.0
  while reached <= least_trace {
    (slot, rank) = (rng.between(1, setting.design.size - 1), rng.below(setting.pool.count))
    if setting.design.has(rank) { continue }

    left = replace(edit setting.design[slot], rank)
    if setting.trace() is some(trace) and trace >= reached * 0.9 {
      reached = trace
    } else {
      setting.design[slot] = left
    }
  }

  setting
}

// The plain search's score for each variant in the pool, and then for each slot.
pub fn Setting.plain_scores(self) -> List<List<F32>> {
  plain_selection.all_scores(@rows, @design, @information() else panic("singular"))
}
