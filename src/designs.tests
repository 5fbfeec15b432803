// Random designs on a grid, for tests of the code that scores their swaps.
import random
import ./effects { Effect, requested, row }
import ./grid { Grid }
import ./information { Information }
import ./plain_selection
import ./pool { Pool }
import ./split { Splitter }
import ./study { Study }
import ./study_file

pub data Setting {
  study: Study,
  effects: List<Effect>,
  pool: Pool,
  grid: Grid,
  rows: List<List<Bool>>,  // For each variant in the pool.
  design: List<Size>,
}

// Any split has to work, so this takes a random one. The design has `spare` more variants than
// effects, if the pool has that many.
pub fn random_setting(text: Str, spare: Size, seed: Int) -> Setting {
  study = study_file.parse(text)
  pool = Pool.of(study)
  all_effects = requested(study)
  survey = pool.survey(study, all_effects)
  effects = survey.span.pivots().map(column => all_effects[column])

  var rng = random.new(seed), design = copy survey.basis
  while design.size < min(effects.size + spare, pool.count) {
    design.push_unique(rng.below(pool.count))
  }

  split = Splitter.new(study, effects, pool.excluded, design.size).random_split(edit rng)
  rows = List.filled_by(pool.count, rank => row(study, effects, pool.variant_at(rank)))
  Setting { grid: Grid.new(study, effects, pool, split), study, effects, pool, rows, design }
}

pub fn Setting.chosen(self) -> List<List<Bool>> { @design.map(rank => @rows[rank]) }

pub fn Setting.information(self) -> Information? {
  Information.of(@chosen(), List.filled(@design.size, 1.0))
}

// The plain search's score for each variant in the pool, and then for each slot.
pub fn Setting.plain_scores(self) -> List<List<F32>> {
  plain_selection.all_scores(@rows, @design, @information() else panic("singular"))
}
