// The candidates that a search chooses among, in one of the two forms that their swaps are scored
// in.
import ./candidates { Candidates }
import ./effects { Effect, row }
import ./grid { Grid }
import ./pool { Pool }
import ./grouping { Grouping }
import ./study { Study }

// A candidate is a variant's rank in the pool.
pub data GridSpace { study: read Study, effects: [Effect], pool: read Pool, grid: Grid }

pub type SearchSpace = listed(Candidates) | on_grid(GridSpace)

// `effects` has to start with the baseline.
pub fn SearchSpace.new(
  study: Study,
  effects: [Effect],
  pool: Pool,
  grouping: Grouping?,
) -> SearchSpace {
  if grouping is some(groups) {
    return :on_grid(GridSpace {
      study,
      effects,
      pool,
      grid: Grid.new(study, effects, pool, groups),
    })
  }

  :listed(Candidates.new(pool.count, effects.size, at => row(study, effects, pool.variant_at(at))))
}

pub fn SearchSpace.count(self) -> Size {
  match self {
    :listed(candidates) => candidates.count
    :on_grid(space) => space.pool.count
  }
}

pub fn SearchSpace.width(self) -> Size {
  match self {
    :listed(candidates) => candidates.width
    :on_grid(space) => space.effects.size
  }
}

pub fn SearchSpace.row(self, candidate: Size) -> List<Bool> {
  match self {
    :listed(candidates) => candidates.row(candidate)
    :on_grid(space) => space.row(candidate)
  }
}

pub fn GridSpace.row(self, candidate: Size) -> List<Bool> {
  row(@study, @effects, @pool.variant_at(candidate))
}
