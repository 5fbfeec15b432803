// The pool's variants as a grid with three sides, one for each group of choices. layout.stet
// explains the words.
//
// The grid has its own model matrix. Its columns are in order of their groups, and each but the
// baseline has its mean taken off, which keeps products small. Neither changes a swap's score.
import math
import ./effects { Effect }
import ./grouping { Choices, Grouping, choices_of }
import ./layout { Lanes, lanes }
import ./pool { Pool }
import ./study { Pick, Study, Variant }

pub type Quad = [F32; 4]

pub data Side {
  choices: Choices,
  members: List<Variant>,  // Each has today's option for the other sides' choices.
  first_column: Size,
  width: Size,

  // The members' rows, twice. Copies of the last member fill out the last quad and panel.
  quads: List<Quad>,    // For each quad, and then for each column.
  panels: List<Lanes>,  // For each panel, and then for each column.
}

pub fn Side.quad_count(self) -> Size { @members.size.ceil_div(4) }

pub fn Side.padded_count(self) -> Size { 4 * @quad_count() }

pub fn Side.panel_count(self) -> Size { @members.size.ceil_div(lanes) }

pub fn Side.end_column(self) -> Size { @first_column + @width }

// The pairs of a member of the side `across` and one of the side `down`.
pub data Face {
  across: Size,
  down: Size,

  // The pairs that aren't candidates, for each quad of `across`. Each is four times a position in
  // `down`, plus one in the quad. The first face's include the copies that fill out its quads.
  bans: List<List<u32>>,
}

pub data Grid {
  sides: List<Side>,
  faces: List<Face>,
  columns: List<Size>,  // The effect in each of the grid's columns. The baseline stays first.
  means: List<F64>,     // For each of those columns. The baseline's is 0.
}

// Each face's `across` has columns that come before those of its `down`.
const face_sides = [(0, 1), (0, 2), (1, 2)]

// `effects` has to start with the baseline.
pub fn Grid.new(study: Study, effects: [Effect], pool: Pool, grouping: Grouping) -> Grid {
  var sides = List<Side>(), columns = List<Size>(), means = List<F64>()
  for at, choices in grouping {
    members = members_of(study, choices, pool.excluded)
    first_column = columns.size
    var values = List<List<F32>>()
    for column, effect in effects {
      is_baseline = effect.picks.is_empty()
      belongs = if is_baseline { at == 0 } else { is_within(effect.picks, choices) }
      if not belongs { continue }

      ones = members.map(member => F64(Int(study.has_all(member, effect.picks))))
      mean = if is_baseline { 0.0 } else { short_mean(ones) }
      columns.push(column)
      means.push(mean)
      values.push(ones.map(one => F32(one - mean)))
    }

    (quads, panels) = (pack<4>(values, members.size), pack<lanes>(values, members.size))
    sides.push(Side { choices, members, first_column, width: values.size, quads, panels })
  }

  faces = face_sides.map(((across, down)) => {
    var banned = banned_pairs(study, pool.excluded, sides[across], sides[down])
    if down == 1 { ban_filling(sides[across], sides[down], edit banned) }
    Face { across, down, bans: banned.map(pairs => positions_of(pairs)) }
  })

  Grid { sides, faces, columns, means }
}

// Rounds to 12 binary places, so that F32s hold the rows exactly.
fn short_mean(values: [F64]) -> F64 {
  (math.sum(values) / F64(values.size) * 4096.0).round() / 4096.0
}

fn is_within(picks: [Pick], choices: Choices) -> Bool { (choices_of(picks) & ~choices) == 0 }

// Lists the ways to set these choices that aren't excluded whatever the others are.
fn members_of(study: Study, choices: Choices, excluded: [List<Pick>]) -> List<Variant> {
  var members: List<Variant> = [Variant(0)]
  for at, choice in study.choices {
    if ((choices >> at) & 1) == 0 { continue }

    count = members.size
    for option in 1..choice.options.size {
      for earlier in 0..count {
        members.push(Variant(u32(members[earlier]) + u32(option) * choice.place))
      }
    }
  }

  for picks in excluded {
    if is_within(picks, choices) { members.retain(member => not study.has_all(member, picks)) }
  }

  members
}

fn pack<n>(columns: [List<F32>], count: Size) -> List<[F32; n]> {
  var packed = List<[F32; n]>()
  for start in 0..count by n {
    for values in columns {
      var vector = [F32(0); n]
      for lane in 0..n { vector[lane] = values[min(start + lane, count - 1)] }
      packed.push(vector)
    }
  }

  packed
}

fn banned_pairs(
  study: Study,
  excluded: [List<Pick>],
  across: Side,
  down: Side,
) -> List<List<Bool>> {
  var banned = List.filled(across.quad_count(), List.filled(4 * down.padded_count(), false))
  for picks in excluded {
    if not is_within(picks, across.choices | down.choices) { continue }

    rows = down.matching(study, picks)
    for member in across.matching(study, picks) {
      for row in rows { banned[member / 4][4 * row + member % 4] = true }
    }
  }

  banned
}

fn ban_filling(across: Side, down: Side, edit banned: [List<Bool>]) {
  for quad, edit pairs in banned {
    for at, edit is_banned in pairs {
      if 4 * quad + at % 4 >= across.members.size or at / 4 >= down.members.size {
        is_banned = true
      }
    }
  }
}

fn positions_of(flags: [Bool]) -> List<u32> {
  var positions = List<u32>()
  for at, is_set in flags {
    if is_set { positions.push(u32(at)) }
  }

  positions
}

// Lists the positions of the members that have all of the picks that are for this side's choices.
fn Side.matching(self, study: Study, picks: [Pick]) -> List<Size> {
  own = picks.filter(pick => is_within([pick], @choices))
  positions = List<Size>.filled_by(@members.size, at => at)
  positions.filter(at => study.has_all(@members[at], own))
}

// Puts together the members at these positions.
pub fn Grid.variant(self, a: Size, b: Size, c: Size) -> Variant {
  Variant(u32(@sides[0].members[a]) + u32(@sides[1].members[b]) + u32(@sides[2].members[c]))
}

// Turns a row of the model's matrix into the grid's.
pub fn Grid.center(self, row: [Bool], edit centered: [F64]) {
  for at, column in @columns { centered[at] = F64(Int(row[column])) - @means[at] }
}
