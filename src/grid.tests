import random
import ./effects { requested, row }
import /test/samples
import ./grouping { Grouper }
import ./study_file

fn Side.row(self, member: Size) -> List<F64> {
  List.filled_by(@width, column => {
    value = @quads[member / 4 * @width + column][member % 4]
    expect value == @panels[member / lanes * @width + column][member % lanes]
    F64(value)
  })
}

fn Grid.is_banned(self, members: [Int]) -> Bool {
  @faces.any(face => {
    (across, down) = (members[face.across], members[face.down])
    face.bans[across / 4].has(u32(4 * down + across % 4))
  })
}

test "each variant of the pool is one unbanned point, whose row is its members'" (seed: Int) {
  study = study_file.parse(samples.random_sample(seed, most_choices: 6).source())
  effects = requested(study)
  pool = Pool.of(study)
  var rng = random.new(seed)
  grouping = Grouper.new(study, effects, pool.excluded, 30).random_grouping(edit rng)
  grid = Grid.new(study, effects, pool, grouping)
  spanning =
    study.forbidden.filter(picks => grouping.all(group => (group & choices_of(picks)) != 0))

  var found = List<Int>(), centered = List.filled(effects.size, 0.0)
  for a in 0..grid.sides[0].members.size {
    for b in 0..grid.sides[1].members.size {
      for c in 0..grid.sides[2].members.size {
        variant = grid.variant(a, b, c)
        if grid.is_banned([a, b, c]) or spanning.any(picks => study.has_all(variant, picks)) {
          continue
        }

        expect pool.has(variant)
        found.push(pool.rank_of(variant))
        grid.center(row(study, effects, variant), edit centered)
        expect centered == grid.sides[0].row(a) + grid.sides[1].row(b) + grid.sides[2].row(c)
      }
    }
  }

  expect found.sorted() == List.filled_by(pool.count, rank => rank)
}
