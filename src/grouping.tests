import ./effects { requested }
import ./grid { Grid }
import ./pool { Pool }
import /test/samples
import ./study_file

fn best_for(text: Str, count: Size) -> Grouping? {
  study = study_file.parse(text)
  Grouper.new(study, requested(study), study.forbidden, 30).best(count)
}

test "each choice is in one group, and so is each effect" (seed: Int) {
  study = study_file.parse(samples.random_sample(seed, most_choices: 8).source())
  effects = requested(study)
  grouper = Grouper.new(study, effects, study.forbidden, 30)
  var rng = random.new(seed)
  start = grouper.random_grouping(edit rng)
  for grouping in [start, grouper.descend(start).0] {
    expect grouping.sum(group => Int(group)) == (1 << study.choices.size) - 1
    expect (grouping[0] | grouping[1] | grouping[2]).count_ones() == study.choices.size
    for effect in effects {
      expect grouping.any(group => (choices_of(effect.picks) & ~group) == 0)
    }
  }
}

test "the example's choices are grouped, and a tiny or a tangled study's aren't" {
  expect best_for(samples.example.utf8_lossy(), 4752) is some(grouping) and not grouping.has(0)
  expect best_for("choice a: x, y\nchoice b: x, y", 4) is none

  names = List.filled_by(16, at => "c{at}")
  choices = names.map(name => "choice {name}: x, y\n").join("")
  expect best_for("{choices}interact {names.join(", ")}", 1 << 16) is none
}

test "a repeated forbid line doesn't put most of the choices in one group" {
  choices = List.filled_by(12, at => "choice c{at}: x, y, z\n").join("")
  grouping = best_for(choices + "forbid c0 = y\n".repeat(40), 354_294) else panic("not grouped")
  expect grouping.all(group => group.count_ones() <= 6)
}

// Each line names one of a few options, so the lines rule out many of the same variants.
test "a grouping's tables stay near their limit, however the forbid lines overlap" (seed: Int) {
  set_time_limit(120s)
  var rng = random.new(seed)
  (hubs, spokes, line_count) = (rng.between(1, 3), rng.between(1, 6), rng.below(150))
  sample = samples.Sample {
    option_counts: List.filled_by(12, _ => if rng.chance(0.3) { 2 } else { 3 }),
    forbidden: List.filled_by(line_count, _ => [
      (9 + rng.below(hubs), 1),
      (8 - rng.below(spokes), 1),
    ]),
    interactions: [],
  }

  study = study_file.parse(sample.source())
  (effects, pool) = (requested(study), Pool.of(study))
  grouping = best_for(sample.source(), pool.count) else return
  members = Grid.new(study, effects, pool, grouping).sides.sum(side => side.members.size)
  expect F64(members * (effects.size + 30)) <= 1.5 * most_entries
}
