import ./effects { requested }
import /test/samples
import ./study_file

fn best_for(text: Str, count: Size) -> Split? {
  study = study_file.parse(text)
  Splitter.new(study, requested(study), study.forbidden, 30).best(count)
}

test "each choice is in one group, and so is each effect" (seed: Int) {
  study = study_file.parse(samples.random_sample(seed, most_choices: 8).source())
  effects = requested(study)
  splitter = Splitter.new(study, effects, study.forbidden, 30)
  var rng = random.new(seed)
  start = splitter.random_split(edit rng)
  for split in [start, splitter.descend(start).0] {
    expect split.sum(group => Int(group)) == (1 << study.choices.size) - 1
    expect (split[0] | split[1] | split[2]).count_ones() == study.choices.size
    for effect in effects {
      expect split.any(group => (choices_of(effect.picks) & ~group) == 0)
    }
  }
}

test "the example is split, and a tiny or a tangled study isn't" {
  expect best_for(samples.example.utf8_lossy(), 4752) is some(split) and not split.has(0)
  expect best_for("choice a: x, y\nchoice b: x, y", 4) is none

  names = List.filled_by(16, at => "c{at}")
  choices = names.map(name => "choice {name}: x, y\n").join("")
  expect best_for("{choices}interact {names.join(", ")}", 1 << 16) is none
}

test "a repeated forbid line doesn't put most of the choices in one group" {
  choices = List.filled_by(12, at => "choice c{at}: x, y, z\n").join("")
  split = best_for(choices + "forbid c0 = y\n".repeat(40), 354_294) else panic("not split")
  expect split.all(group => group.count_ones() <= 6)
}
