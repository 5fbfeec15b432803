// Compares the built program, and so its real vector code, with the plain search. It reads only the
// options in the table of variants, so the rest of the report may be reworded.
import exec
import io
import /src/effects
import /src/pool { Pool }
import /src/grouping { Grouper }
import /src/study_file
import ./plain_selection
import ./samples

const mixed: [u8] = embed "../examples/mixed.txt"

data Case { name: Text, study: Text, wanted: Size, starts: Size = 1, seed: Int = 1 }

fn cases() -> List<Case> {
  var all = List<Case>()
  for wanted in [18, 21, 30, 100] {
    all.push(Case { name: "the example", study: samples.example.utf8_lossy(), wanted, starts: 2 })
  }

  all.push(Case { name: "mixed.txt", study: mixed.utf8_lossy(), wanted: 30 })
  for seed in 0..40 {
    sample = samples.wide_sample(seed, most_combinations: 5000, most_effects: 80)

    // Too few variants, just enough, a few to spare and many.
    needed = sample.effect_count() + 1
    wanted = [needed * 2 / 3 + 1, needed, needed + 9, 2 * needed + 20][seed % 4]
    all.push(Case { name: "wide sample {seed}", study: sample.source(), wanted, seed })
  }

  // Each choice interacts with the next, so these can't be grouped and get the full matrix product.
  for seed in 0..16 {
    var sample = samples.wide_sample(seed, most_combinations: 2000, most_effects: 16)
    sample.interactions = List.filled_by(sample.option_counts.size - 1, at => (at, at + 1))
    wanted = sample.effect_count() + 1 + seed % 4 * 5
    all.push(Case { name: "tangled sample {seed}", study: sample.source(), wanted, seed })
  }

  all
}

// The options of each variant, for a study whose names have no spaces.
fn plain_options(case: Case) -> List<List<Text>> {
  study = study_file.parse(case.study)
  variants =
    plain_selection.select(study, effects.requested(study), case.wanted, case.starts, case.seed)
  variants.map(
    variant => study.choices.map(choice => copy choice.options[choice.option_in(variant)])
  )
}

// Whether the study is large enough, and loose enough, to be scored in bytes.
fn is_swept(case: Case) -> Bool {
  study = study_file.parse(case.study)
  count = Pool.of(study).count
  Grouper.new(study, effects.requested(study), study.forbidden, min(case.wanted, count)).best(count)
    is not none
}

// A variant's line has its number, its share, its visitors and then its options.
fn printed_options(report: Str) -> List<List<Text>> {
  lines = report.replace(" (current)", "").lines().map(line => line.words().map(word => "{word}"))
  rows = lines.filter(
    cells => cells.size > 3 and cells[0].to_int() is not none and cells[1].ends_with("%")
  )
  rows.map(cells => copy cells[3..])
}

fn main() -> u8 {
  program = Env.get("PROGRAM") else return io.report(2, "PROGRAM isn't set")
  swept = cases().count(case => is_swept(case))
  if swept < 15 or cases().size - swept < 15 {
    return io.report(1, "too few cases use one of the two scorers")
  }

  var exit_code: u8 = 0
  for case in cases() {
    io.save("study.txt", case.study)
    options: List<Text> = [
      "study.txt",
      "--variants={case.wanted}",
      "--starts={case.starts}",
      "--seed={case.seed}",
    ]
    report = exec.output(exec.any_program(program, options), timeout: 5m)
    if printed_options(report) != plain_options(case) {
      exit_code =
        io.report(1, "{case.name}, with {case.wanted} variants, differs from the plain search")
    }
  }

  exit_code
}
