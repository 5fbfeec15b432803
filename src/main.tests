// Helpers for the tests in end_to_end/, which has a file for each subject. Those run the real main
// on a simulated machine, and look only at what it prints.
import server/scenarios { CommandResult, run_command, write_file }
import /test/plain
import /test/printed { rough_line }
import /test/samples { Sample }

pub fn with_tool(scene: fn()) { scenarios.run(main, autostart: false, scene) }

pub fn results_of(study: Str, filled: Str, flags: Str = "") -> CommandResult {
  write_file("results.csv", filled)
  run_command("- --results results.csv {flags}", input: study)
}

pub fn refusal(exit_code: u8, message: Str) -> CommandResult {
  CommandResult { exit_code, stderr: "checkouts: {message}\n" }
}

pub fn too_few_visitors(needed: Int) -> CommandResult {
  refusal(
    1,
    "there are too few visitors: it takes at least {needed}, which is two for each variant",
  )
}

// The words of each line of a table, from below its heading to its last row.
pub fn table_below(output: Str, heading: Str) -> List<List<Text>> {
  lines = output.replace(" (current)", "").replace(" x ", "*").lines().map(line => "{line}")
  start = lines.find_where(line => line.starts_with(heading)) else panic("no such table")
  rest = lines[start + 1..]
  end = rest.find_where(line => line.is_empty() or line.starts_with("With so few")) else rest.size
  rest[..end].map(line => line.words().map(word => "{word}"))
}

pub fn digits_in(cell: Str) -> Int {
  cell.bytes.filter(byte => byte.is_digit()).parse_digits(10) else panic("no number")
}

// Whether a variant has an effect with a name such as c0=o1*c2=o1.
pub fn has_effect(options: [Int], name: Str) -> Bool {
  name.split('*').all(pick => {
    (choice, option) = pick.cut('=')
    options[digits_in(choice)] == digits_in(option else panic("no option"))
  })
}

// Checks a plan's PRECISION table, and its warnings, against plain algebra on its printed variants.
pub fn check_precision(
  output: Str,
  sample: Sample,
  chosen: [List<Int>],
  visitors: [F64],
  rate: F64,
) {
  lines = table_below(output, "effect ")
  expect lines.size == sample.effect_count()

  rows = chosen.map(options => [true] + lines.map(cells => has_effect(options, cells[0])))
  for at, cells in lines {
    has_note = cells.size > 3
    expect has_note == not plain.is_measurable(rows, at + 1)
  }

  is_tangled = plain.rank(rows) <= lines.size
  expect output.contains("WARNING") == is_tangled
  expect output.contains("WHAT CAN'T BE SEPARATED") == is_tangled

  measured = lines.filter(cells => cells[1] != "-")
  model = chosen.map(options => [true] + measured.map(cells => has_effect(options, cells[0])))
  limit = if rate <= 50.0 { rate / 2.0 } else { 50.0 - rate / 2.0 }
  var is_rough = false
  for at, cells in measured {
    margin = cells[1].trim_prefix("±").to_float() else panic("no margin")
    expected = 1.959964 * (rate * (100.0 - rate) * plain.variance(model, visitors, at + 1)).sqrt()
    expect margin.is_near(expected, 0.00501)

    detects = cells[2].to_float() else panic("no number")
    unrounded = expected * (1.959964 + 0.841621) / 1.959964
    expect detects.is_near(unrounded, 0.00501)
    if unrounded >= limit { is_rough = true }
  }

  expect output.count("rough") == Int(is_rough)
  section = output.split_text("\nWHAT CAN'T BE SEPARATED").first() else panic("no report")
  expect section.ends_with(rough_line(limit.to_fixed(2))) == is_rough
}
