// The sheet: a plan as CSV, which is filled in with the experiment's results.
part proofs/sheet

import csv
import unicode
import ./limits { max_visitors }
import ./plan { Plan }
import ./refusals { Mistake, Problem, Unusable }
import ./report { share_digits }
import ./results { Ledger, Results, Tally }
import ./study { Study, Variant, different_numbers_differ_in_an_option }

// The choices' columns follow these.
const first_headings: List<Text> = ["variant", "share", "visitors", "orders"]

pub fn write(study: Study, plan: Plan) -> Text {
  var text = ""
  for cells in blank_rows(study, plan) { csv.add_exact_row(edit text, cells, ',', :lf) }
  text
}

fn blank_rows(study: Study, plan: Plan) -> List<List<Text>> {
  claim result.size == 1 + plan.variants.size and is_printed_heading(study, result[0])
  claim every at, variant in plan.variants { is_printed_line(study, result[1 + at], variant) }

  // The report's table has the same shares, each with a % after it.
  claim every at in 0..plan.variants.size {
    result[1 + at][1] == share_digits(plan.shares[at], plan.whole_percents)
  }

  heading = first_headings + study.choices.map(choice => copy choice.name)
  [heading] + List.filled_by(plan.variants.size, at => {
    cells: List<Text> = ["{at + 1}", share_digits(plan.shares[at], plan.whole_percents), "", ""]
    cells + study.choices.map(choice => copy choice.options[choice.option_in(plan.variants[at])])
  })
}

pub fn read(study: Study, bytes: [u8]) -> Results {
  text = bytes.utf8() else {
    lines = bytes.split('\n').list()
    index = lines.find_where(line => line.utf8() is none) else panic("it's UTF-8")
    fail Mistake { place: :sheet_line(index + 1), message: "this isn't UTF-8 text" }
  }

  leniency = csv.Leniency { quotes: :allow_bare, trim_around_quotes: true }
  strict = csv.repair(text.trim_prefix("\u{feff}"), ',', leniency)
  var reader = csv.reader(strict, ','), ledger = Ledger.new()
  {
    heading = next_cells(edit reader)
      else fail Mistake { place: :sheet_line(1), message: "there's no heading" }
    columns = read_heading(study, heading)
    while next_cells(edit reader) is some(cells) { ledger.add(read_line(study, columns, cells)) }
  } catch Problem(problem) {
    fail problem.at(:sheet_line(reader.line))
  }

  ledger.results()
}

// Skips the rows that hold nothing.
fn next_cells(edit reader: csv.Reader) -> List<Text>? {
  while next_row(edit reader) {
    cells: List<Text> = reader.row.map(cell => copy unicode.trim(cell))
    if cells.any(cell => not cell.is_empty()) { return cells }
  }

  none
}

const open_quote = Problem { message: "a quote isn't closed on this line" }

// A CR alone is refused outside quotes, and inside them it could hide a line just as well.
const line_ends = ascii_set("\r\n")

// A row has to be just one line, or a stray quote could take the next line into its cell.
fn next_row(edit reader: csv.Reader) -> Bool {
  has_row = reader.next() catch e {
    // A row only gets past its first line inside quotes.
    if e.line > reader.line or e.kind is :unclosed_quote { fail open_quote }
    fail Problem { message: "{e.kind.message()}" }
  }

  if reader.row.any(cell => cell.find_in(line_ends) is not none) { fail open_quote }
  has_row
}

// Returns the position of each choice's column.
fn read_heading(study: Study, cells: [Text]) -> List<Size> {
  claim if succeeds {
    result.size == study.choices.size
      and every at, choice in study.choices { cells.get(result[at]) == choice.name }
  }

  claim if is_printed_heading(study, cells) {
    succeeds and every at, column in result { column == 4 + at }
  }

  if cells.get(2) != "visitors" or cells.get(3) != "orders" {
    fail Problem { message: "expected the heading {first_headings.join(",")} and then the choices" }
  }

  names = cells[4..]
  for at, name in names {
    if not study.choices.any(choice => choice.name == name) {
      fail Problem { message: "there's no choice \"{name}\"" }
    }

    if names[..at].has(name) { fail Problem { message: "\"{name}\" has two columns" } }
  }

  study.choices.map(choice => {
    4 + (names.find(choice.name) else fail Problem { message: "\"{choice.name}\" has no column" })
  })
}

fn read_line(study: Study, columns: [Size], cells: [Text]) -> Tally {
  if cells.size != 4 + columns.size {
    fail Problem { message: "expected {4 + columns.size} cells, but found {cells.size}" }
  }

  variant = read_variant(study, columns, cells)
  visitors = read_visitors(cells[2])
  Tally { variant, visitors, orders: read_orders(cells[3], visitors) }
}

fn read_variant(study: Study, columns: [Size], cells: [Text]) -> Variant {
  require columns.size == study.choices.size

  // A line is only read as an allowed variant that it names, and such a line is never refused.
  claim if succeeds {
    study.offers(u32(result)) and spells(study, columns, cells, result)
  }

  claim every named: Variant {
    if study.offers(u32(named)) and spells(study, columns, cells, named) {
      succeeds and result == named
    }
  }

  var options = List<Size>()
  for at, choice in study.choices {
    invariant options.size == at and every done, option in options {
      option < study.choices[done].options.size
        and cells.get(columns[done]) == study.choices[done].options[option]
    }

    name = cells[columns[at]]
    option = choice.options.find(name)
      else fail Problem { message: "\"{choice.name}\" has no option \"{name}\"" }
    options.push(option)
  }

  variant = study.variant_with(options)
  prove every named: Variant {
    if study.offers(u32(named)) and spells(study, columns, cells, named) { variant == named }
  } by {
    if study.offers(u32(named)) and variant != named {
      different_numbers_differ_in_an_option(study, variant, named)
    }
  }

  if not study.allows(variant) { fail Problem { message: "the study forbids this variant" } }
  variant
}

// These three are inline, since the calls slowed the reading of a long sheet by 4%.
inline fn read_visitors(cell: Str) -> Size {
  check_digits("visitors", cell)
  if cell.parse_digits(10) is some(visitors) and visitors <= max_visitors { return Size(visitors) }
  fail Unusable.too_many_visitors
}

inline fn read_orders(cell: Str, visitors: Size) -> Size {
  check_digits("orders", cell)
  if cell.parse_digits(10) is some(orders) and orders <= visitors { return Size(orders) }
  fail Problem { message: "there are more orders than visitors" }
}

// After this, a cell only fails to parse if its number is too large.
inline fn check_digits(heading: Str, cell: Str) {
  if cell.is_empty() or not cell.bytes.all(byte => byte.is_digit()) {
    fail Problem { message: "expected plain digits for {heading}, but found \"{cell}\"" }
  }
}
