// What reports say, for tests to look for, and how to read their tables back. The lines are typed
// out here, and not taken from the program, so that a change to its wording fails a test.

pub const poor_fit_line =
  "WARNING: The tested rates don't fit. Check the counts, and look for an unlisted interaction.\n"

pub const few_visitors_line = "WARNING: The gain rests on too few visitors.\n"

pub fn rough_line(limit: Str) -> Text {
  "With so few visitors, the figures are only rough where \"detects\" is {limit} or more.\n"
}

pub fn added_up_line(count: Str) -> Text {
  "Lines were added up for {count} of the variants. Check that none is a repeat, and that the split never changed.\n"
}

// The words of each line of a table, from below its heading to its last row.
pub fn table_below(output: Str, heading: Str) -> List<List<Text>> {
  lines = output.replace(" (current)", "").replace(" x ", "*").lines().map(line => "{line}")
  start = lines.find_where(line => line.starts_with(heading)) else panic("no such table")
  rest = lines[start + 1..]
  end = rest.find_where(line => line.is_empty() or line.starts_with("With so few")) else rest.size
  rest[..end].map(line => line.words().map(word => "{word}"))
}

pub fn digits_in(cell: Str) -> Int {
  cell.bytes.filter(byte => byte.is_digit()).parse_digits(10) else panic("no number")
}

// Whether a variant has an effect with a name such as c0=o1*c2=o1.
pub fn has_effect(options: [Int], name: Str) -> Bool {
  name.split('*').all(pick => {
    (choice, option) = pick.cut('=')
    options[digits_in(choice)] == digits_in(option else panic("no option"))
  })
}
