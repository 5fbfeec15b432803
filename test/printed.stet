// Lines that tests look for in reports. They're typed out here, and not taken from the program, so
// that a change to its wording fails a test.

pub const poor_fit_line =
  "WARNING: The tested rates don't fit. Check the counts, and look for an unlisted interaction.\n"

pub const few_visitors_line = "WARNING: The gain rests on too few visitors.\n"

pub fn rough_line(limit: Str) -> Text {
  "With so few visitors, the figures are only rough where \"detects\" is {limit} or more.\n"
}

pub fn added_up_line(count: Str) -> Text {
  "Lines were added up for {count} of the variants. Check that none is a repeat, and that the split never changed.\n"
}
