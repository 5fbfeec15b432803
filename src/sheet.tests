import random
import ./effects { requested }
import ./plan { Request }
import ./selection { Effort }
import ./study_file

const shop = """
  choice login: required, guest
  choice label: Pay, Say "Buy now"
  forbid login = guest, label = Pay
  """

const heading = "variant,share,visitors,orders,login,label\n"
const today = "1,,100,3,required,Pay\n"

// Each tested variant's number, visitors and orders.
fn tallies(text: Str, study: Str = shop) -> List<(Int, Int, Int)> {
  read(study_file.parse(study), text).tested
    .map(tally => (Int(u32(tally.variant)), Int(tally.visitors), Int(tally.orders)))
}

fn complaint(text: Str) -> Text {
  _ = read(study_file.parse(shop), text) catch Mistake(mistake) { return mistake.describe() }
  "accepted"
}

test "a sheet is read as spreadsheets and people write it, and a variant's lines add up" {
  lines = [
    "\u{feff}" + `"id", notes , visitors,"orders",label ,` + "\tlogin",
    "",
    `2,"late, and" , 007 , "1" , "Say ""Buy now""" ,guest`,
    `,,,,,`,
    ` , ,`,
    `5" phones,"one line",60,2," Pay ",required` + "\u{a0}",
    `,,40,40,Pay,required`,
    `,,0,0,Say "Buy now",required`,
    `  `,
  ]

  expect tallies(lines.join(each("\n", "\r\n"))) == [(0, 100, 42), (3, 7, 1)]
}

test "a wrong heading is refused" {
  wrong = "expected the heading variant,share,visitors,orders and then the choices"
  (line, message) = each(
    ("variant,share,orders,visitors,login,label", wrong),
    ("variant;share;visitors;orders;login;label", wrong),
    ("1,,100,3,required,Pay", wrong),
    ("variant,share,visitors,orders,login", `"label" has no column`),
    ("variant,share,visitors,orders,login,login", `"login" has two columns`),
    ("variant,share,visitors,orders,login,label,notes", `there's no choice "notes"`),
  )

  expect complaint(",,\n{line}\n{today}") == "sheet line 2: {message}"
}

expect complaint(each("", "\n,,,\n")) == "sheet line 1: there's no heading"

test "a wrong line is refused by its number, which counts every line before it" {
  (line, message) = each(
    (",,5,1,required", "expected 6 cells, but found 5"),
    (",,1,000,1,required,Pay", "expected 6 cells, but found 7"),
    (",,5,1,required,pay", `"label" has no option "pay"`),
    (",,5,1,guest,Pay", "the study forbids this variant"),
    (",,0,0,guest,Pay", "the study forbids this variant"),
    (",,5,6,required,Pay", "there are more orders than visitors"),
    (",,0,1,required,Pay", "there are more orders than visitors"),
    (",,5,99999999999999999999,required,Pay", "there are more orders than visitors"),
  )

  expect complaint("{heading}\n\"a b\",,9,1,required,Pay\n,,\n{line}\n")
    == "sheet line 5: {message}"
}

test "a count has to be plain digits" {
  count = each("", "+5", "-0", "5.0", "1e3", "1,000", "1 000", "1_000", "0x10", "٥")
  expect complaint("{heading},,\"{count}\",0,required,Pay")
    == "sheet line 2: expected plain digits for visitors, but found \"{count}\""
  expect complaint("{heading},,5000,\"{count}\",required,Pay")
    == "sheet line 2: expected plain digits for orders, but found \"{count}\""
}

test "a broken quote is refused at its line" {
  line = each(`"1,,5,1,required,Pay`, `,,5,1,required,"Pay"s`)
  expect complaint("{heading}{today}{line}\n{today}").starts_with("sheet line 3: ")
}

test "a quoted cell that runs past its line is refused there, even if the rest is only padding" {
  (before, after) = each(
    (`5" phones,"two`, `lines",60,2,Pay,required`),
    (`,,5,1,required,"Pay`, `"`),
    (`"`, `"`),
    (`,",5,1,required,Pay`, `,"a",5,1,required,Pay`),
  )

  ending = each("\n", "\r\n")
  message = "a quote isn't closed on this line"
  expect complaint("{heading}{today}\n{before}{ending}{after}\n") == "sheet line 4: {message}"
  expect complaint("\"variant{ending}number\",{heading.trim_prefix("variant,")}{today}")
    == "sheet line 1: {message}"
}

test "a CR alone can't hide a line inside quotes" {
  expect complaint("{heading}{today},\",5,1,required,Pay\r,\",5,1,required,Pay\n")
    == "sheet line 3: a quote isn't closed on this line"
}

fn two_variants(first: Str, second: Str) -> List<(Int, Int, Int)> {
  tallies("a,b,visitors,orders,c\n,,{first},x\n,,{second},y", "choice c: x, y")
}

test "results that can't be fitted are refused" {
  expect tallies(heading) fails Unusable.no_current
  expect two_variants("0,0", "5,1") fails Unusable.no_current
  expect two_variants("5,1", "0,0") fails Unusable.too_few_variants
  expect two_variants("5,0", "5,0") fails Unusable.no_orders
  expect two_variants("5,5", "1,1") fails Unusable.only_orders
  expect two_variants("5,5", "1,0") == [(0, 5, 5), (1, 1, 0)]
}

test "results may have as many visitors as a plan, and no more" {
  most = 1 << 56
  expect two_variants("{most - 1},1", "1,0") == [(0, most - 1, 1), (1, 1, 0)]
  expect two_variants(
    each("{most}", "{most + 1}", "9".repeat(30)) + ",1",
    "1,0",
  ) fails Unusable.too_many_visitors
}

test "a thousand variants may be tested, and those without visitors don't count" {
  options = List.filled_by(40, at => "o{at}").join(", ")
  study = "choice a: {options}\nchoice b: {options}"
  lines = List.filled_by(1000, at => ",,2,1,o{at / 40},o{at % 40}\n").join("")
  expect tallies(",,visitors,orders,a,b\n{lines},,0,0,o39,o39", study).size == 1000
  expect tallies(
    ",,visitors,orders,a,b\n{lines},,1,0,o39,o39",
    study,
  ) fails Unusable.too_many_variants
}

const awkward: List<Text> = [
  `"`,
  `""`,
  "'",
  " ",
  "\u{a0}",
  "\u{feff}",
  ";",
  "\\",
  "é",
  "0",
  "-",
  "visitors",
  "orders",
]

fn awkward_names(edit rng: random.Rng, count: Size) -> List<Text> {
  var names = List<Text>()
  while names.size < count {
    name = List.filled_by(rng.between(1, 4), _ => awkward[rng.below(awkward.size)]).join("")
    if not unicode.trim(name).is_empty() { names.push_unique(unicode.trim(name)) }
  }

  names
}

type Wanted = Int where 2 <= it <= 20

test "a sheet that's printed and filled in reads back as the planned variants" (
  seed: Int,
  wanted: Wanted,
) {
  var rng = random.new(seed)
  lines = awkward_names(edit rng, rng.between(1, 4)).map(name => {
    "choice {name}: {awkward_names(edit rng, rng.between(2, 3)).join(", ")}"
  })

  study = study_file.parse(lines.join("\n"))
  request = Request { variants: wanted, visitors: 1000, effort: Effort { starts: 1 } }
  planned = plan.make(study, requested(study), request)

  var filled = write(study, planned)
  for at in 0..planned.variants.size { filled = filled.replace_first(",,,", ",{100 + at},{at},") }
  expected = List.filled_by(planned.variants.size, at => {
    Tally { variant: planned.variants[at], visitors: 100 + at, orders: at }
  })

  expect read(study, filled).tested == expected.sorted_by(tally => u32(tally.variant))
}

test "no text makes the sheet's reader panic" (pieces: List<u8>) {
  parts: List<Text> = [",", "\"", "\n", "\r", " ", "1", "0", "required", "Pay", today, heading]
  text = heading + pieces.map(at => parts[Int(at) % parts.size]).join("")
  _ = tallies(text) catch _ { return }
}

const closed_cells: List<Text> = ["", "week 1", `5" phones`, `""`, ` "late, and" `, `"a ""b"""`]
const open_cells: List<Text> = [`"`, ` "`, `"late`, `"""`, `"a""`]

test "every line is counted once, or the sheet is refused where the first quote is left open" (
  seed: Int,
) {
  var rng = random.new(seed)
  for _ in 0..20 {
    var rows: List<List<Text>> = [["", "", "visitors", "orders", "c"]]
    var totals = [(0, 0, 0), (1, 0, 0), (2, 0, 0)]
    for at in 0..rng.between(3, 8) {
      (visitors, orders) = (rng.between(50, 99), rng.between(1, 49))
      rows.push(["", "", "{visitors}", "{orders}", "o{at % 3}"])
      totals[at % 3].1 += visitors
      totals[at % 3].2 += orders
    }

    // Ditto marks come one below another, so the open quotes share a column.
    var lines = List<Text>(), first_open: Int? = none
    (column, chance) = (rng.below(5), [0.0, 0.2, 0.6][rng.below(3)])
    for edit cells in rows {
      if rng.chance(0.2) { lines.push("") }
      for ignored in 0..2 { cells[ignored] = closed_cells[rng.below(closed_cells.size)] }
      if rng.chance(chance) {
        cells[column] = open_cells[rng.below(open_cells.size)]
        first_open = first_open else lines.size + 1
      }

      lines.push(cells.join(","))
    }

    text = lines.join(if rng.chance(0.5) { "\n" } else { "\r\n" })
    found = tallies(text, "choice c: o0, o1, o2") catch Mistake(mistake) {
      expect first_open is some(line) and mistake.place == :sheet_line(line)
      continue
    }

    expect first_open is none and found == totals
  }
}
