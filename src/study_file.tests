import random
import /test/plain_selection
import /test/samples { example }

const two_choices = "choice login: required, guest\nchoice button: bottom, top, sticky\n"

fn mistake_in(text: Str) -> Text {
  _ = parse(text) catch e { return e.describe() }
  "no mistake"
}

fn allowed_names(study: Study) -> List<Text> {
  plain_selection.allowed_variants(study).map(variant => {
    study.choices.map(choice => choice.options[choice.option_in(variant)]).join(" ")
  })
}

test "every combination is allowed but the forbidden ones" {
  study = parse(two_choices + "forbid login = guest, button = top\nforbid button=sticky")
  expect allowed_names(study) == ["required bottom", "guest bottom", "required top"]
}

test "the example's rules leave 4,752 of its 9,216 combinations" {
  study = parse(example.utf8_lossy())
  expect study.combination_count() == 9216
  expect plain_selection.allowed_variants(study).size == 9216 * 3 / 4 * 3 / 4 * 11 / 12
}

test "lines come in any order, with comments, spaces in names and Windows line ends" {
  study = parse(
    "\u{feff}forbid\tbutton color = #f00\r\n\r\n  # note\r\nchoice button color : dark blue,#f00, a=b\r\n"
  )
  expect allowed_names(study) == ["dark blue", "a=b"]
}

test "a group interacts in pairs, and a repeated pair counts once" {
  study = parse(two_choices + "choice c: x, y\ninteract c, login, button\ninteract login, c")
  expect study.interactions == [(0, 2), (1, 2), (0, 1)]
}

// The claims would hold of a reader that refused everything, and don't say what order things are
// in.
test "a drawn study is accepted and read back in order, however it's laid out" (seed: Int) {
  sample = samples.wide_sample(seed, max_combinations, 999)
  var rng = random.new(seed), text = ""

  // Lines of one kind keep their order, and the kinds are mixed.
  var kinds = Keyword.all.map(keyword => {
    sample.source().lines().filter(line => line.starts_with(keyword.name)).map(line => "{line}")
  })

  while kinds.any(lines => not lines.is_empty()) {
    edit lines = kinds[rng.below(3)]
    line = if lines.is_empty() { "# forbid c0 = o1" } else { lines.remove(0) }
    gap = [" ", "\t", "  \u{a0}"][rng.below(3)]
    text.add(
      gap + line.replace(" ", gap).replace(",", "{gap},") + ["\n", "\r\n", " \n\n"][rng.below(3)]
    )
  }

  study = parse(text)
  expect study.choices.size == sample.option_counts.size
  for at, choice in study.choices {
    expect choice.name == "c{at}"
    expect choice.options == List.filled_by(sample.option_counts[at], option => "o{option}")
  }

  expect study.forbidden.map(picks => picks.map(pick => (Int(pick.choice), Int(pick.option))))
    == sample.forbidden
  expect study.interactions.map(((a, b)) => (Int(a), Int(b))) == sample.interactions
}

table Wrong      | line: Str                                  | message: Str {
  keyword        | "forbids login = guest"                    | `expected choice, forbid or interact, but found "forbids"`
  no_colon       | "choice c x, y"                            | "expected `choice NAME: OPTION, OPTION`"
  odd_name       | "choice c=d: x, y"                         | "a choice's name can't have a comma or an equals sign"
  same_choice    | "choice login: x, y"                       | `the choice "login" is listed twice`
  one_option     | "choice c: x"                              | `"c" needs at least two options`
  same_option    | "choice c: x, x"                           | `"x" is listed twice`
  blank_option   | "choice c: x, y,"                          | "a name is missing"
  escape         | "choice c: x, \u{1b}y"                     | "a name has a control character in it"
  empty_rule     | "forbid"                                   | "expected `forbid CHOICE = OPTION, CHOICE = OPTION`"
  no_such_choice | "forbid logon = guest"                     | `there's no choice "logon"`
  no_such_option | "forbid login = top"                       | `"login" has no option "top"`
  never_matches  | "forbid button = top, button = sticky"     | `"button" is named twice: give each combination its own line`
  current        | "forbid login = required, button = bottom" | "this forbids the current checkout, which has each choice's first option"
  alone          | "interact login"                           | "an interaction needs at least two choices"
  with_itself    | "interact login, login"                    | `"login" is listed twice`
}

test "a mistake is reported with its line" {
  wrong = each(Wrong.all)
  expect mistake_in(two_choices + wrong.line) == "line 3: {wrong.message}"
}

expect mistake_in("# nothing") == "no choices: add a line like `choice login: required, guest`"

test "a comment can't swallow a forbid line that follows a lone carriage return" {
  expect mistake_in(two_choices + "# Not yet.\rforbid login = guest")
    == "line 3: this line has an unusual line break in it: end each line with LF or CR LF"
}

test "whatever ends its lines, a study is read in full or refused" (seed: Int) {
  // These are all that Unicode says must end a line.
  odd = each("\n", "\r\n", "\r", "\u{b}", "\u{c}", "\u{85}", "\u{2028}", "\u{2029}")
  source = samples.random_sample(seed).source()
  var rng = random.new(seed), text = ""
  for line in source.replace("forbid", "# why\nforbid").lines() {
    text.add(line + if rng.chance(0.2) { odd } else { "\n" })
  }

  study = parse(text) catch _ {
    expect not odd.ends_with("\n")
    return
  }

  expect study == parse(source)
}

test "a name is listed twice even if its accent is typed in two ways" {
  (whole, parts) = ("caf\u{e9}", "cafe\u{301}")
  expect mistake_in("choice shop: none, {whole}, {parts}") == "line 1: \"{parts}\" is listed twice"
  expect mistake_in("choice {parts}: x, y\nchoice {whole}: x, y")
    == "line 2: the choice \"{whole}\" is listed twice"
  expect mistake_in("choice label: cafe, {whole}, CAFE") == "no mistake"
}

test "options are refused just when a comma is directly between two digits" {
  // Besides digits, these are their neighbors in ASCII, a letter and an Arabic digit.
  ends = ["0", "5", "9", "/", ":", "x", "\u{663}"]
  (left, comma, right) = (each(ends), each(",", ", ", " ,", ",\t"), each(ends))
  (lead, tail) = each(("", "z"), ("a", ""), ("a, b", "y,z"))
  text = "{two_choices}choice c:{lead}{left}{comma}{right}{tail}"
  if comma == "," and "059".contains(left) and "059".contains(right) {
    expect mistake_in(text).starts_with("line 3: a comma is between two digits")
  } else {
    options = parse(text).choices[2].options
    expect options.join(",") == "{lead}{left},{right}{tail}".replace(" ", "")
  }
}

test "a number's comma is reported, and not what splitting there would lead to" {
  line = each("choice c:4,9", "choice c: 1,2,3", "choice c: $1,000, $2,000")
  expect mistake_in(line).starts_with("line 1: a comma is between two digits")
}

test "a forbid or interact line may have a comma between digits" {
  study = parse("choice a1: 1, 2\nchoice 2b: 1,two\nforbid a1 = 2,2b = 1\ninteract a1,2b")
  expect allowed_names(study) == ["1 1", "1 two", "2 two"]
  expect study.interactions == [(0, 1)]
}

test "a line is refused for a comment just when a # in it has a space or tab on both sides" {
  line = each("choice c: x, y", "forbid login = guest", "interact login, button")
  sides = ["", " ", "\t", "\u{a0}", "#"]
  (left, right, line_end) = (each(sides), each(sides), each("", " \t\r\n"))

  // The mark goes in each place after the keyword and its space.
  for at in line.find_or_end(' ') + 1..=line.size {
    (before, after) = (line[..at] + left, right + line[at..])
    is_comment = [" ", "\t"].any(gap => before.ends_with(gap))
      and [" ", "\t"].any(gap => after.starts_with(gap))
      and not after.is_blank()

    mistake = mistake_in("{two_choices}{before}#{after}{line_end}")
    expect (mistake == "line 3: a comment needs a line of its own") == is_comment
  }
}

test "a name may have a # that isn't between spaces" {
  study = parse("choice PO #: #f00, design #2, y #new, PO #\nforbid PO #= PO # \t")
  expect allowed_names(study) == ["#f00", "design #2", "y #new"]
}

test "the limit on combinations is exact" {
  largest = List.filled_by(22, i => "choice c{i}: off, on\n").join("")
  expect parse(largest).combination_count() == max_combinations
  expect mistake_in(largest + "choice x: a, b")
    == "line 23: the choices make over 4,194,304 combinations"
}

test "a damaged file is refused, or else allows the current checkout" (at: u16, byte: u8?) {
  var bytes = copy example
  index = Int(at) % bytes.size
  if byte is some(changed) { bytes[index] = changed } else { bytes.truncate(index) }
  study = parse(bytes.utf8_lossy()) catch _ { return }
  expect study.allows(current)
}
