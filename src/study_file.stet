// Reads a study from its text, which has a line for each choice, forbidden combination and group
// of choices that may interact. README.md describes the format.
part study_file_meaning, proofs/study_file

import unicode
import ./refusals { Mistake, Problem }
import ./study { Choice, Pick, Study, current, max_combinations }

const blank = ascii_set(" \t")

type Keyword = choice | forbid | interact
type Line { number: Int, keyword: Keyword, rest: Str }

pub fn parse(text: Str) -> Study {
  spec written = text.trim_prefix("\u{feff}").lines()

  // No line is lost or misread.
  claim if succeeds {
    every line in written {
      every keyword: Keyword {
        if after(keyword, line) is some(rest) { follows(result, keyword, rest) }
      }
    }
  }

  // No number is cut into two options.
  claim if succeeds {
    every line in written {
      if after(:choice, line) is some(rest) { keeps_numbers_whole(rest) }
    }
  }

  // No comment is read as part of a name.
  claim if succeeds {
    every line in written {
      every keyword: Keyword {
        if after(keyword, line) is some(rest) { not holds_comment(rest) }
      }
    }
  }

  // Nothing is made up.
  claim if succeeds {
    every choice in result.choices {
      any line in written {
        after(:choice, line) is some(rest) and spells_choice(rest, choice)
      }
    }
  }

  claim if succeeds {
    every picks in result.forbidden {
      any line in written {
        after(:forbid, line) is some(rest) and spells_picks(rest, result.choices, picks)
      }
    }
  }

  claim if succeeds {
    every pair in result.interactions {
      any line in written {
        after(:interact, line) is some(rest) and lists_pair(rest, result.choices, pair)
      }
    }
  }

  study = study_of(split_lines(text.trim_prefix("\u{feff}").lines()))
  if study.choices.is_empty() {
    fail Mistake {
      place: :whole_study,
      message: "no choices: add a line like `choice login: required, guest`",
    }
  }

  study
}

fn split_lines(written: [Str]) -> List<Line> {
  claim if succeeds {
    every text in written {
      every keyword: Keyword {
        if after(keyword, text) is some(rest) {
          any line in result { line.keyword == keyword and line.rest == rest }
        }
      }
    }
  }

  claim if succeeds {
    every line in result {
      any text in written { after(line.keyword, text) == line.rest }
    }
  }

  claim if succeeds {
    every line in result { not holds_comment(line.rest) }
  }

  var lines = List<Line>()
  for index, text in written {
    number = index + 1
    found = split_line(number, text) catch e { fail e.at(:study_line(number)) }
    if found is some(line) { lines.push(line) }
  }

  lines
}

fn study_of(lines: [Line]) -> Study {
  claim if succeeds {
    every line in lines { follows(result, line.keyword, line.rest) }
  }

  claim if succeeds { comes_from(result, lines) }

  // The choices are read first, so that a line may name one that's listed below it.
  ordered = lines.sorted_by(line => line.keyword is not :choice)
  var study = Study.new()
  for at, line in ordered {
    invariant every done in ordered[..at] { follows(study, done.keyword, done.rest) }
    invariant comes_from(study, lines)

    spec before = study
    add_line(edit study, line) catch e { fail e.at(:study_line(line.number)) }
    proof still_comes_from(study, before, lines, line)
  }

  study
}

// Returns none for a blank line or a comment.
fn split_line(number: Int, text: Str) -> Line? {
  claim if succeeds {
    every keyword: Keyword {
      after(keyword, text)
        == if result is some(found) and found.keyword == keyword { found.rest } else { none }
    }
  }

  claim if succeeds {
    if result is some(found) { not holds_comment(found.rest) }
  }

  // An editor may show this as two lines, and the second would be lost in a comment or a name.
  line = unicode.trim(text)
  if line.char_list().any(c => c is '\u{b}'..='\r' | '\u{85}' | '\u{2028}' | '\u{2029}') {
    fail Problem {
      message: "this line has an unusual line break in it: end each line with LF or CR LF",
    }
  }

  if line.is_empty() or line.starts_with("#") { return none }

  end = line.find_in(blank) else line.size
  keyword = Keyword.from_name(line[..end]) else fail Problem {
    message: "expected choice, forbid or interact, but found \"{line[..end]}\"",
  }

  rest = line[end..]
  if has_hash_between_blanks(rest) {
    fail Problem { message: "a comment needs a line of its own" }
  }

  Line { number, keyword, rest }
}

fn has_hash_between_blanks(text: [u8]) -> Bool {
  for at in 2..text.size {
    if blank.has(text[at - 2]) and text[at - 1] == '#' and blank.has(text[at]) { return true }
  }

  false
}

fn add_line(edit study: Study, line: Line) {
  claim if succeeds { gains_only(study, old study, line) }
  claim if succeeds {
    follows(study, line.keyword, line.rest) and extends(study, old study)
  }

  match line.keyword {
    :choice => add_choice(edit study, line.rest)
    :forbid => add_forbidden(edit study, line.rest)
    :interact => add_interactions(edit study, line.rest)
  }
}

fn add_choice(edit study: Study, text: Str) {
  claim if succeeds {
    study.choices.size == old study.choices.size + 1
      and (old study.choices).is_prefix_of(study.choices)
      and spells_choice(text, study.choices[study.choices.size - 1])
  }

  (before, some(list)) = text.cut(':')
    else fail Problem { message: "expected `choice NAME: OPTION, OPTION`" }

  if has_comma_between_digits(list) {
    fail Problem {
      message: "a comma is between two digits: drop it from the number, or put a space after it if it separates options",
    }
  }

  name = read_name(before)
  if name.has(',') or name.has('=') {
    fail Problem { message: "a choice's name can't have a comma or an equals sign" }
  }

  if study.choices.any(choice => unicode.nfc(choice.name) == unicode.nfc(name)) {
    fail Problem { message: "the choice \"{name}\" is listed twice" }
  }

  options = read_names(list)
  if options.size < 2 {
    fail Problem { message: "\"{name}\" needs at least two options" }
  }

  if options.size > max_combinations / study.combination_count() {
    fail Problem { message: "the choices make over {max_combinations.with_commas()} combinations" }
  }

  study.add_choice(name, options)
}

fn has_comma_between_digits(text: [u8]) -> Bool {
  for at in 2..text.size {
    if text[at - 2].is_digit() and text[at - 1] == ',' and text[at].is_digit() { return true }
  }

  false
}

fn add_forbidden(edit study: Study, text: Str) {
  claim if succeeds {
    study.forbidden.size == old study.forbidden.size + 1
      and (old study.forbidden).is_prefix_of(study.forbidden)
      and spells_picks(text, study.choices, study.forbidden[study.forbidden.size - 1])
  }

  var picks = List<Pick>()
  for part in text.split(',') {
    invariant picks.size <= text.parts(',').size
      and _rest.remaining() == text.parts(',')[picks.size..]
    invariant every at, pick in picks {
      is_utf8(text.parts(',')[at]) and spells_pick(text.parts(',')[at], study.choices, pick)
    }

    pick = read_pick(study, part)

    // No variant has two options of one choice, so such a line would forbid nothing.
    if picks.any(earlier => earlier.choice == pick.choice) {
      name = study.choices[pick.choice].name
      fail Problem { message: "\"{name}\" is named twice: give each combination its own line" }
    }

    picks.push(pick)
  }

  if study.has_all(current, picks) {
    fail Problem {
      message: "this forbids the current checkout, which has each choice's first option",
    }
  }

  study.forbid(picks)
}

fn add_interactions(edit study: Study, text: Str) {
  claim if succeeds {
    every pair in study.interactions {
      (old study).interactions.has(pair) or lists_pair(text, study.choices, pair)
    }
  }

  claim if succeeds {
    follows(study, :interact, text) and extends(study, old study)
  }

  choices = read_names(text).map(name => find_choice(study, name))
  if choices.size < 2 {
    fail Problem { message: "an interaction needs at least two choices" }
  }

  prove every at, choice in choices { spells_name(text.parts(',')[at], study.choices, choice) }

  for at, first in choices {
    invariant every pair in study.interactions {
      (old study).interactions.has(pair) or (choices.has(pair.0) and choices.has(pair.1))
    }

    invariant every a in 0..at {
      every b in a + 1..choices.size { study.has_interaction(choices[a], choices[b]) }
    }

    for second in choices[at + 1..] { study.add_interaction(first, second) }
  }
}

fn read_pick(study: Study, text: Str) -> Pick {
  claim if succeeds { spells_pick(text, study.choices, result) }

  (before, some(after)) = text.cut('=')
    else fail Problem { message: "expected `forbid CHOICE = OPTION, CHOICE = OPTION`" }

  choice = find_choice(study, read_name(before))
  name = read_name(after)
  option = study.choices[choice].options.find_where(each => each == name)
    else fail Problem { message: "\"{study.choices[choice].name}\" has no option \"{name}\"" }

  Pick { choice, option }
}

fn find_choice(study: Study, name: Str) -> Size {
  study.choices.find_where(choice => choice.name == name)
    else fail Problem { message: "there's no choice \"{name}\"" }
}

// Reads different names, separated by commas. How an accent is typed doesn't make a name different,
// but case does, since "Buy" and "BUY" are worth testing.
fn read_names(text: Str) -> List<Text> {
  claim if succeeds {
    spells_names(text, result) and result.all_distinct(name => name)
  }

  var names = List<Text>(), seen = Set<Text>()
  for part in text.split(',') {
    invariant names.size <= text.parts(',').size
      and _rest.remaining() == text.parts(',')[names.size..]
    invariant every at, name in names {
      is_utf8(text.parts(',')[at]) and name == unicode.trim(text.parts(',')[at])
    }

    invariant names.all_distinct(name => name)
      and every name in names { seen.has(unicode.nfc(name)) }

    name = read_name(part)
    if not seen.add(unicode.nfc(name)) { fail Problem { message: "\"{name}\" is listed twice" } }
    names.push(name)
  }

  names
}

fn read_name(text: Str) -> Str {
  claim if succeeds { result == unicode.trim(text) }

  name = unicode.trim(text)
  if name.is_empty() { fail Problem { message: "a name is missing" } }
  if name.char_list().any(c => c.is_unsafe_to_print()) {
    fail Problem { message: "a name has a control character in it" }
  }

  name
}
