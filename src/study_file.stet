// Reads a study from its text, which has a line for each choice, forbidden combination and group
// of choices that may interact. README.md describes the format.
import unicode
import ./study { Pick, Study, current, max_combinations }

// `line` is none if the mistake is in the file as a whole.
pub data Mistake { line: Int?, message: Text }

pub fn Mistake.describe(self) -> Text {
  if @line is some(line) { "line {line}: {@message}" } else { @message }
}

type Problem { message: Text }

type Keyword = choice | forbid | interact
type Line { number: Int, keyword: Keyword, rest: Str }

pub fn parse(text: Str) -> Study {
  var lines = List<Line>()
  for index, line in text.trim_prefix("\u{feff}").lines() {
    number = index + 1
    found = split_line(number, line) catch e { fail Mistake { line: number, message: e.message } }
    if found is some(statement) { lines.push(statement) }
  }

  // The choices are read first, so that a line may name one that's listed below it.
  lines.sort_by(line => line.keyword is not :choice)

  var study = Study.new()
  for line in lines {
    add_line(edit study, line) catch e { fail Mistake { line: line.number, message: e.message } }
  }

  if study.choices.is_empty() {
    fail Mistake {
      line: none,
      message: "no choices: add a line like `choice login: required, guest`",
    }
  }

  study
}

// Returns none for a blank line or a comment.
fn split_line(number: Int, text: Str) -> Line? {
  line = unicode.trim(text)
  if line.is_empty() or line.starts_with("#") { return none }

  end = line.find_in(ascii_set(" \t")) else line.size
  keyword = Keyword.from_name(line[..end]) else fail Problem {
    message: "expected choice, forbid or interact, but found \"{line[..end]}\"",
  }

  Line { number, keyword, rest: line[end..] }
}

fn add_line(edit study: Study, line: Line) {
  match line.keyword {
    :choice => add_choice(edit study, line.rest)
    :forbid => add_forbidden(edit study, line.rest)
    :interact => add_interactions(edit study, line.rest)
  }
}

fn add_choice(edit study: Study, text: Str) {
  (before, some(list)) = text.cut(':')
    else fail Problem { message: "expected `choice NAME: OPTION, OPTION`" }

  name = read_name(before)
  if name.has(',') or name.has('=') {
    fail Problem { message: "a choice's name can't have a comma or an equals sign" }
  }

  if study.choices.any(choice => choice.name == name) {
    fail Problem { message: "the choice \"{name}\" is listed twice" }
  }

  options = read_names(list)
  if options.size < 2 {
    fail Problem { message: "\"{name}\" needs at least two options" }
  }

  if options.size > max_combinations / study.combination_count() {
    fail Problem { message: "the choices make over {max_combinations.with_commas()} combinations" }
  }

  study.add_choice(name, options)
}

fn add_forbidden(edit study: Study, text: Str) {
  var picks = List<Pick>()
  for part in text.split(',') {
    pick = read_pick(study, part)

    // No variant has two options of one choice, so such a line would forbid nothing.
    if picks.any(earlier => earlier.choice == pick.choice) {
      name = study.choices[pick.choice].name
      fail Problem { message: "\"{name}\" is named twice: give each combination its own line" }
    }

    picks.push(pick)
  }

  if study.has_all(current, picks) {
    fail Problem {
      message: "this forbids the current checkout, which has each choice's first option",
    }
  }

  study.forbid(picks)
}

fn add_interactions(edit study: Study, text: Str) {
  choices = read_names(text).map(name => find_choice(study, name))
  if choices.size < 2 {
    fail Problem { message: "an interaction needs at least two choices" }
  }

  for at, first in choices {
    for second in choices[at + 1..] { study.add_interaction(first, second) }
  }
}

fn read_pick(study: Study, text: Str) -> Pick {
  (before, some(after)) = text.cut('=')
    else fail Problem { message: "expected `forbid CHOICE = OPTION, CHOICE = OPTION`" }

  choice = find_choice(study, read_name(before))
  name = read_name(after)
  option = study.choices[choice].options.find_where(each => each == name)
    else fail Problem { message: "\"{study.choices[choice].name}\" has no option \"{name}\"" }

  Pick { choice, option }
}

fn find_choice(study: Study, name: Str) -> Size {
  study.choices.find_where(choice => choice.name == name)
    else fail Problem { message: "there's no choice \"{name}\"" }
}

// Reads different names, separated by commas.
fn read_names(text: Str) -> List<Text> {
  var names = Set<Text>()
  for part in text.split(',') {
    name = read_name(part)
    if names.has(name) { fail Problem { message: "\"{name}\" is listed twice" } }
    names.add(name)
  }

  names.keys()
}

fn read_name(text: Str) -> Str {
  name = unicode.trim(text)
  if name.is_empty() { fail Problem { message: "a name is missing" } }
  if name.char_list().any(c => c.is_unsafe_to_print()) {
    fail Problem { message: "a name has a control character in it" }
  }

  name
}
