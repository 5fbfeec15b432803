// What the lines of a study's text mean, in the terms that the reader's claims use.
part of study_file

// Whether the text is `NAME: OPTION, OPTION`, with this choice's name and its options in order,
// and none of them is a piece of a number.
spec fn spells_choice(text: Str, choice: Choice) -> Bool {
  opaque

  (name, some(list)) = text.cut(':') else return false
  choice.name == unicode.trim(name)
    and spells_names(list, choice.options)
    and keeps_numbers_whole(text)
}

spec fn spells_names(text: Str, names: [Text]) -> Bool {
  parts = text.parts(',')
  names.size == parts.size
    and every at, part in parts { is_utf8(part) and names[at] == unicode.trim(part) }
}

// Whether no comma in the options of `NAME: OPTION, OPTION` has a digit on both sides.
spec fn keeps_numbers_whole(text: Str) -> Bool {
  (_, some(list)) = text.cut(':') else return true
  every at in 1..list.size - 1 {
    if list[at] == ',' {
      not ('0' <= list[at - 1] <= '9' and '0' <= list[at + 1] <= '9')
    }
  }
}

// Whether the text is `CHOICE = OPTION, CHOICE = OPTION`, with the names of these picks.
spec fn spells_picks(text: Str, choices: [Choice], picks: [Pick]) -> Bool {
  opaque

  parts = text.parts(',')
  picks.size == parts.size
    and every at, part in parts { is_utf8(part) and spells_pick(part, choices, picks[at]) }
}

spec fn spells_pick(text: Str, choices: [Choice], pick: Pick) -> Bool {
  (name, some(option)) = text.cut('=') else return false
  pick.choice < choices.size
    and choices[pick.choice].name == unicode.trim(name)
    and choices[pick.choice].options.get(pick.option) == unicode.trim(option)
}

// Whether the two texts name the pair's choices, in either order.
spec fn spells_pair(first: [u8], second: [u8], choices: [Choice], pair: (Size, Size)) -> Bool {
  (spells_name(first, choices, pair.0) and spells_name(second, choices, pair.1))
    or (spells_name(first, choices, pair.1) and spells_name(second, choices, pair.0))
}

// Whether both of the pair's choices are among the text's names.
spec fn lists_pair(text: Str, choices: [Choice], pair: (Size, Size)) -> Bool {
  opaque

  (any part in text.parts(',') { spells_name(part, choices, pair.0) })
    and any part in text.parts(',') { spells_name(part, choices, pair.1) }
}

spec fn spells_name(text: [u8], choices: [Choice], at: Int) -> Bool {
  is_utf8(text) and 0 <= at < choices.size and choices[at].name == unicode.trim(text)
}

// The rest of a line, if it starts with this keyword.
spec fn after(keyword: Keyword, line: Str) -> Str? { unicode.trim(line).strip_prefix(keyword.name) }

// Whether some `#` has a space or a tab on both sides.
spec fn holds_comment(text: Str) -> Bool {
  any at in 1..text.size - 1 {
    text[at] == '#' and text[at - 1] is ' ' | '\t' and text[at + 1] is ' ' | '\t'
  }
}

// Whether the study has what a line asks for.
spec fn follows(study: Study, keyword: Keyword, rest: Str) -> Bool {
  opaque

  match keyword {
    :choice => any choice in study.choices { spells_choice(rest, choice) }
    :forbid => any picks in study.forbidden { spells_picks(rest, study.choices, picks) }
    :interact => every later, second in rest.parts(',') {
      every first in rest.parts(',')[..later] {
        any pair in study.interactions { spells_pair(first, second, study.choices, pair) }
      }
    }
  }
}
