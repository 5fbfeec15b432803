// Why reading another line keeps what the earlier ones said.
part of study_file

spec fn extends(study: Study, before: Study) -> Bool {
  before.choices.is_prefix_of(study.choices)
    and before.forbidden.is_prefix_of(study.forbidden)
    and every pair in before.interactions { study.interactions.has(pair) }
}

proof fn still_follows(study: Study, before: Study, keyword: Keyword, rest: Str) {
  about extends(study, before), follows(before, keyword, rest)
  claim if extends(study, before) and follows(before, keyword, rest) {
    follows(study, keyword, rest)
  }
}

// All that the study has is on one of the lines.
spec fn comes_from(study: Study, lines: [Line]) -> Bool {
  (every choice in study.choices {
    any line in lines { line.keyword is :choice and spells_choice(line.rest, choice) }
  })
    and (every picks in study.forbidden {
      any line in lines {
        line.keyword is :forbid and spells_picks(line.rest, study.choices, picks)
      }
    })
    and every pair in study.interactions {
      any line in lines {
        line.keyword is :interact and lists_pair(line.rest, study.choices, pair)
      }
    }
}

// All that the study has gained is on this line.
spec fn gains_only(study: Study, before: Study, line: Line) -> Bool {
  (every at in before.choices.size..study.choices.size {
    line.keyword is :choice and spells_choice(line.rest, study.choices[at])
  })
    and (every at in before.forbidden.size..study.forbidden.size {
      line.keyword is :forbid and spells_picks(line.rest, study.choices, study.forbidden[at])
    })
    and every pair in study.interactions {
      before.interactions.has(pair)
        or (line.keyword is :interact and lists_pair(line.rest, study.choices, pair))
    }
}

proof fn picks_keep_their_names(text: Str, choices: [Choice], more: [Choice], picks: [Pick]) {
  about choices.is_prefix_of(more), spells_picks(text, choices, picks)
  claim if choices.is_prefix_of(more) and spells_picks(text, choices, picks) {
    spells_picks(text, more, picks)
  }
}

proof fn pairs_keep_their_names(text: Str, choices: [Choice], more: [Choice], pair: (Size, Size)) {
  about choices.is_prefix_of(more), lists_pair(text, choices, pair)
  claim if choices.is_prefix_of(more) and lists_pair(text, choices, pair) {
    lists_pair(text, more, pair)
  }
}

proof fn still_comes_from(study: Study, before: Study, lines: [Line], line: Line) {
  require comes_from(before, lines), extends(study, before), gains_only(study, before, line)
  require any listed in lines { identical(listed, line) }
  claim comes_from(study, lines)
}
