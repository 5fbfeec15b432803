import ./study { current }
import ./study_file

const small = """
  choice login: required, guest
  choice button: bottom, top, sticky
  choice badges: off, on
  interact button, login
  """

test "each new option has an effect, and so has each pair of them that may interact" {
  study = study_file.parse(small)
  expect requested(study)[1..].map(effect => effect.name(study)) == [
    "login=guest",
    "button=top",
    "button=sticky",
    "badges=on",
    "login=guest x button=top",
    "login=guest x button=sticky",
  ]
}

test "a row marks the effects that a variant has" {
  study = study_file.parse(small)
  effects = requested(study)
  guest_and_sticky = Variant(1 + 2 * 2)
  expect row(study, effects, current) == [true, false, false, false, false, false, false]
  expect row(study, effects, guest_and_sticky) == [true, true, false, true, false, false, true]
}

test "the limit on effects is exact" {
  options = List.filled_by(125, i => "o{i}").join(",")
  largest = "choice a: {options}\nchoice b: s,t,u,v,w,x,y,z\ninteract a, b\n"
  expect requested(study_file.parse(largest)).size == 1 + max_effects
  expect requested(study_file.parse(largest + "choice c: x, y")) fails Mistake {
    place: :whole_study,
    message: "the study has 1000 effects, and the limit is 999",
  }
}
