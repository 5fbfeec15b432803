test "a separate effect is judged once it exceeds its margin, before rounding" {
  separate = Precision { margin: 0.5, detects: 0.7, is_separate: true }
  expect separate.judge(each(0.5, -0.5)) is none
  expect separate.judge(0.5001) == :better and separate.judge(-0.5001) == :worse
}

test "a mixed effect isn't judged, however far it exceeds its margin" {
  mixed = Precision.of(:measured(0.0001, [2]), Rate { buying: 3.0, leaving: 97.0 })
    else panic("not measured")
  expect mixed.margin < 0.5 and mixed.judge(each(9.0, -9.0)) is none
}
