fn shown(path: Path) -> Text {
  path.row()
    .map(slot => match slot {
      :studying(class) => class.grade.name
      :waiting => "wait"
      :paused => "pause"
      :finished => "finished"
    })
    .join(" ")
}

test "a pause moves the remaining grades a year later" {
  var path = Path { course: Course(:form2, :form4, none) }
  path.pause(1)
  expect shown(path) == "form2 pause form3 form4"
  path.pause(0)
  expect shown(path) == "pause pause form2 form3 form4"
  path.drop_pause(1)
  expect shown(path) == "pause form2 form3 form4"
}

test "a repeat stays with its grade when a pause comes before it" {
  var path = Path { course: Course(:form1, :form3, none) }
  path.course.repeat(2)
  path.pause(1)
  expect shown(path) == "form1 pause form2 form2 form3"
}

test "a new scholar waits for her first year" {
  expect shown(Path { course: Course(:form5, :form6, none), starts: 2 }) == "wait wait form5 form6"
}

test "a pause that's left beyond graduation doesn't come back" {
  var path = Path { course: Course(:form3, :form5, none), pauses: [2] }
  path.course.end_in(:form4)
  path.forget_late_pauses()
  path.course.end_in(:form5)
  expect shown(path) == "form3 form4 form5"
}

test "a path has at most ten pauses" {
  var path = Path { course: Course(:form6, :form6, none) }
  for year in 0..10 { path.pause(year) }
  expect path.pause(10) fails TooLong {}
}
