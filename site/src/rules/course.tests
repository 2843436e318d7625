fn shown(course: Course) -> Text {
  course.classes.map(class => "{class.grade.name}@{class.school else 0}").join(" ")
}

test "a course has each grade once, and runs on from primary into secondary" {
  expect shown(Course(:std6, :form2, 1)) == "std6@1 std7@1 form1@1 form2@1"
  expect shown(Course(:form6, :form6, none)) == "form6@0"
}

test "a repeat takes the class before it again, and can be dropped" {
  var course = Course(:form1, :form3, 1)
  course.repeat(2)
  expect shown(course) == "form1@1 form2@1 form2@1 form3@1"
  expect course.is_repeat(2) and not course.is_repeat(1) and not course.is_repeat(3)
  course.drop_repeat(2)
  expect course == Course(:form1, :form3, 1)
}

test "a transfer lasts until the next one" {
  var course = Course(:form2, :form6, 1)
  course.transfer(3, 3)
  course.transfer(1, 2)
  expect shown(course) == "form2@1 form3@2 form4@2 form5@3 form6@3"
  expect course.is_transfer(1) and not course.is_transfer(2)
}

test "correcting the first grade keeps what's still ahead" {
  var course = Course(:form2, :form4, 1)
  course.repeat(2)
  course.transfer(3, 2)
  course.start_in(:form1)
  expect shown(course) == "form1@1 form2@1 form3@1 form3@1 form4@2"
  course.start_in(:form3)
  expect shown(course) == "form3@1 form3@1 form4@2"
}

test "a grade past the end of her promise promises her the rest of school" {
  var course = Course(:form3, :form4, 1)
  course.start_in(:form5)
  expect shown(course) == "form5@1 form6@1"
}

test "a promise can be shortened and lengthened" {
  var course = Course(:form3, :form6, 1)
  course.repeat(2)
  course.end_in(:form4)
  expect shown(course) == "form3@1 form4@1 form4@1"
  course.end_in(:form5)
  expect shown(course) == "form3@1 form4@1 form4@1 form5@1"
}

test "a course has at most twenty classes" {
  var course = Course(:std2, :form5, none)
  for _ in 0..9 { course.repeat(1) }
  expect course.repeat(1) fails TooLong {}
  expect course.start_in(:std1) fails TooLong {}
  expect course.end_in(:form6) fails TooLong {}
}

test "a saved course that skips a grade isn't read" {
  expect json.try_decode<Course>(`{"classes":[{"grade":"form1"},{"grade":"form2"}]}`) is not none
  expect json.try_decode<Course>(`{"classes":[{"grade":"form1"},{"grade":"form3"}]}`) is none
  expect json.try_decode<Course>(`{"classes":[]}`) is none
}
