const labels: List<Text> = ["Rosemary", "Rose  Mrema", "Zoë", "Rose Mrema", "Rose"]

test "text means the first choice that it begins, unless the present one or a whole name fits" {
  expect choice_for("ros", labels, none) == 0 and choice_for("ros", labels, 2) == 0
  expect choice_for("ros", labels, 3) == 3 and choice_for("ROSE", labels, 3) == 4
  expect choice_for("Rose ", labels[..4], 0) == 1 and choice_for("zoe", labels, none) == 2
}

test "retyping a name that two girls share keeps the one who was chosen" {
  for present in [1, 3] { expect choice_for("Rose Mrema", labels, present) == present }
}

test "text that begins no choice means none" {
  for typed in ["Mrema", "Roses", "rr", "Zoë M"] { expect choice_for(typed, labels, 0) is none }
}
