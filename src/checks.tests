test "a line's number is a whole number of 1 or more" {
  expect is_counting_number(each("1", "40", "007", "+2", "99999999999999999999"))
  expect not is_counting_number(each("", "0", "00", "-1", "+", "1.5", "1,2", "1-3", " 1", "two"))
}

test "a line counts once, and only if the notice has it" {
  checks = Checks.new(["2", "02", "+3", "4", "99999999999999999999"], "a\nb\nc\n")
  expect checks == Checks { are_given: true, lines: Set.of([2, 3]) }
  expect Checks.new(["1"], "") == Checks { are_given: true }
  expect Checks.new([], "a\n") == Checks {}
}
