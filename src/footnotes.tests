fn line_of(text: Str) -> Line { page.lines(text)[0] }

test "rules" {
  expect is_rule(line_of(each("---", "  ______", "───")))
  expect not is_rule(line_of(each("--", "-=-", "--- ---", "aaa")))
  expect is_rule(line_of(each("---  ---", " ____      ===")))
  expect not is_rule(line_of(each("---  --", "--  ---", "---  aaa", "aaa  ---", "---  ---  ---")))
}

test "marks" {
  expect begins_with_mark(line_of(each("* See", "**See", "† See", "¹See", "[12] See")), false)
  numbered = line_of(each("1 See", "1. See", "(1) See"))
  expect begins_with_mark(numbered, true) and not begins_with_mark(numbered, false)
  expect not begins_with_mark(line_of(each("See", "2027 ends", "(a) See", "[] See", ".")), true)
}
