fn line_of(text: Str) -> Line { text_lines.read(text)[0] }

test "rules" {
  expect is_rule(line_of(each("---", "  ______", "───")))
  expect not is_rule(line_of(each("--", "-=-", "--- ---", "aaa")))
  expect is_rule(line_of(each("---  ---", " ____      ===")))
  expect not is_rule(line_of(each("---  --", "--  ---", "---  aaa", "aaa  ---", "---  ---  ---")))
}

test "marks" {
  marked = line_of(each("* See", "**See", "† See", "¹See", "[12] See"))
  expect begins_with_any_mark(marked) and begins_with_clear_mark(marked)
  numbered = line_of(each("1 See", "1. See", "(1) See"))
  expect begins_with_any_mark(numbered) and not begins_with_clear_mark(numbered)
  expect not begins_with_any_mark(line_of(each("See", "2027 ends", "(a) See", "[] See", ".")))
}
