test "labels" {
  expect is_label(each("1.", "(2)", "3(1)", "(f)", "f)", "(iv)", "IV.", "(aa)", "4.2", "12A", "1°"))
  expect is_label(each("•", "*", "[1]"))
  expect not is_label(each("\u{259f}", "\u{2600}"))
  expect not is_label(each("a", "I", "it.", "civil.", "(see", "$25", "...", "°"))
}

// Gives the line from its French label on.
fn french(text: Str) -> Text? {
  line = text_lines.read(text)[0]
  line.words[try find_french(line)..].map(word => word.text).join(" ")
}

test "the French label repeats the English one" {
  expect french("(f)  xx  yy  f)  zz") == "f) zz"
  expect french("2.   section  4.  2. article  2.") == "2. article 2."
  expect french("4.   section  4.  4.   zz") == "4. zz"
  expect french("3  (1)  xx  3  (1)  zz") == "3 (1) zz"
  expect french("4.  xx  4.  yy  4.  zz") is none
}

test "a label that differs has to follow the first gap" {
  expect french("(a)   xx yy  1°    zz") == "1° zz"
  expect french("(a)   xx  section  4.  zz") is none
  expect french("1.   xx   4.   xx   xx  zz zz zz zz") is none
  expect french("xx section  4.   zz") is none
}
