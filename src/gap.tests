import ./samples

// Gives each line's count of English words, with `?` after an uncertain one.
fn counts(source: Str, usual_start: Int = 24) -> Text {
  usual = Guide { english_start: 0, french_start: usual_start }
  lines = text_lines.read(source)
  cuts = follow(lines, List.filled(lines.size, none), usual, samples.lists())
  cuts.map(each => "{each.at}{if each.is_certain { "" } else { "?" }}").join(" ")
}

expect usual_french_start(text_lines.read("a b\nc")) is none
expect usual_french_start(text_lines.read("a  b")) == 3
expect usual_french_start(text_lines.read("a.  b\nc.  d\na    b\na     b\na      b")) == 6

test "a gap is followed until no column of spaces is left in common" {
  source = """
    xx xx xx xx xx xx xx  yy yy
    xx xx xx xx xx xx   yy yy yy
    xx xx xx xx xx xx  yy yy yy
    xx xx xx xx xx   yy yy yy
    xx xx xx xx x   yy yy yy
                  yy yy
    """
  expect counts(source) == "7 6 6 5 5 0"
}

test "a pair may have its gap far from the usual one" {
  expect counts("xx xx   yy yy\nxx      yy", usual_start: 20) == "2 1"
  expect counts("xx xx xx xx xx xx xx xx xx xx   yy", usual_start: 20) == "10"
}

test "labels and sentence spacing don't draw the gap to them" {
  source = """
    1.  xx xx.  xx xx       1.  yy yy yy
        xx xx.  xx              yy.  yy
        xx
    """
  expect counts(source) == "5 3 1"
  expect counts("(a)   the road") == "3"
}

test "an overlong word doesn't move the gap" {
  source = """
    https://example.org/notices/2027/ferry-times  yy yy
                            yy yy
    """
  expect counts(source) == "1 0"
}

test "a lone narrow gap in an unusual place needs the word lists" {
  expect counts("xx xx xx.  yy yy") == "3?"
  expect counts("the road.  la route") == "2"
}
