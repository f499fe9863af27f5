fn places(text: Str) -> List<(Int, Int)> { words_in(text).map(word => (word.start, word.end)) }

expect places("  a bc   d ") == [(2, 3), (4, 6), (9, 10)]
expect places("a\tb \tc") == [(0, 1), (8, 9), (16, 17)]

test "an accent takes no cell, however it's encoded" {
  expect places("été a") == [(0, 3), (4, 5)]
  expect places("e\u{301}te\u{301} a") == [(0, 3), (4, 5)]
}

test "a no-break space is part of its word" { expect places("«\u{a0}a\u{a0}»") == [(0, 5)] }

expect read(each("\u{a0}", "\u{2028}")).is_empty()

test "blank lines are skipped, but counted" {
  found = read("\u{feff}a  b\r\n \t\r\n\x0cc")
  expect found.map(line => "{line.number} {line.start()} {line.text()}") == ["1 0 a b", "3 0 c"]
  expect found.map(line => line.widest_gap()) == [2, 0]
}

test "no character of a word is lost or moved" (source: Text) {
  printed =
    source.char_list().filter(char => char is not '\u{200b}'..='\u{200f}' | '\u{2060}' | '\u{feff}')
  kept = read(source).map(line => line.text()).join("").replace(" ", "")
  var expected = List<Char>()
  for at, char in printed {
    if char is ' ' | '\t' | '\r' | '\n' | '\x0c' { continue }
    is_inside = [at - 1, at + 1].all(next => printed.get(next)?.is_space() == false)
    if is_inside or char == '\x0b' or not char.is_space() { expected.push(char) }
  }

  expect kept.char_list() == expected
}
