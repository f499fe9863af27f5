// Pasted text has blank characters that nobody can tell from spaces. This gives a line as it looks.

// One that stands alone inside a word is kept, as French holds `«` to a word by a no-break space.
pub fn as_seen(line: Str) -> Text {
  claim is_respaced(result.chars.remaining(), line.chars.remaining())

  chars = line.char_list()
  text_of(List.filled_by(chars.size, at => if is_padding(chars, at) { ' ' } else { chars[at] }))
}

fn is_padding(chars: [Char], at: Int) -> Bool {
  chars[at] > '\x7f'
    and chars[at].is_space()
    and (at == 0 or at + 1 == chars.size or chars[at - 1].is_space() or chars[at + 1].is_space())
}

// std says the same in code points, and the claims here are in Chars.
pub fn text_of(chars: [Char]) -> Text {
  claim result.chars.remaining() == chars

  Text.from_chars(chars)
}

// A space that isn't ASCII becomes a plain one, unless it's inside a word. Nothing else changes.
spec fn is_respaced(plain: [Char], given: [Char]) -> Bool {
  plain.size == given.size and every at, char in given {
    is_inside =
      0 < at < given.size - 1 and not given[at - 1].is_space() and not given[at + 1].is_space()
    plain[at] == if Int(char) < 128 or not char.is_space() or is_inside { char } else { ' ' }
  }
}
