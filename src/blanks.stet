// Pasted text has characters that nobody can see, or tell from a space. They mustn't change how
// it's read.

// Gives a line of a notice or of a word list as it looks.
pub fn as_seen(line: Str) -> Text {
  claim is_respaced(result.chars.remaining(), line.chars.remaining().filter(char => shows(char)))

  chars = line.char_list().filter(char => not is_unseen(char))
  text_of(List.filled_by(chars.size, at => if is_padding(chars, at) { ' ' } else { chars[at] }))
}

// These are zero-width spaces, joiners and direction marks, and the byte-order mark.
fn is_unseen(char: Char) -> Bool { char is '\u{200b}'..='\u{200f}' | '\u{2060}' | '\u{feff}' }

// A space that's alone inside a word is kept, as French holds `«` to a word by a no-break space.
fn is_padding(chars: [Char], at: Int) -> Bool {
  chars[at] > '\x7f'
    and chars[at].is_space()
    and (at == 0 or at + 1 == chars.size or chars[at - 1].is_space() or chars[at + 1].is_space())
}

// std says the same in code points, and the claims here are in Chars.
pub fn text_of(chars: [Char]) -> Text {
  claim result.chars.remaining() == chars

  Text.from_chars(chars)
}

// What the claim means by a line as it looks. It calls none of the code above.

spec fn shows(char: Char) -> Bool { Int(char) is not 0x200b..=0x200f | 0x2060 | 0xfeff }

// A space that isn't ASCII becomes a plain one, unless it's inside a word. Nothing else changes.
spec fn is_respaced(plain: [Char], given: [Char]) -> Bool {
  plain.size == given.size and every at, char in given {
    is_inside =
      0 < at < given.size - 1 and not given[at - 1].is_space() and not given[at + 1].is_space()
    plain[at] == if Int(char) < 128 or not char.is_space() or is_inside { char } else { ' ' }
  }
}
