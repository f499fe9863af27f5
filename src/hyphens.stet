// Finds the words that are broken at the end of a line, and decides whether a hyphen there belongs
// to its word.
import unicode
import ./blanks { text_of }
import ./doubts { Reason }
import ./text_lines { Line }
import ./word_lists { Side, WordLists, is_letter_or_digit }

// The two parts of a word, without the hyphen between them or the punctuation around them.
pub data BrokenWord { head: Text, tail: Text }

pub fn BrokenWord.joined(self) -> Text {
  claim result == @head + @tail

  "{@head}{@tail}"
}

pub fn BrokenWord.hyphenated(self) -> Text {
  claim result == @head + "-" + @tail

  "{@head}-{@tail}"
}

// What becomes of the end of a line when the next one is joined to it. It's `closed_up` after a
// slash, a dash or a no-break hyphen.
pub type Joint = space | closed_up | hyphen_removed | hyphen_kept | hyphen_in_doubt(Reason)

fn strip_hyphen(word: Str) -> Str? {
  word.strip_suffix("-") else word.strip_suffix("\u{2010}") else word.strip_suffix("\u{ad}")
}

// Returns what comes before the hyphen that ends a word. A dash, such as `-` or `--`, isn't one.
pub fn before_hyphen(word: Str) -> Str? {
  claim (result is not none) == is_broken(word)
  claim if result is some(stem) { stem == word.bytes[..word.size - hyphen_size(word)] }

  stem = try strip_hyphen(word)
  if stem.is_empty() or strip_hyphen(stem) is not none { none } else { stem }
}

pub fn ends_in_hyphen(line: Line) -> Bool { before_hyphen(line.last().text) is not none }

// Whether the line ends in `://`, or in a letter or a digit and then one slash, dash or no-break
// hyphen.
pub fn ends_in_slash_or_dash(line: Line) -> Bool {
  claim result == is_broken_at_slash_or_dash(last_word(line))

  word = line.last().text
  if word.ends_with("://") { return true }
  stem = word.strip_suffix("/")
    else word.strip_suffix("–")
    else word.strip_suffix("—")
    else word.strip_suffix("\u{2011}")
    else return false
  stem.char_list().last() is some(char) and is_letter_or_digit(char)
}

// Whether the word has `@`, or a full stop between two letters. No break can come between those, so
// a broken word is an address if any of its pieces is.
pub fn is_address(word: Str) -> Bool {
  // An accent may be a character of its own, and a soft hyphen doesn't show.
  chars = word.char_list().filter(char => char is not '\u{300}'..='\u{36f}' | '\u{ad}')
  for at in 1..chars.size - 1 {
    if chars[at] == '.' and unicode.is_letter(chars[at - 1]) and unicode.is_letter(chars[at + 1]) {
      return true
    }
  }

  word.has('@')
}

// The parts are whole compounds. If only the nearest pieces were looked up, `day-to-/day` would
// become `day-today`.
pub fn broken_word(above: Line, below: Line) -> BrokenWord? {
  claim (result is not none) == is_broken(last_word(above))
  claim if result is some(word) { word.is_between(above, below) }

  stem = try before_hyphen(above.last().text)
  BrokenWord { head: last_compound(stem), tail: first_compound(below.first().text) }
}

fn is_in_word(chars: [Char], at: Int) -> Bool {
  char = chars[at]
  if char == '-' { return chars.get(at + 1) != '-' }
  is_letter_or_digit(char) or char is '\u{2010}' | '\u{2011}' | '\u{ad}' | '\'' | '’'
}

fn last_compound(text: Str) -> Text {
  claim is_last_compound(result.chars.remaining(), text.chars.remaining())

  chars = text.char_list()
  var start = chars.size
  while start > 0 and is_in_word(chars, start - 1) {
    invariant 0 <= start <= chars.size
    invariant every at in start..chars.size { not parts_words(chars, at) }

    start -= 1
  }

  spec edge = start
  prove edge == 0 or parts_words(chars, edge - 1)
  while start < chars.size and not is_letter_or_digit(chars[start]) {
    invariant edge <= start <= chars.size
    invariant every at in edge..start { not is_alphanumeric(chars[at]) }

    start += 1
  }

  text_of(chars[start..])
}

fn first_compound(text: Str) -> Text {
  claim is_first_compound(result.chars.remaining(), text.chars.remaining())

  chars = text.char_list()
  var end = 0
  while end < chars.size and is_in_word(chars, end) {
    invariant 0 <= end <= chars.size
    invariant every at in 0..end { not parts_words(chars, at) }

    end += 1
  }

  spec edge = end
  prove edge == chars.size or parts_words(chars, edge)
  while end > 0 and not is_letter_or_digit(chars[end - 1]) {
    invariant 0 <= end <= edge
    invariant every at in end..edge { not is_alphanumeric(chars[at]) }

    end -= 1
  }

  text_of(chars[..end])
}

// Each part of a broken word has to have something in it to be looked up.
pub fn BrokenWord.is_whole(self) -> Bool { not @head.is_empty() and not @tail.is_empty() }

// Nobody breaks a number, so the hyphen in `2026-/2027` or `H-/5` needs no list.
fn BrokenWord.is_before_number(self) -> Bool { @tail.get(0) is some(byte) and byte.is_digit() }

pub fn judge(word: BrokenWord, side: Side, lists: WordLists) -> Joint {
  spec has_joined = lists.has(word.joined(), side)
  spec has_hyphenated = lists.has(word.hyphenated(), side)
  claim (result is :hyphen_removed) == (word.is_whole() and has_joined and not has_hyphenated)

  // A word that could be either one is never settled silently, and no word falls in two.
  claim if has_joined and has_hyphenated { result is :hyphen_in_doubt(_) }
  claim result is not :space | :closed_up

  if not word.is_whole() { return :hyphen_in_doubt(:unlisted_word) }
  match (lists.has(word.joined(), side), lists.has(word.hyphenated(), side)) {
    (true, false) => :hyphen_removed
    (false, true) => :hyphen_kept
    (true, true) => :hyphen_in_doubt(:both_spellings)
    (false, false) if word.is_before_number() => :hyphen_kept
    (false, false) => :hyphen_in_doubt(:unlisted_word)
  }
}

// What the claims mean by a broken word. It calls none of the code above.

// The size of the hyphen that ends the text, or 0 if there's none.
pub spec fn hyphen_size(text: [u8]) -> Int {
  claim 0 <= result <= text.size

  if text.ends_with("-") { return 1 }
  if text.ends_with("\u{ad}") { return 2 }
  if text.ends_with("\u{2010}") { 3 } else { 0 }
}

// It ends in just one hyphen, with something before that.
pub spec fn is_broken(word: [u8]) -> Bool {
  0 < hyphen_size(word) < word.size and hyphen_size(word[..word.size - hyphen_size(word)]) == 0
}

pub spec fn is_broken_at_slash_or_dash(word: [u8]) -> Bool {
  if word.ends_with("://") { return true }
  is_dash = word.ends_with("–") or word.ends_with("—") or word.ends_with("\u{2011}")
  (is_dash or word.ends_with("/"))
    and word[..word.size - if is_dash { 3 } else { 1 }].utf8() is some(stem)
    and stem.chars.remaining().last() is some(char)
    and is_alphanumeric(char)
}

pub spec fn last_word(line: Line) -> [u8] { line.words[line.words.size - 1].text }

pub spec fn BrokenWord.is_between(self, above: Line, below: Line) -> Bool {
  last = last_word(above)
  last[..last.size - hyphen_size(last)].utf8() is some(stem)
    and is_last_compound(@head.chars.remaining(), stem.chars.remaining())
    and is_first_compound(@tail.chars.remaining(), below.words[0].text.chars.remaining())
}

spec fn is_alphanumeric(char: Char) -> Bool {
  unicode.is_letter(char) or unicode.is_digit(char) or '\u{300}' <= char <= '\u{36f}'
}

// Anything comes between two words, apart from a letter, a digit, an apostrophe or a lone hyphen.
spec fn parts_words(text: [Char], at: Int) -> Bool {
  char = text.get(at) else return true
  match char {
    '-' => text.get(at + 1) == '-'
    '\u{2010}' | '\u{2011}' | '\u{ad}' | '\'' | '’' => false
    else => not is_alphanumeric(char)
  }
}

// It ends the text, and begins with a letter or a digit. None that's joined to it is left out.
spec fn is_last_compound(word: [Char], text: [Char]) -> Bool {
  start = text.size - word.size
  start >= 0
    and text[start..] == word
    and (word.is_empty() or is_alphanumeric(text[start]))
    and (every at in start..text.size { not parts_words(text, at) })
    and every at in 0..start {
      if is_alphanumeric(text[at]) {
        any gap in at..start { parts_words(text, gap) }
      }
    }
}

// The same, at the start of the text.
spec fn is_first_compound(word: [Char], text: [Char]) -> Bool {
  end = word.size
  word.is_prefix_of(text)
    and (word.is_empty() or is_alphanumeric(text[end - 1]))
    and (every at in 0..end { not parts_words(text, at) })
    and every at in end..text.size {
      if is_alphanumeric(text[at]) {
        any gap in end..at + 1 { parts_words(text, gap) }
      }
    }
}
