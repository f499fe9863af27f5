// Decides whether a hyphen at the end of a line belongs to its word.
import unicode
import ./doubts { Reason }
import ./page { Line }
import ./word_lists { Side, WordLists, is_letter_or_digit }

// The two parts of a word, without the hyphen between them or the punctuation around them.
pub data BrokenWord { head: Text, tail: Text }

pub fn BrokenWord.joined(self) -> Text { "{@head}{@tail}" }
pub fn BrokenWord.hyphenated(self) -> Text { "{@head}-{@tail}" }

// What becomes of the end of a line when the next one is joined to it.
pub type Joint = space | hyphen_removed | hyphen_kept | hyphen_in_doubt(Reason)

pub fn is_hyphen(char: Char) -> Bool { char is '-' | '\u{2010}' | '\u{ad}' }

fn is_in_word(char: Char) -> Bool {
  is_letter_or_digit(char) or is_hyphen(char) or char is '\u{2011}' | '\'' | '’'
}

// Returns what comes before the hyphen that ends a word. A dash, such as `-` or `--`, isn't one.
pub fn before_hyphen(word: Str) -> Str? {
  (stem, hyphens) = unicode.split_suffix_where(word, is_hyphen)
  if stem.is_empty() or hyphens.char_count() != 1 { none } else { stem }
}

pub fn ends_in_hyphen(line: Line) -> Bool { before_hyphen(line.last().text) is not none }

// The parts are whole compounds. If only the nearest pieces were looked up, `day-to-/day` would
// become `day-today`.
pub fn broken_word(above: Line, below: Line) -> BrokenWord? {
  stem = try before_hyphen(above.last().text)
  left = stem.replace("--", "—")
  right = below.first().text.replace("--", "—")
  head = unicode.split_suffix_where(left, is_in_word).1
  tail = unicode.split_prefix_where(right, is_in_word).0
  BrokenWord {
    head: unicode.split_prefix_where(head, char => not is_letter_or_digit(char)).1,
    tail: unicode.split_suffix_where(tail, char => not is_letter_or_digit(char)).0,
  }
}

// Each part of a broken word has to have something in it to be looked up.
pub fn BrokenWord.is_whole(self) -> Bool { not @head.is_empty() and not @tail.is_empty() }

// Nobody breaks a number, so the hyphen in `2026-/2027` or `H-/5` needs no list.
fn BrokenWord.is_before_number(self) -> Bool { @tail.get(0) is some(byte) and byte.is_digit() }

pub fn judge(word: BrokenWord, side: Side, lists: WordLists) -> Joint {
  spec has_joined = lists.has(word.joined(), side)
  spec has_hyphenated = lists.has(word.hyphenated(), side)
  claim (result is :hyphen_removed) == (word.is_whole() and has_joined and not has_hyphenated)

  // A word that could be either one is never settled silently, and no word falls in two.
  claim if has_joined and has_hyphenated { result is :hyphen_in_doubt(_) }
  claim result is not :space

  if not word.is_whole() { return :hyphen_in_doubt(:unlisted_word) }
  match (lists.has(word.joined(), side), lists.has(word.hyphenated(), side)) {
    (true, false) => :hyphen_removed
    (false, true) => :hyphen_kept
    (true, true) => :hyphen_in_doubt(:both_spellings)
    (false, false) if word.is_before_number() => :hyphen_kept
    (false, false) => :hyphen_in_doubt(:unlisted_word)
  }
}
