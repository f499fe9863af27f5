// Recognizes the labels that open clauses, such as `1.`, `3(1)`, `(f)`, `f)` and `(iv)`. The space
// after one may be wider than the gap between the columns.
import unicode
import ./text_lines { Line, Word, is_digits, min_gap }
import ./word_lists { is_letter_or_digit }

// A wider gap than this no longer ties a label to the text after it.
const max_label_gap = 8

const punctuation = ascii_set("().[]")

// Returns what a label says, so that `(f)` and `f)` are equal, or none if the word isn't one. A
// bullet or a footnote's sign counts as a label.
fn numbering(word: Str) -> List<Str>? {
  if is_bullet(word) or is_sign(word) { return [word] }
  if not word[0].is_digit() and word.find_in(punctuation) is none { return none }
  parts = word.trim_suffix("°").split_in(punctuation).filter(part => not part.is_empty())
  if not parts.is_empty() and parts.all(is_numeral) { parts } else { none }
}

fn is_bullet(word: Str) -> Bool {
  word.chars.all(char => char is '•' | '·' | '‣' | '⁃' | '-' | '–' | '—' | '\u{25a0}'..='\u{25ff}')
    and word.char_count() == 1
}

// As in `†`, `**` and `¹²`.
fn is_sign(word: Str) -> Bool {
  first = word.chars.first() else return false
  text_lines.is_note_sign(first)
    and (word.chars.all(char => char == first) or word.chars.all(text_lines.is_superscript))
}

// As in `12`, `12A`, `f`, `ff` and `iv`.
fn is_numeral(part: Str) -> Bool {
  letters = part.trim_chars(ascii_set("0123456789")).lower_ascii()
  letters.bytes.all(letter => letter is 'i' | 'v' | 'x')
    or letters.bytes.all(letter => letter.is_letter() and letter == letters[0])
}

pub fn is_label(word: Str) -> Bool { numbering(word) is not none }

// Whether both columns of a line open with the same label, each with text after it.
pub fn open_same_clause(english: [Word], french: [Word]) -> Bool {
  clause_numbering(english) is some(left) and clause_numbering(french) == left
}

// Whether both columns open with the same sign, closed up to its text as in `¹See`.
pub fn open_with_closed_up_sign(english: [Word], french: [Word]) -> Bool {
  closed_up_sign(english) is some(left) and closed_up_sign(french) == left
}

fn closed_up_sign(column: [Word]) -> Str? {
  (sign, text) = unicode.split_prefix_where((try column.first()).text, text_lines.is_note_sign)
  if is_sign(sign) and text.chars.any(is_letter_or_digit) { sign } else { none }
}

// Whether the column opens a clause that's labelled with digits or letters.
pub fn is_numbered(column: [Word]) -> Bool {
  clause_numbering(column) is some(parts) and parts.all(is_numeral)
}

// A bare number or a year may just happen to begin a line, so neither counts here.
fn clause_numbering(column: [Word]) -> List<Str>? {
  (label, held) = split_held(try column.first())
  if label.is_empty() or (held.is_empty() and column.size == 1) { return none }
  parts = try numbering(label)
  is_year = parts is [only] and only.size == 4 and is_digits(only)
  if is_year or is_digits(label) { none } else { parts }
}

// A no-break space may hold a label to its text, in one word.
fn split_held(word: Word) -> (Str, Str) {
  unicode.split_prefix_where(word.text, char => not char.is_space())
}

// Whether the column begins at this cell, or the text after one of its opening labels does.
pub fn text_begins_at(column: [Word], cell: Int) -> Bool {
  for word in column {
    if word.start == cell { return true }
    (label, held) = split_held(word)
    if label.is_empty() or not is_label(label) { return false }
    if not held.is_empty() { return word.start + unicode.display_width(label) + 1 == cell }
  }

  false
}

// Returns the index of the first word from `from` on that isn't a label of the text after it.
pub fn skip(line: Line, from: Size) -> Size {
  var at = from
  while at + 1 < line.words.size
      and line.gap_before(at + 1) <= max_label_gap
      and is_label(line.words[at].text) {
    at += 1
  }

  at
}

// Returns the indexes of the words that follow a gap, apart from the one after the opening label.
pub fn possible_cuts(line: Line) -> List<Size> {
  claim every at in result { not line.is_tight_at(at) }

  var cuts = List<Size>()
  for at in skip(line, 0) + 1..line.words.size {
    if line.gap_before(at) >= min_gap { cuts.push(at) }
  }

  cuts
}

pub fn has_several_cuts(line: Line) -> Bool { possible_cuts(line).size > 1 }

// Returns the index of the French label, if the line opens a clause in both languages. English
// that ends in `section 4.` looks much the same, so the label has to be the only one that repeats
// the English label, or else follow the first gap and be set off as the English one is.
pub fn find_french(line: Line) -> Size? {
  claim if result is some(at) { not line.is_tight_at(at) }

  english = try numbering(line.first().text)
  cuts = possible_cuts(line).filter(at => at + 1 < line.words.size)
  repeats = cuts.filter(
    at => numbering(line.words[at].text) == english
      and numbering(line.words[at + 1].text) != english
  )
  if not repeats.is_empty() {
    return if repeats.size == 1 { repeats[0] } else { none }
  }

  first = try cuts.first()
  are_set_off = line.gap_before(1) >= min_gap and line.gap_before(first + 1) >= min_gap
  is_near_margin = 3 * (line.words[first].start - line.start()) < line.width()
  if are_set_off and not is_near_margin and skip(line, first) > first { first } else { none }
}

// Whether the French label is spaced as the English one is, or its text is as far from its start.
pub fn are_set_alike(line: Line, french: Size) -> Bool {
  line.gap_before(1) == line.gap_before(french + 1)
    or line.words[1].start - line.start() == line.words[french + 1].start - line.words[french].start
}

// Whether a cut would give the English a second copy of its label, which may be the French one.
pub fn is_repeated_before(line: Line, at: Size) -> Bool {
  2 < at < line.words.size
    and line.gap_before(1) >= min_gap
    and numbering(line.first().text) is some(english)
    and numbering(line.words[at - 1].text) == english
    and are_set_alike(line, at - 1)
}
