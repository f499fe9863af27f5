// Recognizes footnotes, and the rule that's drawn above them.
import ./page { Line, Word, min_gap }

// A rule may be drawn once, or once in each column.
pub fn is_rule(line: Line) -> Bool {
  (line.words.size == 1 or (line.words.size == 2 and line.gap_before(1) >= min_gap))
    and line.words.all(is_drawn)
}

// Whether the word is three or more of the same stroke.
fn is_drawn(word: Word) -> Bool {
  strokes = word.text.char_list()
  strokes.size >= 3
    and strokes[0] is '-' | '_' | '=' | '—' | '─'
    and strokes.all(stroke => stroke == strokes[0])
}

// As `*`, `†` and `¹` are.
pub fn begins_with_sign(line: Line) -> Bool { page.is_note_mark(line.first().text.char_list()[0]) }

// Paragraphs are numbered `1.` and `(1)` too, so those are only a footnote's mark below a rule.
pub fn begins_with_mark(line: Line, is_below_rule: Bool) -> Bool {
  word = line.first().text
  if begins_with_sign(line) or is_number_between(word, "[", "]") { return true }
  is_below_rule and (is_number_between(word, "(", ")") or is_number(word.trim_suffix(".")))
}

fn is_number_between(word: Str, open: Str, close: Str) -> Bool {
  word.starts_with(open)
    and word.ends_with(close)
    and is_number(word.trim_prefix(open).trim_suffix(close))
}

// A year that happens to begin a line isn't a mark.
fn is_number(text: Str) -> Bool {
  1 <= text.size <= 3 and text.bytes.all(byte => byte.is_digit())
}
