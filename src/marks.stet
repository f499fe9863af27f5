// Recognizes a rule, and the marks that may open a footnote, from one line alone. footnotes.stet
// decides what's a footnote.
import ./text_lines { Line, Word, is_digits, min_gap }

// A rule may be drawn once, or once in each column.
pub fn is_rule(line: Line) -> Bool {
  (line.words.size == 1 or (line.words.size == 2 and line.gap_before(1) >= min_gap))
    and line.words.all(is_drawn)
}

// Whether the word is three or more of the same stroke.
fn is_drawn(word: Word) -> Bool {
  strokes = word.text.char_list()
  strokes.size >= 3
    and strokes[0] is '-' | '_' | '=' | '—' | '─'
    and strokes.all(stroke => stroke == strokes[0])
}

// As `*`, `†` and `¹` are.
pub fn begins_with_sign(line: Line) -> Bool {
  text_lines.is_note_sign(line.first().text.char_list()[0])
}

// A sign, or a number as in `[1]`, can mark a footnote anywhere on a page.
pub fn begins_with_clear_mark(line: Line) -> Bool {
  begins_with_sign(line) or is_note_number_between(line.first().text, "[", "]")
}

// This also allows `1`, `1.` and `(1)`, though clauses are numbered so too.
pub fn begins_with_any_mark(line: Line) -> Bool {
  word = line.first().text
  begins_with_clear_mark(line)
    or is_note_number_between(word, "(", ")")
    or is_note_number(word.trim_suffix("."))
}

fn is_note_number_between(word: Str, open: Str, close: Str) -> Bool {
  word.starts_with(open)
    and word.ends_with(close)
    and is_note_number(word.trim_prefix(open).trim_suffix(close))
}

// A year that happens to begin a line isn't a mark.
fn is_note_number(text: Str) -> Bool { text.size <= 3 and is_digits(text) }
