// A column is unfinished if it has text that hasn't ended a sentence. That bears on what may follow
// it: a heading, a new pair, or more of it on the next page.
import ./blocks { Row }
import ./text_lines { Word, ends_sentence }

pub fn is_unfinished(column: [Word]) -> Bool {
  not column.is_empty() and not ends_sentence(column.map(word => word.text).join(" "))
}

// Which columns of a pair are unfinished.
pub data Unfinished { english: Bool = false, french: Bool = false }

// Looks at this row alone. Shared text has no columns.
pub fn Unfinished.on(row: Row) -> Unfinished {
  if row.placement.kind != :pair { return Unfinished {} }
  Unfinished {
    english: is_unfinished(row.english_words()),
    french: is_unfinished(row.french_words()),
  }
}

// Looks at each column's last text, below any shared text among the rows. A column that has none
// stays as it was `before`.
pub fn Unfinished.after(rows: [Row], before: Unfinished = Unfinished {}) -> Unfinished {
  shared = rows.find_last_where(row => row.placement.kind != :pair)
  paired = if shared is some(at) { rows[at + 1..] } else { rows }
  english = paired.last_where(row => not row.english_words().is_empty())
  french = paired.last_where(row => not row.french_words().is_empty())
  Unfinished {
    english: if english is some(row) { is_unfinished(row.english_words()) } else { before.english },
    french: if french is some(row) { is_unfinished(row.french_words()) } else { before.french },
  }
}

pub fn Unfinished.is_either(self) -> Bool { @english or @french }
pub fn Unfinished.are_both(self) -> Bool { @english and @french }
