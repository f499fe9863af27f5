// A title is a pair of one line, with a rule in each column that begins and ends where its text
// does. It's never unfinished, and its underline makes nothing a footnote.
import ./blocks { Row }
import ./pagination { Pagination }
import ./text_lines { Line }

// `above` has the two rows before the rule, or as many as there are.
pub fn is_underline(rule: Line, above: [Row], pages: Pagination) -> Bool {
  title = above.last() else return false
  (some(english), some(french)) = (title.english(), title.french()) else return false
  [left, right] = rule.words else return false
  title.placement.kind == :pair
    and (above.size == 1 or blocks.is_boundary(above[0], title))
    and pages.touch(title.line, rule)
    and (left.start, left.end) == (english.start(), english.end())
    and (right.start, right.end) == (french.start(), french.end())
}
