// The measurements of a whole notice, and what they say about centred lines.
import ./cut { Guide, max_drift, max_indent }
import ./gap
import ./page { Line, min_gap }

// A word that's wider than this may stick out of its column, so it doesn't mark the page's edge.
const overlong_word = 24

// The widest spacing between the words of a heading.
const max_heading_gap = 3

pub data Sheet { margin: Int, edge: Int, french_start: Int }

// Returns none for a blank page.
pub fn Sheet.of(lines: [Line]) -> Sheet? {
  margin = try lines.map(line => line.start()).min()
  furthest = try lines.map(line => line.end()).max()
  ordinary = lines.filter(line => line.words.all(word => word.end - word.start <= overlong_word))
  edge = ordinary.map(line => line.end()).max() else furthest

  // With no gap anywhere, the whole page is the left column.
  Sheet { margin, edge, french_start: gap.usual_french_start(lines) else (furthest + min_gap) }
}

pub fn Sheet.guide(self) -> Guide {
  Guide { english_start: @margin, french_start: @french_start }
}

// The right edge is ragged, so a short line needn't be exactly in the middle. A long one has to be,
// or it could be an indented line whose columns have run together.
fn Sheet.is_centred(self, line: Line) -> Bool {
  indent = line.start() - @margin
  imbalance = (indent - (@edge - line.end())).abs()
  if indent <= max_indent {
    return indent > 0 and imbalance <= 1 and line.widest_gap() < min_gap
  }

  spans_gap = line.start() < @french_start - max_drift and line.end() >= @french_start - min_gap
  line.widest_gap() <= max_heading_gap
    and imbalance <= 2 * if spans_gap { max_indent } else { max_drift }
}

// Says which of a run of lines are centred. The first lines of a long heading fill the page, and
// are known by having the same middle as the line below.
pub fn Sheet.centred_lines(self, lines: [Line]) -> List<Bool> {
  var centred = lines.map(line => @is_centred(line))
  for index in reverse 1..lines.size {
    above = lines[index - 1]
    below = lines[index]
    has_same_middle = (above.start() + above.end() - below.start() - below.end()).abs() <= 1
    if centred[index] and has_same_middle and above.widest_gap() < min_gap {
      centred[index - 1] = true
    }
  }

  centred
}
