// Decides where a pair begins with no blank line above it. A clause needs nothing here, since
// blocks.stet never lets one stay in the pair above.
import ./blocks { Row }
import ./cut { max_indent }
import ./footnotes
import ./text_lines { Line }
import ./unfinished_columns { Unfinished }

// Returns the indexes of the rows of a run that begin a pair, in no order.
pub fn find(rows: [Row], has_pages: Bool) -> List<Int> {
  below_short_lines(rows) + footnotes.paired_starts(rows, has_pages)
}

// Both columns above have to have ended a sentence, and one has to have stopped short, or a row is
// just the next line of its paragraph.
fn below_short_lines(rows: [Row]) -> List<Int> {
  paired = rows.filter(row => row.placement.kind == :pair)
  english_width = widest(paired.filter_map(row => row.english()))
  french_width = widest(paired.filter_map(row => row.french()))
  var starts = List<Int>()
  for index in 1..rows.size {
    if rows[index].placement.kind != :pair { continue }
    english = rows[index].english() else continue
    french = rows[index].french() else continue
    above = rows[index - 1]
    is_short = stops_short(above.english(), english, english_width)
      or stops_short(above.french(), french, french_width)
    if is_short and not Unfinished.on(above).is_either() { starts.push(index) }
  }

  starts
}

// A line of one word is left out, as it may be wider than its column.
fn widest(column: [Line]) -> Int {
  column.filter(line => line.words.size > 1).map(line => line.width()).max() else 0
}

fn stops_short(above: Line?, below: Line, width: Int) -> Bool {
  line = above else return true
  next_word = below.first().end - below.first().start
  line.width() + 1 + next_word + max_indent <= width
}

// A clause always begins a pair, but below two unfinished sentences its label may be a
// cross-reference.
pub fn may_be_same_clause(above: Row, row: Row) -> Bool {
  row.begins_clause() and Unfinished.on(above).are_both()
}
