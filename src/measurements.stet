// The measurements of a notice and of its pages, and what they say about centred lines.
import ./cut { Guide, max_drift, max_indent }
import ./gap
import ./labels
import ./marks
import ./pagination { Pagination }
import ./text_lines { Line, Word, min_gap }
import ./word_lists { WordLists }

// A word that's wider than this may stick out of its column, so it doesn't mark the page's edge.
const overlong_word = 24

// The widest spacing between the words of a heading.
const max_heading_gap = 3

// `shared_edges` has the cells at which all the French could begin, and how many lines bear each
// out.
pub data Measurements { margin: Int, edge: Int, french_start: Int, shared_edges: Map<Int, Int> }

// Returns none for a blank page.
pub fn Measurements.of(lines: [Line]) -> Measurements? {
  margin = try lines.map(line => line.start()).min()
  furthest = try lines.map(line => line.end()).max()
  ordinary = lines.filter(line => line.words.all(word => word.end - word.start <= overlong_word))
  edge = ordinary.map(line => line.end()).max() else furthest

  // The space between two rules needn't be where the columns divide.
  written = lines.filter(line => not marks.is_rule(line))
  divided = written.filter(line => may_have_both_columns(line, margin))
  has_choice = divided.any(labels.has_several_cuts)
  shared_edges = if has_choice { count_shared_edges(divided, margin) } else { Map<Int, Int>() }

  // With no gap anywhere, the whole page is the left column.
  french_start =
    most_shared(shared_edges) else gap.usual_french_start(written) else (furthest + min_gap)
  Measurements { margin, edge, french_start, shared_edges }
}

// Measures one page of this notice. Returns none unless the page shows where its French begins, by
// two lines, or by one that the lists bear out.
fn Measurements.of_page(self, lines: [Line], lists: WordLists) -> Measurements? {
  own = try Measurements.of(lines)
  french = lines
    .filter(line => may_have_both_columns(line, @margin))
    .filter_map(line => own.french_on(line))
  is_listed = french.any(words => lists.finds(:french, words) and not lists.finds(:english, words))
  if french.size < 2 and not is_listed { return none }

  // A short page may have no line that reaches its edge.
  Measurements { ..own, edge: max(own.edge, min(@edge, 2 * own.french_start - own.margin)) }
}

// Returns the words after the line's plainest gap, if that's where the French usually begins and it
// isn't just the space after a sentence.
fn Measurements.french_on(self, line: Line) -> [Word]? {
  at = try (labels.find_french(line) else cut.much_widest(line))
  if line.is_sentence_space(at) or (line.words[at].start - @french_start).abs() > max_drift {
    return none
  }

  line.words[at..]
}

// The measurements that each page is read by.
pub type MeasuredPages { whole: Frozen<Measurements>, by_page: Map<Int, Frozen<Measurements>> }

// A page whose gap has moved is measured alone, and one that doesn't show its gap is taken to have
// that of the page before. Returns none for a blank notice.
pub fn MeasuredPages.of(lines: [Line], pages: Pagination, lists: WordLists) -> MeasuredPages? {
  if not pages.has_pages() {
    return MeasuredPages { whole: Frozen.of(try Measurements.of(lines)), by_page: Map() }
  }

  // Page numbers and running heads may stand anywhere, so they say nothing of the columns.
  text = lines.filter(line => pages.kind_of(line) is none)
  whole = Frozen.of(Measurements.of(text) else try Measurements.of(lines))
  var by_page = Map<Int, Frozen<Measurements>>(), current = whole
  for on_page in text.chunks_by(line => pages.page_of(line)) {
    if whole.of_page(on_page, lists) is some(own) {
      has_moved = (own.french_start - whole.french_start).abs() > max_drift
      current = if has_moved { Frozen.of(own) } else { whole }
    }

    by_page[pages.page_of(on_page[0])] = current
  }

  MeasuredPages { whole, by_page }
}

pub fn MeasuredPages.for_page(self, index: Int) -> Frozen<Measurements> {
  @by_page.get(index) else @whole
}

// Headings and footnotes can have gaps too, and run through the one between the columns.
fn may_have_both_columns(line: Line, margin: Int) -> Bool {
  if labels.find_french(line) is not none { return true }
  line.start() <= margin + max_indent
    and not marks.begins_with_any_mark(line)
    and not labels.possible_cuts(line).is_empty()
}

// For each cell that's clear all the way down a notice, counts the lines that can be cut there.
fn count_shared_edges(lines: [Line], margin: Int) -> Map<Int, Int> {
  var counts = Map<Int, Int>(), crossed = Set<Int>()
  for line in lines {
    var cells = Set<Int>()
    for at in labels.possible_cuts(line) {
      cells.extend([line.words[at].start, line.words[at].start - (line.start() - margin)])
    }

    for cell in cells { counts.increment(cell) }
    for word in line.words {
      for cell in word.start + 1..word.end + min_gap { crossed.add(cell) }
    }
  }

  counts.retain((cell, _) => not crossed.has(cell))
  counts
}

// Returns none for a tie.
fn most_shared(shared_edges: Map<Int, Int>) -> Int? {
  most = shared_edges.values().max()
  [cell] = shared_edges.keys().filter(cell => shared_edges.get(cell) == most) else return none
  cell
}

pub fn Measurements.guide(self) -> Guide {
  Guide { english_start: @margin, french_start: @french_start }
}

pub fn Measurements.begins_in_english(self, line: Line) -> Bool {
  line.start() <= @margin + max_indent
}

// The right edge is ragged, so a short line needn't be exactly in the middle. A long one has to be,
// or it could be an indented line whose columns have run together.
fn Measurements.is_centred(self, line: Line) -> Bool {
  indent = line.start() - @margin
  imbalance = (indent - (@edge - line.end())).abs()
  if indent <= max_indent {
    return indent > 0 and imbalance <= 1 and line.widest_gap() < min_gap
  }

  spans_gap = line.start() < @french_start - max_drift and line.end() >= @french_start - min_gap
  line.widest_gap() <= max_heading_gap
    and imbalance <= 2 * if spans_gap { max_indent } else { max_drift }
}

// Says which of a run of lines are centred. The first lines of a long heading fill the page, and
// are known by having the same middle as the line below.
pub fn Measurements.centred_lines(self, lines: [Line]) -> List<Bool> {
  var centred = lines.map(line => @is_centred(line))
  for index in reverse 1..lines.size {
    above = lines[index - 1]
    below = lines[index]
    has_same_middle = (above.start() + above.end() - below.start() - below.end()).abs() <= 1
    if centred[index] and has_same_middle and above.widest_gap() < min_gap {
      centred[index - 1] = true
    }
  }

  centred
}
