// Finds the straight edges along which a pair's French column could begin, from spacing alone.
// The width of a gap counts for little here, since justified text has wide spaces of its own.
import ./cut { Guide, max_drift, max_indent }
import ./labels
import ./measurements { Measurements }
import ./text_lines { Line, min_gap }

// How the French lines up. Each number is a cell.
type Shape =
  | flush(Int)      // Every line begins there.
  | indented(Int)   // Every line is indented from there, as far as its English is from the margin.
  | labelled(Int)   // The text begins there, and labels hang to the left.
  | justified(Int)  // The English ends there, and the French may wander.

// `cuts` has the number of English words on each line that's in both columns, by the line's index.
// `support` counts the lines and labels that bear the edge out, and `support_elsewhere` the lines
// in the rest of the notice that do. `is_straight` is false if only the English lines up.
pub data Edge {
  cell: Int,
  is_straight: Bool,
  cuts: Map<Size, Size>,
  english_end: Int,
  support: Int,
  support_elsewhere: Int,
}

pub spec fn are_at_gaps(cuts: Map<Size, Size>, lines: [Line]) -> Bool {
  every index, at in cuts { index < lines.size and not lines[index].is_tight_at(at) }
}

// Returns each edge that cuts the first line, and that no line runs through.
pub fn find(lines: [Line], measured: Measurements) -> List<Edge> {
  claim every edge in result { are_at_gaps(edge.cuts, lines) }

  outline = Outline.of(lines)
  var found = List<Edge>()
  for shape, cuts in lined_up_cuts(lines, measured.margin) {
    all_cuts = if shape is :justified(end) {
      outline.justified_cuts(cuts, end) else continue
    } else {
      cuts
    }

    if outline.edge(shape, all_cuts, measured) is some(edge) { found.push(edge) }
  }

  found
}

fn lined_up_cuts(lines: [Line], margin: Int) -> Map<Shape, Map<Size, Size>> {
  claim every _, cuts in result { are_at_gaps(cuts, lines) }

  var found = Map<Shape, Map<Size, Size>>()
  for index, line in lines {
    for (shape, at) in shapes_of(line, margin) {
      if index == 0 or found.has(shape) { found.get_or_insert(shape, Map()).put(index, at) }
    }
  }

  found
}

// Pairs each possible cut with each shape that it would be part of.
fn shapes_of(line: Line, margin: Int) -> List<(Shape, Size)> {
  claim every each in result { not line.is_tight_at(each.1) }

  var shapes = List<(Shape, Size)>()
  for at in labels.possible_cuts(line) {
    cell = line.words[at].start
    indent = line.start() - margin
    shapes += [(:flush(cell), at), (:indented(cell - indent), at), (:labelled(cell), at)]
    shapes.push((:justified(line.words[at - 1].end), at))
  }

  // The French may have a label though the English has none.
  if (labels.find_french(line) else cut.much_widest(line)) is some(at) {
    for text in at + 1..=labels.skip(line, at) {
      shapes.push((:labelled(line.words[text].start), at))
    }
  }

  shapes
}

// What each edge is tested against. It's measured once, as a long line can have many edges.
type Outline {
  lines: [Line],
  longest_first: List<Size>,
  deepest_start: Int,
  justified_ends: Map<Int, Int>,
  french_labels: List<Size?>,
  first_wide_cut: Size?,
  has_several_gaps: Bool,
}

fn Outline.of(lines: [Line]) -> Outline {
  var deepest_start = 0, justified_ends = Map<Int, Int>()
  for line in lines {
    deepest_start = max(deepest_start, line.start())
    if line.is_stretched() { justified_ends.increment(line.end()) }
  }

  Outline {
    lines,
    longest_first: List
      .filled_by(lines.size, index => Size(index))
      .sorted_by(index => -lines[index].end()),
    deepest_start,
    justified_ends,
    french_labels: lines.map(labels.find_french),
    first_wide_cut: cut.much_widest(lines[0]),
    has_several_gaps: lines.any(labels.has_several_cuts),
  }
}

// Adds the cut of the paragraph's last line, which stops short of `end`. Returns none unless the
// lines are justified, and their French only wanders.
fn Outline.justified_cuts(self, take cuts: Map<Size, Size>, end: Int) -> Map<Size, Size>? {
  claim if are_at_gaps(old cuts, @lines) and result is some(all) { are_at_gaps(all, @lines) }

  if cuts.size < 2 or not @has_several_gaps { return none }
  if @lines.get(cuts.size) is some(last) {
    at = last.words.partition_point(word => word.end <= end)
    if 0 < at < last.words.size and last.words[at].start >= end + min_gap {
      cuts.put(cuts.size, at)
    }
  }

  offsets = cuts.map((index, at) => @lines[index].words[at].start - @lines[index].start())
  for index in 1..offsets.size {
    if (offsets[index] - offsets[index - 1]).abs() > max_drift { return none }
  }

  cuts
}

// A line that begins left of the French above it could be indented English, with a gap of its own.
fn Outline.may_be_outdented(self, line: Line, cell: Int) -> Bool {
  line.widest_gap() < min_gap
    or (@has_several_gaps and (line.start() == cell or line.is_stretched()))
}

// Returns none unless each line that has no cut stands in one of the columns.
fn Outline.edge(self, shape: Shape, cuts: Map<Size, Size>, measured: Measurements) -> Edge? {
  claim if result is some(edge) { identical(edge.cuts, cuts) }

  var english_end = 0, french_start = Int.max_value(), last_start = 0, support = 0
  for index, at in cuts {
    english_end = max(english_end, @lines[index].words[at - 1].end)
    last_start = @lines[index].words[at].start
    french_start = min(french_start, last_start)
    if @french_labels[index] == at { support += 1 }
  }

  // A short line that begins this far along is French, so the edge can't be to its right.
  is_past_french = @deepest_start < english_end + min_gap
    and @deepest_start - @lines[0].start() > french_start - @deepest_start
  if french_start < english_end + min_gap or is_past_french { return none }

  (cell, expected_start) = match shape {
    :flush(cell) | :labelled(cell) => (cell, cell)
    :indented(cell) => (cell, last_start)
    :justified(_) => (last_start, last_start)
  }

  // One line of English can't show that the paragraphs have a hanging indent, so that's allowed if
  // something else speaks for the edge.
  support_elsewhere = max((measured.shared_edges.get(cell) else 0) - cuts.size, 0)
  may_hang = cuts.size == 1 and (support_elsewhere > 0 or cuts.get(0) == @first_wide_cut)
  rightmost = expected_start + if may_hang or shape is :justified(_) { max_indent } else { 0 }
  leftmost = max(english_end + min_gap, expected_start - max_indent)
  guide = Guide { english_start: measured.margin, french_start }
  for index in @longest_first {
    line = @lines[index]
    if line.end() + min_gap <= french_start { break }
    if not cuts.has(index) and guide.is_overrun_by(line) { continue }
    is_french = leftmost <= line.start() <= rightmost
      and not measured.begins_in_english(line)
      and (line.start() >= expected_start or @may_be_outdented(line, cell))
    if not (cuts.has(index) or is_french) { return none }
    support += 1
  }

  support += @justified_ends.get(english_end) else 0
  Edge {
    cell,
    is_straight: shape is not :justified(_),
    cuts,
    english_end,
    support,
    support_elsewhere,
  }
}
