// Cuts a pair along the straight edge of its French column, if it has one. Lines that this leaves
// uncut are for gap.stet, which follows a gap that shifts.
import ./cut { Cut, max_indent }
import ./edges { Edge }
import ./labels
import ./page { Line, min_gap }
import ./sheet { Sheet }
import ./word_lists { WordLists }

// The lines have no blank one among them, but may hold several pairs whose edges differ.
pub fn cuts(lines: [Line], measured: Sheet, lists: WordLists) -> List<Cut?> {
  if cut_below_headings(lines, measured, lists) is some(whole) { return whole }
  page.split(lines, may_end_pair)
    .flat_map(pair => cut_below_headings(pair, measured, lists) else uncut(pair.size))
}

fn uncut(count: Size) -> List<Cut?> { List.filled(count, none) }

// A paragraph's last line isn't justified.
fn may_end_pair(above: Line, below: Line) -> Bool {
  (page.ends_sentence(above.text()) and labels.possible_cuts(above).size <= 1)
    or labels.find_french(below) is not none
}

fn cut_below_headings(lines: [Line], measured: Sheet, lists: WordLists) -> List<Cut?>? {
  if in_one_column(lines, measured, lists) is some(found) { return found }

  leftmost = try lines.map(line => line.start()).min()
  deepest = min(leftmost + max_indent, (measured.margin + measured.french_start) / 2)
  top = try lines.find_where(
    line => line.start() <= deepest and not labels.possible_cuts(line).is_empty()
  )
  uncut(top) + try cut_pair(lines[top..], measured, lists)
}

// A justified paragraph that has no partner is full of gaps, and none is between the columns.
fn in_one_column(lines: [Line], measured: Sheet, lists: WordLists) -> List<Cut?>? {
  is_english = lines.all(line => line.end() < measured.french_start)
  is_french = lines.all(
    line => line.start() >= measured.french_start - max_indent
      and not measured.begins_in_english(line)
  )
  if not (is_english or is_french) { return none }
  is_justified = lines.any(line => labels.possible_cuts(line).size > 1)
    and lines.all(line => line.is_stretched() or labels.possible_cuts(line).is_empty())
  if not is_justified { return none }
  lines.map(line => some(cut.by_spacing(line, if is_english { line.words.size } else { 0 }, lists)))
}

fn cut_pair(lines: [Line], measured: Sheet, lists: WordLists) -> List<Cut?>? {
  Choice { edge, guessed } = try choose_edge(lines, measured, lists)
  text_start = lines[0].words[labels.skip(lines[0], 0)].start
  var found = uncut(lines.size)
  for index, line in lines {
    one_side = if line.start() > edge.english_end { 0 } else { line.words.size }
    spaced = cut.by_spacing(line, edge.cuts.get(index) else one_side, lists)
    if guessed.has(index) {
      found[index] = Cut { ..spaced, is_certain: false }
    } else if edge.cuts.has(index) or (spaced.is_certain and fits_column(line, edge, text_start)) {
      found[index] = spaced
    }
  }

  found
}

// `guessed` has the indexes of the lines that could as well be cut in another place.
type Choice { edge: Edge, guessed: Set<Size> }

// Spacing decides, and the lists only break a tie or put the choice in doubt.
fn choose_edge(lines: [Line], measured: Sheet, lists: WordLists) -> Choice? {
  found = edges.find(lines, measured).filter(edge => edge.support + edge.support_elsewhere > 1)
  disputed = lines.map(line => cut.disputed_cuts(line, lists))
  chosen = try found.max_by(edge => (rank(edge, disputed), total_gap(edge, lines)))
  chosen_rank = rank(chosen, disputed)
  chosen_disputes = disputes(chosen, disputed)
  rivals = found.filter(edge => {
    has_advantage = disputes(edge, disputed) < chosen_disputes
      or edge.support_elsewhere > chosen.support_elsewhere
    rank(edge, disputed) == chosen_rank or (has_advantage and edge.cuts.size >= chosen.cuts.size)
  })

  var guessed = differing_lines(chosen, rivals)

  // Spaces can line up by chance where the real gap shifts.
  if 2 * chosen_disputes > chosen.cuts.size { guessed.extend(chosen.cuts.keys()) }
  Choice { edge: chosen, guessed }
}

fn rank(edge: Edge, disputed: [Set<Size>]) -> (Int, Int, Int) {
  (edge.support, edge.support_elsewhere, -disputes(edge, disputed))
}

fn total_gap(edge: Edge, lines: [Line]) -> Int {
  edge.cuts.map((index, at) => lines[index].gap_before(at)).sum()
}

fn disputes(edge: Edge, disputed: [Set<Size>]) -> Int {
  edge.cuts.count((index, at) => disputed[index].has(at))
}

// Returns the indexes of the lines that some rival would cut in another place.
fn differing_lines(chosen: Edge, rivals: [Edge]) -> Set<Size> {
  var agreeing = Map<Size, Int>()
  for rival in rivals {
    for index, at in rival.cuts {
      agreeing.get_or_insert(index, 0) += if chosen.cuts.get(index) == at { 1 } else { 0 }
    }
  }

  Set.of(agreeing.filter_map((index, count) => if count < rivals.size {
    some(index)
  } else {
    none
  }))
}

// Whether the edge shows that a line on one side of it is all in that column. A short line with a
// gap could hold both languages.
fn fits_column(line: Line, edge: Edge, text_start: Int) -> Bool {
  if labels.possible_cuts(line).is_empty() {
    return line.start() <= text_start or line.start() == edge.cell
  }

  line.start() > edge.english_end or line.end() == edge.english_end
}
