// Cuts a pair along the straight edge of its French column, if it has one. Lines that this leaves
// uncut are for gap.stet, which follows a gap that shifts.
import ./cut { Cut, are_honest_or_missing, max_drift, max_indent }
import ./edges { Edge }
import ./labels
import ./measurements { Measurements }
import ./text_lines { Line, min_gap }
import ./word_lists { Language, WordLists }

// Cuts what it can of a run of lines that has no blank one in it.
pub fn cuts(lines: [Line], measured: Measurements, lists: WordLists) -> List<Cut?> {
  claim are_honest_or_missing(result, lines)

  passages = text_lines.split(lines, begins_clause)
  found = passages.map(passage => cut_passage(passage, measured, lists))
  proof honest_when_joined(found, passages)
  found.flat_map(part => part)
}

// The end of a pair may open a page in just one column. With no line above to show the gap, a space
// inside it would be taken for that. Returns none unless the lines are plainly all on one side.
pub fn cuts_of_tail(lines: [Line], measured: Measurements, lists: WordLists) -> List<Cut?>? {
  claim if result is some(all) { are_honest_or_missing(all, lines) }

  may_be_english = lines.all(
    line => measured.begins_in_english(line)
      and labels.possible_cuts(line).all(at => line.is_sentence_space(at))
  )

  // French may have any spacing here, so it has to line up. A line that begins further left could
  // be indented English, with the French after its gap.
  column = try only_column(lines, measured, max_outdent: max_drift, may_be_english: may_be_english)
  cuts_for_column(lines, column, lists)
}

// Returns the column that all the lines stand in, if there's one. French may begin `max_outdent`
// cells to the left of its usual place.
fn only_column(
  lines: [Line],
  measured: Measurements,
  max_outdent: Int,
  may_be_english: Bool = true,
) -> Language? {
  if may_be_english and lines.all(line => line.end() < measured.french_start) { return :english }
  is_french = lines.all(
    line => line.start() >= measured.french_start - max_outdent
      and not measured.begins_in_english(line)
  )
  if is_french { :french } else { none }
}

fn cuts_for_column(lines: [Line], column: Language, lists: WordLists) -> List<Cut?> {
  claim are_honest_or_missing(result, lines)

  lines.map(line => {
    at = if column == :english { line.words.size } else { 0 }
    some(cut.by_spacing(line, at, lists))
  })
}

// A passage may hold several pairs, whose edges differ.
fn cut_passage(lines: [Line], measured: Measurements, lists: WordLists) -> List<Cut?> {
  claim are_honest_or_missing(result, lines)

  if cut_below_headings(lines, measured, lists) is some(whole) { return whole }
  pairs = text_lines.split(lines, (above, _) => may_end_pair(above))
  found =
    pairs.map(pair => cut_below_headings(pair, measured, lists) else cut_at_label(pair, lists))
  proof honest_when_joined(found, pairs)
  found.flat_map(part => part)
}

proof fn honest_when_joined(found: [List<Cut?>], parts: [[Line]]) {
  require found.size == parts.size,
    every index, part in parts { are_honest_or_missing(found[index], part) }
  claim are_honest_or_missing(found.flat_map(part => part), parts.flat_map(part => part))

  if not parts.is_empty() {
    honest_when_joined(found[..parts.size - 1], parts[..parts.size - 1])
  }
}

fn uncut(count: Size) -> List<Cut?> { List.filled(count, none) }

// The clause above may end with `;`, or with `, and`.
fn begins_clause(above: Line, line: Line) -> Bool {
  labels.find_french(line) is not none
    and (may_be_last_line(above) or labels.find_french(above) is not none)
    and above.words.last_items(2)
      .any(word => text_lines.ends_sentence(word.text) or word.text.ends_with(","))
}

fn may_end_pair(line: Line) -> Bool {
  may_be_last_line(line) and text_lines.ends_sentence(line.text())
}

// A paragraph's last line isn't justified.
fn may_be_last_line(line: Line) -> Bool { not labels.has_several_cuts(line) }

// A clause that has no edge still begins at its French label.
fn cut_at_label(lines: [Line], lists: WordLists) -> List<Cut?> {
  claim are_honest_or_missing(result, lines)

  var found = uncut(lines.size)
  first = lines[0]
  if labels.find_french(first) is some(at) and not cut.disputed_cuts(first, lists).has(at) {
    is_certain = labels.possible_cuts(first).size == 1
      or (labels.are_set_alike(first, at)
        and lines[1..].first_items(1).all(below => leaves_gap_at(below, first.words[at].start)))
    found[0] = Cut { at, is_certain }
  }

  found
}

// Whether the line could have its own gap near this cell, or ends before it and has none.
fn leaves_gap_at(line: Line, cell: Int) -> Bool {
  at = line.words.partition_point(word => word.end < cell)
  if at == line.words.size { return not may_hold_both(line) }
  line.words[at].start >= cell - max_drift
}

// Whether the line has a gap that justification doesn't explain.
fn may_hold_both(line: Line) -> Bool {
  not (labels.possible_cuts(line).is_empty() or line.is_stretched())
}

// Returns none if the lines have no edge. Any headings at the top are left uncut.
fn cut_below_headings(lines: [Line], measured: Measurements, lists: WordLists) -> List<Cut?>? {
  claim if result is some(all) { are_honest_or_missing(all, lines) }

  if in_one_column(lines, measured, lists) is some(found) { return found }

  leftmost = try lines.map(line => line.start()).min()
  deepest = min(leftmost + max_indent, (measured.margin + measured.french_start) / 2)
  top = try lines.find_where(
    line => line.start() <= deepest and not labels.possible_cuts(line).is_empty()
  )
  uncut(top) + try cut_pair(lines[top..], measured, lists)
}

// A justified paragraph that has no partner is full of gaps, and none is between the columns.
fn in_one_column(lines: [Line], measured: Measurements, lists: WordLists) -> List<Cut?>? {
  claim if result is some(all) { are_honest_or_missing(all, lines) }

  // Its French may begin further left than a tail's, since no line here may have a gap that could
  // be the one between the columns.
  column = try only_column(lines, measured, max_outdent: max_indent)
  is_justified = lines.any(labels.has_several_cuts) and not lines.any(may_hold_both)
  if is_justified { cuts_for_column(lines, column, lists) } else { none }
}

fn cut_pair(lines: [Line], measured: Measurements, lists: WordLists) -> List<Cut?>? {
  claim if result is some(all) { are_honest_or_missing(all, lines) }

  Choice { edge, guessed } = try choose_edge(lines, measured, lists)
  text_start = lines[0].words[labels.skip(lines[0], 0)].start
  has_wide_spaces = lines.any(labels.has_several_cuts)
  var found = uncut(lines.size)
  for index, line in lines {
    one_side = if line.start() > edge.english_end { 0 } else { line.words.size }
    spaced = cut.by_spacing(line, edge.cuts.get(index) else one_side, lists)

    // A line that the lists object to is left uncut, so that they can look for its gap. But a
    // justified one would be cut at one of its own spaces, so it stays whole, with its doubt.
    is_justified = has_wide_spaces
      and (line.is_stretched() or (line.words.size == 2 and line.widest_gap() >= min_gap))
    if guessed.has(index) {
      found[index] = Cut { ..spaced, is_certain: false }
    } else if edge.cuts.has(index)
        or ((spaced.is_certain or is_justified)
          and fits_column(line, edge, text_start, has_wide_spaces)) {
      found[index] = spaced
    }
  }

  found
}

// `guessed` has the indexes of the lines that could as well be cut in another place.
type Choice { edge: Edge, guessed: Set<Size> }

// Spacing decides, and the lists only break a tie or put the choice in doubt.
fn choose_edge(lines: [Line], measured: Measurements, lists: WordLists) -> Choice? {
  claim if result is some(choice) { edges.are_at_gaps(choice.edge.cuts, lines) }

  found = candidates(lines, measured, lists)
  chosen = try found.max_by(candidate => (candidate.rank(), candidate.total_gap))
  contenders =
    found.filter(candidate => candidate.can_match(chosen)).map(candidate => candidate.edge)
  var guessed = differing_lines(chosen.edge, contenders)

  // Spaces can line up by chance where the real gap shifts.
  if 2 * chosen.disputes > chosen.edge.cuts.size { guessed.extend(chosen.edge.cuts.keys()) }
  if may_share_indent(lines, chosen.edge, lists) { guessed.add(0) }
  Choice { edge: chosen.edge, guessed }
}

// Whether the French could be indented or hang as its English does, though the edge says that it
// doesn't. The first line has to have a gap about there, which the lists aren't against.
fn may_share_indent(lines: [Line], edge: Edge, lists: WordLists) -> Bool {
  (some(first_cut), some(second_cut)) = (edge.cuts.get(0), edge.cuts.get(1)) else return false
  first = lines[0]
  expected = lines[1].words[second_cut].start + first.start() - lines[1].start()
  near =
    labels.possible_cuts(first).filter(at => (first.words[at].start - expected).abs() <= max_drift)
  not near.has(first_cut) and near.any(at => not cut.disputed_cuts(first, lists).has(at))
}

// `disputes` counts the lines that the lists would cut in another place.
type Candidate { edge: Edge, disputes: Int, total_gap: Int }

fn Candidate.rank(self) -> (Int, Int, Bool, Int) {
  (@edge.support, @edge.support_elsewhere, @edge.is_straight, -@disputes)
}

// Whether this ranks as high as the best, or cuts as many lines and is better in some way.
fn Candidate.can_match(self, best: Candidate) -> Bool {
  if @rank() == best.rank() { return true }
  if @edge.cuts.size < best.edge.cuts.size { return false }
  if @disputes != best.disputes { return @disputes < best.disputes }
  @edge.cuts.size > 1
    and (@edge.support_elsewhere, @total_gap) > (best.edge.support_elsewhere, best.total_gap)
    and (@edge.support == best.edge.support
      or @edge.support_elsewhere > best.edge.support_elsewhere)
}

// Any gap on the first line is an edge if the other lines are short, so more has to speak for it.
fn candidates(lines: [Line], measured: Measurements, lists: WordLists) -> List<Candidate> {
  claim every candidate in result { edges.are_at_gaps(candidate.edge.cuts, lines) }

  var found = edges.find(lines, measured).filter(edge => edge.support + edge.support_elsewhere > 1)
  if lines.get(1) is some(second) and may_hold_both(second) {
    found.retain(edge => edge.cuts.size > 1 or edge.english_end <= second.end())
  }

  disputed = lines.map(line => cut.disputed_cuts(line, lists))
  found.map(edge => Candidate {
    edge,
    disputes: edge.cuts.count((index, at) => disputed[index].has(at)),
    total_gap: edge.cuts.map((index, at) => lines[index].gap_before(at)).sum(),
  })
}

// Returns the indexes of the lines that some rival would cut in another place.
fn differing_lines(chosen: Edge, rivals: [Edge]) -> Set<Size> {
  var agreeing = Map<Size, Int>()
  for rival in rivals {
    for index, at in rival.cuts {
      agreeing.get_or_insert(index, 0) += if chosen.cuts.get(index) == at { 1 } else { 0 }
    }
  }

  agreeing.retain((_, count) => count < rivals.size)
  Set.of(agreeing.keys())
}

// Whether the edge shows that a line on one side of it is all in that column. A line with a gap
// could hold both languages, unless it's justified like the others in its pair.
fn fits_column(line: Line, edge: Edge, text_start: Int, has_wide_spaces: Bool) -> Bool {
  if line.start() > edge.english_end {
    return line.start() == edge.cell or line.widest_gap() >= min_gap
  }

  is_plain =
    labels.possible_cuts(line).is_empty() and (line.widest_gap() < min_gap or has_wide_spaces)
  if is_plain {
    line.start() <= text_start
  } else {
    has_wide_spaces and line.end() == edge.english_end
  }
}
