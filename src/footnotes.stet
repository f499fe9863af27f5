// Decides what's a footnote. One that's shared is found among the lines, before there are any
// blocks. One that has English beside French is read as a pair, and is told from the text later.
import ./blocks { Block, Placement, Row }
import ./cut { max_indent }
import ./labels
import ./marks
import ./pagination { Pagination }
import ./runs { Run }
import ./text_lines { Line }

// Where a line stands on its page. Each page begins in the `body`. Footnotes are expected
// `below_rule`, and that turns to `among_pairs` at the first pair there.
//
// A plain number marks a shared note only `below_rule`, since it isn't yet known whether a pair is
// a note or more of the text. By the time that pairs are judged, that is known, so for them a rule
// counts until a pair of text.
pub type Zone = body | below_rule | among_pairs

pub fn Zone.below(self, placement: Placement) -> Zone {
  match placement.kind {
    :rule => if placement.is_underline { :body } else { :below_rule }
    :heading => :body
    :pair => if self == :body { :body } else { :among_pairs }
    :footnote | :unclear | :page_number | :running_head => self
  }
}

fn has_mark(line: Line, allows_plain_number: Bool) -> Bool {
  if allows_plain_number {
    marks.begins_with_any_mark(line)
  } else {
    marks.begins_with_clear_mark(line)
  }
}

// A line of a shared footnote.
pub data NoteLine { begins_note: Bool, may_be_in_column: Bool }

// Says which of a run of lines are in a shared footnote. That goes from its mark to the next one,
// or to a line that's plainly in two columns. The run begins in `zone`.
pub fn find_shared(run: Run, zone: Zone) -> List<NoteLine?> {
  Run { lines, cuts, .. } = run
  divided = List.filled_by(
    lines.size,
    index => cuts[index].is_certain and cuts[index].has_both_sides(lines[index]),
  )
  last_divided = divided.find_last_where(is_divided => is_divided)
  var found: List<NoteLine?> = List.filled(lines.size, none)
  var note_start: Int? = none
  for index, line in lines {
    if divided[index] {
      note_start = none
      continue
    }

    chosen = cuts[index]
    is_above_columns = last_divided is some(last) and index < last
    begins_note = has_mark(line, allows_plain_number: zone == :below_rule)
      and line.start() <= (note_start else (run.measured.margin + max_indent))
      and (not is_above_columns or (zone == :below_rule and not chosen.is_certain))
    if note_start is none and not begins_note { continue }

    // A short line right below a pair could be the last item of a list in the English column. A
    // gap inside a note could be the one between the columns.
    may_be_in_column = (note_start is none and index > 0 and not chosen.has_both_sides(line))
      or (chosen.at > 1 and chosen.is_at_gap(line))
      or (begins_note and is_above_columns)
    found[index] = NoteLine { begins_note, may_be_in_column }
    if note_start is none { note_start = line.start() }
  }

  found
}

// Finds the rows of a run at which a note in two columns begins a pair. A mark that's a label does
// that anyway, but one that's closed up as in `¹See`, or differs between the columns, may be part
// of a sentence. So it only counts where it would be worse to leave it in the pair above:
// - Below another item or note, a closed-up sign does, as the two mustn't share a pair.
// - In a notice with pages, the run's first row with a clear mark in each column does, or the note
//   would go on over the page with the text that it touches.
pub fn paired_starts(rows: [Row], has_pages: Bool) -> List<Int> {
  first_note = if has_pages { rows.find_where(has_both_marks) } else { none }
  var starts = List<Int>(), is_below_item = false
  for index, row in rows {
    is_note = has_closed_up_sign(row)
    if (is_note and is_below_item) or index == first_note { starts.push(index) }
    if is_note or (row.begins_clause() and not row.begins_numbered_clause()) {
      is_below_item = true
    }
  }

  starts
}

fn has_closed_up_sign(row: Row) -> Bool {
  row.placement.kind == :pair
    and labels.open_with_closed_up_sign(row.english_words(), row.french_words())
}

fn has_both_marks(row: Row) -> Bool {
  row.placement.kind == :pair
    and [row.english(), row.french()].all(
      column => column is some(line) and marks.begins_with_clear_mark(line)
    )
}

// What a pair is to the text that runs through the pages. A `likely_footnote` could as well be a
// clause.
pub type Role = text | footnote | likely_footnote | not_a_pair

pub spec fn are_roles_of(roles: [Role], parts: [Block]) -> Bool {
  roles.size == parts.size and every index, role in roles {
    if role == :text { parts[index].kind() == :pair }
  }
}

// Tells the footnotes in two columns from the text, among the blocks of one page.
pub fn roles_on_page(parts: [Block], pages: Pagination) -> List<Role> {
  claim are_roles_of(result, parts)

  var roles = List<Role>(), zone = Zone.body, is_below_text = false
  for index, part in parts {
    zone = zone.below(part.first_row().placement)
    if part.kind() != :pair {
      roles.push(:not_a_pair)
      continue
    }

    line = part.first_row().line
    is_among_notes = zone != :body
    touches_footnote = is_among_notes
      and parts[index - 1].kind() != :rule
      and pages.touch(parts[index - 1].last_row().line, line)

    // A rule with no text above it is under a heading or a running head, and the numbered pairs
    // below it are clauses.
    allows_plain_number = is_among_notes and is_below_text
    if is_among_notes and marks.begins_with_clear_mark(line) {
      roles.push(:footnote)
    } else if touches_footnote or has_mark(line, allows_plain_number) {
      roles.push(:likely_footnote)
    } else {
      roles.push(:text)
      zone = :body
      is_below_text = true
    }
  }

  roles
}
