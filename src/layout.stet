// Works out what each line of a notice is, and where its paragraphs begin.
import ./blocks { Block, Placement, Row }
import ./cut { Cut, max_drift, max_indent }
import ./footnotes { Zone }
import ./hyphens
import ./labels
import ./marks
import ./page { Line, Word, ends_sentence }
import ./pagination { Pagination }
import ./runs
import ./sheet { Sheet, Sheets }
import ./unfinished_columns { Unfinished }
import ./word_lists { WordLists }

pub fn read(
  lines: [Line],
  lists: WordLists,
  pages: Pagination = pagination.unpaged(),
) -> List<Block> {
  claim every row in result.flat_map(block => block.rows) { row.doubts_tight_cut() }
  claim result.flat_map(block => block.rows).map(row => row.line) == lines
  claim every block in result { block.removes_only_listed_hyphens(lists) }
  claim every block in result { block.doubts_unsettled_hyphens(lists) }
  claim doubts_every_guess(
    result.flat_map(block => block.rows).map(row => row.placement),
    lines,
    lists,
    pages,
  )

  placements = place(lines, lists, pages)
  blocks.assemble(rows_of(lines, placements), lists)
}

fn rows_of(lines: [Line], placements: [Placement]) -> List<Row> {
  require lines.size == placements.size

  List.filled_by(lines.size, index => Row { line: lines[index], placement: placements[index] })
}

// A line that's in a pair is divided at its cut, and has the doubt about that if it was a guess.
spec fn follow_cuts(placements: [Placement], cuts: [Cut]) -> Bool {
  every index, placement in placements {
    if placement.kind == :pair {
      cuts.get(index) is some(chosen)
        and placement.english_count == chosen.at
        and (placement.doubt == :uncertain_cut) != chosen.is_certain
    }
  }
}

pub spec fn doubts_every_guess(
  placements: [Placement],
  lines: [Line],
  lists: WordLists,
  pages: Pagination,
) -> Bool {
  sheets = Sheets.of(lines, pages, lists) else return placements.is_empty()
  follow_cuts(placements, runs.cut_lines(lines, sheets, lists, pages))
}

fn place(
  lines: [Line],
  lists: WordLists,
  pages: Pagination = pagination.unpaged(),
) -> List<Placement> {
  claim doubts_every_guess(result, lines, lists, pages)

  sheets = Sheets.of(lines, pages, lists) else return []
  cuts = runs.cut_lines(lines, sheets, lists, pages)
  var placements = List<Placement>(), zone = Zone.body
  for run in runs.split(lines, pages) {
    if lines.get(placements.size - 1) is some(above)
        and pages.page_of(above) != pages.page_of(run[0]) {
      zone = :body
    }

    run_cuts = cuts[placements.size..placements.size + run.size]
    measured = sheets.for_page(pages.page_of(run[0]))
    var placed = place_on_page(run, run_cuts, measured, zone, lists, pages)
    if placed[0].kind == :rule {
      last_rows = rows_of(lines[..placements.size].last_items(2), placements.last_items(2))
      placed[0].is_underline = underlines_title(run[0], last_rows, pages)
    }

    for placement in placed { zone = zone.below(placement) }
    placements += placed
  }

  placements
}

// A title is a pair of one line, with a rule in each column that begins and ends where its text
// does. `above` has the two rows before the rule, or as many as there are.
fn underlines_title(rule: Line, above: [Row], pages: Pagination) -> Bool {
  title = above.last() else return false
  (some(english), some(french)) = (title.english(), title.french()) else return false
  [left, right] = rule.words else return false
  title.placement.kind == :pair
    and (above.size == 1 or blocks.is_boundary(above[0], title))
    and pages.touch(title.line, rule)
    and (left.start, left.end) == (english.start(), english.end())
    and (right.start, right.end) == (french.start(), french.end())
}

fn place_on_page(
  run: [Line],
  cuts: [Cut],
  measured: Sheet,
  zone: Zone,
  lists: WordLists,
  pages: Pagination,
) -> List<Placement> {
  require run.size == cuts.size
  claim result.size <= cuts.size and follow_cuts(result, cuts)

  if pages.kind_of(run[0]) is some(kind) {
    return [Placement { kind, begins_block: true, english_count: 0 }]
  }

  if marks.is_rule(run[0]) {
    return [Placement { kind: :rule, begins_block: true, english_count: 0 }]
  }

  place_run(run, cuts, measured, zone, pages, lists)
}

fn place_run(
  lines: [Line],
  cuts: [Cut],
  measured: Sheet,
  zone: Zone,
  pages: Pagination,
  lists: WordLists,
) -> List<Placement> {
  claim result.size == cuts.size and follow_cuts(result, cuts)

  var placements = cuts.map(chosen => Placement {
    kind: :pair,
    begins_block: false,
    english_count: chosen.at,
    doubt: if chosen.is_certain { none } else { :uncertain_cut },
  })

  mark_headings(lines, cuts, measured, pages.may_resume_at(lines[0]), lists, edit placements)
  for index, found in footnotes.find_shared(lines, cuts, measured.margin, zone) {
    note = found else continue
    placements[index] = Placement {
      ..placements[index],
      kind: :footnote,
      begins_block: note.begins_note,
      doubt: if note.may_be_in_column { :maybe_in_column } else { none },
    }
  }

  if not has_columns(lines, cuts, placements) { mark_unclear(edit placements) }
  placements[0].begins_block = true
  rows = rows_of(lines, placements)
  for index in later_pairs(rows) + footnotes.paired_starts(rows, pages.has_pages()) {
    placements[index].begins_block = true
  }

  for index in 1..rows.size {
    placements[index].may_go_on = may_go_on(rows[index - 1], rows[index])
    if placements[index].kind == :heading and Unfinished.after(rows[..index]).is_either() {
      placements[index].doubt = :maybe_in_column
    }
  }

  placements
}

fn mark_headings(
  lines: [Line],
  cuts: [Cut],
  measured: Sheet,
  may_resume: Bool,
  lists: WordLists,
  edit placements: [Placement],
) {
  claim if follow_cuts(old placements, cuts) { follow_cuts(placements, cuts) }

  centred = measured.centred_lines(lines)
  hanging = runs.hanging_lines(lines, cuts, measured)
  for index, line in lines {
    if not centred[index] or opens_clause(line, cuts[index]) or is_inset(lines, cuts, index) {
      continue
    }

    if index == 0 and may_resume and resumes_column(line, cuts[index]) { continue }

    follows_heading = index > 0 and placements[index - 1].kind == :heading
    follows_text = index > 0 and not follows_heading
    if follows_text and hanging[index] { continue }

    interrupts = follows_text and not ends_sentence(lines[index - 1].text())
    goes_on = if interrupts {
      cuts[index].at > 0 or may_continue_french(lines[index - 1], cuts[index - 1], line, measured)
    } else {
      follows_text and continues_column(lines[index - 1], cuts[index - 1], line, lists)
    }

    if goes_on { continue }

    fits_french_column = cuts[index].at == 0
      and (cuts[index].is_certain or line.start() >= measured.french_start - max_indent)
    may_be_french = fits_french_column and (follows_text or (index == 0 and is_french(line, lists)))

    // A paragraph's indented first line looks the same, if it has lost its gap.
    may_be_first_line =
      line.start() <= measured.margin + max_indent and centred.get(index + 1) == false
    may_be_in_column =
      interrupts or may_be_french or may_be_first_line or has_bare_gap(line, cuts[index])
    placements[index] = Placement {
      ..placements[index],
      kind: :heading,
      begins_block: not (follows_heading and heading_runs_on(lines[index - 1], line)),
      doubt: if may_be_in_column { :maybe_in_column } else { none },
    }
  }
}

// A heading can seem to have two labels, if it's set between dashes or is numbered in each
// language. But then it opens with a dash, or has a stroke between its languages.
fn opens_clause(line: Line, chosen: Cut) -> Bool {
  labels.find_french(line) == chosen.at
    and [0, chosen.at - 1].all(
      at => line.words[at].text.char_list().any(word_lists.is_letter_or_digit)
    )
}

// The last line of a pair may be centred by chance, with nothing above it on its page.
fn resumes_column(line: Line, chosen: Cut) -> Bool {
  chosen.is_certain and (chosen.at == 0 or has_bare_gap(line, chosen))
}

// A pair that's set in from both margins is centred too, but its lines begin below one another.
fn is_inset(lines: [Line], cuts: [Cut], index: Int) -> Bool {
  line = lines[index]
  if not has_bare_gap(line, cuts[index]) { return false }
  starts = [line.start(), line.words[cuts[index].at].start]
  [index - 1, index + 1].any(at => lines.get(at) is some(next) and starts.has(next.start()))
}

// Whether the line is cut at a gap with no stroke beside it, as a heading would have.
fn has_bare_gap(line: Line, chosen: Cut) -> Bool {
  has_bullets = is_stroke(line.first()) and not is_stroke(line.last())
  chosen.is_at_gap(line)
    and not is_stroke(line.words[chosen.at - 1])
    and (has_bullets or not is_stroke(line.words[chosen.at]))
}

fn is_stroke(word: Word) -> Bool { word.text is "/" | "|" | "-" | "–" | "—" }

// French seldom goes on further left than it was, except below a first line that's indented.
fn may_continue_french(above: Line, above_cut: Cut, line: Line, measured: Sheet) -> Bool {
  french = above.words.get(above_cut.at) else return false
  outdent = french.start - line.start()
  outdent <= max_drift or (outdent - (above.start() - measured.margin)).abs() <= 1
}

// Whether a line is only centred by chance, and goes on from a sentence that has ended above it.
fn continues_column(above: Line, above_cut: Cut, line: Line, lists: WordLists) -> Bool {
  french = above.words.get(above_cut.at) else return false
  after_label = above.words[labels.skip(above, above_cut.at)]
  shift = min((line.start() - french.start).abs(), (line.start() - after_label.start).abs())
  shift == 0 or (shift <= max_drift and is_french(line, lists))
}

fn is_french(line: Line, lists: WordLists) -> Bool {
  lists.finds(:french, line.words) and not lists.finds(:english, line.words)
}

// A heading goes on to the next line only if it ends in a broken word, or had no room left for that
// line's first word.
fn heading_runs_on(above: Line, below: Line) -> Bool {
  hyphens.ends_in_hyphen(above)
    or hyphens.ends_in_stroke(above)
    or below.first().end - below.first().start >= 2 * above.start()
}

// The lines that remain are in columns if one has a certain gap, or none runs through the gap.
fn has_columns(lines: [Line], cuts: [Cut], placements: [Placement]) -> Bool {
  var runs_through = false
  for index, chosen in cuts {
    if placements[index].kind != :pair { continue }
    is_at_gap = chosen.is_at_gap(lines[index])
    if is_at_gap and chosen.is_certain { return true }
    if not is_at_gap and not chosen.is_certain { runs_through = true }
  }

  not runs_through
}

// Nothing is cut, so no word is put in the wrong language.
fn mark_unclear(edit placements: [Placement]) {
  var is_first = true
  for edit placement in placements {
    if placement.kind == :pair {
      placement.kind = :unclear
      placement.doubt = if is_first { :no_gap } else { none }
    }

    is_first = placement.kind != :unclear
  }
}

// A clause always begins a pair, but below two unfinished sentences its label may be a
// cross-reference.
pub fn may_go_on(above: Row, row: Row) -> Bool {
  row.begins_clause() and Unfinished.on(above).are_both()
}

// Finds the rows that begin a pair with no blank line or label to show it. Both columns have to
// have ended a sentence, and one has to have stopped short, or this is just the next line of a
// paragraph.
fn later_pairs(rows: [Row]) -> List<Int> {
  paired = rows.filter(row => row.placement.kind == :pair)
  english_width = widest(paired.filter_map(row => row.english()))
  french_width = widest(paired.filter_map(row => row.french()))
  var starts = List<Int>()
  for index in 1..rows.size {
    if rows[index].placement.kind != :pair { continue }
    english = rows[index].english() else continue
    french = rows[index].french() else continue
    above = rows[index - 1]
    is_short = stops_short(above.english(), english, english_width)
      or stops_short(above.french(), french, french_width)
    if is_short and not Unfinished.on(above).is_either() { starts.push(index) }
  }

  starts
}

// A line of one word is left out, as it may be wider than its column.
fn widest(column: [Line]) -> Int {
  column.filter(line => line.words.size > 1).map(line => line.width()).max() else 0
}

fn stops_short(above: Line?, below: Line, width: Int) -> Bool {
  line = above else return true
  next_word = below.first().end - below.first().start
  line.width() + 1 + next_word + max_indent <= width
}
