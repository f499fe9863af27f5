// Puts together what each line of a notice is, and where its blocks begin. Each of those judgements
// has a module of its own.
import ./blocks { Block, Kind, Placement, Row, follow_lists, rows_in }
import ./cut { Cut }
import ./doubts { Reason }
import ./footnotes { Zone }
import ./headings
import ./marks
import ./measurements { MeasuredPages }
import ./pagination { Pagination }
import ./pair_starts
import ./runs { Run }
import ./text_lines { Line }
import ./titles
import ./word_lists { WordLists }

pub fn read(
  lines: [Line],
  lists: WordLists,
  pages: Pagination = pagination.unpaged(),
) -> List<Block> {
  claim every row in rows_in(result) { row.doubts_tight_cut() }
  claim rows_in(result).map(row => row.line) == lines
  claim follow_lists(result, lists)
  claim doubts_every_guess(rows_in(result).map(row => row.placement), lines, lists, pages)

  placements = place(lines, lists, pages)
  blocks.assemble(rows_of(lines, placements), lists)
}

fn rows_of(lines: [Line], placements: [Placement]) -> List<Row> {
  require lines.size == placements.size

  List.filled_by(lines.size, index => Row { line: lines[index], placement: placements[index] })
}

// A line that's in a pair is divided at its cut, and has the doubt about that if it was a guess.
spec fn follow_cuts(placements: [Placement], cuts: [Cut]) -> Bool {
  every index, placement in placements {
    if placement.kind == :pair {
      cuts.get(index) is some(chosen)
        and placement.english_count == chosen.at
        and (placement.doubt == :uncertain_cut) != chosen.is_certain
    }
  }
}

pub spec fn doubts_every_guess(
  placements: [Placement],
  lines: [Line],
  lists: WordLists,
  pages: Pagination,
) -> Bool {
  measured_pages = MeasuredPages.of(lines, pages, lists) else return placements.is_empty()
  follow_cuts(placements, runs.cut_lines(lines, measured_pages, lists, pages))
}

fn place(
  lines: [Line],
  lists: WordLists,
  pages: Pagination = pagination.unpaged(),
) -> List<Placement> {
  claim doubts_every_guess(result, lines, lists, pages)

  measured_pages = MeasuredPages.of(lines, pages, lists) else return []
  cuts = runs.cut_lines(lines, measured_pages, lists, pages)
  var placements = List<Placement>(), zone = Zone.body
  for touching in runs.split(lines, pages) {
    top = placements.size
    on_page = pages.page_of(touching[0])
    if top > 0 and pages.page_of(lines[top - 1]) != on_page { zone = :body }

    run = Run {
      lines: touching,
      cuts: cuts[top..top + touching.size],
      measured: measured_pages.for_page(on_page),
      may_resume: pages.may_resume_at(touching[0]),
    }

    var placed = place_run(run, zone, pages, lists)
    if placed[0].kind == :rule {
      last_rows = rows_of(lines[..top].last_items(2), placements.last_items(2))
      placed[0].is_underline = titles.is_underline(touching[0], last_rows, pages)
    }

    for placement in placed { zone = zone.below(placement) }
    placements += placed
  }

  placements
}

fn place_run(run: Run, zone: Zone, pages: Pagination, lists: WordLists) -> List<Placement> {
  claim result.size <= run.cuts.size and follow_cuts(result, run.cuts)

  if pages.kind_of(run.lines[0]) is some(kind) {
    return [Placement { kind, begins_block: true, english_count: 0 }]
  }

  if marks.is_rule(run.lines[0]) {
    return [Placement { kind: :rule, begins_block: true, english_count: 0 }]
  }

  rows = classify(run, zone, lists)
  var placements = rows.map(row => row.placement)
  placements[0].begins_block = true
  for index in pair_starts.find(rows, pages.has_pages()) { placements[index].begins_block = true }

  for index in 1..rows.size {
    placements[index].may_be_same_clause =
      pair_starts.may_be_same_clause(rows[index - 1], rows[index])
  }

  placements
}

// Gives each line of text its kind. A footnote comes first, since one may be centred.
fn classify(run: Run, zone: Zone, lists: WordLists) -> List<Row> {
  claim result.size == run.cuts.size and follow_cuts(result.map(row => row.placement), run.cuts)

  note_lines = footnotes.find_shared(run, zone)
  heading_lines = headings.find(run, lists)
  has_columns = run.has_columns(index => note_lines[index] is none and heading_lines[index] is none)
  var rows = List<Row>()
  for index, chosen in run.cuts {
    placement = if note_lines[index] is some(note) {
      as_shared(:footnote, chosen, note.begins_note, note.may_be_in_column)
    } else if heading_lines[index] is some(heading) {
      as_shared(
        :heading,
        chosen,
        heading.begins_heading,
        heading.may_be_in_column(run, rows, lists),
      )
    } else if has_columns {
      as_paired(chosen)
    } else {
      as_unclear(chosen, is_first: rows.last()?.placement.kind != :unclear)
    }

    rows.push(Row { line: run.lines[index], placement })
  }

  rows
}

fn as_shared(kind: Kind, chosen: Cut, begins_block: Bool, may_be_in_column: Bool) -> Placement {
  doubt: Reason? = if may_be_in_column { :maybe_in_column } else { none }
  Placement { kind, begins_block, english_count: chosen.at, doubt }
}

fn as_paired(chosen: Cut) -> Placement {
  doubt: Reason? = if chosen.is_certain { none } else { :uncertain_cut }
  Placement { kind: :pair, begins_block: false, english_count: chosen.at, doubt }
}

// Unclear text isn't divided, so no word is put in the wrong language.
fn as_unclear(chosen: Cut, is_first: Bool) -> Placement {
  doubt: Reason? = if is_first { :no_gap } else { none }
  Placement { kind: :unclear, begins_block: false, english_count: chosen.at, doubt }
}
