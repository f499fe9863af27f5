// Divides a notice into runs of lines that touch, and cuts each line between its languages.
import ./alignment
import ./cut { Cut }
import ./gap
import ./labels
import ./marks
import ./measurements { Measurements, MeasuredPages }
import ./pagination { Pagination }
import ./text_lines { Line }
import ./unfinished_columns { is_unfinished }
import ./word_lists { WordLists }

// Lines that touch, with a cut for each and the measurements of their page. A run `may_resume` a
// pair if it opens a later page with a small letter.
pub data Run { lines: [Line], cuts: [Cut], measured: Frozen<Measurements>, may_resume: Bool }
  where lines.size == cuts.size

// Looks only at the lines that `is_included` picks by index. They're in columns if one has a
// certain gap, or none runs through the gap.
pub fn Run.has_columns(self, is_included: fn(Int) -> Bool) -> Bool {
  var runs_through = false
  for index, chosen in @cuts {
    if not is_included(index) { continue }
    is_at_gap = chosen.is_at_gap(@lines[index])
    if is_at_gap and chosen.is_certain { return true }
    if not is_at_gap and not chosen.is_certain { runs_through = true }
  }

  not runs_through
}

// A run ends at a blank line or with its page.
pub fn split(lines: [Line], pages: Pagination) -> List<[Line]> {
  text_lines.split(
    lines,
    (above, below) => not pages.touch(above, below)
      or stands_alone(above, pages)
      or stands_alone(below, pages),
  )
}

fn stands_alone(line: Line, pages: Pagination) -> Bool {
  marks.is_rule(line) or pages.kind_of(line) is not none
}

// Gives every line a cut, though some will turn out to be shared text.
pub fn cut_lines(
  lines: [Line],
  measured_pages: MeasuredPages,
  lists: WordLists,
  pages: Pagination,
) -> List<Cut> {
  claim cut.are_honest(result, lines)

  var cuts = List<Cut>()
  runs = split(lines, pages)
  for index, run in runs {
    invariant cut.are_honest(cuts, runs[..index].flat_map(done => done))

    measured = measured_pages.for_page(pages.page_of(run[0]))
    tail = if pages.may_resume_at(run[0]) {
      alignment.cuts_of_tail(run, measured, lists)
    } else {
      none
    }

    aligned = tail else alignment.cuts(run, measured, lists)
    var followed = gap.follow(run, aligned, measured.guide(), lists)
    keep_hanging_english(run, measured, edit followed)
    cuts += followed
  }

  cuts
}

// A nested clause's English may be centred by chance, and so far along that it's taken for French.
// It's put back with a doubt then.
fn keep_hanging_english(lines: [Line], measured: Measurements, edit cuts: [Cut]) {
  claim if cut.are_honest(old cuts, lines) { cut.are_honest(cuts, lines) }

  hanging = hanging_lines(lines, cuts, measured)
  for index, line in lines {
    if hanging[index] and cuts[index].at != line.words.size {
      cuts[index] = Cut { at: line.words.size, is_certain: false }
    }
  }
}

// Says which lines are centred, but stand just where unfinished English above them would continue.
// One that's cut at a gap doesn't count, as it may really hold both languages.
pub fn hanging_lines(lines: [Line], cuts: [Cut], measured: Measurements) -> List<Bool> {
  centred = measured.centred_lines(lines)
  var hanging = List.filled(lines.size, false), french_start = measured.french_start
  for index in 1..lines.size {
    above = lines[index - 1]
    line = lines[index]
    english = if hanging[index - 1] { above.words[..] } else { above.words[..cuts[index - 1].at] }
    if above.words.get(english.size) is some(french) { french_start = french.start }
    hanging[index] = centred[index]
      and labels.text_begins_at(english, line.start())
      and is_unfinished(english)
      and line.end() <= french_start
      and not cuts[index].is_at_gap(line)
  }

  hanging
}
