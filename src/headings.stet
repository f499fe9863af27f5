// Tells headings from the lines of a pair that are centred by chance, and says when that's in
// doubt.
import ./blocks { Row }
import ./cut { Cut, max_drift, max_indent }
import ./hyphens
import ./labels
import ./measurements { Measurements }
import ./runs { Run }
import ./text_lines { Line, Word, ends_sentence }
import ./unfinished_columns { Unfinished }
import ./word_lists { WordLists }

// A line of a heading, by its index in its run. One that `follows_text` is right below a line that
// isn't a heading, and one that `precedes_text` is right above a line that isn't centred.
pub data HeadingLine { index: Size, begins_heading: Bool, follows_text: Bool, precedes_text: Bool }

// Says which lines are in a heading. A centred line is, unless it plainly belongs to a pair.
pub fn find(run: Run, lists: WordLists) -> List<HeadingLine?> {
  var found: List<HeadingLine?> = List.filled(run.lines.size, none)
  centred = run.measured.centred_lines(run.lines)
  if not centred.has(true) { return found }

  hanging = runs.hanging_lines(run.lines, run.cuts, run.measured)
  for index, line in run.lines {
    if not centred[index] or is_set_as_pair(run, index) { continue }

    follows_heading = index > 0 and found[index - 1] is not none
    follows_text = index > 0 and not follows_heading
    if follows_text and (hanging[index] or continues_text(run, index, lists)) { continue }

    found[index] = HeadingLine {
      index,
      begins_heading: not (follows_heading and runs_on(run.lines[index - 1], line)),
      follows_text,
      precedes_text: centred.get(index + 1) == false,
    }
  }

  found
}

// Whether a centred line has the shape of a pair's, whatever the line above it says.
fn is_set_as_pair(run: Run, index: Int) -> Bool {
  line = run.lines[index]
  chosen = run.cuts[index]
  opens_clause(line, chosen)
    or is_inset(run.lines, run.cuts, index)
    or (index == 0 and run.may_resume and resumes_column(line, chosen))
}

// A heading can seem to have two labels, if it's set between dashes or is numbered in each
// language. But then it opens with a dash, or has a divider between its languages.
fn opens_clause(line: Line, chosen: Cut) -> Bool {
  labels.find_french(line) == chosen.at
    and [0, chosen.at - 1].all(
      at => line.words[at].text.char_list().any(word_lists.is_letter_or_digit)
    )
}

// The last line of a pair may be centred by chance, with nothing above it on its page.
fn resumes_column(line: Line, chosen: Cut) -> Bool {
  chosen.is_certain and (chosen.at == 0 or has_bare_gap(line, chosen))
}

// A pair that's set in from both margins is centred too, but its lines begin below one another.
fn is_inset(lines: [Line], cuts: [Cut], index: Int) -> Bool {
  line = lines[index]
  if not has_bare_gap(line, cuts[index]) { return false }
  starts = [line.start(), line.words[cuts[index].at].start]
  [index - 1, index + 1].any(at => lines.get(at) is some(next) and starts.has(next.start()))
}

// Whether the line is cut at a gap with no divider beside it, as a heading would have.
fn has_bare_gap(line: Line, chosen: Cut) -> Bool {
  has_bullets = is_divider(line.first()) and not is_divider(line.last())
  chosen.is_at_gap(line)
    and not is_divider(line.words[chosen.at - 1])
    and (has_bullets or not is_divider(line.words[chosen.at]))
}

// What a heading has between its two languages, as in `NOTICE / AVIS`.
fn is_divider(word: Word) -> Bool { word.text is "/" | "|" | "-" | "–" | "—" }

// Whether a centred line is more of the text right above it.
fn continues_text(run: Run, index: Int, lists: WordLists) -> Bool {
  above = run.lines[index - 1]
  above_cut = run.cuts[index - 1]
  line = run.lines[index]
  if ends_sentence(above.text()) { return lines_up_with_french(above, above_cut, line, lists) }
  run.cuts[index].at > 0 or may_continue_french(above, above_cut, line, run.measured)
}

// French seldom continues further left than it was, except below a first line that's indented.
fn may_continue_french(above: Line, above_cut: Cut, line: Line, measured: Measurements) -> Bool {
  french = above.words.get(above_cut.at) else return false
  outdent = french.start - line.start()
  outdent <= max_drift or (outdent - (above.start() - measured.margin)).abs() <= 1
}

// A line that's only near the start of the French above it has to be French by the lists too.
fn lines_up_with_french(above: Line, above_cut: Cut, line: Line, lists: WordLists) -> Bool {
  french = above.words.get(above_cut.at) else return false
  after_label = above.words[labels.skip(above, above_cut.at)]
  shift = min((line.start() - french.start).abs(), (line.start() - after_label.start).abs())
  shift == 0 or (shift <= max_drift and is_french(line, lists))
}

fn is_french(line: Line, lists: WordLists) -> Bool {
  lists.finds(:french, line.words) and not lists.finds(:english, line.words)
}

// A heading runs on to the next line only if it ends in a broken word, or had no room left for that
// line's first word.
fn runs_on(above: Line, below: Line) -> Bool {
  hyphens.ends_in_hyphen(above)
    or hyphens.ends_in_slash_or_dash(above)
    or below.first().end - below.first().start >= 2 * above.start()
}

// Whether the line could as well belong to a column. That depends on what the lines above it have
// turned out to be, so `above` has the run's rows as far as this one.
pub fn HeadingLine.may_be_in_column(self, run: Run, above: [Row], lists: WordLists) -> Bool {
  (@follows_text and stop_midway(above))
    or @may_be_french(run, lists)
    or @may_be_first_line(run)
    or has_bare_gap(run.lines[@index], run.cuts[@index])
}

// In a pair either column counts, even the shorter one. Other text is judged by its last line.
fn stop_midway(rows: [Row]) -> Bool {
  last = rows[rows.size - 1]
  if last.placement.kind == :pair { return Unfinished.after(rows).is_either() }
  not ends_sentence(last.line.text())
}

fn HeadingLine.may_be_french(self, run: Run, lists: WordLists) -> Bool {
  line = run.lines[@index]
  chosen = run.cuts[@index]
  fits_french_column =
    chosen.at == 0 and (chosen.is_certain or line.start() >= run.measured.french_start - max_indent)
  fits_french_column and (@follows_text or (@index == 0 and is_french(line, lists)))
}

// A paragraph's indented first line looks centred, if it has lost its gap.
fn HeadingLine.may_be_first_line(self, run: Run) -> Bool {
  @precedes_text and run.measured.begins_in_english(run.lines[@index])
}
