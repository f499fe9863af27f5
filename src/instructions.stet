// Turns recovered blocks back into the typesetter's instructions.
//
// The typesetter gets the repaired text, the width of each column and where its lines begin. It
// isn't told where lines end, apart from a soft hyphen in each repaired word. So it gives the same
// lines only if the paragraph really was one piece of flowing text.
import ./blocks { Block }
import ./paragraph { Paragraph }
import ./press { Column, Divided, Heading, Pair, Piece, Rule }
import ./text_lines { Line, Word }

const soft_hyphen = "\u{ad}"

// What's set on some lines that have nothing between them.
type Stretch { first_line: Int, last_line: Int, piece: Piece }

pub fn pieces(recovered: [Block], source: Str) -> List<Piece> {
  source_lines = source.lines()
  var all = recovered.flat_map(block => stretches(block, source_lines))
  all.sort_by_int(stretch => stretch.first_line)
  var found = List<Piece>(), last_line = 0
  for stretch in take all {
    found += spacing(source_lines, last_line, stretch.first_line)
    last_line = stretch.last_line
    found.push(stretch.piece)
  }

  // Form feeds at the very end of a notice have no line ending after them.
  ends_in_form_feeds =
    source.ends_with("\x0c") and without_form_feeds(source_lines[source_lines.size - 1]).is_empty()
  found
    + spacing(source_lines, last_line, source_lines.size + if ends_in_form_feeds { 0 } else { 1 })
}

// A pair that goes on is set as one piece of flowing text, and then dealt out among its pages.
fn stretches(block: Block, source_lines: [Str]) -> List<Stretch> {
  var spans = List<(Int, Int)>(), top = block.first_line()
  for index, row in block.rows {
    number = row.line.number
    next = block.rows.get(index + 1)?.line.number
    if next != number + 1 or source_lines[number].starts_with("\x0c") {
      spans.push((top, number))
      top = next else break
    }
  }

  var first = piece(block, source_lines)
  if spans.size > 1 and first is :pair(pair) {
    line_counts = spans[..spans.size - 1].map(((from, to)) => to - from + 1)
    first = :divided(Divided { pair, line_counts })
  }

  var found: List<Stretch> = [
    Stretch { first_line: spans[0].0, last_line: spans[0].1, piece: first },
  ]
  for (first_line, last_line) in spans[1..] {
    found.push(Stretch { first_line, last_line, piece: :resumed })
  }

  found
}

pub fn without_form_feeds(text: Str) -> Str { text.trim_start_chars("\x0c") }

// Gives the blank lines between two lines, and the form feeds that start those or the lower line.
fn spacing(source_lines: [Str], above: Int, below: Int) -> List<Piece> {
  var found = List<Piece>(), top = above + 1
  for number in above + 1..=min(below, source_lines.size) {
    count = source_lines[number - 1].bytes.skip(0, "\x0c")
    if count > 0 {
      found += [:space(number - top), :form_feeds(count)]
      top = number
    }
  }

  found.push(:space(below - top))
  found
}

pub fn piece(block: Block, source_lines: [Str]) -> Piece {
  match block.body {
    :pair(english, french) => :pair(Pair { english: column(english), french: column(french) })
    :shared(shared) if block.kind() == :heading => :heading(heading(shared))
    :shared(shared) if block.kind() == :rule => rule(shared.lines[0])
    :shared(_) if block.kind() is :page_number | :running_head =>
      :line(without_form_feeds(source_lines[block.first_line() - 1]))
    :shared(shared) => :column(column(shared))
  }
}

fn heading(shared: Paragraph) -> Heading {
  var page_width = 0
  for line in shared.lines { page_width = max(page_width, line.start() + line.end()) }
  Heading { text: shared.text(break_mark: soft_hyphen), page_width }
}

// The typesetter's rules are single, so one that's drawn in each column is set as a pair.
fn rule(line: Line) -> Piece {
  if line.words is [left, right] {
    return :pair(Pair { english: column_of_one(left), french: column_of_one(right) })
  }

  strokes = line.first().text.char_list()
  :rule(Rule { stroke: "{strokes[0]}", start: line.start(), length: strokes.size })
}

fn column_of_one(word: Word) -> Column {
  width = word.end - word.start
  Column { text: word.text, starts: [word.start], first_width: width, width }
}

// Takes the narrowest widths that hold the lines. If any widths give these lines, those do.
fn column(flowing: Paragraph) -> Column {
  text = flowing.text(break_mark: soft_hyphen)
  starts = flowing.lines.map(line => line.start())
  widths = flowing.lines.map(width_needed)
  first = widths.first() else return Column { text, starts, first_width: 0, width: 0 }

  // The first line may be indented, or may hang out to the left.
  indent = if starts.size > 1 { starts[0] - starts[1] } else { 0 }
  width = max(first + min(indent, 0), widths[1..].max() else 0)
  Column { text, starts, first_width: max(first, width - max(indent, 0)), width }
}

// A line that has nowhere to break is set whole in any column, so it says nothing of the width.
fn width_needed(line: Line) -> Int {
  inside = line.first().text.trim_chars("-").trim_suffix(soft_hyphen)
  can_break = line.words.size > 1 or inside.contains("-") or inside.contains(soft_hyphen)
  if can_break { line.width() } else { 0 }
}
