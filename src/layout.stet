// Works out what each line of a notice is, and where its paragraphs begin.
import unicode
import ./blocks { Block, Placement, Row }
import ./cut { Guide, max_indent }
import ./gap
import ./page { Line, min_gap }
import ./word_lists { WordLists }

pub fn read(lines: [Line], lists: WordLists) -> List<Block> {
  claim result.flat_map(block => block.rows).map(row => row.line) == lines

  placements = place(lines, lists)
  blocks.assemble(rows_of(lines, placements), lists)
}

fn rows_of(lines: [Line], placements: [Placement]) -> List<Row> {
  require lines.size == placements.size

  List.filled_by(lines.size, index => Row { line: lines[index], placement: placements[index] })
}

fn place(lines: [Line], lists: WordLists) -> List<Placement> {
  margin = lines.map(line => line.start()).min() else return []
  edge = lines.map(line => line.end()).max() else return []

  // With no gap anywhere, the whole page is the left column.
  french_start = gap.usual_french_start(lines) else (edge + min_gap)
  usual = Guide { english_start: margin, french_start }
  runs(lines).flat_map(run => place_run(run, usual, lists))
}

// Splits the lines wherever a blank one was.
fn runs(lines: [Line]) -> List<[Line]> {
  var found = List<[Line]>(), start = 0
  for index, line in lines {
    if lines.get(index + 1)?.number != line.number + 1 {
      found.push(lines[start..index + 1])
      start = index + 1
    }
  }

  found
}

fn place_run(lines: [Line], usual: Guide, lists: WordLists) -> List<Placement> {
  var placements = gap.follow(lines, usual, lists).map(chosen => Placement {
    begins_block: false,
    english_count: chosen.at,
    doubt: if chosen.is_certain { none } else { :uncertain_cut },
  })

  placements[0].begins_block = true
  for index in later_pairs(rows_of(lines, placements)) { placements[index].begins_block = true }
  placements
}

// Finds the rows that begin a pair with no blank line above them. Both columns have to have ended
// a sentence, and one has to have stopped short, or this is just the next line of a paragraph.
fn later_pairs(rows: [Row]) -> List<Int> {
  english_width = widest(rows.filter_map(row => row.english()))
  french_width = widest(rows.filter_map(row => row.french()))
  var starts = List<Int>()
  for index in 1..rows.size {
    english = rows[index].english() else continue
    french = rows[index].french() else continue
    english_above = rows[index - 1].english()
    french_above = rows[index - 1].french()
    is_short = stops_short(english_above, english, english_width)
      or stops_short(french_above, french, french_width)
    if is_short and has_ended(english_above) and has_ended(french_above) { starts.push(index) }
  }

  starts
}

// A line of one word is left out, as it may be wider than its column.
fn widest(column: [Line]) -> Int {
  column.filter(line => line.words.size > 1).map(line => line.width()).max() else 0
}

fn stops_short(above: Line?, below: Line, width: Int) -> Bool {
  line = above else return true
  next_word = below.first().end - below.first().start
  line.width() + 1 + next_word + max_indent <= width
}

fn has_ended(above: Line?) -> Bool { ends_sentence(above else return true) }

fn ends_sentence(line: Line) -> Bool {
  text = line.text()
  unicode.trim_where(text, is_closer).bytes.last() is some('.' | ':' | ';' | '!' | '?')
}

fn is_closer(char: Char) -> Bool { char is ')' | '"' | '”' | '’' | '»' or char.is_space() }
