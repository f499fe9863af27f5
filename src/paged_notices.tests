// Deals the lines of made pairs out among pages, and works out from the rules in NOTES.md how
// they should be read. It uses none of the reader's code.
import random { Rng }
import ./made_notices
import ./press { Column, Press }

// One line of a pair. Either column may be empty.
data Row { english: Text, french: Text, begins_pair: Bool }

// `blocks` has each block's kind and its lines, with a pair's divided by `|`. `doubts` has those
// about pages. `is_plain` is false if a paragraph is left in pieces, which may have other doubts.
pub data PagedNotice {
  source: Text = "",
  blocks: List<List<Text>> = [],
  doubts: List<(Int, Text)> = [],
  is_plain: Bool = true,
}

// Some of the first `count` lines begin with a capital.
fn set_lines(edit rng: Rng, text: Str, width: Int, count: Int) -> List<Text> {
  set = Press.typeset([:column(Column { text, starts: [0], first_width: width, width })], "\n")
  lines = set.lines()
  List.filled_by(lines.size, at => {
    line = lines[at]
    has_capital = at < count and line[0].is_letter() and rng.below(6) == 0
    if has_capital { line[..1].upper_ascii() + line[1..] } else { "{line}" }
  })
}

// With `gap_moves`, the columns of the later pairs are of quite another width.
fn made_rows(edit rng: Rng, gap_moves: Bool) -> List<Row> {
  var rows = List<Row>(), width = 28 + rng.below(20)
  french_width = 28 + rng.below(20)
  for piece in made_notices.make(edit rng).pieces {
    :pair(pair) = piece else continue
    if gap_moves and rng.below(3) == 0 { width = 28 + rng.below(20) }
    english = set_lines(edit rng, pair.english.text, width, Int.max_value())

    // French that opens a page alone, with a capital, could as well be a heading.
    french = set_lines(edit rng, pair.french.text, french_width, english.size)
    for at in 0..max(english.size, french.size) {
      rows.push(Row {
        english: english.get(at) else "",
        french: french.get(at) else "",
        begins_pair: at == 0,
      })
    }
  }

  rows
}

fn PagedNotice.line_count(self) -> Int { @source.count("\n") }

fn PagedNotice.add_block(edit self, kind: Str, line: Str) {
  @source.add("{line}\n")
  @blocks.push([kind, line.words().list().join(" ")])
}

// Whether a column of the pair is unfinished, and if so whether `row` resumes it.
fn column_states(pair: [Row], row: Row) -> List<(Bool, Bool)> {
  [(pair.map(each => each.english), row.english), (pair.map(each => each.french), row.french)].map(
    ((lines, next)) => {
      is_unfinished = lines.last_where(line => not line.is_empty())?.ends_with(".") == false
      (is_unfinished, is_unfinished and next.get(0) is some(byte) and byte is not 'A'..='Z')
    }
  )
}

pub fn make(edit rng: Rng, gap_moves: Bool) -> PagedNotice {
  rows = made_rows(edit rng, gap_moves)
  (has_heads, has_numbers) = (rng.below(2) == 0, rng.below(3) != 0)
  var made = PagedNotice {}, top = 0, number = 8, french_start = 0
  var pair = List<Row>(), pair_at = 0, last_line = 0
  var clause_line: Int? = none
  while top < rows.size {
    count = 1 + rng.below(if top == 0 { rows.size - 1 } else { 9 })
    on_page = rows[top..].first_items(count)
    widest = on_page.map(row => row.english.char_count()).max() else 0
    if gap_moves and widest >= 24 {
      french_start = widest + 3 + rng.below(3)
    } else if top == 0 {
      french_start = 3 + (rows.map(row => row.english.char_count()).max() else 0)
    }

    is_missing = top > 0 and has_numbers and rng.below(10) == 0
    number += if is_missing { 2 } else { 1 }
    states = column_states(pair, on_page[0])
    goes_on = states.any(state => state.1) and not is_missing and clause_line is none
    if clause_line is some(line) { made.doubts.push((line, "unfinished_page")) }
    if not goes_on and states.any(state => state.0) {
      made.doubts.push((last_line, "unfinished_page"))
    }

    if not goes_on and not on_page[0].begins_pair { made.is_plain = false }

    if top > 0 { made.source.add("\x0c".repeat(1 + rng.below(2))) }
    if has_heads {
      made.add_block("running_head", "Gazette {number}".pad_end(french_start) + "Gazette")
      if rng.below(2) == 0 { made.source.add("\n") } else { made.add_block("rule", "=======") }
    }

    for at, row in on_page {
      if at > 0 and row.begins_pair { made.source.add("\n") }
      if row.begins_pair or (at == 0 and not goes_on) {
        pair.clear()
        pair_at = made.blocks.size
        made.blocks.push(["pair"])
      }

      made.source.add("{(row.english.pad_end(french_start) + row.french).trim_end()}\n")
      made.blocks[pair_at].push("{row.english}|{row.french}")
      pair.push(row)
      last_line = made.line_count()
    }

    clause_line = made.add_footnotes(edit rng, french_start)
    if has_numbers {
      made.source.add("\n")
      made.add_block(
        "page_number",
        " ".repeat(rng.below(70)) + ["{number}", "- {number} -", "Page {number}"][rng.below(3)],
      )
      if is_missing { made.doubts.push((made.line_count(), "maybe_missing_page")) }
    }

    top += on_page.size
  }

  made.doubts.sort()

  made
}

// Returns the line of a note that could as well be an unfinished clause.
fn PagedNotice.add_footnotes(edit self, edit rng: Rng, french_start: Int) -> Int? {
  if rng.below(2) == 0 { return none }
  @add_block("rule", "----------")
  mark = ["*", "¹", "[1]", "†"][rng.below(4)]
  if rng.below(2) == 0 {
    @add_block("footnote", "{mark} the road / la route")
  } else {
    @source.add("{mark} the road".pad_end(french_start) + "{mark} la route\n")
    @blocks.push(["pair", "{mark} the road|{mark} la route"])
    if mark == "[1]" { return @line_count() }
  }

  none
}
