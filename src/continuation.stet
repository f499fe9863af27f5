// Decides what becomes of a pair that a page leaves unfinished. Each page has been read alone, and
// `parts` are the blocks that came of that, in the order of their lines.
import unicode
import ./blocks { Block, Row }
import ./doubts { Doubt }
import ./footnotes
import ./layout
import ./page { Line, ends_sentence }
import ./pagination { Pagination }

// What a block is to the text that runs through the pages. The first three are pairs, and a
// `likely_footnote` could as well be a clause. A pair may go on past an `aside`, but not past a
// heading or `other_text`.
type Role = text | footnote | likely_footnote | aside | other_text

fn roles_on_page(parts: [Block], pages: Pagination) -> List<Role> {
  var roles = List<Role>(), is_below_rule = false, is_below_text = false
  for index, part in parts {
    if part.kind() != :pair {
      if part.kind() is :rule | :heading { is_below_rule = part.kind() == :rule }
      roles.push(if part.kind() is :heading | :unclear { :other_text } else { :aside })
      continue
    }

    // A rule with no text above it is under a title or a running head, and numbers below it are
    // those of clauses.
    line = part.first_row().line
    has_sign = footnotes.begins_with_mark(line, is_below_rule: false)
    has_mark = footnotes.begins_with_mark(line, is_below_rule and is_below_text)
    touches_footnote = is_below_rule
      and parts[index - 1].kind() != :rule
      and pages.touch(parts[index - 1].last_row().line, line)
    if has_sign and is_below_rule {
      roles.push(:footnote)
    } else if has_mark or touches_footnote {
      roles.push(:likely_footnote)
    } else {
      roles.push(:text)
      is_below_rule = false
      is_below_text = true
    }
  }

  roles
}

// Which columns of a pair have text that hasn't ended a sentence.
data Unfinished { english: Bool = false, french: Bool = false }

// A column that has no text in this part stays as it was `before`.
fn Unfinished.of(part: Block, before: Unfinished) -> Unfinished {
  :pair(english, french) = part.body else return before
  Unfinished {
    english: stops_midway(english.lines) else before.english,
    french: stops_midway(french.lines) else before.french,
  }
}

fn stops_midway(column: [Line]) -> Bool? { not ends_sentence((try column.last()).text()) }

fn Unfinished.is_either(self) -> Bool { @english or @french }

fn Unfinished.is_resumed_by(self, part: Block) -> Bool {
  :pair(english, french) = part.body else return false
  (@english and begins_small(english.lines)) or (@french and begins_small(french.lines))
}

fn begins_small(column: [Line]) -> Bool {
  column.first() is some(line) and unicode.is_lower(line.first().text.char_list()[0])
}

// Returns the index of the first block that's on a later page than this one.
fn end_of_page(parts: [Block], top: Size, pages: Pagination) -> Size {
  var end = top
  while end < parts.size
      and pages.page_of(parts[end].first_row().line) == pages.page_of(parts[top].first_row().line) {
    end += 1
  }

  end
}

// `links` has the index of each pair that goes on, and of the pair that it goes on in.
pub data Plan { links: Map<Size, Size> = Map(), doubts: List<Doubt> = [] }

pub fn plan(parts: [Block], pages: Pagination) -> Plan {
  roles = parts
    .chunks_by(part => pages.page_of(part.first_row().line))
    .flat_map(on_page => roles_on_page(on_page, pages))
  var found = Plan {}, top = 0, end = end_of_page(parts, 0, pages)

  // What was unfinished before each pair that has been resumed.
  var carried = Map<Size, Unfinished>()
  while end < parts.size {
    next_end = end_of_page(parts, end, pages)
    first = roles[end..next_end]
      .find_where(role => role is :text | :footnote | :likely_footnote)
      .map(at => end + at)
    if roles[top..end].find_last_where(role => role == :text).map(at => top + at) is some(last) {
      unfinished = Unfinished.of(parts[last], carried.get(last) else Unfinished {})
      if first is some(next)
          and goes_on(parts[last..=next], roles[last..=next], unfinished, pages) {
        found.links[last] = next
        carried[next] = unfinished
      } else if unfinished.is_either() {
        later = if first is some(at) and roles[at] != :footnote {
          some(parts[at].first_row())
        } else {
          none
        }

        if doubt_between(parts[last].last_row(), later) is some(doubt) { found.doubts.push(doubt) }
      }
    }

    top = end
    end = next_end
  }

  found
}

// `span` runs from a page's last pair to the next page's first.
fn goes_on(span: [Block], roles: [Role], unfinished: Unfinished, pages: Pagination) -> Bool {
  later = span[span.size - 1]
  unfinished.is_resumed_by(later)
    and roles[roles.size - 1] == :text
    and not roles.has(:other_text)
    and not later.first_row().begins_clause()
    and not pages.may_lack_page_before(later.first_row().line)
}

// Returns the doubt about an unfinished pair that doesn't go on. `above` is its last row, and
// `later` the first row of a pair on the next page.
fn doubt_between(above: Row, later: Row?) -> Doubt? {
  if later is some(clause) and clause.begins_clause() {
    if not layout.may_go_on(above, clause) { return none }
    return Doubt { line: clause.line.number, reason: :maybe_same_clause }
  }

  Doubt { line: above.line.number, reason: :unfinished_page }
}
