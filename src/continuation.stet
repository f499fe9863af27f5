// Decides what becomes of a pair that a page leaves unfinished. Each page has been read alone, and
// `parts` are the blocks that came of that, in the order of their lines.
import ./blocks { Block }
import ./doubts { Doubt }
import ./footnotes
import ./layout
import ./page { Line, ends_sentence }
import ./pagination { Pagination }

// What a block is to the text that runs through the pages. The first three are pairs, and a
// `likely_footnote` could as well be a clause.
type Role = text | footnote | likely_footnote | other

fn roles_on_page(parts: [Block], pages: Pagination) -> List<Role> {
  var roles = List<Role>(), is_below_rule = false, is_below_text = false
  for index, part in parts {
    if part.kind() != :pair {
      if part.kind() is :rule | :heading { is_below_rule = part.kind() == :rule }
      roles.push(:other)
      continue
    }

    // A rule with no text above it is under a title or a running head, and numbers below it are
    // those of clauses.
    line = part.first_row().line
    has_sign = footnotes.begins_with_mark(line, is_below_rule: false)
    has_mark = footnotes.begins_with_mark(line, is_below_rule and is_below_text)
    touches_footnote = is_below_rule
      and parts[index - 1].kind() != :rule
      and pages.touch(parts[index - 1].last_row().line, line)
    if has_sign and is_below_rule {
      roles.push(:footnote)
    } else if has_mark or touches_footnote {
      roles.push(:likely_footnote)
    } else {
      roles.push(:text)
      is_below_rule = false
      is_below_text = true
    }
  }

  roles
}

// Which columns of a pair have text that hasn't ended a sentence.
data Unfinished { english: Bool = false, french: Bool = false }

fn Unfinished.of(part: Block) -> Unfinished {
  :pair(english, french) = part.body else return Unfinished {}
  Unfinished {
    english: stops_midway(english.lines) else false,
    french: stops_midway(french.lines) else false,
  }
}

fn stops_midway(column: [Line]) -> Bool? { not ends_sentence((try column.last()).text()) }

fn Unfinished.is_either(self) -> Bool { @english or @french }

// Returns the index of the first block that's on a later page than this one.
fn end_of_page(parts: [Block], top: Size, pages: Pagination) -> Size {
  var end = top
  while end < parts.size
      and pages.page_of(parts[end].first_row().line) == pages.page_of(parts[top].first_row().line) {
    end += 1
  }

  end
}

pub fn doubts(parts: [Block], pages: Pagination) -> List<Doubt> {
  var found = List<Doubt>(), top = 0, end = end_of_page(parts, 0, pages)
  while end < parts.size {
    next_end = end_of_page(parts, end, pages)
    next_page = parts[end..next_end]
    first = next_page.find_where(part => part.kind() == :pair)
    if roles_on_page(parts[top..end], pages).find_last_where(role => role == :text) is some(last)
        and Unfinished.of(parts[top + last]).is_either() {
      above = parts[top + last].last_row()
      if first is some(at)
          and roles_on_page(next_page, pages)[at] != :footnote
          and next_page[at].first_row().begins_clause() {
        clause = next_page[at].first_row()
        if layout.may_go_on(above, clause) {
          found.push(Doubt { line: clause.line.number, reason: :maybe_same_clause })
        }
      } else {
        found.push(Doubt { line: above.line.number, reason: :unfinished_page })
      }
    }

    top = end
    end = next_end
  }

  found
}
