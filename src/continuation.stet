// Decides what becomes of a pair that a page leaves unfinished. Each page has been read alone, and
// `parts` are the blocks that came of that, in the order of their lines.
import ./blocks { Block, Row }
import ./doubts { Doubt }
import ./footnotes { Role, are_roles_of }
import ./gap
import ./marks
import ./page { Line }
import ./pagination { Pagination }
import ./pair_starts
import ./unfinished_columns { Unfinished }
import ./word_lists { WordLists }

fn is_underline(part: Block) -> Bool { part.first_row().placement.is_underline }

fn resumes(part: Block, unfinished: Unfinished) -> Bool {
  :pair(english, french) = part.body else return false
  (unfinished.english and begins_small(english.lines))
    or (unfinished.french and begins_small(french.lines))
}

fn begins_small(column: [Line]) -> Bool { column.first() is some(line) and line.begins_small() }

// A page's blocks. `top` is the index of the first among all the parts.
type Leaf { top: Size, parts: [Block], roles: List<Role> }

fn leaves_of(parts: [Block], pages: Pagination) -> List<Leaf> {
  claim are_leaves_of(result, parts)

  var leaves = List<Leaf>(), top = 0
  for index, part in parts {
    invariant if leaves.last() is some(leaf) { leaf.top + leaf.parts.size == top }

    if index + 1 == parts.size
        or pages.page_of(part.first_row().line)
          != pages.page_of(parts[index + 1].first_row().line) {
      on_page = parts[top..index + 1]
      leaves.push(Leaf { top, parts: on_page, roles: footnotes.roles_on_page(on_page, pages) })
      top = index + 1
    }
  }

  leaves
}

spec fn are_leaves_of(leaves: [Leaf], parts: [Block]) -> Bool {
  every index, leaf in leaves {
    leaf.top + leaf.parts.size <= parts.size
      and identical(leaf.parts, parts[leaf.top..leaf.top + leaf.parts.size])
      and are_roles_of(leaf.roles, leaf.parts)
      and (index == 0 or leaf.top == leaves[index - 1].top + leaves[index - 1].parts.size)
  }
}

fn Leaf.first_pair(self) -> Size? { @parts.find_where(part => part.kind() == :pair) }

fn Leaf.last_text_above(self, end: Size) -> Size? {
  @roles[..end].find_last_where(role => role == :text)
}

// `carried` has how each pair that has gone on was left, by the part that it went on in. Such a
// part isn't a title, since its pair has more than one line.
fn Leaf.unfinished(self, at: Size, carried: Map<Size, Unfinished> = Map()) -> Unfinished {
  if carried.get(@top + at) is some(before) { return Unfinished.after(@parts[at].rows, before) }
  is_title = @parts.get(at + 1) is some(below) and is_underline(below)
  if is_title { Unfinished {} } else { Unfinished.after(@parts[at].rows) }
}

// Returns the page's last pair, notes with a sign aside, if it's taken for a footnote though it's
// an unfinished clause.
fn Leaf.clause_among_footnotes(self) -> Size? {
  proved require @roles.size == @parts.size
  claim every at in 0..@parts.size {
    if is_last_unfinished_clause(@parts, at, @parts.size) and not @roles[at..].has(:text) {
      result == at
    }
  }

  for at, part in reverse @parts {
    row = part.first_row()
    if @roles[at] == :text { return none }
    if part.kind() != :pair or marks.begins_with_sign(row.line) { continue }
    if row.begins_numbered_clause() {
      return if @unfinished(at).is_either() { at } else { none }
    }

    // A pair that has no mark of its own is more of the one above it.
    if row.begins_clause() or marks.begins_with_any_mark(row.line) { return none }
  }

  none
}

// A pair may go on past page numbers, running heads, rules and footnotes, but not past these.
fn stops_pair(part: Block) -> Bool { part.kind() is :heading | :unclear }

// Returns the pair of the next page in which this page's pair at `last` goes on, if it does.
fn Leaf.goes_on_in(
  self,
  last: Size,
  unfinished: Unfinished,
  next: Leaf,
  pages: Pagination,
) -> Size? {
  first = try next.first_pair()
  later = next.parts[first]
  is_parted = @parts[last..].any(stops_pair) or next.parts[..first].any(stops_pair)
  goes_on = resumes(later, unfinished)
    and next.roles[first] == :text
    and not is_parted
    and not later.first_row().begins_clause()
    and not pages.may_lack_page_before(later.first_row().line)
  if goes_on { first } else { none }
}

// One line that ends a page may only be its foot, such as the printer's name. Returns the pair that
// would go on but for such a line at `last`.
fn Leaf.pair_above_foot(
  self,
  last: Size,
  carried: Map<Size, Unfinished>,
  next: Leaf,
  pages: Pagination,
) -> Size? {
  if @parts[last].rows.size > 1 or @parts[last].first_row().begins_clause() { return none }
  above = try @last_text_above(last)
  _ = try @goes_on_in(above, @unfinished(above, carried), next, pages)
  above
}

// Returns the doubt about its division that a row would have had, if it had touched the one above.
fn doubt_if_joined(above: Row, row: Row, lists: WordLists) -> Doubt? {
  is_new = row.placement.doubt != :uncertain_cut
    and gap.may_end_french(
      above.line, above.placement.english_count, row.line, row.placement.english_count, lists,
    )
  if is_new { Doubt { line: row.line.number, reason: :uncertain_cut } } else { none }
}

// Returns the doubt about an unfinished pair that doesn't go on, given its last row. Any text
// above the next page's clause could be that pair's end.
fn doubt_if_left(above: Row, next: Leaf) -> Doubt? {
  opening = next.parts.find_where(part => part.kind() is not :page_number | :running_head | :rule)
  if opening is some(first)
      and next.roles[first] != :footnote
      and next.parts[first].first_row().begins_clause() {
    clause = next.parts[first].first_row()
    if not pair_starts.may_be_same_clause(above, clause) { return none }
    return Doubt { line: clause.line.number, reason: :maybe_same_clause }
  }

  Doubt { line: above.line.number, reason: :unfinished_page }
}

// A likely footnote isn't joined. But if it would go on as a clause, that isn't left unsaid. Where
// the text above it has gone on, one line with no full stop is just what a footnote looks like.
fn Leaf.doubt_about_footnote(self, has_gone_on: Bool, next: Leaf, pages: Pagination) -> Doubt? {
  last = try @parts.find_last_where(part => part.kind() == :pair)
  if @roles[last] != :likely_footnote or (has_gone_on and @parts[last].rows.size == 1) {
    return none
  }

  _ = try @goes_on_in(last, @unfinished(last), next, pages)
  Doubt { line: @parts[last].last_line(), reason: :unfinished_page }
}

// `links` has the index of each pair that goes on, and of the pair that it goes on in.
pub data Plan { links: Map<Size, Size> = Map(), doubts: List<Doubt> = [] }

// A page's clause can come by the same doubt as the text above it, or as a footnote.
fn Plan.add(edit self, doubt: Doubt?) {
  if doubt is some(given) and @doubts.last() != given { @doubts.push(given) }
}

pub fn plan(parts: [Block], pages: Pagination, lists: WordLists) -> Plan {
  claim blocks.are_links(result.links, parts)
  claim pass_no_unfinished_clause(result.links, parts)
  claim if not pages.has_pages() { result.links.is_empty() }

  if not pages.has_pages() { return Plan {} }

  leaves = leaves_of(parts, pages)
  var found = Plan {}, carried = Map<Size, Unfinished>()
  for index in 1..leaves.size {
    invariant blocks.are_links(found.links, parts)
    invariant pass_no_unfinished_clause(found.links, parts)

    leaf = leaves[index - 1]
    next = leaves[index]

    // If the next page's first words could as well end another pair, nothing goes on.
    var rival = leaf.clause_among_footnotes(), has_gone_on = false
    if leaf.last_text_above(leaf.parts.size) is some(last) {
      rival = rival else leaf.pair_above_foot(last, carried, next, pages)
      above = leaf.parts[last].last_row()
      unfinished = leaf.unfinished(last, carried)
      if rival is none and leaf.goes_on_in(last, unfinished, next, pages) is some(first) {
        prove every at in leaf.top + last + 1..next.top + first {
          not is_last_unfinished_clause(parts, at, next.top + first)
        } by {
          last_on_its_page(parts, leaf, next, at, first)
        }

        found.links[leaf.top + last] = next.top + first
        carried[next.top + first] = unfinished
        has_gone_on = true
        found.add(doubt_if_joined(above, next.parts[first].first_row(), lists))
      } else if unfinished.is_either() {
        found.add(doubt_if_left(above, next))
      }
    }

    if rival is some(at) { found.add(doubt_if_left(leaf.parts[at].last_row(), next)) }
    found.add(leaf.doubt_about_footnote(has_gone_on, next, pages))
  }

  found
}

// No pair goes on past an unfinished clause that's the last pair before the one that it goes on in.
spec fn pass_no_unfinished_clause(links: Map<Size, Size>, parts: [Block]) -> Bool {
  every earlier, later in links {
    every at in earlier + 1..later { not is_last_unfinished_clause(parts, at, later) }
  }
}

// It's labelled with digits or letters, and any pairs between it and `end` are notes with a sign.
spec fn is_last_unfinished_clause(parts: [Block], at: Int, end: Int) -> Bool {
  0 <= at < end <= parts.size
    and parts[at].first_row().begins_numbered_clause()
    and not marks.begins_with_sign(parts[at].first_row().line)
    and Unfinished.after(parts[at].rows).is_either()
    and not (at + 1 < end and is_underline(parts[at + 1]))
    and every below in at + 1..end {
      parts[below].kind() != :pair or marks.begins_with_sign(parts[below].first_row().line)
    }
}

// A clause that's the last before a page's first pair is the last on the page before.
proof fn last_on_its_page(parts: [Block], leaf: Leaf, next: Leaf, at: Int, first: Size) {
  require are_leaves_of([leaf, next], parts), next.first_pair() == first, leaf.top <= at
  claim if is_last_unfinished_clause(parts, at, next.top + first) {
    is_last_unfinished_clause(leaf.parts, at - leaf.top, leaf.parts.size)
  }

  if is_last_unfinished_clause(parts, at, next.top + first) {
    prove identical(leaf.parts[at - leaf.top], parts[at])
  }
}
