// Decides what becomes of a pair that a page leaves unfinished. Each page has been read alone, and
// `parts` are the blocks that came of that, in the order of their lines.
import ./blocks { Block, Row }
import ./doubts { Doubt }
import ./footnotes { Role, are_roles_of }
import ./gap
import ./marks
import ./pagination { Pagination }
import ./pair_starts
import ./text_lines { Line }
import ./unfinished_columns { Unfinished }
import ./word_lists { WordLists }

// `links` has the index of each pair that goes on, and of the pair that it goes on in.
pub data Plan { links: Map<Size, Size> = Map(), doubts: List<Doubt> = [] }

pub fn plan(parts: [Block], pages: Pagination, lists: WordLists) -> Plan {
  claim blocks.are_links(result.links, parts)
  claim pass_no_unfinished_clause(result.links, parts)
  claim if not pages.has_pages() { result.links.is_empty() }

  if not pages.has_pages() { return Plan {} }

  var all_pages = pages_of(parts, pages), found = Plan {}
  for index in 1..all_pages.size {
    invariant are_pages_of(all_pages, parts)
    invariant blocks.are_links(found.links, parts)
    invariant pass_no_unfinished_clause(found.links, parts)

    this = all_pages[index - 1]
    next = all_pages[index]
    ending = this.ending(next)
    found.doubts += this.cut_off_doubts(ending, next)
    :goes_on(last, first) = ending else continue
    prove every at in this.top + last + 1..next.top + first {
      not is_last_unfinished_clause(parts, at, next.top + first)
    } by {
      last_on_its_page(parts, this, next, at, first)
    }

    found.links[this.top + last] = next.top + first
    if doubt_if_joined(this.parts[last], next.parts[first], lists) is some(doubt) {
      found.doubts.push(doubt)
    }

    carried = this.unfinished(last)
    all_pages[index].carried = carried
  }

  found
}

// How a page ends. Each number is the index of a pair among its own page's blocks. In the first two
// cases the next page's words could end either of two pairs, so nothing goes on.
type Ending =
  | clause_among_footnotes(Size)
  | pair_above_foot(Size)
  | goes_on(last: Size, first: Size)
  | stops

fn Page.ending(self, next: Page) -> Ending {
  proved require @roles.size == @parts.size

  if @clause_among_footnotes() is some(clause) { return :clause_among_footnotes(clause) }
  last = @last_text() else return :stops
  if @pair_above_foot(last, next) is some(above) { return :pair_above_foot(above) }
  first = @goes_on_in(last, next) else return :stops
  :goes_on(last, first)
}

// Returns the pair of the next page in which this page's pair `at` would go on, if no other had a
// claim to it.
fn Page.goes_on_in(self, at: Size, next: Page) -> Size? {
  first = try next.first_pair()
  later = next.parts[first]
  is_parted = @parts[at..].any(stops_pair) or next.parts[..first].any(stops_pair)
  goes_on = resumes(later, @unfinished(at))
    and next.roles[first] == :text
    and not is_parted
    and not later.first_row().begins_clause()
    and not next.may_follow_missing_page
  if goes_on { first } else { none }
}

// A pair may go on past page numbers, running heads, rules and footnotes, but not past these.
fn stops_pair(part: Block) -> Bool { part.kind() is :heading | :unclear }

fn resumes(part: Block, unfinished: Unfinished) -> Bool {
  :pair(english, french) = part.body else return false
  (unfinished.english and begins_small(english.lines))
    or (unfinished.french and begins_small(french.lines))
}

fn begins_small(column: [Line]) -> Bool { column.first() is some(line) and line.begins_small() }

// Returns the page's last pair, notes with a sign aside, if it's taken for a footnote though it's
// an unfinished clause.
fn Page.clause_among_footnotes(self) -> Size? {
  proved require @roles.size == @parts.size
  claim every at in 0..@parts.size {
    if is_last_unfinished_clause(@parts, at, @parts.size) and not @roles[at..].has(:text) {
      result == at
    }
  }

  for at, part in reverse @parts {
    row = part.first_row()
    if @roles[at] == :text { return none }
    if part.kind() != :pair or marks.begins_with_sign(row.line) { continue }
    if row.begins_numbered_clause() {
      return if @unfinished(at).is_either() { at } else { none }
    }

    // A pair that has no mark of its own is more of the one above it.
    if row.begins_clause() or marks.begins_with_any_mark(row.line) { return none }
  }

  none
}

// One line that ends a page may only be its foot, such as the printer's name. Returns the pair that
// would go on but for such a line at `last`.
fn Page.pair_above_foot(self, last: Size, next: Page) -> Size? {
  if @parts[last].rows.size > 1 or @parts[last].first_row().begins_clause() { return none }
  above = try @last_text_above(last)
  if @goes_on_in(above, next) is none { none } else { above }
}

// Returns the doubt about its division that the later pair's first row would have had, if it had
// touched the earlier pair.
fn doubt_if_joined(earlier: Block, later: Block, lists: WordLists) -> Doubt? {
  above = earlier.last_row()
  row = later.first_row()
  is_new = row.placement.doubt != :uncertain_cut
    and gap.may_end_french(
      above.line, above.placement.english_count, row.line, row.placement.english_count, lists,
    )
  if is_new { Doubt { line: row.line.number, reason: :uncertain_cut } } else { none }
}

// Each pair that's cut off has its own doubt. But if a clause opens the next page, that's doubted
// instead, just as it would be if it touched them.
fn Page.cut_off_doubts(self, ending: Ending, next: Page) -> List<Doubt> {
  cut_off = @cut_off_pairs(ending, next)
  if cut_off.is_empty() { return [] }

  clause = next.opening_clause()
    else return cut_off.map(at => Doubt { line: @parts[at].last_line(), reason: :unfinished_page })

  is_in_doubt = cut_off.any(at => pair_starts.may_be_same_clause(@parts[at].last_row(), clause))
  if is_in_doubt {
    [Doubt { line: clause.line.number, reason: :maybe_same_clause }]
  } else {
    []
  }
}

// Returns the unfinished pairs that don't go on, though their end may be on the next page.
fn Page.cut_off_pairs(self, ending: Ending, next: Page) -> Set<Size> {
  has_gone_on = ending is :goes_on(_, _)
  var found = Set<Size>()
  if not has_gone_on and @last_text() is some(last) and @unfinished(last).is_either() {
    found.add(last)
  }

  if ending is :clause_among_footnotes(at) | :pair_above_foot(at) { found.add(at) }
  if @resumed_footnote(has_gone_on, next) is some(note) { found.add(note) }
  found
}

// Returns the page's last pair, if it's a likely footnote that would go on as a clause. Where the
// text above it has gone on, one line with no full stop is just what a footnote looks like.
fn Page.resumed_footnote(self, has_gone_on: Bool, next: Page) -> Size? {
  last = try @parts.find_last_where(part => part.kind() == :pair)
  if @roles[last] != :likely_footnote or (has_gone_on and @parts[last].rows.size == 1) {
    return none
  }

  if @goes_on_in(last, next) is none { none } else { last }
}

// A page's blocks. `top` is the index of the first among all the parts. If a pair goes on in this
// page's first, `carried` is how the page before left it.
type Page {
  top: Size,
  parts: [Block],
  roles: List<Role>,
  may_follow_missing_page: Bool,
  carried: Unfinished? = none,
}

fn pages_of(parts: [Block], pages: Pagination) -> List<Page> {
  claim are_pages_of(result, parts)

  var all_pages = List<Page>(), top = 0
  for index, part in parts {
    invariant if all_pages.last() is some(last) { last.top + last.parts.size == top }

    if index + 1 == parts.size
        or pages.page_of(part.first_row().line)
          != pages.page_of(parts[index + 1].first_row().line) {
      on_page = parts[top..index + 1]
      all_pages.push(Page {
        top,
        parts: on_page,
        roles: footnotes.roles_on_page(on_page, pages),
        may_follow_missing_page: pages.may_lack_page_before(part.first_row().line),
      })

      top = index + 1
    }
  }

  all_pages
}

spec fn are_pages_of(all_pages: [Page], parts: [Block]) -> Bool {
  every index, this in all_pages {
    this.top + this.parts.size <= parts.size
      and identical(this.parts, parts[this.top..this.top + this.parts.size])
      and are_roles_of(this.roles, this.parts)
      and (index == 0 or this.top == all_pages[index - 1].top + all_pages[index - 1].parts.size)
  }
}

fn Page.first_pair(self) -> Size? { @parts.find_where(part => part.kind() == :pair) }

fn Page.last_text(self) -> Size? { @last_text_above(@roles.size) }

fn Page.last_text_above(self, end: Size) -> Size? {
  @roles[..end].find_last_where(role => role == :text)
}

// Returns the first row of the clause that opens the page's text, if one does. Any text above a
// clause could be the end of the pair before.
fn Page.opening_clause(self) -> read Row? {
  at = try @parts.find_where(part => part.kind() is not :page_number | :running_head | :rule)
  row = @parts[at].first_row()
  if @roles[at] != :footnote and row.begins_clause() { row } else { none }
}

// A title is never unfinished. A part that a pair has gone on in isn't one, since that pair has
// more than one line.
fn Page.unfinished(self, at: Size) -> Unfinished {
  rows = @parts[at].rows
  if @carried is some(before) and @first_pair() == at { return Unfinished.after(rows, before) }
  is_title = @parts.get(at + 1) is some(below) and is_underline(below)
  if is_title { Unfinished {} } else { Unfinished.after(rows) }
}

fn is_underline(part: Block) -> Bool { part.first_row().placement.is_underline }

// No pair goes on past an unfinished clause that's the last pair before the one that it goes on in.
spec fn pass_no_unfinished_clause(links: Map<Size, Size>, parts: [Block]) -> Bool {
  every earlier, later in links {
    every at in earlier + 1..later { not is_last_unfinished_clause(parts, at, later) }
  }
}

// It's labelled with digits or letters, and any pairs between it and `end` are notes with a sign.
spec fn is_last_unfinished_clause(parts: [Block], at: Int, end: Int) -> Bool {
  0 <= at < end <= parts.size
    and parts[at].first_row().begins_numbered_clause()
    and not marks.begins_with_sign(parts[at].first_row().line)
    and Unfinished.after(parts[at].rows).is_either()
    and not (at + 1 < end and is_underline(parts[at + 1]))
    and every below in at + 1..end {
      parts[below].kind() != :pair or marks.begins_with_sign(parts[below].first_row().line)
    }
}

// A clause that's the last before a page's first pair is the last on the page before.
proof fn last_on_its_page(parts: [Block], this: Page, next: Page, at: Int, first: Size) {
  require are_pages_of([this, next], parts), next.first_pair() == first, this.top <= at
  claim if is_last_unfinished_clause(parts, at, next.top + first) {
    is_last_unfinished_clause(this.parts, at - this.top, this.parts.size)
  }

  if is_last_unfinished_clause(parts, at, next.top + first) {
    prove identical(this.parts[at - this.top], parts[at])
  }
}
