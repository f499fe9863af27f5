// Divides a notice into pages, at the form feeds that start its lines, and finds what's printed at
// the top and the foot of each.
import unicode
import ./blanks
import ./blocks { Block, Kind }
import ./doubts { Doubt }
import ./marks
import ./text_lines { Line, is_digits }

// The kinds of line that belong to a page, and not to the notice's own text.
pub type PageKind = Kind where it is :page_number | :running_head

// Lines are known by their numbers, and pages as `page_of` counts them.
pub type Pagination {
  starts: List<Int>,                  // the lines that begin a page, in order
  kinds: Map<Int, PageKind> = Map(),  // by line
  skips: Map<Int, Int> = Map(),       // by page, the line of a number that doesn't follow on
  openings: Set<Int> = Set(),         // the first line of the notice's own text on each later page
}

// That of a notice with no form feed.
pub fn unpaged() -> Pagination { Pagination { starts: [] } }

// `named_heads` are running heads that the editor knows of.
pub fn Pagination.of(source_lines: [Str], lines: [Line], named_heads: [Text]) -> Pagination {
  var pages = unpaged()
  for index, text in source_lines {
    if begins_page(text) { pages.starts.push(index + 1) }
  }

  if not pages.has_pages() { return pages }

  named = Set.of(named_heads.map(text => wording(text)))
  var numbers_above = List<PageNumber>(), tops = List<Line>()
  for on_page in lines.chunks_by(line => pages.page_of(line)) {
    var written = on_page.filter(line => not marks.is_rule(line))
    numbers = ends_of(written).filter_map(page_number)
    for number in numbers { pages.kinds[number.line] = :page_number }
    if first_skip(numbers_above, numbers) is some(line) {
      pages.skips[pages.page_of(on_page[0])] = line
    }

    numbers_above = numbers
    written.retain(line => pages.kind_of(line) is none)
    tops.extend(written.first_items(1))
    for line in ends_of(written) {
      if named.has(wording(line.text())) { pages.kinds[line.number] = :running_head }
    }
  }

  for line in repeated_heads(tops, source_lines) { pages.kinds[line.number] = :running_head }
  for on_page in lines.chunks_by(line => pages.page_of(line)) {
    opening = on_page.first_where(line => pages.kind_of(line) is none and not marks.is_rule(line))
      else continue
    if on_page[0].number != lines[0].number { pages.openings.add(opening.number) }
  }

  pages
}

pub fn Pagination.has_pages(self) -> Bool { not @starts.is_empty() }

fn begins_page(text: Str) -> Bool {
  text.has('\x0c') and blanks.as_seen(text).starts_with("\x0c")
}

// Counts the pages before this line's, of which some may have no text.
pub fn Pagination.page_of(self, line: Line) -> Int {
  @starts.partition_point(start => start <= line.number)
}

// Whether one line is right above the other, on the same page.
pub fn Pagination.touch(self, above: Line, below: Line) -> Bool {
  below.number == above.number + 1 and @page_of(above) == @page_of(below)
}

// Returns none for a line of the notice's own text.
pub fn Pagination.kind_of(self, line: Line) -> PageKind? { @kinds.get(line.number) }

// Whether the number of this line's page doesn't follow on from that of the page before.
pub fn Pagination.may_lack_page_before(self, line: Line) -> Bool { @skips.has(@page_of(line)) }

// Whether the line opens a later page's text as if in mid-sentence.
pub fn Pagination.may_resume_at(self, line: Line) -> Bool {
  @openings.has(line.number) and line.begins_small()
}

fn ends_of(lines: [Line]) -> List<Line> {
  if lines.size <= 2 { lines } else { [lines[0], lines[lines.size - 1]] }
}

// `digits` has no leading zero, and may be too long for an Int.
type PageNumber { line: Int, digits: Text }

fn page_number(line: Line) -> PageNumber? {
  text = line.text().lower_ascii()
  digits = unicode.trim(text.strip_prefix("page") else between_dashes(text) else text)
  if is_digits(digits) {
    PageNumber { line: line.number, digits: digits.trim_start_chars("0") }
  } else {
    none
  }
}

fn between_dashes(text: Str) -> Str? {
  for dash in ["-", "–", "—"] {
    if text.strip_prefix(dash) is some(rest) { return rest.strip_suffix(dash) }
  }

  none
}

// Returns the line of the first number that isn't one more than a number of the page above.
fn first_skip(above: [PageNumber], numbers: [PageNumber]) -> Int? {
  if above.is_empty() { return none }
  numbers.first_where(number => not above.any(earlier => number.follows(earlier)))?.line
}

fn PageNumber.follows(self, earlier: PageNumber) -> Bool { @digits == plus_one(earlier.digits) }

fn plus_one(digits: Str) -> Text {
  stem = digits.trim_end_chars("9")
  zeros = "0".repeat(digits.size - stem.size)
  last = stem.bytes.last() else return "1{zeros}"
  "{stem[..stem.size - 1]}{Char(last + 1)}{zeros}"
}

pub fn has_letter(text: Str) -> Bool { text.char_list().any(unicode.is_letter) }

// What a running head has in common from page to page.
fn wording(text: Str) -> Text {
  chars = blanks.as_seen(text).char_list()
  unicode.nfc(
    Text.from_chars(chars.filter(char => not (char.is_space() or unicode.is_digit(char))))
  )
}

// Picks the running heads from the first line of each page.
fn repeated_heads(tops: [Line], source_lines: [Str]) -> List<Line> {
  var counts = Map<Text, Int>()
  for line in tops { counts.increment(wording(line.text())) }
  tops.filter(line => {
    text = line.text()
    counts.get(wording(text)) != 1
      and has_letter(text)
      and not text_lines.ends_sentence(text)
      and is_set_off(line, source_lines)
  })
}

// Whether a blank line or a rule is right below the line, on its page.
fn is_set_off(line: Line, source_lines: [Str]) -> Bool {
  below = source_lines.get(line.number) else return false
  not begins_page(below) and text_lines.read(below).all(marks.is_rule)
}

// Returns the doubts about the page numbers. The blocks are in the order of their lines.
pub fn Pagination.doubts(self, parts: [Block]) -> List<Doubt> {
  var found = List<Doubt>()
  for index, part in parts {
    line = part.first_row().line
    if part.kind() != :page_number or not is_digits(line.text()) { continue }
    is_below_pair = parts.get(index - 1) is some(above)
      and above.kind() == :pair
      and @touch(above.last_row().line, line)
    is_above_pair = parts.get(index + 1) is some(below)
      and below.kind() == :pair
      and @touch(line, below.first_row().line)
    if is_below_pair or is_above_pair {
      found.push(Doubt { line: line.number, reason: :maybe_in_column })
    }
  }

  for _, line in @skips { found.push(Doubt { line, reason: :maybe_missing_page }) }
  found
}
