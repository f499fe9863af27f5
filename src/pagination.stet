// Divides a notice into pages, at the form feeds that start its lines.
import ./blanks
import ./page { Line }

// `starts` has the numbers of the lines that begin a page, in order.
pub type Pagination { starts: List<Int> }

// That of a notice with no form feed.
pub fn unpaged() -> Pagination { Pagination { starts: [] } }

pub fn Pagination.of(source_lines: [Str]) -> Pagination {
  var starts = List<Int>()
  for index, text in source_lines {
    if begins_page(text) { starts.push(index + 1) }
  }

  Pagination { starts }
}

fn begins_page(text: Str) -> Bool {
  text.has('\x0c') and blanks.as_seen(text).starts_with("\x0c")
}

// Counts the pages before this line's, of which some may have no text.
pub fn Pagination.page_of(self, line: Line) -> Int {
  @starts.partition_point(start => start <= line.number)
}

// Whether one line is right above the other, on the same page.
pub fn Pagination.touch(self, above: Line, below: Line) -> Bool {
  below.number == above.number + 1 and @page_of(above) == @page_of(below)
}
