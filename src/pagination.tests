import ./outlines { recovered }

fn outline(notice: Str) -> List<Text> { outlines.outline_as(notice, outlines.with_first_line) }

const closed = "The road is closed.       La route est fermée.\n"

test "a form feed that starts a line ends the pair above, and typesets back" {
  expect outline("{closed}{closed}") == ["pair 1"]
  expect outline("{closed}^{closed}") == ["pair 1", "pair 2"]
  expect outline("{closed}\u{200b}^{closed}") == ["pair 1", "pair 2", "? 2 set_differently"]
}

test "any other form feed is read as it was" {
  expect outline("{closed} ^{closed.replace("  La", " La")}") == ["pair 1", "? 2 set_differently"]
  expect outline("{closed.trim_end()}^") == ["pair 1", "? 1 set_differently"]
}

test "form feeds typeset back wherever they start a line" {
  top = each("", "^", "^^\n")
  middle = each("^", "^^", "\n^", "^\n", "\n^\n\n^^\n^")
  end = each("", "^", "^^", "^\n", "\n^\n^")
  notice = "{top}{closed}{middle}{closed}{end}".replace("\n", each("\n", "\r\n"))
  expect recovered(notice).doubts == []
}

test "a rule on one page doesn't make a footnote of a number on the next" {
  expect outline("{closed}---\n1 Act\n") == ["pair 1", "rule 2", "footnote 3"]
  expect outline("{closed}---\n^1 Act\n") == ["pair 1", "rule 2", "pair 3", "? 3 unpaired"]
}

test "a page's first or last line is a page number if it's only a number" {
  number = " ".repeat(each(0, 20, 70))
    + each("12", "- 12 -", "—12—", "Page 12", "PAGE\u{a0}12", "Page  012")
  expect outline("{number}\n\n{closed}^") == ["page_number 1", "pair 3"]
  expect outline("^{closed}\n{number}\n---\n") == ["pair 1", "page_number 3", "rule 4"]
  expect outline("^{closed}\n{number}\n\n{closed}").all(each => not each.contains("page_number"))
  expect outline("{closed}\n{number}\n").all(each => not each.contains("page_number"))
}

test "a line with more than a number isn't a page number" {
  text = each("12.", "- 12", "-", "--", "Page", "Page 1 of 2", "1 2", "(12)", "Part 12")
  expect outline("{closed}\n{text}\n^").all(each => not each.contains("page_number"))
}

test "a bare page number is in doubt just if it touches a pair on its own page" {
  expect outline("{closed}7\n^") == ["pair 1", "page_number 2", "? 2 maybe_in_column"]
  expect outline("^7\n{closed}") == ["page_number 1", "pair 2", "? 1 maybe_in_column"]
  expect outline("{closed}- 7 -\n^") == ["pair 1", "page_number 2"]
  expect outline("{closed}\n7\n^{closed}") == ["pair 1", "page_number 3", "pair 4"]
  expect outline("{closed}^7\n\n{closed}") == ["pair 1", "page_number 2", "pair 4"]
  expect outline("{closed}---\n7\n^") == ["pair 1", "rule 2", "page_number 3"]
}

// Each page has its numbers above and below a pair. Gives the numbers that are in doubt.
fn skipped_to(numbered: [Str]) -> List<Text> {
  notice = numbered.map(each => each.replace("/", "\n\n{closed}\n") + "\n").join("^")
  recovered(notice).doubts.map(doubt => {
    expect doubt.reason == :maybe_missing_page
    "{notice.lines()[doubt.line - 1].trim_prefix("^")}"
  })
}

test "a page may be missing if neighbouring pages' numbers don't follow on" {
  expect skipped_to(["9/", "/10", "- 11 -/"]) == []
  expect skipped_to(["4/", "6/", "7/", "7/", "/1"]) == ["6", "7", "1"]
  expect skipped_to(["0/", "01/", "0/", "00/"]) == ["0", "00"]
  expect skipped_to(["4/", "/", "9/"]) == []
  expect skipped_to(["4/", "", "5/", "", "7/"]) == ["7"]
  expect skipped_to(["4/4", "5/5", "7/7"]) == ["7"]
  expect skipped_to(["1/101", "2/102", "3/104"]) == ["104"]
  expect skipped_to(["9223372036854775807/", "9223372036854775808/"]) == []
}

type Digit = Int where 0 <= it <= 8

test "a page number follows on just if it's one more, however long it is" (
  leading: List<Digit>,
  digit: Digit,
  nines: u8,
  zeros: u8,
) {
  stem = leading.map(each => "{each}").join("")
  number = "{stem}{digit}{"9".repeat(nines)}9"
  (next, after_next) =
    ("{stem}{digit + 1}{"0".repeat(nines)}0", "{stem}{digit + 1}{"0".repeat(nines)}1")
  expect skipped_to(["{number}/", "{"0".repeat(zeros)}{next}/", "{after_next}/"]) == []
  other = each(number, after_next, "1{next}", "{next}0")
  expect skipped_to(["{number}/", "{other}/"]) == [other]
}

test "a page number that's far to the right doesn't move the middle of the page" {
  notice = "{" ".repeat(16)}NOTICE / AVIS\n\n{closed}\n{" ".repeat(90)}1\n^"
  expect outline(notice) == ["heading 1", "pair 3", "page_number 5"]
}

fn head_lines(notice: Str, named_heads: [Text] = []) -> List<Int> {
  heads = recovered(notice, named_heads).blocks.filter(block => block.kind() == :running_head)
  heads.map(block => block.first_line())
}

const gazette = "The Gazette               La Gazette\n"

test "a first line that's repeated is a running head, whatever its spacing and digits" {
  other = each("  The  Gazette 12\tLa Gazette 12 \n", "TheGazette\u{a0}La Gazette\n")
  below = each("\n", "-----\n", "---     ===\n")
  found = recovered("{gazette}{below}{closed}^{other}{below}{closed}")
  expect found.blocks.filter(block => block.kind() == :running_head).size == 2
  expect found.doubts == []
}

test "a running head may be below a page number or a rule" {
  expect head_lines("- 1 -\n{gazette}\n{closed}^---\n{gazette}---\n{closed}") == [2, 6]
}

test "a running head has to be repeated, be set off, have a letter and end no sentence" {
  expect head_lines("{gazette}\n{closed}^THE GAZETTE    LA GAZETTE\n\n{closed}") == []
  expect head_lines("{gazette}\n{closed}^{closed}\n{gazette}\n") == []
  expect head_lines("{gazette}{closed}^{gazette}\n{closed}") == [3]
  expect head_lines("{gazette}^\n{gazette}") == []
  expect head_lines("30     30\n\n{closed}^40     40\n\n{closed}") == []
  expect head_lines("{closed}\n{closed}^{closed}\n{closed}") == []
}

test "a running head that's named may be a page's first or last line, and no other" {
  named: List<Text> = ["The Gazette 1 La Gazette", "Arre\u{302}te\u{301}."]
  expect head_lines("{gazette}{closed}{gazette}{closed}Arrêté 12.\n- 1 -\n^", named) == [1, 5]
  expect head_lines("^The Gazette\n\n{closed}", named) == []
  expect head_lines("{gazette}\n{closed}", named) == []
}
