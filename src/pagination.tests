import ./recovery
import ./samples

// `^` stands for a form feed.
fn recovered(notice: Str) -> recovery.Recovery {
  recovery.recover(notice.replace("^", "\x0c"), samples.lists())
}

// Gives the kind and the first line of each block, and then each doubt.
fn outline(notice: Str) -> List<Text> {
  found = recovered(notice)
  found.blocks.map(block => "{block.kind().name} {block.first_line()}")
    + found.doubts.map(doubt => "? {doubt.line} {doubt.reason.name}")
}

const closed = "The road is closed.       La route est fermée.\n"

test "a form feed that starts a line ends the pair above, and typesets back" {
  expect outline("{closed}{closed}") == ["pair 1"]
  expect outline("{closed}^{closed}") == ["pair 1", "pair 2"]
  expect outline("{closed}\u{200b}^{closed}") == ["pair 1", "pair 2", "? 2 set_differently"]
}

test "any other form feed is read as it was" {
  expect outline("{closed} ^{closed.replace("  La", " La")}") == ["pair 1", "? 2 set_differently"]
  expect outline("{closed.trim_end()}^") == ["pair 1", "? 1 set_differently"]
}

test "form feeds typeset back wherever they start a line" {
  top = each("", "^", "^^\n")
  middle = each("^", "^^", "\n^", "^\n", "\n^\n\n^^\n^")
  end = each("", "^", "^^", "^\n", "\n^\n^")
  notice = "{top}{closed}{middle}{closed}{end}".replace("\n", each("\n", "\r\n"))
  expect recovered(notice).doubts == []
}

test "a rule on one page doesn't make a footnote of a number on the next" {
  expect outline("{closed}---\n1 Act\n") == ["pair 1", "rule 2", "footnote 3"]
  expect outline("{closed}---\n^1 Act\n") == ["pair 1", "rule 2", "pair 3", "? 3 unpaired"]
}
