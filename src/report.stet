// Writes the recovered paragraphs for an editor to read.
import printf
import unicode
import ./blocks { Block }
import ./checks { Checks }
import ./comparison { Difference }
import ./doubts { Doubt }
import ./recovery { Recovery }

const doubt_mark = "[?]"
const checked_mark = "[ok]"

fn line_range(first: Int, last: Int) -> Text {
  claim result.starts_with("line")

  if first == last { "line {first}" } else { "lines {first}-{last}" }
}

fn doubt_line(doubt: Doubt, checks: Checks) -> Text {
  claim result == doubt_as_listed(doubt, checks)

  mark = if checks.cover(doubt) { checked_mark } else { doubt_mark }
  "  {mark} line {doubt.line}: {doubt.message()}"
}

fn paragraph_lines(block: Block, checks: Checks) -> List<Text> {
  claim result.map(line => line.bytes) == tagged_paragraphs(block, checks)

  match block.body {
    :pair(english, french) => [
      "  EN  {english.text(doubt_mark, checks: checks)}",
      "  FR  {french.text(doubt_mark, checks: checks)}",
    ]
    :shared(paragraph) => ["      {paragraph.text(doubt_mark, checks: checks)}"]
  }
}

fn doubt_lines(found: [Doubt], checks: Checks) -> List<Text> {
  claim shows(result, [], found, checks)

  listed = found.map(doubt => doubt_line(doubt, checks))
  prove every line in listed { is_doubt(line) and not is_paragraph(line) }
  listed
}

fn block_lines(block: Block, found: [Doubt], checks: Checks) -> List<Text> {
  claim shows(result, [block], found, checks)

  title = "{block.kind().title} ({line_range(block.first_line(), block.last_line())})"
  prove title[0] != ' '
  paragraphs = paragraph_lines(block, checks)
  prove every line in paragraphs { is_paragraph(line) and not is_doubt(line) }
  prove shows(paragraphs, [block], [], checks)
  var lines: List<Text> = [title]
  prove shows(lines, [], [], checks)
  lines += paragraphs
  prove shows(lines, [block], [], checks)
  lines += doubt_lines(found, checks)
  prove shows(lines, [block], found, checks)
  lines.push("")
  lines
}

fn describe(difference: Difference) -> Text {
  claim result.starts_with("line")

  lines = line_range(difference.first_line, difference.last_line)
  match difference.change {
    :reworded(wording) => "{lines}, {wording.language.title}: it has {quoted(wording.old_words)} for {quoted(wording.new_words)}"
    :regrouped(pair) =>
      "{lines}: it makes one pair, of {quoted(pair.english)} and {quoted(pair.french)}"
  }
}

fn quoted(words: Str) -> Text {
  if words.is_empty() { "nothing" } else { "\"{words}\"" }
}

fn verdict(notice: Recovery, checks: Checks) -> Text {
  claim result.starts_with("Accepted") == notice.is_accepted(checks)
  claim not result.starts_with(" ")

  round_trip = if notice.typeset == notice.source { "typesets" } else { "doesn't typeset" }
  outcome = if notice.is_accepted(checks) {
    "Accepted"
  } else {
    notice.doubts.count(doubt => not checks.cover(doubt)).with_noun("doubt", "doubts")
  }

  "{outcome}. The notice {round_trip} back to the same bytes."
}

fn closing_lines(notice: Recovery, differences: [Difference], checks: Checks) -> List<Text> {
  claim shows(result, [], [], checks)

  var lines: List<Text> = ["Old reader: {differences.size.with_noun("difference", "differences")}"]
  for difference in differences {
    invariant every line in lines { not is_paragraph(line) and not is_doubt(line) }

    lines.push("  {describe(difference)}")
  }

  lines += ["", verdict(notice, checks)]
  prove every line in lines { not is_paragraph(line) and not is_doubt(line) }
  lines
}

// A doubt, and the index of the block that it's printed below.
type Placed { doubt: Doubt, block: Int }

// Each doubt goes below the block that has its line, or else the next line that isn't blank.
fn in_order_of_blocks(notice: Recovery) -> List<Placed> {
  claim is_permutation(result.map(placed => placed.doubt), notice.doubts)

  var owners = List<(Int, Int)>()
  for index, block in notice.blocks {
    for row in block.rows { owners.push((row.line.number, index)) }
  }

  owners.sort_by_int(((line, _)) => line)
  var placed = notice.doubts.map(doubt => {
    owner = owners.get(owners.partition_point(((line, _)) => line < doubt.line))
    Placed { doubt, block: owner?.1 else notice.blocks.size }
  })

  placed.sort_by_int(each => each.block)
  placed
}

fn all_lines(notice: Recovery, differences: [Difference], checks: Checks) -> List<Text> {
  claim shows(result, notice.blocks, in_order_of_blocks(notice).map(placed => placed.doubt), checks)

  placed = in_order_of_blocks(notice)
  listed = placed.map(each => each.doubt)
  var lines = List<Text>(), shown = 0
  for index, block in notice.blocks {
    invariant 0 <= shown <= listed.size
    invariant shows(lines, notice.blocks[..index], listed[..shown], checks)

    end = placed.partition_point(each => each.block <= index)
    lines += block_lines(block, listed[shown..end], checks)
    shown = end
  }

  lines += doubt_lines(listed[shown..], checks)
  prove shows(lines, notice.blocks, listed, checks)
  lines + closing_lines(notice, differences, checks)
}

// A notice comes from outside, and mustn't be able to control the terminal.
fn printable(line: Str) -> Text {
  claim result == as_printed(line)

  trimmed = line.trim_end()
  safe = printf.replace_control_chars(trimmed)
  proof unicode.utf8_round_trips_text(safe)
  prove safe.char_list() == safe.chars.remaining()
  safe + "\n"
}

pub fn text(notice: Recovery, differences: [Difference], checks: Checks) -> Text {
  spec lines = all_lines(notice, differences, checks)
  spec listed = in_order_of_blocks(notice).map(placed => placed.doubt)
  claim result == lines.flat_map(line => as_printed(line))
  claim shows(lines, notice.blocks, listed, checks) and is_permutation(listed, notice.doubts)

  var out = ""
  for index, line in all_lines(notice, differences, checks) {
    invariant out == lines[..index].flat_map(done => as_printed(done))

    out.add(printable(line))
  }

  out
}

// What the claims mean by a report. It calls none of the code above.

// Each paragraph and each doubt is there once and in order, and no other line looks like one.
spec fn shows(lines: [Text], recovered: [Block], found: [Doubt], checks: Checks) -> Bool {
  lines.filter(line => is_paragraph(line)).map(line => line.bytes)
      == recovered.flat_map(block => tagged_paragraphs(block, checks))
    and lines.filter(line => is_doubt(line)).map(line => line.bytes)
      == found.map(doubt => doubt_as_listed(doubt, checks))
}

spec fn is_paragraph(line: [u8]) -> Bool {
  line.starts_with("  EN  ") or line.starts_with("  FR  ") or line.starts_with("      ")
}

spec fn is_doubt(line: [u8]) -> Bool { line.starts_with("  [?] ") or line.starts_with("  [ok] ") }

spec fn tagged_paragraphs(block: Block, checks: Checks) -> List<List<u8>> {
  match block.body {
    :pair(english, french) => [
      "  EN  ".bytes + english.written("[?]", "", checks),
      "  FR  ".bytes + french.written("[?]", "", checks),
    ]
    :shared(paragraph) => ["      ".bytes + paragraph.written("[?]", "", checks)]
  }
}

spec fn doubt_as_listed(doubt: Doubt, checks: Checks) -> List<u8> {
  subject: [u8] = if doubt.subject.is_empty() { [] } else { "\"".bytes + doubt.subject + "\": " }
  opening: [u8] = if checks.cover(doubt) { "  [ok] line " } else { "  [?] line " }
  opening + signed_decimal(doubt.line) + ": " + subject + doubt.reason.explanation
}

// A line loses its trailing spaces, and each character that's unsafe to print becomes U+FFFD.
spec fn as_printed(line: Str) -> List<u8> {
  trimmed = line.trim_end().utf8() else return []
  chars = trimmed.chars.remaining()
    .map(char => if char.is_unsafe_to_print() { 0xfffd } else { Int(char) })
  unicode.utf8_of_chars(chars) + "\n"
}
