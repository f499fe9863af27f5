// Writes the recovered paragraphs for an editor to read.
import printf
import ./blocks { Block }
import ./comparison { Difference }
import ./doubts { Doubt }
import ./recovery { Recovery }

const doubt_mark = "[?]"

fn line_range(first: Int, last: Int) -> Text {
  if first == last { "line {first}" } else { "lines {first}-{last}" }
}

// A notice comes from outside, and mustn't be able to control the terminal.
fn add_line(edit out: Text, line: Str) {
  out.add(printf.replace_control_chars(line.trim_end()))
  out.add("\n")
}

fn add_doubts(edit out: Text, found: [Doubt]) {
  for doubt in found {
    add_line(edit out, "  {doubt_mark} line {doubt.line}: {doubt.message()}")
  }
}

fn add_block(edit out: Text, block: Block, found: [Doubt]) {
  add_line(edit out, "{block.kind().title} ({line_range(block.first_line(), block.last_line())})")
  match block.body {
    :pair(english, french) => {
      add_line(edit out, "  EN  {english.text(doubt_mark)}")
      add_line(edit out, "  FR  {french.text(doubt_mark)}")
    }
    :shared(paragraph) => add_line(edit out, "      {paragraph.text(doubt_mark)}")
  }

  add_doubts(edit out, found)
  out.add("\n")
}

fn describe(difference: Difference) -> Text {
  lines = line_range(difference.first_line, difference.last_line)
  match difference.change {
    :reworded(wording) => "{lines}, {wording.language.title}: it has {quoted(wording.old_words)} for {quoted(wording.new_words)}"
    :regrouped(pair) =>
      "{lines}: it makes one pair, of {quoted(pair.english)} and {quoted(pair.french)}"
  }
}

fn quoted(words: Str) -> Text {
  if words.is_empty() { "nothing" } else { "\"{words}\"" }
}

fn verdict(notice: Recovery) -> Text {
  round_trip = if notice.typeset == notice.source { "typesets" } else { "doesn't typeset" }
  outcome = if notice.is_accepted() {
    "Accepted"
  } else {
    notice.doubts.size.with_noun("doubt", "doubts")
  }

  "{outcome}. The notice {round_trip} back to the same bytes."
}

// Each doubt goes below the first block that reaches its line.
pub fn text(notice: Recovery, differences: [Difference]) -> Text {
  var out = "", shown = 0
  for block in notice.blocks {
    end = notice.doubts.partition_point(doubt => doubt.line <= block.last_line())
    add_block(edit out, block, notice.doubts[shown..end])
    shown = end
  }

  add_doubts(edit out, notice.doubts[shown..])
  add_line(edit out, "Old reader: {differences.size.with_noun("difference", "differences")}")
  for difference in differences { add_line(edit out, "  {describe(difference)}") }
  out.add("\n")
  add_line(edit out, verdict(notice))
  out
}
