// Writes the recovered paragraphs for an editor to read.
import printf
import ./blocks { Block }
import ./doubts { Doubt }

const doubt_mark = "[?]"

pub fn line_range(first: Int, last: Int) -> Text {
  if first == last { "line {first}" } else { "lines {first}-{last}" }
}

// A notice comes from outside, and mustn't be able to control the terminal.
fn add_line(edit out: Text, line: Str) {
  out.add(printf.replace_control_chars(line.trim_end()))
  out.add("\n")
}

fn add_doubts(edit out: Text, found: [Doubt]) {
  for doubt in found {
    add_line(edit out, "  {doubt_mark} line {doubt.line}: {doubt.message()}")
  }
}

pub fn add_block(edit out: Text, block: Block, found: [Doubt]) {
  add_line(edit out, "{block.kind().title} ({line_range(block.first_line(), block.last_line())})")
  match block.body {
    :pair(english, french) => {
      add_line(edit out, "  EN  {english.text(doubt_mark)}")
      add_line(edit out, "  FR  {french.text(doubt_mark)}")
    }
    :shared(paragraph) => add_line(edit out, "      {paragraph.text(doubt_mark)}")
  }

  add_doubts(edit out, found)
  out.add("\n")
}
