// Writes a reading in short, for the tests to compare: a line for each block and for each doubt.
import ./blocks { Block }
import ./doubts { Doubt }
import ./layout
import ./recovery { Recovery }
import ./samples
import ./text_lines
import ./word_lists { WordLists }

pub fn with_text(block: Block) -> Text {
  match block.body {
    :pair(english, french) => "{english.text()} | {french.text()}"
    :shared(paragraph) => "{block.kind().name}: {paragraph.text()}"
  }
}

pub fn with_first_line(block: Block) -> Text { "{block.kind().name} {block.first_line()}" }

fn doubt_line(doubt: Doubt) -> Text { "? {doubt.line} {doubt.reason.name}" }

// `^` stands for a form feed.
pub fn recovered(notice: Str, named_heads: [Text] = []) -> Recovery {
  recovery.recover(notice.replace("^", "\x0c"), samples.lists(), named_heads)
}

// Gives each block as it's `shown`, and then each doubt.
pub fn outline_as(notice: Str, shown: fn(Block) -> Text) -> List<Text> {
  found = recovered(notice)
  found.blocks.map(shown) + found.doubts.map(doubt_line)
}

pub fn outline(notice: Str) -> List<Text> { outline_as(notice, with_text) }

pub fn doubts_in(notice: Str) -> List<Text> { recovered(notice).doubts.map(doubt_line) }

// Gives each block with its own doubts below it, and none about pages or typesetting.
pub fn laid_out(notice: Str, lists: WordLists = samples.lists()) -> List<Text> {
  layout.read(text_lines.read(notice), lists)
    .flat_map(block => [with_text(block)] + block.doubts(lists).map(doubt_line))
}
