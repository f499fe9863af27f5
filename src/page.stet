// Finds the words of a notice, and where each one stands. Places are counted in the cells of a
// fixed-width page, from 0.
import unicode

// The narrowest space that the typesetter leaves between the columns.
pub const min_gap = 2

const tab_stop = 8

// A run of text with no space in it, along with its punctuation. `end` is the cell after it.
pub data Word { text: Text, start: Int, end: Int }

pub fn ends_sentence(text: Str) -> Bool {
  unicode.trim_where(text, is_closer).bytes.last() is some('.' | ':' | ';' | '!' | '?')
}

fn is_closer(char: Char) -> Bool { char is ')' | '"' | '”' | '’' | '»' or char.is_space() }

pub type Words = List<Word> where not it.is_empty()

// The words on one line of the file, or just those in one column. Lines are numbered from 1.
pub data Line { number: Int, words: Words }

pub fn Line.first(self) -> read Word { @words[0] }
pub fn Line.last(self) -> read Word { @words[@words.size - 1] }
pub fn Line.start(self) -> Int { @first().start }
pub fn Line.end(self) -> Int { @last().end }
pub fn Line.width(self) -> Int { @end() - @start() }
pub fn Line.text(self) -> Text { @words.map(word => word.text).join(" ") }

// Returns the number of spaces between the word at `index` and the one before it.
pub fn Line.gap_before(self, index: Int) -> Int { @words[index].start - @words[index - 1].end }

// Returns 0 for a line of one word.
pub fn Line.widest_gap(self) -> Int {
  var widest = 0
  for index in 1..@words.size { widest = max(widest, @gap_before(index)) }
  widest
}

// Whether the line looks justified: it has wide spaces, and they're as even as they can be.
pub fn Line.is_stretched(self) -> Bool {
  widest = @widest_gap()
  for index in 1..@words.size {
    if @gap_before(index) < widest - 1 { return false }
  }

  widest >= min_gap and @words.size > 2
}

// A no-break space isn't listed, since French uses it to hold punctuation to a word.
fn is_separator(char: Char) -> Bool { char is ' ' | '\t' | '\r' | '\x0c' }

fn words_in(line: Str) -> List<Word> {
  var words = List<Word>(), rest = line, cell = 0
  loop {
    (spaces, after) = unicode.split_prefix_where(rest, is_separator)
    if after.is_empty() { return words }
    for space in spaces.chars {
      if space == ' ' { cell += 1 } else if space == '\t' { cell += tab_stop - cell % tab_stop }
    }

    (text, tail) = unicode.split_prefix_where(after, char => not is_separator(char))
    end = cell + unicode.display_width(text)
    words.push(Word { text, start: cell, end })
    cell = end
    rest = tail
  }
}

// Returns the lines that aren't blank.
pub fn lines(source: Str) -> List<Line> {
  var found = List<Line>()
  for index, text in source.lines() {
    words = words_in(text)
    if not words.is_empty() { found.push(Line { number: index + 1, words }) }
  }

  found
}

// Splits the lines between each two that are apart.
pub fn split(lines: [Line], are_apart: fn(Line, Line) -> Bool) -> List<[Line]> {
  var found = List<[Line]>(), start = 0
  for index, line in lines {
    if index + 1 == lines.size or are_apart(line, lines[index + 1]) {
      found.push(lines[start..index + 1])
      start = index + 1
    }
  }

  found
}
