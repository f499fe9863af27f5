// Finds the words of a notice, and where each one stands. Places are counted in the cells of a
// fixed-width page, from 0.
import unicode
import ./blanks

// The narrowest space that the typesetter leaves between the columns.
pub const min_gap = 2

const tab_stop = 8

// A run of text with no space in it, along with its punctuation. `end` is the cell after it.
pub data Word { text: Text, start: Int, end: Int }

// A quote or a footnote's mark may follow the stop.
pub fn ends_sentence(text: Str) -> Bool {
  unmarked = if text.ends_with("]") { text.cut_last('[').0 } else { text }
  unicode.trim_where(unmarked, is_closer).bytes.last() is some('.' | ':' | ';' | '!' | '?')
}

fn is_closer(char: Char) -> Bool {
  char is ')' | '"' | '”' | '’' | '»' or char.is_space() or is_note_sign(char)
}

pub fn is_note_sign(char: Char) -> Bool { char is '*' | '†' | '‡' or is_superscript(char) }
pub fn is_superscript(char: Char) -> Bool { char is '⁰' | '¹' | '²' | '³' | '⁴'..='⁹' }

pub fn is_digits(text: Str) -> Bool {
  not text.is_empty() and text.bytes.all(byte => byte.is_digit())
}

pub type Words = List<Word> where not it.is_empty()

// The words on one line of the file, or just those in one column. Lines are numbered from 1.
pub data Line { number: Int, words: Words }

pub fn Line.first(self) -> read Word { @words[0] }
pub fn Line.last(self) -> read Word { @words[@words.size - 1] }
pub fn Line.start(self) -> Int { @first().start }
pub fn Line.end(self) -> Int { @last().end }
pub fn Line.width(self) -> Int { @end() - @start() }

pub fn Line.begins_small(self) -> Bool { unicode.is_lower(@first().text.char_list()[0]) }

pub fn Line.text(self) -> Text {
  claim result == spellings(@words).join(" ")

  @words.map(word => word.text).join(" ")
}

// Returns the number of spaces between the word at `index` and the one before it.
pub fn Line.gap_before(self, index: Int) -> Int { @words[index].start - @words[index - 1].end }

// Whether the word at `index` follows the two spaces that may end a sentence.
pub fn Line.is_sentence_space(self, index: Int) -> Bool {
  @gap_before(index) == min_gap and ends_sentence(@words[index - 1].text)
}

// Whether a cut before this word would fall between two that are only a space apart.
pub spec fn Line.is_tight_at(self, index: Int) -> Bool {
  0 < index < @words.size and @words[index].start - @words[index - 1].end < 2
}

// Returns 0 for a line of one word.
pub fn Line.widest_gap(self) -> Int {
  var widest = 0
  for index in 1..@words.size { widest = max(widest, @gap_before(index)) }
  widest
}

// Whether the line looks justified: it has wide spaces, and they're as even as they can be.
pub fn Line.is_stretched(self) -> Bool {
  widest = @widest_gap()
  for index in 1..@words.size {
    if @gap_before(index) < widest - 1 { return false }
  }

  widest >= min_gap and @words.size > 2
}

// A no-break space isn't listed, since French uses it to hold punctuation to a word.
const separators = ascii_set(" \t\n\r\x0c")

pub spec fn spellings(words: [Word]) -> List<List<u8>> { words.map(word => word.text.bytes) }

fn words_in(line: Str) -> List<Word> {
  claim spellings(result) == line.word_list()

  var words = List<Word>(), rest = line, cell = 0
  loop {
    invariant spellings(words) + rest.word_list() == line.word_list()

    from = rest.bytes.skip(0, separators)
    prove from == rest.word_start(0)
    if from == rest.size { return words }
    for space in rest.bytes[..from] {
      if space == ' ' { cell += 1 } else if space == '\t' { cell += tab_stop - cell % tab_stop }
    }

    to = from + (rest.bytes[from..].find_in(separators) else (rest.size - from))
    prove to == rest.word_end(from + 1)
    text = rest[from..to]
    end = cell + unicode.display_width(text)
    words.push(Word { text, start: cell, end })
    cell = end
    rest = rest[to..]
  }
}

// Whether the line has the very words of the source's line with that number.
pub spec fn Line.is_from(self, source_lines: [Str]) -> Bool {
  1 <= @number <= source_lines.size
    and spellings(@words) == blanks.as_seen(source_lines[@number - 1]).word_list()
}

pub spec fn are_in_order(found: [Line]) -> Bool {
  every later in 0..found.size {
    every earlier in 0..later { found[earlier].number < found[later].number }
  }
}

// Returns the lines that aren't blank.
pub fn read(source: Str) -> List<Line> {
  // Every word of the source is found, once and in order.
  claim result.flat_map(line => spellings(line.words))
    == source.lines().flat_map(text => blanks.as_seen(text).word_list())
  claim every line in result { line.is_from(source.lines()) }
  claim are_in_order(result)

  var found = List<Line>()
  for index, text in source.lines() {
    words = words_in(blanks.as_seen(text))
    if not words.is_empty() { found.push(Line { number: index + 1, words }) }
  }

  found
}

// Splits the lines between each two that are apart.
pub fn split(lines: [Line], are_apart: fn(Line, Line) -> Bool) -> List<[Line]> {
  claim result.flat_map(run => run) == lines

  var found = List<[Line]>(), start = 0
  for index, line in lines {
    invariant 0 <= start <= index and found.flat_map(run => run) == lines[..start]

    if index + 1 == lines.size or are_apart(line, lines[index + 1]) {
      found.push(lines[start..index + 1])
      start = index + 1
    }
  }

  found
}
