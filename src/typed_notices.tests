// Makes notices as editors type them, with spacing that the typesetter never sets. Where each line
// divides is known, so a reading can be checked whether or not it's accepted.
import random { Rng }
import ./editors_lists
import ./seeds { between }
import ./word_lists { WordLists }

// The lists share some of these words, and have none of the numbers or the broken ones.
const english = """
  a on of to is it the and may shall owner road fee. by-law council decision municipal public
  section government publication. notice; minister's
  """

const french = """
  a on à le la de du et est peut doit route droit. conseil décision municipal public l'article
  gouvernement publication. avis; propriétaire
  """

const unlisted = " 30 97. (8) Moncton con-"

pub fn full_lists() -> WordLists { WordLists.new(list_of(english), list_of(french)) }

pub fn partial_lists(edit rng: Rng) -> WordLists {
  editors_lists.make(edit rng, list_of(english), list_of(french)).read()
}

fn list_of(vocabulary: Str) -> Text {
  vocabulary.words().map(word => word.trim_chars(ascii_set(".;"))).join("\n")
}

const labels: List<(Text, Text)> = [
  ("1.", "1."),
  ("12.", "12."),
  ("(2)", "(2)"),
  ("3(1)", "3(1)"),
  ("(f)", "f)"),
  ("(a)", "a)"),
  ("(iv)", "(iv)"),
  ("(b.1)", "b.1)"),
  ("4.2", "4.2"),
  ("5", "5"),
  ("•", "•"),
]

pub data Style {
  has_labels: Bool = false,
  is_justified: Bool = false,
  gap_wanders: Bool = false,
  is_nested: Bool = false,
  is_packed: Bool = false,
  has_quotations: Bool = false,
  has_french: Bool = true,
}

// `english_counts` has the number of English words on each line that isn't blank, and
// `first_lines` the number of each pair's first line.
pub data TypedNotice {
  source: Text,
  english_counts: List<Int>,
  first_lines: List<Int>,
  page_width: Int,
}

// `opening` is what the first line has before its words, and the others are indented by `hang`.
type Column { opening: Text, hang: Int, width: Int }

fn Column.lines(self, edit rng: Rng, words: [Text], style: Style) -> List<Text> {
  var lines = List<Text>(), start = 0
  while start < words.size {
    margin = if start == 0 { @opening } else { " ".repeat(@hang) }
    room = @width - margin.char_count()
    var end = start + 1
    while end < words.size and words[start..end + 1].join(" ").char_count() <= room { end += 1 }
    is_stretched = style.is_justified and start + 1 < end < words.size
    line = words[start..end]
    lines.push(margin + if is_stretched { justified(edit rng, line, room) } else { line.join(" ") })
    start = end
  }

  lines
}

// Deals the spare cells out among the spaces, beginning with any one of them.
fn justified(edit rng: Rng, words: [Text], width: Int) -> Text {
  var spaced = copy words
  first = rng.below(words.size)
  for spare in 0..width - words.join(" ").char_count() {
    spaced[(first + spare) % (words.size - 1)].add(" ")
  }

  spaced.join(" ")
}

fn sentence(edit rng: Rng, vocabulary: Str, count: Int, last: Str) -> List<Text> {
  all = vocabulary + unlisted
  words = all.words().list()
  var chosen = List<Text>()
  for _ in 1..count { chosen.push(words[rng.below(words.size)]) }
  chosen.push(last)
  chosen
}

fn paragraph_columns(edit rng: Rng, width: Int) -> (Column, Column) {
  indent = [0, 0, 4, -4][rng.below(4)]
  column = Column { opening: " ".repeat(max(indent, 0)), hang: max(-indent, 0), width }
  (column, column)
}

// A quotation is set in from both sides of the page.
fn inset_columns(edit rng: Rng, width: Int) -> (Column, Column) {
  inset = between(edit rng, 5, 15)
  (
    Column { opening: " ".repeat(inset), hang: inset, width },
    Column { opening: "", hang: 0, width: width - inset },
  )
}

fn clause_columns(edit rng: Rng, width: Int, indent: Str) -> (Column, Column) {
  (english_label, french_label) = labels[rng.below(labels.size)]
  text_start = indent.size + english_label.char_count() + between(edit rng, 1, 3)
  hang = if rng.below(4) == 0 { indent.size } else { text_start }
  (
    Column { opening: (indent + english_label).pad_end(text_start), hang, width },
    Column { opening: (indent + french_label).pad_end(text_start), hang, width },
  )
}

pub fn make(edit rng: Rng, style: Style) -> TypedNotice {
  width = between(edit rng, 32, 44)
  gap_moves = rng.below(3) == 0
  var source = "", english_counts = List<Int>(), gap = between(edit rng, 2, 4)
  var first_lines = List<Int>()
  for pair in 0..between(edit rng, 1, 4) {
    first_lines.push(source.count("\n") + 1)
    if gap_moves { gap = between(edit rng, 2, 8) }
    (english_column, french_column) = if style.has_labels {
      depth = if style.is_nested { rng.below(3) } else { 0 }
      clause_columns(edit rng, width, " ".repeat(5 * depth))
    } else if style.has_quotations and pair > 0 {
      inset_columns(edit rng, width)
    } else {
      paragraph_columns(edit rng, width)
    }

    count = between(edit rng, 4, 24)
    english_words = sentence(edit rng, english, count, "road.")
    french_count = count + between(edit rng, -2, 6)
    french_words = sentence(edit rng, french, french_count, "route.")
    left = english_column.lines(edit rng, english_words, style)
    right = french_column.lines(edit rng, if style.has_french { french_words } else { [] }, style)
    for index in 0..max(left.size, right.size) {
      if style.gap_wanders { gap = max(gap + between(edit rng, -1, 1), 2) }
      english_line = left.get(index) else ""
      line = english_line.pad_end(width + gap) + (right.get(index) else "")
      source.add("{line.trim_end()}\n")
      english_counts.push(english_line.words().count())
    }

    if not style.is_packed { source.add("\n") }
  }

  TypedNotice { source, english_counts, first_lines, page_width: 2 * width + gap }
}
