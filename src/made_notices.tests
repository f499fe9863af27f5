// Makes notices whose right reading is known, by giving random paragraphs to the typesetter.
import random { Rng }
import ./editors_lists { EditorsLists }
import ./press { Column, Heading, Pair, Piece, Press, Rule }
import ./seeds { between }
import ./word_lists { WordLists }

// `~` is where the typesetter may break a word. The languages have no word in common.
const english = """
  a the of to is and shall must road by-law gov~ern~ment min~is~ter reg~u~la~tion no~tice
  lieutenant-gov~er~nor min~is~ter's high~way be~fore part-time au~thor~i~ties
  """

const french = """
  à le la de et doit sont route sous-sol gou~ver~ne~ment mi~nis~tre rè~gle~ment l'ar~rê~té
  lieutenant-gou~ver~neur au~jour~d'hui vis-à-vis é~té au~to~ri~tés
  """

pub data Vocabulary { english: Text, french: Text }

const separate_words = Vocabulary { english, french }

// These are in both languages, or are spelled both with a hyphen and without.
const tricky_english = " pub~lic sec~tion on re~cov~er re-cov~er week~end"
const tricky_french = " a pub~lic sec~tion on week-end"

// No list has these.
const names = " Monc~ton Fred~er~ic~ton Saint-Quen~tin"

pub const everyday_words = Vocabulary {
  english: english + tricky_english + names,
  french: french + tricky_french + names,
}

fn list_of(words: Str) -> Text { words.replace("~", "").replace(" ", "\n") }

pub fn full_lists() -> WordLists { WordLists.new(list_of(english), list_of(french)) }

pub fn partial_lists(edit rng: Rng) -> EditorsLists {
  editors_lists.make(edit rng, list_of(english + tricky_english), list_of(french + tricky_french))
}

// `reading` has a line for each block, in the words that the compositor was given.
pub data MadeNotice { source: Text, reading: List<Text>, pieces: List<Piece> }

fn sentences(edit rng: Rng, vocabulary: Str, count: Int) -> Text {
  words = vocabulary.words().list()
  var chosen = List<Text>()
  for index in 0..count {
    stop = if index == count - 1 or rng.below(8) == 0 { "." } else { "" }
    chosen.push("{words[rng.below(words.size)]}{stop}")
  }

  chosen.join(" ").replace("~", "\u{ad}")
}

fn plain(text: Str) -> Text { text.replace("\u{ad}", "") }

// The gap differs from pair to pair, and in some it wanders by a cell on each line.
fn pair(edit rng: Rng, words: Vocabulary, page_width: Int) -> Pair {
  width = page_width / 2 + between(edit rng, -8, 4)
  indent = [0, 0, 4, -4][rng.below(4)]
  first = max(indent, 0)
  rest = max(-indent, 0)
  start = width + between(edit rng, 2, 5)
  var starts: List<Int> = [start + first, start + rest], wander = start
  if rng.below(2) == 0 {
    for _ in 0..20 {
      wander = max(wander + between(edit rng, -1, 1), width + 2)
      starts.push(wander + rest)
    }
  }

  english_count = between(edit rng, 1, 30)
  french_count = max(english_count + between(edit rng, -6, 10), 1)
  Pair {
    english: Column {
      text: sentences(edit rng, words.english, english_count),
      starts: [first, rest],
      first_width: width - first,
      width: width - rest,
    },
    french: Column {
      text: sentences(edit rng, words.french, french_count),
      starts,
      first_width: page_width - start - first,
      width: page_width - start - rest,
    },
  }
}

fn bilingual(edit rng: Rng, words: Vocabulary, count: Int) -> Text {
  "{sentences(edit rng, words.english, count)} / {sentences(edit rng, words.french, count)}"
}

pub fn make(edit rng: Rng, words: Vocabulary = separate_words) -> MadeNotice {
  page_width = between(edit rng, 72, 100)
  var pieces = List<Piece>(), reading = List<Text>()
  for _ in 0..between(edit rng, 3, 6) {
    if rng.below(3) == 0 {
      text = bilingual(edit rng, words, between(edit rng, 1, 2))
      pieces += [:heading(Heading { text, page_width }), :space(rng.below(2))]
      reading.push("heading: {plain(text)}")
    }

    made = pair(edit rng, words, page_width)
    reading.push("{plain(made.english.text)} | {plain(made.french.text)}")
    pieces += [:pair(made), :space(between(edit rng, 1, 2))]
  }

  pieces.push(:rule(Rule { stroke: "-", start: 0, length: 10 }))
  reading.push("rule: ----------")
  for number in 1..=between(edit rng, 0, 2) {
    text = "{number} {bilingual(edit rng, words, between(edit rng, 1, 12))}"
    pieces.push(:column(Column {
      text,
      starts: [0, 2],
      first_width: page_width,
      width: page_width - 2,
    }))

    reading.push("footnote: {plain(text)}")
  }

  MadeNotice { source: Press.typeset(pieces, "\n"), reading, pieces }
}

// Closes up the gap on one line to a single space, as a bad conversion would.
pub fn with_gap_closed(edit rng: Rng, source: Str) -> Text {
  var lines = source.lines().map(line => "{line}")
  divided = source.lines().filter(line => line.trim().contains("  "))
  chosen = divided[rng.below(divided.size)]
  at = source.lines().find(chosen) else panic("it's one of the lines")
  lines[at] = " ".repeat(chosen.size - chosen.trim_start().size) + chosen.words().list().join(" ")
  lines.join("\n") + "\n"
}

// Swaps the padding on some lines for other characters that look like a space.
pub fn with_odd_spaces(edit rng: Rng, source: Str) -> Text {
  spaces = " \u{a0}\u{2002}\u{2003}\u{2007}\u{2009}\u{202f}".char_list()
  var changed = ""
  for line in source.lines() {
    kinds = [spaces[rng.below(spaces.size)], spaces[rng.below(spaces.size)]]
    chars = "{line}  ".char_list()
    for at, char in chars {
      is_padding = char == ' ' and (at == 0 or chars[at - 1] == ' ' or chars.get(at + 1) == ' ')
      changed.push_char(if is_padding { kinds[rng.below(2)] } else { char })
    }

    changed.add("\n")
  }

  changed
}

// Scatters characters that take no room, and show nothing, through a text.
pub fn with_unseen_chars(edit rng: Rng, source: Str) -> Text {
  unseen = "\u{200b}\u{200c}\u{200d}\u{200e}\u{200f}\u{2060}\u{feff}".char_list()
  var changed = ""
  for char in source.chars {
    if rng.below(10) == 0 { changed.push_char(unseen[rng.below(unseen.size)]) }
    changed.push_char(char)
  }

  changed
}
