import random { Rng }
import ./seeds { expect_none_misread }

fn paragraph_of(source: Str, side: Side = :english) -> Paragraph {
  english = "government by-law recover re-cover today weekend into lieutenant-governor govern"
  french = "administration week-end aujourd'hui arrêté"
  lists = WordLists.new(english.replace(" ", "\n"), french.replace(" ", "\n"))
  Paragraph.new(text_lines.read(source), side, lists)
}

fn mended(source: Str, side: Side = :english) -> Text {
  paragraph_of(source, side).text(doubt_mark: "[?]")
}

expect mended("") == ""
expect mended("the  Govern-\nment's by-\nlaw\nends") == "the Government's by-law ends"
expect mended("re-\ncover a zy-\ngote") == "re-[?]cover a zy-[?]gote"

test "each language decides by its own list, and shared text needs them to agree" {
  expect mended("week-\nend", :english) == "weekend"
  expect mended("week-\nend", :french) == "week-end"
  expect mended("week-\nend", :shared) == "week-[?]end"
  expect mended("govern-\nment", :french) == "govern-[?]ment"
}

test "punctuation around a word isn't looked up" {
  expect mended("('govern-\nment'),") == "('government'),"
  expect mended("a--govern-\nment--b c/in-\nto—d") == "a--government--b c/into—d"
  expect mended("l’adminis-\ntration aujour-\nd’hui", :french) == "l’administration aujourd’hui"
  expect mended("arre\u{302}-\nte\u{301}", :french) == "arre\u{302}te\u{301}"
}

test "a compound is looked up whole" {
  expect mended("Lieutenant-Gover-\nnor") == "Lieutenant-Governor"
  expect mended("Lieutenant-\nGovernor") == "Lieutenant-Governor"
  expect mended("day-to-\nday") == "day-to-[?]day"
}

test "a listed word beside a hyphen doesn't remove it" {
  expect mended("(a)-\ninto") == "(a)-[?]into"
  expect mended("into-\n(a)") == "into-[?](a)"
  expect mended("in'-\nto in-\n'to") == "in'-[?]to in-[?]'to"
}

test "dashes and numbers aren't broken words" {
  expect mended("in -\nto in--\nto") == "in - to in-- to"
  expect mended("2026-\n2027 H-\n5") == "2026-2027 H-5"
}

test "other kinds of hyphen are repaired too" {
  expect mended("govern{each("\u{2010}", "\u{ad}")}\nment") == "government"
}

test "doubts say where and why" {
  expect paragraph_of("a re-\ncover gov-\nern-\nment x-\ny z-").doubts() == [
    Doubt { line: 1, reason: :both_spellings, subject: "re-/cover" },
    Doubt { line: 2, reason: :broken_twice, subject: "gov-/ern-" },
    Doubt { line: 3, reason: :broken_twice, subject: "ern-/ment" },
    Doubt { line: 4, reason: :unlisted_word, subject: "x-/y" },
    Doubt { line: 5, reason: :unfinished_word, subject: "z-" },
  ]
}

test "a no-break hyphen is part of a compound, in the notice and in the lists" {
  expect mended("day\u{2011}to-\nday") == "day\u{2011}to-[?]day"
  expect mended("Lieutenant\u{2011}Gover-\nnor") == "Lieutenant\u{2011}Governor"
  lists = WordLists.new("recover\nre\u{2011}cover", "")
  expect Paragraph.new(text_lines.read("re-\ncover"), :english, lists).text("[?]") == "re-[?]cover"
}

test "a character that can't be seen hides no hyphen" {
  expect mended("day-\u{200b}to-\nday") == "day-to-[?]day"
  expect mended("by-\u{200b}\nlaw") == "by-law"
  lists = WordLists.new("recover\n\u{feff}re-cover", "")
  expect Paragraph.new(text_lines.read("re-\ncover"), :english, lists).text("[?]") == "re-[?]cover"
}

table Stem | text: Str {
  word     | "and"
  number   | "2026"
  accented | "été"
  combined | "e\u{301}te\u{301}"
  compound | "km/h"
}

table Ending      | text: Str  | closes_up: Bool {
  slash           | "/"        | true
  en_dash         | "–"        | true
  em_dash         | "—"        | true
  no_break_hyphen | "\u{2011}" | true
  scheme          | "://"      | true
  half_scheme     | ":/"       | false
  nothing         | ""         | false
  lone_slash      | " /"       | false
  lone_dash       | " –"       | false
  held_dash       | "\u{a0}—"  | false
  two_slashes     | "//"       | false
  two_dashes      | "——"       | false
  after_stop      | "./"       | false
  after_bracket   | ")–"       | false
}

test "only a slash or a dash that ends a word joins two lines, and each has its own doubt" (
  drawn: List<(Stem, Ending)>,
) {
  lines = drawn.map(((stem, ending)) => "{stem.text}{ending.text}")
  var text = "", doubts = List<Text>()
  for index, line in lines {
    text.add(line)
    below = lines.get(index + 1) else break
    if drawn[index].1.closes_up {
      text.add("[?]")
      doubts.push("{index + 1} unclear_space {line}{below.cut(' ').0}")
    } else {
      text.add(" ")
    }
  }

  joined = paragraph_of(lines.join("\n"), each(:english, :french, :shared))
  expect joined.text("[?]") == text and joined.text() == text.replace("[?]", "")
  expect joined.doubts().map(doubt => "{doubt.line} {doubt.reason.name} {doubt.subject}") == doubts
}

test "the pieces of a compound aren't looked up if it's also broken at a no-break hyphen" {
  expect mended("day\u{2011}\nto-\nday") == "day\u{2011}[?]to-[?]day"
  expect mended("to-\nday\u{2011}\nto") == "to-[?]day\u{2011}[?]to"
  expect mended("and/\ngovern-\nment/\nor") == "and/[?]government/[?]or"
  expect mended("to-\nday\u{2011}") == "today\u{2011}"
}

// The lists would remove a hyphen between any two of these, unless a digit follows it.
table Piece | text: Str            | is_address: Bool {
  plain     | "day/to"             | false
  number    | "2/to"               | false
  decimal   | "day/4.2/to"         | false
  section   | "day/s.4/4.a/to"     | false
  dots      | "day...to"           | false
  web       | "day.org/to"         | true
  mail      | "day@to"             | true
  accented  | "day/é.à/to"         | true
  combined  | "day/e\u{301}.ca/to" | true
  with_soft | "day/x.\u{ad}ca/to"  | true
}

const hyphen_marks: List<Text> = ["-", "\u{2010}", "\u{ad}"]
const slash_marks: List<Text> = ["/", "/", "–", "—", "\u{2011}"]

// Adds a word in up to five pieces to the source, and what should be made of it to the others.
fn add_broken_word(edit rng: Rng, edit source: Text, edit text: Text, edit doubts: List<Text>) {
  all_marks = hyphen_marks + slash_marks
  pieces = List.filled_by(1 + rng.below(5), _ => Piece.all[rng.below([2, 10][rng.below(2)])])
  marks = List.filled_by(pieces.size - 1, _ => all_marks[rng.below(all_marks.size)])
  for index, piece in pieces {
    source.add(piece.text)
    text.add(piece.text)
    mark = marks.get(index) else break
    reason = if slash_marks.has(mark) {
      "unclear_space"
    } else if marks.count(other => hyphen_marks.has(other) or other == "\u{2011}") > 1 {
      "broken_twice"
    } else if pieces.any(other => other.is_address) {
      "in_address"
    } else {
      ""
    }

    source.add("{mark}\n")
    if not reason.is_empty() {
      text.add("{mark}[?]")
      doubts.push("{source.count("\n")} {reason}")
    } else if pieces[index + 1] == :number {
      text.add(mark)
    }
  }
}

test "every hyphen in an address stays with a doubt, wherever the word is broken" {
  expect_none_misread(2000, (_, edit rng) => {
    var source = "", text = "", doubts = List<Text>()
    for _ in 0..3 {
      add_broken_word(edit rng, edit source, edit text, edit doubts)
      source.add([" ", "\n"][rng.below(2)])
      text.add(" ")
    }

    joined = paragraph_of(source, [Side.english, :shared][rng.below(2)])
    found = joined.doubts().map(doubt => "{doubt.line} {doubt.reason.name}")
    if joined.text("[?]") != text.trim_end() or found != doubts { source } else { none }
  })
}

test "a stop beside the hyphen doesn't make an address" {
  expect paragraph_of("N.-\nB.", :french).doubts().map(doubt => doubt.reason) == [:unlisted_word]
}

test "a checked line loses its mark, and nothing else" {
  joined = paragraph_of("a [?] re-\ncover and/\nor by-\nway govern-\nment", :english)
  expect joined.text("[?]") == "a [?] re-[?]cover and/[?]or by-[?]way government"
  expect joined.text("[?]", checks: Checks { lines: Set.of([1, 2, 4]) })
    == "a [?] re-cover and/or by-[?]way government"
  expect joined.text("[?]", checks: Checks { lines: Set.of([3, 5]) })
    == "a [?] re-[?]cover and/[?]or by-way government"
}

test "an address that's broken after its scheme gains no space" {
  expect mended("at https://\nexample.org") == "at https://[?]example.org"
}
