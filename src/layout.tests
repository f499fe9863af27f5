// These try the whole layout on generated notices: first divisions, then headings, and then the
// starts of pairs. Worked cases are beside the module that decides each.
import ./measurements { Measurements }
import ./outlines { laid_out }
import ./samples { centred, wide_pair }
import ./seeds { expect_none_misread }
import ./typed_notices { Style }

expect laid_out("\n \n").is_empty()

// Reads 300 typed notices. Each line has to be divided rightly, or have its own doubt about that,
// or be left uncut as unclear text. Returns the notices that have either kind of doubt. If no lists
// are given, each notice gets an editor's.
fn doubted_notices(style: Style, given: WordLists? = none) -> List<Text> {
  var doubted = List<Text>()
  expect_none_misread(300, (_, edit rng) => {
    typed = typed_notices.make(edit rng, style)
    lists = given else typed_notices.partial_lists(edit rng)
    for index, placement in place(text_lines.read(typed.source), lists) {
      if placement.doubt == :uncertain_cut
          or placement.kind == :unclear
          or (style.has_quotations and placement.doubt == :maybe_in_column) {
        _ = doubted.push_unique(typed.source)
      } else if placement.kind != :pair or placement.english_count != typed.english_counts[index] {
        return typed.source
      }
    }

    none
  })

  doubted
}

fn no_lists() -> WordLists { WordLists.new("", "") }

test "clauses are divided rightly and with no doubt, even without word lists" {
  lists = if each(true, false) { typed_notices.full_lists() } else { no_lists() }
  expect doubted_notices(Style { has_labels: true }, lists) == []
}

test "justified clauses are divided rightly and with no doubt, even without word lists" {
  lists = if each(true, false) { typed_notices.full_lists() } else { no_lists() }
  expect doubted_notices(Style { has_labels: true, is_justified: true }, lists) == []
}

// A few pairs are so short that their spaces line up in two places.
test "justified paragraphs are divided rightly, and seldom with a doubt" {
  style = Style { is_justified: true }
  expect doubted_notices(style, typed_notices.full_lists()).size <= 3
  expect doubted_notices(style, no_lists()).size <= 15
}

test "a line is divided rightly or doubted, though the gap wanders among wide spaces" {
  style = Style { has_labels: each(true, false), is_justified: true, gap_wanders: true }
  expect doubted_notices(style, typed_notices.full_lists()).size <= 60
}

test "clauses keep their labels when they're nested, packed together or beside a wandering gap" {
  clauses = Style { has_labels: true, is_justified: each(true, false) }
  style = each(
    Style { ..clauses, is_nested: true },
    Style { ..clauses, is_packed: true },
    Style { ..clauses, gap_wanders: true },
  )
  expect doubted_notices(style, no_lists()).size <= if style.gap_wanders { 20 } else { 0 }
}

// One that's a single line may be taken for a heading, with a doubt.
test "quotations are divided rightly, and seldom with a doubt" {
  expect doubted_notices(Style { has_quotations: true }, typed_notices.full_lists()).size <= 15
}

test "with an editor's lists, a line is divided rightly or doubted" {
  style = Style {
    has_labels: each(true, false),
    is_justified: each(true, false),
    gap_wanders: each(true, false),
  }

  is_hardest = style == Style { is_justified: true, gap_wanders: true }
  expect doubted_notices(style).size <= if is_hardest { 110 } else { 50 }
}

test "an editor's lists move no word of a clause that has a straight gap, even with a doubt" {
  clauses = Style { has_labels: true, is_justified: each(true, false) }
  style = each(clauses, Style { ..clauses, is_nested: true }, Style { ..clauses, is_packed: true })
  expect_none_misread(300, (_, edit rng) => {
    typed = typed_notices.make(edit rng, style)
    placements = place(text_lines.read(typed.source), typed_notices.partial_lists(edit rng))
    if placements.map(placement => Int(placement.english_count)) != typed.english_counts {
      typed.source
    } else {
      none
    }
  })
}

test "clauses in English alone have no French, even without word lists" {
  expect_none_misread(300, (_, edit rng) => {
    style = Style { has_labels: true, is_nested: rng.below(2) == 0, is_packed: rng.below(2) == 0 }
    typed = typed_notices.make(edit rng, Style { ..style, has_french: false })
    placements = place(text_lines.read(typed.source), no_lists())
    if placements.map(placement => Int(placement.english_count)) != typed.english_counts {
      typed.source
    } else {
      none
    }
  })
}

// If the French above has ended a sentence, only the lists can tell that it goes on.
test "a last line that has lost its gap is doubted if that leaves the French unfinished" {
  var tried = 0
  expect_none_misread(400, (_, edit rng) => {
    typed = typed_notices.make(edit rng, Style { has_labels: rng.below(2) == 0 })
    (above, some(last)) = typed.source.trim_end().cut_last('\n') else return none
    has_both = last.contains("road.") and last.contains("route.")
    if not has_both or above.bytes.last() is some('\n' | '.' | ';') { return none }

    tried += 1
    indent = " ".repeat(last.size - last.trim_start().size)
    source = "{above}\n{indent}{last.words().list().join(" ")}"
    placements = place(text_lines.read(source), no_lists())
    closed = placements[placements.size - 1]
    if closed.doubt != :uncertain_cut and closed.kind != :unclear { source } else { none }
  })

  expect tried >= 100
}

test "a heading below a pair is shared or doubted, however the pair ends" {
  endings: List<Text> = [".", ".*", ".¹", ".[1]", ".†", ",", ", et", ""]
  headings: List<Text> = ["FORM / FORMULE", "PART 2 / PARTIE 2", "SCHEDULE A / ANNEXE A"]
  expect_none_misread(300, (_, edit rng) => {
    typed = typed_notices.make(edit rng, Style { has_labels: rng.below(2) == 0 })
    above = typed.source.trim_end().trim_suffix(".") + endings[rng.below(endings.size)]
    heading = headings[rng.below(headings.size)]
    source = "{above}\n{centred(heading, typed.page_width)}"
    placements = place(text_lines.read(source), typed_notices.partial_lists(edit rng))
    last = placements[placements.size - 1]
    if last.kind != :heading and last.doubt is none { source } else { none }
  })
}

test "a heading that touches a pair with an unfinished column is in doubt, wherever it begins" {
  (english_stop, french_stop) = each(("", "."), (".", ""), ("", ""))
  (english, french) = ("the ferry{english_stop}", "le traversier{french_stop}")
  ending = each(
    english.pad_end(30) + french,
    "{"the road and".pad_end(30)}{french}\n{english}",
    "{english.pad_end(30)}la route et\n{" ".repeat(30)}{french}",
  )
  heading = each("FORM", "FORM / FORMULE", "SCHEDULE A / ANNEXE A")
  for start in 0..40 {
    source = "{wide_pair}\n{ending}\n{" ".repeat(start)}{heading}"
    last = place(text_lines.read(source), samples.lists()).last() else panic("it has lines")
    expect last.kind != :heading or last.doubt == :maybe_in_column
  }
}

const nested_labels: List<Text> = ["", "(i) ", "(iv)   ", "• ", "(i)\u{a0}", "3. (1) "]

const last_lines: List<Text> = [
  "all.", "the ferry.", "all the roads.", "the Act of 2027.", "Moncton.",
]

test "a line that hangs below unfinished English stays in it, however deeply it's nested" {
  var tried = 0
  expect_none_misread(3000, (_, edit rng) => {
    (indent, label) = (rng.below(17), nested_labels[rng.below(nested_labels.size)])
    margin = " ".repeat(indent + label.char_count() * rng.below(2))
    french = "{label}le droit{[".", ""][rng.below(2)]}"
    below = List.filled(rng.below(2), "the road and") + [last_lines[rng.below(last_lines.size)]]
    first = " ".repeat(indent) + "{label}the fee for".pad_end(26) + french
    source = [wide_pair, "", wide_pair, "", first].join("\n")
      + below.map(text => "\n{margin}{text}").join("")

    lines = text_lines.read(source)
    if Measurements.of(lines)?.centred_lines(lines).last() != true { return none }

    tried += 1
    expected = "{label}the fee for {below.join(" ")} | {french}".replace("   ", " ")
    if not laid_out(source).has(expected) { source } else { none }
  })

  expect tried >= 100
}

table Opening  | english: Str | french: Str | is_clause: Bool {
  letter       | "(f) "       | "f) "       | true
  number       | "12. "       | "12. "      | true
  large_number | "100. "      | "100. "     | true
  subsection   | "3(1) "      | "3(1) "     | true
  decimal      | "4.2 "       | "4.2 "      | true
  roman        | "(iv) "      | "(iv) "     | true
  ordinal      | "(1) "       | "1° "       | true
  held         | "(f) "       | "f)\u{a0}"  | true
  bullet       | "• "         | "• "        | true
  dash         | "– "         | "– "        | true
  star         | "* "         | "* "        | true
  nothing      | ""           | ""          | false
  bare_number  | "30 "        | "30 "       | false
  half_bare    | "30. "       | "30 "       | false
  year         | "2027. "     | "2027. "    | false
  cited_year   | "(1973) "    | "(1973) "   | false
  other_letter | "(f) "       | "g) "       | false
  other_bullet | "• "         | "– "        | false
  english_only | "(f) "       | ""          | false
  french_only  | ""           | "f) "       | false
}

// What's between a line and the next, if anything.
type Divider = nothing | blank_line | heading | rule | english_alone | french_alone

const clause_endings: List<Text> = ["", ",", "; and", ".", ";", ":"]

// The lines are all about as long, so only a label or a divider can begin a pair.
test "a pair begins at each clause, and is in doubt just if the one above may go on" {
  expect_none_misread(500, (_, edit rng) => {
    var lines = List<Text>(), starts = List<Int>(), doubted = List<Int>()
    var is_apart = true, has_ended = true
    for _ in 0..6 {
      opening = Opening.all[rng.below(Opening.all.size)]
      (left, right) = (rng.below(clause_endings.size), rng.below(clause_endings.size))
      english = "{opening.english}the road is closed{clause_endings[left]}"
      french = "{opening.french}la route est fermée{clause_endings[right].replace("and", "et")}"
      lines.push(english.pad_end(34) + french)
      if is_apart or opening.is_clause { starts.push(lines.size) }
      if opening.is_clause and not has_ended { doubted.push(lines.size) }

      divider = if rng.below(2) == 0 { :nothing } else { Divider.all[rng.below(Divider.all.size)] }
      is_apart = divider is :blank_line | :heading | :rule
      has_ended = divider != :nothing or left >= 3 or right >= 3
      match divider {
        :nothing => {}
        :blank_line => lines.push("")
        :heading => lines += ["", centred("SCHEDULE A / ANNEXE A")]
        :rule => lines.push("-----")
        :english_alone => lines.push("to the public and")
        :french_alone => lines.push(" ".repeat(34) + "et le traversier")
      }
    }

    source = lines.join("\n")
    pairs = read(text_lines.read(source), samples.lists()).filter(block => block.kind() == :pair)
    found = pairs.flat_map(block => block.doubts(samples.lists()))
    if pairs.map(block => block.first_line()) != starts
        or found.filter(doubt => doubt.reason.name == "maybe_same_clause").map(doubt => doubt.line)
          != doubted {
      source
    } else {
      none
    }
  })
}

test "typed clauses that are packed together never share a pair, however they're spaced" {
  style = Style {
    has_labels: true,
    is_packed: true,
    is_nested: each(true, false),
    is_justified: each(true, false),
  }

  expect_none_misread(300, (seed, edit rng) => {
    typed = typed_notices.make(edit rng, Style { ..style, gap_wanders: seed % 2 == 0 })
    lines = text_lines.read(typed.source)
    starts = read(lines, typed_notices.partial_lists(edit rng)).map(block => block.first_line())

    // A bare number doesn't begin a pair.
    if typed.first_lines.any(at => lines[at - 1].first().text != "5" and not starts.has(at)) {
      typed.source
    } else {
      none
    }
  })
}

const signs: List<Text> = [
  "*", "†", "‡", "**", "***", "††", "‡‡", "¹", "²", "³", "⁴", "⁹", "¹⁰", "¹²³⁴",
]

fn all_bullets() -> List<Text> {
  var bullets: List<Text> = ["•", "·", "‣", "⁃", "-", "–", "—"]
  for code in u32(0x25a0)..=0x25ff { bullets.push("{Char.of(code) else panic("it's a shape")}") }
  bullets
}

// Only a sign may be closed up to its text.
test "items with the same bullet or sign in both columns never share a pair, or lose their marks" {
  marks = all_bullets() + signs
  expect_none_misread(10 * marks.size, (seed, edit rng) => {
    var lines = List<Text>(), expected = List<Text>()
    spacing = [" ", "   ", "\u{a0}"][rng.below(3)]
    for _ in 0..4 {
      mark = [marks[seed % marks.size], signs[rng.below(signs.size)]][rng.below(2)]
      opening = if signs.has(mark) and rng.below(3) == 0 { mark } else { mark + spacing }
      ending = ["", ",", ".", ";"][rng.below(4)]
      (english, french) =
        ("{opening}the road is closed{ending}", "{opening}la route est fermée{ending}")
      lines.push(english.pad_end(34) + french)
      expected.push("{english} | {french}".replace("   ", " "))
    }

    source = lines.join("\n")
    found = laid_out(source).filter(each => not each.ends_with("maybe_same_clause"))
    if found != expected { source } else { none }
  })
}
