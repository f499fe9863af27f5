import ./outlines { laid_out }
import ./samples
import ./seeds { expect_none_misread }
import ./sheet { Sheet }
import ./typed_notices { Style }

expect laid_out("\n \n").is_empty()

test "each pair has its own gap" {
  source = """
    The govern-    Le gouvernement doit payer le
    ment must pay. traversier.

    The road is closed to all.     La route est
                                   fermée.
    """
  expect laid_out(source) == [
    "The government must pay. | Le gouvernement doit payer le traversier.",
    "? 2 uncertain_cut",
    "The road is closed to all. | La route est fermée.",
  ]
}

test "a pair may begin with no blank line above it" {
  source = """
    The road is closed.         La route est
                                «\u{a0}fermée.\u{a0}»
    The ferry is open to all.   Le traversier est
    See:                        public.
    the Act.                    Voir la Loi.
    """
  expect laid_out(source) == [
    "The road is closed. | La route est «\u{a0}fermée.\u{a0}»",
    "The ferry is open to all. See: | Le traversier est public.",
    "the Act. | Voir la Loi.",
  ]
}

test "full lines that happen to end sentences don't end a pair" {
  source = "The road is closed.   La route est fermée.\nSee the Act.          Voir la Loi."
  expect laid_out(source).size == 1
}

test "columns that are out of step keep their order, and are in doubt" {
  source = """
    Stop.           La route est
                    fermée et le
    See the Act.    traversier est
                    public.
    """
  expect laid_out(source)
    == ["Stop. See the Act. | La route est fermée et le traversier est public.", "? 3 out_of_step"]
}

test "a paragraph in one column doesn't shift the later pairs" {
  source = "Yes              Oui\n\nStop.\n\n                 La Loi.\n\nSee              Voir"
  expect laid_out(source)
    == ["Yes | Oui", "Stop. | ", "? 3 unpaired", " | La Loi.", "? 5 unpaired", "See | Voir"]
}

const wide_pair = "The road is closed to all.    La route est fermée au public."
const wide_pair_read = "The road is closed to all. | La route est fermée au public."

fn centred(text: Str, page_width: Int = 60) -> Text {
  " ".repeat((page_width - text.char_count()) / 2) + text
}

test "headings are shared, with or without blank lines around them" {
  space = each("\n", "\n\n")
  source = [centred("NOTICE  —  AVIS"), wide_pair, centred("ORDER / ARRÊTÉ 12, 2027"), wide_pair]
  expect laid_out(source.join(space)) == [
    "heading: NOTICE — AVIS",
    wide_pair_read,
    "heading: ORDER / ARRÊTÉ 12, 2027",
    wide_pair_read,
  ]
}

test "a long heading is joined up, and stacked ones are not" {
  long = "Notice to all: the ferry is closed / Avis public du gouver-"
  source = [centred(long), centred("nement"), centred("NOTICE"), centred("AVIS"), "", wide_pair]
  expect laid_out(source.join("\n")) == [
    "heading: Notice to all: the ferry is closed / Avis public du gouvernement",
    "heading: NOTICE",
    "heading: AVIS",
    wide_pair_read,
  ]
}

test "a heading goes on after a stroke or a dash that ends a word, and not after a lone one" {
  mark = each("/", "–", "—", "\u{2011}")
  expect laid_out([centred("FEE 2026{mark}"), centred("2027"), "", wide_pair].join("\n"))
    == ["heading: FEE 2026{mark}2027", "? 1 unclear_space", wide_pair_read]
  expect laid_out([centred("NOTICE {mark}"), centred("AVIS"), "", wide_pair].join("\n"))
    == ["heading: NOTICE {mark}", "heading: AVIS", wide_pair_read]
}

test "titles centred in each column are a pair" {
  expect laid_out("          NOTICE                         AVIS\n\n{wide_pair}")
    == ["NOTICE | AVIS", wide_pair_read]
}

test "a short line in the middle may be French or a heading" {
  french_column = " ".repeat(30)
  expect laid_out("{wide_pair}\n{french_column}Oui.") == ["{wide_pair_read} Oui."]
  expect laid_out("{wide_pair}\n{french_column}Stop")
    == ["{wide_pair_read} Stop", "? 2 uncertain_cut"]
  expect laid_out("{wide_pair}\n{centred("1234")}")
    == [wide_pair_read, "heading: 1234", "? 2 maybe_in_column"]
  expect laid_out("{wide_pair}\n\n{french_column}Oui.")
    == [wide_pair_read, "heading: Oui.", "? 3 maybe_in_column"]
}

test "text that runs through the gap isn't cut" {
  run_together = "The ferry is now open to all. Le traversier est public."
  expect laid_out("{wide_pair}\n\n{run_together}")
    == [wide_pair_read, "unclear: {run_together}", "? 3 no_gap"]
}

test "footnotes are shared, and repaired from both lists" {
  source = """
    {wide_pair}
    ----------
    1 See the Act of the government / Voir la Loi du gouver-
      nement, section
      12 of the by-
      law.
    2 Act / Loi

    (3) Act / Loi
    """
  expect laid_out(source) == [
    wide_pair_read,
    "rule: ----------",
    "footnote: 1 See the Act of the government / Voir la Loi du gouvernement, section 12 of the by-law.",
    "footnote: 2 Act / Loi",
    "footnote: (3) Act / Loi",
  ]
}

test "a footnote with a symbol needs no rule" {
  note = "* See the Act of 2027 and the by-law / Voir la Loi et l'arrêté"
  expect laid_out("{wide_pair}{each("\n", "\n\n")}{note}") == [wide_pair_read, "footnote: {note}"]
  expect laid_out("{wide_pair}\n* Act")
    == [wide_pair_read, "footnote: * Act", "? 2 maybe_in_column"]
}

test "notes and bullets in two columns stay in their languages" {
  source = """
    {wide_pair}
    ----------
    * See the Act and             * Voir la Loi et
    * the by-law
                                  * l'arrêté
    """
  expect laid_out(source.cut_text("\n* the").0)[2..] == ["* See the Act and | * Voir la Loi et"]
  expect laid_out(source).has("? 4 maybe_in_column")
}

test "pairs go on after a page's footnotes" {
  expect laid_out("---\n1 Act / Loi\n\n{wide_pair}\n\n2. Stop.")
    == ["rule: ---", "footnote: 1 Act / Loi", wide_pair_read, "2. Stop. | ", "? 6 unpaired"]
}

test "a footnote that happens to be centred is still a footnote" {
  note = centred("* See the Act and the by-law / Voir la Loi et l'arrêté")
  expect laid_out("{wide_pair}\n\n{note}") == [wide_pair_read, "footnote: {note.trim()}"]
}

test "an indented first line that has lost its gap isn't taken for a heading silently" {
  first = "    The ferry is now open to all. Le traversier est ouvert."
  long_pair = "the road is closed to all.    la route est fermée au public xx."
  expect laid_out("{first}\n{long_pair}").has("? 1 maybe_in_column")
}

test "a shared footnote above one in two columns isn't cut" {
  note = "1 R.S.N.B. 1973, c. H-5 / L.R.N.-B. 1973, ch. H-5."
  found = laid_out("{wide_pair}\n---\n{note}\n2 See the Act.                2 Voir la Loi.")
  expect found[2..]
    == ["footnote: {note}", "? 3 maybe_in_column", "2 See the Act. | 2 Voir la Loi."]
}

// Reads 300 typed notices. Each line has to be divided rightly, or have its own doubt about that,
// or be left uncut as unclear text. Returns the notices that have either kind of doubt. If no lists
// are given, each notice gets an editor's.
fn doubted_notices(style: Style, given: WordLists? = none) -> List<Text> {
  var doubted = List<Text>()
  expect_none_misread(300, (_, edit rng) => {
    typed = typed_notices.make(edit rng, style)
    lists = given else typed_notices.partial_lists(edit rng)
    for index, placement in place(page.lines(typed.source), lists) {
      if placement.doubt == :uncertain_cut
          or placement.kind == :unclear
          or (style.has_quotations and placement.doubt == :maybe_in_column) {
        _ = doubted.push_unique(typed.source)
      } else if placement.kind != :pair or placement.english_count != typed.english_counts[index] {
        return typed.source
      }
    }

    none
  })

  doubted
}

fn no_lists() -> WordLists { WordLists.new("", "") }

test "clauses are divided rightly and with no doubt, even without word lists" {
  lists = if each(true, false) { typed_notices.full_lists() } else { no_lists() }
  expect doubted_notices(Style { has_labels: true }, lists) == []
}

test "justified clauses are divided rightly and with no doubt, even without word lists" {
  lists = if each(true, false) { typed_notices.full_lists() } else { no_lists() }
  expect doubted_notices(Style { has_labels: true, is_justified: true }, lists) == []
}

// A few pairs are so short that their spaces line up in two places.
test "justified paragraphs are divided rightly, and seldom with a doubt" {
  style = Style { is_justified: true }
  expect doubted_notices(style, typed_notices.full_lists()).size <= 3
  expect doubted_notices(style, no_lists()).size <= 15
}

test "a label that has lost the gap before it is in doubt" {
  source = """
    (f)  The road is closed to f)  La route est
         the public.               fermée.
    """
  expect laid_out(source).has("? 1 uncertain_cut")
}

test "a number that's repeated inside a paragraph isn't taken for a label silently" {
  source = """
    xxxx xxxx xxxx xxxx xx   yyyy yyyy yyyy
    (8)  xxx  xxx  xx  (8)  yyyy yyyy yyyy
    xx.                       yy.
    """
  expect laid_out(source) == [
    "xxxx xxxx xxxx xxxx xx (8) xxx xxx xx (8) xx. | yyyy yyyy yyyy yyyy yyyy yyyy yy.",
    "? 2 uncertain_cut",
  ]
}

test "spaces that line up by chance don't outrank a gap that shifts" {
  source = """
    xxxx  xxxx  xxxx    yy  zzzz  yyyy
    xxx  xxxxxxx  xx   yyy  zzzzzzz yy
    xx.                 yy.
    """
  expect laid_out(source) == ["xxxx xxxx xxxx xxx xxxxxxx xx xx. | yy zzzz yyyy yyy zzzzzzz yy yy."]
}

test "a lone line that has two likely gaps needs the word lists" {
  expect laid_out("The road is closed.  Fredericton   La route.").has("? 1 uncertain_cut")
  expect laid_out("The road is closed.  La route est   fermée.")
    == ["The road is closed. | La route est fermée."]
  expect laid_out("Pay the  Société     Payer la Société")
    == ["Pay the Société | Payer la Société", "? 1 uncertain_cut"]
}

test "a line is divided rightly or doubted, though the gap wanders among wide spaces" {
  style = Style { has_labels: each(true, false), is_justified: true, gap_wanders: true }
  expect doubted_notices(style, typed_notices.full_lists()).size <= 60
}

test "clauses keep their labels when they're nested, packed together or beside a wandering gap" {
  clauses = Style { has_labels: true, is_justified: each(true, false) }
  style = each(
    Style { ..clauses, is_nested: true },
    Style { ..clauses, is_packed: true },
    Style { ..clauses, gap_wanders: true },
  )
  expect doubted_notices(style, no_lists()).size <= if style.gap_wanders { 20 } else { 0 }
}

test "a clause that happens to be centred isn't a heading" {
  nested = """
    {wide_pair}

              (i)  the road is  (i)  la route est
                   closed.           fermée.
    """
  expect laid_out(nested)[1..] == ["(i) the road is closed. | (i) la route est fermée."]
  hanging = """
    1.   The road is closed.  1.   La route est fermée au public et à xx.
                                   Voir la Loi.
    """
  expect laid_out(hanging)
    == ["1. The road is closed. | 1. La route est fermée au public et à xx. Voir la Loi."]
  expect laid_out("{wide_pair}\n\n{centred("1.  FEE  /  1.  DROIT")}")[1..]
    == ["heading: 1. FEE / 1. DROIT"]
  expect laid_out("{wide_pair}\n\n{centred("—  NOTICE  —  AVIS  —")}")[1..]
    == ["heading: — NOTICE — AVIS —"]
}

test "two spaces after a sentence don't put a wider gap in doubt" {
  expect laid_out("xx xx xx.  xx xx.     yy yy yy.  yy yy.")
    == ["xx xx xx. xx xx. | yy yy yy. yy yy."]
  expect laid_out("xx xx xx xx xx   yy yy\nxx xx xx.  xx     yy.  yy")
    == ["xx xx xx xx xx xx xx xx. xx | yy yy yy. yy"]
  expect laid_out("The road is closed.  La route est    fermée.").has("? 1 uncertain_cut")
}

test "a deeply indented line keeps its own gap" {
  expect laid_out("xx xx           yy yy yy\n          xx     yy yy")
    == ["xx xx xx | yy yy yy yy yy"]
}

test "with an editor's lists, a line is divided rightly or doubted" {
  style = Style {
    has_labels: each(true, false),
    is_justified: each(true, false),
    gap_wanders: each(true, false),
  }

  is_hardest = style == Style { is_justified: true, gap_wanders: true }
  expect doubted_notices(style).size <= if is_hardest { 110 } else { 50 }
}

test "an editor's lists move no word of a clause that has a straight gap, even with a doubt" {
  clauses = Style { has_labels: true, is_justified: each(true, false) }
  style = each(clauses, Style { ..clauses, is_nested: true }, Style { ..clauses, is_packed: true })
  expect_none_misread(300, (_, edit rng) => {
    typed = typed_notices.make(edit rng, style)
    placements = place(page.lines(typed.source), typed_notices.partial_lists(edit rng))
    if placements.map(placement => Int(placement.english_count)) != typed.english_counts {
      typed.source
    } else {
      none
    }
  })
}

test "a shared word that one list lacks doesn't move the division silently" {
  lists = WordLists.new("decision\nof\nroad", "on\narticle\npeut\nroute")
  source = """
    of  to shall Moncton decision  of  on     l'article peut propriétaire du droit.
    road.                                      à le route.
    """
  expect laid_out(source, lists).has("? 1 uncertain_cut")
}

test "shared words that one list lacks don't take the French label silently" {
  lists = WordLists.new("road\non\nmay", "conseil\net\nle\nroute")
  source = """
    5   municipal  (8)  road  publication.    5   on  30 conseil et l'article droit.
        may con- road.                           le à public 30 du 30 route.
    """
  expect laid_out(source, lists).has("? 1 uncertain_cut")
}

test "a justified line in one column isn't cut for a shared word that one list lacks" {
  lists = WordLists.new("road\nmunicipal", "gouvernement\nroute")
  source = """
    (iv)   to may decision is road.        (iv)   97.  con-  l'article  et  on
                                                  gouvernement       municipal
                                                  route.
    """
  expect laid_out(source, lists) == [
    "(iv) to may decision is road. | (iv) 97. con- l'article et on gouvernement municipal route.",
    "? 2 uncertain_cut",
  ]
}

test "French that lines up is in doubt if it could hang as its English does" {
  source = """
    publication.   minister's  to  decision  97.  l'article  le  public  Moncton  30
        publication.  the (8) shall 97.  to       gouvernement peut et conseil  a  et
        road.                                     route.
    """
  expect laid_out(source, typed_notices.full_lists())[1..] == ["? 1 uncertain_cut"]
  expect laid_out(source.replace("97.", "the"), typed_notices.full_lists())[1..] == []
}

test "a heading isn't added to French that has no full stop" {
  above = "The road is closed to all     La route est fermée au public"
  expect laid_out("{above}\n{centred("FORM / FORMULE")}")[1..]
    == ["heading: FORM / FORMULE", "? 2 maybe_in_column"]
}

test "a footnote's mark doesn't hide the end of a paragraph" {
  above = "The road is closed to all.    La route est fermée à tous.{each("*", "¹", "[1]")}"
  expect laid_out("{above}\n{centred("FORM")}")[1..] == ["heading: FORM", "? 2 maybe_in_column"]
}

test "a heading below a pair is shared or doubted, however the pair ends" {
  endings: List<Text> = [".", ".*", ".¹", ".[1]", ".†", ",", ", et", ""]
  headings: List<Text> = ["FORM / FORMULE", "PART 2 / PARTIE 2", "SCHEDULE A / ANNEXE A"]
  expect_none_misread(300, (_, edit rng) => {
    typed = typed_notices.make(edit rng, Style { has_labels: rng.below(2) == 0 })
    above = typed.source.trim_end().trim_suffix(".") + endings[rng.below(endings.size)]
    heading = headings[rng.below(headings.size)]
    source = "{above}\n{centred(heading, typed.page_width)}"
    placements = place(page.lines(source), typed_notices.partial_lists(edit rng))
    last = placements[placements.size - 1]
    if last.kind != :heading and last.doubt is none { source } else { none }
  })
}

test "a pair that's set in from both margins isn't a heading" {
  inset = """
    {wide_pair}

                The ferry is now  Le traversier est
                open to all.      public.
    """
  expect laid_out(inset)[1..] == ["The ferry is now open to all. | Le traversier est public."]
  expect laid_out("{wide_pair}\n\n{centred("See the Act.   Voir la Loi.")}")[1..]
    == ["heading: See the Act. Voir la Loi.", "? 3 maybe_in_column"]
}

// One that's a single line may be taken for a heading, with a doubt.
test "quotations are divided rightly, and seldom with a doubt" {
  expect doubted_notices(Style { has_quotations: true }, typed_notices.full_lists()).size <= 15
}

test "a clause that has no partner isn't paired with its own label" {
  expect laid_out("{wide_pair}\n\n1.   Moncton.\n\n2.   Saint John.")[1..]
    == ["unclear: 1. Moncton.", "? 3 no_gap", "unclear: 2. Saint John.", "? 5 no_gap"]
  expect laid_out("1.   See the Act.") == ["1. See the Act. | ", "? 1 unpaired"]
}

test "clauses in English alone have no French, even without word lists" {
  expect_none_misread(300, (_, edit rng) => {
    style = Style { has_labels: true, is_nested: rng.below(2) == 0, is_packed: rng.below(2) == 0 }
    typed = typed_notices.make(edit rng, Style { ..style, has_french: false })
    placements = place(page.lines(typed.source), no_lists())
    if placements.map(placement => Int(placement.english_count)) != typed.english_counts {
      typed.source
    } else {
      none
    }
  })
}

test "a short last line that has lost its gap is in doubt, though no list knows its French" {
  source = """
    The ferry is closed to all in        Le traversier est fermé au
    New Brunswick. Nouveau-Brunswick.
    """
  expect laid_out(source)[1..] == ["? 2 uncertain_cut"]
}

// If the French above has ended a sentence, only the lists can tell that it goes on.
test "a last line that has lost its gap is doubted if that leaves the French unfinished" {
  var tried = 0
  expect_none_misread(400, (_, edit rng) => {
    typed = typed_notices.make(edit rng, Style { has_labels: rng.below(2) == 0 })
    (above, some(last)) = typed.source.trim_end().cut_last('\n') else return none
    has_both = last.contains("road.") and last.contains("route.")
    if not has_both or above.bytes.last() is some('\n' | '.' | ';') { return none }

    tried += 1
    indent = " ".repeat(last.size - last.trim_start().size)
    source = "{above}\n{indent}{last.words().list().join(" ")}"
    placements = place(page.lines(source), no_lists())
    closed = placements[placements.size - 1]
    if closed.doubt != :uncertain_cut and closed.kind != :unclear { source } else { none }
  })

  expect tried >= 100
}

table Opening  | english: Str | french: Str | is_clause: Bool {
  letter       | "(f) "       | "f) "       | true
  number       | "12. "       | "12. "      | true
  large_number | "100. "      | "100. "     | true
  subsection   | "3(1) "      | "3(1) "     | true
  decimal      | "4.2 "       | "4.2 "      | true
  roman        | "(iv) "      | "(iv) "     | true
  ordinal      | "(1) "       | "1° "       | true
  held         | "(f) "       | "f)\u{a0}"  | true
  bullet       | "• "         | "• "        | true
  dash         | "– "         | "– "        | true
  star         | "* "         | "* "        | true
  nothing      | ""           | ""          | false
  bare_number  | "30 "        | "30 "       | false
  half_bare    | "30. "       | "30 "       | false
  year         | "2027. "     | "2027. "    | false
  cited_year   | "(1973) "    | "(1973) "   | false
  other_letter | "(f) "       | "g) "       | false
  other_bullet | "• "         | "– "        | false
  english_only | "(f) "       | ""          | false
  french_only  | ""           | "f) "       | false
}

// What's between a line and the next, if anything.
type Divider = nothing | blank_line | heading | rule | english_alone | french_alone

const clause_endings: List<Text> = ["", ",", "; and", ".", ";", ":"]

// The lines are all about as long, so only a label or a divider can begin a pair.
test "a pair begins at each clause, and is in doubt just if the one above may go on" {
  expect_none_misread(500, (_, edit rng) => {
    var lines = List<Text>(), starts = List<Int>(), doubted = List<Int>()
    var is_apart = true, has_ended = true
    for _ in 0..6 {
      opening = Opening.all[rng.below(Opening.all.size)]
      (left, right) = (rng.below(clause_endings.size), rng.below(clause_endings.size))
      english = "{opening.english}the road is closed{clause_endings[left]}"
      french = "{opening.french}la route est fermée{clause_endings[right].replace("and", "et")}"
      lines.push(english.pad_end(34) + french)
      if is_apart or opening.is_clause { starts.push(lines.size) }
      if opening.is_clause and not has_ended { doubted.push(lines.size) }

      divider = if rng.below(2) == 0 { :nothing } else { Divider.all[rng.below(Divider.all.size)] }
      is_apart = divider is :blank_line | :heading | :rule
      has_ended = divider != :nothing or left >= 3 or right >= 3
      match divider {
        :nothing => {}
        :blank_line => lines.push("")
        :heading => lines += ["", centred("SCHEDULE A / ANNEXE A")]
        :rule => lines.push("-----")
        :english_alone => lines.push("to the public and")
        :french_alone => lines.push(" ".repeat(34) + "et le traversier")
      }
    }

    source = lines.join("\n")
    pairs = read(page.lines(source), samples.lists()).filter(block => block.kind() == :pair)
    found = pairs.flat_map(block => block.doubts(samples.lists()))
    if pairs.map(block => block.first_line()) != starts
        or found.filter(doubt => doubt.reason.name == "maybe_same_clause").map(doubt => doubt.line)
          != doubted {
      source
    } else {
      none
    }
  })
}

test "typed clauses that are packed together never share a pair, however they're spaced" {
  style = Style {
    has_labels: true,
    is_packed: true,
    is_nested: each(true, false),
    is_justified: each(true, false),
  }

  expect_none_misread(300, (seed, edit rng) => {
    typed = typed_notices.make(edit rng, Style { ..style, gap_wanders: seed % 2 == 0 })
    lines = page.lines(typed.source)
    starts = read(lines, typed_notices.partial_lists(edit rng)).map(block => block.first_line())

    // A bare number doesn't begin a pair.
    if typed.first_lines.any(at => lines[at - 1].first().text != "5" and not starts.has(at)) {
      typed.source
    } else {
      none
    }
  })
}

test "a label with no text after it doesn't begin a pair" {
  above = "The fee is set by section     Le droit est fixé par l'article"
  (english, french) = each(("4.", "4."), ("4. See the Act.", "4."), ("4.", "4. Voir la Loi."))
  expect laid_out("{above}\n{english.pad_end(30)}{french}")
    == ["The fee is set by section {english} | Le droit est fixé par l'article {french}"]
}

test "a line can be in doubt both for its division and as a new clause" {
  source = """
    1. The ferry is open.     1. Le traversier.
    2. The fee is to pay and  2. Le droit est et
    3. The road is now closed 3. La route est
       to the public.            fermée.
    """
  expect laid_out(source)[2..] == [
    "3. The road is now closed to the public. | 3. La route est fermée.",
    "? 3 uncertain_cut",
    "? 3 maybe_same_clause",
  ]
}

const nested_labels: List<Text> = ["", "(i) ", "(iv)   ", "• ", "(i)\u{a0}", "3. (1) "]

const last_lines: List<Text> = [
  "all.", "the ferry.", "all the roads.", "the Act of 2027.", "Moncton.",
]

test "a line that hangs below unfinished English stays in it, however deeply it's nested" {
  var tried = 0
  expect_none_misread(3000, (_, edit rng) => {
    (indent, label) = (rng.below(17), nested_labels[rng.below(nested_labels.size)])
    margin = " ".repeat(indent + label.char_count() * rng.below(2))
    french = "{label}le droit{[".", ""][rng.below(2)]}"
    below = List.filled(rng.below(2), "the road and") + [last_lines[rng.below(last_lines.size)]]
    first = " ".repeat(indent) + "{label}the fee for".pad_end(26) + french
    source = [wide_pair, "", wide_pair, "", first].join("\n")
      + below.map(text => "\n{margin}{text}").join("")

    lines = page.lines(source)
    if Sheet.of(lines)?.centred_lines(lines).last() != true { return none }

    tried += 1
    expected = "{label}the fee for {below.join(" ")} | {french}".replace("   ", " ")
    if not laid_out(source).has(expected) { source } else { none }
  })

  expect tried >= 100
}

test "a heading that touches a pair with an unfinished column is in doubt, wherever it begins" {
  (english_stop, french_stop) = each(("", "."), (".", ""), ("", ""))
  (english, french) = ("the ferry{english_stop}", "le traversier{french_stop}")
  ending = each(
    english.pad_end(30) + french,
    "{"the road and".pad_end(30)}{french}\n{english}",
    "{english.pad_end(30)}la route et\n{" ".repeat(30)}{french}",
  )
  heading = each("FORM", "FORM / FORMULE", "SCHEDULE A / ANNEXE A")
  for start in 0..40 {
    source = "{wide_pair}\n{ending}\n{" ".repeat(start)}{heading}"
    last = place(page.lines(source), samples.lists()).last() else panic("it has lines")
    expect last.kind != :heading or last.doubt == :maybe_in_column
  }
}

const nested_clause =
  "{wide_pair}\n\n{wide_pair}\n\n              (i) the fee for           (i) le droit."

test "a centred line has to line up with unfinished English, and stay in its column" {
  expect laid_out("{nested_clause}\n{" ".repeat(18)}all the roads.")[2..]
    == ["(i) the fee for all the roads. | (i) le droit."]
  (start, text) =
    each((17, "all the roads."), (19, "all the roads."), (18, "all the roads and the ferry."))
  expect laid_out("{nested_clause}\n{" ".repeat(start)}{text}")[3..]
    == ["heading: {text}", "? 6 maybe_in_column"]
  expect laid_out("{nested_clause.replace("for ", "for:")}\n{" ".repeat(18)}all the roads.")[3..]
    == ["heading: all the roads."]
}

test "a centred line that goes on with the English is in doubt if it has a French word" {
  text = each("le traversier.", "the traversier.")
  expect laid_out("{nested_clause}\n{" ".repeat(18)}{text}")[2..]
    == ["(i) the fee for {text} | (i) le droit.", "? 6 uncertain_cut"]
}

const signs: List<Text> = [
  "*", "†", "‡", "**", "***", "††", "‡‡", "¹", "²", "³", "⁴", "⁹", "¹⁰", "¹²³⁴",
]

fn all_bullets() -> List<Text> {
  var bullets: List<Text> = ["•", "·", "‣", "⁃", "-", "–", "—"]
  for code in u32(0x25a0)..=0x25ff { bullets.push("{Char.of(code) else panic("it's a shape")}") }
  bullets
}

// Only a sign may be closed up to its text.
test "items with the same bullet or sign in both columns never share a pair, or lose their marks" {
  marks = all_bullets() + signs
  expect_none_misread(10 * marks.size, (seed, edit rng) => {
    var lines = List<Text>(), expected = List<Text>()
    spacing = [" ", "   ", "\u{a0}"][rng.below(3)]
    for _ in 0..4 {
      mark = [marks[seed % marks.size], signs[rng.below(signs.size)]][rng.below(2)]
      opening = if signs.has(mark) and rng.below(3) == 0 { mark } else { mark + spacing }
      ending = ["", ",", ".", ";"][rng.below(4)]
      (english, french) =
        ("{opening}the road is closed{ending}", "{opening}la route est fermée{ending}")
      lines.push(english.pad_end(34) + french)
      expected.push("{english} | {french}".replace("   ", " "))
    }

    source = lines.join("\n")
    found = laid_out(source).filter(each => not each.ends_with("maybe_same_clause"))
    if found != expected { source } else { none }
  })
}

test "marks that differ, or that are neither a bullet nor a sign, don't begin a pair" {
  (left, right) = each(
    ("● ", "○ "),
    ("* ", "** "),
    ("¹ ", "² "),
    ("¹", "²"),
    ("●● ", "●● "),
    ("*† ", "*† "),
    ("●", "●"),
    ("*, ", "*, "),
  )
  above = "● the road is closed          ● la route est fermée"
  expect laid_out("{above}\n{"{left}to the public.".pad_end(30)}{right}au public.").size == 1
}
