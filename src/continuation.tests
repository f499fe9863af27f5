import ./made_notices
import ./outlines { doubts_in, outline }
import ./paged_notices
import ./recovery
import ./seeds { expect_none_misread }

fn row(english: Str, french: Str) -> Text { "{(english.pad_end(26) + french).trim_end()}\n" }

const unfinished = row("The road is closed to", "La route est fermée au")
const finished = row("The road is closed.", "La route est fermée.")
const clause = row("(b) the fee.", "b) le droit.")
const resumed = row("the public.", "public.")
const joined = "The road is closed to the public. | La route est fermée au public."
const underlined = row("Public Notice", "Avis public") + row("-------------", "===========")

// Pairs that go on.

test "a pair goes on past page numbers, running heads, rules and footnotes" {
  foot = "\n---\n{row("* Act", "* Loi")}\n† See the Act\n\n- 1 -\n"
  notice = "Gazette\n\n{unfinished}{foot}^^- 2 -\nGazette\n---\n{resumed}\n{finished}"
  expect outline(notice.replace("\n", each("\n", "\r\n"))) == [
    "running_head: Gazette",
    joined,
    "rule: ---",
    "* Act | * Loi",
    "footnote: † See the Act",
    "page_number: - 1 -",
    "page_number: - 2 -",
    "running_head: Gazette",
    "rule: ---",
    "The road is closed. | La route est fermée.",
  ]
}

test "a pair doesn't go on past anything else" {
  between = each(
    "\n{" ".repeat(18)}FORM / FORMULE\n^",
    "^{" ".repeat(18)}FORM / FORMULE\n\n",
    "^xxxx xxxx xxxx xxxx xxxx xxxx xxxx xxxx xxxx\n\n",
    "\n- 1 -\n^- 3 -\n\n",
    "\n- 1 -\n^- 2 -\n^- 3 -\n\n",
  )
  found = outline("{unfinished}{between}{resumed}")
  expect found.has("the public. | public.") and found.has("? 1 unfinished_page")
}

test "a page may be missing though the number that shows it is below the later pair" {
  expect doubts_in("{unfinished}\n1\n^{resumed}\n3\n")
    == ["? 1 unfinished_page", "? 6 maybe_missing_page"]
}

test "it's an unfinished column that has to resume, and with a small letter" {
  expect outline("{unfinished}^{row("Moncton.", "été.")}")
    == ["The road is closed to Moncton. | La route est fermée au été."]
  expect doubts_in("{unfinished}^{row(each("Moncton.", "30 days.", "(yes)."), "Été.")}")
    == ["? 1 unfinished_page"]
  expect doubts_in("{row("The road is closed.", "La route")}^{row("the public.", "Été.")}")
    == ["? 1 unfinished_page"]
  expect outline("{finished}^{resumed}").size == 2
}

test "a pair may span many pages, and is unfinished if any of them leaves a column so" {
  notice = "{unfinished}^{row("", "public.")}^"
  expect doubts_in("{notice}{finished}") == ["? 2 unfinished_page"]
  expect outline("{notice}{row("the public.", "")}")
    == [joined, "? 2 set_differently", "? 3 out_of_step"]
}

test "words and addresses that a page breaks are read as any others are" {
  notice = "{row("See example.org/on-", "Voir le gouverne-")}\n- 1 -\n^{row("line.", "ment.")}"
  expect outline(notice)
    == ["See example.org/on-line. | Voir le gouvernement.", "page_number: - 1 -", "? 1 in_address"]
}

test "a line that doesn't typeset back is named, on whichever page it is" {
  expect doubts_in("{unfinished}\n- 1 -\n^{row("the  public.", "public.")}")
    == ["? 4 set_differently"]
}

test "French that's alone at the top of a page goes on, though it's centred" {
  wide = row("The road is closed.", "La route est fermée au public et")
  expect outline("{wide}^{row("", "la Loi.")}")
    == ["The road is closed. | La route est fermée au public et la Loi."]
  expect outline("{wide}^{row("", "La Loi.")}")[1..]
    == ["heading: La Loi.", "? 1 unfinished_page", "? 2 maybe_in_column"]
}

test "a page that doesn't show its gap has that of the page before" {
  far = "{"The road is closed.".pad_end(60)}La route est fermée.\n\n"
  found = outline("{far.repeat(3)}^{row("See the Act.", "Voir la Loi et")}^{row("", "le droit.")}")
  expect found[3..] == ["See the Act. | Voir la Loi et le droit."]
}

test "spaces inside a page's only column aren't taken for a gap that has moved" {
  lines = ["la Loi.   Voir la Loi et", "le avis.  Voir la Loi."].map(text => row("", text)).join("")
  expect outline("{finished}\n{row("Yes.", "La route est fermée par")}^{lines}")[1]
    == "Yes. | La route est fermée par la Loi. Voir la Loi et le avis. Voir la Loi."
  expect outline(
    "{finished}\n{row("The road is closed to", "Oui.")}^all.  See the\nAct.  See the Act.\n"
  )[1] == "The road is closed to all. See the Act. See the Act. | Oui."
}

test "a line that may have lost its gap has one doubt about that, though it opens a page" {
  expect doubts_in("{unfinished}^all. Moncton.\n") == ["? 2 uncertain_cut"]
  expect doubts_in("{unfinished}^all. fermée.\n{finished}")
      .count(each => each == "? 2 uncertain_cut")
    == 1

  // With no gap on its page to go by, it isn't cut.
  expect doubts_in("{unfinished}^all. fermée.\n") == ["? 1 unfinished_page", "? 2 no_gap"]
}

// Pairs that are cut off.

test "a pair that's unfinished in either column is in doubt if a later page has text" {
  last = each(unfinished, row("The road is closed.", "La route"), row("The road", "La route."))
  expect doubts_in("{last}^{each(finished, "- 2 -\n", "---\n")}") == ["? 1 unfinished_page"]
  expect doubts_in("{finished}^{last}^\n^") == []
  expect doubts_in("{last}\n{finished}^{finished}") == []
}

test "a column is unfinished though the other has ended below it" {
  expect doubts_in("{unfinished}{row("", "public.")}^{finished}") == ["? 2 unfinished_page"]
}

test "a clause on the next page is in doubt as it would be on the next line" {
  expect doubts_in("{unfinished}\n- 1 -\n^{clause}") == ["? 4 maybe_same_clause"]
  expect doubts_in("{row("The road is closed to", "La route est :")}^{clause}") == []
  expect doubts_in("{finished}^{clause}") == []
}

test "a clause's doubts are in the same order, whether or not it opens a page" {
  broken = row("(b) the fee to re-", "b) le droit est") + row("cover.", "public.")
  expect doubts_in("{unfinished}{each("", "^")}{broken}")
    == ["? 2 maybe_same_clause", "? 2 both_spellings"]
}

test "a footnote that's alone on the next page isn't a clause" {
  notice = "{row("The road", "La route.")}^---\n{row("* Act", "* Loi")}"
  expect doubts_in(notice) == ["? 1 unfinished_page"]
}

// Footnotes, and clauses that are taken for them.

test "a footnote in two columns isn't the page's last pair" {
  (mark, stop) = each(("* ", ""), ("¹", ""), ("1 ", ""), ("[1] ", "."), ("1. ", "."), ("(1) ", "."))
  note = row("{mark}See the Act{stop}", "{mark}Voir la Loi{stop}")
  expect doubts_in("{finished}\n---\n{note}^{finished}") == []
  expect doubts_in("{unfinished}\n---\n{note}^{finished}") == ["? 1 unfinished_page"]
  expect outline("{unfinished}\n---\n{note}^{resumed}")
    == [joined, "rule: ---", "{mark}See the Act{stop} | {mark}Voir la Loi{stop}"]
}

test "a footnote in two columns may have several sentences" {
  note = row("* Act.", "* Loi.") + finished
  expect doubts_in("{unfinished}\n---\n{note}^{finished}") == ["? 1 unfinished_page"]
}

test "a footnote that touches a pair stays out of it, on either page" {
  mark = each("¹", "*")
  note = row("{mark}Act.", "{mark}Loi.")
  expected: List<Text> = [joined, "{mark}Act. | {mark}Loi."]
  expect outline("{unfinished}{note}^{resumed}") == expected
  expect outline("{unfinished}^{resumed}{note}") == expected
  expect outline("{unfinished}{note}")[0]
    == "The road is closed to {mark}Act. | La route est fermée au {mark}Loi."
}

test "a sign with a space after it begins a pair as a label does, with pages or without" {
  mark = each("† ", "¹ ", "** ")
  note = row("{mark}Act.", "{mark}Loi.")
  expected: List<Text> = [joined, "{mark}Act. | {mark}Loi.", "? 2 maybe_same_clause"]
  expect outline("{unfinished}{note}^{resumed}") == expected
  expect outline("{unfinished}^{resumed}{note}") == expected[..2]
  expect outline("{unfinished}{note}")[1..] == expected[1..]
}

test "a footnote never goes on, and is in doubt if it could be a clause that does" {
  expect doubts_in("{finished}---\n{row("* The road", "* La route")}^{resumed}") == []
  doubtful = each("\n{row("* The road", "* La route")}", "---\n{row("1. The road", "1. La route")}")
  expect outline("{finished}{doubtful}^{resumed}").last_items(2)
    == ["the public. | public.", "? 3 unfinished_page"]
}

test "a numbered pair isn't a footnote if the rule has no text above it" {
  expect doubts_in("---\n{row("1. The road", "1. La route")}^{finished}") == ["? 2 unfinished_page"]
}

test "an unfinished clause that's taken for a footnote is doubted like any unfinished pair" {
  mark = each("[1] ", "1. ", "(1) ")
  foot = "\n---\n" + row("{mark}See the Act", "{mark}Voir la Loi")
  next = each(finished, resumed)
  expect doubts_in("{finished}{foot}^{next}") == ["? 4 unfinished_page"]
  expect doubts_in("{unfinished}{foot}^{next}") == ["? 1 unfinished_page", "? 4 unfinished_page"]
  expect doubts_in("{each(finished, unfinished)}{foot}^{clause}") == ["? 5 maybe_same_clause"]
  expect doubts_in("{finished}{foot}^") == []
}

test "a title isn't given the end of a numbered clause that's below its rule" {
  numbered = row("1. The road is closed to", "1. La route est fermée au")
    + row("the ferry and to", "traversier et au")
  expect doubts_in("{row("Public Notice", "Avis public")}---\n{numbered}^{resumed}")
    == ["? 1 unfinished_page", "? 4 unfinished_page"]
  expect outline("{unfinished}---\n{row("1. Road Act", "1. Loi")}^{resumed}")[2..] == [
    "1. Road Act | 1. Loi",
    "the public. | public.",
    "? 1 unfinished_page",
    "? 3 unfinished_page",
  ]
}

// Titles, and lines at a page's foot.

test "a title is never unfinished, however its pair begins" {
  above = each("", "{finished}\n", "{finished}^", "{" ".repeat(18)}FORM / FORMULE\n")
  expect outline("{above}{underlined}^{resumed}\n{finished}").has("the public. | public.")
  expect doubts_in("{above}{underlined}^{finished}") == []
  numbered = row("2. The fee", "2. Le droit") + row("----------", "-----------")
  expect doubts_in("{finished}{each("", "---\n")}{numbered}^{each(finished, resumed)}") == []
}

test "a title is one line, and each rule is right below it and just as long" {
  title = row("Public Notice", "Avis public")
  top = each(
    title + row("------------", "-----------"),
    title + row("-------------", "------------"),
    title + row(" ------------", "-----------"),
    title + row("-------------", " ----------"),
    title + row("-------------", ""),
    title + "\n" + row("-------------", "-----------"),
    unfinished + underlined,
  )
  expect outline("{top}^{resumed}")[0].ends_with("Avis public public.")
}

test "the line that a pair has gone on in isn't a title" {
  middle = row("all of", "tout le") + row("------", "-------")
  expect outline("{unfinished}^{middle}^{resumed}")[0]
    == "The road is closed to all of the public. | La route est fermée au tout le public."
}

test "a page's last pair goes on below an unfinished one if it's a clause, or has two lines" {
  last =
    each(row("(b) the fee for", "b) le droit du"), row("• the fee", "• le"), unfinished.repeat(2))
  found = outline("{unfinished}\n{last}^{resumed}")
  expect found.size == 2 and found[1].ends_with(" public.")
}

test "one line goes on if no pair above it would" {
  above = each(
    underlined,
    "{unfinished}\n{finished}",
    "{unfinished}\n{" ".repeat(18)}FORM / FORMULE\n",
    row("The road is closed.", "La route est fermée au"),
  )
  expect outline("{above}\n{unfinished}^{row("all.", "Canada.")}").last()
    == "The road is closed to all. | La route est fermée au Canada."
}

test "a pair above a page's foot is unfinished if an earlier page left it so" {
  notice = "{unfinished}^{row("", "public.")}\n{finished}^{resumed}"
  expect doubts_in(notice) == ["? 2 unfinished_page"]
}

// Generated pages.

fn as_made(block: Block) -> List<Text> {
  lines = block.rows.map(each => match block.body {
    :pair(_, _) => "{each.english()?.text() else ""}|{each.french()?.text() else ""}"
    :shared(_) => each.line.text()
  })

  ["{block.kind().name}"] + lines
}

test "pairs that are dealt out among pages are read as a plain model says, and typeset back" {
  set_time_limit(240s)
  gap_moves = each(false, true)
  lists = made_notices.full_lists()
  var accepted = 0
  expect_none_misread(300, (_, edit rng) => {
    made = paged_notices.make(edit rng, gap_moves)
    found = recovery.recover(made.source, lists)
    if found.is_accepted() { accepted += 1 }
    about_pages =
      found.doubts.filter(doubt => doubt.reason is :unfinished_page | :maybe_missing_page)
    if found.blocks.map(as_made) != made.blocks
        or about_pages.map(doubt => (doubt.line, "{doubt.reason.name}")) != made.doubts
        or found.typeset != made.source
        or (made.is_plain and made.doubts.is_empty() and not found.is_accepted()) {
      made.source
    } else {
      none
    }
  })

  expect accepted >= 100
}

// What may stand above the last pair of a page.
type Filler = blank | rule | title | sentence | numbered | lettered | bracketed | starred | lone

fn Filler.lines(self) -> Text {
  match self {
    :blank => "\n"
    :rule => "---\n"
    :title => row("Public Notice", "Avis public")
    :sentence => finished
    :numbered => row("1. It is closed to:", "1. Elle est fermée :")
    :lettered => row("(a) the ferry; and", "a) le traversier;")
    :bracketed => row("[1] See the Act.", "[1] Voir la Loi.")
    :starred => row("* See the Act", "* Voir la Loi")
    :lone => "2. See the Act.\n"
  }
}

fn filled(fillers: [Filler]) -> Text { fillers.map(filler => filler.lines()).join("") }

type Fillers = List<Filler> where it.size <= 6

table Label  | english: Str | french: Str {
  number     | "2."         | "2."
  subsection | "(2)"        | "(2)"
  both       | "3(1)"       | "3(1)"
  paragraph  | "[2]"        | "[2]"
  letter     | "(b)"        | "b)"
  roman      | "(iv)"       | "(iv)"
}

// What may stand below it.
type Notes = nothing | page_number | shared | paired | raised | two_paragraphs

fn Notes.lines(self) -> Text {
  match self {
    :nothing => ""
    :page_number => "\n- 1 -\n"
    :shared => "---\n1 See the Act\n"
    :paired => "---\n" + row("* Act", "* Loi") + row("† Act.", "† Loi.")
    :raised => "\n" + row("¹See the Act.", "¹Voir la Loi.")
    :two_paragraphs => "---\n" + row("* Act.", "* Loi.") + finished
  }
}

test "a clause that ends a page gets its last words, or else no pair does and it's in doubt" (
  above: Fillers,
  label: Label,
  has_two_lines: Bool,
  below: Notes,
  has_capital: Bool,
) {
  var top = filled(above) + row("{label.english} the fee for", "{label.french} le droit de")
  if has_two_lines { top.add(row("the ferry of", "le traversier de")) }
  (english, french) = if has_capital { ("Moncton.", "Moncton.") } else { ("all.", "tous.") }
  found = outline("{top}{below.lines()}^{row(english, french)}")
  [ended] = found.filter(each => each.ends_with(french)) else panic("one pair has the last words")
  if not ended.starts_with("{label.english} the fee for") {
    expect ended == "{english} | {french}"
    expect found.count(each => each == "? {top.count("\n")} unfinished_page") == 1
  }
}

test "what's below an underlined title is read as it is below a sentence and a blank line" (
  below: Fillers,
  is_cut_off: Bool,
  has_pages: Bool,
) {
  var rest = filled(below)
  if is_cut_off { rest.add(row("3. the fee for", "3. le droit de")) }
  rest.add(if has_pages { "^{resumed}" } else { "\n{finished}" })
  expect outline(underlined + rest)[2..] == outline("{finished}\n{rest}")[1..]
}

table Foot      | english: Str     | french: Str        | is_unfinished: Bool {
  printer       | "King's Printer" | "Imprimeur du Roi" | true
  lettered_note | "a See the Act." | "a Voir la Loi."   | false
  short_note    | "a See the Act"  | "a Voir la Loi."   | true
  numbers       | "Page 12"        | "Page 12"          | true
  one_sided     | "Page 1 of 3"    | ""                 | true
}

test "one line below a pair that would go on neither takes its words nor hides that it's cut off" (
  above: Fillers,
  has_two_lines: Bool,
  has_rule: Bool,
  foot: Foot,
  below: Notes,
) {
  top = "{filled(above)}\n{unfinished.repeat(if has_two_lines { 2 } else { 1 })}"
  divider = if has_rule { "---\n" } else { "\n" }
  found = outline("{top}{divider}{row(foot.english, foot.french)}{below.lines()}^{resumed}")
  var doubted: List<Int> = [top.count("\n")]
  if foot.is_unfinished { doubted.push(doubted[0] + 2) }
  expect found.has("the public. | public.")
  expect found.filter(each => each.ends_with("unfinished_page"))
    == doubted.map(line => "? {line} unfinished_page")
}

// What may stand above the first pair of a page, below its number and its running head.
table Opener | indent: Size | text: Str {
  rule       | 0            | "---"
  heading    | 18           | "FORM / FORMULE"
  name       | 20           | "Moncton."
  numbered   | 0            | "---\n30 days."
  starred    | 0            | "* See the Act."
  unclear    | 0            | "xxxx xxxx xxxx xxxx xxxx xxxx xxxx xxxx xxxx"
}

type Openers = List<Opener> where it.size <= 3

test "a clause lets off an unfinished pair just if none of the notice's text comes before it" (
  has_number: Bool,
  has_head: Bool,
  openers: Openers,
  is_among_footnotes: Bool,
) {
  (english_stop, french_stop) = each(("", "."), (".", ""), ("", ""))
  head = if has_head { "Gazette\n\n" } else { "" }
  first = "{head}{finished}{if is_among_footnotes { "---" } else { "" }}\n"
    + row("1. The road is closed{english_stop}", "1. La route est fermée{french_stop}")
  top = "{first}^{if has_number { "- 2 -\n" } else { "" }}{head}"
    + openers.map(opener => "{" ".repeat(opener.indent)}{opener.text}\n\n").join("")

  var expected = List<Text>()
  if openers.any(opener => opener != :rule) {
    expected.push("? {first.count("\n")} unfinished_page")
  } else if english_stop == french_stop {
    expected.push("? {top.count("\n") + 1} maybe_same_clause")
  }

  found = doubts_in(top + clause)
  expect found.filter(each => each.ends_with("_page") or each.ends_with("_clause")) == expected
}
