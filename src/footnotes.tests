import ./layout
import ./outlines { laid_out }
import ./samples { centred, wide_pair, wide_pair_read }

test "footnotes are shared, and repaired from both lists" {
  source = """
    {wide_pair}
    ----------
    1 See the Act of the government / Voir la Loi du gouver-
      nement, section
      12 of the by-
      law.
    2 Act / Loi

    (3) Act / Loi
    """
  expect laid_out(source) == [
    wide_pair_read,
    "rule: ----------",
    "footnote: 1 See the Act of the government / Voir la Loi du gouvernement, section 12 of the by-law.",
    "footnote: 2 Act / Loi",
    "footnote: (3) Act / Loi",
  ]
}

test "a footnote with a symbol needs no rule" {
  note = "* See the Act of 2027 and the by-law / Voir la Loi et l'arrêté"
  expect laid_out("{wide_pair}{each("\n", "\n\n")}{note}") == [wide_pair_read, "footnote: {note}"]
  expect laid_out("{wide_pair}\n* Act")
    == [wide_pair_read, "footnote: * Act", "? 2 maybe_in_column"]
}

test "a footnote that happens to be centred is still a footnote" {
  note = centred("* See the Act and the by-law / Voir la Loi et l'arrêté")
  expect laid_out("{wide_pair}\n\n{note}") == [wide_pair_read, "footnote: {note.trim()}"]
}

test "notes and bullets in two columns stay in their languages" {
  source = """
    {wide_pair}
    ----------
    * See the Act and             * Voir la Loi et
    * the by-law
                                  * l'arrêté
    """
  expect laid_out(source.cut_text("\n* the").0)[2..] == ["* See the Act and | * Voir la Loi et"]
  expect laid_out(source).has("? 4 maybe_in_column")
}

test "a shared footnote above one in two columns isn't cut" {
  note = "1 R.S.N.B. 1973, c. H-5 / L.R.N.-B. 1973, ch. H-5."
  found = laid_out("{wide_pair}\n---\n{note}\n2 See the Act.                2 Voir la Loi.")
  expect found[2..]
    == ["footnote: {note}", "? 3 maybe_in_column", "2 See the Act. | 2 Voir la Loi."]
}

test "pairs go on after a page's footnotes" {
  expect laid_out("---\n1 Act / Loi\n\n{wide_pair}\n\n2. Stop.")
    == ["rule: ---", "footnote: 1 Act / Loi", wide_pair_read, "2. Stop. | ", "? 6 unpaired"]
}

const text = "The road is closed.       La route est fermée.\n"
const starred = "* See the Act.            * Voir la Loi.\n"
const numbered = "2 See the Act.            2 Voir la Loi.\n"
const shared = "2 See the Act.\n"
const heading = "                 FORM / FORMULE\n"

// Gives the role of the page's last block if it's a pair, and otherwise its kind.
fn last_on(source: Str) -> Text {
  parts = layout.read(text_lines.read(source), samples.lists())
  last = parts.size - 1
  role = roles_on_page(parts, pagination.unpaged())[last]
  if role == :not_a_pair { "shared {parts[last].kind().name}" } else { "{role.name}" }
}

test "a plain number marks either kind of note below a rule, until a heading or a pair of text" {
  above = "{text}---\n{each("", "* Act / Loi\n\n")}"
  expect last_on(above + shared) == "shared footnote"
  expect last_on(above + numbered) == "likely_footnote"
  expect last_on("{above}{each(heading, text)}\n{each(shared, numbered)}") == "text"
}

test "below a note in two columns, a plain number marks a pair as a note, but isn't shared" {
  expect last_on("{text}---\n{starred}\n{each(shared, numbered)}") == "likely_footnote"
}

test "below a rule with no text above it, a plain number marks a shared note, but not a pair" {
  expect last_on("---\n{shared}") == "shared footnote"
  expect last_on("---\n{numbered}") == "text"
}
