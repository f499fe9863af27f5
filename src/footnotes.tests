import ./layout
import ./samples

const text = "The road is closed.       La route est fermée.\n"
const starred = "* See the Act.            * Voir la Loi.\n"
const numbered = "2 See the Act.            2 Voir la Loi.\n"
const shared = "2 See the Act.\n"
const heading = "                 FORM / FORMULE\n"

// Gives the role of the page's last block if it's a pair, and otherwise its kind.
fn last_on(source: Str) -> Text {
  parts = layout.read(page.lines(source), samples.lists())
  last = parts.size - 1
  role = roles_on_page(parts, pagination.unpaged())[last]
  if role == :not_a_pair { "shared {parts[last].kind().name}" } else { "{role.name}" }
}

test "a plain number marks either kind of note below a rule, until a heading or a pair of text" {
  above = "{text}---\n{each("", "* Act / Loi\n\n")}"
  expect last_on(above + shared) == "shared footnote"
  expect last_on(above + numbered) == "likely_footnote"
  expect last_on("{above}{each(heading, text)}\n{each(shared, numbered)}") == "text"
}

test "below a note in two columns, a plain number marks a pair as a note, but isn't shared" {
  expect last_on("{text}---\n{starred}\n{each(shared, numbered)}") == "likely_footnote"
}

test "below a rule with no text above it, a plain number marks a shared note, but not a pair" {
  expect last_on("---\n{shared}") == "shared footnote"
  expect last_on("---\n{numbered}") == "text"
}
