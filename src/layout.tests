import ./samples

// Gives a line for each block, and one for each doubt.
fn outline(source: Str) -> List<Text> {
  var found = List<Text>()
  for block in read(page.lines(source), samples.lists()) {
    found.push(match block.body {
      :pair(english, french) => "{english.text()} | {french.text()}"
    })

    for doubt in block.doubts(samples.lists()) { found.push("? {doubt.line} {doubt.reason.name}") }
  }

  found
}

expect outline("\n \n").is_empty()

test "each pair has its own gap" {
  source = """
    The govern-    Le gouvernement doit payer le
    ment must pay. traversier.

    The road is closed to all.     La route est
                                   fermée.
    """
  expect outline(source) == [
    "The government must pay. | Le gouvernement doit payer le traversier.",
    "? 2 uncertain_cut",
    "The road is closed to all. | La route est fermée.",
  ]
}

test "a pair may begin with no blank line above it" {
  source = """
    The road is closed.         La route est
                                «\u{a0}fermée.\u{a0}»
    The ferry is open to all.   Le traversier est
    See:                        public.
    the Act.                    Voir la Loi.
    """
  expect outline(source) == [
    "The road is closed. | La route est «\u{a0}fermée.\u{a0}»",
    "The ferry is open to all. See: | Le traversier est public.",
    "the Act. | Voir la Loi.",
  ]
}

test "full lines that happen to end sentences don't end a pair" {
  source = "The road is closed.   La route est fermée.\nSee the Act.          Voir la Loi."
  expect outline(source).size == 1
}

test "columns that are out of step keep their order, and are in doubt" {
  source = """
    Stop.           La route est
                    fermée et le
    See the Act.    traversier est
                    public.
    """
  expect outline(source)
    == ["Stop. See the Act. | La route est fermée et le traversier est public.", "? 3 out_of_step"]
}

test "a paragraph in one column doesn't shift the later pairs" {
  source = "Yes              Oui\n\nStop.\n\n                 La Loi.\n\nSee              Voir"
  expect outline(source)
    == ["Yes | Oui", "Stop. | ", "? 3 unpaired", " | La Loi.", "? 5 unpaired", "See | Voir"]
}
