import ./outlines { laid_out }

test "a pair may begin with no blank line above it" {
  source = """
    The road is closed.         La route est
                                «\u{a0}fermée.\u{a0}»
    The ferry is open to all.   Le traversier est
    See:                        public.
    the Act.                    Voir la Loi.
    """
  expect laid_out(source) == [
    "The road is closed. | La route est «\u{a0}fermée.\u{a0}»",
    "The ferry is open to all. See: | Le traversier est public.",
    "the Act. | Voir la Loi.",
  ]
}

test "full lines that happen to end sentences don't end a pair" {
  source = "The road is closed.   La route est fermée.\nSee the Act.          Voir la Loi."
  expect laid_out(source).size == 1
}

test "columns that are out of step keep their order, and are in doubt" {
  source = """
    Stop.           La route est
                    fermée et le
    See the Act.    traversier est
                    public.
    """
  expect laid_out(source)
    == ["Stop. See the Act. | La route est fermée et le traversier est public.", "? 3 out_of_step"]
}

test "a paragraph in one column doesn't shift the later pairs" {
  source = "Yes              Oui\n\nStop.\n\n                 La Loi.\n\nSee              Voir"
  expect laid_out(source)
    == ["Yes | Oui", "Stop. | ", "? 3 unpaired", " | La Loi.", "? 5 unpaired", "See | Voir"]
}

test "a label with no text after it doesn't begin a pair" {
  above = "The fee is set by section     Le droit est fixé par l'article"
  (english, french) = each(("4.", "4."), ("4. See the Act.", "4."), ("4.", "4. Voir la Loi."))
  expect laid_out("{above}\n{english.pad_end(30)}{french}")
    == ["The fee is set by section {english} | Le droit est fixé par l'article {french}"]
}

test "a line can be in doubt both for its division and as a new clause" {
  source = """
    1. The ferry is open.     1. Le traversier.
    2. The fee is to pay and  2. Le droit est et
    3. The road is now closed 3. La route est
       to the public.            fermée.
    """
  expect laid_out(source)[2..] == [
    "3. The road is now closed to the public. | 3. La route est fermée.",
    "? 3 uncertain_cut",
    "? 3 maybe_same_clause",
  ]
}

test "marks that differ, or that are neither a bullet nor a sign, don't begin a pair" {
  (left, right) = each(
    ("● ", "○ "),
    ("* ", "** "),
    ("¹ ", "² "),
    ("¹", "²"),
    ("●● ", "●● "),
    ("*† ", "*† "),
    ("●", "●"),
    ("*, ", "*, "),
  )
  above = "● the road is closed          ● la route est fermée"
  expect laid_out("{above}\n{"{left}to the public.".pad_end(30)}{right}au public.").size == 1
}
