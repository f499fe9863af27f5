import ./outlines { laid_out }
import ./samples { centred, wide_pair, wide_pair_read }

test "headings are shared, with or without blank lines around them" {
  space = each("\n", "\n\n")
  source = [centred("NOTICE  —  AVIS"), wide_pair, centred("ORDER / ARRÊTÉ 12, 2027"), wide_pair]
  expect laid_out(source.join(space)) == [
    "heading: NOTICE — AVIS",
    wide_pair_read,
    "heading: ORDER / ARRÊTÉ 12, 2027",
    wide_pair_read,
  ]
}

test "a long heading is joined up, and stacked ones are not" {
  long = "Notice to all: the ferry is closed / Avis public du gouver-"
  source = [centred(long), centred("nement"), centred("NOTICE"), centred("AVIS"), "", wide_pair]
  expect laid_out(source.join("\n")) == [
    "heading: Notice to all: the ferry is closed / Avis public du gouvernement",
    "heading: NOTICE",
    "heading: AVIS",
    wide_pair_read,
  ]
}

test "a heading goes on after a slash or a dash that ends a word, and not after a lone one" {
  mark = each("/", "–", "—", "\u{2011}")
  expect laid_out([centred("FEE 2026{mark}"), centred("2027"), "", wide_pair].join("\n"))
    == ["heading: FEE 2026{mark}2027", "? 1 unclear_space", wide_pair_read]
  expect laid_out([centred("NOTICE {mark}"), centred("AVIS"), "", wide_pair].join("\n"))
    == ["heading: NOTICE {mark}", "heading: AVIS", wide_pair_read]
}

test "titles centred in each column are a pair" {
  expect laid_out("          NOTICE                         AVIS\n\n{wide_pair}")
    == ["NOTICE | AVIS", wide_pair_read]
}

test "a clause that happens to be centred isn't a heading" {
  nested = """
    {wide_pair}

              (i)  the road is  (i)  la route est
                   closed.           fermée.
    """
  expect laid_out(nested)[1..] == ["(i) the road is closed. | (i) la route est fermée."]
  hanging = """
    1.   The road is closed.  1.   La route est fermée au public et à xx.
                                   Voir la Loi.
    """
  expect laid_out(hanging)
    == ["1. The road is closed. | 1. La route est fermée au public et à xx. Voir la Loi."]
  expect laid_out("{wide_pair}\n\n{centred("1.  FEE  /  1.  DROIT")}")[1..]
    == ["heading: 1. FEE / 1. DROIT"]
  expect laid_out("{wide_pair}\n\n{centred("—  NOTICE  —  AVIS  —")}")[1..]
    == ["heading: — NOTICE — AVIS —"]
}

test "a pair that's set in from both margins isn't a heading" {
  inset = """
    {wide_pair}

                The ferry is now  Le traversier est
                open to all.      public.
    """
  expect laid_out(inset)[1..] == ["The ferry is now open to all. | Le traversier est public."]
  expect laid_out("{wide_pair}\n\n{centred("See the Act.   Voir la Loi.")}")[1..]
    == ["heading: See the Act. Voir la Loi.", "? 3 maybe_in_column"]
}

test "a short line in the middle may be French or a heading" {
  french_column = " ".repeat(30)
  expect laid_out("{wide_pair}\n{french_column}Oui.") == ["{wide_pair_read} Oui."]
  expect laid_out("{wide_pair}\n{french_column}Stop")
    == ["{wide_pair_read} Stop", "? 2 uncertain_cut"]
  expect laid_out("{wide_pair}\n{centred("1234")}")
    == [wide_pair_read, "heading: 1234", "? 2 maybe_in_column"]
  expect laid_out("{wide_pair}\n\n{french_column}Oui.")
    == [wide_pair_read, "heading: Oui.", "? 3 maybe_in_column"]
}

test "a heading isn't added to French that has no full stop" {
  above = "The road is closed to all     La route est fermée au public"
  expect laid_out("{above}\n{centred("FORM / FORMULE")}")[1..]
    == ["heading: FORM / FORMULE", "? 2 maybe_in_column"]
}

test "a footnote's mark doesn't hide the end of a paragraph" {
  above = "The road is closed to all.    La route est fermée à tous.{each("*", "¹", "[1]")}"
  expect laid_out("{above}\n{centred("FORM")}")[1..] == ["heading: FORM", "? 2 maybe_in_column"]
}

test "an indented first line that has lost its gap isn't taken for a heading silently" {
  first = "    The ferry is now open to all. Le traversier est ouvert."
  long_pair = "the road is closed to all.    la route est fermée au public xx."
  expect laid_out("{first}\n{long_pair}").has("? 1 maybe_in_column")
}

const nested_clause =
  "{wide_pair}\n\n{wide_pair}\n\n              (i) the fee for           (i) le droit."

test "a centred line has to line up with unfinished English, and stay in its column" {
  expect laid_out("{nested_clause}\n{" ".repeat(18)}all the roads.")[2..]
    == ["(i) the fee for all the roads. | (i) le droit."]
  (start, text) =
    each((17, "all the roads."), (19, "all the roads."), (18, "all the roads and the ferry."))
  expect laid_out("{nested_clause}\n{" ".repeat(start)}{text}")[3..]
    == ["heading: {text}", "? 6 maybe_in_column"]
  expect laid_out("{nested_clause.replace("for ", "for:")}\n{" ".repeat(18)}all the roads.")[3..]
    == ["heading: all the roads."]
}

test "a centred line that goes on with the English is in doubt if it has a French word" {
  text = each("le traversier.", "the traversier.")
  expect laid_out("{nested_clause}\n{" ".repeat(18)}{text}")[2..]
    == ["(i) the fee for {text} | (i) le droit.", "? 6 uncertain_cut"]
}
