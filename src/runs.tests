import ./outlines { laid_out }
import ./samples { wide_pair, wide_pair_read }
import ./typed_notices

test "each pair has its own gap" {
  source = """
    The govern-    Le gouvernement doit payer le
    ment must pay. traversier.

    The road is closed to all.     La route est
                                   fermée.
    """
  expect laid_out(source) == [
    "The government must pay. | Le gouvernement doit payer le traversier.",
    "? 2 uncertain_cut",
    "The road is closed to all. | La route est fermée.",
  ]
}

test "a deeply indented line keeps its own gap" {
  expect laid_out("xx xx           yy yy yy\n          xx     yy yy")
    == ["xx xx xx | yy yy yy yy yy"]
}

test "two spaces after a sentence don't put a wider gap in doubt" {
  expect laid_out("xx xx xx.  xx xx.     yy yy yy.  yy yy.")
    == ["xx xx xx. xx xx. | yy yy yy. yy yy."]
  expect laid_out("xx xx xx xx xx   yy yy\nxx xx xx.  xx     yy.  yy")
    == ["xx xx xx xx xx xx xx xx. xx | yy yy yy. yy"]
  expect laid_out("The road is closed.  La route est    fermée.").has("? 1 uncertain_cut")
}

test "a lone line that has two likely gaps needs the word lists" {
  expect laid_out("The road is closed.  Fredericton   La route.").has("? 1 uncertain_cut")
  expect laid_out("The road is closed.  La route est   fermée.")
    == ["The road is closed. | La route est fermée."]
  expect laid_out("Pay the  Société     Payer la Société")
    == ["Pay the Société | Payer la Société", "? 1 uncertain_cut"]
}

test "spaces that line up by chance don't outrank a gap that shifts" {
  source = """
    xxxx  xxxx  xxxx    yy  zzzz  yyyy
    xxx  xxxxxxx  xx   yyy  zzzzzzz yy
    xx.                 yy.
    """
  expect laid_out(source) == ["xxxx xxxx xxxx xxx xxxxxxx xx xx. | yy zzzz yyyy yyy zzzzzzz yy yy."]
}

test "French that lines up is in doubt if it could hang as its English does" {
  source = """
    publication.   minister's  to  decision  97.  l'article  le  public  Moncton  30
        publication.  the (8) shall 97.  to       gouvernement peut et conseil  a  et
        road.                                     route.
    """
  expect laid_out(source, typed_notices.full_lists())[1..] == ["? 1 uncertain_cut"]
  expect laid_out(source.replace("97.", "the"), typed_notices.full_lists())[1..] == []
}

test "a label that has lost the gap before it is in doubt" {
  source = """
    (f)  The road is closed to f)  La route est
         the public.               fermée.
    """
  expect laid_out(source).has("? 1 uncertain_cut")
}

test "a number that's repeated inside a paragraph isn't taken for a label silently" {
  source = """
    xxxx xxxx xxxx xxxx xx   yyyy yyyy yyyy
    (8)  xxx  xxx  xx  (8)  yyyy yyyy yyyy
    xx.                       yy.
    """
  expect laid_out(source) == [
    "xxxx xxxx xxxx xxxx xx (8) xxx xxx xx (8) xx. | yyyy yyyy yyyy yyyy yyyy yyyy yy.",
    "? 2 uncertain_cut",
  ]
}

test "a short last line that has lost its gap is in doubt, though no list knows its French" {
  source = """
    The ferry is closed to all in        Le traversier est fermé au
    New Brunswick. Nouveau-Brunswick.
    """
  expect laid_out(source)[1..] == ["? 2 uncertain_cut"]
}

test "a shared word that one list lacks doesn't move the division silently" {
  lists = WordLists.new("decision\nof\nroad", "on\narticle\npeut\nroute")
  source = """
    of  to shall Moncton decision  of  on     l'article peut propriétaire du droit.
    road.                                      à le route.
    """
  expect laid_out(source, lists).has("? 1 uncertain_cut")
}

test "shared words that one list lacks don't take the French label silently" {
  lists = WordLists.new("road\non\nmay", "conseil\net\nle\nroute")
  source = """
    5   municipal  (8)  road  publication.    5   on  30 conseil et l'article droit.
        may con- road.                           le à public 30 du 30 route.
    """
  expect laid_out(source, lists).has("? 1 uncertain_cut")
}

test "a justified line in one column isn't cut for a shared word that one list lacks" {
  lists = WordLists.new("road\nmunicipal", "gouvernement\nroute")
  source = """
    (iv)   to may decision is road.        (iv)   97.  con-  l'article  et  on
                                                  gouvernement       municipal
                                                  route.
    """
  expect laid_out(source, lists) == [
    "(iv) to may decision is road. | (iv) 97. con- l'article et on gouvernement municipal route.",
    "? 2 uncertain_cut",
  ]
}

test "text that runs through the gap isn't cut" {
  run_together = "The ferry is now open to all. Le traversier est public."
  expect laid_out("{wide_pair}\n\n{run_together}")
    == [wide_pair_read, "unclear: {run_together}", "? 3 no_gap"]
}

test "a clause that has no partner isn't paired with its own label" {
  expect laid_out("{wide_pair}\n\n1.   Moncton.\n\n2.   Saint John.")[1..]
    == ["unclear: 1. Moncton.", "? 3 no_gap", "unclear: 2. Saint John.", "? 5 no_gap"]
  expect laid_out("1.   See the Act.") == ["1. See the Act. | ", "? 1 unpaired"]
}
