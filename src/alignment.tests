import ./samples

// Gives each line's count of English words, with `?` after an uncertain one, or `-` if it's uncut.
fn counts(source: Str) -> Text {
  lines = text_lines.read(source)
  measured = Measurements.of(lines) else panic("the page isn't blank")
  text_lines
    .split(lines, (above, below) => below.number > above.number + 1)
    .flat_map(run => cuts(run, measured, samples.lists()))
    .map(shown)
    .join(" ")
}

fn shown(found: Cut?) -> Text {
  Cut { at, is_certain } = found else return "-"
  if is_certain { "{at}" } else { "{at}?" }
}

const justified = """
  xx   xxx   xxxx  yy   yyyy   yyy
  xxxx  xxxx  xxx  yyyy  yyyy  yyy
  xx.              yy.
  """

test "a straight edge needs no list" { expect counts(justified) == "3 3 1" }

test "a column that goes on alone isn't cut at its wide spaces" {
  english = "xx   xxx   xxxx  yy yy.\nxxx  xxxxx  xxx\nxx           xx\nxx."
  expect counts(english) == "3 3 2 1"
  french = "xx xx xx xx.  yy   yyy   yyyy\n              yy   yyy   yyyy\n              yy."
  expect counts(french) == "4 0 0"
  nested = """
    xx.                 yy.

        (a)  xx.            a)   yyy      yyy
                                 yy        yy
    """
  expect counts(nested) == "1 2 0"
}

test "a justified paragraph that has no partner isn't cut" {
  alone = "xx   xxx   xxxx\nxx   xxx   xxxx\nx."
  indent = " ".repeat(17)
  expect counts("{justified}\n\n{alone}") == "3 3 1 3 3 1"
  expect counts("{justified}\n\n{indent}{alone.replace("\n", "\n{indent}")}") == "3 3 1 0 0 0"
}

test "French alone may begin further left if it's justified than if it's a page's tail" {
  measured = Measurements.of(text_lines.read(justified)) else panic("the page isn't blank")
  outdent = each(0..=8)
  lines = text_lines.read(" ".repeat(measured.french_start - outdent) + "yy   yyyy   yyy")
  expect in_one_column(lines, measured, samples.lists()) is not none
  expect (cuts_of_tail(lines, measured, samples.lists()) is not none) == (outdent <= 2)
}

test "a pair of one line goes by the edge of the other pairs" {
  row = "xx      xx   xx  yy      yy"
  expect counts(row) == "-"
  expect counts("{justified}\n\n{row}") == "3 3 1 3"
}

test "pairs with no blank line between them may have their own edges" {
  wider = "xxxxx   xxx   xxxxxx  yy   yyyy\nxx.                   yy."
  heading = "          NOTICE  —  AVIS"
  note = "* See the Act / Voir la Loi"
  expect counts("{heading}\n{justified}\n{wider}\n{note}") == "- 3 3 1 3 1 -"
}

test "a number at the end of the English isn't a label" {
  source = """
    30  xx  section   4.  yy  30  yy
    (2)   xx   xx    (2)  yy  yy  yy
    xx.                   yy.
    """
  expect counts(source) == "4 4 1"
}

test "the lists decide between two edges, or else the lines are in doubt" {
  expect counts("xx xx xx    fee  yy\nxx xx       25   yy") == "4 3"
  expect counts("xx xx xx    loi  yy\nxx xx       25   yy") == "3 2"
  expect counts("xx xx xx    $30  yy\nxx xx       $25  yy") == "3? 2?"
}

test "the lists don't take a label for a word" {
  expect counts("(a)  the  road  a)   la  route") == "3"
}

test "a label that only the French has may be the end of the English" {
  expect counts("xx xx xx xx      1.  yy yy\nxx.                  yy.") == "4? 1"
}

test "a name in the other language doesn't move the edge" {
  expect counts("the    Société   yy  yy\nxx.              yy.") == "2 1"
  expect counts("the     Société  yy  yy\nxx.              yy.") == "2? 1"
}

test "spaces that line up by chance are in doubt if the lists are against them" {
  expect counts("the   road   is   la  route\nand   ferry  are   les  routes").count("?") == 2
}

test "an overlong word doesn't break the edge" {
  expect counts(justified.replace("xx.", "https://example.org/ferry  yy  yy\nxx.")) == "3 3 - 1"
}
