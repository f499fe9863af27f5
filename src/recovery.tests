import random { Rng }
import ./made_notices
import ./outlines { doubts_in }
import ./samples
import ./seeds { expect_none_misread }

const clean_notice = """

                        NOTICE / AVIS

      The road is closed to       La route est fermée au
    the public. See the by-    public. Voir l'arrêté du
    law.                      gouvernement.


    1. The govern-  1. Le gouvernement doit payer le tra-
       ment.           versier.
    ___
    * Act 12 / Loi 12

  """

test "a clean notice is accepted, and comes back the same" {
  source = clean_notice.replace("\n", each("\n", "\r\n"))
  recovery = recover(source, samples.lists())
  expect recovery.doubts == [] and recovery.typeset == source
}

test "spacing that the paragraphs don't keep is a doubt" {
  expect doubts_in(clean_notice.replace("Act 12", "Act  12")) == ["? 12 set_differently"]
  expect doubts_in("Yes\t\tOui\n") == ["? 1 set_differently"]
  expect doubts_in("Yes    Oui \n") == ["? 1 set_differently"]
}

test "a line that stops short may hide the end of a paragraph" {
  source = """
    The road is closed to all.    La route est fermée.

    Notice                        Avis
    The ferry is open to all.     Le traversier est public.

    Yes                           Oui

    """
  expect doubts_in(source) == ["? 3 set_differently"]
}

test "bytes outside the paragraphs count too" {
  expect doubts_in("Yes    Oui") == ["? 1 other_bytes"]
  expect doubts_in("\u{feff}Yes    Oui\n") == ["? 1 other_bytes"]
  expect doubts_in("Yes    Oui\n \nYes    Oui\n") == ["? 2 other_bytes"]
  expect doubts_in("Yes    Oui\n\nYes    Oui\r\n") == ["? 3 other_bytes"]
}

test "a notice with no pairs isn't accepted" {
  expect doubts_in(each("", "\n", "---\n")) == ["? 1 no_pairs"]
}

test "a typesetter that goes wrong can't get a notice accepted" {
  Press.typeset.answer_next("Oui    Yes\n")
  expect not recover("Yes    Oui\n", samples.lists()).is_accepted()
}

fn is_accepted_with(source: Str, named: [checks.LineNumber]) -> Bool {
  recover(source, samples.lists()).is_accepted(Checks.new(named, source))
}

test "a notice is accepted once each line that has a doubt is checked" {
  source = "We may re-    Il doit le\ncover a by-   payer, oui,\nway.          oui.\n"
  expect doubts_in(source) == ["? 1 both_spellings", "? 2 unlisted_word"]
  expect is_accepted_with(source, ["2", "1"])
  expect not is_accepted_with(source, [each("1", "2"), "3"])
}

test "no checks get a notice accepted that doesn't typeset back" {
  expect not is_accepted_with(each("Yes\t\tOui\n", "Yes    Oui"), ["1", "2"])
}

test "the doubt that there are no pairs is checked on line 1, if there is one" {
  expect is_accepted_with("---\n", ["1"])
  expect not is_accepted_with("", ["1"])
}

fn reading_of(recovery: Recovery) -> List<Text> { recovery.blocks.map(outlines.with_text) }

test "typeset notices are read exactly or doubted, and nearly all are accepted" {
  set_time_limit(120s)
  lists = made_notices.full_lists()
  var accepted = 0
  for seed in 0..300 {
    var rng = random.new(u64(seed))
    made = made_notices.make(edit rng)
    recovery = recover(made.source, lists)
    if recovery.is_accepted() {
      expect reading_of(recovery) == made.reading
      accepted += 1
    }
  }

  expect accepted >= 295
}

test "a line that has lost its gap is never accepted" {
  set_time_limit(120s)
  lists = made_notices.full_lists()
  for seed in 0..300 {
    var rng = random.new(u64(seed))
    source = made_notices.with_gap_closed(edit rng, made_notices.make(edit rng).source)
    expect not recover(source, lists).is_accepted()
  }
}

// Generated text rarely looks like a page, so it's built from these.
table Fragment    | text: Str {
  english         | "the"
  french          | "arrêté"
  broken          | "govern-"
  ending          | "ment."
  slash           | "/"
  no_break_hyphen | "\u{2011}"
  address         | "a@b"
  label           | "1. "
  space           | " "
  gap             | "            "
  tab             | "\t"
  line_end        | "\n"
  carriage_return | "\r"
  form_feed       | "\x0c"
  number          | "12"
  mark            | "*"
  rule            | "---"
  soft_hyphen     | "\u{ad}"
  accent          | "\u{301}"
  byte_order_mark | "\u{feff}"
}

test "any page is read, and only hyphens and spaces are taken out of it" (
  fragments: List<Fragment>,
) {
  source = fragments.map(fragment => fragment.text).join("")
  printed =
    reading_of(recover(source, samples.lists())).map(text => text.cut_text(": ").1 else text)
  expect visible_chars(printed.join("")) == visible_chars(source)
}

fn visible_chars(text: Str) -> List<Char> {
  text.char_list()
    .filter(char => not char.is_space() and char is not '|' | '-' | '\u{ad}' | '\u{feff}')
    .sorted()
}

fn read_as(source: Str) -> List<Text> { reading_of(recover(source, samples.lists())) }

test "no-break spaces can fill the gap, or follow a hyphen" {
  source = """
    The road is closed by the    La route est fermée par le
    minister.~~~~~~~~~~~~~~~~~~~~ministre.

    See the notice of the gov-~  Voir l'avis du gouvernement
    ernment.                     «~Route~12~».

    """
  expect read_as(source.replace("~", "\u{a0}")).map(text => text.replace("\u{a0}", "~")) == [
    "The road is closed by the minister. | La route est fermée par le ministre.",
    "See the notice of the government. | Voir l'avis du gouvernement «~Route~12~».",
  ]
}

// Counts the made notices that are read differently once they're retyped to look the same.
fn count_misread(retype: fn(edit Rng, Str) -> Text) -> Int {
  lists = made_notices.full_lists()
  var count = 0
  for seed in 0..100 {
    var rng = random.new(u64(seed))
    source = made_notices.make(edit rng).source
    retyped = retype(edit rng, source)
    if reading_of(recover(retyped, lists)) != reading_of(recover(source, lists)) { count += 1 }
  }

  count
}

test "a notice reads the same, whichever spaces pad it" {
  set_time_limit(120s)
  expect count_misread(made_notices.with_odd_spaces) == 0
}

test "a notice reads the same with unseen characters in it" {
  set_time_limit(120s)
  expect count_misread(made_notices.with_unseen_chars) == 0
}

test "a word that has soft hyphens in it is set on one line again" {
  notice = recover("Government     Gou\u{ad}ver\u{ad}ne\u{ad}ment\n", samples.lists())
  expect notice.typeset == "Government     Gouvernement\n"
}

fn drawn_rule(edit rng: Rng) -> Text {
  ["-", "_", "=", "—", "─"][rng.below(5)].repeat(3 + rng.below(25))
}

// They're drawn for the rule above the footnotes, and in some of the blank lines.
test "two rules on a line act as one does, wherever their gap is, and typeset back" {
  set_time_limit(120s)
  lists = made_notices.full_lists()
  expect_none_misread(100, (_, edit rng) => {
    var single = "", double = "", rules = List<Text>()
    for line in made_notices.make(edit rng).source.lines() {
      if line.starts_with("---") or (line.is_empty() and rng.below(3) != 0) {
        indent = " ".repeat(if line.is_empty() { rng.below(5) } else { 0 })
        (left, right) = (drawn_rule(edit rng), drawn_rule(edit rng))
        single.add("{indent}---\n")
        double.add("{indent}{left}{" ".repeat(2 + rng.below(6))}{right}\n")
        rules.push("rule: {left} {right}")
      } else {
        single.add("{line}\n")
        double.add("{line}\n")
      }
    }

    (expected, found) = (recover(single, lists), recover(double, lists))
    reading = reading_of(found)
    as_single: List<Text> = reading.map(text => if rules.has(text) { "rule: ---" } else { text })
    if reading.filter(text => text.starts_with("rule:")) != rules
        or as_single != reading_of(expected)
        or found.doubts != expected.doubts
        or (found.typeset == double) != (expected.typeset == single) {
      double
    } else {
      none
    }
  })
}

test "the space between two rules isn't taken for the gap between the columns" {
  source = "---   ---\nThe road is closed.     La route est fermée.\n---   ---\nStop the ferry.\n"
  expect read_as(source) == [
    "rule: --- ---",
    "The road is closed. | La route est fermée.",
    "rule: --- ---",
    "Stop the ferry. | ",
  ]
}
