// Worked cases of words that are broken at the end of a line.
import server/scenarios { CommandResult }
import /src/main { expect_report }

test "a hyphen stays before a digit, in a word that's broken twice and at a paragraph's end"
    with scenarios {
  notice = """
    It amends the by-     Il se trouve vis-
    law on the pre-       à-
    1990 tolls.           vis du quai.

    See the govern-       Voir le décret.

    """
  expected = """
    Pair (lines 1-3)
      EN  It amends the by-law on the pre-1990 tolls.
      FR  Il se trouve vis-[?]à-[?]vis du quai.
      [?] line 1: "vis-/à-": the word is broken more than once, so its hyphens were kept
      [?] line 2: "à-/vis": the word is broken more than once, so its hyphens were kept
      [?] line 2: the typesetter doesn't set this line as the notice has it

    Pair (line 5)
      EN  See the govern-
      FR  Voir le décret.
      [?] line 5: "govern-": the paragraph ends in a hyphen

    Old reader: 3 differences
      lines 1-3, English: it has "bylaw" for "by-law"
      lines 1-3, English: it has "pre1990" for "pre-1990"
      lines 1-3, French: it has "visàvis" for "vis-à-vis"

    4 doubts. The notice doesn't typeset back to the same bytes.

    """
  english = "amends by-law government it on see the tolls"
  french = "du décret il le quai se trouve vis-à-vis voir"
  expect_report(notice, english, french, CommandResult { exit_code: 1, stdout: expected })
}

test "a word that's broken at a slash or a dash gains no space" with scenarios {
  notice = """
    It binds the owner and/   Il vise la période 2026–
    or the tenant.            2027 seulement.

    """
  expected = """
    Pair (lines 1-2)
      EN  It binds the owner and/[?]or the tenant.
      FR  Il vise la période 2026–[?]2027 seulement.
      [?] line 1: "and/or": it isn't clear whether a space belongs here, so none was put in
      [?] line 1: "2026–2027": it isn't clear whether a space belongs here, so none was put in
      [?] line 1: the typesetter doesn't set this line as the notice has it

    Old reader: 2 differences
      lines 1-2, English: it has "and/ or" for "and/or"
      lines 1-2, French: it has "2026– 2027" for "2026–2027"

    3 doubts. The notice doesn't typeset back to the same bytes.

    """
  english = "and binds it or owner tenant the"
  french = "il la période seulement vise"
  expect_report(notice, english, french, CommandResult { exit_code: 1, stdout: expected })
}

test "a no-break hyphen joins two lines, and a dash that stands alone doesn't" with scenarios {
  notice = """
    It applies to each non\u{2011}   Il vise tout étranger –
    resident.                 sans exception.

    """
  expected = """
    Pair (lines 1-2)
      EN  It applies to each non\u{2011}[?]resident.
      FR  Il vise tout étranger – sans exception.
      [?] line 1: "non\u{2011}resident.": it isn't clear whether a space belongs here, so none was put in
      [?] line 1: the typesetter doesn't set this line as the notice has it

    Old reader: 1 difference
      lines 1-2, English: it has "non\u{2011} resident." for "non\u{2011}resident."

    2 doubts. The notice doesn't typeset back to the same bytes.

    """
  english = "applies each it nonresident to"
  french = "exception il sans tout vise étranger"
  expect_report(notice, english, french, CommandResult { exit_code: 1, stdout: expected })
}

test "a web address keeps its hyphen" with scenarios {
  notice = """
    Apply at example.org/on-   Présentez la demande en
    line before June.          ligne avant juin.

    """
  expected = """
    Pair (lines 1-2)
      EN  Apply at example.org/on-[?]line before June.
      FR  Présentez la demande en ligne avant juin.
      [?] line 1: "example.org/on-/line": it's in a web or e-mail address, so the hyphen was kept

    Old reader: 1 difference
      lines 1-2, English: it has "example.org/online" for "example.org/on-line"

    1 doubt. The notice typesets back to the same bytes.

    """
  english = "apply at before june online"
  french = "avant demande en juin la ligne présentez"
  expect_report(notice, english, french, CommandResult { exit_code: 1, stdout: expected })
}

test "an e-mail address keeps its hyphen, with a doubt even before a digit" with scenarios {
  notice = """
    Send objections to the gov-   Envoyez toute opposition au
    ernment, or write to town-    gouvernement ou au service-
    ship@example.org.             2@example.org.

    """
  expected = """
    Pair (lines 1-3)
      EN  Send objections to the government, or write to town-[?]ship@example.org.
      FR  Envoyez toute opposition au gouvernement ou au service-[?]2@example.org.
      [?] line 2: "town-/ship@example.org.": it's in a web or e-mail address, so the hyphen was kept
      [?] line 2: "service-/2@example.org.": it's in a web or e-mail address, so the hyphen was kept

    Old reader: 2 differences
      lines 1-3, English: it has "township@example.org." for "town-ship@example.org."
      lines 1-3, French: it has "service2@example.org." for "service-2@example.org."

    2 doubts. The notice typesets back to the same bytes.

    """
  english = "government objections or send the to township write"
  french = "au envoyez gouvernement opposition ou toute"
  expect_report(notice, english, french, CommandResult { exit_code: 1, stdout: expected })
}

test "an address gains no space after its scheme, and long page numbers follow on" with scenarios {
  notice = """
    Apply by June at https://     Écrivez à la ville avant
    example.org today.            le mois de juin.

                    19999999999999999999999
    \x0cThe order is final.           Le décret est définitif.

                    20000000000000000000000

    """
  expected = """
    Pair (lines 1-2)
      EN  Apply by June at https://[?]example.org today.
      FR  Écrivez à la ville avant le mois de juin.
      [?] line 1: "https://example.org": it isn't clear whether a space belongs here, so none was put in
      [?] line 1: the typesetter doesn't set this line as the notice has it

    Page number (line 4)
          19999999999999999999999

    Pair (line 5)
      EN  The order is final.
      FR  Le décret est définitif.

    Page number (line 7)
          20000000000000000000000

    Old reader: 3 differences
      lines 1-2, English: it has "https:// example.org" for "https://example.org"
      lines 4-5: it makes one pair, of "19999999999999 The order is final." and "999999999 Le décret est définitif."
      line 7: it makes one pair, of "20000000000000" and "000000000"

    2 doubts. The notice doesn't typeset back to the same bytes.

    """
  english = "apply at by final is june order the today"
  french = "avant de décret définitif est juin la le mois ville à écrivez"
  expect_report(notice, english, french, CommandResult { exit_code: 1, stdout: expected })
}
