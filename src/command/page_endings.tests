// Worked cases of pages that end or begin with a clause, or have a line at their foot.
import server/scenarios { CommandResult }
import /src/main { expect_report }

test "a clause on the next page begins a pair" with scenarios {
  notice = """
    Section 4 is repealed.        L'article 4 est abrogé.

    (a) the fee is due, and       a) le droit est dû, et
    \x0c(b) the toll is paid.         b) le péage est payé.
    \x0cSection 9 is repealed.        L'article 9 est abrogé.

    The order is final.           Le décret est définitif.

    """
  expected = """
    Pair (line 1)
      EN  Section 4 is repealed.
      FR  L'article 4 est abrogé.

    Pair (line 3)
      EN  (a) the fee is due, and
      FR  a) le droit est dû, et

    Pair (line 4)
      EN  (b) the toll is paid.
      FR  b) le péage est payé.
      [?] line 4: this was read as a new clause, but it may go on with the one above

    Pair (line 5)
      EN  Section 9 is repealed.
      FR  L'article 9 est abrogé.

    Pair (line 7)
      EN  The order is final.
      FR  Le décret est définitif.

    Old reader: 1 difference
      lines 3-5: it makes one pair, of "(a) the fee is due, and (b) the toll is paid. Section 9 is repealed." and "a) le droit est dû, et b) le péage est payé. L'article 9 est abrogé."

    1 doubt. The notice typesets back to the same bytes.

    """
  english = "and due fee final is order paid repealed section the toll"
  french = "abrogé article droit décret définitif dû est et le payé péage"
  expect_report(notice, english, french, CommandResult { exit_code: 1, stdout: expected })
}

test "a clause whose end is read as a heading or a footnote has the doubt" with scenarios {
  notice = """
    1. The meeting is in Moncton.   1. La prochaine réunion se tiendra à
    \x0c                                Moncton.

    2. The owner shall pay within   2. Le délai est de 30 jours.
    \x0c----------
    30 days.

    3. The fee is $25.              3. Le droit est de 25 $.

    """
  expected = """
    Pair (line 1)
      EN  1. The meeting is in Moncton.
      FR  1. La prochaine réunion se tiendra à
      [?] line 1: the page ends in mid-sentence, and nothing was joined to it

    Heading (line 2)
          Moncton.

    Pair (line 4)
      EN  2. The owner shall pay within
      FR  2. Le délai est de 30 jours.
      [?] line 4: the page ends in mid-sentence, and nothing was joined to it

    Rule (line 5)
          ----------

    Footnote (line 6)
          30 days.

    Pair (line 8)
      EN  3. The fee is $25.
      FR  3. Le droit est de 25 $.

    Old reader: 2 differences
      lines 1-2: it makes one pair, of "1. The meeting is in Moncton." and "1. La prochaine réunion se tiendra à Moncton."
      lines 4-6: it makes one pair, of "2. The owner shall pay within ---------30 days." and "2. Le délai est de 30 jours."

    2 doubts. The notice typesets back to the same bytes.

    """
  english = "days fee in is meeting owner pay shall the within"
  french = "de droit délai est jours la le prochaine réunion se tiendra à"
  expect_report(notice, english, french, CommandResult { exit_code: 1, stdout: expected })
}

test "a clause below an underlined title goes on over a page" with scenarios {
  notice = """
    Closure of the ferry     Fermeture du traversier
    --------------------     -----------------------
    1. It is closed to:      1. Il est fermé :
    (a) cars; and            a) aux voitures;
    (b) trucks of the        b) aux camions du
    \x0cgovernment.              gouvernement.

    """
  expected = """
    Pair (line 1)
      EN  Closure of the ferry
      FR  Fermeture du traversier

    Rule (line 2)
          -------------------- -----------------------

    Pair (line 3)
      EN  1. It is closed to:
      FR  1. Il est fermé :

    Pair (line 4)
      EN  (a) cars; and
      FR  a) aux voitures;

    Pair (lines 5-6)
      EN  (b) trucks of the government.
      FR  b) aux camions du gouvernement.

    Old reader: 1 difference
      lines 1-6: it makes one pair, of "Closure of the ferry -------------------1. It is closed to: (a) cars; and (b) trucks of the government." and "Fermeture du traversier ----------------------1. Il est fermé : a) aux voitures; b) aux camions du gouvernement."

    Accepted. The notice typesets back to the same bytes.

    """
  english = "and cars closed closure ferry government is it of the to trucks"
  french = "aux camions du est fermeture fermé gouvernement il traversier voitures"
  expect_report(notice, english, french, CommandResult { exit_code: 0, stdout: expected })
}

test "a clause below a running head's rule isn't a footnote, and goes on" with scenarios {
  notice = """
    The Royal Gazette             Gazette royale
    ========================================================
    1. The ferry is closed by     1. Le traversier est fermé
    \x0cThe Royal Gazette             Gazette royale
    ========================================================
    the town in June.             par la ville en juin.

    """
  expected = """
    Running head (line 1)
          The Royal Gazette Gazette royale

    Rule (line 2)
          ========================================================

    Pair (lines 3-6)
      EN  1. The ferry is closed by the town in June.
      FR  1. Le traversier est fermé par la ville en juin.

    Running head (line 4)
          The Royal Gazette Gazette royale

    Rule (line 5)
          ========================================================

    Old reader: 1 difference
      lines 1-6: it makes one pair, of "The Royal Gazette ============================== 1. The ferry is closed by The Royal Gazette ============================== the town in June." and "Gazette royale ========================== 1. Le traversier est fermé Gazette royale ========================== par la ville en juin."

    Accepted. The notice typesets back to the same bytes.

    """
  english = "by closed ferry in is june the town"
  french = "en est fermé juin la le par traversier ville"
  expect_report(notice, english, french, CommandResult { exit_code: 0, stdout: expected })
}

test "nothing goes on past an unfinished clause that's taken for a footnote" with scenarios {
  notice = """
    Reasons for the order           Motifs de la décision

    [1] The ferry is closed by      [1] Le traversier est fermé par
    \x0cthe town.                       la ville.

    """
  expected = """
    Pair (line 1)
      EN  Reasons for the order
      FR  Motifs de la décision
      [?] line 1: the page ends in mid-sentence, and nothing was joined to it

    Pair (line 3)
      EN  [1] The ferry is closed by
      FR  [1] Le traversier est fermé par
      [?] line 3: the page ends in mid-sentence, and nothing was joined to it

    Pair (line 4)
      EN  the town.
      FR  la ville.

    Old reader: 1 difference
      lines 3-4: it makes one pair, of "[1] The ferry is closed by the town." and "[1] Le traversier est fermé par la ville."

    2 doubts. The notice typesets back to the same bytes.

    """
  english = "by closed ferry for is order reasons the town"
  french = "de décision est fermé la le motifs par traversier ville"
  expect_report(notice, english, french, CommandResult { exit_code: 1, stdout: expected })
}

test "a line at a page's foot doesn't take the next page's words" with scenarios {
  notice = """
    The ferry to the island       Le traversier de la ville
    is closed by                  est fermé par

    King's Printer                Imprimeur du Roi
    \x0cthe government until June.    le gouvernement jusqu'en juin.

    """
  expected = """
    Pair (lines 1-2)
      EN  The ferry to the island is closed by
      FR  Le traversier de la ville est fermé par
      [?] line 2: the page ends in mid-sentence, and nothing was joined to it

    Pair (line 4)
      EN  King's Printer
      FR  Imprimeur du Roi
      [?] line 4: the page ends in mid-sentence, and nothing was joined to it

    Pair (line 5)
      EN  the government until June.
      FR  le gouvernement jusqu'en juin.

    Old reader: 1 difference
      lines 4-5: it makes one pair, of "King's Printer the government until June." and "Imprimeur du Roi le gouvernement jusqu'en juin."

    2 doubts. The notice typesets back to the same bytes.

    """
  english = "by closed ferry government is island june king printer the to until"
  french = "de du en est fermé gouvernement imprimeur juin la le par roi traversier ville"
  expect_report(notice, english, french, CommandResult { exit_code: 1, stdout: expected })
}

test "a finished line at a page's foot doesn't hide the unfinished pair above it" with scenarios {
  notice = """
    The ferry to the island       Le traversier de la ville
    is closed by                  est fermé par

    ----------
    a S.C. 1999, c. 33.           a L.C. 1999, ch. 33.
    \x0cthe government until June.    le gouvernement jusqu'en juin.

    """
  expected = """
    Pair (lines 1-2)
      EN  The ferry to the island is closed by
      FR  Le traversier de la ville est fermé par
      [?] line 2: the page ends in mid-sentence, and nothing was joined to it

    Rule (line 4)
          ----------

    Pair (line 5)
      EN  a S.C. 1999, c. 33.
      FR  a L.C. 1999, ch. 33.

    Pair (line 6)
      EN  the government until June.
      FR  le gouvernement jusqu'en juin.

    Old reader: 1 difference
      lines 4-6: it makes one pair, of "---------a S.C. 1999, c. 33. the government until June." and "a L.C. 1999, ch. 33. le gouvernement jusqu'en juin."

    1 doubt. The notice typesets back to the same bytes.

    """
  english = "by closed ferry government is island june king printer the to until"
  french = "de du en est fermé gouvernement imprimeur juin la le par roi traversier ville"
  expect_report(notice, english, french, CommandResult { exit_code: 1, stdout: expected })
}
