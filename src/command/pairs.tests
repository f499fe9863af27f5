// Worked cases of where pairs begin, and of the shared text between them.
import server/scenarios { CommandResult }
import /src/main { expect_report }

test "each clause is a pair, with no blank line above it" with scenarios {
  notice = """
    The Minister may set          Le ministre peut fixer :
    (a) the fee that is paid by   a) le droit que doit payer le
        the owner; and               propriétaire;
    (b) the toll for the ferry.   b) le péage du traversier.

    """
  expected = """
    Pair (line 1)
      EN  The Minister may set
      FR  Le ministre peut fixer :

    Pair (lines 2-3)
      EN  (a) the fee that is paid by the owner; and
      FR  a) le droit que doit payer le propriétaire;

    Pair (line 4)
      EN  (b) the toll for the ferry.
      FR  b) le péage du traversier.

    Old reader: 1 difference
      lines 1-4: it makes one pair, of "The Minister may set (a) the fee that is paid by the owner; and (b) the toll for the ferry." and "Le ministre peut fixer : a) le droit que doit payer le propriétaire; b) le péage du traversier."

    Accepted. The notice typesets back to the same bytes.

    """
  english = "and by fee ferry for is may minister owner paid set that the toll"
  french = "doit droit du fixer le ministre payer peut propriétaire péage que traversier"
  expect_report(notice, english, french, CommandResult { exit_code: 0, stdout: expected })
}

test "a clause below unfinished sentences begins a pair, with a doubt" with scenarios {
  notice = """
    (a) the fee is payable within   a) le droit est payable dans les
        30 days, and                   30 jours, et
    (b) the toll is due in June.    b) le péage est dû en juin.

    """
  expected = """
    Pair (lines 1-2)
      EN  (a) the fee is payable within 30 days, and
      FR  a) le droit est payable dans les 30 jours, et

    Pair (line 3)
      EN  (b) the toll is due in June.
      FR  b) le péage est dû en juin.
      [?] line 3: this was read as a new clause, but it may go on with the one above

    Old reader: 1 difference
      lines 1-3: it makes one pair, of "(a) the fee is payable within 30 days, and (b) the toll is due in June." and "a) le droit est payable dans les 30 jours, et b) le péage est dû en juin."

    1 doubt. The notice typesets back to the same bytes.

    """
  english = "and days due fee in is june payable the toll within"
  french = "dans droit dû en est et jours juin le les payable péage"
  expect_report(notice, english, french, CommandResult { exit_code: 1, stdout: expected })
}

test "each item with a bullet, and each note with a sign, is a pair" with scenarios {
  notice = """
    ● the cost of the work;¹    ● le coût des travaux;¹
    ● the fee for the ferry;²   ● le droit de passage;²
    · the tax.**                · la taxe.**

    ----------
    ¹ S.C. 1999, c. 33.         ¹ L.C. 1999, ch. 33.
    ² S.C. 2004, c. 15.         ² L.C. 2004, ch. 15.
    ** S.C. 2010, c. 12.        ** L.C. 2010, ch. 12.

    """
  expected = """
    Pair (line 1)
      EN  ● the cost of the work;¹
      FR  ● le coût des travaux;¹

    Pair (line 2)
      EN  ● the fee for the ferry;²
      FR  ● le droit de passage;²

    Pair (line 3)
      EN  · the tax.**
      FR  · la taxe.**

    Rule (line 5)
          ----------

    Pair (line 6)
      EN  ¹ S.C. 1999, c. 33.
      FR  ¹ L.C. 1999, ch. 33.

    Pair (line 7)
      EN  ² S.C. 2004, c. 15.
      FR  ² L.C. 2004, ch. 15.

    Pair (line 8)
      EN  ** S.C. 2010, c. 12.
      FR  ** L.C. 2010, ch. 12.

    Old reader: 2 differences
      lines 1-3: it makes one pair, of "● the cost of the work;¹ ● the fee for the ferry;² · the tax.**" and "● le coût des travaux;¹ ● le droit de passage;² · la taxe.**"
      lines 5-8: it makes one pair, of "---------¹ S.C. 1999, c. 33. ² S.C. 2004, c. 15. ** S.C. 2010, c. 12." and "¹ L.C. 1999, ch. 33. ² L.C. 2004, ch. 15. ** L.C. 2010, ch. 12."

    Accepted. The notice typesets back to the same bytes.

    """
  english = "cost fee ferry for of tax the work"
  french = "coût de des droit la le passage taxe travaux"
  expect_report(notice, english, french, CommandResult { exit_code: 0, stdout: expected })
}

test "a rule that's drawn in each column is one rule" with scenarios {
  notice = """
    The fee is set by the     Le droit est fixé par le
    Minister of the day.      ministre alors en poste.
    ---------------------     ------------------------
    The tax is set by the     La taxe est fixée par le
    council.                  conseil.

    """
  expected = """
    Pair (lines 1-2)
      EN  The fee is set by the Minister of the day.
      FR  Le droit est fixé par le ministre alors en poste.

    Rule (line 3)
          --------------------- ------------------------

    Pair (lines 4-5)
      EN  The tax is set by the council.
      FR  La taxe est fixée par le conseil.

    Old reader: 1 difference
      lines 1-5: it makes one pair, of "The fee is set by the Minister of the day. --------------------The tax is set by the council." and "Le droit est fixé par le ministre alors en poste. -----------------------La taxe est fixée par le conseil."

    Accepted. The notice typesets back to the same bytes.

    """
  english = "by council day fee is minister of set tax the"
  french = "alors conseil droit en est fixé fixée la le ministre par poste taxe"
  expect_report(notice, english, french, CommandResult { exit_code: 0, stdout: expected })
}

test "a heading is in doubt below unfinished English, though the French has ended" with scenarios {
  notice = """
    The fee is set out in         Le droit est fixé à la
                                  présente annexe.
                     SCHEDULE A / ANNEXE A
    The toll is due in June.      Le péage est dû en juin.
                     SCHEDULE B / ANNEXE B

    """
  expected = """
    Pair (lines 1-2)
      EN  The fee is set out in
      FR  Le droit est fixé à la présente annexe.

    Heading (line 3)
          SCHEDULE A / ANNEXE A
      [?] line 3: this was read as shared text, but it may belong to a column

    Pair (line 4)
      EN  The toll is due in June.
      FR  Le péage est dû en juin.

    Heading (line 5)
          SCHEDULE B / ANNEXE B

    Old reader: 1 difference
      lines 1-5: it makes one pair, of "The fee is set out in SCHEDULE A / The toll is due in June. SCHEDULE B /" and "Le droit est fixé à la présente annexe. ANNEXE A Le péage est dû en juin. ANNEXE B"

    1 doubt. The notice typesets back to the same bytes.

    """
  english = "due fee in is june out set the toll"
  french = "annexe droit dû en est fixé juin la le présente péage à"
  expect_report(notice, english, french, CommandResult { exit_code: 1, stdout: expected })
}

test "text that's unpaired, run together, swapped or out of step has a doubt" with scenarios {
  notice = """
    The ferry is closed.      Le traversier est fermé.

    The toll is waived.

    The fee is due in June. Le droit est dû en juin.

    Le péage est dû.          The toll is due.

                              Le décret du ministre
    The order is final.       est définitif.

    """
  expected = """
    Pair (line 1)
      EN  The ferry is closed.
      FR  Le traversier est fermé.

    Pair (line 3)
      EN  The toll is waived.
      FR
      [?] line 3: the paragraph has no partner in the other language

    Unclear text (line 5)
          The fee is due in June. Le droit est dû en juin.
      [?] line 5: no gap was found, so this may be shared text or both columns run together

    Pair (line 7)
      EN  Le péage est dû.
      FR  The toll is due.
      [?] line 7: the word lists put most of this paragraph in the other language

    Pair (lines 9-10)
      EN  The order is final.
      FR  Le décret du ministre est définitif.
      [?] line 9: the typesetter doesn't set this line as the notice has it
      [?] line 10: one column begins or resumes alone, so the pairing may be wrong

    Old reader: 1 difference
      line 5: it makes one pair, of "The fee is due in June. Le" and "droit est dû en juin."

    5 doubts. The notice doesn't typeset back to the same bytes.

    """
  english = "closed due fee ferry final in is june order the toll waived"
  french = "droit du décret définitif dû en est fermé juin le ministre péage traversier"
  expect_report(notice, english, french, CommandResult { exit_code: 1, stdout: expected })
}
