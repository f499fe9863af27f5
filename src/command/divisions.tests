// Worked cases of where the English ends and the French begins.
import server/scenarios { CommandResult }
import /src/main { expect_report }

test "a lettered clause keeps its French label" with scenarios {
  notice = """
    (f)  The government's decision is  f)  La décision du gouvernement
         final and binds the owner.        lie le propriétaire.

    """
  expected = """
    Pair (lines 1-2)
      EN  (f) The government's decision is final and binds the owner.
      FR  f) La décision du gouvernement lie le propriétaire.
      [?] line 1: the typesetter doesn't set this line as the notice has it

    Old reader: 2 differences
      lines 1-2, English: it has "f)" for nothing
      lines 1-2, French: it has nothing for "f)"

    1 doubt. The notice doesn't typeset back to the same bytes.

    """
  english = "and binds decision final government's is owner the"
  french = "du décision gouvernement la le lie propriétaire"
  expect_report(notice, english, french, CommandResult { exit_code: 1, stdout: expected })
}

test "a numbered clause keeps its French label" with scenarios {
  notice = """
    1.   The Minister may recover the   1.   Le ministre peut recouvrer
         cost of the work from the           le coût des travaux auprès
         owner.                              du propriétaire.

    """
  expected = """
    Pair (lines 1-3)
      EN  1. The Minister may recover the cost of the work from the owner.
      FR  1. Le ministre peut recouvrer le coût des travaux auprès du propriétaire.
      [?] line 1: the typesetter doesn't set this line as the notice has it

    Old reader: 2 differences
      lines 1-3, English: it has "1." for nothing
      lines 1-3, French: it has nothing for "1."

    1 doubt. The notice doesn't typeset back to the same bytes.

    """
  english = "cost from may minister of owner recover the work"
  french = "auprès coût des du le ministre peut propriétaire recouvrer travaux"
  expect_report(notice, english, french, CommandResult { exit_code: 1, stdout: expected })
}

test "a section number that ends the English isn't a label" with scenarios {
  notice = """
    2.   The fee is set by section 4.  2.   Le droit, fixé à l'article 4,
         It is due in June.                 est exigible en juin.

    """
  expected = """
    Pair (lines 1-2)
      EN  2. The fee is set by section 4. It is due in June.
      FR  2. Le droit, fixé à l'article 4, est exigible en juin.
      [?] line 1: the typesetter doesn't set this line as the notice has it

    Old reader: 2 differences
      lines 1-2, English: it has "2." for nothing
      lines 1-2, French: it has nothing for "2."

    1 doubt. The notice doesn't typeset back to the same bytes.

    """
  english = "by due fee in is it june section set the"
  french = "droit en est exigible fixé juin l'article le à"
  expect_report(notice, english, french, CommandResult { exit_code: 1, stdout: expected })
}

test "clauses of one line keep their labels" with scenarios {
  notice = """
    1.   Section 4 is repealed.         1.   L'article 4 est abrogé.

    2.   The decision binds the owner.  2.   La décision lie le propriétaire.

    3.   The fee is waived.             3.   Le droit est annulé.

    """
  expected = """
    Pair (line 1)
      EN  1. Section 4 is repealed.
      FR  1. L'article 4 est abrogé.
      [?] line 1: the typesetter doesn't set this line as the notice has it

    Pair (line 3)
      EN  2. The decision binds the owner.
      FR  2. La décision lie le propriétaire.
      [?] line 3: the typesetter doesn't set this line as the notice has it

    Pair (line 5)
      EN  3. The fee is waived.
      FR  3. Le droit est annulé.
      [?] line 5: the typesetter doesn't set this line as the notice has it

    Old reader: 6 differences
      line 1, English: it has nothing for "Section 4 is repealed."
      line 1, French: it has "Section 4 is repealed." for nothing
      line 3, English: it has nothing for "The decision binds the owner."
      line 3, French: it has "The decision binds the owner." for nothing
      line 5, English: it has nothing for "The fee is waived."
      line 5, French: it has "The fee is waived." for nothing

    3 doubts. The notice doesn't typeset back to the same bytes.

    """
  english = "binds decision fee is owner repealed section the waived"
  french = "abrogé annulé droit décision est l'article la le lie propriétaire"
  expect_report(notice, english, french, CommandResult { exit_code: 1, stdout: expected })
}

test "a number beside a shifting gap stays in the English" with scenarios {
  notice = """
    The Minister may recover the   Le ministre peut recouvrer
    cost of the work under Part 2   le coût des travaux auprès
    from the owner.                  du propriétaire.

    """
  expected = """
    Pair (lines 1-3)
      EN  The Minister may recover the cost of the work under Part 2 from the owner.
      FR  Le ministre peut recouvrer le coût des travaux auprès du propriétaire.

    Old reader: 0 differences

    Accepted. The notice typesets back to the same bytes.

    """
  english = "cost from may minister of owner part recover the under work"
  french = "auprès coût des du le ministre peut propriétaire recouvrer travaux"
  expect_report(notice, english, french, CommandResult { exit_code: 0, stdout: expected })
}

test "justified columns are divided where the French lines up" with scenarios {
  notice = """
    This regulation comes into force on the  Le  présent  règlement entre en vigueur
    day  of  its publication. Notice is he-  le  jour  de sa publication. Sachez que
    reby  given  that the municipal council  le   conseil  municipal  a  l'intention
    intends to adopt a by-law.               d'adopter un arrêté.

    """
  expected = """
    Pair (lines 1-4)
      EN  This regulation comes into force on the day of its publication. Notice is hereby given that the municipal council intends to adopt a by-law.
      FR  Le présent règlement entre en vigueur le jour de sa publication. Sachez que le conseil municipal a l'intention d'adopter un arrêté.
      [?] line 1: the typesetter doesn't set this line as the notice has it

    Old reader: 0 differences

    1 doubt. The notice doesn't typeset back to the same bytes.

    """
  english = """
    a adopt by-law comes council day force given hereby intends into is its municipal notice of
    on publication regulation that the this to
    """
  french = """
    a arrêté conseil d'adopter de en entre jour l'intention le municipal présent publication que
    règlement sa sachez un vigueur
    """
  expect_report(notice, english, french, CommandResult { exit_code: 1, stdout: expected })
}

test "wide spaces in the English don't move the division" with scenarios {
  notice = """
    The clerk shall send it to  Le greffier le transmet au
    the    municipal    office  bureau de la municipalité
    before the weekend.         avant le week-end.

    """
  expected = """
    Pair (lines 1-3)
      EN  The clerk shall send it to the municipal office before the weekend.
      FR  Le greffier le transmet au bureau de la municipalité avant le week-end.
      [?] line 2: the typesetter doesn't set this line as the notice has it

    Old reader: 0 differences

    1 doubt. The notice doesn't typeset back to the same bytes.

    """
  english = "before clerk it municipal office send shall the to weekend"
  french = "au avant bureau de greffier la le municipalité transmet week-end"
  expect_report(notice, english, french, CommandResult { exit_code: 1, stdout: expected })
}

test "a nested clause keeps its last English line, though that's centred" with scenarios {
  notice = """
    The fee for the ferry is    Le droit de passage est de
    $25.                        25 $.

            (i) the cost of             (i) le coût.
                all the works.

    """
  expected = """
    Pair (lines 1-2)
      EN  The fee for the ferry is $25.
      FR  Le droit de passage est de 25 $.

    Pair (lines 4-5)
      EN  (i) the cost of all the works.
      FR  (i) le coût.

    Old reader: 0 differences

    Accepted. The notice typesets back to the same bytes.

    """
  english = "all cost fee ferry for is of the works"
  french = "coût de droit est le passage"
  expect_report(notice, english, french, CommandResult { exit_code: 0, stdout: expected })
}
