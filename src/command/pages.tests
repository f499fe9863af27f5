// Worked cases of page numbers, running heads and pairs that go on past them.
import json
import server/scenarios { CommandResult, run_command }
import /src/main { expect_report, with_tool }
import ./json_reading { Exported }

test "a pair goes on past a page number and a running head" with scenarios {
  notice = """
    The Royal Gazette             Gazette royale

    The ferry to the island       Le traversier de la ville
    is closed by the govern-      est fermé par le gouverne-

                             - 12 -
    \x0cThe Royal Gazette                Gazette royale

    ment until the first day         ment jusqu'au premier jour
    of June.                         de juin.

                             - 13 -

    """
  expected = """
    Running head (line 1)
          The Royal Gazette Gazette royale

    Pair (lines 3-10)
      EN  The ferry to the island is closed by the government until the first day of June.
      FR  Le traversier de la ville est fermé par le gouvernement jusqu'au premier jour de juin.

    Page number (line 6)
          - 12 -

    Running head (line 7)
          The Royal Gazette Gazette royale

    Page number (line 12)
          - 13 -

    Old reader: 5 differences
      line 1: it makes one pair, of "The Royal Gazette" and "Gazette royale"
      lines 3-4: it makes one pair, of "The ferry to the island is closed by the govern-" and "Le traversier de la ville est fermé par le gouverne-"
      lines 6-7: it makes one pair, of "- 12 The Royal Gazette" and "Gazette royale"
      lines 9-10: it makes one pair, of "ment until the first day of June." and "ment jusqu'au premier jour de juin."
      line 12: it makes one pair, of "- 13" and "-"

    Accepted. The notice typesets back to the same bytes.

    """
  english = "by closed day ferry first gazette government is island june of royal the to until"
  french = """
    au de est fermé gazette gouvernement jour juin la le par premier royale traversier ville
    """
  if each(true, false) {
    expect_report(notice, english, french, CommandResult { exit_code: 0, stdout: expected })
  } else {
    ended = notice + "\x0c"
    expect_report(ended, english, french, CommandResult { stdout: ended }, "--format columns")
  }
}

test "nothing is joined over a missing page" with scenarios {
  notice = """
                             Page 4

    The Minister may recover      Le ministre peut recouvrer
    the cost of the               le coût des
    \x0c                         Page 6

    licence is revoked.           permis est révoqué.

    """
  expected = """
    Page number (line 1)
          Page 4

    Pair (lines 3-4)
      EN  The Minister may recover the cost of the
      FR  Le ministre peut recouvrer le coût des
      [?] line 4: the page ends in mid-sentence, and nothing was joined to it

    Page number (line 5)
          Page 6
      [?] line 5: the page numbers don't follow on, so a page may be missing

    Pair (line 7)
      EN  licence is revoked.
      FR  permis est révoqué.

    Old reader: 2 differences
      line 1: it makes one pair, of "Page" and "4"
      lines 3-5: it makes one pair, of "The Minister may recover the cost of the Page" and "Le ministre peut recouvrer le coût des 6"

    2 doubts. The notice typesets back to the same bytes.

    """
  english = "cost is licence may minister of recover revoked the"
  french = "coût des est le ministre permis peut recouvrer révoqué"
  expect_report(notice, english, french, CommandResult { exit_code: 1, stdout: expected })
}

test "a head that isn't repeated stops a pair, unless it's named" with scenarios {
  notice = """
    The Minister may recover      Le ministre peut recouvrer
    \x0cThe Royal Gazette             Gazette royale

    the cost of the work.         le coût des travaux.

    """
  expected = """
    Pair (line 1)
      EN  The Minister may recover
      FR  Le ministre peut recouvrer
      [?] line 1: the page ends in mid-sentence, and nothing was joined to it

    Pair (line 2)
      EN  The Royal Gazette
      FR  Gazette royale

    Pair (line 4)
      EN  the cost of the work.
      FR  le coût des travaux.

    Old reader: 1 difference
      lines 1-2: it makes one pair, of "The Minister may recover The Royal Gazette" and "Le ministre peut recouvrer Gazette royale"

    1 doubt. The notice typesets back to the same bytes.

    """
  named = """
    Pair (lines 1-4)
      EN  The Minister may recover the cost of the work.
      FR  Le ministre peut recouvrer le coût des travaux.

    Running head (line 2)
          The Royal Gazette Gazette royale

    Old reader: 2 differences
      lines 1-2: it makes one pair, of "The Minister may recover The Royal Gazette" and "Le ministre peut recouvrer Gazette royale"
      line 4: it makes one pair, of "the cost of the work." and "le coût des travaux."

    Accepted. The notice typesets back to the same bytes.

    """
  english = "cost gazette may minister of recover royal the work"
  french = "coût des gazette le ministre peut recouvrer royale travaux"
  if each(true, false) {
    expect_report(notice, english, french, CommandResult { exit_code: 1, stdout: expected })
  } else {
    option = "--running-head 'The Royal Gazette Gazette royale'"
    expect_report(notice, english, french, CommandResult { stdout: named }, option)
  }
}

test "running heads may be named, and each name has to have a letter" with scenarios {
  notice = "Gazette\nYes.     Oui.\nForm 7\n- 1 -\n\x0c- 3 -\n"
  with_tool(() => {
    output = run_command(
      "- -e en -f fr --running-head Gazette --running-head Form --format json",
      input: notice,
    ).stdout
    expect output.contains(`{"kind":"running_head","first_line":1,"last_line":1,"text":"Gazette"}`)
    expect output.contains(`{"kind":"running_head","first_line":3,"last_line":3,"text":"Form 7"}`)
    expect output.contains(`{"kind":"page_number","first_line":4,"last_line":4,"text":"- 1 -"}`)
    expect output.contains(`"doubts":[{"line":5,"reason":"maybe_missing_page",`)
    for wrong in ["12", "*", "''"] {
      refused = run_command("- -e en -f fr --running-head {wrong}", input: notice)
      expect refused.exit_code == 2 and refused.stdout == ""
      expect refused.stderr.contains("has to have a letter in it")
    }
  })
}

test "a pair goes on over three pages, past their footnotes" with scenarios {
  notice = """
    The Minister may set the      Le ministre peut fixer le
    toll* that is paid by the     péage* que doit payer le

    ----------
    * Ferries Act                 * Loi sur les traversiers
    \x0cowner of each truck that      propriétaire de chacun des
    boards the ferry.†            camions qui montent à bord

    ----------
    † See Schedule A / Voir l'annexe A
    \x0c                              du traversier provincial.†

    """
  expected = """
    Pair (lines 1-11)
      EN  The Minister may set the toll* that is paid by the owner of each truck that boards the ferry.†
      FR  Le ministre peut fixer le péage* que doit payer le propriétaire de chacun des camions qui montent à bord du traversier provincial.†

    Rule (line 4)
          ----------

    Pair (line 5)
      EN  * Ferries Act
      FR  * Loi sur les traversiers

    Rule (line 9)
          ----------

    Footnote (line 10)
          † See Schedule A / Voir l'annexe A

    Old reader: 3 differences
      lines 1-2: it makes one pair, of "The Minister may set the toll* that is paid by the" and "Le ministre peut fixer le péage* que doit payer le"
      lines 4-7: it makes one pair, of "---------* Ferries Act owner of each truck that boards the ferry.†" and "* Loi sur les traversiers propriétaire de chacun des camions qui montent à bord"
      lines 9-11: it makes one pair, of "---------† See Schedule A / Voir l'anne" and "xe A du traversier provincial.†"

    Accepted. The notice typesets back to the same bytes.

    """
  english = """
    act boards by each ferries ferry is may minister of owner paid schedule see set that the
    toll truck
    """
  french = """
    annexe bord camions chacun de des doit du fixer le les loi ministre montent payer peut
    propriétaire provincial péage que qui sur traversier traversiers voir à
    """
  expect_report(notice, english, french, CommandResult { exit_code: 0, stdout: expected })
}

test "a pair goes on past notes that touch it, whose signs are closed up" with scenarios {
  notice = """
    The ferry¹ is closed by         Le traversier¹ est fermé
    an order² of the govern-        par décret² du gouverne-
    ¹See the Act.                   ¹Voir la Loi.
    ²See the notice.                ²Voir l'avis.
    \x0cment until June.                ment jusqu'en juin.

    """
  expected = """
    Pair (lines 1-5)
      EN  The ferry¹ is closed by an order² of the government until June.
      FR  Le traversier¹ est fermé par décret² du gouvernement jusqu'en juin.

    Pair (line 3)
      EN  ¹See the Act.
      FR  ¹Voir la Loi.

    Pair (line 4)
      EN  ²See the notice.
      FR  ²Voir l'avis.

    Old reader: 2 differences
      lines 1-5, English: it has "govern¹See the Act. ²See the notice. ment" for "government"
      lines 1-5, French: it has "gouverne¹Voir la Loi. ²Voir l'avis. ment" for "gouvernement"

    Accepted. The notice typesets back to the same bytes.

    """
  english = "act an by closed ferry government is june notice of order see the until"
  french = "avis du décret en est fermé gouvernement juin la le loi par traversier voir"
  expect_report(notice, english, french, CommandResult { exit_code: 0, stdout: expected })
}

test "each doubt is printed below its own block" with scenarios {
  notice = """
    The town may ask the govern-    La ville peut prier le gouver-
                             7
    \x0cment, before winter, to re-     nement de refaire le pont avant
    cover the deck.                 l'hiver.

                             8

    """
  expected = """
    Pair (lines 1-4)
      EN  The town may ask the government, before winter, to re-[?]cover the deck.
      FR  La ville peut prier le gouvernement de refaire le pont avant l'hiver.
      [?] line 3: "re-/cover": the word lists have it both with and without the hyphen, so that was kept

    Page number (line 2)
          7
      [?] line 2: this was read as shared text, but it may belong to a column

    Page number (line 6)
          8

    Old reader: 3 differences
      lines 1-4, English: it has "govern7 ment," for "government,"
      lines 1-4, English: it has "recover" for "re-cover"
      line 6: it makes one pair, of "8" and nothing

    2 doubts. The notice typesets back to the same bytes.

    """
  english = "ask before deck government may re-cover recover the to town winter"
  french = "avant de gouvernement hiver la le peut pont prier refaire ville"
  expect_report(notice, english, french, CommandResult { exit_code: 1, stdout: expected })
}

test "JSON has a pair that goes on where it begins, and the doubts in the order of their lines"
    with scenarios {
  notice = "The govern-   Le gouverne-\n      7\n\x0cment re-      ment doit\ncover         payer\n\x0cYes.          Oui.\n"
  with_tool(() => {
    output = run_command("- -e en -f fr --format json", input: notice).stdout
    expect output.contains(
      [
        `"blocks":[{"kind":"pair","first_line":1,"last_line":4,`,
        `"english":"The government re-cover","french":"Le gouvernement doit payer"},`,
        `{"kind":"page_number","first_line":2,"last_line":2,"text":"7"},`,
        `{"kind":"pair","first_line":5,`,
      ].join("")
    )
    expect output.contains(`{"line":4,"reason":"unfinished_page",`)
    exported = json.try_decode<Exported>(output) else panic("it isn't JSON")
    expect exported.doubts.map(doubt => doubt.line) == [2, 3, 4]
  })
}
