// Worked cases of `--checked`.
import server/scenarios { CommandResult, run_command }
import /src/main { doubtful_notice, expect_report, with_tool }

const ferry_notice = """
  Before winter, the town may re-    La ville peut, avant cet hiver,
  cover the deck of the Saint-       refaire le pont du traversier
  Basile ferry.                      de Saint-Basile.

  """

fn expect_for_ferry(options: Str, expected: CommandResult) {
  english = "before deck ferry may of re-cover recover the town winter"
  french = "avant cet de du hiver la le peut pont refaire traversier ville"
  expect_report(ferry_notice, english, french, expected, options)
}

test "a checked doubt stays in its place, and its mark is left out" with scenarios {
  expected = """
    Pair (lines 1-3)
      EN  Before winter, the town may re-[?]cover the deck of the Saint-Basile ferry.
      FR  La ville peut, avant cet hiver, refaire le pont du traversier de Saint-Basile.
      [?] line 1: "re-/cover": the word lists have it both with and without the hyphen, so that was kept
      [ok] line 2: "Saint-/Basile": the word lists don't have it either way, so the hyphen was kept

    Old reader: 2 differences
      lines 1-3, English: it has "recover" for "re-cover"
      lines 1-3, English: it has "SaintBasile" for "Saint-Basile"

    1 doubt. The notice typesets back to the same bytes.

    """
  expect_for_ferry("--checked 2", CommandResult { exit_code: 1, stdout: expected })
}

test "a notice is accepted when no doubt remains" with scenarios {
  expected = """
    Pair (lines 1-3)
      EN  Before winter, the town may re-cover the deck of the Saint-Basile ferry.
      FR  La ville peut, avant cet hiver, refaire le pont du traversier de Saint-Basile.
      [ok] line 1: "re-/cover": the word lists have it both with and without the hyphen, so that was kept
      [ok] line 2: "Saint-/Basile": the word lists don't have it either way, so the hyphen was kept

    Old reader: 2 differences
      lines 1-3, English: it has "recover" for "re-cover"
      lines 1-3, English: it has "SaintBasile" for "Saint-Basile"

    Accepted. The notice typesets back to the same bytes.

    """
  if each(true, false) {
    expect_for_ferry("--checked 2 --checked 1", CommandResult { stdout: expected })
  } else {
    expect_for_ferry("--checked 1 --checked 2 --format columns", CommandResult {
      stdout: ferry_notice,
    })
  }
}

test "JSON has the checked doubts in a list of their own" with scenarios {
  expected = [
    `{"accepted":false,"typesets_back":true,"blocks":[{"kind":"pair","first_line":1,"last_line":3,`,
    `"english":"Before winter, the town may re-cover the deck of the Saint-Basile ferry.",`,
    `"french":"La ville peut, avant cet hiver, refaire le pont du traversier de Saint-Basile."}],`,
    `"doubts":[{"line":1,"reason":"both_spellings","message":"\"re-/cover\": the word lists have `,
    `it both with and without the hyphen, so that was kept"}],`,
    `"checked":[{"line":2,"reason":"unlisted_word","message":"\"Saint-/Basile\": the word lists `,
    `don't have it either way, so the hyphen was kept"}],`,
    `"old_reader":[{"first_line":1,"last_line":3,"change":{"reworded":{"language":"english",`,
    `"old_words":"recover","new_words":"re-cover"}}},`,
    `{"first_line":1,"last_line":3,"change":{"reworded":{"language":"english",`,
    `"old_words":"SaintBasile","new_words":"Saint-Basile"}}}]}`,
  ]
  stdout = expected.join("") + "\n"
  expect_for_ferry("--checked 2 --format json", CommandResult { exit_code: 1, stdout })
}

test "a line is checked in both columns, and may be named twice or be past the end" with scenarios {
  notice = """
    Apply at example.org/on-      Voyez exemple.org/en-
    line by June.                 ligne avant juin.

    """
  expected = """
    Pair (lines 1-2)
      EN  Apply at example.org/on-line by June.
      FR  Voyez exemple.org/en-ligne avant juin.
      [ok] line 1: "example.org/on-/line": it's in a web or e-mail address, so the hyphen was kept
      [ok] line 1: "exemple.org/en-/ligne": it's in a web or e-mail address, so the hyphen was kept

    Old reader: 2 differences
      lines 1-2, English: it has "example.org/online" for "example.org/on-line"
      lines 1-2, French: it has "exemple.org/enligne" for "exemple.org/en-ligne"

    Accepted. The notice typesets back to the same bytes.

    """
  english = "apply at by june line on online"
  french = "avant en juin ligne voyez"
  options = "--checked 1 --checked 1 --checked 2 --checked 40"
  expect_report(notice, english, french, CommandResult { exit_code: 0, stdout: expected }, options)
}

test "a doubt about a page can be checked" with scenarios {
  notice = """
                             Page 4

    The Minister may recover      Le ministre peut recouvrer
    the cost of the               le coût des
    \x0c                         Page 6

    licence is revoked.           permis est révoqué.

    """
  expected = """
    Page number (line 1)
          Page 4

    Pair (lines 3-4)
      EN  The Minister may recover the cost of the
      FR  Le ministre peut recouvrer le coût des
      [?] line 4: the page ends in mid-sentence, and nothing was joined to it

    Page number (line 5)
          Page 6
      [ok] line 5: the page numbers don't follow on, so a page may be missing

    Pair (line 7)
      EN  licence is revoked.
      FR  permis est révoqué.

    Old reader: 2 differences
      line 1: it makes one pair, of "Page" and "4"
      lines 3-5: it makes one pair, of "The Minister may recover the cost of the Page" and "Le ministre peut recouvrer le coût des 6"

    1 doubt. The notice typesets back to the same bytes.

    """
  english = "cost is licence may minister of recover revoked the"
  french = "coût des est le ministre permis peut recouvrer révoqué"
  options = "--checked 5"
  expect_report(notice, english, french, CommandResult { exit_code: 1, stdout: expected }, options)
}

test "a doubt about typesetting remains on a checked line, in every format" with scenarios {
  notice = "The  minister must re-    Le ministre doit\ncover the fee.            payer.\n"
  expected = """
    Pair (lines 1-2)
      EN  The minister must re-cover the fee.
      FR  Le ministre doit payer.
      [ok] line 1: "re-/cover": the word lists have it both with and without the hyphen, so that was kept
      [?] line 1: the typesetter doesn't set this line as the notice has it

    """
  with_tool(() => {
    reported = run_command("- -e en -f fr --checked 1", input: notice)
    expect reported.exit_code == 1 and reported.stdout.starts_with(expected)
    expect reported.stdout.ends_with(
      "1 doubt. The notice doesn't typeset back to the same bytes.\n"
    )
    exported = run_command("- -e en -f fr --checked 1 --format json", input: notice)
    expect exported.exit_code == 1 and exported.stdout.starts_with(`{"accepted":false,`)
    expect exported.stdout.contains(`"doubts":[{"line":1,"reason":"set_differently",`)
    expect exported.stdout.contains(`"checked":[{"line":1,"reason":"both_spellings",`)
    expect run_command("- -e en -f fr --checked 1 --format columns", input: notice).exit_code == 1
  })
}

test "a missing last newline is a doubt that can't be checked" with scenarios {
  notice = "The ferry is     Le traversier\nclosed.          est fermé."
  expected = """
    Pair (lines 1-2)
      EN  The ferry is closed.
      FR  Le traversier est fermé.
      [?] line 2: the typesetter's bytes differ from the notice's, in a line ending or other blank space

    Old reader: 0 differences

    1 doubt. The notice doesn't typeset back to the same bytes.

    """
  english = "closed ferry is the"
  french = "est fermé le traversier"
  options = "--checked 2"
  expect_report(notice, english, french, CommandResult { exit_code: 1, stdout: expected }, options)
}

test "a line that isn't a whole number of 1 or more is a wrong option" with scenarios {
  with_tool(() => {
    for wrong in ["0", "-1", "1.5", "two", "''"] {
      refused = run_command("- -e en -f fr --checked {wrong}", input: doubtful_notice)
      expect refused.exit_code == 2 and refused.stdout == ""
      expect refused.stderr.contains("--checked") and refused.stderr.contains("1 or more")
    }
  })
}

test "a line with no doubt, or past the end, only adds an empty list to the JSON" with scenarios {
  with_tool(() => {
    for format in ["text", "json", "columns"] {
      command = "- -e en -f fr --format {format}"
      plain = run_command(command, input: doubtful_notice)
      stdout = plain.stdout.replace(`"old_reader"`, `"checked":[],"old_reader"`)
      for line in ["2", "3", "99999999999999999999"] {
        expect run_command("{command} --checked {line}", input: doubtful_notice)
          == CommandResult { exit_code: 1, stdout }
      }
    }
  })
}

test "an empty notice has no line 1 to check" with scenarios {
  notice = ""
  expected = """
      [?] line 1: the notice has no paired paragraphs
    Old reader: 0 differences

    1 doubt. The notice typesets back to the same bytes.

    """
  english = "closed ferry is the"
  french = "est fermé le traversier"
  options = "--checked 1"
  expect_report(notice, english, french, CommandResult { exit_code: 1, stdout: expected }, options)
}
