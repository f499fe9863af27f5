// These tests run the real main, and the real Python, on a simulated machine.
import json { Json }
import random { Rng }
import server/scenarios { CommandResult, run_command, write_file }
import ./made_notices
import ./paged_notices
import ./plain_reading { PlainReading }
import ./samples

fn with_tool(scene: fn()) {
  english = samples.english_list()
  french = samples.french_list()
  files: List<(Str, [u8])> = [("en", english.bytes), ("fr", french.bytes), ("latin1", [0xe9])]
  scenarios.run(main, autostart: false, files: files, scene)
}

const doubtful_notice = """
  The minister must re-    Le ministre doit
  cover the fee.           payer.

  """

test "doubts are marked in the text, and explained below it" with scenarios {
  expected = """
    Pair (lines 1-2)
      EN  The minister must re-[?]cover the fee.
      FR  Le ministre doit payer.
      [?] line 1: "re-/cover": the word lists have it both with and without the hyphen, so that was kept

    Old reader: 1 difference
      lines 1-2, English: it has "recover" for "re-cover"

    1 doubt. The notice typesets back to the same bytes.

    """
  with_tool(() => {
    expect run_command("- -e en -f fr", input: doubtful_notice)
      == CommandResult { exit_code: 1, stdout: expected }
  })
}

test "a notice can't send escapes to the terminal" with scenarios {
  with_tool(() => {
    output = run_command("- -e en -f fr", input: "Yes\x1b[2J   Oui\n").stdout
    expect output.contains("Yes\u{fffd}[2J") and not output.contains("\x1b")
  })
}

test "input that can't be read is refused" with scenarios {
  with_tool(() => {
    expect run_command("x -e en -f fr")
      == CommandResult { exit_code: 2, stderr: "columns: \"x\": no such file or folder\n" }
    expect run_command("latin1 -e en -f fr")
      == CommandResult { exit_code: 2, stderr: "columns: the notice isn't UTF-8\n" }
    expect run_command("- -e en -f latin1")
      == CommandResult { exit_code: 2, stderr: "columns: the French word list isn't UTF-8\n" }
    expect run_command("- -e en").exit_code == 2
  })
}

test "JSON has the plain text, with the doubts beside it" with scenarios {
  expected = [
    `{"accepted":false,"typesets_back":true,"blocks":[{"kind":"pair","first_line":1,"last_line":2,`,
    `"english":"The minister must re-cover the fee.","french":"Le ministre doit payer."},`,
    `{"kind":"footnote","first_line":4,"last_line":4,"text":"* Act"}],`,
    `"doubts":[{"line":1,"reason":"both_spellings","message":"\"re-/cover\": the word lists have `,
    `it both with and without the hyphen, so that was kept"}],`,
    `"old_reader":[{"first_line":1,"last_line":2,"change":{"reworded":{"language":"english",`,
    `"old_words":"recover","new_words":"re-cover"}}},`,
    `{"first_line":4,"last_line":4,"change":{"regrouped":{"english":"* Act","french":""}}}]}`,
  ]
  with_tool(() => {
    expect run_command("- -e en -f fr --format json", input: "{doubtful_notice}\n* Act\n")
      == CommandResult { exit_code: 1, stdout: expected.join("") + "\n" }
  })
}

test "the columns that are printed are the typesetter's, not the notice's" with scenarios {
  with_tool(() => {
    expect run_command("- -e en -f fr --format columns", input: "Yes     Oui\n")
      == CommandResult { stdout: "Yes     Oui\n" }
    expect run_command("- -e en -f fr --format columns", input: "Yes\tOui\n")
      == CommandResult { exit_code: 1, stdout: "Yes     Oui\n" }
  })
}

// The lists' words are separated by spaces.
fn expect_report(
  notice: Str,
  english: Str,
  french: Str,
  expected: CommandResult,
  options: Str = "",
) {
  english_list = english.replace(" ", "\n")
  french_list = french.replace(" ", "\n")
  files: List<(Str, [u8])> = [("en", english_list.bytes), ("fr", french_list.bytes)]
  scenarios.run(main, autostart: false, files: files, () => {
    expect run_command("- -e en -f fr {options}", input: notice) == expected
  })
}

test "a lettered clause keeps its French label" with scenarios {
  notice = """
    (f)  The government's decision is  f)  La décision du gouvernement
         final and binds the owner.        lie le propriétaire.

    """
  expected = """
    Pair (lines 1-2)
      EN  (f) The government's decision is final and binds the owner.
      FR  f) La décision du gouvernement lie le propriétaire.
      [?] line 1: the typesetter doesn't set this line as the notice has it

    Old reader: 2 differences
      lines 1-2, English: it has "f)" for nothing
      lines 1-2, French: it has nothing for "f)"

    1 doubt. The notice doesn't typeset back to the same bytes.

    """
  english = "and binds decision final government's is owner the"
  french = "du décision gouvernement la le lie propriétaire"
  expect_report(notice, english, french, CommandResult { exit_code: 1, stdout: expected })
}

test "a numbered clause keeps its French label" with scenarios {
  notice = """
    1.   The Minister may recover the   1.   Le ministre peut recouvrer
         cost of the work from the           le coût des travaux auprès
         owner.                              du propriétaire.

    """
  expected = """
    Pair (lines 1-3)
      EN  1. The Minister may recover the cost of the work from the owner.
      FR  1. Le ministre peut recouvrer le coût des travaux auprès du propriétaire.
      [?] line 1: the typesetter doesn't set this line as the notice has it

    Old reader: 2 differences
      lines 1-3, English: it has "1." for nothing
      lines 1-3, French: it has nothing for "1."

    1 doubt. The notice doesn't typeset back to the same bytes.

    """
  english = "cost from may minister of owner recover the work"
  french = "auprès coût des du le ministre peut propriétaire recouvrer travaux"
  expect_report(notice, english, french, CommandResult { exit_code: 1, stdout: expected })
}

test "a section number that ends the English isn't a label" with scenarios {
  notice = """
    2.   The fee is set by section 4.  2.   Le droit, fixé à l'article 4,
         It is due in June.                 est exigible en juin.

    """
  expected = """
    Pair (lines 1-2)
      EN  2. The fee is set by section 4. It is due in June.
      FR  2. Le droit, fixé à l'article 4, est exigible en juin.
      [?] line 1: the typesetter doesn't set this line as the notice has it

    Old reader: 2 differences
      lines 1-2, English: it has "2." for nothing
      lines 1-2, French: it has nothing for "2."

    1 doubt. The notice doesn't typeset back to the same bytes.

    """
  english = "by due fee in is it june section set the"
  french = "droit en est exigible fixé juin l'article le à"
  expect_report(notice, english, french, CommandResult { exit_code: 1, stdout: expected })
}

test "clauses of one line keep their labels" with scenarios {
  notice = """
    1.   Section 4 is repealed.         1.   L'article 4 est abrogé.

    2.   The decision binds the owner.  2.   La décision lie le propriétaire.

    3.   The fee is waived.             3.   Le droit est annulé.

    """
  expected = """
    Pair (line 1)
      EN  1. Section 4 is repealed.
      FR  1. L'article 4 est abrogé.
      [?] line 1: the typesetter doesn't set this line as the notice has it

    Pair (line 3)
      EN  2. The decision binds the owner.
      FR  2. La décision lie le propriétaire.
      [?] line 3: the typesetter doesn't set this line as the notice has it

    Pair (line 5)
      EN  3. The fee is waived.
      FR  3. Le droit est annulé.
      [?] line 5: the typesetter doesn't set this line as the notice has it

    Old reader: 6 differences
      line 1, English: it has nothing for "Section 4 is repealed."
      line 1, French: it has "Section 4 is repealed." for nothing
      line 3, English: it has nothing for "The decision binds the owner."
      line 3, French: it has "The decision binds the owner." for nothing
      line 5, English: it has nothing for "The fee is waived."
      line 5, French: it has "The fee is waived." for nothing

    3 doubts. The notice doesn't typeset back to the same bytes.

    """
  english = "binds decision fee is owner repealed section the waived"
  french = "abrogé annulé droit décision est l'article la le lie propriétaire"
  expect_report(notice, english, french, CommandResult { exit_code: 1, stdout: expected })
}

test "a number beside a shifting gap stays in the English" with scenarios {
  notice = """
    The Minister may recover the   Le ministre peut recouvrer
    cost of the work under Part 2   le coût des travaux auprès
    from the owner.                  du propriétaire.

    """
  expected = """
    Pair (lines 1-3)
      EN  The Minister may recover the cost of the work under Part 2 from the owner.
      FR  Le ministre peut recouvrer le coût des travaux auprès du propriétaire.

    Old reader: 0 differences

    Accepted. The notice typesets back to the same bytes.

    """
  english = "cost from may minister of owner part recover the under work"
  french = "auprès coût des du le ministre peut propriétaire recouvrer travaux"
  expect_report(notice, english, french, CommandResult { exit_code: 0, stdout: expected })
}

test "justified columns are divided where the French lines up" with scenarios {
  notice = """
    This regulation comes into force on the  Le  présent  règlement entre en vigueur
    day  of  its publication. Notice is he-  le  jour  de sa publication. Sachez que
    reby  given  that the municipal council  le   conseil  municipal  a  l'intention
    intends to adopt a by-law.               d'adopter un arrêté.

    """
  expected = """
    Pair (lines 1-4)
      EN  This regulation comes into force on the day of its publication. Notice is hereby given that the municipal council intends to adopt a by-law.
      FR  Le présent règlement entre en vigueur le jour de sa publication. Sachez que le conseil municipal a l'intention d'adopter un arrêté.
      [?] line 1: the typesetter doesn't set this line as the notice has it

    Old reader: 0 differences

    1 doubt. The notice doesn't typeset back to the same bytes.

    """
  english = """
    a adopt by-law comes council day force given hereby intends into is its municipal notice of
    on publication regulation that the this to
    """
  french = """
    a arrêté conseil d'adopter de en entre jour l'intention le municipal présent publication que
    règlement sa sachez un vigueur
    """
  expect_report(notice, english, french, CommandResult { exit_code: 1, stdout: expected })
}

test "wide spaces in the English don't move the division" with scenarios {
  notice = """
    The clerk shall send it to  Le greffier le transmet au
    the    municipal    office  bureau de la municipalité
    before the weekend.         avant le week-end.

    """
  expected = """
    Pair (lines 1-3)
      EN  The clerk shall send it to the municipal office before the weekend.
      FR  Le greffier le transmet au bureau de la municipalité avant le week-end.
      [?] line 2: the typesetter doesn't set this line as the notice has it

    Old reader: 0 differences

    1 doubt. The notice doesn't typeset back to the same bytes.

    """
  english = "before clerk it municipal office send shall the to weekend"
  french = "au avant bureau de greffier la le municipalité transmet week-end"
  expect_report(notice, english, french, CommandResult { exit_code: 1, stdout: expected })
}

test "a word that's broken at a stroke or a dash gains no space" with scenarios {
  notice = """
    It binds the owner and/   Il vise la période 2026–
    or the tenant.            2027 seulement.

    """
  expected = """
    Pair (lines 1-2)
      EN  It binds the owner and/[?]or the tenant.
      FR  Il vise la période 2026–[?]2027 seulement.
      [?] line 1: "and/or": it isn't clear whether a space belongs here, so none was put in
      [?] line 1: "2026–2027": it isn't clear whether a space belongs here, so none was put in
      [?] line 1: the typesetter doesn't set this line as the notice has it

    Old reader: 2 differences
      lines 1-2, English: it has "and/ or" for "and/or"
      lines 1-2, French: it has "2026– 2027" for "2026–2027"

    3 doubts. The notice doesn't typeset back to the same bytes.

    """
  english = "and binds it or owner tenant the"
  french = "il la période seulement vise"
  expect_report(notice, english, french, CommandResult { exit_code: 1, stdout: expected })
}

test "a no-break hyphen joins two lines, and a dash that stands alone doesn't" with scenarios {
  notice = """
    It applies to each non\u{2011}   Il vise tout étranger –
    resident.                 sans exception.

    """
  expected = """
    Pair (lines 1-2)
      EN  It applies to each non\u{2011}[?]resident.
      FR  Il vise tout étranger – sans exception.
      [?] line 1: "non\u{2011}resident.": it isn't clear whether a space belongs here, so none was put in
      [?] line 1: the typesetter doesn't set this line as the notice has it

    Old reader: 1 difference
      lines 1-2, English: it has "non\u{2011} resident." for "non\u{2011}resident."

    2 doubts. The notice doesn't typeset back to the same bytes.

    """
  english = "applies each it nonresident to"
  french = "exception il sans tout vise étranger"
  expect_report(notice, english, french, CommandResult { exit_code: 1, stdout: expected })
}

test "a web address keeps its hyphen" with scenarios {
  notice = """
    Apply at example.org/on-   Présentez la demande en
    line before June.          ligne avant juin.

    """
  expected = """
    Pair (lines 1-2)
      EN  Apply at example.org/on-[?]line before June.
      FR  Présentez la demande en ligne avant juin.
      [?] line 1: "example.org/on-/line": it's in a web or e-mail address, so the hyphen was kept

    Old reader: 1 difference
      lines 1-2, English: it has "example.org/online" for "example.org/on-line"

    1 doubt. The notice typesets back to the same bytes.

    """
  english = "apply at before june online"
  french = "avant demande en juin la ligne présentez"
  expect_report(notice, english, french, CommandResult { exit_code: 1, stdout: expected })
}

test "an e-mail address keeps its hyphen, with a doubt even before a digit" with scenarios {
  notice = """
    Send objections to the gov-   Envoyez toute opposition au
    ernment, or write to town-    gouvernement ou au service-
    ship@example.org.             2@example.org.

    """
  expected = """
    Pair (lines 1-3)
      EN  Send objections to the government, or write to town-[?]ship@example.org.
      FR  Envoyez toute opposition au gouvernement ou au service-[?]2@example.org.
      [?] line 2: "town-/ship@example.org.": it's in a web or e-mail address, so the hyphen was kept
      [?] line 2: "service-/2@example.org.": it's in a web or e-mail address, so the hyphen was kept

    Old reader: 2 differences
      lines 1-3, English: it has "township@example.org." for "town-ship@example.org."
      lines 1-3, French: it has "service2@example.org." for "service-2@example.org."

    2 doubts. The notice typesets back to the same bytes.

    """
  english = "government objections or send the to township write"
  french = "au envoyez gouvernement opposition ou toute"
  expect_report(notice, english, french, CommandResult { exit_code: 1, stdout: expected })
}

test "each clause is a pair, with no blank line above it" with scenarios {
  notice = """
    The Minister may set          Le ministre peut fixer :
    (a) the fee that is paid by   a) le droit que doit payer le
        the owner; and               propriétaire;
    (b) the toll for the ferry.   b) le péage du traversier.

    """
  expected = """
    Pair (line 1)
      EN  The Minister may set
      FR  Le ministre peut fixer :

    Pair (lines 2-3)
      EN  (a) the fee that is paid by the owner; and
      FR  a) le droit que doit payer le propriétaire;

    Pair (line 4)
      EN  (b) the toll for the ferry.
      FR  b) le péage du traversier.

    Old reader: 1 difference
      lines 1-4: it makes one pair, of "The Minister may set (a) the fee that is paid by the owner; and (b) the toll for the ferry." and "Le ministre peut fixer : a) le droit que doit payer le propriétaire; b) le péage du traversier."

    Accepted. The notice typesets back to the same bytes.

    """
  english = "and by fee ferry for is may minister owner paid set that the toll"
  french = "doit droit du fixer le ministre payer peut propriétaire péage que traversier"
  expect_report(notice, english, french, CommandResult { exit_code: 0, stdout: expected })
}

test "a clause below unfinished sentences begins a pair, with a doubt" with scenarios {
  notice = """
    (a) the fee is payable within   a) le droit est payable dans les
        30 days, and                   30 jours, et
    (b) the toll is due in June.    b) le péage est dû en juin.

    """
  expected = """
    Pair (lines 1-2)
      EN  (a) the fee is payable within 30 days, and
      FR  a) le droit est payable dans les 30 jours, et

    Pair (line 3)
      EN  (b) the toll is due in June.
      FR  b) le péage est dû en juin.
      [?] line 3: this was read as a new clause, but it may go on with the one above

    Old reader: 1 difference
      lines 1-3: it makes one pair, of "(a) the fee is payable within 30 days, and (b) the toll is due in June." and "a) le droit est payable dans les 30 jours, et b) le péage est dû en juin."

    1 doubt. The notice typesets back to the same bytes.

    """
  english = "and days due fee in is june payable the toll within"
  french = "dans droit dû en est et jours juin le les payable péage"
  expect_report(notice, english, french, CommandResult { exit_code: 1, stdout: expected })
}

test "a rule that's drawn in each column is one rule" with scenarios {
  notice = """
    The fee is set by the     Le droit est fixé par le
    Minister of the day.      ministre alors en poste.
    ---------------------     ------------------------
    The tax is set by the     La taxe est fixée par le
    council.                  conseil.

    """
  expected = """
    Pair (lines 1-2)
      EN  The fee is set by the Minister of the day.
      FR  Le droit est fixé par le ministre alors en poste.

    Rule (line 3)
          --------------------- ------------------------

    Pair (lines 4-5)
      EN  The tax is set by the council.
      FR  La taxe est fixée par le conseil.

    Old reader: 1 difference
      lines 1-5: it makes one pair, of "The fee is set by the Minister of the day. --------------------The tax is set by the council." and "Le droit est fixé par le ministre alors en poste. -----------------------La taxe est fixée par le conseil."

    Accepted. The notice typesets back to the same bytes.

    """
  english = "by council day fee is minister of set tax the"
  french = "alors conseil droit en est fixé fixée la le ministre par poste taxe"
  expect_report(notice, english, french, CommandResult { exit_code: 0, stdout: expected })
}

// What another program would take from the JSON.
data Exported {
  accepted: Bool,
  blocks: List<ExportedBlock>,
  doubts: List<ExportedDoubt>,
  checked: List<ExportedDoubt> = [],
}

data ExportedBlock { english: Text? = none, french: Text? = none, text: Text? = none }
data ExportedDoubt { line: Int, message: Text }

Exported is Json

fn expect_in_json(output: CommandResult, expected: PlainReading) {
  exported = json.try_decode<Exported>(output.stdout) else panic("it isn't JSON")
  var texts = List<(Text, Text)>()
  for block in exported.blocks {
    if block.english is some(text) { texts.push(("english", text)) }
    if block.french is some(text) { texts.push(("french", text)) }
    if block.text is some(text) { texts.push(("text", text)) }
  }

  expect texts == expected.texts.map(((key, text)) => (key, text.replace("[?]", "")))
  expect exported.doubts.filter(doubt => doubt.message.contains("hyphen")).map(doubt => doubt.line)
    == expected.doubted_lines
  expect exported.checked.filter(doubt => doubt.message.contains("hyphen")).map(doubt => doubt.line)
    == expected.checked_lines
  expect exported.accepted == exported.doubts.is_empty()
  expect output.exit_code == if exported.accepted { 0 } else { 1 }
}

const tags: List<(Text, Text)> = [("english", "  EN  "), ("french", "  FR  "), ("text", "      ")]

fn expect_in_report(output: CommandResult, expected: PlainReading) {
  var found = PlainReading {}
  for line in output.stdout.lines() {
    for (key, tag) in tags {
      if line.strip_prefix(tag) is some(text) { found.texts.push((key, text)) }
    }

    if line.strip_prefix("  [?] line ") is some(doubt) and doubt.contains("hyphen") {
      found.doubted_lines.push(doubt.cut(':').0.to_int() else panic("it isn't a number"))
    }

    if line.strip_prefix("  [ok] line ") is some(doubt) and doubt.contains("hyphen") {
      found.checked_lines.push(doubt.cut(':').0.to_int() else panic("it isn't a number"))
    }
  }

  expect found == expected
  expect output.exit_code == if output.stdout.contains("[?]") { 1 } else { 0 }
}

test "with an editor's lists, every word, hyphen and hyphen's doubt is printed" with scenarios {
  set_time_limit(240s)
  with_tool(() => {
    var doubted = 0, accepted = 0
    for seed in 0..300 {
      var rng = random.new(u64(seed))
      made = made_notices.make(edit rng, made_notices.everyday_words)
      lists = made_notices.partial_lists(edit rng)
      write_file("en", lists.english.join("\n"))
      write_file("fr", lists.french.join("\n"))
      expected = plain_reading.of(made.pieces, lists)
      reported = run_command("- -e en -f fr", input: made.source)
      expect_in_report(reported, expected)
      expect_in_json(run_command("- -e en -f fr --format json", input: made.source), expected)
      if reported.exit_code == 0 { accepted += 1 }
      if not expected.doubted_lines.is_empty() { doubted += 1 }
    }

    expect accepted >= 5 and doubted >= 200
  })
}

test "a guessed division alone is enough for exit code 1, in every format" with scenarios {
  notice = "The road is closed.      La route est fermée.\n\nxx xx xx.  yy yy\n"
  with_tool(() => {
    expect run_command("- -e en -f fr --format columns", input: notice)
      == CommandResult { exit_code: 1, stdout: notice }
    reported = run_command("- -e en -f fr", input: notice)
    expect reported.exit_code == 1
    expect reported.stdout.contains("[?] line 3: it isn't clear where the English ends")
    expect reported.stdout.ends_with("1 doubt. The notice typesets back to the same bytes.\n")
    exported = run_command("- -e en -f fr --format json", input: notice)
    expect exported.exit_code == 1
    expect exported.stdout.contains(`"doubts":[{"line":3,"reason":"uncertain_cut",`)
  })
}

test "an address, a stroke and a new clause each have their own reason in JSON" with scenarios {
  notice = """
    (a) See example.org/on-   a) Voir la Loi et/
        line and the Act         ou le droit et
    (b) the fee.              b) le droit.

    """
  with_tool(() => {
    output = run_command("- -e en -f fr --format json", input: notice).stdout
    expect output.contains(`"english":"(a) See example.org/on-line and the Act"`)
    expect output.contains(`"french":"a) Voir la Loi et/ou le droit et"`)
    expect output.contains(`{"line":1,"reason":"in_address",`)
    expect output.contains(`{"line":1,"reason":"unclear_space",`)
    expect output.contains(`{"line":3,"reason":"maybe_same_clause",`)
  })
}

test "running heads may be named, and each name has to have a letter" with scenarios {
  notice = "Gazette\nYes.     Oui.\nForm 7\n- 1 -\n\x0c- 3 -\n"
  with_tool(() => {
    output = run_command(
      "- -e en -f fr --running-head Gazette --running-head Form --format json",
      input: notice,
    ).stdout
    expect output.contains(`{"kind":"running_head","first_line":1,"last_line":1,"text":"Gazette"}`)
    expect output.contains(`{"kind":"running_head","first_line":3,"last_line":3,"text":"Form 7"}`)
    expect output.contains(`{"kind":"page_number","first_line":4,"last_line":4,"text":"- 1 -"}`)
    expect output.contains(`"doubts":[{"line":5,"reason":"maybe_missing_page",`)
    for wrong in ["12", "*", "''"] {
      refused = run_command("- -e en -f fr --running-head {wrong}", input: notice)
      expect refused.exit_code == 2 and refused.stdout == ""
      expect refused.stderr.contains("has to have a letter in it")
    }
  })
}

test "a pair goes on past a page number and a running head" with scenarios {
  notice = """
    The Royal Gazette             Gazette royale

    The ferry to the island       Le traversier de la ville
    is closed by the govern-      est fermé par le gouverne-

                             - 12 -
    \x0cThe Royal Gazette                Gazette royale

    ment until the first day         ment jusqu'au premier jour
    of June.                         de juin.

                             - 13 -

    """
  expected = """
    Running head (line 1)
          The Royal Gazette Gazette royale

    Pair (lines 3-10)
      EN  The ferry to the island is closed by the government until the first day of June.
      FR  Le traversier de la ville est fermé par le gouvernement jusqu'au premier jour de juin.

    Page number (line 6)
          - 12 -

    Running head (line 7)
          The Royal Gazette Gazette royale

    Page number (line 12)
          - 13 -

    Old reader: 5 differences
      line 1: it makes one pair, of "The Royal Gazette" and "Gazette royale"
      lines 3-4: it makes one pair, of "The ferry to the island is closed by the govern-" and "Le traversier de la ville est fermé par le gouverne-"
      lines 6-7: it makes one pair, of "- 12 The Royal Gazette" and "Gazette royale"
      lines 9-10: it makes one pair, of "ment until the first day of June." and "ment jusqu'au premier jour de juin."
      line 12: it makes one pair, of "- 13" and "-"

    Accepted. The notice typesets back to the same bytes.

    """
  english = "by closed day ferry first gazette government is island june of royal the to until"
  french = """
    au de est fermé gazette gouvernement jour juin la le par premier royale traversier ville
    """
  if each(true, false) {
    expect_report(notice, english, french, CommandResult { exit_code: 0, stdout: expected })
  } else {
    ended = notice + "\x0c"
    expect_report(ended, english, french, CommandResult { stdout: ended }, "--format columns")
  }
}

test "a pair goes on over three pages, past their footnotes" with scenarios {
  notice = """
    The Minister may set the      Le ministre peut fixer le
    toll* that is paid by the     péage* que doit payer le

    ----------
    * Ferries Act                 * Loi sur les traversiers
    \x0cowner of each truck that      propriétaire de chacun des
    boards the ferry.†            camions qui montent à bord

    ----------
    † See Schedule A / Voir l'annexe A
    \x0c                              du traversier provincial.†

    """
  expected = """
    Pair (lines 1-11)
      EN  The Minister may set the toll* that is paid by the owner of each truck that boards the ferry.†
      FR  Le ministre peut fixer le péage* que doit payer le propriétaire de chacun des camions qui montent à bord du traversier provincial.†

    Rule (line 4)
          ----------

    Pair (line 5)
      EN  * Ferries Act
      FR  * Loi sur les traversiers

    Rule (line 9)
          ----------

    Footnote (line 10)
          † See Schedule A / Voir l'annexe A

    Old reader: 3 differences
      lines 1-2: it makes one pair, of "The Minister may set the toll* that is paid by the" and "Le ministre peut fixer le péage* que doit payer le"
      lines 4-7: it makes one pair, of "---------* Ferries Act owner of each truck that boards the ferry.†" and "* Loi sur les traversiers propriétaire de chacun des camions qui montent à bord"
      lines 9-11: it makes one pair, of "---------† See Schedule A / Voir l'anne" and "xe A du traversier provincial.†"

    Accepted. The notice typesets back to the same bytes.

    """
  english = """
    act boards by each ferries ferry is may minister of owner paid schedule see set that the
    toll truck
    """
  french = """
    annexe bord camions chacun de des doit du fixer le les loi ministre montent payer peut
    propriétaire provincial péage que qui sur traversier traversiers voir à
    """
  expect_report(notice, english, french, CommandResult { exit_code: 0, stdout: expected })
}

test "each doubt is printed below its own block" with scenarios {
  notice = """
    The town may ask the govern-    La ville peut prier le gouver-
                             7
    \x0cment, before winter, to re-     nement de refaire le pont avant
    cover the deck.                 l'hiver.

                             8

    """
  expected = """
    Pair (lines 1-4)
      EN  The town may ask the government, before winter, to re-[?]cover the deck.
      FR  La ville peut prier le gouvernement de refaire le pont avant l'hiver.
      [?] line 3: "re-/cover": the word lists have it both with and without the hyphen, so that was kept

    Page number (line 2)
          7
      [?] line 2: this was read as shared text, but it may belong to a column

    Page number (line 6)
          8

    Old reader: 3 differences
      lines 1-4, English: it has "govern7 ment," for "government,"
      lines 1-4, English: it has "recover" for "re-cover"
      line 6: it makes one pair, of "8" and nothing

    2 doubts. The notice typesets back to the same bytes.

    """
  english = "ask before deck government may re-cover recover the to town winter"
  french = "avant de gouvernement hiver la le peut pont prier refaire ville"
  expect_report(notice, english, french, CommandResult { exit_code: 1, stdout: expected })
}

test "nothing is joined over a missing page" with scenarios {
  notice = """
                             Page 4

    The Minister may recover      Le ministre peut recouvrer
    the cost of the               le coût des
    \x0c                         Page 6

    licence is revoked.           permis est révoqué.

    """
  expected = """
    Page number (line 1)
          Page 4

    Pair (lines 3-4)
      EN  The Minister may recover the cost of the
      FR  Le ministre peut recouvrer le coût des
      [?] line 4: the page ends in mid-sentence, and nothing was joined to it

    Page number (line 5)
          Page 6
      [?] line 5: the page numbers don't follow on, so a page may be missing

    Pair (line 7)
      EN  licence is revoked.
      FR  permis est révoqué.

    Old reader: 2 differences
      line 1: it makes one pair, of "Page" and "4"
      lines 3-5: it makes one pair, of "The Minister may recover the cost of the Page" and "Le ministre peut recouvrer le coût des 6"

    2 doubts. The notice typesets back to the same bytes.

    """
  english = "cost is licence may minister of recover revoked the"
  french = "coût des est le ministre permis peut recouvrer révoqué"
  expect_report(notice, english, french, CommandResult { exit_code: 1, stdout: expected })
}

test "a head that isn't repeated stops a pair, unless it's named" with scenarios {
  notice = """
    The Minister may recover      Le ministre peut recouvrer
    \x0cThe Royal Gazette             Gazette royale

    the cost of the work.         le coût des travaux.

    """
  expected = """
    Pair (line 1)
      EN  The Minister may recover
      FR  Le ministre peut recouvrer
      [?] line 1: the page ends in mid-sentence, and nothing was joined to it

    Pair (line 2)
      EN  The Royal Gazette
      FR  Gazette royale

    Pair (line 4)
      EN  the cost of the work.
      FR  le coût des travaux.

    Old reader: 1 difference
      lines 1-2: it makes one pair, of "The Minister may recover The Royal Gazette" and "Le ministre peut recouvrer Gazette royale"

    1 doubt. The notice typesets back to the same bytes.

    """
  named = """
    Pair (lines 1-4)
      EN  The Minister may recover the cost of the work.
      FR  Le ministre peut recouvrer le coût des travaux.

    Running head (line 2)
          The Royal Gazette Gazette royale

    Old reader: 2 differences
      lines 1-2: it makes one pair, of "The Minister may recover The Royal Gazette" and "Le ministre peut recouvrer Gazette royale"
      line 4: it makes one pair, of "the cost of the work." and "le coût des travaux."

    Accepted. The notice typesets back to the same bytes.

    """
  english = "cost gazette may minister of recover royal the work"
  french = "coût des gazette le ministre peut recouvrer royale travaux"
  if each(true, false) {
    expect_report(notice, english, french, CommandResult { exit_code: 1, stdout: expected })
  } else {
    option = "--running-head 'The Royal Gazette Gazette royale'"
    expect_report(notice, english, french, CommandResult { stdout: named }, option)
  }
}

test "a clause on the next page begins a pair" with scenarios {
  notice = """
    Section 4 is repealed.        L'article 4 est abrogé.

    (a) the fee is due, and       a) le droit est dû, et
    \x0c(b) the toll is paid.         b) le péage est payé.
    \x0cSection 9 is repealed.        L'article 9 est abrogé.

    The order is final.           Le décret est définitif.

    """
  expected = """
    Pair (line 1)
      EN  Section 4 is repealed.
      FR  L'article 4 est abrogé.

    Pair (line 3)
      EN  (a) the fee is due, and
      FR  a) le droit est dû, et

    Pair (line 4)
      EN  (b) the toll is paid.
      FR  b) le péage est payé.
      [?] line 4: this was read as a new clause, but it may go on with the one above

    Pair (line 5)
      EN  Section 9 is repealed.
      FR  L'article 9 est abrogé.

    Pair (line 7)
      EN  The order is final.
      FR  Le décret est définitif.

    Old reader: 1 difference
      lines 3-5: it makes one pair, of "(a) the fee is due, and (b) the toll is paid. Section 9 is repealed." and "a) le droit est dû, et b) le péage est payé. L'article 9 est abrogé."

    1 doubt. The notice typesets back to the same bytes.

    """
  english = "and due fee final is order paid repealed section the toll"
  french = "abrogé article droit décret définitif dû est et le payé péage"
  expect_report(notice, english, french, CommandResult { exit_code: 1, stdout: expected })
}

test "JSON has a pair that goes on where it begins, and the doubts in the order of their lines"
    with scenarios {
  notice = "The govern-   Le gouverne-\n      7\n\x0cment re-      ment doit\ncover         payer\n\x0cYes.          Oui.\n"
  with_tool(() => {
    output = run_command("- -e en -f fr --format json", input: notice).stdout
    expect output.contains(
      [
        `"blocks":[{"kind":"pair","first_line":1,"last_line":4,`,
        `"english":"The government re-cover","french":"Le gouvernement doit payer"},`,
        `{"kind":"page_number","first_line":2,"last_line":2,"text":"7"},`,
        `{"kind":"pair","first_line":5,`,
      ].join("")
    )
    expect output.contains(`{"line":4,"reason":"unfinished_page",`)
    exported = json.try_decode<Exported>(output) else panic("it isn't JSON")
    expect exported.doubts.map(doubt => doubt.line) == [2, 3, 4]
  })
}

const ferry_notice = """
  Before winter, the town may re-    La ville peut, avant cet hiver,
  cover the deck of the Saint-       refaire le pont du traversier
  Basile ferry.                      de Saint-Basile.

  """

fn expect_for_ferry(options: Str, expected: CommandResult) {
  english = "before deck ferry may of re-cover recover the town winter"
  french = "avant cet de du hiver la le peut pont refaire traversier ville"
  expect_report(ferry_notice, english, french, expected, options)
}

test "a checked doubt stays in its place, and its mark is left out" with scenarios {
  expected = """
    Pair (lines 1-3)
      EN  Before winter, the town may re-[?]cover the deck of the Saint-Basile ferry.
      FR  La ville peut, avant cet hiver, refaire le pont du traversier de Saint-Basile.
      [?] line 1: "re-/cover": the word lists have it both with and without the hyphen, so that was kept
      [ok] line 2: "Saint-/Basile": the word lists don't have it either way, so the hyphen was kept

    Old reader: 2 differences
      lines 1-3, English: it has "recover" for "re-cover"
      lines 1-3, English: it has "SaintBasile" for "Saint-Basile"

    1 doubt. The notice typesets back to the same bytes.

    """
  expect_for_ferry("--checked 2", CommandResult { exit_code: 1, stdout: expected })
}

test "a notice is accepted when no doubt remains" with scenarios {
  expected = """
    Pair (lines 1-3)
      EN  Before winter, the town may re-cover the deck of the Saint-Basile ferry.
      FR  La ville peut, avant cet hiver, refaire le pont du traversier de Saint-Basile.
      [ok] line 1: "re-/cover": the word lists have it both with and without the hyphen, so that was kept
      [ok] line 2: "Saint-/Basile": the word lists don't have it either way, so the hyphen was kept

    Old reader: 2 differences
      lines 1-3, English: it has "recover" for "re-cover"
      lines 1-3, English: it has "SaintBasile" for "Saint-Basile"

    Accepted. The notice typesets back to the same bytes.

    """
  if each(true, false) {
    expect_for_ferry("--checked 2 --checked 1", CommandResult { stdout: expected })
  } else {
    expect_for_ferry("--checked 1 --checked 2 --format columns", CommandResult {
      stdout: ferry_notice,
    })
  }
}

test "JSON has the checked doubts in a list of their own" with scenarios {
  expected = [
    `{"accepted":false,"typesets_back":true,"blocks":[{"kind":"pair","first_line":1,"last_line":3,`,
    `"english":"Before winter, the town may re-cover the deck of the Saint-Basile ferry.",`,
    `"french":"La ville peut, avant cet hiver, refaire le pont du traversier de Saint-Basile."}],`,
    `"doubts":[{"line":1,"reason":"both_spellings","message":"\"re-/cover\": the word lists have `,
    `it both with and without the hyphen, so that was kept"}],`,
    `"checked":[{"line":2,"reason":"unlisted_word","message":"\"Saint-/Basile\": the word lists `,
    `don't have it either way, so the hyphen was kept"}],`,
    `"old_reader":[{"first_line":1,"last_line":3,"change":{"reworded":{"language":"english",`,
    `"old_words":"recover","new_words":"re-cover"}}},`,
    `{"first_line":1,"last_line":3,"change":{"reworded":{"language":"english",`,
    `"old_words":"SaintBasile","new_words":"Saint-Basile"}}}]}`,
  ]
  stdout = expected.join("") + "\n"
  expect_for_ferry("--checked 2 --format json", CommandResult { exit_code: 1, stdout })
}

test "a line is checked in both columns, and may be named twice or be past the end" with scenarios {
  notice = """
    Apply at example.org/on-      Voyez exemple.org/en-
    line by June.                 ligne avant juin.

    """
  expected = """
    Pair (lines 1-2)
      EN  Apply at example.org/on-line by June.
      FR  Voyez exemple.org/en-ligne avant juin.
      [ok] line 1: "example.org/on-/line": it's in a web or e-mail address, so the hyphen was kept
      [ok] line 1: "exemple.org/en-/ligne": it's in a web or e-mail address, so the hyphen was kept

    Old reader: 2 differences
      lines 1-2, English: it has "example.org/online" for "example.org/on-line"
      lines 1-2, French: it has "exemple.org/enligne" for "exemple.org/en-ligne"

    Accepted. The notice typesets back to the same bytes.

    """
  english = "apply at by june line on online"
  french = "avant en juin ligne voyez"
  options = "--checked 1 --checked 1 --checked 2 --checked 40"
  expect_report(notice, english, french, CommandResult { exit_code: 0, stdout: expected }, options)
}

test "a doubt about a page can be checked" with scenarios {
  notice = """
                             Page 4

    The Minister may recover      Le ministre peut recouvrer
    the cost of the               le coût des
    \x0c                         Page 6

    licence is revoked.           permis est révoqué.

    """
  expected = """
    Page number (line 1)
          Page 4

    Pair (lines 3-4)
      EN  The Minister may recover the cost of the
      FR  Le ministre peut recouvrer le coût des
      [?] line 4: the page ends in mid-sentence, and nothing was joined to it

    Page number (line 5)
          Page 6
      [ok] line 5: the page numbers don't follow on, so a page may be missing

    Pair (line 7)
      EN  licence is revoked.
      FR  permis est révoqué.

    Old reader: 2 differences
      line 1: it makes one pair, of "Page" and "4"
      lines 3-5: it makes one pair, of "The Minister may recover the cost of the Page" and "Le ministre peut recouvrer le coût des 6"

    1 doubt. The notice typesets back to the same bytes.

    """
  english = "cost is licence may minister of recover revoked the"
  french = "coût des est le ministre permis peut recouvrer révoqué"
  options = "--checked 5"
  expect_report(notice, english, french, CommandResult { exit_code: 1, stdout: expected }, options)
}

test "a line that isn't a whole number of 1 or more is a wrong option" with scenarios {
  with_tool(() => {
    for wrong in ["0", "-1", "1.5", "two", "''"] {
      refused = run_command("- -e en -f fr --checked {wrong}", input: doubtful_notice)
      expect refused.exit_code == 2 and refused.stdout == ""
      expect refused.stderr.contains("--checked") and refused.stderr.contains("1 or more")
    }
  })
}

test "a line with no doubt, or past the end, only adds an empty list to the JSON" with scenarios {
  with_tool(() => {
    for format in ["text", "json", "columns"] {
      command = "- -e en -f fr --format {format}"
      plain = run_command(command, input: doubtful_notice)
      stdout = plain.stdout.replace(`"old_reader"`, `"checked":[],"old_reader"`)
      for line in ["2", "3", "99999999999999999999"] {
        expect run_command("{command} --checked {line}", input: doubtful_notice)
          == CommandResult { exit_code: 1, stdout }
      }
    }
  })
}

test "a doubt about typesetting remains on a checked line, in every format" with scenarios {
  notice = "The  minister must re-    Le ministre doit\ncover the fee.            payer.\n"
  expected = """
    Pair (lines 1-2)
      EN  The minister must re-cover the fee.
      FR  Le ministre doit payer.
      [ok] line 1: "re-/cover": the word lists have it both with and without the hyphen, so that was kept
      [?] line 1: the typesetter doesn't set this line as the notice has it

    """
  with_tool(() => {
    reported = run_command("- -e en -f fr --checked 1", input: notice)
    expect reported.exit_code == 1 and reported.stdout.starts_with(expected)
    expect reported.stdout.ends_with(
      "1 doubt. The notice doesn't typeset back to the same bytes.\n"
    )
    exported = run_command("- -e en -f fr --checked 1 --format json", input: notice)
    expect exported.exit_code == 1 and exported.stdout.starts_with(`{"accepted":false,`)
    expect exported.stdout.contains(`"doubts":[{"line":1,"reason":"set_differently",`)
    expect exported.stdout.contains(`"checked":[{"line":1,"reason":"both_spellings",`)
    expect run_command("- -e en -f fr --checked 1 --format columns", input: notice).exit_code == 1
  })
}

// Picks some or all of the notice's lines, and always one that's past its end.
fn lines_to_check(edit rng: Rng, source: Str) -> List<Int> {
  count = source.lines().size
  one_in = 1 + rng.below(3)
  var named: List<Int> = [count + 1]
  for line in 1..=count {
    if rng.below(one_in) == 0 { named.push(line) }
  }

  named
}

fn checking(named: [Int]) -> Text { named.map(line => "--checked {line}").join(" ") }

test "with some lines checked, the words, marks and hyphens' doubts are a plain model's"
    with scenarios {
  set_time_limit(240s)
  with_tool(() => {
    var mixed = 0, cleared = 0
    for seed in 0..100 {
      var rng = random.new(u64(seed))
      made = made_notices.make(edit rng, made_notices.everyday_words)
      lists = made_notices.partial_lists(edit rng)
      write_file("en", lists.english.join("\n"))
      write_file("fr", lists.french.join("\n"))
      named = lines_to_check(edit rng, made.source)
      expected = plain_reading.of(made.pieces, lists, named)
      command = "- -e en -f fr {checking(named)}"
      reported = run_command(command, input: made.source)
      expect_in_report(reported, expected)
      expect_in_json(run_command("{command} --format json", input: made.source), expected)
      if expected.checked_lines.is_empty() { continue }
      if reported.exit_code == 0 { cleared += 1 } else { mixed += 1 }
    }

    expect mixed >= 20 and cleared >= 20
  })
}

// Takes the marks out of a report's paragraphs, and leaves out its last line.
fn without_marks(printed: Str) -> List<Text> {
  lines = printed.lines()
  lines[..lines.size - 1].map(line => if line.starts_with("  [") {
    "{line}"
  } else {
    line.replace("[?]", "")
  })
}

fn ticked_off(line: Str, named: [Int]) -> Text {
  is_named = named.any(number => line.starts_with("  [?] line {number}: "))
  if is_named and not line.contains("typesetter") { line.replace("[?]", "[ok]") } else { "{line}" }
}

test "checking changes nothing in a report of several pages but its marks and its last line"
    with scenarios {
  set_time_limit(240s)
  with_tool(() => {
    var accepted = 0, set_differently = 0
    for seed in 0..100 {
      var rng = random.new(u64(seed))
      made = paged_notices.make(edit rng, seed % 2 == 0).source
      source = if seed % 3 == 0 { made_notices.with_gap_closed(edit rng, made) } else { made }
      named = lines_to_check(edit rng, source)
      plain = run_command("- -e en -f fr", input: source).stdout
      checked = run_command("- -e en -f fr {checking(named)}", input: source)
      expected = without_marks(plain).map(line => ticked_off(line, named))
      expect without_marks(checked.stdout) == expected

      remaining = expected.count(line => line.starts_with("  [?]"))
      outcome = if remaining == 0 { "Accepted" } else { remaining.with_noun("doubt", "doubts") }
      expect checked.stdout.contains("\n{outcome}. The notice ")
      expect checked.exit_code == if remaining == 0 { 0 } else { 1 }
      if remaining == 0 { accepted += 1 }
      if plain.contains("doesn't typeset back") { set_differently += 1 }
    }

    expect accepted >= 10 and set_differently >= 10
  })
}

test "a clause below an underlined title goes on over a page" with scenarios {
  notice = """
    Closure of the ferry     Fermeture du traversier
    --------------------     -----------------------
    1. It is closed to:      1. Il est fermé :
    (a) cars; and            a) aux voitures;
    (b) trucks of the        b) aux camions du
    \x0cgovernment.              gouvernement.

    """
  expected = """
    Pair (line 1)
      EN  Closure of the ferry
      FR  Fermeture du traversier

    Rule (line 2)
          -------------------- -----------------------

    Pair (line 3)
      EN  1. It is closed to:
      FR  1. Il est fermé :

    Pair (line 4)
      EN  (a) cars; and
      FR  a) aux voitures;

    Pair (lines 5-6)
      EN  (b) trucks of the government.
      FR  b) aux camions du gouvernement.

    Old reader: 1 difference
      lines 1-6: it makes one pair, of "Closure of the ferry -------------------1. It is closed to: (a) cars; and (b) trucks of the government." and "Fermeture du traversier ----------------------1. Il est fermé : a) aux voitures; b) aux camions du gouvernement."

    Accepted. The notice typesets back to the same bytes.

    """
  english = "and cars closed closure ferry government is it of the to trucks"
  french = "aux camions du est fermeture fermé gouvernement il traversier voitures"
  expect_report(notice, english, french, CommandResult { exit_code: 0, stdout: expected })
}

test "nothing goes on past an unfinished clause that's taken for a footnote" with scenarios {
  notice = """
    Reasons for the order           Motifs de la décision

    [1] The ferry is closed by      [1] Le traversier est fermé par
    \x0cthe town.                       la ville.

    """
  expected = """
    Pair (line 1)
      EN  Reasons for the order
      FR  Motifs de la décision
      [?] line 1: the page ends in mid-sentence, and nothing was joined to it

    Pair (line 3)
      EN  [1] The ferry is closed by
      FR  [1] Le traversier est fermé par
      [?] line 3: the page ends in mid-sentence, and nothing was joined to it

    Pair (line 4)
      EN  the town.
      FR  la ville.

    Old reader: 1 difference
      lines 3-4: it makes one pair, of "[1] The ferry is closed by the town." and "[1] Le traversier est fermé par la ville."

    2 doubts. The notice typesets back to the same bytes.

    """
  english = "by closed ferry for is order reasons the town"
  french = "de décision est fermé la le motifs par traversier ville"
  expect_report(notice, english, french, CommandResult { exit_code: 1, stdout: expected })
}

test "a line at a page's foot doesn't take the next page's words" with scenarios {
  notice = """
    The ferry to the island       Le traversier de la ville
    is closed by                  est fermé par

    King's Printer                Imprimeur du Roi
    \x0cthe government until June.    le gouvernement jusqu'en juin.

    """
  expected = """
    Pair (lines 1-2)
      EN  The ferry to the island is closed by
      FR  Le traversier de la ville est fermé par
      [?] line 2: the page ends in mid-sentence, and nothing was joined to it

    Pair (line 4)
      EN  King's Printer
      FR  Imprimeur du Roi
      [?] line 4: the page ends in mid-sentence, and nothing was joined to it

    Pair (line 5)
      EN  the government until June.
      FR  le gouvernement jusqu'en juin.

    Old reader: 1 difference
      lines 4-5: it makes one pair, of "King's Printer the government until June." and "Imprimeur du Roi le gouvernement jusqu'en juin."

    2 doubts. The notice typesets back to the same bytes.

    """
  english = "by closed ferry government is island june king printer the to until"
  french = "de du en est fermé gouvernement imprimeur juin la le par roi traversier ville"
  expect_report(notice, english, french, CommandResult { exit_code: 1, stdout: expected })
}

test "a finished line at a page's foot doesn't hide the unfinished pair above it" with scenarios {
  notice = """
    The ferry to the island       Le traversier de la ville
    is closed by                  est fermé par

    ----------
    a S.C. 1999, c. 33.           a L.C. 1999, ch. 33.
    \x0cthe government until June.    le gouvernement jusqu'en juin.

    """
  expected = """
    Pair (lines 1-2)
      EN  The ferry to the island is closed by
      FR  Le traversier de la ville est fermé par
      [?] line 2: the page ends in mid-sentence, and nothing was joined to it

    Rule (line 4)
          ----------

    Pair (line 5)
      EN  a S.C. 1999, c. 33.
      FR  a L.C. 1999, ch. 33.

    Pair (line 6)
      EN  the government until June.
      FR  le gouvernement jusqu'en juin.

    Old reader: 1 difference
      lines 4-6: it makes one pair, of "---------a S.C. 1999, c. 33. the government until June." and "a L.C. 1999, ch. 33. le gouvernement jusqu'en juin."

    1 doubt. The notice typesets back to the same bytes.

    """
  english = "by closed ferry government is island june king printer the to until"
  french = "de du en est fermé gouvernement imprimeur juin la le par roi traversier ville"
  expect_report(notice, english, french, CommandResult { exit_code: 1, stdout: expected })
}

test "a nested clause keeps its last English line, though that's centred" with scenarios {
  notice = """
    The fee for the ferry is    Le droit de passage est de
    $25.                        25 $.

            (i) the cost of             (i) le coût.
                all the works.

    """
  expected = """
    Pair (lines 1-2)
      EN  The fee for the ferry is $25.
      FR  Le droit de passage est de 25 $.

    Pair (lines 4-5)
      EN  (i) the cost of all the works.
      FR  (i) le coût.

    Old reader: 0 differences

    Accepted. The notice typesets back to the same bytes.

    """
  english = "all cost fee ferry for is of the works"
  french = "coût de droit est le passage"
  expect_report(notice, english, french, CommandResult { exit_code: 0, stdout: expected })
}

test "a clause whose end is read as a heading or a footnote has the doubt" with scenarios {
  notice = """
    1. The meeting is in Moncton.   1. La prochaine réunion se tiendra à
    \x0c                                Moncton.

    2. The owner shall pay within   2. Le délai est de 30 jours.
    \x0c----------
    30 days.

    3. The fee is $25.              3. Le droit est de 25 $.

    """
  expected = """
    Pair (line 1)
      EN  1. The meeting is in Moncton.
      FR  1. La prochaine réunion se tiendra à
      [?] line 1: the page ends in mid-sentence, and nothing was joined to it

    Heading (line 2)
          Moncton.

    Pair (line 4)
      EN  2. The owner shall pay within
      FR  2. Le délai est de 30 jours.
      [?] line 4: the page ends in mid-sentence, and nothing was joined to it

    Rule (line 5)
          ----------

    Footnote (line 6)
          30 days.

    Pair (line 8)
      EN  3. The fee is $25.
      FR  3. Le droit est de 25 $.

    Old reader: 2 differences
      lines 1-2: it makes one pair, of "1. The meeting is in Moncton." and "1. La prochaine réunion se tiendra à Moncton."
      lines 4-6: it makes one pair, of "2. The owner shall pay within ---------30 days." and "2. Le délai est de 30 jours."

    2 doubts. The notice typesets back to the same bytes.

    """
  english = "days fee in is meeting owner pay shall the within"
  french = "de droit délai est jours la le prochaine réunion se tiendra à"
  expect_report(notice, english, french, CommandResult { exit_code: 1, stdout: expected })
}

test "each item with a bullet, and each note with a sign, is a pair" with scenarios {
  notice = """
    ● the cost of the work;¹    ● le coût des travaux;¹
    ● the fee for the ferry;²   ● le droit de passage;²
    · the tax.**                · la taxe.**

    ----------
    ¹ S.C. 1999, c. 33.         ¹ L.C. 1999, ch. 33.
    ² S.C. 2004, c. 15.         ² L.C. 2004, ch. 15.
    ** S.C. 2010, c. 12.        ** L.C. 2010, ch. 12.

    """
  expected = """
    Pair (line 1)
      EN  ● the cost of the work;¹
      FR  ● le coût des travaux;¹

    Pair (line 2)
      EN  ● the fee for the ferry;²
      FR  ● le droit de passage;²

    Pair (line 3)
      EN  · the tax.**
      FR  · la taxe.**

    Rule (line 5)
          ----------

    Pair (line 6)
      EN  ¹ S.C. 1999, c. 33.
      FR  ¹ L.C. 1999, ch. 33.

    Pair (line 7)
      EN  ² S.C. 2004, c. 15.
      FR  ² L.C. 2004, ch. 15.

    Pair (line 8)
      EN  ** S.C. 2010, c. 12.
      FR  ** L.C. 2010, ch. 12.

    Old reader: 2 differences
      lines 1-3: it makes one pair, of "● the cost of the work;¹ ● the fee for the ferry;² · the tax.**" and "● le coût des travaux;¹ ● le droit de passage;² · la taxe.**"
      lines 5-8: it makes one pair, of "---------¹ S.C. 1999, c. 33. ² S.C. 2004, c. 15. ** S.C. 2010, c. 12." and "¹ L.C. 1999, ch. 33. ² L.C. 2004, ch. 15. ** L.C. 2010, ch. 12."

    Accepted. The notice typesets back to the same bytes.

    """
  english = "cost fee ferry for of tax the work"
  french = "coût de des droit la le passage taxe travaux"
  expect_report(notice, english, french, CommandResult { exit_code: 0, stdout: expected })
}

test "an address gains no space after its scheme, and long page numbers follow on" with scenarios {
  notice = """
    Apply by June at https://     Écrivez à la ville avant
    example.org today.            le mois de juin.

                    19999999999999999999999
    \x0cThe order is final.           Le décret est définitif.

                    20000000000000000000000

    """
  expected = """
    Pair (lines 1-2)
      EN  Apply by June at https://[?]example.org today.
      FR  Écrivez à la ville avant le mois de juin.
      [?] line 1: "https://example.org": it isn't clear whether a space belongs here, so none was put in
      [?] line 1: the typesetter doesn't set this line as the notice has it

    Page number (line 4)
          19999999999999999999999

    Pair (line 5)
      EN  The order is final.
      FR  Le décret est définitif.

    Page number (line 7)
          20000000000000000000000

    Old reader: 3 differences
      lines 1-2, English: it has "https:// example.org" for "https://example.org"
      lines 4-5: it makes one pair, of "19999999999999 The order is final." and "999999999 Le décret est définitif."
      line 7: it makes one pair, of "20000000000000" and "000000000"

    2 doubts. The notice doesn't typeset back to the same bytes.

    """
  english = "apply at by final is june order the today"
  french = "avant de décret définitif est juin la le mois ville à écrivez"
  expect_report(notice, english, french, CommandResult { exit_code: 1, stdout: expected })
}

test "a pair goes on past notes that touch it, whose signs are closed up" with scenarios {
  notice = """
    The ferry¹ is closed by         Le traversier¹ est fermé
    an order² of the govern-        par décret² du gouverne-
    ¹See the Act.                   ¹Voir la Loi.
    ²See the notice.                ²Voir l'avis.
    \x0cment until June.                ment jusqu'en juin.

    """
  expected = """
    Pair (lines 1-5)
      EN  The ferry¹ is closed by an order² of the government until June.
      FR  Le traversier¹ est fermé par décret² du gouvernement jusqu'en juin.

    Pair (line 3)
      EN  ¹See the Act.
      FR  ¹Voir la Loi.

    Pair (line 4)
      EN  ²See the notice.
      FR  ²Voir l'avis.

    Old reader: 2 differences
      lines 1-5, English: it has "govern¹See the Act. ²See the notice. ment" for "government"
      lines 1-5, French: it has "gouverne¹Voir la Loi. ²Voir l'avis. ment" for "gouvernement"

    Accepted. The notice typesets back to the same bytes.

    """
  english = "act an by closed ferry government is june notice of order see the until"
  french = "avis du décret en est fermé gouvernement juin la le loi par traversier voir"
  expect_report(notice, english, french, CommandResult { exit_code: 0, stdout: expected })
}

test "a clause below a running head's rule isn't a footnote, and goes on" with scenarios {
  notice = """
    The Royal Gazette             Gazette royale
    ========================================================
    1. The ferry is closed by     1. Le traversier est fermé
    \x0cThe Royal Gazette             Gazette royale
    ========================================================
    the town in June.             par la ville en juin.

    """
  expected = """
    Running head (line 1)
          The Royal Gazette Gazette royale

    Rule (line 2)
          ========================================================

    Pair (lines 3-6)
      EN  1. The ferry is closed by the town in June.
      FR  1. Le traversier est fermé par la ville en juin.

    Running head (line 4)
          The Royal Gazette Gazette royale

    Rule (line 5)
          ========================================================

    Old reader: 1 difference
      lines 1-6: it makes one pair, of "The Royal Gazette ============================== 1. The ferry is closed by The Royal Gazette ============================== the town in June." and "Gazette royale ========================== 1. Le traversier est fermé Gazette royale ========================== par la ville en juin."

    Accepted. The notice typesets back to the same bytes.

    """
  english = "by closed ferry in is june the town"
  french = "en est fermé juin la le par traversier ville"
  expect_report(notice, english, french, CommandResult { exit_code: 0, stdout: expected })
}

test "a heading is in doubt below unfinished English, though the French has ended" with scenarios {
  notice = """
    The fee is set out in         Le droit est fixé à la
                                  présente annexe.
                     SCHEDULE A / ANNEXE A
    The toll is due in June.      Le péage est dû en juin.
                     SCHEDULE B / ANNEXE B

    """
  expected = """
    Pair (lines 1-2)
      EN  The fee is set out in
      FR  Le droit est fixé à la présente annexe.

    Heading (line 3)
          SCHEDULE A / ANNEXE A
      [?] line 3: this was read as shared text, but it may belong to a column

    Pair (line 4)
      EN  The toll is due in June.
      FR  Le péage est dû en juin.

    Heading (line 5)
          SCHEDULE B / ANNEXE B

    Old reader: 1 difference
      lines 1-5: it makes one pair, of "The fee is set out in SCHEDULE A / The toll is due in June. SCHEDULE B /" and "Le droit est fixé à la présente annexe. ANNEXE A Le péage est dû en juin. ANNEXE B"

    1 doubt. The notice typesets back to the same bytes.

    """
  english = "due fee in is june out set the toll"
  french = "annexe droit dû en est fixé juin la le présente péage à"
  expect_report(notice, english, french, CommandResult { exit_code: 1, stdout: expected })
}

test "text that's unpaired, run together, swapped or out of step has a doubt" with scenarios {
  notice = """
    The ferry is closed.      Le traversier est fermé.

    The toll is waived.

    The fee is due in June. Le droit est dû en juin.

    Le péage est dû.          The toll is due.

                              Le décret du ministre
    The order is final.       est définitif.

    """
  expected = """
    Pair (line 1)
      EN  The ferry is closed.
      FR  Le traversier est fermé.

    Pair (line 3)
      EN  The toll is waived.
      FR
      [?] line 3: the paragraph has no partner in the other language

    Unclear text (line 5)
          The fee is due in June. Le droit est dû en juin.
      [?] line 5: no gap was found, so this may be shared text or both columns run together

    Pair (line 7)
      EN  Le péage est dû.
      FR  The toll is due.
      [?] line 7: the word lists put most of this paragraph in the other language

    Pair (lines 9-10)
      EN  The order is final.
      FR  Le décret du ministre est définitif.
      [?] line 9: the typesetter doesn't set this line as the notice has it
      [?] line 10: one column begins or resumes alone, so the pairing may be wrong

    Old reader: 1 difference
      line 5: it makes one pair, of "The fee is due in June. Le" and "droit est dû en juin."

    5 doubts. The notice doesn't typeset back to the same bytes.

    """
  english = "closed due fee ferry final in is june order the toll waived"
  french = "droit du décret définitif dû en est fermé juin le ministre péage traversier"
  expect_report(notice, english, french, CommandResult { exit_code: 1, stdout: expected })
}

test "a hyphen stays before a digit, in a word that's broken twice and at a paragraph's end"
    with scenarios {
  notice = """
    It amends the by-     Il se trouve vis-
    law on the pre-       à-
    1990 tolls.           vis du quai.

    See the govern-       Voir le décret.

    """
  expected = """
    Pair (lines 1-3)
      EN  It amends the by-law on the pre-1990 tolls.
      FR  Il se trouve vis-[?]à-[?]vis du quai.
      [?] line 1: "vis-/à-": the word is broken more than once, so its hyphens were kept
      [?] line 2: "à-/vis": the word is broken more than once, so its hyphens were kept
      [?] line 2: the typesetter doesn't set this line as the notice has it

    Pair (line 5)
      EN  See the govern-
      FR  Voir le décret.
      [?] line 5: "govern-": the paragraph ends in a hyphen

    Old reader: 3 differences
      lines 1-3, English: it has "bylaw" for "by-law"
      lines 1-3, English: it has "pre1990" for "pre-1990"
      lines 1-3, French: it has "visàvis" for "vis-à-vis"

    4 doubts. The notice doesn't typeset back to the same bytes.

    """
  english = "amends by-law government it on see the tolls"
  french = "du décret il le quai se trouve vis-à-vis voir"
  expect_report(notice, english, french, CommandResult { exit_code: 1, stdout: expected })
}

test "a notice with CR LF typesets back with it" with scenarios {
  notice = "The ferry is     Le traversier\r\nclosed.          est fermé.\r\n"
  english = "closed ferry is the"
  french = "est fermé le traversier"
  options = "--format columns"
  expect_report(notice, english, french, CommandResult { exit_code: 0, stdout: notice }, options)
}

test "a missing last newline is a doubt that can't be checked" with scenarios {
  notice = "The ferry is     Le traversier\nclosed.          est fermé."
  expected = """
    Pair (lines 1-2)
      EN  The ferry is closed.
      FR  Le traversier est fermé.
      [?] line 2: the typesetter's bytes differ from the notice's, in a line ending or other blank space

    Old reader: 0 differences

    1 doubt. The notice doesn't typeset back to the same bytes.

    """
  english = "closed ferry is the"
  french = "est fermé le traversier"
  options = "--checked 2"
  expect_report(notice, english, french, CommandResult { exit_code: 1, stdout: expected }, options)
}

test "an empty notice has no line 1 to check" with scenarios {
  notice = ""
  expected = """
      [?] line 1: the notice has no paired paragraphs
    Old reader: 0 differences

    1 doubt. The notice typesets back to the same bytes.

    """
  english = "closed ferry is the"
  french = "est fermé le traversier"
  options = "--checked 1"
  expect_report(notice, english, french, CommandResult { exit_code: 1, stdout: expected }, options)
}
