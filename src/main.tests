// These tests run the real main, and the real Python, on a simulated machine. Those here are about
// input and the formats. Those in command/ are about how a notice is read, a subject to each file.
import server/scenarios { CommandResult, run_command }
import ./samples

pub fn with_tool(scene: fn()) {
  english = samples.english_list()
  french = samples.french_list()
  files: List<(Str, [u8])> = [("en", english.bytes), ("fr", french.bytes), ("latin1", [0xe9])]
  scenarios.run(main, autostart: false, files: files, scene)
}

// The lists' words are separated by spaces.
pub fn expect_report(
  notice: Str,
  english: Str,
  french: Str,
  expected: CommandResult,
  options: Str = "",
) {
  english_list = english.replace(" ", "\n")
  french_list = french.replace(" ", "\n")
  files: List<(Str, [u8])> = [("en", english_list.bytes), ("fr", french_list.bytes)]
  scenarios.run(main, autostart: false, files: files, () => {
    expect run_command("- -e en -f fr {options}", input: notice) == expected
  })
}

pub const doubtful_notice = """
  The minister must re-    Le ministre doit
  cover the fee.           payer.

  """

test "input that can't be read is refused" with scenarios {
  with_tool(() => {
    expect run_command("x -e en -f fr")
      == CommandResult { exit_code: 2, stderr: "columns: \"x\": no such file or folder\n" }
    expect run_command("latin1 -e en -f fr")
      == CommandResult { exit_code: 2, stderr: "columns: the notice isn't UTF-8\n" }
    expect run_command("- -e en -f latin1")
      == CommandResult { exit_code: 2, stderr: "columns: the French word list isn't UTF-8\n" }
    expect run_command("- -e en").exit_code == 2
  })
}

test "doubts are marked in the text, and explained below it" with scenarios {
  expected = """
    Pair (lines 1-2)
      EN  The minister must re-[?]cover the fee.
      FR  Le ministre doit payer.
      [?] line 1: "re-/cover": the word lists have it both with and without the hyphen, so that was kept

    Old reader: 1 difference
      lines 1-2, English: it has "recover" for "re-cover"

    1 doubt. The notice typesets back to the same bytes.

    """
  with_tool(() => {
    expect run_command("- -e en -f fr", input: doubtful_notice)
      == CommandResult { exit_code: 1, stdout: expected }
  })
}

test "a notice can't send escapes to the terminal" with scenarios {
  with_tool(() => {
    output = run_command("- -e en -f fr", input: "Yes\x1b[2J   Oui\n").stdout
    expect output.contains("Yes\u{fffd}[2J") and not output.contains("\x1b")
  })
}

test "JSON has the plain text, with the doubts beside it" with scenarios {
  expected = [
    `{"accepted":false,"typesets_back":true,"blocks":[{"kind":"pair","first_line":1,"last_line":2,`,
    `"english":"The minister must re-cover the fee.","french":"Le ministre doit payer."},`,
    `{"kind":"footnote","first_line":4,"last_line":4,"text":"* Act"}],`,
    `"doubts":[{"line":1,"reason":"both_spellings","message":"\"re-/cover\": the word lists have `,
    `it both with and without the hyphen, so that was kept"}],`,
    `"old_reader":[{"first_line":1,"last_line":2,"change":{"reworded":{"language":"english",`,
    `"old_words":"recover","new_words":"re-cover"}}},`,
    `{"first_line":4,"last_line":4,"change":{"regrouped":{"english":"* Act","french":""}}}]}`,
  ]
  with_tool(() => {
    expect run_command("- -e en -f fr --format json", input: "{doubtful_notice}\n* Act\n")
      == CommandResult { exit_code: 1, stdout: expected.join("") + "\n" }
  })
}

test "an address, a slash and a new clause each have their own reason in JSON" with scenarios {
  notice = """
    (a) See example.org/on-   a) Voir la Loi et/
        line and the Act         ou le droit et
    (b) the fee.              b) le droit.

    """
  with_tool(() => {
    output = run_command("- -e en -f fr --format json", input: notice).stdout
    expect output.contains(`"english":"(a) See example.org/on-line and the Act"`)
    expect output.contains(`"french":"a) Voir la Loi et/ou le droit et"`)
    expect output.contains(`{"line":1,"reason":"in_address",`)
    expect output.contains(`{"line":1,"reason":"unclear_space",`)
    expect output.contains(`{"line":3,"reason":"maybe_same_clause",`)
  })
}

test "the columns that are printed are the typesetter's, not the notice's" with scenarios {
  with_tool(() => {
    expect run_command("- -e en -f fr --format columns", input: "Yes     Oui\n")
      == CommandResult { stdout: "Yes     Oui\n" }
    expect run_command("- -e en -f fr --format columns", input: "Yes\tOui\n")
      == CommandResult { exit_code: 1, stdout: "Yes     Oui\n" }
  })
}

test "a notice with CR LF typesets back with it" with scenarios {
  notice = "The ferry is     Le traversier\r\nclosed.          est fermé.\r\n"
  english = "closed ferry is the"
  french = "est fermé le traversier"
  options = "--format columns"
  expect_report(notice, english, french, CommandResult { exit_code: 0, stdout: notice }, options)
}

test "a guessed division alone is enough for exit code 1, in every format" with scenarios {
  notice = "The road is closed.      La route est fermée.\n\nxx xx xx.  yy yy\n"
  with_tool(() => {
    expect run_command("- -e en -f fr --format columns", input: notice)
      == CommandResult { exit_code: 1, stdout: notice }
    reported = run_command("- -e en -f fr", input: notice)
    expect reported.exit_code == 1
    expect reported.stdout.contains("[?] line 3: it isn't clear where the English ends")
    expect reported.stdout.ends_with("1 doubt. The notice typesets back to the same bytes.\n")
    exported = run_command("- -e en -f fr --format json", input: notice)
    expect exported.exit_code == 1
    expect exported.stdout.contains(`"doubts":[{"line":3,"reason":"uncertain_cut",`)
  })
}
