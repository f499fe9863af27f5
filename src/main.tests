// These tests run the real main, and the real Python, on a simulated machine.
import server/scenarios { CommandResult, run_command }
import ./samples

fn with_tool(scene: fn()) {
  english = samples.english_list()
  french = samples.french_list()
  files: List<(Str, [u8])> = [("en", english.bytes), ("fr", french.bytes), ("latin1", [0xe9])]
  scenarios.run(main, autostart: false, files: files, scene)
}

const doubtful_notice = """
  The minister must re-    Le ministre doit
  cover the fee.           payer.

  """

test "doubts are marked in the text, and explained below it" with scenarios {
  expected = """
    Pair (lines 1-2)
      EN  The minister must re-[?]cover the fee.
      FR  Le ministre doit payer.
      [?] line 1: "re-/cover": the word lists have it both with and without the hyphen, so that was kept

    Old reader: 1 difference
      lines 1-2, English: it has "recover" for "re-cover"

    1 doubt. The notice typesets back to the same bytes.

    """
  with_tool(() => {
    expect run_command("- -e en -f fr", input: doubtful_notice)
      == CommandResult { exit_code: 1, stdout: expected }
  })
}

test "a notice can't send escapes to the terminal" with scenarios {
  with_tool(() => {
    output = run_command("- -e en -f fr", input: "Yes\x1b[2J   Oui\n").stdout
    expect output.contains("Yes\u{fffd}[2J") and not output.contains("\x1b")
  })
}

test "input that can't be read is refused" with scenarios {
  with_tool(() => {
    expect run_command("x -e en -f fr")
      == CommandResult { exit_code: 2, stderr: "columns: \"x\": no such file or folder\n" }
    expect run_command("latin1 -e en -f fr")
      == CommandResult { exit_code: 2, stderr: "columns: the notice isn't UTF-8\n" }
    expect run_command("- -e en -f latin1")
      == CommandResult { exit_code: 2, stderr: "columns: the French word list isn't UTF-8\n" }
    expect run_command("- -e en").exit_code == 2
  })
}

test "JSON has the plain text, with the doubts beside it" with scenarios {
  expected = [
    `{"accepted":false,"typesets_back":true,"blocks":[{"kind":"pair","first_line":1,"last_line":2,`,
    `"english":"The minister must re-cover the fee.","french":"Le ministre doit payer."},`,
    `{"kind":"footnote","first_line":4,"last_line":4,"text":"* Act"}],`,
    `"doubts":[{"line":1,"reason":"both_spellings","message":"\"re-/cover\": the word lists have `,
    `it both with and without the hyphen, so that was kept"}],`,
    `"old_reader":[{"first_line":1,"last_line":2,"change":{"reworded":{"language":"english",`,
    `"old_words":"recover","new_words":"re-cover"}}},`,
    `{"first_line":4,"last_line":4,"change":{"regrouped":{"english":"* Act","french":""}}}]}`,
  ]
  with_tool(() => {
    expect run_command("- -e en -f fr --format json", input: "{doubtful_notice}\n* Act\n")
      == CommandResult { exit_code: 1, stdout: expected.join("") + "\n" }
  })
}

test "the columns that are printed are the typesetter's, not the notice's" with scenarios {
  with_tool(() => {
    expect run_command("- -e en -f fr --format columns", input: "Yes     Oui\n")
      == CommandResult { stdout: "Yes     Oui\n" }
    expect run_command("- -e en -f fr --format columns", input: "Yes\tOui\n")
      == CommandResult { exit_code: 1, stdout: "Yes     Oui\n" }
  })
}
