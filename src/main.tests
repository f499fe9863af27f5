// These tests run the real main, and the real Python, on a simulated machine.
import server/scenarios { CommandResult, run_command }

fn with_tool(scene: fn()) {
  scenarios.run(main, autostart: false, files: [("latin1", [0xe9])], scene)
}

test "a notice is read from standard input" with scenarios {
  with_tool(() => {
    expect run_command("-", input: "Yes   Oui\n") == CommandResult { stdout: "EN  Yes\nFR  Oui\n" }
  })
}

test "input that can't be read is refused" with scenarios {
  with_tool(() => {
    expect run_command("x")
      == CommandResult { exit_code: 2, stderr: "columns: \"x\": no such file or folder\n" }
    expect run_command("latin1")
      == CommandResult { exit_code: 2, stderr: "columns: the notice isn't UTF-8\n" }
  })
}
