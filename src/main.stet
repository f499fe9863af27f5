// columns NOTICE
import cli
import glue
import io
import printf
import system
import ./old_reader { OldReader }

// Recovers the paired paragraphs of a notice that has English beside French.
data Options {
  notice: cli.FileOrDash,  // the notice, or - for standard input
}

Options is cli.Cli { notice as "NOTICE" }

type Failure { exit_code: u8, message: Text }

fn read_text(path: Path?, name: Str) -> Text {
  bytes = io.reader_or_stdin(path).read_all() catch e {
    fail Failure { exit_code: 2, message: "{e}" }
  }

  bytes.into_text() else fail Failure { exit_code: 2, message: "{name} isn't UTF-8" }
}

fn python_failure(error: glue.LibraryError) -> Failure {
  Failure { exit_code: 3, message: "the older Python code failed: {error.message}" }
}

fn run(options: Options) -> u8 {
  source = read_text(options.notice.path(), "the notice")
  pairs = OldReader.read(source) catch e { fail python_failure(e) }
  var output = ""
  for pair in pairs {
    output.add("EN  {printf.replace_control_chars(pair.english)}\n")
    output.add("FR  {printf.replace_control_chars(pair.french)}\n")
  }

  io.with_stdout(add => add(output)) catch e {
    fail Failure { exit_code: 3, message: "the output is incomplete: {e.text()}" }
  }

  0
}

fn main() -> u8 {
  options = cli.read<Options>("columns") catch e { return cli.report(e) }
  run(options) catch failure {
    io.report(failure.exit_code, "columns: {system.unquoted_line(failure.message)}")
  }
}
