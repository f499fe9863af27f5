// columns NOTICE --english LIST --french LIST
import cli
import io
import system
import ./layout
import ./page
import ./report
import ./word_lists { WordLists }

// Recovers the paired paragraphs of a notice that has English beside French.
data Options {
  notice: cli.FileOrDash,  // the notice, or - for standard input
  english: cli.File,       // English words, one on each line
  french: cli.File,        // French words, one on each line
}

Options is cli.Cli {
  notice as "NOTICE", english as "-e --english LIST", french as "-f --french LIST"
}

type Failure { exit_code: u8, message: Text }

fn read_text(path: Path?, name: Str) -> Text {
  bytes = io.reader_or_stdin(path).read_all() catch e {
    fail Failure { exit_code: 2, message: "{e}" }
  }

  bytes.into_text() else fail Failure { exit_code: 2, message: "{name} isn't UTF-8" }
}

fn run(options: Options) -> u8 {
  lists = WordLists.new(
    read_text(options.english.path(), "the English word list"),
    read_text(options.french.path(), "the French word list"),
  )
  source = read_text(options.notice.path(), "the notice")
  var output = "", has_doubts = false
  for block in layout.read(page.lines(source), lists) {
    found = block.doubts(lists)
    report.add_block(edit output, block, found)
    if not found.is_empty() { has_doubts = true }
  }

  io.with_stdout(add => add(output)) catch e {
    fail Failure { exit_code: 3, message: "the output is incomplete: {e.text()}" }
  }

  if has_doubts { 1 } else { 0 }
}

fn main() -> u8 {
  options = cli.read<Options>("columns") catch e { return cli.report(e) }
  run(options) catch failure {
    io.report(failure.exit_code, "columns: {system.unquoted_line(failure.message)}")
  }
}
