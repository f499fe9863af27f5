// columns NOTICE --english LIST --french LIST [--format text|json|columns] [--running-head TEXT]...
//   [--checked LINE]...
import cli
import glue
import io
import system
import ./checks { Checks, LineNumber }
import ./comparison { Difference }
import ./export
import ./old_reader { OldReader }
import ./pagination
import ./recovery { Recovery }
import ./report
import ./word_lists { WordLists }

// Recovers the paired paragraphs of a notice that has English beside French.
data Options {
  notice: cli.FileOrDash,            // the notice, or - for standard input
  english: cli.File,                 // English words, one on each line
  french: cli.File,                  // French words, one on each line
  format: Format = :text,            // a report, the same as JSON, or the notice typeset again
  running_heads: List<RunningHead>,  // the words of a page's first or last line, to be set aside
  checked: List<LineNumber>,         // a line that you've looked at, and that was read rightly
}

type RunningHead = Text where pagination.has_letter(it), "has to have a letter in it"

type Format = text | json | columns

Options is cli.Cli {
  notice as "NOTICE",
  english as "-e --english LIST",
  french as "-f --french LIST",
  format as "--format",
  running_heads as "--running-head TEXT",
  checked as "--checked LINE"
}

type Failure { exit_code: u8, message: Text }

fn read_text(path: Path?, name: Str) -> Text {
  claim if succeeds {
    (any io.reader_or_stdin(opened) returned _ { identical(opened, path) })
      and any io.Reader.read_all(_, _) returned contents { contents == result.bytes }
  }

  bytes = io.reader_or_stdin(path).read_all() catch e {
    fail Failure { exit_code: 2, message: "{e}" }
  }

  bytes.into_text() else fail Failure { exit_code: 2, message: "{name} isn't UTF-8" }
}

fn python_failure(error: glue.LibraryError) -> Failure {
  Failure { exit_code: 3, message: "the older Python code failed: {error.message}" }
}

fn compare_with_old(notice: Recovery) -> List<Difference> {
  old_pairs = OldReader.read(notice.source) catch e { fail python_failure(e) }
  comparison.differences(old_pairs, notice.blocks)
}

fn run(options: Options) -> u8 {
  claim if succeeds and result == 0 {
    any recovery.recover(source, _, _) returned notice { notice.typeset == source }
  }

  // Any doubt that isn't checked makes the exit code 1, and nothing else does.
  claim succeeds or fails Failure { exit_code: 2 | 3, .. }
  claim recovery.recover.calls.size <= 1
  claim if succeeds {
    any recovery.recover(_, _, _) returned notice {
      any Checks.new(_, _) returned checks {
        result == if notice.doubts.all(doubt => checks.cover(doubt)) { 0 } else { 1 }
      }
    }
  }

  // The notice and each list come from the file that was named for it.
  claim before recovery.recover(given, words, heads) {
    heads == options.running_heads
      and (any read_text(path, _) returned text {
        identical(path, options.notice.path()) and text == given
      })
      and any read_text(left, _) returned english {
        any read_text(right, _) returned french {
          identical(left, some(options.english.path()))
            and identical(right, some(options.french.path()))
            and words.are_read_from(english, french)
        }
      }
  }

  // The checks are those that were named, of this notice.
  claim Checks.new.calls.size <= 1
  claim before Checks.new(named, given) {
    named == options.checked and any recovery.recover(source, _, _) returned _ { source == given }
  }

  // What's printed is that reading in the chosen format, and nothing else.
  claim if succeeds {
    any recovery.recover(_, _, _) returned notice {
      any Checks.new(_, _) returned checks {
        match options.format {
          :text => any report.text(shown, _, used) returned text {
            shown == notice and identical(used, checks) and io.printed() == text.bytes
          }
          :json => any export.json_text(shown, _, used) returned text {
            shown == notice and identical(used, checks) and io.printed() == text.bytes
          }
          :columns => io.printed() == notice.typeset.bytes
        }
      }
    }
  }

  lists = WordLists.new(
    read_text(options.english.path(), "the English word list"),
    read_text(options.french.path(), "the French word list"),
  )
  source = read_text(options.notice.path(), "the notice")
  notice = recovery.recover(source, lists, options.running_heads) catch e { fail python_failure(e) }
  checks = Checks.new(options.checked, source)
  output = match options.format {
    :text => report.text(notice, compare_with_old(notice), checks)
    :json => export.json_text(notice, compare_with_old(notice), checks)
    :columns => notice.typeset
  }

  io.with_stdout(add => add(output)) catch e {
    fail Failure { exit_code: 3, message: "the output is incomplete: {e.text()}" }
  }

  if notice.is_accepted(checks) { 0 } else { 1 }
}

fn main() -> u8 {
  claim cli.read<Options> failed _ or run called
  claim every run(_) returned code { result == code }
  claim if run failed _ { result >= 2 }

  options = cli.read<Options>("columns") catch e { return cli.report(e) }
  run(options) catch failure {
    io.report(failure.exit_code, "columns: {system.unquoted_line(failure.message)}")
  }
}
