// The older Python reader. old_reader.py answers the port from legacy/column_reader.py.
import glue

pub data OldPair { first_line: Size, last_line: Size, english: Text, french: Text }

pub port OldReader {
  read(notice: Str) readonly -> List<OldPair> fails glue.LibraryError
}
