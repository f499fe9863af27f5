// The older Python typesetter. press.py answers the port from legacy/typesetter.py, which explains
// these records.
import glue

pub data Column { text: Text, starts: List<Int>, first_width: Int, width: Int }
pub data Pair { english: Column, french: Column }
pub data Heading { text: Text, page_width: Int }
pub data Rule { stroke: Text, start: Int, length: Int }

// A pair that's set in parts. `line_counts` is for each but the last, which has the rest. The first
// part goes where the pair does, and another at each `resumed`.
pub data Divided { pair: Pair, line_counts: List<Int> }

pub type Piece =
  | pair(Pair)
  | divided(Divided)
  | resumed
  | heading(Heading)
  | column(Column)
  | rule(Rule)
  | line(Text)
  | space(Int)
  | form_feeds(Int)

pub port Press {
  typeset(pieces: [Piece], line_end: Str) readonly -> Text fails glue.LibraryError
}
