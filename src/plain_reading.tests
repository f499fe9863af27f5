// Works out what should be printed for a made notice, with none of the reader's code. The
// typesetter sets each column alone, so there's no gap to find.
import ./editors_lists { EditorsLists }
import ./press { Piece, Press }

// `texts` has each paragraph after its key in the JSON, with `[?]` after each hyphen that's still
// in doubt.
pub data PlainReading {
  texts: List<(Text, Text)> = [],
  doubted_lines: List<Int> = [],
  checked_lines: List<Int> = [],
}

pub fn of(pieces: [Piece], lists: EditorsLists, named: [Int] = []) -> PlainReading {
  english = lists.english + lists.english.map(word => "{word}'s")
  var reading = PlainReading {}, top = 1
  for piece in pieces {
    match piece {
      :pair(pair) => {
        reading.add("english", :column(pair.english), top, english, named)
        reading.add("french", :column(pair.french), top, lists.french, named)
      }
      :rule(rule) => reading.texts.push(("text", rule.stroke.repeat(rule.length)))
      :space(_) => {}
      else => reading.add("text", piece, top, english + lists.french, named)
    }

    top += Press.typeset([piece], "\n").count("\n")
  }

  reading.doubted_lines.sort()
  reading.checked_lines.sort()
  reading
}

fn PlainReading.add(edit self, key: Str, piece: Piece, top: Int, listed: [Text], named: [Int]) {
  set = Press.typeset([piece], "\n")
  lines = set.lines().map(line => line.trim())
  var text = ""
  for index, line in lines {
    stem = line.strip_suffix("-") else {
      text.add("{line} ")
      continue
    }

    head = stem.cut_last(' ').1 else stem
    tail = lines[index + 1].cut(' ').0.trim_suffix(".")
    match (listed.has("{head}{tail}"), listed.has("{head}-{tail}")) {
      (true, false) => text.add(stem)
      (false, true) => text.add(line)
      _ if named.has(top + index) => {
        text.add(line)
        @checked_lines.push(top + index)
      }
      else => {
        text.add("{line}[?]")
        @doubted_lines.push(top + index)
      }
    }
  }

  @texts.push((key, text.trim_end()))
}
