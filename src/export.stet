// Writes the recovered paragraphs as JSON, for other programs. Their text has no marks in it.
import json { Json }
import ./blocks { Block, Kind }
import ./comparison { Difference }
import ./doubts { Reason }
import ./recovery { Recovery }

data Document {
  accepted: Bool,
  typesets_back: Bool,
  blocks: List<Entry>,
  doubts: List<Note>,
  old_reader: List<Difference>,
}

Document is Json

// A pair has `english` and `french`, and any other kind has `text`.
data Entry {
  kind: Kind,
  first_line: Int,
  last_line: Int,
  english: Text? = none,
  french: Text? = none,
  text: Text? = none,
}

data Note { line: Int, reason: Reason, message: Text }

fn entry(block: Block) -> Entry {
  place = Entry { kind: block.kind(), first_line: block.first_line(), last_line: block.last_line() }
  match block.body {
    :pair(english, french) => Entry { ..place, english: english.text(), french: french.text() }
    :shared(shared) => Entry { ..place, text: shared.text() }
  }
}

pub fn json_text(notice: Recovery, differences: [Difference]) -> Text {
  document = Document {
    accepted: notice.is_accepted(),
    typesets_back: notice.typeset == notice.source,
    blocks: notice.blocks.map(entry),
    doubts: notice.doubts.map(doubt => Note {
      line: doubt.line,
      reason: doubt.reason,
      message: doubt.message(),
    }),
    old_reader: differences,
  }

  json.encode(document) + "\n"
}
