// Writes the recovered paragraphs as JSON, for other programs. Their text has no marks in it.
import json { Json }
import ./blocks { Block, Kind }
import ./checks { Checks }
import ./comparison { Difference }
import ./doubts { Doubt, Reason }
import ./recovery { Recovery }

data Document {
  accepted: Bool,
  typesets_back: Bool,
  blocks: List<Entry>,
  doubts: List<Note>,
  checked: List<Note>? = none,
  old_reader: List<Difference>,
}

Document is Json

// A pair has `english` and `french`, and any other kind has `text`.
data Entry {
  kind: Kind,
  first_line: Int,
  last_line: Int,
  english: Text? = none,
  french: Text? = none,
  text: Text? = none,
}

data Note { line: Int, reason: Reason, message: Text }

spec fn Entry.tells(self, block: Block) -> Bool {
  @kind == block.rows[0].placement.kind
    and @first_line == block.rows[0].line.number
    and @last_line == block.rows[block.rows.size - 1].line.number
    and @has_text_of(block)
}

spec fn Entry.has_text_of(self, block: Block) -> Bool {
  match block.body {
    :pair(english, french) => @english is some(left)
      and left == english.written("", "", Checks {})
      and @french is some(right)
      and right == french.written("", "", Checks {})
      and @text is none
    :shared(shared) => @text is some(text)
      and text == shared.written("", "", Checks {})
      and @english is none
      and @french is none
  }
}

spec fn are_notes_of(listed: [Note], found: [Doubt]) -> Bool {
  listed.map(note => (note.line, note.reason)) == found.map(doubt => (doubt.line, doubt.reason))
    and every note in listed { note.message.ends_with(note.reason.explanation) }
}

// It has each block and each doubt once, in order, and each paragraph under its own language.
spec fn Document.tells(self, notice: Recovery, checks: Checks) -> Bool {
  @accepted == @doubts.is_empty()
    and @typesets_back == (notice.typeset == notice.source)
    and @blocks.size == notice.blocks.size
    and (every index, each in @blocks { each.tells(notice.blocks[index]) })
    and are_notes_of(@doubts, notice.doubts.filter(doubt => not checks.cover(doubt)))
    and (@checked is not none) == checks.are_given
    and if @checked is some(checked) {
      are_notes_of(checked, notice.doubts.filter(doubt => checks.cover(doubt)))
    }
}

fn entry(block: Block) -> Entry {
  claim result.tells(block)

  place = Entry { kind: block.kind(), first_line: block.first_line(), last_line: block.last_line() }
  match block.body {
    :pair(english, french) => Entry { ..place, english: english.text(), french: french.text() }
    :shared(shared) => Entry { ..place, text: shared.text() }
  }
}

fn notes(found: [Doubt]) -> List<Note> {
  claim are_notes_of(result, found)

  found.map(doubt => Note { line: doubt.line, reason: doubt.reason, message: doubt.message() })
}

pub fn json_text(notice: Recovery, differences: [Difference], checks: Checks) -> Text {
  claim json.try_decode<Document>(result) is some(decoded) and decoded.tells(notice, checks)

  checked = notes(notice.doubts.filter(doubt => checks.cover(doubt)))
  document = Document {
    accepted: notice.is_accepted(checks),
    typesets_back: notice.typeset == notice.source,
    blocks: notice.blocks.map(entry),
    doubts: notes(notice.doubts.filter(doubt => not checks.cover(doubt))),
    checked: if checks.are_given { checked } else { none },
    old_reader: differences,
  }

  json.encode(document) + "\n"
}
