// Lists where the old reader's paragraphs differ from the new ones.
import diff
import ./blocks { Block }
import ./old_reader { OldPair }
import ./word_lists { Language }

pub data Wording { language: Language, old_words: Text, new_words: Text }

pub data OldTexts { english: Text, french: Text }

// A pair of the old reader's is `regrouped` if its lines aren't just one pair in the new reading.
pub type Change = reworded(Wording) | regrouped(OldTexts)

pub data Difference { first_line: Int, last_line: Int, change: Change }

pub fn differences(old_pairs: [OldPair], recovered: [Block]) -> List<Difference> {
  var block_at = Map<(Int, Int), Int>()
  for index, block in recovered { block_at[(block.first_line(), block.last_line())] = index }

  var found = List<Difference>()
  for pair in old_pairs {
    lines: (Int, Int) = (pair.first_line, pair.last_line)
    if block_at.get(lines) is some(index) and recovered[index].body is :pair(english, french) {
      changed = wordings(:english, pair.english, english.text())
        + wordings(:french, pair.french, french.text())
      for wording in changed { found.push(difference(pair, :reworded(wording))) }
    } else {
      found.push(difference(pair, :regrouped(OldTexts {
        english: pair.english,
        french: pair.french,
      })))
    }
  }

  found
}

fn difference(pair: OldPair, take change: Change) -> Difference {
  Difference { first_line: pair.first_line, last_line: pair.last_line, change }
}

// Returns each run of words that differs.
fn wordings(language: Language, old_text: Str, new_text: Str) -> List<Wording> {
  old_words = old_text.words().list()
  new_words = new_text.words().list()
  var found = List<Wording>()
  for run in diff.items(old_words, new_words).chunks_by(change => change is :same(_, _)) {
    if run[0] is :same(_, _) { continue }
    var removed = List<Str>(), added = List<Str>()
    for change in run {
      if change is :removed(at) { removed.push(old_words[at]) }
      if change is :added(at) { added.push(new_words[at]) }
    }

    found.push(Wording { language, old_words: removed.join(" "), new_words: added.join(" ") })
  }

  found
}
