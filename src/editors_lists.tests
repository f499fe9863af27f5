// Word lists as an editor has them. They lack names and some common words, and both have words such
// as `public`. A word that both languages use, such as `on`, may be left in just one of them.
import random { Rng }
import ./word_lists { WordLists }

const always_shared: List<Text> = ["public", "section", "a"]

pub data EditorsLists { english: List<Text>, french: List<Text> }

// Each list loses about a fifth of its words.
pub fn make(edit rng: Rng, english: Str, french: Str) -> EditorsLists {
  EditorsLists { english: thinned(edit rng, english), french: thinned(edit rng, french) }
}

fn thinned(edit rng: Rng, full_list: Str) -> List<Text> {
  var kept = copy always_shared
  for word in full_list.words() {
    if rng.below(5) != 0 { kept.push(word) }
  }

  kept
}

pub fn EditorsLists.read(self) -> WordLists {
  WordLists.new(@english.join("\n"), @french.join("\n"))
}
