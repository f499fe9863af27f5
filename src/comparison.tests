import ./layout
import ./old_reader { OldReader }
import ./samples
import ./text_lines

fn changes(source: Str) -> List<Change> {
  recovered = layout.read(text_lines.read(source), samples.lists())
  differences(OldReader.read(source), recovered).map(each => each.change)
}

fn reworded(language: Language, old_words: Str, new_words: Str) -> Change {
  :reworded(Wording { language, old_words, new_words })
}

test "the readers agree on a straight gap and a plain broken word" {
  expect changes("The govern-   Le gouver-\nment.         nement.\n\nYes           Oui\n") == []
}

test "hyphens that the old reader loses are listed" {
  expect changes("A by-   Le sous-\nlaw     sol\n")
    == [reworded(:english, "bylaw", "by-law"), reworded(:french, "soussol", "sous-sol")]
}

test "words that cross in the old reader are listed on both sides" {
  expect changes("Yes       Oui\nyes       oui\n\nAct    La Loi\n")
    == [reworded(:english, "La", ""), reworded(:french, "", "La")]
}

test "shared text that the old reader cuts is listed whole" {
  expect changes("    NOTICE / AVIS\n\nThe road     La route\n")
    == [:regrouped(OldTexts { english: "NOTICE /", french: "AVIS" })]
}
