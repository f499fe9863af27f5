// Joins the lines of one column, or of shared text, and repairs the words broken between them.
import ./doubts { Doubt }
import ./hyphens { Joint, broken_word }
import ./page { Line }
import ./word_lists { Language, Side, WordLists }

// joints[i] is between lines[i] and lines[i + 1].
pub type Paragraph { pub readonly lines: List<Line>, pub readonly joints: List<Joint> }
  claim @joints.size == max(@lines.size - 1, 0)

spec fn only_joined_is_listed(above: Line, below: Line, side: Side, lists: WordLists) -> Bool {
  broken_word(above, below) is some(word)
    and lists.has(word.joined(), side)
    and not lists.has(word.hyphenated(), side)
}

pub spec fn Paragraph.removes_only_listed_hyphens(self, side: Side, lists: WordLists) -> Bool {
  every index, joint in @joints {
    if joint is :hyphen_removed {
      only_joined_is_listed(@lines[index], @lines[index + 1], side, lists)
    }
  }
}

pub fn Paragraph.new(lines: [Line], side: Side, lists: WordLists) -> Paragraph {
  claim result.lines == lines
  claim result.removes_only_listed_hyphens(side, lists)

  var joints = List<Joint>()
  for index in 1..lines.size { joints.push(joint_after(lines, index - 1, side, lists)) }
  Paragraph { lines, joints }
}

fn joint_after(lines: [Line], index: Int, side: Side, lists: WordLists) -> Joint {
  word = broken_word(lines[index], lines[index + 1]) else return :space
  if is_middle_of_word(lines, index) or is_middle_of_word(lines, index + 1) {
    return :hyphen_in_doubt(:broken_twice)
  }

  hyphens.judge(word, side, lists)
}

// Two pieces of a word that has three could spell some other word, so they aren't looked up.
fn is_middle_of_word(lines: [Line], index: Int) -> Bool {
  index > 0
    and lines[index].words.size == 1
    and hyphens.ends_in_hyphen(lines[index - 1])
    and hyphens.ends_in_hyphen(lines[index])
}

// `doubt_mark` follows each hyphen that's in doubt, and `break_mark` stands for each one removed.
pub fn Paragraph.text(self, doubt_mark: Str = "", break_mark: Str = "") -> Text {
  var text = ""
  for index, line in @lines {
    text.add(line.text())
    match @joints.get(index) else break {
      :space => text.add(" ")
      :hyphen_removed => {
        _ = text.pop()
        text.add(break_mark)
      }
      :hyphen_kept => {}
      :hyphen_in_doubt(_) => text.add(doubt_mark)
    }
  }

  text
}

pub fn Paragraph.doubts(self) -> List<Doubt> {
  var found = List<Doubt>()
  for index, joint in @joints {
    :hyphen_in_doubt(reason) = joint else continue
    subject = "{@lines[index].last().text}/{@lines[index + 1].first().text}"
    found.push(Doubt { line: @lines[index].number, reason, subject })
  }

  if @lines.last() is some(line) and hyphens.ends_in_hyphen(line) {
    found.push(Doubt { line: line.number, reason: :unfinished_word, subject: line.last().text })
  }

  found
}

// Counts only the words that one list has and the other doesn't.
pub fn Paragraph.is_mostly(self, language: Language, lists: WordLists) -> Bool {
  var lead = 0
  for line in @lines {
    for word in line.words {
      if lists.language_of(word.text) is some(found) {
        lead += if found == language { 1 } else { -1 }
      }
    }
  }

  lead > 0
}
