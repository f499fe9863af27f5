// Joins the lines of one column, or of shared text, and repairs the words broken between them.
import ./checks { Checks }
import ./doubts { Doubt, Reason, has_doubt }
import ./hyphens {
  Joint, broken_word, hyphen_size, is_broken, is_broken_at_slash_or_dash, last_word,
}
import ./text_lines { Line, spellings }
import ./word_lists { Language, Side, WordLists }

// joints[i] is between lines[i] and lines[i + 1].
pub type Paragraph { pub readonly lines: List<Line>, pub readonly joints: List<Joint> }
  claim @joints.size == max(@lines.size - 1, 0)

  // Two lines run together if the first ends in a broken word, and not otherwise.
  claim every index, joint in @joints {
    (joint is not :space | :closed_up) == is_broken(last_word(@lines[index]))
      and (joint is :closed_up) == is_broken_at_slash_or_dash(last_word(@lines[index]))
  }

  // No hyphen is removed from an address, or stays in one without a doubt.
  claim every index, joint in @joints {
    if joint is :hyphen_removed | :hyphen_kept { not ends_inside_address(@lines, index) }
  }

// A piece of the word that's broken below this line is an address, however many lines away it is.
spec fn ends_inside_address(lines: [Line], index: Int) -> Bool {
  (any first in 0..index + 1 {
    hyphens.is_address(lines[first].last().text) and are_one_word(lines, first, index + 1)
  })
    or any last in index + 1..lines.size {
      hyphens.is_address(lines[last].first().text) and are_one_word(lines, index, last)
    }
}

// The word that ends the first line goes on to the last, and fills any between them.
spec fn are_one_word(lines: [Line], first: Int, last: Int) -> Bool {
  every at in first..last {
    word = last_word(lines[at])
    (is_broken(word) or is_broken_at_slash_or_dash(word))
      and (at == first or lines[at].words.size == 1)
  }
}

spec fn only_joined_is_listed(above: Line, below: Line, side: Side, lists: WordLists) -> Bool {
  broken_word(above, below) is some(word)
    and word.is_between(above, below)
    and lists.support(word.head + word.tail, side)
    and not lists.support(word.head + "-" + word.tail, side)
}

pub spec fn Paragraph.removes_only_listed_hyphens(self, side: Side, lists: WordLists) -> Bool {
  every index, joint in @joints {
    if joint is :hyphen_removed {
      only_joined_is_listed(@lines[index], @lines[index + 1], side, lists)
    }
  }
}

// The lists have the word in just one spelling, or in neither and it goes on with a digit.
spec fn is_settled(above: Line, below: Line, side: Side, lists: WordLists) -> Bool {
  word = broken_word(above, below) else return false
  has_joined = lists.support(word.head + word.tail, side)
  has_hyphenated = lists.support(word.head + "-" + word.tail, side)
  word.is_between(above, below)
    and (has_joined != has_hyphenated
      or (not has_joined and word.tail.bytes.first() is some('0'..='9')))
}

// A hyphen that the lists don't settle, or that they rule out, is never kept silently either.
pub spec fn Paragraph.doubts_unsettled_hyphens(self, side: Side, lists: WordLists) -> Bool {
  every index, joint in @joints {
    if joint is :hyphen_removed | :hyphen_kept {
      is_settled(@lines[index], @lines[index + 1], side, lists)
        and (joint is :hyphen_removed)
          == only_joined_is_listed(@lines[index], @lines[index + 1], side, lists)
    }
  }
}

pub fn Paragraph.new(lines: [Line], side: Side, lists: WordLists) -> Paragraph {
  claim result.lines == lines
  claim result.removes_only_listed_hyphens(side, lists)
  claim result.doubts_unsettled_hyphens(side, lists)

  var joints = List<Joint>()
  for index in 1..lines.size { joints.push(joint_after(lines, index - 1, side, lists)) }
  Paragraph { lines, joints }
}

fn joint_after(lines: [Line], index: Int, side: Side, lists: WordLists) -> Joint {
  if hyphens.ends_in_slash_or_dash(lines[index]) { return :closed_up }
  word = broken_word(lines[index], lines[index + 1]) else return :space
  if reason_to_keep(lines, index) is some(reason) { return :hyphen_in_doubt(reason) }
  hyphens.judge(word, side, lists)
}

// Says why the hyphen that ends this line stays whatever the lists say, if it does. That depends on
// the whole word, which may have pieces on other lines. Two pieces of a compound that has three
// could spell some other word, so they aren't looked up.
fn reason_to_keep(lines: [Line], index: Int) -> Reason? {
  require 0 <= index < lines.size - 1
  claim if ends_inside_address(lines, index) { result is not none }

  var first = index, last = index + 1
  while is_middle_of_word(lines, first) {
    first -= 1
    if ends_in_any_hyphen(lines[first]) { return :broken_twice }
  }

  while is_middle_of_word(lines, last) {
    if ends_in_any_hyphen(lines[last]) { return :broken_twice }
    last += 1
  }

  is_address = lines[first..last].any(line => hyphens.is_address(line.last().text))
    or hyphens.is_address(lines[last].first().text)
  if is_address { :in_address } else { none }
}

fn is_middle_of_word(lines: [Line], index: Int) -> Bool {
  index > 0
    and lines[index].words.size == 1
    and ends_inside_word(lines, index - 1)
    and ends_inside_word(lines, index)
}

fn ends_inside_word(lines: [Line], index: Int) -> Bool {
  hyphens.ends_in_hyphen(lines[index])
    or (index + 1 < lines.size and hyphens.ends_in_slash_or_dash(lines[index]))
}

fn ends_in_any_hyphen(line: Line) -> Bool {
  hyphens.ends_in_hyphen(line) or line.last().text.ends_with("\u{2011}")
}

// All that's ever taken from a line is the hyphen that ends it.
spec fn Paragraph.written_line(
  self,
  index: Int,
  doubt_mark: [u8],
  break_mark: [u8],
  checks: Checks,
) -> List<u8> {
  line = @lines.get(index) else return []
  words = spellings(line.words).join(" ")
  match @joints.get(index) {
    some(:space) => words + " "
    some(:hyphen_removed) => words[..words.size - hyphen_size(words)] + break_mark
    some(:hyphen_in_doubt(_) | :closed_up) => if checks.lines.has(line.number) {
      words
    } else {
      words + doubt_mark
    }
    some(:hyphen_kept) | none => words
  }
}

// Every word of every line, once and in order.
pub spec fn Paragraph.written(self, doubt_mark: [u8], break_mark: [u8], checks: Checks) -> [u8] {
  range_list(0, @lines.size).flat_map(index => @written_line(index, doubt_mark, break_mark, checks))
}

// `doubt_mark` follows each joint in doubt, unless the line that it ends is checked. `break_mark`
// stands for each hyphen removed.
pub fn Paragraph.text(
  self,
  doubt_mark: Str = "",
  break_mark: Str = "",
  checks: Checks = Checks {},
) -> Text {
  claim result == @written(doubt_mark, break_mark, checks)

  var text = ""
  for index, line in @lines {
    // The text so far is the lines before this one, each with its joint.
    invariant text
      == range_list(0, index).flat_map(at => @written_line(at, doubt_mark, break_mark, checks))

    var words = line.text()
    match @joints.get(index) {
      some(:space) => words.add(" ")
      some(:hyphen_removed) => {
        prove hyphen_size(words) > 0
        _ = words.pop()
        words.add(break_mark)
      }
      some(:hyphen_in_doubt(_) | :closed_up) => if not checks.lines.has(line.number) {
        words.add(doubt_mark)
      }
      some(:hyphen_kept) | none => {}
    }

    prove words == @written_line(index, doubt_mark, break_mark, checks)
    text.add(words)
  }

  text
}

// Each joint in doubt is listed under the line that it ends, and so is a hyphen that ends the
// paragraph.
pub spec fn Paragraph.has_doubts_in(self, found: [Doubt]) -> Bool {
  (every index, joint in @joints {
    match joint {
      :hyphen_in_doubt(reason) => has_doubt(found, @lines[index].number, reason)
      :closed_up => has_doubt(found, @lines[index].number, :unclear_space)
      :space | :hyphen_removed | :hyphen_kept => true
    }
  })
    and if @lines.last() is some(line) and is_broken(last_word(line)) {
      has_doubt(found, line.number, :unfinished_word)
    }
}

pub fn Paragraph.doubts(self) -> List<Doubt> {
  claim @has_doubts_in(result)

  var found = List<Doubt>()
  for index, joint in @joints {
    (reason, divider) = match joint {
      :hyphen_in_doubt(why) => (why, "/")
      :closed_up => (Reason.unclear_space, "")
      :space | :hyphen_removed | :hyphen_kept => continue
    }

    subject = "{@lines[index].last().text}{divider}{@lines[index + 1].first().text}"
    found.push(Doubt { line: @lines[index].number, reason, subject })
  }

  if @lines.last() is some(line) and hyphens.ends_in_hyphen(line) {
    found.push(Doubt { line: line.number, reason: :unfinished_word, subject: line.last().text })
  }

  found
}

// Counts only the words that one list has and the other doesn't.
pub fn Paragraph.is_mostly(self, language: Language, lists: WordLists) -> Bool {
  var lead = 0
  for line in @lines {
    for word in line.words {
      if lists.language_of(word.text) is some(found) {
        lead += if found == language { 1 } else { -1 }
      }
    }
  }

  lead > 0
}

spec fn hyphen_count(text: [u8]) -> Int { text.count(byte => byte == '-') }

// However the text is put together, it lacks no more hyphens than were chosen for removal.
pub proof fn no_other_hyphen_is_lost(paragraph: Paragraph, doubt_mark: Str, checks: Checks) {
  claim hyphen_count(paragraph.text(doubt_mark, "", checks))
    >= paragraph.lines.sum(line => hyphen_count(spellings(line.words).join(" ")))
      - paragraph.joints.count(joint => joint is :hyphen_removed)

  hyphens_so_far(paragraph, doubt_mark, checks, paragraph.lines.size)
}

proof fn hyphens_so_far(paragraph: Paragraph, doubt_mark: Str, checks: Checks, count: Int) {
  require 0 <= count <= paragraph.lines.size
  claim hyphen_count(
    range_list(0, count).flat_map(index => paragraph.written_line(index, doubt_mark, "", checks))
  )
    >= paragraph.lines[..count].sum(line => hyphen_count(spellings(line.words).join(" ")))
      - paragraph.joints.first_items(count).count(joint => joint is :hyphen_removed)

  if count > 0 {
    hyphens_so_far(paragraph, doubt_mark, checks, count - 1)
    words = spellings(paragraph.lines[count - 1].words).join(" ")
    prove hyphen_count(words[..words.size - hyphen_size(words)]) >= hyphen_count(words) - 1
    prove hyphen_count(paragraph.written_line(count - 1, doubt_mark, "", checks))
      >= hyphen_count(words) - Int(paragraph.joints.get(count - 1) is some(:hyphen_removed))
  }
}
