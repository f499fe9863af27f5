// The lines that an editor has looked at, and agrees with. The reader is never told of them, so
// they can't change a word or raise a doubt.
import ./doubts { Doubt }

// It's kept as text, since one that's too large for an Int is only a line past the end.
pub type LineNumber = Text where is_counting_number(it), "has to be a whole number of 1 or more"

fn is_counting_number(text: Str) -> Bool {
  digits = text.trim_prefix("+").bytes
  digits.all(byte => byte.is_digit()) and digits.any(byte => byte != '0')
}

// `are_given` is true if any line was named, even one that the notice doesn't have.
pub data Checks { are_given: Bool = false, lines: Set<Int> = Set() }

// A line past the end is left out. That matters to an empty notice, whose doubt is under line 1.
pub fn Checks.new(named: [LineNumber], source: Str) -> Checks {
  claim result.are_given == not named.is_empty()
  claim every line: Int {
    result.lines.has(line)
      == (line <= source.lines().size and any number in named { number.to_int() == line })
  }

  line_count = source.lines().size
  lines = named.filter_map(number => number.to_int()).filter(line => line <= line_count)
  Checks { are_given: not named.is_empty(), lines: Set.of(lines) }
}

// Agreeing with how a line was read doesn't make it typeset back, so that doubt always remains.
pub fn Checks.cover(self, doubt: Doubt) -> Bool {
  claim result == (@lines.has(doubt.line) and doubt.reason is not :set_differently | :other_bytes)

  @lines.has(doubt.line) and not doubt.reason.is_about_typesetting()
}
