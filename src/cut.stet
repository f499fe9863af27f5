// Decides where the English ends and the French begins, on one line.
//
// Spacing decides whenever it's plain, so a French name in the English column stays there. The
// word lists can put such a cut in doubt, but they only choose the cut on other lines.
import ./labels
import ./text_lines { Line, min_gap }
import ./word_lists { Language, WordLists }

// How far a column may wander from one line to the next and still line up.
pub const max_drift = 2

// How far a line may be indented and still clearly belong to its column.
pub const max_indent = 8

// Sentence spacing seldom reaches this width, so such a gap may be the real one.
const rival_gap = 4

// A gap that's this many times as wide as a narrow one isn't just uneven spacing.
const dwarfing_ratio = 4

// Costs of a cut, in cells that the French column would have had to move.
const cost_of_misplaced_word = 10
const cost_of_missing_gap = 12

// Where the neighbouring lines have their columns. `is_confirmed` is false if the only evidence for
// `french_start` is the very line that's being cut.
pub data Guide { english_start: Int, french_start: Int, is_confirmed: Bool = true }

// The first `at` words of a line are English, and the rest are French.
pub data Cut { at: Size, is_certain: Bool }

pub fn Cut.has_both_sides(self, line: Line) -> Bool { 0 < @at < line.words.size }

pub fn Cut.is_at_gap(self, line: Line) -> Bool {
  @has_both_sides(line) and line.gap_before(@at) >= min_gap
}

// A cut at a single space is always a guess, whatever else speaks for it.
pub spec fn Cut.is_honest(self, line: Line) -> Bool { not (@is_certain and line.is_tight_at(@at)) }

pub spec fn are_honest(cuts: [Cut], lines: [Line]) -> Bool {
  cuts.size == lines.size and every index, chosen in cuts { chosen.is_honest(lines[index]) }
}

pub spec fn are_honest_or_missing(cuts: [Cut?], lines: [Line]) -> Bool {
  cuts.size == lines.size and every index, found in cuts {
    if found is some(chosen) { chosen.is_honest(lines[index]) }
  }
}

// Whether the line opens with one word, such as a web address, that has pushed the French aside.
pub fn Guide.is_overrun_by(self, line: Line) -> Bool {
  line.words.size > 1
    and line.start() <= @english_start + max_indent
    and line.first().end + min_gap > @french_start
    and line.gap_before(1) == min_gap
}

pub fn choose(line: Line, guide: Guide, lists: WordLists) -> Cut {
  claim result.is_honest(line)

  if plain_cut(line, guide) is some(at)
      and (guide.is_confirmed or not disputed_cuts(line, lists).has(at)) {
    return by_spacing(line, at, lists)
  }

  languages = line.words.map(word => lists.language_of(word.text))
  misplaced = misplaced_counts(languages)

  // With no neighbour to go by, the lists choose the gap, unless another is much wider.
  if not guide.is_confirmed
      and labels.possible_cuts(line).min_by(at => misplaced[at]) is some(listed)
      and lists_vouch(line, listed, languages, misplaced) {
    at = much_widest(line) else listed
    return Cut {
      at,
      is_certain: at == listed and not is_against_spacing(line, at, guide, misplaced),
    }
  }

  costs = List.filled_by(
    misplaced.size,
    at => spacing_cost(line, at, guide) + misplaced[at] * cost_of_misplaced_word,
  )
  at = costs.find_min_by(cost => cost) else panic("a line can always be cut somewhere")
  is_certain = has_room(line, at, guide)
    and lists_vouch(line, at, languages, misplaced)
    and not is_against_spacing(line, at, guide, misplaced)
  Cut { at, is_certain }
}

// A cut that the spacing has decided.
pub fn by_spacing(line: Line, at: Size, lists: WordLists) -> Cut {
  has_objection = lists_object(line, at, lists) or labels.is_repeated_before(line, at)
  Cut { at, is_certain: not has_objection or labels.find_french(line) == at }
}

// Returns the cut whose gap is at least twice as wide as any other on the line.
pub fn much_widest(line: Line) -> Size? {
  claim if result is some(at) { not line.is_tight_at(at) }

  cuts = labels.possible_cuts(line)
  widest = try cuts.max_by(at => line.gap_before(at))
  if cuts.all(at => at == widest or 2 * line.gap_before(at) <= line.gap_before(widest)) {
    widest
  } else {
    none
  }
}

// Of a line with several gaps, returns the cuts that put more words in the wrong column than need
// be.
pub fn disputed_cuts(line: Line, lists: WordLists) -> Set<Size> {
  cuts = labels.possible_cuts(line)
  if cuts.size <= 1 { return Set() }

  // The French label `a)` isn't the English word.
  misplaced = misplaced_counts(line.words.map(word => if labels.is_label(word.text) {
    none
  } else {
    lists.language_of(word.text)
  }))

  fewest = (cuts + [0, line.words.size]).map(at => misplaced[at]).min()
  Set.of(cuts.filter(at => misplaced[at] != fewest))
}

fn plain_cut(line: Line, guide: Guide) -> Size? {
  claim if result is some(at) { not line.is_tight_at(at) }

  if line.start() >= guide.french_start - max_drift { return 0 }

  widest = line.widest_gap()
  if widest < min_gap { return plain_side(line, guide) }
  if guide.is_overrun_by(line) and widest == min_gap { return 1 }
  if line.end() <= guide.french_start or (widest == min_gap and not guide.is_confirmed) {
    return none
  }

  reach = if widest == min_gap { max_drift } else { max_indent }
  var found: Size? = none
  for at in 1..line.words.size {
    gap = line.gap_before(at)
    if gap == widest and (line.words[at].start - guide.french_start).abs() <= reach {
      if found is not none { return none }
      found = at
    } else if gap >= rival_gap {
      return none
    }
  }

  start = try found
  text = if labels.find_french(line) == start { labels.skip(line, start) } else { start }
  others = labels.possible_cuts(line).filter(at => at < start or at > text)
  if others.all(at => is_inside_column(line, at, widest, guide)) { found } else { none }
}

// Whether a narrow gap can be passed over. Being narrower isn't enough, as justified text can have
// spaces that are wider than the gap between its columns.
fn is_inside_column(line: Line, at: Size, widest: Int, guide: Guide) -> Bool {
  distance = (line.words[at].start - guide.french_start).abs()
  if distance <= max_drift { return false }
  if widest >= dwarfing_ratio * line.gap_before(at) { return true }

  // It may be sentence spacing, if there are two signs of that.
  signs = [guide.is_confirmed, distance > max_indent, widest >= 2 * line.gap_before(at)]
  text_lines.ends_sentence(line.words[at - 1].text) and signs.count(sign => sign) >= 2
}

// A line with no gap is all in one column, if it stands clearly in that column.
fn plain_side(line: Line, guide: Guide) -> Size? {
  indent = line.start() - guide.english_start
  outdent = guide.french_start - line.start()
  if indent < outdent {
    is_clear = line.end() < guide.french_start or line.words.size == 1
    if indent <= max_indent and is_clear { line.words.size } else { none }
  } else {
    if outdent <= max_indent and line.end() > guide.french_start { 0 } else { none }
  }
}

// A line that seems to be in one column may have lost its gap, and a narrow gap may only be the
// space after a sentence. A word of the wrong language is the one sign of either.
fn lists_object(line: Line, at: Size, lists: WordLists) -> Bool {
  if at == 0 { return lists.finds(:english, line.words) }
  if at == line.words.size { return lists.finds(:french, line.words) }
  line.gap_before(at) == min_gap
    and (lists.finds(:french, line.words[at - 1..at])
      or lists.finds(:english, line.words[at..at + 1]))
}

// For each possible cut, counts the words that it would put in the other language's column.
fn misplaced_counts(languages: [Language?]) -> List<Int> {
  var count = languages.count(language => language == :english)
  var counts: List<Int> = [count]
  for language in languages {
    if language == :english { count -= 1 } else if language == :french { count += 1 }
    counts.push(count)
  }

  counts
}

fn spacing_cost(line: Line, at: Size, guide: Guide) -> Int {
  deep_indent = if at == 0 { 0 } else { max(line.start() - guide.english_start - max_indent, 0) }
  if at == line.words.size {
    overrun = line.end() - guide.french_start
    return deep_indent + if overrun >= 0 { cost_of_missing_gap + overrun } else { 0 }
  }

  shift = (line.words[at].start - guide.french_start).abs()
  is_single_space = at > 0 and line.gap_before(at) < min_gap
  deep_indent + if is_single_space { cost_of_missing_gap + 2 * shift } else { shift }
}

// Whether the spacing allows this cut, though it may allow others too.
fn has_room(line: Line, at: Size, guide: Guide) -> Bool {
  if at == 0 { return line.start() >= guide.french_start - max_indent }
  if at == line.words.size { return line.end() < guide.french_start }
  line.gap_before(at) >= min_gap
}

// Each side has to have a word of its own language and none of the other's, and no other gap in the
// line may do as well.
fn lists_vouch(line: Line, at: Size, languages: [Language?], misplaced: [Int]) -> Bool {
  for other in 1..line.words.size {
    if other != at and line.gap_before(other) >= min_gap and misplaced[other] == 0 { return false }
  }

  misplaced[at] == 0
    and (at == 0 or languages[..at].has(:english))
    and (at == line.words.size or languages[at..].has(:french))
}

// One list may lack a word that both languages use, such as `on`. So the lists can't rule out the
// French label, and one word can't rule out a gap that's better placed.
fn is_against_spacing(line: Line, at: Size, guide: Guide, misplaced: [Int]) -> Bool {
  if labels.find_french(line) is some(label) { return at != label }
  rivals = labels.possible_cuts(line).filter(other => misplaced[other] <= 1)

  // On a lone line that's evenly spaced, the guide could be any of the gaps, so only widths count.
  if not guide.is_confirmed and line.is_stretched() and 0 < at < line.words.size {
    return rivals.any(other => line.gap_before(other) > line.gap_before(at))
  }

  rivals.any(other => spacing_cost(line, other, guide) < spacing_cost(line, at, guide))
}
