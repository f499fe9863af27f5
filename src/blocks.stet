// Builds a notice's paragraphs from its lines. Where things go is guesswork, which layout.stet
// does. The claims here hold whatever it guesses.
import ./doubts { Doubt, Reason, are_among, has_doubt }
import ./labels
import ./paragraph { Paragraph }
import ./text_lines { Line, Word }
import ./word_lists { WordLists }

pub table Kind | title: Str {
  pair         | "Pair"
  heading      | "Heading"
  footnote     | "Footnote"
  rule         | "Rule"
  unclear      | "Unclear text"
  page_number  | "Page number"
  running_head | "Running head"
}

// Where a line goes. In a pair, the first `english_count` of its words are English. `doubt` is
// about its kind or its cut, so a line that `may_be_same_clause` as the one above can have both. A
// rule that `is_underline` makes a title of the pair above it.
pub data Placement {
  kind: Kind,
  begins_block: Bool,
  english_count: Size,
  doubt: Reason? = none,
  may_be_same_clause: Bool = false,
  is_underline: Bool = false,
}

pub data Row { line: Line, placement: Placement } where placement.english_count <= line.words.size

pub fn Row.english_words(self) -> [Word] { @line.words[..@placement.english_count] }
pub fn Row.french_words(self) -> [Word] { @line.words[@placement.english_count..] }
pub fn Row.english(self) -> Line? { part_of(@line, @english_words()) }
pub fn Row.french(self) -> Line? { part_of(@line, @french_words()) }

pub fn Row.begins_clause(self) -> Bool {
  @placement.kind == :pair and labels.open_same_clause(@english_words(), @french_words())
}

pub fn Row.begins_numbered_clause(self) -> Bool {
  @begins_clause() and labels.is_numbered(@line.words)
}

// Two words that are a single space apart never go to different languages without the doubt.
pub spec fn Row.doubts_tight_cut(self) -> Bool {
  if @placement.kind == :pair and @line.is_tight_at(@placement.english_count) {
    @placement.doubt == :uncertain_cut
  }
}

fn part_of(line: Line, words: [Word]) -> Line? {
  if words.is_empty() { none } else { Line { number: line.number, words } }
}

spec fn words_of(part: Line?) -> [Word] {
  if part is some(line) { line.words } else { [] }
}

// Every word of a line is in just one column, and all the English is to the left of all the French.
pub proof fn cut_in_one_place(row: Row) {
  claim words_of(row.english()) + words_of(row.french()) == row.line.words
  claim words_of(row.english()).size == row.placement.english_count

  // Each part keeps the line's number, so its doubts go under the right line.
  claim if row.english() is some(part) { part.number == row.line.number }
  claim if row.french() is some(part) { part.number == row.line.number }
}

pub type Body = pair(english: Paragraph, french: Paragraph) | shared(Paragraph)

spec fn is_made_of(body: Body, rows: [Row]) -> Bool {
  match body {
    :pair(english, french) => english.lines == rows.filter_map(row => row.english())
      and french.lines == rows.filter_map(row => row.french())
    :shared(paragraph) => paragraph.lines == rows.map(row => row.line)
  }
}

pub type Block { pub readonly rows: List<Row>, pub readonly body: Body }
  claim not @rows.is_empty()
  claim is_made_of(@body, @rows)

  // Text in columns never ends up in shared text, nor the other way around.
  claim every row in @rows { (row.placement.kind == :pair) == (@body is :pair(_, _)) }

  // Two clauses never share a pair.
  claim every index in 1..@rows.size { not @rows[index].begins_clause() }

// Each column answers to its own language's list, and shared text to both.
pub spec fn Block.removes_only_listed_hyphens(self, lists: WordLists) -> Bool {
  match @body {
    :pair(english, french) => english.removes_only_listed_hyphens(:english, lists)
      and french.removes_only_listed_hyphens(:french, lists)
    :shared(paragraph) => paragraph.removes_only_listed_hyphens(:shared, lists)
  }
}

pub spec fn Block.doubts_unsettled_hyphens(self, lists: WordLists) -> Bool {
  match @body {
    :pair(english, french) => english.doubts_unsettled_hyphens(:english, lists)
      and french.doubts_unsettled_hyphens(:french, lists)
    :shared(paragraph) => paragraph.doubts_unsettled_hyphens(:shared, lists)
  }
}

fn Block.new(rows: [Row], lists: WordLists) -> Block {
  require not rows.is_empty()
  require rows.all(row => row.placement.kind == rows[0].placement.kind)
  proved require every index in 1..rows.size { not rows[index].begins_clause() }
  claim result.rows == rows
  claim result.removes_only_listed_hyphens(lists)
  claim result.doubts_unsettled_hyphens(lists)

  if rows[0].placement.kind != :pair {
    return Block { rows, body: :shared(Paragraph.new(rows.map(row => row.line), :shared, lists)) }
  }

  english = Paragraph.new(rows.filter_map(row => row.english()), :english, lists)
  french = Paragraph.new(rows.filter_map(row => row.french()), :french, lists)
  Block { rows, body: :pair(english, french) }
}

pub fn Block.kind(self) -> Kind { @rows[0].placement.kind }
pub fn Block.first_row(self) -> read Row { @rows[0] }
pub fn Block.last_row(self) -> read Row { @rows[@rows.size - 1] }
pub fn Block.first_line(self) -> Int { @rows[0].line.number }
pub fn Block.last_line(self) -> Int { @rows[@rows.size - 1].line.number }

pub fn is_boundary(above: Row, below: Row) -> Bool {
  below.placement.begins_block
    or below.placement.kind != above.placement.kind
    or below.begins_clause()
}

// Divides the rows into blocks, with none lost, repeated or moved.
pub fn assemble(rows: [Row], lists: WordLists) -> List<Block> {
  claim rows_in(result) == rows
  claim follow_lists(result, lists)

  var blocks = List<Block>(), start = 0
  for index in 0..rows.size {
    invariant 0 <= start <= index and rows_in(blocks) == rows[..start]
    invariant index < rows.size or start == rows.size
    invariant every at in start + 1..min(index + 1, rows.size) { not rows[at].begins_clause() }

    if index + 1 == rows.size or is_boundary(rows[index], rows[index + 1]) {
      blocks.push(Block.new(rows[start..index + 1], lists))
      start = index + 1
    }
  }

  blocks
}

pub spec fn rows_in(blocks: [Block]) -> [Row] { blocks.flat_map(block => block.rows) }

pub spec fn are_ascending(rows: [Row]) -> Bool {
  every later in 0..rows.size {
    every earlier in 0..later { rows[earlier].line.number < rows[later].line.number }
  }
}

// Each block has its lines in order, and comes where it begins.
pub spec fn are_in_order(blocks: [Block]) -> Bool {
  (every block in blocks { are_ascending(block.rows) }) and every later in 0..blocks.size {
    every earlier in 0..later { blocks[earlier].first_line() < blocks[later].first_line() }
  }
}

// Each block ends above the next.
spec fn are_apart(parts: [Block]) -> Bool {
  (every part in parts { are_ascending(part.rows) }) and every later in 0..parts.size {
    every earlier in 0..later { parts[earlier].last_line() < parts[later].first_line() }
  }
}

proof fn apart_if_ascending(parts: [Block]) {
  require are_ascending(rows_in(parts))
  claim are_apart(parts)
  claim every part in parts {
    part.last_line() <= rows_in(parts)[rows_in(parts).size - 1].line.number
  }

  if not parts.is_empty() {
    rest = parts[..parts.size - 1]
    apart_if_ascending(rest)
  }
}

// Each link is from a pair to a later one that doesn't begin a clause.
pub spec fn are_links(links: Map<Size, Size>, parts: [Block]) -> Bool {
  every earlier, later in links {
    earlier < later < parts.size
      and parts[earlier].kind() == :pair
      and parts[later].kind() == :pair
      and not parts[later].rows[0].begins_clause()
  }
}

pub spec fn follow_lists(blocks: [Block], lists: WordLists) -> Bool {
  every block in blocks {
    block.removes_only_listed_hyphens(lists) and block.doubts_unsettled_hyphens(lists)
  }
}

// Makes one pair of each chain of linked ones, and puts what lay between them after it.
pub fn join(take parts: List<Block>, links: Map<Size, Size>, lists: WordLists) -> List<Block> {
  proved require are_links(links, parts), are_ascending(rows_in(parts)), follow_lists(parts, lists)
  claim is_permutation(rows_in(result), rows_in(old parts))
  claim are_in_order(result)
  claim follow_lists(result, lists)
  claim if links.is_empty() { rows_in(result) == rows_in(old parts) }

  proof apart_if_ascending(parts)
  if links.is_empty() { return parts }

  var blocks = List<Block>(), start = 0
  while start < parts.size {
    invariant is_permutation(rows_in(blocks), rows_in(parts[..start]))
    invariant if start < parts.size {
      every block in blocks { block.first_line() < parts[start].first_line() }
    }

    (chain, end) = join_from(parts, start, links, lists)
    blocks += chain
    start = end
  }

  blocks
}

// Returns the blocks that are made of the chain from `start`, and the index of the part after it.
fn join_from(
  parts: [Block],
  start: Size,
  links: Map<Size, Size>,
  lists: WordLists,
) -> (List<Block>, Size) {
  proved require start < parts.size,
    are_links(links, parts),
    are_apart(parts),
    follow_lists(parts, lists)
  claim start < result.1 <= parts.size
  claim is_permutation(rows_in(result.0), rows_in(parts[start..result.1]))
  claim are_in_order(result.0) and follow_lists(result.0, lists)
  claim every block in result.0 {
    parts[start].first_line() <= block.first_line() <= parts[result.1 - 1].last_line()
  }

  if not links.has(start) { return ([parts[start]], start + 1) }

  var rows = copy parts[start].rows, between = List<Block>(), last = start
  while links.get(last) is some(next) {
    invariant start <= last < parts.size
    invariant is_permutation(rows + rows_in(between), rows_in(parts[start..last + 1]))
    invariant not rows.is_empty() and rows[0].line.number == parts[start].first_line()
    invariant are_ascending(rows) and rows[rows.size - 1].line.number == parts[last].last_line()
    invariant every index in 1..rows.size { not rows[index].begins_clause() }
    invariant are_in_order(between) and follow_lists(between, lists)
    invariant every block in between {
      parts[start].first_line() < block.first_line() < parts[last].first_line()
    }

    between.extend(parts[last + 1..next])
    rows.extend(parts[next].rows)
    last = next
  }

  var chain: List<Block> = [Block.new(rows, lists)]
  chain += between
  (chain, last + 1)
}

// The doubts about its lines' places and about its hyphens are all listed, each under its own line.
pub spec fn Block.has_doubts_in(self, found: [Doubt]) -> Bool {
  opaque
  rows_have_doubts_in(@rows, found) and @body.has_doubts_in(found)
}

spec fn rows_have_doubts_in(rows: [Row], found: [Doubt]) -> Bool {
  every row in rows {
    (if row.placement.doubt is some(reason) { has_doubt(found, row.line.number, reason) })
      and if row.placement.may_be_same_clause {
        has_doubt(found, row.line.number, :maybe_same_clause)
      }
  }
}

spec fn Body.has_doubts_in(self, found: [Doubt]) -> Bool {
  match self {
    :pair(english, french) => english.has_doubts_in(found) and french.has_doubts_in(found)
    :shared(paragraph) => paragraph.has_doubts_in(found)
  }
}

pub proof fn doubts_stay_listed(block: Block, few: [Doubt], many: [Doubt]) {
  require block.has_doubts_in(few), are_among(few, many)
  claim block.has_doubts_in(many)
}

pub fn Block.doubts(self, lists: WordLists) -> List<Doubt> {
  claim @has_doubts_in(result)

  @row_doubts() + @paragraph_doubts(lists)
}

fn Block.row_doubts(self) -> List<Doubt> {
  claim rows_have_doubts_in(@rows, result)

  var found = List<Doubt>()
  for row in @rows {
    line = row.line.number
    if row.placement.doubt is some(reason) { found.push(Doubt { line, reason }) }
    if row.placement.may_be_same_clause { found.push(Doubt { line, reason: :maybe_same_clause }) }
  }

  found
}

fn Block.paragraph_doubts(self, lists: WordLists) -> List<Doubt> {
  claim @body.has_doubts_in(result)

  var found = List<Doubt>()
  match @body {
    :pair(english, french) => {
      if pairing_doubt(english, french, @rows) is some(doubt) { found.push(doubt) }
      found += english.doubts() + french.doubts()
      if english.is_mostly(:french, lists) or french.is_mostly(:english, lists) {
        found.push(Doubt { line: @first_line(), reason: :wrong_language })
      }
    }
    :shared(paragraph) => found += paragraph.doubts()
  }

  found
}

// Paired paragraphs begin on the same line, and neither has a hole in it.
fn pairing_doubt(english: Paragraph, french: Paragraph, rows: [Row]) -> Doubt? {
  if english.lines.is_empty() or french.lines.is_empty() {
    only = english.lines.first() else try french.lines.first()
    return Doubt { line: only.number, reason: :unpaired }
  }

  late = first_late_line(english, rows) else try first_late_line(french, rows)
  Doubt { line: late, reason: :out_of_step }
}

fn first_late_line(column: Paragraph, rows: [Row]) -> Int? {
  for index, line in column.lines {
    if line.number != rows[index].line.number { return line.number }
  }

  none
}
