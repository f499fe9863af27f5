// Reads a notice and typesets it again. Nothing is proved about the typesetter, so its answer is
// compared here, and the claims say that no Recovery can skip that.
import ./blocks { Block, follow_lists, rows_in }
import ./checks { Checks }
import ./continuation
import ./doubts { Doubt, are_among }
import ./instructions
import ./layout
import ./pagination { Pagination }
import ./press { Press }
import ./text_lines
import ./word_lists { WordLists }

// The doubts are all that were raised, checked or not, in the order of their lines.
pub type Recovery {
  pub readonly source: Text,
  pub readonly blocks: List<Block>,
  pub readonly typeset: Text,
  pub readonly doubts: List<Doubt>,
}
  claim @typeset == @source or any doubt in @doubts { doubt.reason.is_about_typesetting() }
  claim every block in @blocks { block.has_doubts_in(@doubts) }

  // The blocks have every line of the source once and in order, but for those that a pair goes on
  // past. Each line has all its words, in order.
  claim is_permutation(rows_in(@blocks).map(row => row.line), text_lines.read(@source))
  claim blocks.are_in_order(@blocks)
  claim every row in rows_in(@blocks) { row.line.is_from(@source.lines()) }

pub fn Recovery.is_accepted(self, checks: Checks = Checks {}) -> Bool {
  claim result == every doubt in @doubts { checks.cover(doubt) }
  claim if result { @typeset == @source }

  @doubts.all(doubt => checks.cover(doubt))
}

pub fn recover(source: Str, lists: WordLists, named_heads: [Text] = []) -> Recovery {
  claim if succeeds { result.source == source }

  // Only on pages is a line ever moved.
  claim if succeeds
      and not Pagination.of(source.lines(), text_lines.read(source), named_heads).has_pages() {
    rows_in(result.blocks).map(row => row.line) == text_lines.read(source)
  }

  claim if succeeds { follow_lists(result.blocks, lists) }

  claim if succeeds {
    any layout.read(_, _, _) returned parts {
      is_permutation(rows_in(result.blocks), rows_in(parts))
        and rows_in(parts).map(row => row.line) == text_lines.read(source)
        and layout.doubts_every_guess(
          rows_in(parts).map(row => row.placement),
          text_lines.read(source),
          lists,
          Pagination.of(source.lines(), text_lines.read(source), named_heads),
        )
    }
  }

  claim if succeeds {
    every row in rows_in(result.blocks) { row.doubts_tight_cut() }
  }

  claim if succeeds {
    (any Pagination.doubts(_, _) returned numbering { are_among(numbering, result.doubts) })
      and any continuation.plan(_, _, _) returned planned {
        are_among(planned.doubts, result.doubts)
      }
  }

  // What's compared is the typesetter's own answer, for the very blocks that are reported.
  claim if succeeds {
    any Press.typeset(pieces, _) returned answer {
      answer == result.typeset and pieces == instructions.pieces(result.blocks, source)
    }
  }

  lines = text_lines.read(source)
  pages = Pagination.of(source.lines(), lines, named_heads)
  parts = layout.read(lines, lists, pages)
  spec parted_rows = rows_in(parts)
  plan = continuation.plan(parts, pages, lists)
  page_doubts = pages.doubts(parts) + plan.doubts
  recovered = blocks.join(parts, plan.links, lists)
  proof permutation_map(rows_in(recovered), parted_rows, row => row.line)
  prove every row in rows_in(recovered) {
    row.line.is_from(source.lines()) and row.doubts_tight_cut()
  }

  typeset = Press.typeset(instructions.pieces(recovered, source), line_end(source))
  var found = List<Doubt>()
  if not recovered.any(block => block.kind() == :pair) {
    found.push(Doubt { line: 1, reason: :no_pairs })
  }

  if typeset != source { found += locate_differences(source, typeset, recovered) }
  listed = gather_doubts(page_doubts, recovered, found, lists)
  Recovery { source, blocks: recovered, typeset, doubts: listed }
}

// Returns the doubts about pages, the blocks' own and the others, in the order of their lines.
fn gather_doubts(
  page_doubts: [Doubt],
  recovered: [Block],
  others: [Doubt],
  lists: WordLists,
) -> List<Doubt> {
  claim every block in recovered { block.has_doubts_in(result) }
  claim result.size >= others.size
  claim are_among(page_doubts, result)
  claim are_among(others, result)

  var found = copy page_doubts
  for index, block in recovered {
    invariant every done in recovered[..index] { done.has_doubts_in(found) }

    spec earlier = found
    own = block.doubts(lists)
    found += own
    prove are_among(earlier, found) and are_among(own, found)
    proof blocks.doubts_stay_listed(block, own, found)

    // A block's doubts are still there when later ones are added.
    prove every done in recovered[..index] { done.has_doubts_in(found) }
  }

  found.extend(others)
  found.sort_by_int(doubt => doubt.line)

  // Sorting loses none of them.
  prove every block in recovered { block.has_doubts_in(found) }

  found
}

fn line_end(source: Str) -> Str {
  if source.cut('\n').0.ends_with("\r") { "\r\n" } else { "\n" }
}

// Sets each block alone, since one that comes out longer would shift all the later ones.
fn locate_differences(source: Str, typeset: Str, recovered: [Block]) -> List<Doubt> {
  claim if succeeds {
    any doubt in result { doubt.reason.is_about_typesetting() }
  }

  source_lines = source.lines()
  var found = List<Doubt>()
  for block in recovered {
    original =
      block.rows.map(row => instructions.without_form_feeds(source_lines[row.line.number - 1]))
    again = Press.typeset([instructions.piece(block, source_lines)], "\n")
    if first_difference(original, again.lines()) is some(index) {
      line = block.rows[min(index, block.rows.size - 1)].line.number
      found.push(Doubt { line, reason: :set_differently })
    }
  }

  if found.is_empty() {
    index = first_difference(source.split('\n').list(), typeset.split('\n').list())
      else panic("texts that differ have a line that differs")
    found.push(Doubt { line: min(index + 1, max(source_lines.size, 1)), reason: :other_bytes })
  }

  found
}

// Where one list ends early, that counts as a difference.
fn first_difference(these: [Str], those: [Str]) -> Int? {
  for index in 0..max(these.size, those.size) {
    if these.get(index) != those.get(index) { return index }
  }

  none
}
