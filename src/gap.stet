// Follows the gap between the columns as it shifts from line to line.
import ./cut { Cut, Guide, max_drift }
import ./labels
import ./text_lines { Line, min_gap }
import ./word_lists { WordLists }

// Returns the cell of the line's French label, or else those after its widest gaps. The one after
// an opening label doesn't count.
fn starts_after_gaps(line: Line) -> List<Int> {
  if labels.find_french(line) is some(at) { return [line.words[at].start] }

  cuts = labels.possible_cuts(line)
  widest = cuts.map(at => line.gap_before(at)).max()
  cuts.filter(at => line.gap_before(at) == widest).map(at => line.words[at].start)
}

// Returns the median start of the French column over a whole notice, or none if it has no gap.
pub fn usual_french_start(lines: [Line]) -> Int? {
  // A narrow gap may only follow a sentence or an overlong word, so wider ones are trusted first.
  wide = lines.filter(line => labels.possible_cuts(line).any(at => line.gap_before(at) > min_gap))
  starts = (if wide.is_empty() { lines } else { wide }).flat_map(starts_after_gaps).sorted()
  starts.get(starts.size / 2)
}

// The line to begin from, and what to expect of it.
type Anchor { index: Size, guide: Guide }

fn possible_starts(line: Line, aligned: Cut?) -> List<Int> {
  known = aligned else return starts_after_gaps(line)
  if known.has_both_sides(line) { [line.words[known.at].start] } else { [] }
}

// Picks the gap that most lines share, and of those the nearest to the usual one.
fn find_anchor(lines: [Line], aligned: [Cut?], usual: Guide) -> Anchor {
  claim result.index <= lines.size

  starts = List.filled_by(lines.size, index => possible_starts(lines[index], aligned[index]))
  var votes = Map<Int, Int>()
  for index, line in lines {
    for start in starts[index] { votes.increment(start) }
    votes.increment(line.start())
  }

  var best = Anchor { index: 0, guide: usual }, best_score = (0, 0)
  for index, line in lines {
    if usual.is_overrun_by(line) and line.widest_gap() == min_gap { continue }

    // One of several gaps may be near the usual one by chance, or may have set it.
    has_choice = labels.has_several_cuts(line) and labels.find_french(line) is none
    for start in starts[index] {
      // A gap this far to the left follows a label, such as `(a)`.
      if 3 * (start - usual.english_start) < usual.french_start - usual.english_start { continue }

      var support = 0
      for near in start - max_drift..=start + max_drift { support += votes.get(near) else 0 }
      distance = (start - usual.french_start).abs()
      if (support, -distance) > best_score {
        is_confirmed = support > 1 or (distance <= max_drift and not has_choice)
        best = Anchor { index, guide: Guide { ..usual, french_start: start, is_confirmed } }
        best_score = (support, -distance)
      }
    }
  }

  best
}

// Cuts a line, and moves the guide to where that line has its French.
fn cut_and_follow(line: Line, aligned: Cut?, edit guide: Guide, lists: WordLists) -> Cut {
  claim if aligned is some(known) { result == known } else { result.is_honest(line) }

  chosen = aligned else cut.choose(line, guide, lists)
  is_pushed = chosen.at == 1 and guide.is_overrun_by(line)
  if (chosen.is_at_gap(line) and not is_pushed) or (chosen.at == 0 and chosen.is_certain) {
    guide.french_start = line.words[chosen.at].start
  }

  guide.is_confirmed = true
  chosen
}

// Cuts each of a run of lines that has no blank one in it. `usual` is the whole notice's guide.
// `aligned` has the cuts that are already known, which are kept.
pub fn follow(lines: [Line], aligned: [Cut?], usual: Guide, lists: WordLists) -> List<Cut> {
  proved require cut.are_honest_or_missing(aligned, lines)
  claim cut.are_honest(result, lines)

  anchor = find_anchor(lines, aligned, usual)
  var cuts = List<Cut>(), guide = Guide { ..anchor.guide, is_confirmed: true }
  for index in reverse 0..anchor.index {
    invariant cuts.size == anchor.index - index
    invariant every done, chosen in cuts { chosen.is_honest(lines[anchor.index - 1 - done]) }

    cuts.push(cut_and_follow(lines[index], aligned[index], edit guide, lists))
  }

  cuts.reverse()

  guide = copy anchor.guide
  for index in anchor.index..lines.size {
    cuts.push(cut_and_follow(lines[index], aligned[index], edit guide, lists))
  }

  List.filled_by(cuts.size, index => Cut {
    at: cuts[index].at,
    is_certain: cuts[index].is_certain
      and not (index > 0
        and may_end_french(
          lines[index - 1],
          cuts[index - 1].at,
          lines[index],
          cuts[index].at,
          lists,
        )),
  })
}

// A short line that has lost its gap seems to be all English. One sign is that it ends a sentence,
// and the French above it is left without an end.
pub fn may_end_french(
  above: Line,
  above_cut: Size,
  line: Line,
  cut_at: Size,
  lists: WordLists,
) -> Bool {
  cut_at == line.words.size
    and above_cut < above.words.size
    and text_lines.ends_sentence(line.text())
    and not text_lines.ends_sentence(above.text())
    and lists.language_of(line.last().text) != :english
}
