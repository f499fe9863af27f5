# Notes

## Rules that must always hold
1. No word or label crosses into the other language where the columns are plain to see. A line whose division is a guess has its own doubt saying so, and one about typesetting doesn't count.
2. Paired paragraphs keep their order, and no word is lost or repeated.
3. A hyphen is removed only when the word lists support that reading alone.
4. A notice that is accepted typesets back to the same bytes, whichever lines are checked.
5. A word that's broken at a slash, a dash or a no-break hyphen loses nothing, gains no space, and has its own doubt.
6. No hyphen is ever removed from an address, and none at a line's end stays in one without a doubt.
7. Two clauses that are labelled alike in both columns never share a pair.
8. Nothing is joined over a missing page, and no page number, running head or footnote lands inside a pair that goes on.
9. A pair that a page leaves unfinished goes on, is followed by a clause that opens the next page's text, or has a doubt, if a later page has text.
10. Checking a line changes no word of the reading, and no doubt on another line.
11. A doubt that's checked is still shown, once.
12. No pair goes on past a page's last pair if that's an unfinished clause, labelled with digits or letters.
13. A heading that's right below an unfinished column, or that opens the next page's text after one, never passes without a doubt. Over a page, the doubt is the pair's.
14. Two items with a bullet or a footnote's sign alike in both columns never share a pair.

All of them hold across pages. A doubt that's checked still counts as the doubt that a rule asks for. README.md's limits say where a misread page gets past rule 9.

## Characters and typesetting
- Tab stops are every eight cells, and a form feed takes no room. A no-break space, or any other Unicode space, is part of its word if it stands alone between two characters. Anywhere else it's read as one plain space.
- Zero-width spaces and joiners, direction marks and byte-order marks are left out, of a notice and of a word list.
- The typesetter keeps indents, the gap's place on each line, blank lines, CR LF, form feeds that start a line, and the spacing of page numbers and running heads. It fills every line. Anything else has a doubt about typesetting, such as a tab, a trailing space, a line that stops short, or a character that was left out or read as a plain space.
- A sentence ends at `.`, `:`, `;`, `!` or `?`, and a quote or a footnote's mark may follow that.

## Broken words
- Lookups ignore case, the punctuation around a word, how an accent is encoded, the kind of apostrophe or hyphen, and `œ` against `oe`. They also ignore an English `'s` and a French elision such as `l'`, on the notice's word but not on a list's. Accents count.
- A compound is looked up whole, so `self-govern-/ment` needs `self-government` in the list. A no-break hyphen joins a compound too.
- A word that's broken at more than one hyphen, of which one may be a no-break hyphen, keeps them all and has the doubt about that, even if it's an address.
- A word is an address if, once all its pieces are joined up with their hyphens, it has `@`, or a full stop with a letter on each side. So `N.-` above `B.` isn't one.
- The slashes and dashes that a word may be broken at are `/`, `–` and `—`. A heading that ends in a broken word runs on to the centred line below. One of those characters or a no-break hyphen is ordinary text if it stands alone or ends a paragraph.

## Dividing a line
- Plain spacing decides a cut, even against the lists. But a word of the other language is a doubt if it's on a line with one column, or beside a gap of only two spaces.
- A pair is divided where its French lines up, however wide its other spaces are. An indent that both columns share counts as lining up. If it lines up in several places, the one with most lines wins, then the one that the rest of the notice shares, and then the one that the lists favour. A line is in doubt if that leaves a tie, or if the notice or the lists favour another place that cuts as many lines. So is every line of an edge that the lists are against on most lines.
- A pair's first line is in doubt if its French lines up with the next, but it has another gap where the French would begin if it were indented like the English, and the lists aren't against that gap.
- Where the French wanders, a pair is divided where its justified English ends. Failing that, a line's widest gap decides only if the others are a quarter as wide, or are plainly the space after a sentence. Otherwise the lists have to vouch for one gap, or the line is in doubt. Even then it's in doubt if that gap isn't at the French label, or if just one word speaks against a gap that's better placed: nearer where the French is expected, or wider on a lone line that's evenly spaced.
- A justified line in one column isn't cut for a word of the other language, but has the doubt.
- Paragraphs that both open with a label or a bullet each keep their own, however much space follows it. The French label is the one that repeats the English numbering, as `f)` does `(f)`. One that differs has to follow the line's first gap, at least a third of the way along, and both need two spaces after them. A cut that leaves the English ending in a copy of its label, spaced like it, is a doubt.
- A line of English alone is in doubt if it ends a sentence right below French that hasn't, unless only the English list has its last word.
- A paragraph with no gap to go by isn't cut, and is reported as unclear text.
- A page whose gap has moved is measured alone, and one that doesn't show its gap is taken to have that of the page before. Lines that open a later page with a small letter, and stand plainly in one column, belong to it, even if they're centred or have two spaces after a sentence.

## Pairs and shared text
- A label, a bullet or a sign begins a pair only with text after it in each column, which a no-break space may hold to it. The line has a doubt if it's right below a line of a pair that leaves both columns unfinished.
- The bullets are `•`, `·`, `‣`, `⁃`, `-`, `–`, `—` and each shape from U+25A0 to U+25FF. A sign is a superscript number, or `*`, `†` or `‡`, which may be repeated.
- A pair may also begin with no blank line above it, if both columns have ended a sentence and one has stopped well short.
- A paragraph with no partner is a pair with one side empty, and a doubt, so later pairs don't slip. Columns that are out of step, or seem to be swapped, stay in one pair with a doubt. A notice with no pair at all, even an empty one, has a doubt.
- A centred line is a heading, unless it belongs to a pair in one of these ways:
  - It opens a numbered or lettered clause in both columns, with no slash or dash before its French label.
  - It has a gap between the columns, with no slash or dash beside it, and the line above or below begins where one of its columns does. With such a gap and no such neighbour, it's a heading with a doubt.
  - It's right below a pair, and begins where the French does. Only a word of English puts that in doubt. Below unfinished French it may also begin further right, up to two cells further left, or where an indent explains it.
  - It's right below unfinished English, begins where that English or the text after its label does, ends before the place where the French last began, and isn't divided at a gap of its own. It has the doubt about its division if neither the spacing nor the lists vouch for it.
- A heading that touches a pair above it has the doubt that it may belong to a column, if either column is unfinished, even the shorter one.
- A line that has only two rules, at least two spaces apart, is one rule, printed with one space between them. They may be of different strokes, and say nothing of where the columns divide. Three on a line are ordinary text.
- A title's rules are right below it on its page, and begin and end just where its text does. It's printed as a pair, but is never unfinished, and its underline makes nothing a footnote. A line that a pair has gone on in may be unfinished, whatever is below it.
- Footnotes that are in two columns are reported as pairs. In a notice with pages, a line that has a footnote's mark in both columns doesn't stay in a pair of text that it touches.

## Pages
- Pages with no text are passed over, and line numbers run through the whole notice. A notice with no form feed at the start of a line has no page numbers or running heads. A rule isn't a page's first or last line of text, so a running head may be between two rules.
- A page number is only digits, which may be between two hyphens or dashes, or after `Page` in any case. A bare one that touches a pair on its own page has the doubt that it may belong to a column.
- If neighbouring pages both have numbers, each on the second has to be one more than one of those on the first. The first that isn't has the doubt that a page may be missing.
- Page numbers aside, a repeated first line is a running head only if it has a letter, doesn't end a sentence, and has a blank line or a rule right below it on its page. The TEXT of `--running-head` has to have a letter. Both comparisons ignore spacing, digits and how an accent is encoded, but not case or punctuation.
- A page's last pair, footnotes aside, goes on in the next page's first pair if an unfinished column resumes there with a small letter as its very first character. Only page numbers, running heads, rules and footnotes may lie between, and not a whole page of those. The later pair mustn't be a footnote or begin a clause, and no page may be missing. Nothing else goes on, and nor does that pair if the words could as well end one of these:
  - A clause among footnotes. That's the page's last pair, notes with a sign aside, if it's taken for a footnote though it's an unfinished clause that's labelled with digits or letters. A pair with no mark that touches a note counts as part of that note.
  - A pair above a foot. That's the pair of text next above, if it would go on but for a last pair that's one line and no clause. An item with a bullet counts as a clause.
- If a later page has text, these pairs are cut off: an unfinished last pair that doesn't go on, a clause among footnotes, and a pair above a foot. So is the page's very last pair if it would go on but for being taken for a footnote, unless it has a sign or `[1]` and is below a rule, or is one line and the text above it goes on. Each has the doubt "the page ends in mid-sentence, and nothing was joined to it" on its last line. But if a clause opens the next page, below nothing but page numbers, running heads and rules, the rule for a clause's doubt applies instead, as if the lines touched.
- A pair and the one that it goes on in are one pair, read and typeset as if their lines touched. It's printed where it begins, and what lay between follows in order.

## Output and checked lines
- The report has each doubt below its own block, and a checked one keeps its place. A `[?]` that the notice itself has stays. The report replaces control characters, and `--format columns` doesn't.
- The JSON gives each block's kind, such as `page_number` or `running_head`, and its first and last line. Its doubts are in the order of their lines, each with a reason, such as `in_address`, `unclear_space`, `maybe_same_clause`, `maybe_missing_page` or `unfinished_page`. A checked one moves from `doubts` to `checked`, which is there just when the option is given.
- The report's last line, `accepted` and the exit code go by the doubts that remain, in every format.
- The LINE of `--checked` is a whole number of 1 or more, however large. Naming a line twice, a line with no doubt or a line past the end checks nothing more.
- `--checked 1` checks "the notice has no paired paragraphs". But an empty notice has no line 1, so it keeps the doubt.
