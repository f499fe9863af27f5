# Notes

## Rules that must always hold
1. No word or label crosses into the other language where the columns are plain to see. A line whose division is a guess has its own doubt saying so, and one about typesetting doesn't count.
2. Paired paragraphs keep their order, and no word is lost or repeated.
3. A hyphen is removed only when the word lists support that reading alone.
4. A notice that is accepted typesets back to the same bytes, whichever lines are checked.
5. A word that's broken at a slash, a dash or a no-break hyphen loses nothing, gains no space, and has its own doubt.
6. No hyphen is ever removed from an address, and none at a line's end stays in one without a doubt.
7. Two clauses that are labelled alike in both columns never share a pair.
8. Nothing is joined over a missing page, and no page number, running head or footnote lands inside a pair that goes on.
9. A pair that a page leaves unfinished goes on, is followed by a clause that opens the next page's text, or has a doubt, if a later page has text.
10. Checking a line changes no word of the reading, and no doubt on another line.
11. A doubt that's checked is still shown, once.
12. No pair goes on past a page's last pair if that's an unfinished clause, labelled with digits or letters.
13. A heading that's right below an unfinished column, or that opens the next page's text after one, never passes without a doubt. Over a page, the doubt is the pair's.
14. Two items with a bullet or a footnote's sign alike in both columns never share a pair.

All of them hold across pages. A doubt that's checked still counts as the doubt that a rule asks for.

## Other rules
- A hyphen stays, with a doubt, if the lists have the word both ways or neither way, or if the word is broken at more than one hyphen, of which one may be a no-break hyphen. So does one that ends a paragraph.
- A word is an address if, once all its pieces are joined up with their hyphens, it has `@`, or a full stop with a letter on each side. So `N.-` above `B.` isn't one. A hyphen that ends a line inside one stays, whatever the lists say, with the doubt about addresses. If it's broken at more than one hyphen, it has the doubt about that instead.
- Outside an address, an unlisted hyphen before a digit stays with no doubt, after a word as after a number: `pre-/1990`, `2026-/2027`.
- A compound is looked up whole, so `self-govern-/ment` needs `self-government` in the list. A list doesn't support one by having both halves. A no-break hyphen joins a compound too.
- Where a line ends in `://`, or in a letter or a digit and then one `/`, `–`, `—` or no-break hyphen, the next line of its paragraph follows with no space, and with a doubt. A heading that ends so goes on to the centred line below. Otherwise such a character is ordinary text, as when it stands alone, follows other punctuation or ends a paragraph.
- Lookups ignore case, how an accent is encoded, the kind of apostrophe or hyphen, and `œ` against `oe`. They also ignore an English `'s` and a French elision such as `l'`, on the notice's word but not on a list's, so a listed `co-owner's` doesn't support `co-owner`. Accents count.
- Plain spacing decides a cut, even against the lists. But a word of the other language is a doubt if it's on a line with one column, or beside a gap of only two spaces.
- If the spacing allows two divisions and the lists allow only one, that one isn't a guess, except as the rules below say.
- A pair is divided where its French lines up, however wide its other spaces are. An indent that both columns share counts as lining up. If it lines up in several places, the one with most lines wins, then the one that the rest of the notice shares, and then the one that the lists favour. A line is in doubt if that leaves a tie, or if the notice or the lists favour another place that cuts as many lines. So is every line of an edge that the lists are against on most lines.
- Spaces that line up by chance are taken for the gap, though on rare lines that gives a wrong division with no doubt.
- Where the French wanders, a pair is divided where its justified English ends. Failing that, a line's widest gap decides only if the others are a quarter as wide, or are plainly the space after a sentence. Otherwise the lists have to vouch for one gap, or the line is in doubt.
- A list may lack a word that both languages use. So where the French wanders, a cut that the lists chose is in doubt if it isn't at the French label, or if just one word speaks against a gap that's better placed: nearer where the French is expected, or wider on a lone line that's evenly spaced. A justified line in one column isn't cut for a word of the other language, but has the doubt.
- A pair's first line is in doubt if its French lines up with the next, but it has another gap where the French would begin if it were indented like the English, and the lists aren't against that gap.
- Paragraphs that both open with a clause label each keep their own, however much space follows it. A bullet counts as a label. The French label is the one that repeats the English numbering, as `f)` does `(f)`. One that differs has to follow the line's first gap, at least a third of the way along, and both need two spaces after them. A cut that leaves the English ending in a copy of its label, spaced like it, is a doubt.
- A line of English alone is in doubt if it ends a sentence right below French that hasn't, unless only the English list has its last word.
- A cut at a single space is always a doubt. A paragraph with no gap to go by isn't cut, and is reported as unclear text.
- A line that opens a numbered or lettered clause in both columns isn't a heading, even if it's centred, unless a slash or a dash comes before its French label.
- A centred line that has a gap between the columns, with no stroke or dash beside it, is part of a pair if the line above or below begins where one of its columns does. Otherwise it's a heading, with a doubt.
- A centred line right below unfinished French goes on with it, unless it begins more than two cells further left and no indent explains that. Then it's a heading, with a doubt. A footnote's mark may follow the stop that finishes a sentence.
- A centred line right below unfinished English goes on with it, if it begins where that English or the text after its label does, and ends before the place where the French last began. It has the doubt about its division if neither the spacing nor the lists vouch for it. But one that's divided at a gap of its own may hold both languages, so it's read like any other centred line.
- A heading that touches a pair above it has the doubt that it may belong to a column, if either column of that pair is unfinished, even the shorter one.
- A short line right below a pair is French if it begins where the French does, even if it's centred. Only a word of English puts that in doubt.
- Notices are taken to have the layout that README.md describes. So a heading at the left margin is part of a pair that it touches.
- A paragraph with no partner is a pair with one side empty, and a doubt. So later pairs don't slip.
- A line begins a pair if both columns open with the same label or bullet, each with text after it, even after a no-break space. For this, a bare number isn't a label, nor is a year, which is any number of four digits, as in `2027.` or `(1973)`. The line has a doubt if it's right below a line of a pair that has text in both columns and ends a sentence in neither. `:` and `;` end one too.
- The bullets are `•`, `·`, `‣`, `⁃`, `-`, `–`, `—` and each shape from U+25A0 to U+25FF. A footnote's sign acts as one: a superscript number, or `*`, `†` or `‡`, which may be repeated.
- A sign that's closed up to its text in both columns, as in `¹See`, begins a pair below another such line or an item with a bullet or a sign. That has no doubt. A bullet that's closed up is part of its word.
- A pair may also begin with no blank line above it, if both columns have ended a sentence and one has stopped well short.
- Columns that are out of step stay in one pair, with a doubt. So do columns that seem to be swapped.
- A line that has only two rules, at least two spaces apart, is one rule, printed with one space between them. They may be of different strokes, and say nothing of where the columns divide. Three on a line are ordinary text.
- A one-line pair is a title if a rule is right below it in each column, on its page, beginning and ending just where its text does. A title is never unfinished, and its underline makes nothing a footnote. But a line that a pair has gone on in may be unfinished, whatever is below it.
- Footnotes that are in two columns are reported as pairs.
- A notice with no pair at all, even an empty one, has a doubt.
- A difference from the old reader is listed, and isn't a doubt.
- The typesetter keeps indents, the gap's place on each line, blank lines and CR LF. It fills every line, with single spaces. So double spaces, tabs, trailing spaces, a line that stops short, a byte-order mark or a missing last newline are read, but with a doubt.
- Tab stops are every eight cells. A form feed takes no room, and one that doesn't start a line has a doubt about typesetting. A no-break space, or any other Unicode space, is part of its word if it stands alone between two characters. Anywhere else it's read as one plain space, with a doubt about typesetting.
- Zero-width spaces and joiners, direction marks and byte-order marks are left out, of a notice and of a word list. In a notice, that gives a doubt about typesetting.
- The report replaces control characters. `--format columns` doesn't.

## Pages
- A form feed that starts a line begins a page, and pages with no text are passed over. Line numbers run through the whole notice, and the gap may move between pages. A notice with no such form feed has no page numbers or running heads.
- A rule isn't a page's first or last line of text, so a running head may be between two rules.
- A page's first or last line of text is a page number if it's only digits, which may be between two hyphens or dashes, or after `Page` in any case. A bare one that touches a pair on its own page has the doubt that it may belong to a column. If neighbouring pages both have numbers, and the second isn't one more, it has the doubt that a page may be missing. On a page with two numbers, each has to be one more than one of those on the page before, and the first that isn't has the doubt.
- Page numbers aside, a page's first line of text is a running head if another page's has the same words, it has a letter and doesn't end a sentence, and a blank line or a rule is right below it on its page. So is a first or last line that `--running-head` names. Both comparisons ignore spacing, digits and how an accent is encoded, but not case or punctuation.
- A page's last pair, footnotes aside, is unfinished if either column has text that hasn't ended a sentence. It goes on in the next page's first pair if an unfinished column resumes there with a small letter as its very first character, only page numbers, running heads, rules and footnotes lie between, the later pair doesn't begin a clause, and no page may be missing. Nothing else goes on over a page.
- A pair doesn't go on over a page that has only a number, a running head, rules or footnotes, since what that page held may have been lost. It has the doubt.
- A pair is taken for a footnote if it opens with a sign (`*`, `†`, `‡` or a superscript number) or with `[1]`, or with a number below a rule that has a pair above it on its page. So is one that touches a footnote below a rule. It never goes on. But if it's unfinished, and the next page seems to resume it, it has the cut-off doubt, unless it has a sign and is below a rule, or is one line and the text above it goes on.
- If a page's last pair, notes with a sign aside, is taken for a footnote though it's an unfinished clause that's labelled with digits or letters, nothing goes on from that page. That pair is then doubted like any unfinished one, and so is the text above it. A pair with no mark that touches a note counts as part of that note.
- Where a page's last pair, footnotes aside, is one line and no clause, and the pair of text next above it would go on but for it, neither goes on. Each of the two that's unfinished has the cut-off doubt. An item with a bullet counts as a clause.
- A pair and the one that it goes on in are one pair, read and typeset as if their lines touched. It's printed where it begins, and what lay between follows in order. Each doubt is printed below its own block, and the JSON has the doubts in the order of their lines.
- An unfinished pair that doesn't go on has the cut-off doubt, "the page ends in mid-sentence, and nothing was joined to it", on its last line, if a later page has text. If the next page's first pair begins a clause, and nothing but page numbers, running heads and rules comes before it on its page, the rule for a clause's doubt applies instead, as if the lines touched.
- A page whose gap has moved is measured alone, and one that doesn't show its gap is taken to have that of the page before. Lines that open a later page with a small letter, and stand plainly in one column, belong to it, even if they're centred or have two spaces after a sentence.
- In a notice with pages, a line that has a footnote's mark in both columns doesn't stay in a pair of text that it touches.
- Form feeds that start a line, page numbers and running heads typeset back as they stood, whatever their spacing.

## Checked lines
- `--checked LINE` checks each doubt that's printed with that number, in either column, but for those about typesetting. That includes a doubt about a whole pair or a page.
- A doubt about typesetting is never checked. So a notice with double spaces, or with a word that's broken at a slash, still exits with 1 when every line is.
- `--checked 1` checks "the notice has no paired paragraphs". But an empty notice has no line 1, so it keeps the doubt.
- LINE is a whole number of 1 or more, however large. Naming a line twice, a line with no doubt or a line past the end checks nothing more.
- In the report, a checked doubt keeps its place, with `[ok]` for `[?]`, and its mark is left out of the paragraph. A `[?]` that the notice itself has stays.
- In the JSON, it moves from `doubts` to `checked`, which is there just when the option is given.
- The report's last line, `accepted` and the exit code go by the doubts that remain, in every format.
