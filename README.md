# columns

Some provincial notices survive only as fixed-width text, with English on the left and French on the right. `columns` turns such a notice back into paired paragraphs that an editor can reuse. It finds the gap between the columns, sets shared headings and footnotes apart, joins paragraphs that run over a page, and repairs broken words from your word lists.

Where it knows that it has guessed, it reports a **doubt** for you to check. It also has the older Python typesetter set the notice again, and lists where the older Python reader disagrees. A notice is **accepted** if no doubt remains and it typesets back to the same bytes. An accepted notice can still be misread, so see the [limits](#limits-that-can-spoil-an-accepted-notice) before you publish one.

## Reading a notice
Build the program first, which needs Python 3.11 or later. Keep out/columns.foreign beside it.

    stet release -o out/columns

You need the notice and a word list for each language, with one word on each line. All three are UTF-8. This is demo/notice.txt:

                          PUBLIC NOTICE / AVIS PUBLIC

    The ferry is closed by the gov-   Le traversier est fermé par le gouver-
    ernment until June, under by-     nement jusqu'en juin, selon l'arrêté
    law 12.*                          12.*

    During the repairs, the town may re-     La ville peut, chaque week-
    cover the deck of the ferry each week-   end, refaire le pont pendant
    end.                                     les travaux.

    ----------
    * Ferries Act / Loi sur les traversiers

This command reads it:

    out/columns demo/notice.txt --english demo/english.txt --french demo/french.txt

It prints this report:

    Heading (line 1)
          PUBLIC NOTICE / AVIS PUBLIC

    Pair (lines 3-5)
      EN  The ferry is closed by the government until June, under by-law 12.*
      FR  Le traversier est fermé par le gouvernement jusqu'en juin, selon l'arrêté 12.*

    Pair (lines 7-9)
      EN  During the repairs, the town may re-[?]cover the deck of the ferry each weekend.
      FR  La ville peut, chaque week-end, refaire le pont pendant les travaux.
      [?] line 7: "re-/cover": the word lists have it both with and without the hyphen, so that was kept

    Rule (line 11)
          ----------

    Footnote (line 12)
          * Ferries Act / Loi sur les traversiers

    Old reader: 7 differences
      line 1: it makes one pair, of "PUBLIC NOTIC" and "E / AVIS PUBLIC"
      lines 3-5, English: it has "bylaw" for "by-law"
      lines 7-9, English: it has "r cover" for "re-cover"
      lines 7-9, English: it has "w end." for "weekend."
      lines 7-9, French: it has "e-" for nothing
      lines 7-9, French: it has "weekeek- end," for "week-end,"
      lines 11-12: it makes one pair, of "---------* Ferries Act / Loi sur les traver" and "siers"

    1 doubt. The notice typesets back to the same bytes.

The English list has both `recover` and `re-cover`, so that hyphen is marked with `[?]`. When you've looked at the line and agree with how it was read, tick it off. The doubt is then shown with `[ok]`, its mark leaves the paragraph, and the notice is accepted.

    out/columns demo/notice.txt --english demo/english.txt --french demo/french.txt --checked 7

`--checked` may be repeated. It checks every doubt that's printed with that line's number, in either column or about a whole pair or page, so read them all first. A doubt about typesetting can't be checked.

For other programs, `--format json` gives the same reading with no marks in the text. `--format columns` gives the notice as it's typeset again. The notice may be `-`, for standard input.

| Exit code | Meaning |
|-|-|
| 0 | The notice is accepted. |
| 1 | The notice was read, and has doubts to check. |
| 2 | An option is wrong, a file can't be read, or columns.foreign is missing. |
| 3 | The Python code failed, or output was lost. |

## What a notice should look like
- Paired paragraphs begin on the same line, at least two spaces apart. The gap may move, and the columns may be justified.
- A line begins a new pair if both columns open with the same label, such as `1.`, `(2)`, `3(1)`, `(f)`, `f)` or `(iv)`, or with the same bullet or footnote's sign.
- Headings are centred on the page.
- A rule, such as `-----`, is drawn once or in each column. A pair of one line is a title if it's underlined exactly in each column.
- A footnote begins with a sign (`*`, `†`, `‡` or `¹`) or with `[1]`. Below a rule, it may also begin with `1`, `1.` or `(1)`.
- A form feed at the start of a line begins a page. A page number, such as `12`, `- 12 -` or `Page 12`, is its first or last line, and a running head is a first line that's repeated on another page. You can name any other first or last line as one with `--running-head TEXT`, which may be repeated.
- A pair is **unfinished** if a column hasn't ended its sentence. At the end of a page, it **goes on** if that column resumes with a small letter on the next. demo/pages.txt has an example, and demo/pages-report.txt is its report.

Anything else is still read, as well as it can be. NOTES.md has the finer rules.

## What's proved, and what's only tested
These things are **proved** of the report and the JSON, for every run that reads a notice and exits with 0 or 1:
- **No word is lost or repeated.** Pairs, headings and other blocks come in the order of their first lines, and each keeps the order of its own words. In a notice with no pages, no line is moved at all. The only visible thing that's ever left out is a hyphen that ends a line, though the report replaces characters that are unsafe to print.
- **Each line of a pair is divided in just one place,** with English to its left and French to its right. The line has a doubt if the reader knows that this is a guess, as it always is at a single space.
- **A hyphen is removed only if the word is listed without it, and isn't listed with it.** A column goes by its own language's list, and shared text by both. If the lists have the word both ways or neither way, or the paragraph ends there, the hyphen stays with a doubt. Only an unlisted one before a digit, as in `pre-1990`, needs no doubt.
- **A hyphen that ends a line in a web or e-mail address stays,** with a doubt. Telling an address is only tested.
- **A word that's broken at a slash, a dash or a no-break hyphen gains no space,** and has a doubt. That holds after a letter or a digit, and after `://`.
- **A line whose two sides open with the same label begins its pair.** Telling a label is only tested.
- **No pair is chosen to go on past an unfinished clause** that's labelled with digits or letters and is its page's last pair, notes with a sign aside. Telling such a clause, and joining just the chosen pairs, are only tested.
- **Each of those doubts is printed with its line's number,** and so is each that's raised about a page. If both columns have the same kind of doubt on one line, only one is proved to be listed. The exit code is 0 just if no doubt remains unchecked.
- **`--checked` changes no word, and neither adds a doubt nor drops one.** It checks just those on the lines that you name, apart from any about typesetting.

It's **checked on every run** that an accepted notice typesets back to the same bytes, and it's proved that exit code 0 can't skip that check.

The proofs don't say that the layout was read rightly, and they don't rule out a crash or a needless doubt. They rely on Stet's libraries for JSON and Unicode. These things are **only tested,** on worked cases and generated notices:
- Each line is divided in the right place or has a doubt, so that no word crosses into the other language unnoticed.
- Headings, footnotes, titles, rules and the starts of pairs are told apart, and have a doubt where they should.
- Pages, their numbers and their running heads are found, and the right pairs go on. Nothing is joined over a missing page, and a pair that's cut off has a doubt.
- A word that's broken at several hyphens keeps them all.
- The report has the right titles, ranges of lines, quoted words and last line, and each doubt is below its own block.
- The comparison with the old reader is right, and so is the Python in legacy/.

## Limits that can spoil an accepted notice
No real notice has been tried, and the layout above is our own choice. Each of these mistakes can happen with no doubt.

### A sentence can be cut off, or joined to the wrong text, at the end of a page
**A clause that's taken for a footnote can be cut off with no doubt, if a line such as the printer's name is below it.** This notice, with `␌` for its form feed, is accepted. The clause stops at "closed by", and the next pair reads "King's Printer the town."

    [1] The ferry is closed by    [1] Le traversier est fermé par

    King's Printer                Imprimeur du Roi
    ␌the town.                     la ville.

A pair is taken for a footnote if it opens with a sign or with `[1]`, or with a number below a rule that has a pair above it, or if it touches a footnote below a rule. Such a pair never goes on.

- The pair above it may take its last words, if it has a bullet, a sign, a bare number or no label, or if a note such as `1 S.C. 1999` follows it in two columns. So below a title with a single rule, `1. It is closed to:` and `● trucks of the` are taken for footnotes, and the title gets the next page's words.
- A page's foot, such as the printer's name, is noticed only if it's one line, isn't a clause, and the pair of text next above it would go on. A foot of two lines, or one below a heading, can be joined in place of the real pair. If the foot ends a sentence and the real pair wouldn't go on anyway, as when it resumes with a capital, that pair is cut off.
- A missing page shows only between two neighbouring pages that both have page numbers. A number inside a running head doesn't count. Otherwise a pair can be joined to the wrong page's text.
- `iv`, `Page 1 of 3`, a number in each column and a number between the text and a running head aren't page numbers. A line that's repeated at the foot, a head's second line and a head that's on just one page aren't running heads. Each is read as text, so at the top of a page it can be joined to the pair before, as `January 8, 2027   le 8 janvier 2027` is. `--running-head` mends that for a first or last line that has a letter.
- A year or an amount that's alone on a page's first or last line is taken for a page number. Titles such as `Form 1` and `Form 2` that open two pages are taken for a running head.
- A paragraph is left in two pairs if a page divides it between two sentences, after `s.`, `Mr.`, `:` or `;`, or after a sentence's opening words in square brackets, as in `$25. [The Minister]`.
- A table's row, a title that isn't underlined, or a definition such as `the amount due; (droit)` seems unfinished. It can go on if the next page begins with a small letter.
- A title of two lines, or one that isn't underlined exactly in each column, is an ordinary pair, and its rule can make footnotes of the clauses below. The other way round, a line of text is a title if two rules happen to fit it, and then its page can cut it off.
- The second paragraph of a footnote in two columns is ordinary text if a blank line is above it, so it can be joined to the next page. A footnote that runs over a page is left in two pieces.
- A file that's cut short at the end of a line has no doubt, even in mid-sentence.

### A word can land in the wrong language
- Where the spacing allows two divisions and the lists allow only one, that one is usually trusted. So a word that both languages use, and only one list has, can mislead the reader.
- If a short line has lost its gap, its French is read as English. That has a doubt if only the French list has one of the words, or if the line ends a sentence and leaves the French unfinished. A name after a finished sentence may have none.
- Shared text that has a gap near the columns' own can be cut in two, as a centred `SCHEDULE    A` can, or a footnote's second citation after two spaces.
- On rare lines, a wrong division looks plain by chance. Spaces may line up all the way down a short pair whose real gap wanders or is indented, which we've seen only in justified text. Or English may open with a number and repeat it after a gap, as a French label would. The lists catch that only if they know a word that would cross.

### A broken word can be repaired wrongly
- Only a whole entry in a list counts. `black-/bird` becomes `blackbird` if that's listed and `black-bird` isn't, though both halves are. A listed `co-owner's` doesn't protect `co-/owner`, which loses its hyphen if `coowner` is listed.
- A hyphen that's left hanging goes if the two words spell a third, so `a ten-/or twenty-year term` becomes `a tenor twenty-year term`.
- A capital after the hyphen counts for nothing, so `Black-/Smith` becomes `BlackSmith` if `blacksmith` is listed.
- An unlisted hyphen before a digit stays. So in a notice with no form feeds, `govern-` above a page number can become `govern-12`.
- An address that's broken after `.`, `@`, `--` or a `//` with no colon is read as two words, with a space between them. Each is then judged alone, so `example.` above `org/on-` above `line` can lose its hyphen.
- A slash or a dash that follows other punctuation, as in `(a)/`, gains a space. So does an elision, and `l'` above `article` becomes `l' article`.
- A word that's broken at a slash or a dash stays in two if the next line is taken for a new paragraph, as when `pp. 12–` in a footnote is above `15` at the margin.

### A heading or a footnote can be misplaced
- A heading at the left margin becomes part of a pair that it touches. So can a short centred one that happens to begin about where the French does, or exactly where unfinished English does.
- Below English that only seems finished, as after `Mr.` or `:`, a last line that's centred by chance can become a heading.
- A centred heading right below a shared footnote becomes part of it.
- Below a rule, a shared footnote is cut in two where one of its lines begins with a number, as `30 days.` does.
- Notes in two columns that are marked `1` and `2`, or `a` and `b`, run together if they touch.
- A sign that's closed up to its text, as in `¹See`, begins a pair below another note or a bulleted item, even in mid-sentence. In a notice with no pages, the first such note stays in a pair of text that it touches.

### Paragraphs can be split or run together
- A cross-reference that happens to open both columns begins a pair, and so does an initial or an area code, as in `J. Smith` or `(506) 555-1234`. That has no doubt if either column above is empty or seems to end a sentence, as it does with `s.` or `par.`
- A label that differs between the columns, a bare number or a number of four digits doesn't begin a pair by itself. Nor does `(ab)`, `(xl)`, `§2`, `1-2.`, a bullet that NOTES.md doesn't list, or one with no space after it.
- A paragraph that only its indent sets off stays in the pair above, unless a line there stops well short.
- A blank line in mid-sentence, as in a double-spaced typescript, begins a pair. So does a form's blank, `________`, that's alone on its line in both columns.

A difference from the old reader may point to one of these mistakes, but it's only listed, and never stops a notice from being accepted.

## Other limits
Some notices can never be accepted, because they have a doubt about typesetting. What `--format columns` prints then differs from the notice.
- The typesetter sets only single spaces, so it can't give back justified text or a wider space after a label.
- It doesn't break a word at a slash, a dash or a no-break hyphen, or leave out a file's last newline.
- It sets a pair that goes on in columns of one width, though they may be wider on one of its pages.
- Line numbers between the columns, as in a bill, land in the English, and have only this doubt.

These mistakes come with a doubt of their own:
- A line may be divided wrongly if a number or a name has a gap on each side, or if it has lost its gap. On a clause's first line, the French label can then be read as English, and the clause stays in the pair above.
- Any word with a full stop between two letters counts as an address, so a lost space, as in `closed.The`, can give a needless doubt.
- A word that really ends in a slash or a dash, as `example.org/` may, is still joined to the next line with no space.
- A line of English that's centred by chance may become a heading, unless it begins exactly where the unfinished English above it does, or the text after its label, and isn't divided at a gap of its own. At the top of a page it may do so anyway.
- A sentence isn't joined over a page if it resumes with a capital, a digit or a bracket in every unfinished column, after a page with no pair, or in text whose gap can't be found. Nor is it if a real footnote such as `1. Ferries Act` ends its page with no full stop, or if it has just one line on its page, below a title that isn't underlined.

A 10 MB notice takes about 10 seconds and 500 MB. One pair that runs over 100,000 pages, at that size, takes about 16 seconds and 950 MB.
