# columns

Recovers paired paragraphs from a notice that survives only as fixed-width text, with English on the left and French on the right. It follows the gap between the columns as it shifts, separates shared headings and footnotes, and repairs broken words from your word lists. Then it compares its reading with the older Python reader's, and has the older Python typesetter set the notice again. Both of those are in legacy/.

## Running it
Building needs Python 3.11 or later. Keep out/columns.foreign beside the program.

    stet release -o out/columns
    out/columns demo/notice.txt --english demo/english.txt --french demo/french.txt

These lines of the demo

    During the repairs, the town may re-     La ville peut, chaque week-
    cover the deck of the ferry each week-   end, refaire le pont pendant
    end.                                     les travaux.

are read as follows. demo/report.txt has the whole output.

    Pair (lines 7-9)
      EN  During the repairs, the town may re-[?]cover the deck of the ferry each weekend.
      FR  La ville peut, chaque week-end, refaire le pont pendant les travaux.
      [?] line 7: "re-/cover": the word lists have it both with and without the hyphen, so that was kept

`--format json` gives the same with no marks in the text, and `--format columns` gives the notice as it's typeset again. The notice may be `-`, for standard input. All files are UTF-8, and a word list has one word on each line.

| Exit code | Meaning |
|-|-|
| 0 | Accepted, with no doubt left to check |
| 1 | Read, with doubts for an editor to check |
| 2 | A wrong option, a file that can't be read, or no columns.foreign |
| 3 | The Python code failed, or output was lost |

## Ticking off a line
When you've looked at a line and agree with how it was read, name it with `--checked LINE`. LINE is the number that its doubt is printed with, and the option may be repeated.

    out/columns demo/notice.txt --english demo/english.txt --french demo/french.txt --checked 7

The doubt is still shown, but its mark is gone from the paragraph. No other remains, so the demo is accepted and exits with 0.

    Pair (lines 7-9)
      EN  During the repairs, the town may re-cover the deck of the ferry each weekend.
      FR  La ville peut, chaque week-end, refaire le pont pendant les travaux.
      [ok] line 7: "re-/cover": the word lists have it both with and without the hyphen, so that was kept

- Each doubt about how that line was read is checked, in either column. A few are about a whole pair, as when its columns are out of step, so read all of those under the line's number first.
- In the JSON, checked doubts move from `doubts` to `checked`, which is there only if the option is given.
- The report's last line, `accepted` and the exit code go by the doubts that remain.
- **A doubt about typesetting can't be checked,** since a notice is accepted only if it typesets back to the same bytes.

## What a notice looks like
- Paired paragraphs begin on the same line, at least two spaces apart. The gap may move between pairs and within one.
- Both paragraphs may open with a clause label, such as `1.`, `(2)`, `3(1)`, `(f)`, `f)` or `(iv)`, with any space after it. A line that has the same label or bullet in both columns begins a pair, even with no blank line above it.
- The bullets are `•`, `·`, `‣`, `⁃`, a hyphen, a dash, and the shapes from U+25A0 to U+25FF, such as `●` and `▪`. A footnote's sign, such as `†`, `**` or `¹`, begins a pair as they do.
- Columns may be justified. If the French begins at one place on every line, wider spaces inside a column don't move the division.
- Headings are centred on the page.
- A rule, such as `-----`, is drawn once or in each column.
- A pair of one line is a title if a rule is right below it in each column, beginning and ending just where its text does. It's printed as a pair, but is never unfinished, and its underline makes nothing a footnote.
- A footnote begins with `*`, `†`, `‡`, `¹` or `[1]`. Below a rule, it may also begin with `1`, `1.` or `(1)`.

Anything else is still read, as well as it can be. NOTES.md has the finer rules.

The typesetter only sets single spaces. So a notice with wider ones, after a label or between words, has a doubt about typesetting and exits with 1.

**Some lines can be divided in two places,** as when a number or a name has a gap on each side, and neither the other lines nor the word lists settle it:

    The fee is     25  Le droit est
    The tax is     30  La taxe est

The division is then a guess, and a word may be in the wrong language. Each such line has its own doubt: "it isn't clear where the English ends and the French begins".

**Three other readings have their own doubts:**

| Where | What's done | Reason in the JSON |
|-|-|-|
| A hyphen ends a line inside a web or e-mail address | It stays, whatever the lists say: `example.org/on-[?]line` | `in_address` |
| A word is broken at `/`, `–`, `—` or a no-break hyphen | It's joined with no space: `and/[?]or`. The typesetter doesn't break words there, so its doubt is given too | `unclear_space` |
| A clause begins right below two unfinished sentences | It begins a pair, though its label may be a cross-reference | `maybe_same_clause` |

## Notices of several pages
A form feed that starts a line begins a page. This is demo/pages.txt, with `␌` for its form feed, which takes no room:

    The Royal Gazette             Gazette royale

    The ferry to the island       Le traversier de la ville
    is closed by the govern-      est fermé par le gouverne-

                             - 12 -
    ␌The Royal Gazette                Gazette royale

    ment until June.                 ment jusqu'en juin.

                             - 13 -

It's accepted, and read as follows. A pair that goes on is printed where it begins, and what lay between follows it.

    Running head (line 1)
          The Royal Gazette Gazette royale

    Pair (lines 3-9)
      EN  The ferry to the island is closed by the government until June.
      FR  Le traversier de la ville est fermé par le gouvernement jusqu'en juin.

    Page number (line 6)
          - 12 -

    Running head (line 7)
          The Royal Gazette Gazette royale

    Page number (line 11)
          - 13 -

- A **page number** is a page's first or last line, if that's only a number, as in `12`, `- 12 -` or `Page 12`.
- A **running head** is a first line that another page has too, if it doesn't end a sentence and has a blank line or a rule below it. `--running-head TEXT`, which may be repeated, names any other first or last line. Spacing and digits are ignored, and TEXT has to have a letter.
- A page's last pair **goes on** in the next page's first if a column that hasn't ended a sentence resumes with a small letter. Only page numbers, running heads, rules and footnotes may lie between. It doesn't go on in a clause, or where a page may be missing.
- **Nothing goes on if the words could end either of two pairs.** That's so if the page ends in an unfinished clause that could be a footnote, or in one line, such as the printer's name, below a pair that would go on but for it. Each of the two is doubted if it's unfinished.

The JSON's kinds are `page_number` and `running_head`, and pages have two doubts of their own:

| Where | The doubt | Reason in the JSON |
|-|-|-|
| A page's number isn't one more than that of the page before | "the page numbers don't follow on, so a page may be missing" | `maybe_missing_page` |
| An unfinished pair doesn't go on, and no clause opens the next page's text | "the page ends in mid-sentence, and nothing was joined to it" | `unfinished_page` |

## What's proved, checked and tested
**Proved,** of the report and the JSON, for any run that reads a notice and exits with 0 or 1. It all holds for a pair that goes on over pages, too.

*Words and their order*
- The paragraphs, headings and other blocks have every word of the notice once. They come in the order of their first lines, and each keeps the order of its own lines and words. In a notice with no pages, no line is moved at all. The JSON gives each block's first and last line.
- The only visible part of a word that's ever left out is a hyphen that ends a line. Zero-width spaces and the like are left out too, and no-break spaces that pad a line are read as plain ones. The report replaces characters that are unsafe to print.

*Columns and clauses*
- Each line of a pair is divided in just one place. The words to its left are printed as English and the rest as French.
- If the reader knows that such a division is a guess, the line has a doubt. A division at a single space always has one.
- A line whose two sides open with the same label is always the first of its pair. Telling a label, a bullet or a sign, and when a new clause is in doubt, is only tested.
- A pair is never chosen to go on past a page's last pair, notes with a sign aside, if that's an unfinished clause that's labelled with digits or letters. Telling such a clause from a title or a finished one, and that only the chosen pairs are joined, is only tested.

*Words that are broken at the end of a line*
- A hyphen is removed only if the word is listed without it, and isn't listed with it. If such a hyphen stays, it has a doubt.
- A column goes by its own language's list, and shared text by both. Lookups ignore capitals and the punctuation around a word, and an English `'s` or a French elision such as `l'` needn't be listed.
- A compound that's on two lines is looked up whole. It's only tested that one broken at several hyphens keeps them all.
- If the lists have the word both ways or neither way, the hyphen stays, with a doubt. But an unlisted one before a digit, as in `pre-1990`, needs no doubt. A hyphen that ends a paragraph stays, with a doubt.
- Each hyphen that ends a line inside a web or e-mail address stays, with a doubt. Telling an address is only tested.
- A word that's broken at `/`, `–`, `—` or a no-break hyphen, after a letter or a digit, keeps that character. So does one that's broken after `://`. It's joined to its paragraph's next line with no space, and has a doubt. Two lines run together only there, or at a hyphen.
- Where such a break between two lines is in doubt, the report marks it with `[?]`, unless the upper line is checked.

*Doubts*
- Each of those doubts, and each one that's raised about a page, is printed with its own line's number. If both columns have the same kind of doubt on one line, only one of the two is proved to be listed.
- The exit code is 1 if any doubt remains unchecked, and 0 if none does.
- `--checked` changes no word of the reading, and neither adds a doubt nor drops one.
- It checks the doubts on those lines of the notice that you name, apart from any about typesetting, and no others. Each is still printed once: with `[ok]` in the report, or under `checked` in the JSON.

**The proofs don't say that the layout was read rightly:** where a line divides, what's a heading or a footnote, or where a paragraph ends. So an accepted notice can still be misread, as the limits below show. Nor do they rule out a crash or a needless doubt. They rely on Stet's libraries for JSON, and for what Unicode counts as a letter or as the same word.

**Checked on every run**
- A notice is accepted only if the typesetter gives back the same bytes. It's proved that exit code 0 can't skip that check, whichever lines are ticked off. With exit code 1, what `--format columns` prints may differ from the notice.

**Only tested**
- That each cut is in the *right* place, so that no word crosses into the other language, and that headings, footnotes and the starts of pairs are told apart. These are judgements from spacing and the word lists. Of 300 notices generated from known paragraphs, at least 295 are accepted, and each one accepted is read exactly. With the gap closed up on one line, none is accepted.
- That labels and justified text stay in their columns, and that the reader knows when it's guessing. This is tried on 300 generated notices in each of several layouts, and every line is divided rightly or doubted. Clauses with a straight gap get no such doubt, even without word lists. With the lists, at most 3 of the notices of justified paragraphs with a straight gap do.
- The same with lists like an editor's, which lack names and a fifth of the other words, and share `public`, `section` and `a`. Every line is still divided rightly or doubted, and no word of a clause with a straight gap moves. Up to one notice in six gets the division doubt, or about a third if justified paragraphs have a wandering gap. For 300 typeset notices, the report and the JSON have exactly the text and the hyphen doubts that a plain model gives.
- That a quotation set in from both margins stays a pair, that a heading right below a pair stays out of it, and that a clause with no partner isn't cut. Each is read rightly or doubted in 300 generated notices.
- That each clause begins a pair and has just the doubt that it should, in 500 generated lists, and that packed clauses stay apart in 300 notices of each of four layouts.
- That items with each bullet and sign stay apart, in 1,170 generated lists.
- That a centred line stays with the unfinished English that it hangs below, in generated nested clauses, and that a heading below an unfinished column has a doubt, wherever it begins.
- Which hyphens stay in words and addresses that are broken in several places, and with which doubt, in 2,000 generated paragraphs.
- That a rule drawn in each column acts as a single one does and typesets back, in 100 generated notices.
- Finding pages, their numbers and their running heads, which pairs go on, and when a page has a doubt. So it's only tested that nothing is joined over a missing page, that no page number, running head or footnote lands in a pair that goes on, and that an unfinished pair is never left silently. 600 generated notices of several pages, half with a gap that moves, have exactly the blocks and the page doubts that a plain model gives, and typeset back.
- That neither a title nor a line at a page's foot takes another pair's last words, that an underline makes no footnote, and that an unfinished pair has a doubt if shared text opens the next page. These are tried on pages that are put together at random, and page numbers on runs of up to hundreds of digits.
- That a checked doubt keeps its place in the report, that the last line counts those that remain, and which values of `--checked` are refused. With lines checked at random, 100 generated notices match a plain model, and 100 of several pages differ from their unchecked reports only in the marks and the last line.
- Measuring where each word stands on its line, and the doubts about pairing, shared text and which line typesets differently.
- The report's titles, ranges of lines and last line, the word that a doubt quotes, and which block a doubt is printed below.
- The comparison with the old reader, and all the Python.

## Limits
No real notice has been tried, and the layout above is our own choice. A heading at the left margin becomes part of a pair that it touches. A difference from the old reader is only listed, so it never stops a notice from being accepted. A file that's cut short at the end of a line has no doubt, even in mid-sentence. One that only lacks its last newline exits with 1, whatever is checked.

**Hyphens.** These have no doubt:
- Only a whole entry in a list counts. `black-/bird` becomes `blackbird` if that's listed and `black-bird` isn't, though both halves are.
- A listed `co-owner's` doesn't protect `co-/owner`, which loses its hyphen if `coowner` is listed.
- Outside an address, an unlisted hyphen before a digit stays. So in a notice with no form feeds, `govern-` above a page number can become `govern-12`.
- A hyphen that's left hanging goes if the two words spell a third: `a ten-/or twenty-year term` becomes `a tenor twenty-year term`.
- A capital after the hyphen counts for nothing: `Black-/Smith` becomes `BlackSmith` if `blacksmith` is listed.

**Addresses.** Any word with a full stop between two letters counts, so a lost space, as in `closed.The`, can give a needless doubt. An address that's broken after `.`, `@`, `--` or a `//` with no colon before it is read as two words with a space between them, which may have no doubt. Each is then judged alone, so `example.` above `org/on-` above `line` can lose its hyphen.

**Slashes and dashes.** Leaving the space out is a guess. It's wrong if a word really ends there, as `example.org/` may, but it always has its doubt. A slash or a dash that follows other punctuation, as in `(a)/`, gets a space and no doubt. Nor is there a doubt if the next line is taken for a new paragraph, as when `pp. 12–` in a footnote is above `15` at the margin. An elision that ends a line gains a space, with no doubt: `l'` above `article` becomes `l' article`.

**Clauses.** A cross-reference that happens to open both columns begins a pair. That has no doubt if either column above is empty or seems to end a sentence, as it does with `s.` or `par.` An initial or an area code counts as a label too, as in `J. Smith` or `(506) 555-1234`. A label that differs between the columns, a bare number or a number of four digits doesn't begin a pair by itself. Nor does `(ab)`, `(xl)`, `§2`, `1-2.`, a bullet that isn't listed above, or one with no space after it. If a clause's first line is divided in the wrong place, as it may be if it has lost its gap, the French label can be read as English. The clause then stays in the pair above, with the doubt about its division.

**Paragraphs.** These have no doubt. A paragraph that only its indent sets off stays in the pair above, unless a line there stops well short. A blank line in mid-sentence, as in a double-spaced typescript, begins a pair. So does a form's blank, `________`, that's alone on its line in both columns.

**Titles.** A title has to be one line, and underlined exactly in each column. Any other is an ordinary pair, which is unfinished if it has no full stop, and its rule can make footnotes of the clauses below. The other way round, a line of text is a title if two rules happen to fit it, and then has no doubt if its page cuts it off.

**Headings.** A centred line goes on with unfinished English only if it begins exactly where that English or the text after its label does, and isn't divided at a gap of its own. Otherwise it may be a heading, with a doubt. At the top of a page it may be a heading too, and then the pair has the doubt. A real heading that happens to line up so, and ends before the French, is read as English, and may have no doubt. Below English that only seems finished, as after `Mr.` or `:`, a centred last line can become a heading with no doubt.

**Footnotes.** These may have no doubt:
- Below a rule, a shared footnote is cut in two where one of its lines begins with a number, as `30 days.` does.
- Notes in two columns that are marked `1` and `2`, or `a` and `b`, run together if they touch.
- A centred heading right below a shared footnote becomes part of it.
- A sign that's closed up to its text, as in `¹See`, begins a pair below another note or a bulleted item, even if it's only part of a sentence. In a notice with no pages, the first such note stays in a pair of text that it touches.

**Divisions.** Where the spacing allows two and the lists allow only one, that one usually has no doubt. So a word that both languages use, and only one list has, can mislead the reader.

If a short line has lost its gap altogether, its French words are read as English. That has a doubt if only the French list has one of them, or if the line ends a sentence and leaves the French unfinished. Otherwise it may have none, as with a name that follows a finished sentence.

Shared text that has a gap near the columns' own can be cut into English and French with no doubt, as a centred `SCHEDULE    A` can, or a footnote's second citation after two spaces. Line numbers between the columns, as in a bill, land in the English, with only a doubt about typesetting.

A short heading, such as a name or a number, can happen to begin about where the French does. With no blank line above it, it's then read as the end of that French, and may have no doubt.

A wrong division can also look plain by chance, and then has no doubt. Spaces may line up all the way down a short pair whose real gap wanders or is indented, or English may open with a number and repeat it after a gap, just as a French label would. The lists catch that only if they know a word that would cross. In one-off runs of 3,000 notices of justified paragraphs with a wandering gap, that happened to 1 with full lists, 3 with an editor's and 10 with next to none. It happened to none in nine other layouts, with any of those lists.

**Pages.** These guesses can be wrong with no doubt:
- A missing page shows only between two neighbouring pages that both have page numbers. A number inside a running head doesn't count. Without those, a pair can be joined to the wrong page's text.
- `iv`, `Page 1 of 3` and a number that's printed in each column aren't page numbers. Nor is a number between the text and a running head. A line that's repeated at the foot, or a head's second line, isn't a running head. Nor is a head that's on just one page. Each is read as ordinary text, so at the top of a page it can be joined to the pair before, as `January 8, 2027   le 8 janvier 2027` is for its small letter. `--running-head` mends that for a first or last line that has a letter.
- A page's foot is noticed only if it's one line, isn't a clause, and the pair of text next above it would go on. A foot of two lines, or one below a heading or below nothing but clauses that are taken for footnotes, can be joined in place of the real pair. If the foot ends a sentence, and the real pair wouldn't go on but for it, as when it resumes with a capital, that pair has no doubt.
- A year or an amount that's alone on a page's first or last line is a page number, and a title such as `Form 1`, `Form 2` that opens two pages is a running head.
- A column that stops at `s.`, `Mr.`, `:` or `;` seems finished, as does a paragraph that a page divides between two sentences, or after a sentence's opening words in square brackets, as in `$25. [The Minister]`. It's left in two pairs.
- A table's row, or a title that isn't underlined, has no full stop, so it can go on if it ends a page and the next begins with a small letter. So can a definition that ends in the other language's term, as in `the amount due; (droit)`.
- A pair is taken for a footnote if it opens with a sign or with `[1]`, or with a number below a rule that has a pair above it, or if it touches a footnote below a rule. It never goes on, though it may be a clause. If it's the page's last pair, notes with a sign aside, and is an unfinished clause with digits or letters, nothing else goes on either. But if it has a bullet, a sign, a bare number or no label, or another note such as `1 S.C. 1999` follows it in two columns, the pair above may take its words. So below a title with a single rule, `1. It is closed to:` and `● trucks of the` are taken for footnotes, and the title gets the next page's words. The item then has the doubt only if it's last and the next page resumes it with a small letter, and not even then if it has a sign and is below a rule, or is one line and the pair above goes on.
- The second paragraph of a footnote in two columns is ordinary text if a blank line is above it, so it can be joined to the next page. A footnote that runs over a page is left in two pieces.

A sentence that resumes with a capital, a digit or a bracket in every unfinished column isn't joined, and has the doubt. So has one that resumes after a page with no pair, or in text whose gap can't be found. A sentence is also left in two pairs, with doubts, if a real footnote such as `1. Ferries Act` ends its page with no full stop, or if it has one line on its page below a title that isn't underlined. A pair that goes on is typeset in columns of one width, so it has a doubt about typesetting if they're wider on one of its pages.

A 10 MB notice takes about 10 seconds and 500 MB. One pair that runs over 100,000 pages, at that size, takes about 16 seconds and 950 MB.
