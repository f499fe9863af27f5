# columns

Recovers paired paragraphs from a notice that survives only as fixed-width text, with English on the left and French on the right. It follows the gap between the columns as it shifts, separates shared headings and footnotes, and repairs broken words from your word lists. Then it compares its reading with the older Python reader's, and has the older Python typesetter set the notice again. Both of those are in legacy/.

## Running it
Building needs Python 3.11 or later. Keep out/columns.foreign beside the program.

    stet release -o out/columns
    out/columns demo/notice.txt --english demo/english.txt --french demo/french.txt

These lines of the demo

    During the repairs, the town may re-     La ville peut, chaque week-
    cover the deck of the ferry each week-   end, refaire le pont pendant
    end.                                     les travaux.

are read as follows. demo/report.txt has the whole output.

    Pair (lines 7-9)
      EN  During the repairs, the town may re-[?]cover the deck of the ferry each weekend.
      FR  La ville peut, chaque week-end, refaire le pont pendant les travaux.
      [?] line 7: "re-/cover": the word lists have it both with and without the hyphen, so that was kept

`--format json` gives the same with no marks in the text, and `--format columns` gives the notice as it's typeset again. The notice may be `-`, for standard input. All files are UTF-8, and a word list has one word on each line.

| Exit code | Meaning |
|-|-|
| 0 | Accepted without doubts |
| 1 | Read, with doubts for an editor to check |
| 2 | A wrong option, or a file that can't be read |
| 3 | The Python code failed, or output was lost |

## What a notice looks like
- Paired paragraphs begin on the same line, at least two spaces apart. The gap may move between pairs and within one.
- Both paragraphs may open with a clause label, such as `1.`, `(2)`, `3(1)`, `(f)`, `f)` or `(iv)`, with any space after it.
- Columns may be justified. If the French begins at one place on every line, wider spaces inside a column don't move the division.
- Headings are centred on the page.
- A footnote begins with `*`, `†`, `‡`, `¹` or `[1]`. Below a rule such as `-----`, it may also begin with `1`, `1.` or `(1)`.

Anything else is still read, as well as it can be. NOTES.md has the finer rules.

The typesetter only sets single spaces. So a notice with wider ones, after a label or between words, has a doubt about typesetting and exits with 1.

**Some lines can be divided in two places,** as when a number or a name has a gap on each side, and neither the other lines nor the word lists settle it:

    The fee is     25  Le droit est
    The tax is     30  La taxe est

The division is then a guess, and a word may be in the wrong language. Each such line has its own doubt: "it isn't clear where the English ends and the French begins".

## What's proved, checked and tested
**Proved**
- Every line of words that's found goes into exactly one block, and the blocks keep the lines' order.
- Each line of a pair is cut in just one place. The words to its left go to the English paragraph and the rest to the French one, in order.
- A hyphen is chosen for removal only if the joined word is listed and the hyphenated one isn't. A column goes by its own language's list, and shared text by both.

**Checked on every run**
- A notice is accepted only if the typesetter gives back the same bytes. It's proved that exit code 0 can't skip that check.

**Only tested**
- That each cut is in the *right* place, so that no word crosses into the other language, and that headings, footnotes and the starts of pairs are told apart. These are judgements from spacing and the word lists. Of 300 notices generated from known paragraphs, at least 295 are accepted, and each one accepted is read exactly. With the gap closed up on one line, none is accepted.
- That labels and justified text stay in their columns, and that a guess gets its doubt. This is tried on 300 generated notices in each of several layouts, and every line is divided rightly or doubted. Clauses with a straight gap get no such doubt, even without word lists. With the lists, at most 3 of the notices of justified paragraphs with a straight gap do.
- Splitting lines into words, picking out a broken word, looking it up, and writing out the repaired text.
- The comparison with the old reader, and all the Python.

If a short line has lost its gap altogether, and the lists know none of its French words, they are read as English with no doubt. Full word lists are the guard against that.

A wrong division can also look plain by chance, and then has no doubt. Spaces may line up all the way down a short pair whose real gap wanders or is indented, or English may open with a number and repeat it after a gap, just as a French label would. The lists catch that only if they know a word that would cross.

A 10 MB notice takes about 7 seconds and 500 MB.
