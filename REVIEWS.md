# Reviews

## 2027-01-08, of 4edd72a
I read the code, and ran the built program on about 100 notices made by hand: signatures, tables, labels, footnotes, page breaks, odd characters, a notice given twice, its own output, and `--checked` with good and bad values. I also ran 6,000 notices made from known sentences, in eight layouts, with and without pages. No word went astray in those without a doubt. Runs of 20,000 lines in nine shapes each took under 2 seconds. I saw no panic, no lost word and no fault in `--checked`.

### Bugs
Each notice below is read with the lists in demo/, and is **accepted, with no doubt and exit code 0**. `␌` is a form feed, which takes no room.

**1. The end of a clause that runs over a page becomes a heading or a footnote.**

    1. The meeting is in Moncton.   1. La prochaine réunion se tiendra à
    ␌                                Moncton.

    2. The fee is $25.              2. Le droit est de 25 $.

The French of clause 1 comes out as "1. La prochaine réunion se tiendra à". "Moncton." is a Heading, though it begins just where the French does.

    Gazette
    ----------
    1. The owner shall pay within   1. Le délai est de 30 jours.
    ␌Gazette
    ----------
    30 days.

    2. The fee is $25.              2. Le droit est de 25 $.

The English of clause 1 comes out as "1. The owner shall pay within". "30 days." is a Footnote, though it opens the page's text.

Each should have a doubt, or be joined to its clause, as it is when there's no page break. README.md says: "A sentence that resumes with a capital, a digit or a bracket in every unfinished column isn't joined, and has the doubt." Rule 9 in NOTES.md lets off a pair that's followed by a clause, but here its own last words come first. An editor would publish a clause that's cut short in one language.

**2. A list with any bullet but `•`, a dash or a footnote's sign runs together.**

    ● the cost of the work;   ● le coût des travaux;
    ● the fee.                ● le droit.

This should be two pairs, since "a line that has the same label or bullet in both columns begins a pair" (README.md, and rule 7), and nothing says that only some bullets count. It's one pair: "● the cost of the work; ● the fee." So are lists with `·`, `▪` or `◦`. Clauses labelled `(ab)`, `(xl)`, `§2` or `1-2.` in both columns also stay in the pair above.

**3. A footnote is cut in two where one of its lines begins with a number.**

    The fee is $25.     Le droit est de 25 $.

    ----------
    * Any person may file an objection within
    30 days.

This should be one footnote, as it is with "ten days.", or have a doubt. It's two: "* Any person may file an objection within" and "30 days." README.md does let a number begin a footnote, and warns of `pp. 12–` above `15`. But this is an ordinary sentence, which is plainly unfinished, in a note that isn't numbered.

### For the owner to decide
I saw each of these. They look deliberate, or are outside the layout that README.md describes, but could hurt an editor. Each is accepted unless it says otherwise.

README.md or NOTES.md already names these:
- **Pages.** A pair is joined from page 12 to page 14 if the numbers are inside the running head. A two-column line at a page's foot is joined to the next page in place of the real pair. So is a page number that's printed in each column, with only a doubt about typesetting. A sentence that a page divides after `Mr.` stays in two pairs.
- **Hyphens and strokes.** `example.` above `org/on-` above `line` becomes `example. org/online`, with only a doubt about typesetting. `co-/owner` becomes `coowner` if the list has that and `co-owner's`. `govern-` above a page number becomes `govern-12` if there are no form feeds. `(a)/` above `(b)` gains a space.
- **Clauses.** Those with bare numbers, `1` and `2`, share a pair if they touch. A cross-reference, `par.` above `(2) of the Act`, begins one.
- **Divisions.** A last line that has lost its gap, `John Smith Jean Roy`, is all English.
- **Checked lines.** A notice that only lacks its last newline exits with 1, whatever is checked.

They don't name these:
- **Footnotes marked `a` or `1)`** in two columns are taken for the page's last pair. One that has no full stop is joined to the next page, as in "a S.C. 1999, c. 33 the government until June.", with only a doubt about typesetting. One that has a full stop leaves the real sentence in two pairs. The second paragraph of a two-column `*` footnote is joined in the same way, and accepted.
- **A hyphen that's left hanging** is removed if the two words spell a third: `a ten-/or twenty-year term` becomes `a tenor twenty-year term`.
- **A capital after the hyphen** counts for nothing: `Black-/Smith` becomes `BlackSmith` if `blacksmith` is listed.
- **An elision that ends a line** gains a space: `l'` above `article` becomes `l' article`.
- **Shared text with a gap near the columns' own** is cut into English and French. A footnote's second citation, after two spaces, became its French, and so did the `A` of a centred `SCHEDULE    A`.

## 2027-01-08, a second look, of aa44131
The code hasn't changed, so what's above still stands. I ran about 60 more notices made by hand: underlined titles, nested clauses, brackets, footnotes in two columns, marginal notes and odd line ends. I also tried the demos cut short at every character, links, pipes, a full disk, other encodings, and swapped or empty lists.

I ran about 11,000 notices made from known sentences, with nested clauses, tabs, double spaces, changing widths and margins, or centred or right-aligned columns. No word crossed into the other language without a doubt, but two right-aligned ones lost a line as in bug 2. Notices of about 40,000 lines in ten shapes, and lists of a million words, each took under 2 seconds. I saw no panic.

### Bugs
As above, each is read with the lists in demo/, and is **accepted, with no doubt and exit code 0**.

**1. Below an underlined title, the end of a clause that runs over a page is joined to the title.**

    Closure of the ferry     Fermeture du traversier
    --------------------     -----------------------
    1. It is closed to:      1. Il est fermé :
    (a) cars; and            a) aux voitures;
    (b) trucks of the        b) aux camions du
    ␌government.              gouvernement.

The last pair should be "(b) trucks of the government.", as it is with a blank line in place of the rule. But the title comes out as "Closure of the ferry government.", and (b) stops at "trucks of the". The French is the same. That breaks rule 9 in NOTES.md, and moves words ahead of three pairs. README.md warns of this for a pair that opens with `*`, or with a number below a rule, but (b) opens with neither.

**2. The last English line of a nested clause becomes a heading.** This needs no page break.

    The fee for the ferry is    Le droit de passage est de
    $25.                        25 $.

            (i) the cost of             (i) le coût.
                all the works.

The English should be "(i) the cost of all the works.", since the line hangs right below unfinished English and stays inside its column. With "the works." it's read rightly. But it comes out as "(i) the cost of", and "all the works." is a Heading. An editor would publish a clause that's cut short in one language.

**3. A sentence that a page divides after its opening words in square brackets is left in two pairs.**

    The fee is $25. [The Minister]   Le droit est de 25 $. [Le ministre]
    ␌may waive it.                    peut y renoncer.

This should be one pair, as it is without the brackets, since neither column has ended its sentence and both resume with a small letter. Failing that, rule 9 asks for a doubt. It's two pairs, of which the second is "may waive it."

**4. Footnotes in two columns run together if they're marked `¹` and `²`.**

    The fee is $25.         Le droit est de 25 $.

    ----------
    ¹ S.C. 1999, c. 33.     ¹ L.C. 1999, ch. 33.
    ² S.C. 2004, c. 15.     ² L.C. 2004, ch. 15.

README.md says that a footnote begins with `¹`, so these should be two pairs, as they are with `[1]` and `[2]`, or `*` and `†`. They're one: "¹ S.C. 1999, c. 33. ² S.C. 2004, c. 15." Notes marked `*` and `**`, or `1` and `2`, run together too.

### For the owner to decide
I saw each of these, and each is accepted unless it says otherwise.

README.md or NOTES.md already names these, or the rule that they follow from:
- **Numbered clauses below a rule are taken for footnotes,** even if the rule only underlines a title. So a last clause `2.` that has one line on its page loses its end to the title, as in bug 1. One that resumes with a capital stays in two pairs. This is the gap most likely to hurt.
- **Paragraphs numbered `[1]`,** as in a judgment, lose their end to the title in the same way, with no rule at all. With two lines on the page there's a doubt, but it says that "nothing was joined", and nothing points to the title that gained the words.
- **A running head on just one page,** as in a notice of two whose first has a title, is joined to the text if it has a French date: `January 8, 2027   le 8 janvier 2027` gives "The ferry is closed by the January 8, 2027". `--running-head` mends it.
- **Definitions** that end in the other language's term, as in `…the amount due; (droit)`, seem unfinished. So the one that opens the next page joins the same pair.
- **Initials and area codes count as labels.** `signed by Mr.` above `J. Smith`, or `this number:` above `(506) 555-1234.`, is cut into two pairs.
- **A file that's cut short** at the end of a line has no doubt, even in mid-sentence, as with the first three lines of demo/pages.txt.

They don't name these:
- **A paragraph that only its indent sets off** stays in the pair above, unless a line there stops well short.
- **A blank line in mid-sentence,** as in a double-spaced typescript, begins a pair. So does a form's blank, `________`, that's alone on its line in both columns.
- **A centred heading right below a footnote** becomes part of it: "* Ferries Act SCHEDULE / ANNEXE".
- **Line numbers between the columns,** as in a bill, land in the English: "until June, and 5 the town". The only doubt is about typesetting.
