"""The older typesetter: sets a notice as fixed-width text, English beside French.

A notice is a list of blocks. Each but FormFeeds has a `lines` method, and `typeset` joins
their lines. The compositor picks the columns for each pair, so the gap moves from one to the next.
"""

import re
import unicodedata
from dataclasses import dataclass

SOFT_HYPHEN = "\u00ad"  # Marks where a word may be broken. It prints only at the end of a line.
MIN_GAP = 2

# A line may end at a space, at a soft hyphen, or after a hyphen inside a word.
BREAK = re.compile(r"( +|\u00ad|(?<=[^ \-\u00ad]-)(?=[^ \-\u00ad]))")


def width_of(text):
    """Counts the cells that text fills. A combining accent shares its letter's cell."""
    if text.isascii():
        return len(text)
    return sum(
        2 if unicodedata.east_asian_width(char) in "WF" else 1
        for char in text
        if unicodedata.category(char) not in ("Mn", "Me", "Cf")
    )


def wrap(text, first_width, width):
    """Fills each line as far as it will go. A piece that fits nowhere gets a line to itself."""
    if not text.strip(" "):
        return []
    parts = BREAK.split(text.strip(" ")) + [""]
    pieces = list(zip(parts[::2], parts[1::2]))
    lines = []
    at = 0
    while at < len(pieces):
        line, at = fill(pieces, at, width if lines else first_width)
        lines.append(line)
    return lines


def fill(pieces, start, width):
    """Returns the line that begins with pieces[start], and the index of the piece after it."""
    end = start + 1
    used = 0
    for at in range(start, len(pieces)):
        piece, mark = pieces[at]
        used += width_of(piece)
        if used > width:
            break
        if mark != SOFT_HYPHEN or used < width:
            end = at + 1
        if mark.startswith(" "):
            used += 1

    line = "".join(piece + " " * mark.startswith(" ") for piece, mark in pieces[start:end])
    return (line + "-" if pieces[end - 1][1] == SOFT_HYPHEN else line.rstrip(" ")), end


@dataclass
class Column:
    """A paragraph and its shape. Line n begins at cell starts[n], and the last start repeats."""

    text: str
    starts: list
    first_width: int
    width: int

    def placed(self):
        lines = wrap(self.text, self.first_width, self.width)
        last = len(self.starts) - 1
        return [(self.starts[min(n, last)], line) for n, line in enumerate(lines)]

    def lines(self):
        return [" " * start + line for start, line in self.placed()]


@dataclass
class Pair:
    """Two columns that begin on the same line. Overlong English pushes the French aside."""

    english: Column
    french: Column

    def lines(self):
        lines = self.english.lines()
        for n, (start, french) in enumerate(self.french.placed()):
            if n < len(lines):
                lines[n] += " " * max(start - width_of(lines[n]), MIN_GAP) + french
            else:
                lines.append(" " * start + french)
        return lines

    def parts(self, line_counts):
        """Yields a block with each count of lines, and then one with the rest."""
        lines = self.lines()
        start = 0
        for count in line_counts:
            yield Lines(lines[start : start + count])
            start += count
        yield Lines(lines[start:])


@dataclass
class Heading:
    """Text that both languages share, centred on the page."""

    text: str
    page_width: int

    def lines(self):
        lines = wrap(self.text, self.page_width, self.page_width)
        return [" " * ((self.page_width - width_of(line)) // 2) + line for line in lines]


@dataclass
class Rule:
    """A drawn line, such as the one above the footnotes."""

    stroke: str
    start: int
    length: int

    def lines(self):
        return [" " * self.start + self.stroke * self.length]


@dataclass
class Lines:
    """Lines that are set as they stand, such as a page number."""

    texts: list

    def lines(self):
        return self.texts


@dataclass
class Space:
    """Blank lines."""

    count: int

    def lines(self):
        return [""] * self.count


@dataclass
class FormFeeds:
    """Each begins a page. They start the next line, or else end the notice."""

    count: int


def text_of(block, line_end):
    if isinstance(block, FormFeeds):
        return "\f" * block.count
    return "".join(line + line_end for line in block.lines())


def typeset(blocks, line_end="\n"):
    """Sets the blocks one below another. A footnote is a Column on its own."""
    return "".join(text_of(block, line_end) for block in blocks)
