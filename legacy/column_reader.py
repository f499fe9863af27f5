"""The older reader: cuts every line of a notice at one fixed place.

It knows nothing of headings or footnotes, and removes every hyphen that ends a line.
It's kept as it was, so that editors can see where the new reading differs.
"""

import re
from collections import Counter
from dataclasses import dataclass
from itertools import groupby

AFTER_GAP = re.compile(r"\S {2,}(?=\S)")


@dataclass
class Paragraphs:
    first_line: int
    last_line: int
    english: str
    french: str


def find_cut(lines):
    """Returns the place where text most often resumes after a gap, or None if it never does."""
    places = Counter(gap.end() for line in lines for gap in AFTER_GAP.finditer(line))
    return places.most_common(1)[0][0] if places else None


def unwrap(lines):
    lines = [" ".join(line.split()) for line in lines]
    return "\n".join(line for line in lines if line).replace("-\n", "").replace("\n", " ")


def read(text):
    """Returns a pair of paragraphs for each run of lines that has no blank one in it."""
    lines = text.split("\n")
    cut = find_cut(lines) or len(text)
    pairs = []
    for is_blank, run in groupby(enumerate(lines, 1), key=lambda each: not each[1].strip()):
        if not is_blank:
            numbers, rows = zip(*run)
            english = unwrap(row[:cut] for row in rows)
            french = unwrap(row[cut:] for row in rows)
            pairs.append(Paragraphs(numbers[0], numbers[-1], english, french))
    return pairs
