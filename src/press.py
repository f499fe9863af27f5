"""The Python side of press.stet."""

import typesetter
from stet import Piece


def column_of(column):
    return typesetter.Column(column.text, column.starts, column.first_width, column.width)


def block_of(piece):
    match piece:
        case Piece.pair(pair):
            return typesetter.Pair(column_of(pair.english), column_of(pair.french))
        case Piece.heading(heading):
            return typesetter.Heading(heading.text, heading.page_width)
        case Piece.column(column):
            return column_of(column)
        case Piece.rule(rule):
            return typesetter.Rule(rule.stroke, rule.start, rule.length)
        case Piece.line(text):
            return typesetter.Lines([text])
        case Piece.space(count):
            return typesetter.Space(count)
        case Piece.form_feeds(count):
            return typesetter.FormFeeds(count)
    raise ValueError(f"unknown piece: {piece!r}")


def typeset(pieces: list[Piece], line_end: str) -> str:
    return typesetter.typeset([block_of(piece) for piece in pieces], line_end)
