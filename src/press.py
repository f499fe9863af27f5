"""The Python side of press.stet."""

import typesetter
from stet import Piece


def column_of(column):
    return typesetter.Column(column.text, column.starts, column.first_width, column.width)


def pair_of(pair):
    return typesetter.Pair(column_of(pair.english), column_of(pair.french))


def block_of(piece):
    match piece:
        case Piece.pair(pair):
            return pair_of(pair)
        case Piece.heading(heading):
            return typesetter.Heading(heading.text, heading.page_width)
        case Piece.column(column):
            return column_of(column)
        case Piece.rule(rule):
            return typesetter.Rule(rule.stroke, rule.start, rule.length)
        case Piece.line(text):
            return typesetter.Lines([text])
        case Piece.space(count):
            return typesetter.Space(count)
        case Piece.form_feeds(count):
            return typesetter.FormFeeds(count)
    raise ValueError(f"unknown piece: {piece!r}")


def blocks_of(pieces):
    parts = iter([])
    for piece in pieces:
        match piece:
            case Piece.divided(divided):
                parts = pair_of(divided.pair).parts(divided.line_counts)
                yield next(parts)
            case Piece.resumed:
                yield next(parts)
            case _:
                yield block_of(piece)


def typeset(pieces: list[Piece], line_end: str) -> str:
    return typesetter.typeset(blocks_of(pieces), line_end)
