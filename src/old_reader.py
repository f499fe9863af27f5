"""The Python side of old_reader.stet."""

import column_reader
from stet import OldPair


def read(notice: str) -> list[OldPair]:
    return [OldPair(**vars(pair)) for pair in column_reader.read(notice)]
