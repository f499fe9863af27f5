import unittest

from typesetter import Column, FormFeeds, Heading, Lines, Pair, Rule, Space, typeset, wrap


class Wrapping(unittest.TestCase):
    def test_lines_are_filled(self):
        self.assertEqual(wrap("a bb ccc dd", 4, 6), ["a bb", "ccc dd"])
        self.assertEqual(wrap(" ", 4, 4), [])

    def test_a_soft_hyphen_prints_only_at_a_break(self):
        self.assertEqual(wrap("the gov\u00adern\u00adment", 11, 11), ["the govern-", "ment"])
        self.assertEqual(wrap("the gov\u00adern\u00adment", 10, 10), ["the gov-", "ernment"])
        self.assertEqual(wrap("the gov\u00adern\u00adment", 14, 14), ["the government"])

    def test_a_compound_breaks_at_its_own_hyphen(self):
        self.assertEqual(wrap("a by-law", 6, 6), ["a by-", "law"])
        self.assertEqual(wrap("a -b c--d", 3, 3), ["a", "-b", "c--d"])

    def test_a_combining_accent_takes_no_room(self):
        self.assertEqual(wrap("e\u0301te\u0301 a", 5, 5), ["e\u0301te\u0301 a"])


class Setting(unittest.TestCase):
    def test_a_whole_notice(self):
        blocks = [
            Heading("NOTICE / AVIS", 25),
            Space(1),
            Pair(Column("Roads are shut.", [0], 10, 10), Column("Les routes sont closes.", [14], 10, 10)),
            Rule("-", 0, 5),
            Column("* Act 12 / Loi 12", [0, 2], 10, 8),
        ]
        expected = [
            "      NOTICE / AVIS",
            "",
            "Roads are     Les routes",
            "shut.         sont",
            "              closes.",
            "-----",
            "* Act 12 /",
            "  Loi 12",
        ]
        self.assertEqual(typeset(blocks), "\n".join(expected) + "\n")

    def test_an_overlong_word_pushes_the_french_aside(self):
        pair = Pair(Column("see example.org", [0], 5, 5), Column("voir ceci", [8], 5, 5))
        self.assertEqual(typeset([pair], "\r\n"), "see     voir\r\nexample.org  ceci\r\n")

    def test_a_pair_may_be_set_on_two_pages(self):
        first, rest = Pair(Column("a b c", [0], 1, 1), Column("d e", [4], 1, 1)).parts([1])
        blocks = [first, Lines([" - 1 -"]), FormFeeds(1), rest, FormFeeds(2)]
        self.assertEqual(typeset(blocks), "a   d\n - 1 -\n\fb   e\nc\n\f\f")
