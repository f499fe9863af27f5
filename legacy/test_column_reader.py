import unittest

from column_reader import Paragraphs, read


class Reading(unittest.TestCase):
    def test_a_straight_gap(self):
        text = "The govern-   Le gouver-\nment.         nement.\n\nYes           Oui\n"
        expected = [Paragraphs(1, 2, "The government.", "Le gouvernement."), Paragraphs(4, 4, "Yes", "Oui")]
        self.assertEqual(read(text), expected)

    def test_text_with_no_gap_is_all_english(self):
        self.assertEqual(read("a b\n"), [Paragraphs(1, 1, "a b", "")])
        self.assertEqual(read(""), [])


class KnownFaults(unittest.TestCase):
    def test_a_hyphen_that_belongs_is_lost(self):
        self.assertEqual(read("A by-   Un\nlaw     arrêté\n")[0].english, "A bylaw")

    def test_words_cross_when_the_gap_moves(self):
        pairs = read("One      Un\nTwo      Deux\n\nSix   Le six\n")
        self.assertEqual((pairs[1].english, pairs[1].french), ("Six Le", "six"))
