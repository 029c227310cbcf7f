#!/usr/bin/env python3
"""Times the built program on the subtractive anagrams that leave the most choices."""
import random
import resource
import unittest

from pictures import crossings, drawn, spelling, traced

MOST_SECONDS = 2


def seconds_used():
    return sum(resource.getrusage(resource.RUSAGE_CHILDREN)[:2])


def drawn_in_time(clue, answer, wordplay, sources):
    before = seconds_used()
    picture, _ = drawn(clue, answer, wordplay, sources)
    assert seconds_used() - before < MOST_SECONDS, wordplay
    return picture


def check_half_subtracted(phrase):
    """Taking half the copies of each letter leaves the most choices. The anagram is tried alone,
    with a letter joined to its fodder, and inside an insertion."""
    fodder = phrase.upper().replace(" ", "")
    piece = "".join(letter * (fodder.count(letter) // 2) for letter in sorted(set(fodder)))
    rest = "".join(letter * ((fodder.count(letter) + 1) // 2) for letter in sorted(set(fodder)))
    mixed = "".join(random.Random(1).sample(rest, len(rest)))
    taken = f'subtract "off" (synonym "some" {piece} from "{phrase}")'
    for answer, wordplay, sources in [
        (mixed, f'anagram "mixed" ({taken})', fodder + piece),
        ("X" + mixed, f'anagram "mixed" ({taken} + "x")', fodder + piece + "X"),
        (f"{mixed[:5]}X{mixed[5:]}", f'insert "in" ("x" into anagram "mixed" ({taken}))',
         fodder + piece + "X"),
    ]:
        drawn_in_time(f"{phrase} mixed, some off, x in", answer, wordplay, sources)


def check_rechosen(clue, answer, fodder, sources):
    """The fodder could be left in the answer's order, so other copies have to be taken out."""
    picture = drawn_in_time(clue, answer, f'anagram "mixed" ({fodder})', sources)
    *_, given, mixed = traced(picture)[1]
    assert crossings([given.kept.index(thread) for thread in mixed.kept]) == 1, fodder
    assert spelling(given.kept) != answer, fodder


class SubtractiveAnagrams(unittest.TestCase):
    def test_one_from_25_letters_is_quick(self):
        check_half_subtracted("Tennessee sent ten sets tests")

    def test_one_that_leaves_26_letters_is_quick(self):
        check_half_subtracted("These ten sisters entertain the eastern relations too")

    def test_one_long_subtraction_is_rechosen_quickly(self):
        check_rechosen(
            "Tennessee sent ten sets tests some off mixed", "TENNESETSTS",
            'subtract "off" (synonym "some" SEESNTTENESEST from "Tennessee sent ten sets tests")',
            "TENNESSEESENTTENSETSTESTS" + "SEESNTTENESEST")

    def test_forty_short_subtractions_are_rechosen_quickly(self):
        many = range(40)
        check_rechosen(
            " ".join(f"p{at:02} w{at:02}" for at in many) + " off mixed", "AB" * len(many),
            " + ".join(f'subtract "off" (synonym "p{at:02}" A from synonym "w{at:02}" ABA)'
                       for at in many),
            "AABA" * len(many))


if __name__ == "__main__":
    unittest.main()
