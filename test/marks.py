#!/usr/bin/env python3
"""Checks what the built program marks in the clue, and its homophones' cards and its bars."""
import re
import unittest

from pictures import SVG, centre, drawn, of_class, picture_of

THREE_WORDS = 'clue: so abcdef\nanswer: AB C-DEF\ndefinition: "so"\nwordplay: "abcdef"'


def start_of(path):
    return tuple(map(int, re.match(r"M(-?\d+) (-?\d+)", path.get("d")).groups()))


def marks(picture):
    """Returns the left and right of what each ribbon shades, each outline holds, and each
    definition underlines."""
    def ends(path, padding):
        left, right = map(int, re.match(r"M(\S+) \S+?H(-?\d+)", path.get("d")).groups())
        return left + padding, right - padding

    return ([ends(card[0], 2) for card in of_class(picture, "source")],
            [(int(box.get("x")) + 2, int(box.get("x")) + int(box.get("width")) - 2)
             for box in of_class(picture, "indicator")],
            [ends(definition[1], 0) for definition in of_class(picture, "definition")])


def words_of(picture):
    [clue] = of_class(picture, "clue")
    return {word.text: (int(word.get("x")), int(word.get("x")) + int(word.get("textLength")))
            for word in clue}


def is_near(mark, left, right):
    return abs(mark[0] - left) <= 1 and abs(mark[1] - right) <= 1


def check_heard(said, heard):
    """What's heard is on the card, above its label and letters, with its indicators beside it."""
    picture, _ = drawn("Gloom, we hear, on criminal (10)", "KNIGHTHOOD",
                       f'homophone "Gloom" {said} "we" "on" KNIGHT + synonym "criminal" HOOD',
                       "KNIGHTHOOD")
    assert marks(picture)[1] == [words_of(picture)[word] for word in ("we", "on")]
    [outline, (word, cue), label], other = of_class(picture, "source")
    assert (word.text, cue.text, label.text) == (heard, "“we” … “on”", "sounds like")
    assert not of_class(other, "heard")
    assert word.get("y") == cue.get("y") and int(word.get("x")) < int(cue.get("x"))
    [clue] = of_class(picture, "clue")
    _, row = centre(of_class(picture, "thread")[0].find(SVG + "circle"))
    assert int(clue[0].get("y")) + 17 < int(word.get("y")) < int(label.get("y")) - 17 < row - 34

    # In 17 px Times, W is 16 px wide, these words' letters average 11 or more, and the cue is 95.
    right, left = map(int, re.match(r".*?C\S+ \S+ (\S+).*C(\S+)", outline.get("d")).groups())
    assert left < int(word.get("x")) - len(heard) * (16 if "W" in heard else 11)
    assert int(cue.get("x")) + 95 < right


def check_only_defined(quotes, label):
    """Every definition is underlined, and the first that's written gives the letters."""
    picture = picture_of("clue: Endure animal carry (2,2)\nanswer: BEAR\n"
                         + "".join(f'definition: "{quote}"\n' for quote in quotes)
                         + "wordplay: none")
    words = words_of(picture)
    assert marks(picture) == ([words["animal"]], [], [words[quote] for quote in quotes])
    assert of_class(picture, "source")[0][1].text == f"{label} definition"
    squares = sorted((centre(square[0]), square[1].text) for square in of_class(picture, "square"))
    assert "".join(letter for _, letter in squares) == "BEAR" and len(of_class(picture, "bar")) == 1


class Symbols(unittest.TestCase):
    """What's tied is the very thing that's marked. In 28 px Times, £ and 5 are 14 px wide, and
    ? is 12."""

    def test_a_symbol_is_shaded_as_a_source(self):
        picture, _ = drawn("Husband & worker (4)", "HAND",
                           'abbreviation "Husband" H + synonym "&" AND', "HAND")
        assert marks(picture)[0] == [words_of(picture)[word] for word in ("Husband", "&")]

    def test_a_sign_and_its_number_are_shaded_apart(self):
        picture, _ = drawn("£5 pocketing old earl's affection (4)", "LOVE",
                           'insert "pocketing" (abbreviation "£" L + abbreviation "5" V'
                           ' around abbreviation "old" O) + abbreviation "earl" E', "LVOE")
        (left, right), (pound, five, *_) = words_of(picture)["£5"], marks(picture)[0]
        assert is_near(pound, left, left + 14) and is_near(five, right - 14, right)

    def test_a_symbol_that_touches_a_word_is_outlined_alone(self):
        picture, _ = drawn("Listen? Not a sound (6)", "SILENT", 'anagram "?" ("Listen")', "LISTEN")
        (left, right), ([listen], [query], _) = words_of(picture)["Listen?"], marks(picture)
        assert is_near(listen, left, right - 12) and is_near(query, right - 12, right)

    def test_a_symbol_is_underlined_as_a_definition(self):
        picture = picture_of('clue: £5 % (1)\nanswer: V\ndefinition: "%"\n'
                             'wordplay: synonym "£5" V')
        assert marks(picture) == ([words_of(picture)["£5"]], [], [words_of(picture)["%"]])

    def test_signs_are_marked_with_their_words(self):
        picture = picture_of('clue: 50% of C++ <& (1)\nanswer: X\ndefinition: "C++"\n'
                             'wordplay: keep "50%" (first of synonym "C++ <&" XY)')
        words = words_of(picture)
        shaded = (words["C++"][0], words["<&"][1])
        assert marks(picture) == ([shaded], [words["50%"]], [words["C++"]])

    def test_a_long_clue_of_sums_and_symbols_has_its_marks_and_bars(self):
        """Its enumeration has a word for every letter."""
        count = 2_000
        picture, _ = drawn(f"{'£5 & ' * count}({','.join('1' * count)})", "V" * count,
                           f'synonym "£5"#{count} {"V" * (count - 1)} + synonym "&"#{count} V',
                           "V" * count)
        assert len(of_class(picture, "bar")) == count - 1
        for mark, word in zip(marks(picture)[0], ("£5", "&")):
            assert mark == words_of(picture)[word]


class Homophones(unittest.TestCase):
    def test_a_typed_word_is_on_the_card(self):
        check_heard("NIGHT", "NIGHT")

    def test_the_clues_own_word_is_on_the_card(self):
        check_heard("", "GLOOM")

    def test_a_wide_word_fits_on_the_card(self):
        check_heard("W" * 30, "W" * 30)


class Definitions(unittest.TestCase):
    def test_a_definition_is_underlined(self):
        picture = picture_of(THREE_WORDS)
        [[_, underline, _]] = of_class(picture, "definition")
        [[word, _]] = of_class(picture, "clue")
        left, right = re.fullmatch(r"M(\S+) \S+H(\S+)", underline.get("d")).groups()
        assert (left, int(right) - int(left)) == (word.get("x"), int(word.get("textLength")))

    def test_a_cryptic_definition_gives_the_letters(self):
        check_only_defined(["animal"], "cryptic")

    def test_the_first_of_two_definitions_gives_the_letters(self):
        check_only_defined(["animal", "Endure"], "double")

    def test_the_first_of_three_definitions_gives_the_letters(self):
        check_only_defined(["animal", "Endure", "carry"], "multiple")


class Bars(unittest.TestCase):
    def test_a_bar_stands_after_each_word_but_the_last(self):
        picture = picture_of(THREE_WORDS)
        edges = sorted(int(square.find(SVG + "rect").get("x"))
                       for square in of_class(picture, "square"))
        assert [start_of(bar)[0] for bar in of_class(picture, "bar")] == [edges[2], edges[3]]


if __name__ == "__main__":
    unittest.main()
