#!/usr/bin/env python3
"""Follows each line on the built program's page, from its word in the clue to where it ends."""
import itertools
import random
import re
import unittest
from collections import namedtuple

from pictures import Step, Thread, crossings, drawn, run_on, spelling, traced, word_marked_at

# `sources` has the threads as they start, and `steps` has each indicator's step, both in the order
# that they're drawn. `idle` has the start of each anagram or move that changes nothing, and its
# word.
Wordplay = namedtuple("Wordplay", "text row sources steps idle")

WORDS = [f"w{at:02}" for at in range(16)]
INDICATORS = [f"i{at:02}" for at in range(16)]
MADE_UP_CLUE = " ".join(WORDS + INDICATORS)


def check(clue, answer, wordplay, sources, deleted, origins):
    """`origins` names the thread in each square, as in "street2" for the T of ST."""
    picture, struck_out = drawn(clue, answer, wordplay, sources)
    assert struck_out == deleted, clue[:200]
    squares, _ = traced(picture)
    assert " ".join(f"{thread.word}{thread.index}" for thread in squares) == origins, clue[:200]


def numbered_indicators(picture):
    """Returns the outlined words, by the step number that's drawn over each."""
    parts = list(picture)
    return {int(parts[at + 2].text): word_marked_at(picture, int(part.get("x")))
            for at, part in enumerate(parts) if part.get("class") == "indicator"}


def least_tangled(row, word):
    orders = [order for order in itertools.permutations(range(len(row)))
              if spelling(row[at] for at in order) == word]
    best = min(orders, key=crossings)
    return [row[at] for at in best]


def made_up(rng, depth, words, indicators):
    """Returns a wordplay with no choice that two threads could tie on."""
    if depth == 0:
        word = words.pop()
        row = [Thread(word, at + 1, rng.choice("AAB")) for at in range(rng.randint(2, 4))]
        return Wordplay(f'synonym "{word}" {spelling(row)}', row, row, {}, [])

    a, b = (made_up(rng, below, words, indicators) for below in (depth - 1, rng.randrange(depth)))
    x, y = spelling(a.row), spelling(b.row)
    options = [("join", f"({a.text} + {b.text})", f"Join {x} + {y}", [a, b], a.row + b.row),
               ("reverse", f"({a.text})", f"Reverse {x}", [a], a.row[::-1])]
    if len(x) > 1:
        at = rng.randrange(1, len(x))
        options += [
            ("insert", f"({b.text} into {a.text} after {at})", f"Put {y} inside {x}", [a, b],
             a.row[:at] + b.row + a.row[at:]),
            ("delete", f"(first {at} of {a.text})",
             "Delete the first " + ("letter" if at == 1 else f"{at} letters"), [a], a.row[at:]),
            ("keep", f"(even of {a.text})",
             "Keep the even " + ("letter" if len(x) < 4 else "letters"), [a], a.row[1::2]),
            ("replace", f"(last {at} with {b.text} in {a.text})",
             f"Replace {x[-at:]} with {y} in {x}", [a, b], a.row[:-at] + b.row),
            ("move", f"(first {at} of {a.text} to end)", f"Move {x[:at]} in {x} to the end", [a],
             a.row[at:] + a.row[:at])]
    if len(y) < len(x) and all(y.count(letter) in (0, x.count(letter)) for letter in "AB"):
        options.append(("subtract", f"({b.text} from {a.text})",
                        f"Take the letters of {y} out of {x}", [a, b],
                        [thread for thread in a.row if thread.letter not in y]))
    if len(x) <= 6:
        word = "".join(rng.sample(x, len(x)))
        options.append(
            ("anagram", f"({a.text}) = {word}", f"Rearrange {x}", [a], least_tangled(a.row, word)))

    verb, rest, title, operands, row = rng.choice(options)
    operands.sort(key=lambda operand: min(operand.sources))
    indicator = indicators.pop()
    deleted = {thread for operand in operands for thread in operand.row} - set(row)
    caption = [re.sub(r"([AB]{14})[AB]{2,}", r"\1…", title), f"“{indicator}”"]
    steps = {cue: step for operand in operands for cue, step in operand.steps.items()}
    steps[indicator] = Step(caption, row, deleted)
    sources = [thread for operand in operands for thread in operand.sources]
    idle = [step for operand in operands for step in operand.idle]
    if verb in ("anagram", "move") and spelling(row) == x:
        idle.append((f'{verb} "{indicator}"', x))
    return Wordplay(f'{verb} "{indicator}" {rest}', row, sources, steps, idle)


def check_refused_as_idle(made):
    at, verb, word = min((made.text.index(start), start.split()[0], word)
                         for start, word in made.idle)
    run = run_on(f"clue: {MADE_UP_CLUE}\nanswer: {spelling(made.row)}\nwordplay:\n{made.text}")
    message = f"-:4:{at + 1}: this {verb} leaves {word} as it is\n"
    assert (run.returncode, run.stdout, run.stderr.decode()) == (1, b"", message), made.text


def check_steps(made):
    picture, _ = drawn(MADE_UP_CLUE, spelling(made.row), made.text, spelling(made.sources))
    assert traced(picture) == (made.row, list(made.steps.values())), made.text
    assert numbered_indicators(picture) == dict(enumerate(made.steps, 1)), made.text


class Operations(unittest.TestCase):
    def test_a_reversal_inside_an_insertion(self):
        check("Rodent up in street", "START",
              'insert "in" (reverse "up" (synonym "rodent" RAT) into abbreviation "street" ST)',
              "RATST", "", "street1 Rodent3 Rodent2 Rodent1 street2")

    def test_a_deletion_inside_an_anagram(self):
        check("Tonsil without oxygen & <energy> inflamed", "LISTEN",
              'anagram "inflamed" (delete "without" (abbreviation "oxygen" O from "tonsil")'
              ' + abbreviation "energy" E)',
              "TONSILOE", "OO", "Tonsil6 Tonsil5 Tonsil4 Tonsil1 energy1 Tonsil3")

    def test_a_hidden_word(self):
        check("Some village roads", "LAGER", 'hidden "some" (LAGER in "village roads")',
              "VILLAGEROADS", "VILOADS", "village4 village5 village6 village7 village8")


class RepeatedLetters(unittest.TestCase):
    """The choices that are left open decide which copy of a letter goes where."""

    def test_an_anagram_keeps_copies_in_order(self):
        check("Moon starer perhaps", "ASTRONOMER", 'anagram "perhaps" ("moon" + "starer")',
              "MOONSTARER", "",
              "starer3 starer1 starer2 starer4 Moon2 Moon4 Moon3 Moon1 starer5 starer6")

    def test_an_insertion_goes_in_on_the_side_that_it_comes_from(self):
        check("O in bot", "BOOT", 'insert "in" ("O" into "bot")', "OBOT", "",
              "bot1 O1 bot2 bot3")
        check("bot has O", "BOOT", 'insert "has" ("O" into "bot")', "BOTO", "",
              "bot1 bot2 O1 bot3")

    def test_a_deletion_takes_the_copy_that_yields_the_answer(self):
        check("a off banana", "BANNA", 'delete "off" ("a" from "banana")', "ABANANA", "AA",
              "banana1 banana2 banana3 banana5 banana6")

    def test_a_replacement_takes_the_copy_that_yields_the_answer(self):
        check("Daily with Conservative for parking", "PACER",
              'replace "for" (abbreviation "parking" P with abbreviation "Conservative" C'
              ' in synonym "Daily" PAPER)', "PAPERCP", "PP",
              "Daily1 Daily2 Conservative1 Daily4 Daily5")

    def test_a_move_goes_where_it_yields_the_answer(self):
        check("Class with Republican advancing", "FROM",
              'move "Republican" "advancing" (R in synonym "Class" FORM)', "FORM", "",
              "Class1 Class3 Class2 Class4")

    def test_a_subtraction_takes_the_copies_that_suit_its_anagram(self):
        check("an off banana mixed", "AANB",
              'anagram "mixed" (subtract "off" ("an" from "banana"))',
              "ANBANANA", "ANNA", "banana2 banana4 banana5 banana1")

    def test_a_long_subtractive_anagram_crosses_as_little_as_any_choice_of_copies(self):
        fodder, piece, answer = "THESETENSISTERSENTERTAIN", "THEEASTERNSTEIN", "INTERESTS"
        picture, _ = drawn("These ten sisters entertain wildly, without the eastern stein", answer,
                           'anagram "wildly" (subtract "without" ("the eastern stein"'
                           ' from "These ten sisters entertain"))', fodder + piece)
        copies = [itertools.combinations([at for at, held in enumerate(fodder) if held == letter],
                                         answer.count(letter)) for letter in sorted(set(answer))]
        by_letter = sorted(range(len(answer)), key=answer.__getitem__)
        fewest = min(crossings([at for _, at in sorted(zip(by_letter, sum(choice, ())))])
                     for choice in itertools.product(*copies))
        assert crossings([thread.index for thread in traced(picture)[0]]) == fewest


class LargeClues(unittest.TestCase):
    """There's no limit on size, so these are far larger than any real clue."""

    def test_an_anagram_of_10000_letters(self):
        rng = random.Random(1)
        fodder = "".join(rng.choices("ABCDEFGHIJKLMNOPQRSTUVWXYZ", k=10_000))
        answer = "".join(rng.sample(fodder, len(fodder)))
        copies = {letter: re.finditer(letter, fodder) for letter in set(fodder)}
        phrase = f"{fodder[0]} {fodder[1:]}"  # This keeps the threads' names short.
        check(f"{phrase} mixed", answer, f'anagram "mixed" ("{phrase}")', fodder, "",
              " ".join(f"{fodder[0]}{next(copies[letter]).end()}" for letter in answer))

    def test_thirteen_nested_insertions(self):
        rng = random.Random(1)
        answer, wordplay = "YZ", 'synonym "w" YZ'
        for letter in "ABCDEFGHIJKLM":
            at = rng.randrange(1, len(answer))
            answer = answer[:at] + letter + answer[at:]
            wordplay = f'insert "in" ("{letter}" into {wordplay})'
        check("w in A B C D E F G H I J K L M", answer, wordplay, "YZABCDEFGHIJKLM", "",
              " ".join({"Y": "w1", "Z": "w2"}.get(letter, f"{letter}1") for letter in answer))


class MadeUpWordplays(unittest.TestCase):
    def test_each_step_is_drawn_as_written_unless_one_changes_nothing(self):
        rng = random.Random(1)
        pictures = 0
        while pictures < 300:
            words, indicators = rng.sample(WORDS, 16), rng.sample(INDICATORS, 16)
            made = made_up(rng, rng.randint(1, 4), words, indicators)
            if made.idle:
                check_refused_as_idle(made)
            else:
                check_steps(made)
                pictures += 1


if __name__ == "__main__":
    unittest.main()
