#!/usr/bin/env python3
"""Reads the built program's pictures with another XML parser, and follows each line on the page."""
import os
import random
import re
import subprocess
from xml.etree import ElementTree

SVG = "{http://www.w3.org/2000/svg}"


def of_class(parent, name):
    return [element for element in parent.iter() if element.get("class") == name]


def centre(shape):
    if shape.tag == SVG + "circle":
        return int(shape.get("cx")), int(shape.get("cy"))
    half = int(shape.get("width")) // 2
    return int(shape.get("x")) + half, int(shape.get("y")) + half


def points_of(path):
    points = []
    for command, operands in re.findall(r"([A-Z])([^A-Z]*)", path.get("d")):
        numbers = [int(number) for number in operands.split()]
        points.append((points[-1][0], numbers[0]) if command == "V" else tuple(numbers[-2:]))
    return points


def check(clue, answer, wordplay, sources, deleted):
    text = f"clue: {clue}\nanswer: {answer}\nwordplay: {wordplay}"
    run = subprocess.run([os.environ["PROGRAM"]], input=text.encode(), capture_output=True)
    assert run.returncode == 0, run.stderr
    picture = ElementTree.fromstring(run.stdout)
    left, _, width, height = map(int, picture.get("viewBox").split())

    starts, squares, endings = {}, {}, {}
    for thread in of_class(picture, "thread"):
        [letter] = {label.text for label in thread.iter(SVG + "text")}
        [line] = of_class(thread, "line")
        points = points_of(line)
        assert all(left < x < left + width and 0 < y < height for x, y in points)
        assert centre(thread.find(SVG + "circle")) == points[0]
        starts[points[0]] = letter

        [end] = of_class(thread, "square") + of_class(thread, "deleted")
        is_square = end.get("class") == "square"
        assert centre(end.find(SVG + ("rect" if is_square else "circle"))) == points[-1]
        (squares if is_square else endings)[points[-1]] = letter

    for places, word in (starts, sources), (squares, answer), (endings, deleted):
        assert "".join(letter for _, letter in sorted(places.items())) == word, text[:200]


check("Rodent up in street", "START",
      'insert "in" (reverse "up" (synonym "rodent" RAT) into abbreviation "street" ST)',
      "RATST", "")
check("Tonsil without oxygen & <energy> inflamed", "LISTEN",
      'anagram "inflamed" (delete "without" (abbreviation "oxygen" O from "tonsil")'
      ' + abbreviation "energy" E)',
      "TONSILOE", "OO")
check("Some village roads", "LAGER", 'hidden "some" (LAGER in "village roads")',
      "VILLAGEROADS", "VILOADS")

# There's no limit on size, so these are far larger than any real clue.
random.seed(1)
fodder = "".join(random.choices("ABCDEFGHIJKLMNOPQRSTUVWXYZ", k=10_000))
check(f"{fodder} mixed", "".join(random.sample(fodder, len(fodder))),
      f'anagram "mixed" ("{fodder}")', fodder, "")

answer, wordplay = "YZ", 'synonym "w" YZ'
for letter in "ABCDEFGHIJKLM":
    at = random.randrange(1, len(answer))
    answer = answer[:at] + letter + answer[at:]
    wordplay = f'insert "in" ("{letter}" into {wordplay})'
check("w in A B C D E F G H I J K L M", answer, wordplay, "YZABCDEFGHIJKLM", "")
