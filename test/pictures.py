"""Runs the built program, and reads its pictures with another XML parser, for the scripts here."""
import itertools
import os
import re
import subprocess
from collections import namedtuple
from xml.etree import ElementTree

SVG = "{http://www.w3.org/2000/svg}"

# A thread is known by the clue word where its source starts, and its place in that source, from 1.
Thread = namedtuple("Thread", "word index letter")
Step = namedtuple("Step", "caption kept deleted")


def of_class(parent, name):
    return [element for element in parent.iter() if element.get("class") == name]


def centre(shape):
    if shape.tag == SVG + "circle":
        return int(shape.get("cx")), int(shape.get("cy"))
    half = int(shape.get("width")) // 2
    return int(shape.get("x")) + half, int(shape.get("y")) + half


def points_of(path):
    points = []
    for command, operands in re.findall(r"([A-Z])([^A-Z]*)", path.get("d")):
        numbers = [int(number) for number in operands.split()]
        points.append((points[-1][0], numbers[0]) if command == "V" else tuple(numbers[-2:]))
    return points


def word_marked_at(picture, left):
    """Returns the letters of a word in the clue. The marks around it start 2 pixels before them."""
    [clue] = of_class(picture, "clue")
    [word] = [word for word in clue
              if 0 <= left + 2 - int(word.get("x")) < int(word.get("textLength"))]
    return re.sub(r"\W", "", word.text)


def named_threads(picture):
    """Follows each line back to its card, and that card's ribbon up to the clue."""
    groups = {centre(group.find(SVG + "circle"))[0]: group for group in of_class(picture, "thread")}
    named = {}
    for card in of_class(picture, "source"):
        outline = card.find(SVG + "path").get("d")
        top, right, left = map(int, re.match(r"M(\S+).*?C\S+ \S+ (\S+).*C(\S+)", outline).groups())
        word = word_marked_at(picture, top)
        for index, x in enumerate(sorted(x for x in groups if left < x < right), 1):
            named[Thread(word, index, groups[x].find(SVG + "text").text)] = groups[x]
    assert len(named) == len(of_class(picture, "thread"))
    return named


def traced(picture):
    """Returns the threads in the squares and what each step does, going by where things are."""
    panels = [step.find(SVG + "rect") for step in of_class(picture, "step")]
    boxes = [[int(panel.get(key)) for key in ("x", "y", "width", "height")] for panel in panels]

    def step_at(x, y):
        [step] = [step for step, (left, top, width, height) in enumerate(boxes)
                  if left < x < left + width and top < y < top + height]
        return step

    squares, rows, deleted = [], [[] for _ in boxes], [set() for _ in boxes]
    for thread, group in named_threads(picture).items():
        points = points_of(*of_class(group, "line"))
        tiles = [centre(tile) for tile in group.findall(SVG + "circle")[1:]]
        assert set(tiles) <= set(points)
        title = group.find(SVG + "title").text
        if of_class(group, "deleted"):
            step = step_at(*points[-1])
            deleted[step].add(thread)
            assert title == f"{thread.letter} is deleted in step {step + 1}"
        else:
            squares.append((points[-1], thread, title))
            tiles.append(points[-1])
        for tile in tiles:
            rows[step_at(*tile)].append((tile, thread))

    squares.sort()
    for number, (_, thread, title) in enumerate(squares, 1):
        assert title == f"{thread.letter} fills square {number}"
    steps = []
    for group, row, ended in zip(of_class(picture, "step"), rows, deleted):
        number, *caption = [label.text for label in group.iter(SVG + "text")]
        steps.append(Step(caption, [thread for _, thread in sorted(row)], ended))
        assert int(number) == len(steps)
    return [thread for _, thread, _ in squares], steps


def run_on(text):
    return subprocess.run([os.environ["PROGRAM"]], input=text.encode(), capture_output=True)


def picture_of(text):
    run = run_on(text)
    assert run.returncode == 0, run.stderr
    return ElementTree.fromstring(run.stdout)


def drawn(clue, answer, wordplay, sources):
    """Checks the letters at the lines' ends, and returns the picture and its deleted letters."""
    text = f"clue: {clue}\nanswer: {answer}\nwordplay: {wordplay}"
    picture = picture_of(text)
    left, _, width, height = map(int, picture.get("viewBox").split())

    starts, squares, endings = {}, {}, {}
    for thread in of_class(picture, "thread"):
        [letter] = {label.text for label in thread.iter(SVG + "text")}
        [line] = of_class(thread, "line")
        points = points_of(line)
        assert all(left < x < left + width and 0 < y < height for x, y in points)
        assert centre(thread.find(SVG + "circle")) == points[0]
        starts[points[0]] = letter

        [end] = of_class(thread, "square") + of_class(thread, "deleted")
        is_square = end.get("class") == "square"
        assert centre(end.find(SVG + ("rect" if is_square else "circle"))) == points[-1]
        if not is_square:
            x, y = points[-1]
            assert end.find(SVG + "path").get("d") == f"M{x - 15} {y - 15}l30 30m0 -30l-30 30"
        (squares if is_square else endings)[points[-1]] = letter

    words = ["".join(letter for _, letter in sorted(places.items()))
             for places in (starts, squares, endings)]
    assert words[:2] == [sources, answer], text[:200]
    return picture, words[2]


def crossings(order):
    return sum(a > b for a, b in itertools.combinations(order, 2))


def spelling(row):
    return "".join(thread.letter for thread in row)
