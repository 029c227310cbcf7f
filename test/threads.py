#!/usr/bin/env python3
"""Reads the built program's pictures with another XML parser, and follows each line on the page."""
import itertools
import os
import random
import re
import resource
import subprocess
from collections import namedtuple
from xml.etree import ElementTree

SVG = "{http://www.w3.org/2000/svg}"

# A thread is known by the clue word where its source starts, and its place in that source, from 1.
Thread = namedtuple("Thread", "word index letter")
Step = namedtuple("Step", "caption kept deleted")


def of_class(parent, name):
    return [element for element in parent.iter() if element.get("class") == name]


def centre(shape):
    if shape.tag == SVG + "circle":
        return int(shape.get("cx")), int(shape.get("cy"))
    half = int(shape.get("width")) // 2
    return int(shape.get("x")) + half, int(shape.get("y")) + half


def start_of(path):
    return tuple(map(int, re.match(r"M(-?\d+) (-?\d+)", path.get("d")).groups()))


def points_of(path):
    points = []
    for command, operands in re.findall(r"([A-Z])([^A-Z]*)", path.get("d")):
        numbers = [int(number) for number in operands.split()]
        points.append((points[-1][0], numbers[0]) if command == "V" else tuple(numbers[-2:]))
    return points


def word_marked_at(picture, left):
    """Returns the letters of a word in the clue. The marks around it start 2 pixels before them."""
    [clue] = of_class(picture, "clue")
    [word] = [word for word in clue
              if 0 <= left + 2 - int(word.get("x")) < int(word.get("textLength"))]
    return re.sub(r"\W", "", word.text)


def named_threads(picture):
    """Follows each line back to its card, and that card's ribbon up to the clue."""
    groups = {centre(group.find(SVG + "circle"))[0]: group for group in of_class(picture, "thread")}
    named = {}
    for card in of_class(picture, "source"):
        outline = card.find(SVG + "path").get("d")
        top, right, left = map(int, re.match(r"M(\S+).*?C\S+ \S+ (\S+).*C(\S+)", outline).groups())
        word = word_marked_at(picture, top)
        for index, x in enumerate(sorted(x for x in groups if left < x < right), 1):
            named[Thread(word, index, groups[x].find(SVG + "text").text)] = groups[x]
    assert len(named) == len(of_class(picture, "thread"))
    return named


def traced(picture):
    """Returns the threads in the squares and what each step does, going by where things are."""
    panels = [step.find(SVG + "rect") for step in of_class(picture, "step")]
    boxes = [[int(panel.get(key)) for key in ("x", "y", "width", "height")] for panel in panels]

    def step_at(x, y):
        [step] = [step for step, (left, top, width, height) in enumerate(boxes)
                  if left < x < left + width and top < y < top + height]
        return step

    squares, rows, deleted = [], [[] for _ in boxes], [set() for _ in boxes]
    for thread, group in named_threads(picture).items():
        points = points_of(*of_class(group, "line"))
        tiles = [centre(tile) for tile in group.findall(SVG + "circle")[1:]]
        assert set(tiles) <= set(points)
        title = group.find(SVG + "title").text
        if of_class(group, "deleted"):
            step = step_at(*points[-1])
            deleted[step].add(thread)
            assert title == f"{thread.letter} is deleted in step {step + 1}"
        else:
            squares.append((points[-1], thread, title))
            tiles.append(points[-1])
        for tile in tiles:
            rows[step_at(*tile)].append((tile, thread))

    squares.sort()
    for number, (_, thread, title) in enumerate(squares, 1):
        assert title == f"{thread.letter} fills square {number}"
    steps = []
    for group, row, ended in zip(of_class(picture, "step"), rows, deleted):
        number, *caption = [label.text for label in group.iter(SVG + "text")]
        steps.append(Step(caption, [thread for _, thread in sorted(row)], ended))
        assert int(number) == len(steps)
    return [thread for _, thread, _ in squares], steps


def numbered_indicators(picture):
    """Returns the outlined words, by the step number that's drawn over each."""
    parts = list(picture)
    return {int(parts[at + 2].text): word_marked_at(picture, int(part.get("x")))
            for at, part in enumerate(parts) if part.get("class") == "indicator"}


def run_on(text):
    return subprocess.run([os.environ["PROGRAM"]], input=text.encode(), capture_output=True)


def picture_of(text):
    run = run_on(text)
    assert run.returncode == 0, run.stderr
    return ElementTree.fromstring(run.stdout)


def drawn(clue, answer, wordplay, sources):
    """Checks the letters at the lines' ends, and returns the picture and its deleted letters."""
    text = f"clue: {clue}\nanswer: {answer}\nwordplay: {wordplay}"
    picture = picture_of(text)
    left, _, width, height = map(int, picture.get("viewBox").split())

    starts, squares, endings = {}, {}, {}
    for thread in of_class(picture, "thread"):
        [letter] = {label.text for label in thread.iter(SVG + "text")}
        [line] = of_class(thread, "line")
        points = points_of(line)
        assert all(left < x < left + width and 0 < y < height for x, y in points)
        assert centre(thread.find(SVG + "circle")) == points[0]
        starts[points[0]] = letter

        [end] = of_class(thread, "square") + of_class(thread, "deleted")
        is_square = end.get("class") == "square"
        assert centre(end.find(SVG + ("rect" if is_square else "circle"))) == points[-1]
        if not is_square:
            x, y = points[-1]
            assert end.find(SVG + "path").get("d") == f"M{x - 15} {y - 15}l30 30m0 -30l-30 30"
        (squares if is_square else endings)[points[-1]] = letter

    words = ["".join(letter for _, letter in sorted(places.items()))
             for places in (starts, squares, endings)]
    assert words[:2] == [sources, answer], text[:200]
    return picture, words[2]


def check(clue, answer, wordplay, sources, deleted, origins):
    """`origins` names the thread in each square, as in "street2" for the T of ST."""
    picture, struck_out = drawn(clue, answer, wordplay, sources)
    assert struck_out == deleted, clue[:200]
    squares, _ = traced(picture)
    assert " ".join(f"{thread.word}{thread.index}" for thread in squares) == origins, clue[:200]


check("Rodent up in street", "START",
      'insert "in" (reverse "up" (synonym "rodent" RAT) into abbreviation "street" ST)',
      "RATST", "", "street1 Rodent3 Rodent2 Rodent1 street2")
check("Tonsil without oxygen & <energy> inflamed", "LISTEN",
      'anagram "inflamed" (delete "without" (abbreviation "oxygen" O from "tonsil")'
      ' + abbreviation "energy" E)',
      "TONSILOE", "OO", "Tonsil6 Tonsil5 Tonsil4 Tonsil1 energy1 Tonsil3")
check("Some village roads", "LAGER", 'hidden "some" (LAGER in "village roads")',
      "VILLAGEROADS", "VILOADS", "village4 village5 village6 village7 village8")

# Where a letter is repeated, the choices that are left open decide which copy goes where.
check("Moon starer perhaps", "ASTRONOMER", 'anagram "perhaps" ("moon" + "starer")',
      "MOONSTARER", "",
      "starer3 starer1 starer2 starer4 Moon2 Moon4 Moon3 Moon1 starer5 starer6")
check("O in bot", "BOOT", 'insert "in" ("O" into "bot")', "OBOT", "", "bot1 O1 bot2 bot3")
check("bot has O", "BOOT", 'insert "has" ("O" into "bot")', "BOTO", "", "bot1 bot2 O1 bot3")
check("a off banana", "BANNA", 'delete "off" ("a" from "banana")', "ABANANA", "AA",
      "banana1 banana2 banana3 banana5 banana6")
check("Daily with Conservative for parking", "PACER",
      'replace "for" (abbreviation "parking" P with abbreviation "Conservative" C'
      ' in synonym "Daily" PAPER)', "PAPERCP", "PP", "Daily1 Daily2 Conservative1 Daily4 Daily5")
check("Class with Republican advancing", "FROM",
      'move "Republican" "advancing" (R in synonym "Class" FORM)', "FORM", "",
      "Class1 Class3 Class2 Class4")
check("an off banana mixed", "AANB", 'anagram "mixed" (subtract "off" ("an" from "banana"))',
      "ANBANANA", "ANNA", "banana2 banana4 banana5 banana1")

# There's no limit on size, so these are far larger than any real clue.
random.seed(1)
fodder = "".join(random.choices("ABCDEFGHIJKLMNOPQRSTUVWXYZ", k=10_000))
answer = "".join(random.sample(fodder, len(fodder)))
copies = {letter: re.finditer(letter, fodder) for letter in set(fodder)}
phrase = f"{fodder[0]} {fodder[1:]}"  # This keeps the threads' names short.
check(f"{phrase} mixed", answer, f'anagram "mixed" ("{phrase}")', fodder, "",
      " ".join(f"{fodder[0]}{next(copies[letter]).end()}" for letter in answer))

answer, wordplay = "YZ", 'synonym "w" YZ'
for letter in "ABCDEFGHIJKLM":
    at = random.randrange(1, len(answer))
    answer = answer[:at] + letter + answer[at:]
    wordplay = f'insert "in" ("{letter}" into {wordplay})'
check("w in A B C D E F G H I J K L M", answer, wordplay, "YZABCDEFGHIJKLM", "",
      " ".join({"Y": "w1", "Z": "w2"}.get(letter, f"{letter}1") for letter in answer))


def crossings(order):
    return sum(a > b for a, b in itertools.combinations(order, 2))


# The ticket's subtractive anagram crosses as little as any choice of copies could.
fodder, piece, answer = "THESETENSISTERSENTERTAIN", "THEEASTERNSTEIN", "INTERESTS"
picture, _ = drawn("These ten sisters entertain wildly, without the eastern stein", answer,
                   'anagram "wildly" (subtract "without" ("the eastern stein"'
                   ' from "These ten sisters entertain"))', fodder + piece)
copies = [itertools.combinations([at for at, held in enumerate(fodder) if held == letter],
                                 answer.count(letter)) for letter in sorted(set(answer))]
by_letter = sorted(range(len(answer)), key=answer.__getitem__)
fewest = min(crossings([at for _, at in sorted(zip(by_letter, sum(choice, ())))])
             for choice in itertools.product(*copies))
assert crossings([thread.index for thread in traced(picture)[0]]) == fewest


def seconds_used():
    return sum(resource.getrusage(resource.RUSAGE_CHILDREN)[:2])


# Taking half the copies of each letter leaves the most choices. The first phrase has 25 letters,
# and the second leaves 26.
for phrase in "Tennessee sent ten sets tests", "These ten sisters entertain the eastern relations too":
    fodder = phrase.upper().replace(" ", "")
    piece = "".join(letter * (fodder.count(letter) // 2) for letter in sorted(set(fodder)))
    rest = "".join(letter * ((fodder.count(letter) + 1) // 2) for letter in sorted(set(fodder)))
    mixed = "".join(random.sample(rest, len(rest)))
    taken = f'subtract "off" (synonym "some" {piece} from "{phrase}")'
    for answer, wordplay, sources in [
        (mixed, f'anagram "mixed" ({taken})', fodder + piece),
        ("X" + mixed, f'anagram "mixed" ({taken} + "x")', fodder + piece + "X"),
        (f"{mixed[:5]}X{mixed[5:]}", f'insert "in" ("x" into anagram "mixed" ({taken}))',
         fodder + piece + "X"),
    ]:
        before = seconds_used()
        drawn(f"{phrase} mixed, some off, x in", answer, wordplay, sources)
        assert seconds_used() - before < 2, wordplay

# An anagram's fodder can be left in the answer's order, by one long subtraction or by forty short
# ones. Other copies are then taken out, and it's still quick.
many = range(40)
for clue, answer, fodder, sources in [
    ("Tennessee sent ten sets tests some off mixed", "TENNESETSTS",
     'subtract "off" (synonym "some" SEESNTTENESEST from "Tennessee sent ten sets tests")',
     "TENNESSEESENTTENSETSTESTS" + "SEESNTTENESEST"),
    (" ".join(f"p{at:02} w{at:02}" for at in many) + " off mixed", "AB" * len(many),
     " + ".join(f'subtract "off" (synonym "p{at:02}" A from synonym "w{at:02}" ABA)' for at in many),
     "AABA" * len(many)),
]:
    before = seconds_used()
    picture, _ = drawn(clue, answer, f'anagram "mixed" ({fodder})', sources)
    assert seconds_used() - before < 2, fodder
    *_, given, mixed = traced(picture)[1]
    assert crossings([given.kept.index(thread) for thread in mixed.kept]) == 1, fodder
    assert "".join(thread.letter for thread in given.kept) != answer, fodder

# The rest are made up, with no choice that two threads could tie on. `sources` has the threads as
# they start, and `steps` has each indicator's step, both in the order that they're drawn. `idle`
# has the start of each anagram or move that changes nothing, and its word.
Wordplay = namedtuple("Wordplay", "text row sources steps idle")


def spelling(row):
    return "".join(thread.letter for thread in row)


def least_tangled(row, word):
    orders = [order for order in itertools.permutations(range(len(row)))
              if spelling(row[at] for at in order) == word]
    best = min(orders, key=crossings)
    return [row[at] for at in best]


def made_up(depth, words, indicators):
    if depth == 0:
        word = words.pop()
        row = [Thread(word, at + 1, random.choice("AAB")) for at in range(random.randint(2, 4))]
        return Wordplay(f'synonym "{word}" {spelling(row)}', row, row, {}, [])

    a, b = (made_up(below, words, indicators) for below in (depth - 1, random.randrange(depth)))
    x, y = spelling(a.row), spelling(b.row)
    options = [("join", f"({a.text} + {b.text})", f"Join {x} + {y}", [a, b], a.row + b.row),
               ("reverse", f"({a.text})", f"Reverse {x}", [a], a.row[::-1])]
    if len(x) > 1:
        at = random.randrange(1, len(x))
        options += [
            ("insert", f"({b.text} into {a.text} after {at})", f"Put {y} inside {x}", [a, b],
             a.row[:at] + b.row + a.row[at:]),
            ("delete", f"(first {at} of {a.text})",
             "Delete the first " + ("letter" if at == 1 else f"{at} letters"), [a], a.row[at:]),
            ("keep", f"(even of {a.text})",
             "Keep the even " + ("letter" if len(x) < 4 else "letters"), [a], a.row[1::2]),
            ("replace", f"(last {at} with {b.text} in {a.text})",
             f"Replace {x[-at:]} with {y} in {x}", [a, b], a.row[:-at] + b.row),
            ("move", f"(first {at} of {a.text} to end)", f"Move {x[:at]} in {x} to the end", [a],
             a.row[at:] + a.row[:at])]
    if len(y) < len(x) and all(y.count(letter) in (0, x.count(letter)) for letter in "AB"):
        options.append(("subtract", f"({b.text} from {a.text})",
                        f"Take the letters of {y} out of {x}", [a, b],
                        [thread for thread in a.row if thread.letter not in y]))
    if len(x) <= 6:
        word = "".join(random.sample(x, len(x)))
        options.append(
            ("anagram", f"({a.text}) = {word}", f"Rearrange {x}", [a], least_tangled(a.row, word)))

    verb, rest, title, operands, row = random.choice(options)
    operands.sort(key=lambda operand: min(operand.sources))
    indicator = indicators.pop()
    deleted = {thread for operand in operands for thread in operand.row} - set(row)
    caption = [re.sub(r"([AB]{14})[AB]{2,}", r"\1…", title), f"“{indicator}”"]
    steps = {cue: step for operand in operands for cue, step in operand.steps.items()}
    steps[indicator] = Step(caption, row, deleted)
    sources = [thread for operand in operands for thread in operand.sources]
    idle = [step for operand in operands for step in operand.idle]
    if verb in ("anagram", "move") and spelling(row) == x:
        idle.append((f'{verb} "{indicator}"', x))
    return Wordplay(f'{verb} "{indicator}" {rest}', row, sources, steps, idle)


WORDS, INDICATORS = [f"w{at:02}" for at in range(16)], [f"i{at:02}" for at in range(16)]
pictures = 0
while pictures < 300:
    made = made_up(random.randint(1, 4), random.sample(WORDS, 16), random.sample(INDICATORS, 16))
    clue, answer = " ".join(WORDS + INDICATORS), spelling(made.row)
    if made.idle:
        at, verb, word = min((made.text.index(start), start.split()[0], word)
                             for start, word in made.idle)
        run = run_on(f"clue: {clue}\nanswer: {answer}\nwordplay:\n{made.text}")
        message = f"-:4:{at + 1}: this {verb} leaves {word} as it is\n"
        assert (run.returncode, run.stdout, run.stderr.decode()) == (1, b"", message), made.text
        continue

    pictures += 1
    picture, _ = drawn(clue, answer, made.text, spelling(made.sources))
    assert traced(picture) == (made.row, list(made.steps.values())), made.text
    assert numbered_indicators(picture) == dict(enumerate(made.steps, 1)), made.text

# A bar stands after each word of the answer but the last, and the definition is underlined.
picture = picture_of('clue: so abcdef\nanswer: AB C-DEF\ndefinition: "so"\nwordplay: "abcdef"')
edges = sorted(int(square.find(SVG + "rect").get("x")) for square in of_class(picture, "square"))
assert [start_of(bar)[0] for bar in of_class(picture, "bar")] == [edges[2], edges[3]]
[[_, underline, _]], [[word, _]] = of_class(picture, "definition"), of_class(picture, "clue")
left, right = re.fullmatch(r"M(\S+) \S+H(\S+)", underline.get("d")).groups()
assert (left, int(right) - int(left)) == (word.get("x"), int(word.get("textLength")))


def marks(picture):
    """Returns the left and right of what each ribbon shades, each outline holds, and each
    definition underlines."""
    def ends(path, padding):
        left, right = map(int, re.match(r"M(\S+) \S+?H(-?\d+)", path.get("d")).groups())
        return left + padding, right - padding

    return ([ends(card[0], 2) for card in of_class(picture, "source")],
            [(int(box.get("x")) + 2, int(box.get("x")) + int(box.get("width")) - 2)
             for box in of_class(picture, "indicator")],
            [ends(definition[1], 0) for definition in of_class(picture, "definition")])


def words_of(picture):
    [clue] = of_class(picture, "clue")
    return {word.text: (int(word.get("x")), int(word.get("x")) + int(word.get("textLength")))
            for word in clue}


def is_near(mark, left, right):
    return abs(mark[0] - left) <= 1 and abs(mark[1] - right) <= 1


# A symbol that's tied is the very thing that's marked. In 28 px Times, £ and 5 are 14 px wide, and
# ? is 12.
picture, _ = drawn("Husband & worker (4)", "HAND", 'abbreviation "Husband" H + synonym "&" AND',
                   "HAND")
assert marks(picture)[0] == [words_of(picture)[word] for word in ("Husband", "&")]

picture, _ = drawn("£5 pocketing old earl's affection (4)", "LOVE",
                   'insert "pocketing" (abbreviation "£" L + abbreviation "5" V'
                   ' around abbreviation "old" O) + abbreviation "earl" E', "LVOE")
(left, right), (pound, five, *_) = words_of(picture)["£5"], marks(picture)[0]
assert is_near(pound, left, left + 14) and is_near(five, right - 14, right)

picture, _ = drawn("Listen? Not a sound (6)", "SILENT", 'anagram "?" ("Listen")', "LISTEN")
(left, right), ([listen], [query], _) = words_of(picture)["Listen?"], marks(picture)
assert is_near(listen, left, right - 12) and is_near(query, right - 12, right)

picture = picture_of('clue: £5 % (1)\nanswer: V\ndefinition: "%"\nwordplay: synonym "£5" V')
assert marks(picture) == ([words_of(picture)["£5"]], [], [words_of(picture)["%"]])

picture = picture_of('clue: 50% of C++ <& (1)\nanswer: X\ndefinition: "C++"\n'
                     'wordplay: keep "50%" (first of synonym "C++ <&" XY)')
words = words_of(picture)
assert marks(picture) == ([(words["C++"][0], words["<&"][1])], [words["50%"]], [words["C++"]])

# What's heard is on the card, above its label and its letters, and has its indicators beside it.
for said, heard in ("NIGHT", "NIGHT"), ("", "GLOOM"), ("W" * 30, "W" * 30):
    picture, _ = drawn("Gloom, we hear, on criminal (10)", "KNIGHTHOOD",
                       f'homophone "Gloom" {said} "we" "on" KNIGHT + synonym "criminal" HOOD',
                       "KNIGHTHOOD")
    assert marks(picture)[1] == [words_of(picture)[word] for word in ("we", "on")]
    [outline, (word, cue), label], other = of_class(picture, "source")
    assert (word.text, cue.text, label.text) == (heard, "“we” … “on”", "sounds like")
    assert not of_class(other, "heard")
    assert word.get("y") == cue.get("y") and int(word.get("x")) < int(cue.get("x"))
    [clue] = of_class(picture, "clue")
    _, row = centre(of_class(picture, "thread")[0].find(SVG + "circle"))
    assert int(clue[0].get("y")) + 17 < int(word.get("y")) < int(label.get("y")) - 17 < row - 34

    # In 17 px Times, W is 16 px wide, these words' letters average 11 or more, and the cue is 95.
    right, left = map(int, re.match(r".*?C\S+ \S+ (\S+).*C(\S+)", outline.get("d")).groups())
    assert left < int(word.get("x")) - len(heard) * (16 if "W" in heard else 11)
    assert int(cue.get("x")) + 95 < right

# With no wordplay, every definition is underlined, and the first that's written gives the letters.
for count, label in enumerate(("cryptic", "double", "multiple"), 1):
    quotes = ["animal", "Endure", "carry"][:count]
    picture = picture_of("clue: Endure animal carry (2,2)\nanswer: BEAR\n"
                         + "".join(f'definition: "{quote}"\n' for quote in quotes) + "wordplay: none")
    words = words_of(picture)
    assert marks(picture) == ([words["animal"]], [], [words[quote] for quote in quotes])
    assert of_class(picture, "source")[0][1].text == f"{label} definition"
    squares = sorted((centre(square[0]), square[1].text) for square in of_class(picture, "square"))
    assert "".join(letter for _, letter in squares) == "BEAR" and len(of_class(picture, "bar")) == 1

# A long clue of nothing but sums and symbols, under an enumeration with a word for every letter.
count = 2_000
picture, _ = drawn(f"{'£5 & ' * count}({','.join('1' * count)})", "V" * count,
                   f'synonym "£5"#{count} {"V" * (count - 1)} + synonym "&"#{count} V', "V" * count)
assert len(of_class(picture, "bar")) == count - 1
for mark, word in zip(marks(picture)[0], ("£5", "&")):
    assert mark == words_of(picture)[word]
