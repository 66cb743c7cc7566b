#!/usr/bin/env python3
"""Plays the built program, $PROGRAM, and checks what it prints against a spiral of its own.

The referee shares no method with the game: it walks the spiral, sieves it and turns grids.
"""
import itertools
import operator
import os
import random
import re
import subprocess

LEVELS = {"easy": (10_000, 1), "normal": (100_000, 4), "hard": (1_000_000, 4)}  # last, facings
CELLS = [column + row for row in "12345" for column in "ABCDE"]
SIZE = 1005 * 1005


def walk():
    points, x, y, dx, dy, legs = [None], 0, 0, 1, 0, 0
    while len(points) <= SIZE:
        for _ in range(legs // 2 + 1):
            points.append((x, y))
            x, y = x + dx, y + dy
        dx, dy, legs = -dy, dx, legs + 1
    return points


def sieve():
    factors = list(range(SIZE + 1))
    for d in range(1005, 1, -1):
        factors[d * d :: d] = [d] * len(factors[d * d :: d])
    return factors


def turned_offsets():
    grid, turns = [[(x, -y) for x in range(-2, 3)] for y in range(-2, 3)], []
    for _ in range(4):
        turns.append(sum(grid, []))
        grid = [list(row) for row in zip(*grid)][::-1]
    return turns


POINTS, FACTORS, TURNS = walk(), sieve(), turned_offsets()
NUMBERS = {point: n for n, point in enumerate(POINTS)}
PRIME_POINTS = {POINTS[n] for n in range(2, SIZE + 1) if FACTORS[n] == n}


def look_alikes(level, marks):
    """Returns each matching window, as a dict from a cell's name to its number."""
    last, facings = LEVELS[level]
    in_sight = [POINTS[n] for n in range(2, min(2 * last, SIZE)) if FACTORS[n] == n]
    found = []
    for offsets in TURNS[:facings]:
        mark_x, mark_y = offsets[marks.index(True)]
        for prime_x, prime_y in in_sight:
            x, y = prime_x - mark_x, prime_y - mark_y
            if 100 <= NUMBERS.get((x, y), 0) <= last and all(
                ((x + dx, y + dy) in PRIME_POINTS) == mark for (dx, dy), mark in zip(offsets, marks)
            ):
                numbers = [NUMBERS[x + dx, y + dy] for dx, dy in offsets]
                found.append(dict(zip(CELLS, numbers), N=numbers[12]))
    return found


def answer(command, window):
    verb, *cells = command.split()
    return FACTORS[window[cells[0]]] if verb == "factor" else window[cells[0]] - window[cells[1]]


def side_at(n):
    """Returns n's side and lap, from the way that the walk was heading as it reached n."""
    (before_x, before_y), (x, y) = POINTS[n - 1], POINTS[n]
    lap = max(abs(x), abs(y))
    if lap > max(abs(before_x), abs(before_y)):
        return "east", lap
    return {(0, 1): "east", (-1, 0): "north", (0, -1): "west", (1, 0): "south"}[x - before_x, y - before_y], lap


def end_of_side(n, step):
    while side_at(n + step) == side_at(n):
        n += step
    return n


def remainders_left(suspects, factors):
    """Maps each divisor to N's possible remainders, given the factors bought for some cells."""
    rows = {}
    for p in sorted({2, 3, 5, 7, *factors.values()}):
        fixed, ruled_out = set(), set()
        for cell in CELLS:
            if_multiple = {(window["N"] - window[cell]) % p for window in suspects}
            is_marked = FACTORS[suspects[0][cell]] == suspects[0][cell]
            if len(if_multiple) == 1 and factors.get(cell) == p:
                fixed |= if_multiple
            elif len(if_multiple) == 1 and (factors.get(cell, 0) > p or (is_marked and p <= 7)):
                ruled_out |= if_multiple
        rows[p] = fixed or set(range(p)) - ruled_out
    return rows


def conclusion(level, suspects, rows):
    """Returns the three lines from which the player works N out."""
    highest, numbers = LEVELS[level][0], [window["N"] for window in suspects]
    first = max(end_of_side(min(numbers), -1), 100)
    last = min(end_of_side(max(numbers), 1), highest)
    modulus, passing = 1, bytearray([1]) * (last - first + 1)
    for p, left in rows.items():
        if len(left) == 1 and modulus <= highest:
            modulus *= p
        pattern = bytes((first + at) % p in left for at in range(min(p, len(passing))))
        passing = bytes(map(operator.and_, passing, itertools.cycle(pattern)))
    (remainder,) = {n % modulus for n in numbers}

    where, foothold = "somewhere", ""
    if side_at(first) == side_at(last):
        where = "on the {} side of lap {},".format(*side_at(first))
        if modulus <= first:
            foothold = f", and {first} leaves {first % modulus}"
    return (
        f"  N is {where} from {first} to {last}.\n"
        f"  Divided by {modulus}, N leaves {remainder}{foothold}.\n"
        f"  Of those {last - first + 1} numbers, the remainders alone rule out all but {sum(passing)}."
    )


class Game:
    def __init__(self, level, case):
        self.process = subprocess.Popen(
            [os.environ["PROGRAM"], "--level", level, "--case", str(case)],
            stdin=subprocess.PIPE, stdout=subprocess.PIPE, text=True, bufsize=1,
        )

    def ask(self, command):
        """Returns all output up to here, found by following the command with a known mistake."""
        self.process.stdin.write(f"{command}\nover\n")
        text = ""
        for line in self.process.stdout:
            if line.startswith("I don't know"):
                break
            text += line
        return re.sub(r"(?<=\d),(?=\d)", "", text)


def find(pattern, text):
    match = re.search(pattern, text)
    assert match, f"expected {pattern} in:\n{text}"
    return [int(group) if group.lstrip("-").isdigit() else group for group in match.groups()]


def check_notebook(page, suspects):
    first, last = find(r"from (\d+) to (\d+)", page)
    for window in suspects:
        n = window["N"]
        assert first <= n <= last, page
        for line in page.splitlines():
            if match := re.search(r"Divided by (\d+), (?:N leaves (\d+(?:(?:, | or )\d+)*))?", line):
                divisor = int(match[1])
                assert not match[2] or str(n % divisor) in re.findall(r"\d+", match[2]), line
            if match := re.search(r"Not (\d+):", line):
                assert n % divisor != int(match[1]), line
            if match := re.search(r"(\w+) is a multiple of (\d+)", line):
                assert window[match[1]] % int(match[2]) == 0, line
            if match := re.search(r"(\w+) is prime", line):
                assert FACTORS[window[match[1]]] == window[match[1]], line
            if match := re.search(r"(\w\d) = N ([-+]) (\d+)", line):
                assert window[match[1]] - n == int(match[2] + match[3]), line
            if match := re.search(r"(\w\d) - N leaves (\d+)", line):
                assert (window[match[1]] - n) % divisor == int(match[2]), line


def check_rows(page, rows):
    """Checks that the page gives every remainder that can be worked out, and no others."""
    section = page.split("REMAINDERS\n")[1].split("\n\n")[0]
    printed = {}
    for divisor, verdict, reasons in re.findall(r"  Divided by (\d+), (.*)((?:\n    .*)+)", section):
        p = int(divisor)
        listed = {int(left) for left in re.findall(r"\d+", verdict)}
        ruled_out = {int(left) for left in re.findall(r"Not (\d+):", reasons)}
        printed[p] = listed or set(range(p)) - ruled_out
        assert not (listed and ruled_out) or listed == set(range(p)) - ruled_out, page
    for p, left in rows.items():
        assert printed.pop(p, set(range(p))) == left, (p, page)
    assert not printed, page


def play(level, case):
    rng, game = random.Random(case), Game(level, case)
    briefing = game.ask("")
    marks = [mark == "#" for row in re.findall(r"(?m)^  \d (.*)", briefing) for mark in re.findall("[.#]", row)]
    suspects = look_alikes(level, marks)
    assert find(r"matches (\d+)", briefing) == [len(suspects)], briefing

    factors = {}

    def buy(command):
        nonlocal suspects
        (value,) = find(r"(?:factor is|=) (-?\d+)", game.ask(command))
        if command.startswith("factor"):
            factors[command.split()[1]] = value
        suspects = [window for window in suspects if answer(command, window) == value]
        assert suspects, f"no position gives {value} for {command}"
        page = game.ask("notebook")
        assert find(r"(\d+)\n\nREMAINDERS", page) == [len(suspects)], page
        check_notebook(page, suspects)
        rows = remainders_left(suspects, factors)
        check_rows(page, rows)
        assert f"ALL TOGETHER\n{conclusion(level, suspects, rows)}\n" in page, page

    for _ in range(case % 4):
        buy(f"factor {rng.choice(CELLS)}")
    while len(suspects) > 1:
        (command,) = find(r"Try (.*?),", game.ask("hint"))
        assert len({answer(command, window) for window in suspects}) > 1, command
        buy(command)
    assert "Only one number fits" in game.ask("hint")

    buy("diff {} {}".format(*rng.sample(CELLS, 2)))
    for cell in rng.sample(CELLS, 25 if case % 5 == 0 else 3):
        buy(f"factor {cell}")
    n = suspects[0]["N"]
    assert find(r"Still possible: (\d+)\n", game.ask("names")) == [n]
    assert f"Found! N is {n}." in game.ask(f"guess {n}")
    assert game.process.wait(10) == 0


for level, cases in [("easy", 20), ("normal", 20), ("hard", 4)]:
    for case in range(cases):
        print(level, case, flush=True)
        play(level, case)
