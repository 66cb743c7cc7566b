#!/usr/bin/env python3
"""Plays the built program, $PROGRAM, and checks what it prints against a spiral of its own.

The referee shares no method with the game: it walks the spiral, sieves it and turns grids.
"""
import collections
import itertools
import operator
import random
import re

from player import CELLS, Game

LEVELS = {"easy": (10_000, 1), "normal": (100_000, 4), "hard": (1_000_000, 4)}  # last, facings
CROWDS = {"easy": 8, "normal": 100, "hard": 500}
WIDTH = 1041  # The ending's map reaches 19 steps beyond lap 500.
SIZE = WIDTH * WIDTH


def walk():
    points, x, y, dx, dy, legs = [None], 0, 0, 1, 0, 0
    while len(points) <= SIZE:
        for _ in range(legs // 2 + 1):
            points.append((x, y))
            x, y = x + dx, y + dy
        dx, dy, legs = -dy, dx, legs + 1
    return points


def sieve():
    factors = list(range(SIZE + 1))
    for d in range(WIDTH, 1, -1):
        factors[d * d :: d] = [d] * len(factors[d * d :: d])
    return factors


def turned_offsets():
    grid, turns = [[(x, -y) for x in range(-2, 3)] for y in range(-2, 3)], []
    for _ in range(4):
        turns.append(sum(grid, []))
        grid = [list(row) for row in zip(*grid)][::-1]
    return turns


POINTS, FACTORS, TURNS = walk(), sieve(), turned_offsets()
NUMBERS = {point: n for n, point in enumerate(POINTS)}
PRIME_POINTS = {POINTS[n] for n in range(2, SIZE + 1) if FACTORS[n] == n}


def look_alikes(level, marks):
    """Returns each matching window, as a dict from a cell's name to its number."""
    last, facings = LEVELS[level]
    in_sight = [POINTS[n] for n in range(2, min(2 * last, SIZE)) if FACTORS[n] == n]
    found = []
    for offsets in TURNS[:facings]:
        (mark_x, mark_y), (next_x, next_y), *_ = itertools.compress(offsets, marks)
        for prime_x, prime_y in in_sight:
            x, y = prime_x - mark_x, prime_y - mark_y
            if (x + next_x, y + next_y) not in PRIME_POINTS:  # A shortcut, for speed.
                continue
            if 100 <= NUMBERS.get((x, y), 0) <= last and all(
                ((x + dx, y + dy) in PRIME_POINTS) == mark for (dx, dy), mark in zip(offsets, marks)
            ):
                numbers = [NUMBERS[x + dx, y + dy] for dx, dy in offsets]
                found.append(dict(zip(CELLS, numbers), N=numbers[12]))
    return found


def answer(command, window):
    verb, *cells = command.split()
    return FACTORS[window[cells[0]]] if verb == "factor" else window[cells[0]] - window[cells[1]]


def side_at(n):
    """Returns n's side and lap, from the way that the walk was heading as it reached n."""
    (before_x, before_y), (x, y) = POINTS[n - 1], POINTS[n]
    lap = max(abs(x), abs(y))
    if lap > max(abs(before_x), abs(before_y)):
        return "east", lap
    return {(0, 1): "east", (-1, 0): "north", (0, -1): "west", (1, 0): "south"}[x - before_x, y - before_y], lap


def end_of_side(n, step):
    while side_at(n + step) == side_at(n):
        n += step
    return n


def remainders_left(suspects, factors):
    """Maps each divisor to N's possible remainders, given the factors bought for some cells."""
    rows = {}
    for p in sorted({2, 3, 5, 7, *factors.values()}):
        fixed, ruled_out = set(), set()
        for cell in CELLS:
            if_multiple = {(window["N"] - window[cell]) % p for window in suspects}
            is_other_prime = all(FACTORS[window[cell]] == window[cell] != p for window in suspects)
            if len(if_multiple) == 1 and factors.get(cell) == p:
                fixed |= if_multiple
            elif len(if_multiple) == 1 and (factors.get(cell, 0) > p or is_other_prime):
                ruled_out |= if_multiple
        rows[p] = fixed or set(range(p)) - ruled_out
    return rows


def conclusion(level, suspects, rows):
    """Returns the three lines from which the player works N out."""
    highest, numbers = LEVELS[level][0], [window["N"] for window in suspects]
    first = max(end_of_side(min(numbers), -1), 100)
    last = min(end_of_side(max(numbers), 1), highest)
    modulus, passing = 1, bytearray([1]) * (last - first + 1)
    for p, left in rows.items():
        if len(left) == 1 and modulus <= highest:
            modulus *= p
        pattern = bytes((first + at) % p in left for at in range(min(p, len(passing))))
        passing = bytes(map(operator.and_, passing, itertools.cycle(pattern)))
    (remainder,) = {n % modulus for n in numbers}

    where, foothold = "somewhere", ""
    if side_at(first) == side_at(last):
        where = "on the {} side of lap {},".format(*side_at(first))
        if modulus <= first:
            foothold = f", and {first} leaves {first % modulus}"
    return (
        f"  N is {where} from {first} to {last}.\n"
        f"  Divided by {modulus}, N leaves {remainder}{foothold}.\n"
        f"  Of those {last - first + 1} numbers, the remainders alone rule out all but {sum(passing)}."
    )


class Case(Game):
    """One case, whose replies come without the commas in their numbers."""

    def __init__(self, level, case):
        super().__init__("--level", level, "--case", case)

    def ask(self, command):
        return re.sub(r"(?<=\d),(?=\d)", "", super().ask(command))


def find(pattern, text):
    match = re.search(pattern, text)
    assert match, f"expected {pattern} in:\n{text}"
    return [int(group) if group.lstrip("-").isdigit() else group for group in match.groups()]


def check_notebook(page, suspects):
    first, last = find(r"from (\d+) to (\d+)", page)
    for window in suspects:
        n = window["N"]
        assert first <= n <= last, page
        for line in page.splitlines():
            if match := re.search(r"Divided by (\d+), (?:N leaves (\d+(?:(?:, | or )\d+)*))?", line):
                divisor = int(match[1])
                assert not match[2] or str(n % divisor) in re.findall(r"\d+", match[2]), line
            if match := re.search(r"Not (\d+):", line):
                assert n % divisor != int(match[1]), line
            if match := re.search(r"(\w+) is a multiple of (\d+)", line):
                assert window[match[1]] % int(match[2]) == 0, line
            if match := re.search(r"(\w+) is prime", line):
                assert FACTORS[window[match[1]]] == window[match[1]], line
            if match := re.search(r"(\w\d) = N ([-+]) (\d+)", line):
                assert window[match[1]] - n == int(match[2] + match[3]), line
            if match := re.search(r"(\w\d) - N leaves (\d+)", line):
                assert (window[match[1]] - n) % divisor == int(match[2]), line


def check_rows(page, rows):
    """Checks that the page gives every remainder that can be worked out, and no others."""
    section = page.split("REMAINDERS\n")[1].split("\n\n")[0]
    printed = {}
    for divisor, verdict, reasons in re.findall(r"  Divided by (\d+), (.*)((?:\n    .*)+)", section):
        p = int(divisor)
        listed = {int(left) for left in re.findall(r"\d+", verdict)}
        ruled_out = {int(left) for left in re.findall(r"Not (\d+):", reasons)}
        printed[p] = listed or set(range(p)) - ruled_out
        assert not (listed and ruled_out) or listed == set(range(p)) - ruled_out, page
    for p, left in rows.items():
        assert printed.pop(p, set(range(p))) == left, (p, page)
    assert not printed, page


def noun(count, word):
    return f"{count} {word}{'' if count == 1 else 's'}"


def clue_text(command, value):
    verb, *cells = command.replace("C3", "N").split()
    return f"{cells[0]}'s smallest factor is {value}" if verb == "factor" else f"{cells[0]} - {cells[1]} = {value}"


def marks_on_map(ending):
    """Returns how far to the right of the @ each # is, and how far above it."""
    lines = ending.split("at the top:\n\n")[1].split("\n")[:19]
    assert lines[9][40] == "@", ending
    return {((at - 40) / 2, 9 - row) for row, line in enumerate(lines) for at, c in enumerate(line) if c == "#"}


def primes_around(x, y, up_x, up_y):
    return {
        (right, up) for right in range(-19, 20) for up in range(-9, 10)
        if (right or up) and (x + up * up_x + right * up_y, y + up * up_y - right * up_x) in PRIME_POINTS
    }


class Referee:
    """Makes moves in one case, keeps its own notebook and bill, and expects each whole reply."""

    def __init__(self, level, case):
        self.level, self.game = level, Case(level, case)
        briefing = self.game.ask("")
        rows = re.findall(r"(?m)^  \d (.*)", briefing)
        self.marks = [mark == "#" for row in rows for mark in re.findall("[.#]", row)]
        self.suspects = look_alikes(level, self.marks)
        assert find(r"matches (\d+)", briefing) == [len(self.suspects)], briefing
        assert find(r"from (\d+) to (\d+)", briefing) == [100, LEVELS[level][0]], briefing
        assert sum(self.marks) in (3, 4) and self.marks != self.marks[::-1], briefing
        assert len(self.suspects) >= CROWDS[level], briefing

        (self.par,) = find(r"par (\d+)", briefing)
        self.bill, self.paid_for, self.factors = 0, set(), {}
        self.possible = {window["N"] for window in self.suspects}
        self.objections = {}  # for each look-alike that's been ruled out, the clue that did it
        positions = (LEVELS[level][0] - 99) * LEVELS[level][1]
        self.evidence = [("The prime marks", positions - len(self.suspects), len(self.suspects))]
        self.conclusion = conclusion(level, self.suspects, remainders_left(self.suspects, {}))

    def pay(self, item, price):
        """Returns the line that should end the reply, which is none for a repeat."""
        if item in self.paid_for:
            return ""
        self.paid_for.add(item)
        self.bill += price
        return f"\n[Paid {noun(price, 'coin')}. Spent {self.bill}, par {self.par}.]"

    def price(self, command):
        verb, cell, *_ = command.split()
        if verb == "diff":
            return 3
        if all(window[cell] % 2 == 0 for window in self.suspects):
            return 0
        return 12 if self.marks[CELLS.index(cell)] else 1

    def expect(self, command, expected):
        reply = self.game.ask(command).strip()
        assert reply == expected, f"{command} gave:\n{reply}\nand not:\n{expected}"

    def learn(self, clue, fits):
        before, self.suspects = self.suspects, [window for window in self.suspects if fits(window)]
        assert self.suspects, f"no position fits {clue}"
        self.possible = {window["N"] for window in self.suspects}
        self.objections.update({window["N"]: clue for window in before if window["N"] not in self.possible})
        self.evidence.append((clue, len(before) - len(self.suspects), len(self.suspects)))

        page, rows = self.game.ask("notebook"), remainders_left(self.suspects, self.factors)
        table = re.findall(r"(?m)^  (.*?) +(\d+) +(\d+)$", page.split("REMAINDERS")[0])
        assert [(what, int(gone), int(left)) for what, gone, left in table] == self.evidence, page
        check_notebook(page, self.suspects)
        check_rows(page, rows)
        self.conclusion = conclusion(self.level, self.suspects, rows)
        names = f"\n\n{self.names_text()}" if "names" in self.paid_for else ""
        assert page.rstrip().endswith(f"ALL TOGETHER\n{self.conclusion}{names}"), page

    def buy(self, command):
        reply = self.game.ask(command).strip()
        (value,) = find(r"(?:factor is|=) (-?\d+)", reply)
        clue, (verb, *cells) = clue_text(command, value), command.split()
        receipt = self.pay(frozenset(cells), self.price(command))
        if not receipt:
            assert all(answer(command, window) == value for window in self.suspects), reply
            assert reply == f"{clue}. You knew that already, so it's free.", reply
            return

        if verb == "factor":
            self.factors[cells[0]] = value
        concluded = self.conclusion
        self.learn(clue, lambda window: answer(command, window) == value)
        _, gone, left = self.evidence[-1]
        if verb == "factor" and value == 2:
            assert reply == f"{clue}. That's an even cell, so it's free.", reply
            assert gone == 0 and self.conclusion == concluded, reply  # The reply leaves out no news.
            return

        tally = f"{noun(gone, 'position')}, and leaves" if gone else "no position, so you still have"
        news = "" if self.conclusion == concluded else f"\n{self.conclusion}"
        assert reply == f"{clue}. That rules out {tally} {left}.{news}{receipt}", reply

    def hint(self):
        """Returns the suggested command."""
        reply = self.game.ask("hint").strip()
        (command,) = find(r"Try (.*?),", reply)
        groups = collections.Counter(answer(command, window) for window in self.suspects)
        assert len(groups) > 1, reply
        advice = (
            f"Try {command}, for {noun(self.price(command), 'coin')}.\n"
            f"It splits the {len(self.suspects)} positions into {len(groups)} groups, "
            f"and leaves at most {max(groups.values())}."
        )
        guessing = 3 * (len(self.suspects) - 1) + (0 if "names" in self.paid_for else 4)
        if len(self.suspects) <= 8 and guessing < self.price(command):
            advice += f"\nGuessing from the names is cheaper: at most {guessing} coins."
        assert reply == advice + self.pay(command, 1), reply
        self.expect("hint", advice)
        return command

    def names_text(self):
        return "Still possible: " + "  ".join(str(n) for n in sorted(self.possible))

    def names(self):
        if len(self.suspects) > 8:
            self.expect("names", "There are too many to name. Narrow them down to 8 first.")
        else:
            self.expect("names", self.names_text() + self.pay("names", 4))

    def guess_wrong(self, n):
        if n in self.possible:
            why = "It did fit the evidence, so that was just bad luck."
        elif n in self.objections:
            why = f"It doesn't fit this clue: {self.objections[n]}."
        else:
            why = "The primes around it don't match your scrap."
        if receipt := self.pay(n, 3):
            self.expect(f"guess {n}", f"N is not {n}. {why}{receipt}")
            self.learn(f"N is not {n}", lambda window: window["N"] != n)
        self.expect(f"guess {n}", f"N is not {n}. You tried that already, so it's free.")

    def win(self):
        (window,) = self.suspects
        ending = self.game.ask(f"guess {window['N']}")
        cells = re.findall(r"(#?)(\d+)", " ".join(re.findall(r"(?m)^  \d (.*)", ending)))
        assert [(mark == "#", int(n)) for mark, n in cells] == list(zip(self.marks, map(window.get, CELLS))), ending
        (x, y), (top_x, top_y) = POINTS[window["N"]], POINTS[window["C2"]]
        facing = {(0, 1): "north", (1, 0): "east", (0, -1): "south", (-1, 0): "west"}[top_x - x, top_y - y]
        assert f"with {facing} at the top" in ending, ending
        assert marks_on_map(ending) == primes_around(x, y, top_x - x, top_y - y), ending

        spent, over = noun(self.bill, "coin"), self.bill - self.par
        rating = (
            f"* Constable: {spent}, {over} over par." if over > 0
            else f"*** Master detective: {spent}, {-over} under par." if over < 0
            else f"** Inspector: {spent}, exactly par."
        )
        assert ending.rstrip().endswith(f"Found! N is {window['N']}.\n{rating}"), ending
        assert self.game.process.wait(10) == 0


def true_number(level, case):
    return find(r"N was (\d+)", Case(level, case).ask("give up"))[0]


def play(level, case):
    rng, referee, n = random.Random(case), Referee(level, case), true_number(level, case)
    innocent = sorted(referee.possible - {n})
    referee.names()
    for _ in range(case % 4):
        referee.buy(f"factor {rng.choice(CELLS)}")
    if case % 2:
        referee.guess_wrong(rng.choice(innocent))

    hinted_price = 0
    while len(referee.suspects) > 1:
        command = referee.hint()
        hinted_price += referee.price(command)
        referee.buy(command)
        referee.names()
    if case % 4 == 0:  # Only the hints were followed.
        assert referee.par == hinted_price + 4
    reply = referee.game.ask("hint")
    assert "Only one number fits" in reply and "Paid" not in reply, reply

    a, b = rng.sample(CELLS, 2)
    referee.buy(f"diff {a} {b}")
    referee.buy(f"diff {b} {a}")
    for cell in rng.sample(CELLS, 25 if case % 5 == 0 else 3):
        referee.buy(f"factor {cell}")
    for wrong in [rng.choice(innocent), *{100, LEVELS[level][0]} - {n}]:
        referee.guess_wrong(wrong)
    referee.names()
    assert referee.possible == {n}
    referee.win()


# In normal case 7750, the hints come to a prime's factor.
for level, cases in [("easy", range(20)), ("normal", [*range(20), 7750]), ("hard", range(4))]:
    for case in cases:
        print(level, case, flush=True)
        play(level, case)
