#!/usr/bin/env python3
"""Plays random tours with the built program, $PROGRAM, and expects every byte that it prints.

Each move is first made in the same case played singly, which referee.py checks. The purse, the
refusals and the score are worked out here, from the rules of a tour in README.md and NOTES.md. Now and
then the tour is killed and resumed.
"""
import concurrent.futures
import os
import random
import re
import subprocess

from player import CELLS, Game

LEVELS = ["easy", "easy", "normal", "normal", "hard"]
RECEIPT = re.compile(r"\[Paid (\d+) coins?\. Spent (\d+), par \d+(\.\])\n\n$")


class Case:
    """One case, played singly."""

    def __init__(self, tour, index):
        self.arguments = ["--level", LEVELS[index], "--case", 10 * tour + index + 1]
        self.level, self.status, self.spent, self.moves = LEVELS[index], "open", 0, []
        self.game = Game(*self.arguments)
        self.briefing = self.game.ask("")
        self.par = int(re.search(r"par (\d+)", self.briefing)[1])
        self.giving_up = Game(*self.arguments).ask("give up").removeprefix(self.briefing)
        self.number = re.search(r"N was ([\d,]+)", self.giving_up)[1]

    def take_back_refused_move(self):
        self.game.kill()
        self.game = Game(*self.arguments)
        self.game.ask("\n".join(self.moves))


class Tour:
    def __init__(self, number):
        self.number, self.purse, self.cases = number, 5, []
        self.game = Game("--tour", f"{number}.tour", "--case", number)
        self.expect("", self.open_case())

    def expect(self, command, expected):
        reply = self.game.ask(command)
        assert reply == expected, f"tour {self.number}: {command} gave:\n{reply}\nand not:\n{expected}"

    def opening(self):
        return f"TOUR {self.number}, case {len(self.cases)} of 5, purse {self.purse}\n{self.cases[-1].briefing}"

    def open_case(self):
        self.cases.append(Case(self.number, len(self.cases)))
        self.purse += self.cases[-1].par
        return self.opening()

    def close_case(self, status):
        self.cases[-1].status = status
        self.cases[-1].game.kill()
        if status == "lost":
            self.purse = 0
        return self.open_case() if len(self.cases) < 5 else self.score()

    def score(self):
        rows = [f"{at}. {c.level}: {c.status}, spent {c.spent}, par {c.par}\n" for at, c in enumerate(self.cases, 1)]
        solved = sum(case.status == "solved" for case in self.cases)
        return f"TOUR {self.number}\n{''.join(rows)}Solved {solved} of 5, purse {self.purse}.\n\n"

    def reply_to(self, command):
        case = self.cases[-1]
        if command == "score":
            return self.score()
        reply = case.game.ask(command)
        if command in ("give up", f"guess {case.number}"):
            return reply + self.close_case("lost" if command == "give up" else "solved")
        if not (receipt := RECEIPT.search(reply)):
            if "That's an even cell" in reply:
                case.moves.append(command)
            return reply

        price = int(receipt[1])
        if price <= self.purse:
            self.purse, case.spent = self.purse - price, int(receipt[2])
            case.moves.append(command)
            return f"{reply[:receipt.start(3)]}, purse {self.purse}.]\n\n"
        if command.startswith("guess"):
            excuse = f"N is not {command.split()[1]}, and you can't pay for the guess. N was"
            return case.giving_up.replace("N was", excuse) + self.close_case("lost")
        case.take_back_refused_move()
        return f"That costs {price} coin{'' if price == 1 else 's'}, and your purse holds {self.purse}.\n\n"

    def kill_and_resume(self):
        self.game.kill()
        self.game = Game("--tour", f"{self.number}.tour")
        self.expect("", self.opening() + self.cases[-1].game.ask("notebook"))


def random_move(rng, case):
    if rng.random() < 0.12:
        return rng.choice(["give up", f"guess {case.number}", f"guess {case.number}"])
    return rng.choice([
        f"factor {rng.choice(CELLS)}", f"factor {rng.choice(CELLS)}", "diff {} {}".format(*rng.choices(CELLS, k=2)),
        "hint", "names", f"guess {rng.randrange(11_000):,}", rng.choice(["score", "look", "notebook"]),
        rng.choice(case.moves or ["score"]),
    ])


def play(number):
    rng, tour = random.Random(number), Tour(number)
    while tour.cases[-1].status == "open":
        if rng.random() < 0.1:
            tour.kill_and_resume()
        command = random_move(rng, tour.cases[-1])
        tour.expect(command, tour.reply_to(command))
    assert tour.game.process.wait(10) == 0

    again = subprocess.run(
        [os.environ["PROGRAM"], "--tour", f"{number}.tour"], input="look\n", capture_output=True, text=True
    )
    assert (again.returncode, again.stdout) == (0, tour.score()), again


with concurrent.futures.ThreadPoolExecutor() as pool:
    list(pool.map(play, [0, 1, 2, 3, 4, 999_999]))
