"""Talks to the built program, $PROGRAM, for the two referees. It knows no rule of the game."""
import os
import subprocess

CELLS = [column + row for row in "12345" for column in "ABCDE"]
UNKNOWN = "I don't know that command. Type help for the list.\n\n"


class Game:
    def __init__(self, *arguments):
        self.process = subprocess.Popen(
            [os.environ["PROGRAM"], *map(str, arguments)],
            stdin=subprocess.PIPE, stdout=subprocess.PIPE, text=True, bufsize=1,
        )

    def ask(self, command):
        """Returns all output up to here, found by following the command with a known mistake."""
        self.process.stdin.write(f"{command}\nover\n")
        text = ""
        while not text.endswith(UNKNOWN) and (line := self.process.stdout.readline()):
            text += line
        return text.removesuffix(UNKNOWN)

    def kill(self):
        self.process.kill()
        self.process.wait()
