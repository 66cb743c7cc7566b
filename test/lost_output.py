#!/usr/bin/env python3
"""Checks that a tour in the built program, $PROGRAM, stops once its output can't be written."""
import json
import os
import subprocess

LINES = ["factor B2", "diff A1", "guess 500", "guess 501", "guess 502"]


def play(file, lines, **options):
    return subprocess.run(
        [os.environ["PROGRAM"], "--tour", file, "--case", "7"],
        input="".join(f"{line}\n" for line in lines).encode(), stderr=subprocess.PIPE, **options,
    )


def moves(file):
    with open(file) as saved:
        return json.load(saved)["moves"]


with open("/dev/full", "wb") as full:
    result = play("full.tour", LINES, stdout=full)
assert moves("full.tour") == [], moves("full.tour")
assert result.returncode == 1 and b"standard output" in result.stderr, result
