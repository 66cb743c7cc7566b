#!/usr/bin/env python3
"""Checks that the built program, $PROGRAM, never keeps a player waiting for a second.

It counts processor time, which the scripts that run beside this one don't add to.
"""
import os
import random
import subprocess


def expect_quick(arguments, lines=""):
    before = os.times()
    output = subprocess.check_output([os.environ["PROGRAM"], *arguments.split()], input=lines, text=True)
    after = os.times()
    seconds = after.children_user + after.children_system - before.children_user - before.children_system
    assert seconds < 1, f"{arguments} took {seconds:.1f} s"
    return output


# The dealer turns down many windows before it settles on this case's.
assert "hard case 4445," in expect_quick("--level hard --case 4445")
assert "hard case 4445," in expect_quick("--tour slow.tour --case 444", "336\n9550\n8610\n90620\n")
assert "Found!" in expect_quick("--tour slow.tour", "496965\n")
assert "Solved 5 of 5" in expect_quick("--tour slow.tour")

# Nor may any other case or tour be slow, to open or to resume with a page of clues.
rng = random.Random(0)
for level in ["easy", "normal", "hard"]:
    for _ in range(60):
        expect_quick(f"--level {level} --case {rng.randrange(2**64)}")

factors = "".join(f"factor {column}{row}\n" for row in "12345" for column in "ABCDE")
for tour in rng.sample(range(1_000_000), 10):
    expect_quick(f"--tour {tour}.tour --case {tour}", (factors + "give up\n") * 3)
    assert "case 5 of 5" in expect_quick(f"--tour {tour}.tour", "give up\nhint\n" + factors)
    assert "Solved 0 of 5" in expect_quick(f"--tour {tour}.tour", "give up\n")
