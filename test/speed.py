#!/usr/bin/env python3
"""Checks that the built program, $PROGRAM, never keeps a player waiting for a second.

It counts processor time, which the scripts that run beside this one don't add to.
"""
import os
import subprocess


def expect_quick(arguments, lines=""):
    before = os.times()
    output = subprocess.check_output([os.environ["PROGRAM"], *arguments.split()], input=lines, text=True)
    after = os.times()
    seconds = after.children_user + after.children_system - before.children_user - before.children_system
    assert seconds < 1, f"{arguments} took {seconds:.1f} s"
    return output


# The dealer turns down many windows before it settles on this case's.
assert "hard case 4445," in expect_quick("--level hard --case 4445")
assert "hard case 4445," in expect_quick("--tour slow.tour --case 444", "336\n9550\n8610\n90620\n")
assert "Found!" in expect_quick("--tour slow.tour", "496965\n")
assert "Solved 5 of 5" in expect_quick("--tour slow.tour")
