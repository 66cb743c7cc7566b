#!/usr/bin/env python3
"""Checks that the built program, $PROGRAM, deals just what earlier releases did.

A saved tour has only its moves, so it depends on that. Each digest covers the briefings of a level's
first cases, with their scraps, counts and pars, and the positions that giving up reveals.
"""
import hashlib
import os
import subprocess

DIGESTS = [
    ("easy", 500, "3e7252cde1c4851b"),
    ("normal", 200, "86607301f9fcaeb1"),
    ("hard", 30, "90b03af584fcaf22"),
]

for level, cases, expected in DIGESTS:
    digest = hashlib.sha256()
    for case in range(cases):
        command = [os.environ["PROGRAM"], "--level", level, "--case", str(case)]
        digest.update(subprocess.check_output(command, input=b"give up\n"))
    assert digest.hexdigest()[:16] == expected, f"one of the first {cases} {level} cases has changed"
