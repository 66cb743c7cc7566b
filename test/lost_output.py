#!/usr/bin/env python3
"""Checks how the built program, $PROGRAM, ends a case or a tour whose output can't be written."""
import json
import os
import resource
import shutil
import signal
import subprocess

LINES = ["factor B2", "diff A1", "guess 500", "guess 501", "guess 502"]


def run(arguments, lines, **options):
    return subprocess.run(
        [os.environ["PROGRAM"], *arguments],
        input="".join(f"{line}\n" for line in lines).encode(), stderr=subprocess.PIPE, **options,
    )


def closed_pipe():
    reader, writer = os.pipe()
    os.close(reader)
    return open(writer, "wb")


# A single case has nothing to save, so it ends as any other tool does.
with open("/dev/full", "wb") as full:
    result = run(["--case", "1"], LINES, stdout=full)
assert result.returncode == 101 and b"standard output" in result.stderr, result

with closed_pipe() as pipe:
    result = run(["--case", "1"], LINES, stdout=pipe)
assert (result.returncode, result.stderr) == (-signal.SIGPIPE, b""), result  # A shell shows 141.


def play(file, lines, **options):
    return run(["--tour", file, "--case", "7"], lines, **options)


def moves(file):
    with open(file) as saved:
        return json.load(saved)["moves"]


for file, output in [("full.tour", open("/dev/full", "wb")), ("closed.tour", closed_pipe())]:
    with output:
        result = play(file, LINES, stdout=output)
    assert moves(file) == [], moves(file)
    assert result.returncode == 1 and b"standard output" in result.stderr, result


def play_with_room(file, lines, room):
    """Plays with an output file that can take only `room` more bytes, and returns what it took."""
    limit = 100_000  # It applies to the tour's file too, so the output starts just short of it.
    with open("out", "w+b", buffering=0) as out:
        out.seek(limit - room)
        result = play(
            file, lines, stdout=out, restore_signals=False,  # So a write fails, with no signal.
            preexec_fn=lambda: resource.setrlimit(resource.RLIMIT_FSIZE, (limit, limit)),
        )
        out.seek(limit - room)
        return result, out.read()


def cut_every_page(earlier, lines):
    """Runs out of room at the start, the middle and the last byte of each page and reply."""
    def fresh_tour():
        if earlier:
            shutil.copy("earlier.tour", "t.tour")
        elif os.path.exists("t.tour"):
            os.remove("t.tour")
        return "t.tour"

    play("earlier.tour", earlier, stdout=subprocess.DEVNULL, check=True)
    start = 0
    for count in range(len(lines) + 1):
        whole = play(fresh_tour(), lines[:count], stdout=subprocess.PIPE, check=True).stdout
        kept = moves("t.tour")
        for room in [start, (start + len(whole)) // 2, len(whole) - 1]:
            result, written = play_with_room(fresh_tour(), lines, room)
            assert moves("t.tour") == kept, f"with room for {room} bytes, it saved {moves('t.tour')}"
            assert result.returncode == 1 and b"standard output" in result.stderr, result
            assert written == whole[:room], written
        start = len(whole)

    result, written = play_with_room(fresh_tour(), lines, len(whole))
    assert (result.returncode, result.stderr, written) == (0, b"", whole), result
    os.remove("earlier.tour")


cut_every_page([], [*LINES, "help", "dance", "hint", "score", "quit"])
cut_every_page(["give up"] * 4, ["look", "give up"])
cut_every_page(["give up"] * 5, [])
