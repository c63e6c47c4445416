#!/usr/bin/env python3
"""Checks $PROGRAM's plans for cameras whose forbidden pairs make a chain."""
import os
import random
import re
import subprocess
from itertools import combinations

from oracle import expect


def run(command, log):
    """The time limit is far above what it takes, and only catches a change of method."""
    with open("log", "w") as file:
        file.writelines(f"{line}\n" for line in log)
    line = [os.environ["PROGRAM"], command, "camera", "log", "-k", "2"]
    done = subprocess.run(line, capture_output=True, text=True, timeout=60)
    return done.returncode, done.stdout.splitlines(), done.stderr.splitlines()


def check_tone_curve(order):
    """No point may be below the one before, but only neighbors have forbidden pairs."""
    with open("camera", "w") as camera:
        for point in order:
            print(f"p{point}:", *range(64), file=camera)
        for point in range(15):
            for low, high in combinations(range(64), 2):
                print(f"forbid p{point}={high} p{point + 1}={low}", file=camera)

    code, plan, notes = run("fill", [])
    unclosable = "met: no complete test can close 211,680 gaps"
    expect((code, notes[-2:]), (3, [f"{len(plan):,} tests would close 249,600 gaps", unclosable]), "fill")
    for note in notes[:-2]:
        (_, early), (_, late) = sorted((int(p), int(v)) for p, v in re.findall(r"p(\d+)=(\d+)", note))
        expect(early > late, True, note)

    code, lines, again = run("fill", plan)
    expect((code, lines, again[-1]), (3, [], unclosable), "fill, after its own plan")
    expect(again[:-2] == notes[:-2], True, "the same gaps are named again")


check_tone_curve(range(16))
check_tone_curve(random.Random(1).sample(range(16), 16))
