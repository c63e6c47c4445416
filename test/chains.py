#!/usr/bin/env python3
"""Checks $PROGRAM's plans for cameras whose forbidden pairs make a chain or a tree."""
import random
import re
from itertools import combinations, product
from math import comb

import program
from program import expect

# Whether a point may be at y, if the one that it hangs from is at x.
RULES = [
    lambda x, y: x <= y,
    lambda x, y: x < y,
    lambda x, y: x >= y,
    lambda x, y: abs(x - y) <= 3,
    lambda x, y: x <= y <= x + 9 and y % 5 != x % 3,
]


def fill(log):
    with open("log", "w") as file:
        file.writelines(f"{line}\n" for line in log)
    return program.run("fill", "camera", "log", "-k", 2)


def parse(text):
    return sorted((int(point), int(level)) for point, level in re.findall(r"p(\d+)=(\d+)", text))


class Tree:
    """`ties` has a parent and a rule for each point after the first. Both orders are the file's."""

    def __init__(self, ties, point_order, level_order):
        self.points, self.levels = range(len(point_order)), range(len(level_order))
        self.ties, self.forbidden = list(enumerate(ties, 1)), 0
        self.allowed = [{} for _ in self.points]  # by point, neighbor and the point's level
        with open("camera", "w") as camera:
            for point in point_order:
                print(f"p{point}:", *level_order, file=camera)
            for child, (parent, rule) in self.ties:
                down = self.allowed[parent][child] = [set() for _ in self.levels]
                up = self.allowed[child][parent] = [set() for _ in self.levels]
                for x, y in product(self.levels, self.levels):
                    if rule(x, y):
                        down[x].add(y)
                        up[y].add(x)
                    else:
                        print(f"forbid p{parent}={x} p{child}={y}", file=camera)
                        self.forbidden += 1

    def reached(self, point, levels, neighbor):
        return set().union(*(self.allowed[point][neighbor][level] for level in levels))

    def possible(self):
        """The single choices and the pairs that some complete test has."""
        usable = [set(self.levels) for _ in self.points]
        for child, (parent, _) in reversed(self.ties):
            usable[parent] &= self.reached(child, usable[child], parent)
        for child, (parent, _) in self.ties:
            usable[child] &= self.reached(parent, usable[parent], child)

        def beyond(point, levels, came_from):
            for other in self.allowed[point].keys() - {came_from}:
                left = usable[other] & self.reached(point, levels, other)
                yield from ((other, level) for level in left)
                yield from beyond(other, left, point)

        singles = {(point, level) for point in self.points for level in usable[point]}
        pairs = {(a, b) for a in singles for b in beyond(a[0], {a[1]}, None) if a < b}
        return {(one,) for one in singles}, pairs

    def check_plan(self):
        """Returns how many gaps the plan closes."""
        singles, pairs = self.possible()
        gaps = comb(len(self.points), 2) * len(self.levels) ** 2 - self.forbidden
        unclosable = f"met: no complete test can close {gaps - len(pairs):,} gaps"

        code, plan, notes = fill([])
        closed = f"{len(plan):,} tests would close {len(pairs):,} gaps"
        expect((code, notes[-2:]), (3, [closed, unclosable]), "fill")
        met = {pair for line in plan for pair in combinations(parse(line), 2)}
        expect(met == pairs, True, "the plan has just the pairs that a test can have")
        for note in notes[:-2]:
            cause = tuple(parse(note))
            expect(not cause or cause in singles or cause in pairs, False, f"a test has {note}")

        code, lines, again = fill(plan)
        expect((code, lines, again[-1]), (3, [], unclosable), "fill, after its own plan")
        expect(again[:-2] == notes[:-2], True, "the same gaps are named again")
        return len(pairs)


def check_tone_curve(order):
    """No point may be below the one before, but only neighbors have forbidden pairs."""
    curve = Tree([(point, RULES[0]) for point in range(15)], order, range(64))
    expect(curve.check_plan(), 249_600, "the gaps that a tone curve's plan closes")


def check_random_tree(rng, branches):
    """A point hangs from one of the last few, so with one branch it's a chain."""
    points, levels = rng.randint(10, 14), rng.randint(50, 80)
    ties = [(max(at - rng.randrange(branches), 0), rng.choice(RULES)) for at in range(points - 1)]
    Tree(ties, rng.sample(range(points), points), rng.sample(range(levels), levels)).check_plan()


rng = random.Random(1)
for branches in 1, 2, 3:
    check_random_tree(rng, branches)
check_tone_curve(range(16))
check_tone_curve(rng.sample(range(16), 16))
