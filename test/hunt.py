#!/usr/bin/env python3
"""Checks $PROGRAM's suspects, leads and narrow, on real hunts and at the largest size."""
import random
import re
from itertools import combinations

import program
from program import expect


class Campaign:
    """A test or a combination is a tuple of (setting, value) pairs, in order."""

    def __init__(self, value_counts, pairs, strength):
        self.value_counts, self.pairs, self.strength = value_counts, pairs, strength
        self.passed, self.failed = {}, {}
        with open("camera", "w") as camera, open("log", "w"):
            for s, count in enumerate(value_counts):
                print(f"s{s}:", *(f"v{v}" for v in range(count)), file=camera)
            for pair in pairs:
                print("forbid", describe(pair), file=camera)

    def allows(self, test):
        return not any(map(set(test).issuperset, self.pairs))

    def random_test(self, rng):
        while not self.allows(test := tuple(enumerate(map(rng.randrange, self.value_counts)))):
            pass
        return test

    def log(self, results):
        with open("log", "a") as log:
            for test, has_failed in results:
                (self.failed if has_failed else self.passed)[test] = None
                print("failed " * has_failed + describe(test), file=log)

    def run(self, command, *arguments):
        return program.run(command, "camera", "log", "-k", self.strength, *arguments)

    def hints(self, leads):
        """What's said on standard error, given the lines that `leads` prints."""
        hints, lower = [], self.strength - 1
        for line in (line for line in leads if line.endswith(" 0 alike")):
            parts = sorted(combinations(parse(line), lower), key=lambda part: part[::-1])
            for part in parts:
                if not any(all(test[s] == (s, v) for s, v in part) for test in self.passed):
                    reason = f"no passed test has {describe(part)}"
                    hints.append(f"lead {line.split()[0]}: {reason}, so try --strength {lower}")
                    break
        return hints

    def proposals(self, leads):
        """Each of narrow's tests, with its lead's number and its two counts."""
        code, lines, notes = self.run("narrow")
        expect((code, notes), (0, self.hints(leads)), "narrow")
        for line in lines:
            labels, *counts = re.fullmatch(r"(.*)  # lead (\d+), has (\d+) of (\d+)", line).groups()
            test = parse(labels)
            expect([s for s, _ in test], list(range(len(self.value_counts))), "a test's settings")
            expect(self.allows(test), True, f"{labels} is allowed")
            expect(test in self.passed or test in self.failed, False, f"{labels} is in the log")
            yield test, *map(int, counts)

    def suspects(self):
        """The failed tests that have each suspect."""
        found = {}
        for test in self.failed:
            for combination in combinations(test, self.strength):
                found.setdefault(combination, set()).add(test)
        for test in self.passed:
            for combination in combinations(test, self.strength):
                found.pop(combination, None)
        return found


def describe(choices):
    return " ".join(f"s{s}=v{v}" for s, v in choices)


def parse(labels):
    return tuple((int(s), int(v)) for s, v in re.findall(r"s(\d+)=v(\d+)", labels))


def without_numbers(lines):
    return [line.split(" ", 1)[1] for line in lines]


def check_round(campaign):
    """Compares all three commands with the suspects, leads and groups that README.md's "From a
    failure to its cause" defines. Returns the groups and the new tests."""
    left = campaign.suspects()

    def rank(combination):
        return -len(left[combination]), combination[::-1]

    expected = [f"{describe(one)}  # failed {len(left[one])}" for one in sorted(left, key=rank)]
    code, lines, _ = campaign.run("suspects", "-n", 10**9)
    expect((code, without_numbers(lines)), (0, expected), "suspects")

    expected, groups = [], []
    while left:
        lead = min(left, key=rank)
        explained = left[lead]
        groups.append([one for one, tests in left.items() if tests == explained])
        expected.append(f"{describe(lead)}  # explains {len(explained)}, {len(groups[-1]) - 1} alike")
        left = {one: tests - explained for one, tests in left.items() if tests - explained}
    code, lines, notes = campaign.run("leads")
    expect((code, without_numbers(lines), notes), (0, expected, campaign.hints(lines)), "leads")

    tests = []
    for line, group, (test, *counts) in zip(lines, groups, campaign.proposals(lines), strict=True):
        has = sum(map(set(test).issuperset, group))
        expect(counts, [int(line.split()[0]), has, len(group)], f"narrow's counts for {line}")
        expect(0 < has < max(len(group), 2), True, f"the test for {line} is of use")
        tests.append(test)
    return groups, tests


def check_hunt(rng):
    """Follows narrow's advice, until the leads are three planted faults."""
    pairs = [((s, 0), (s + 3, 1)) for s in range(0, 27, 2)]
    campaign = Campaign([rng.randint(3, 8) for _ in range(30)], pairs, 3)
    tests = [campaign.random_test(rng) for _ in range(300)]
    faults = sorted(tuple(sorted(rng.sample(test, 3))) for test in tests[:3])
    for _ in range(12):
        campaign.log((test, any(map(set(test).issuperset, faults))) for test in tests)
        groups, tests = check_round(campaign)
        if sorted(groups) == [[fault] for fault in faults]:
            return
    expect(groups, faults, "the leads after 12 rounds")


def check_largest(rng, values):
    """200 of 20,000 tests fail by chance. That's too many suspects to list, so it checks samples."""
    campaign = Campaign([values] * 80, [((s, 0), (s + 1, 1)) for s in range(0, 80, 8)], 4)
    campaign.log((campaign.random_test(rng), index % 100 == 0) for index in range(20_000))
    passed_with = {}
    for index, test in enumerate(campaign.passed):
        for choice in test:
            passed_with.setdefault(choice, set()).add(index)

    def failures_of(line):
        suspect = parse(line)
        expect(set.intersection(*(passed_with[one] for one in suspect)), set(), f"passed with {line}")
        return {test for test in campaign.failed if set(test).issuperset(suspect)}

    pages = int(campaign.run("suspects")[2][0].split()[3].rstrip(","))
    code, lines, _ = campaign.run("suspects", "-p", pages // 2)
    expect((code, len(lines)), (0, 20), "a page of suspects")
    for line in lines:
        expect(int(line.split()[-1]), len(failures_of(line)), line)

    unexplained, groups = set(campaign.failed), []
    leads = campaign.run("leads")[1]
    for line in leads:
        explains, alike = map(int, re.search(r"explains (\d+), (\d+) alike", line).groups())
        expect(explains, len(failures_of(line) & unexplained), line)
        unexplained -= failures_of(line)
        groups.append((int(line.split()[0]), alike + 1))
    expect(unexplained, set(), "the tests that no lead explains")

    for group, (_, number, has, size) in zip(groups, campaign.proposals(leads), strict=True):
        expect((number, size), group, "narrow's lead")
        expect(size < 1000 or 0.45 < has / size < 0.55, True, f"{has} is about half of {size}")


def check_tied_camera():
    """Each setting has to equal the next, so no test can split 1.6 million look-alikes."""
    campaign = Campaign([2] * 80, [((s, v), (s + 1, 1 - v)) for s in range(79) for v in (0, 1)], 4)
    campaign.log([(tuple(enumerate([0] * 80)), True)])
    note = "no new, complete and allowed test can narrow down lead 0 s0=v0 s1=v0 s2=v0 s3=v0"
    expect(campaign.run("narrow"), (3, [], [note]), "narrow")


rng = random.Random(1)
check_hunt(rng)
check_largest(rng, 8)
check_largest(rng, 30)
check_tied_camera()
