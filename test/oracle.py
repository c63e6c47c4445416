"""Works out a large campaign's gaps from its files, and checks what $PROGRAM says about them.

Run it as `oracle.py CAMERA LOG STRENGTH [TESTS]`, to follow a plan for that many tests or to its
end. It goes by the README alone, so it accepts any plan that keeps the rules.
"""
import random
import re
import sys
from itertools import combinations, product

import program
from program import expect


def lines_of(path):
    with open(path) as file:
        return [line.split("#")[0].split() for line in file if line.split("#")[0].strip()]


class Campaign:
    """A combination is a pair of choices and a *tail* of later ones. For each tail, in the order of
    their numbers, `gaps` has an integer with a bit for each pair."""

    def __init__(self, camera, log, strength):
        self.files, self.strength = [camera, log], strength
        lines = lines_of(camera)
        self.settings = {}
        self.labels, self.setting_of = [], []
        for name, *values in (line for line in lines if line[0] not in ("forbid", "default")):
            self.settings[name[:-1]] = range(len(self.labels), len(self.labels) + len(values))
            self.labels += [f"{name[:-1]}={value}" for value in values]
            self.setting_of += [name[:-1]] * len(values)

        self.choice_of = {label: choice for choice, label in enumerate(self.labels)}
        self.rivals = [set() for _ in self.labels]
        for a, b in (self.parse(line[1:]) for line in lines if line[0] == "forbid"):
            self.rivals[a].add(b)
            self.rivals[b].add(a)

        self.defaults = self.parse(word for line in lines if line[0] == "default" for word in line[1:])
        self.pairs = self.in_order(2)
        self.pairs_with = [0] * len(self.labels)
        self.row_start, allowed = {}, 0
        for index, (a, b) in enumerate(self.pairs):
            self.row_start.setdefault(b, index)
            self.pairs_with[a] |= 1 << index
            self.pairs_with[b] |= 1 << index
            allowed |= (b not in self.rivals[a]) << index

        self.total, self.first_number, self.gaps = 0, {}, {}
        for tail in self.in_order(strength - 2):
            size = len(self.pairs)
            if tail:
                size = self.row_start.get(self.settings[self.setting_of[tail[0]]].start, 0)
            self.first_number[tail] = self.total
            self.total += size
            self.gaps[tail] = allowed & ((1 << size) - 1) if self.allows(tail) else 0
            for rival in set().union(*(self.rivals[choice] for choice in tail)):
                self.gaps[tail] &= ~self.pairs_with[rival]

        self.allowed = self.count()
        for line in lines_of(log):
            test = self.in_full(self.parse(line))
            others = ((1 << len(self.pairs)) - 1) ^ self.pairs_of(test)
            for tail in combinations(test[2:], strength - 2):
                self.gaps[tail] &= others

    def in_order(self, size):
        picks = combinations(self.settings.values(), size)
        return sorted((one for pick in picks for one in product(*pick)), key=lambda one: one[::-1])

    def parse(self, labels):
        return sorted(self.choice_of[label] for label in labels)

    def in_full(self, test):
        given = {self.setting_of[choice] for choice in test}
        return sorted(test + [one for one in self.defaults if self.setting_of[one] not in given])

    def describe(self, choices):
        return " ".join(self.labels[choice] for choice in choices)

    def allows(self, choices):
        return all(self.rivals[choice].isdisjoint(choices) for choice in choices)

    def pairs_of(self, test):
        mask = earlier = 0
        for choice in test:
            mask |= earlier << self.row_start.get(choice, 0)
            earlier |= 1 << choice
        return mask

    def involving(self, words):
        """For each tail, the gaps that have all these settings or values."""
        gaps = self.gaps
        for word in words:
            choices = self.settings.get(word) or [self.choice_of[word]]
            mask = 0
            for choice in choices:
                mask |= self.pairs_with[choice]
            choices = set(choices)
            gaps = {t: g & mask if choices.isdisjoint(t) else g for t, g in gaps.items()}
        return gaps

    def count(self, words=()):
        return sum(map(int.bit_count, self.involving(words).values()))

    def page(self, words, skip, size):
        lines = []
        for tail, gaps in self.involving(words).items():
            if skip >= gaps.bit_count():
                skip -= gaps.bit_count()
                continue
            indexes = [index for index, bit in enumerate(bin(gaps)[:1:-1]) if bit == "1"]
            for index in indexes[skip:][:size - len(lines)]:
                number = self.first_number[tail] + index
                lines.append(f"{number} {self.describe(self.pairs[index] + tail)}")
            skip = 0
            if len(lines) == size:
                break
        return lines

    def closed_by(self, test):
        """For each of a test's tails, the gaps that it would close."""
        pairs = self.pairs_of(test)
        return {t: self.gaps[t] & pairs for t in combinations(test[2:], self.strength - 2)}

    def close(self, gaps):
        for tail, closed in gaps.items():
            self.gaps[tail] ^= closed
        return sum(map(int.bit_count, gaps.values()))

    def random_test(self, rng):
        test = []
        for choices in self.settings.values():
            choice = rng.choice(choices)
            if self.rivals[choice].isdisjoint(test):
                test.append(choice)
        return test

    def can_complete(self, choices):
        """Searches for an allowed, complete test with these choices."""
        if not self.allows(choices):
            return False
        given = {self.setting_of[choice] for choice in choices}
        left = [
            [choice for choice in values if self.rivals[choice].isdisjoint(choices)]
            for name, values in self.settings.items()
            if name not in given
        ]
        return not left or any(self.can_complete(choices + [one]) for one in min(left, key=len))

    def run(self, command, *arguments):
        """Runs a command on one core and on three, which have to agree. There's no time limit,
        since the campaign may be anyone's."""
        line = [command, *self.files, "-k", self.strength, *arguments]
        on_one, on_three = (program.run(*line, cores=n, time_limit=None) for n in (1, 3))
        expect(on_one == on_three, True, f"{line} is the same on any number of cores")
        return on_one


def check_summary(campaign):
    gaps = campaign.count()
    tenths = (campaign.allowed - gaps) * 1000 // campaign.allowed
    expected = [
        f"combinations of {campaign.strength} {campaign.total:,}",
        f"forbidden {campaign.total - campaign.allowed:,}",
        f"tried {campaign.allowed - gaps:,}",
        f"gaps {gaps:,}",
        f"coverage {tenths // 10}.{tenths % 10}%",
        "",
        "setting gaps",
    ] + [f"{name} {campaign.count([name]):,}" for name in campaign.settings]
    code, lines, _ = campaign.run("count")
    expect((code, [" ".join(line.split()) for line in lines]), (0, expected), "count")


def check_gaps(campaign, words, rng):
    options = [part for word in words for part in ("--with", word)]
    count = campaign.count(words)
    if words:
        expect(campaign.run("count", *options), (0, [str(count)], []), f"count {options}")

    size = rng.choice([20, 5000])
    pages = max(-(-count // size), 1)
    for page in {1, rng.randint(1, pages), pages}:
        footer = f"page {page} of {pages}, {count:,} gap{'s' * (count != 1)} in all"
        expected = (0, campaign.page(words, (page - 1) * size, size), [footer])
        expect(campaign.run("list", "-n", size, "-p", page, *options), expected, f"list {options}")


def check_try(campaign, rng):
    test = campaign.random_test(rng)
    count = sum(map(int.bit_count, campaign.closed_by(campaign.in_full(test)).values()))
    expect(campaign.run("try", *campaign.describe(test).split()), (0, [str(count)], []), "try")


def check_plan(campaign, most_tests):
    code, lines, notes = campaign.run("fill", *(["--tests", most_tests] if most_tests else []))
    closed = impossible = 0
    for line in lines:
        labels, closes = line.split("  # closes ")
        test = campaign.parse(labels.split())
        expect([campaign.setting_of[c] for c in test], list(campaign.settings), "a test's settings")
        expect(campaign.allows(test), True, f"{labels} is allowed")
        expect(int(closes), campaign.close(campaign.closed_by(test)), f"what {labels} closes")
        expect(int(closes) > 0, True, f"{labels} closes a gap")
        closed += int(closes)

    pattern = r"every complete test (?:with (.*) )?has a forbidden pair, which leaves (\S+) gaps?"
    while match := re.fullmatch(pattern, notes[0]):
        labels = (match[1] or "").split()
        expect(campaign.can_complete(campaign.parse(labels)), False, f"a test can have {labels}")
        count = campaign.close(dict(campaign.involving(labels)))
        expect(match[2], f"{count:,}", notes.pop(0))
        impossible += count

    expect(notes[0], f"{len(lines):,} tests would close {closed:,} gaps", "fill's last line")
    expect(code, 3 if impossible else 0, "fill's exit code")
    if len(lines) != most_tests:
        expect(campaign.count(), 0, "the gaps that are left after a whole plan")


def check(camera, log, strength, most_tests=None):
    campaign, rng = Campaign(camera, log, strength), random.Random(1)
    names = list(campaign.settings)
    values = [campaign.labels[rng.choice(campaign.settings[name])] for name in names]
    check_summary(campaign)
    for words in [], names[:1], values[-1:], [values[len(values) // 2], names[1]]:
        check_gaps(campaign, words, rng)
    check_try(campaign, rng)
    check_plan(campaign, most_tests)


if __name__ == "__main__":
    check(sys.argv[1], sys.argv[2], *map(int, sys.argv[3:]))
