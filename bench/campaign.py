"""Writes the files `camera`, `log` and `proposed`, which bench/round.sh times the commands on."""
import random
import sys

NAMES = "mode iso flash focus drive format quality aspect white_balance metering".split()
VALUES = "auto off on low high 100 200 fine raw 1/250 wide tungsten".split()
SETTINGS = range(80)


def combinations_of_four(counts):
    totals = [1, 0, 0, 0, 0]
    for count in counts:
        for size in (4, 3, 2, 1):
            totals[size] += totals[size - 1] * count
    return totals[4]


def value_counts():
    while True:
        counts = [
            random.randint(2, 5) if random.random() < 0.85 else random.randint(6, 12)
            for _ in SETTINGS
        ]
        if 440e6 < combinations_of_four(counts) < 460e6 and max(counts) == 12:
            return counts


def forbidden_pairs(counts):
    pairs = set()
    while len(pairs) < 150:
        a, b = sorted(random.sample(SETTINGS, 2))
        pairs.add((a, random.randrange(counts[a]), b, random.randrange(counts[b])))
    return sorted(pairs)


def allowed_test(counts, pairs):
    def draw(setting):
        return 0 if random.random() < 0.5 else random.randrange(counts[setting])

    test = [draw(setting) for setting in SETTINGS]
    while clashes := [(a, b) for a, x, b, y in pairs if test[a] == x and test[b] == y]:
        for clash in clashes:
            setting = random.choice(clash)
            test[setting] = draw(setting)
    return test


def name(setting):
    return f"{NAMES[setting % 10]}{setting // 10}"


def describe(test, left_out=()):
    return " ".join(f"{name(s)}={VALUES[test[s]]}" for s in SETTINGS if s not in left_out) + "\n"


random.seed(int(sys.argv[1]))
counts = value_counts()
pairs = forbidden_pairs(counts)
with open("camera", "w") as camera:
    camera.writelines(f"{name(s)}: {' '.join(VALUES[:counts[s]])}\n" for s in SETTINGS)
    for a, x, b, y in pairs:
        camera.write(f"forbid {name(a)}={VALUES[x]} {name(b)}={VALUES[y]}\n")

lines = []
for _ in range(20_000):
    if lines and random.random() < 1 / 7:
        lines.append(random.choice(lines))
    else:
        test = allowed_test(counts, pairs)
        lines.append(describe(test, random.sample(SETTINGS, random.randint(1, 2))))

with open("log", "w") as log, open("proposed", "w") as proposed:
    log.writelines(lines)
    proposed.write(describe(allowed_test(counts, pairs)))
