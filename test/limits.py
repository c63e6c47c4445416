#!/usr/bin/env python3
"""Checks $PROGRAM against the oracle, on campaigns that lie where it changes its methods."""
import random

import oracle


def write_campaign(rng, value_counts, pair_count, test_count, kept=0.95):
    """Each test has the share `kept` of the settings, and the first values are the commonest."""
    settings = [[f"s{s}=v{v}" for v in range(count)] for s, count in enumerate(value_counts)]
    pairs = [[rng.choice(one) for one in rng.sample(settings, 2)] for _ in range(pair_count)]

    # The first and last choices can't meet, as they would leave a setting with no value.
    middle = next(one for one in settings[1:-1] if len(one) == 2)
    pairs += [[settings[0][0], middle[0]], [settings[-1][-1], middle[1]]]
    rivals = {label: set() for labels in settings for label in labels}
    with open("camera", "w") as camera:
        for s, count in enumerate(value_counts):
            print(f"s{s}:", *(f"v{v}" for v in range(count)), file=camera)
        for a, b in pairs:
            print("forbid", a, b, file=camera)
            rivals[a].add(b)
            rivals[b].add(a)

    with open("log", "w") as log:
        for _ in range(test_count):
            test = {}
            for labels in rng.sample(settings, round(kept * len(settings))):
                label = labels[min(rng.randrange(len(labels)), rng.randrange(len(labels)))]
                if not any(rival in test for rival in rivals[label]):
                    test[label] = None
            print(*test, file=log)


def values_adding_up_to(rng, choices):
    value_counts = [3, 2, 3]
    while sum(value_counts) < choices:
        value_counts.insert(1, min(rng.randint(1, 8), choices - sum(value_counts)))
    return value_counts


rng = random.Random(1)

# Up to 512 choices, `fill` has links and exclusions.
for choices in 511, 512, 513:
    write_campaign(rng, values_adding_up_to(rng, choices), 60, 1500)
    oracle.check("camera", "log", 3, 40)

# A line has more labels than the parser looks up at once, and whole plans are quick at strength 2.
write_campaign(rng, values_adding_up_to(rng, 1300), 300, 100)
oracle.check("camera", "log", 2)

# The log takes two batches, and is read on every core.
write_campaign(rng, [40, 2, 900, 9, 3, 70], 30, 20_000, kept=0.8)
oracle.check("camera", "log", 3, 20)

# The tests are filtered several times before they reach a block.
write_campaign(rng, [3, 2, 4, 1, 5, 2, 3, 6, 2, 3, 4, 2, 3], 8, 1000)
oracle.check("camera", "log", 6, 100)
