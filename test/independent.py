#!/usr/bin/env python3
"""Checks the built program, $PROGRAM, against counts that share none of its code, at real sizes."""
import math
import os
import random
import re
import subprocess
import sys
from collections import Counter
from fractions import Fraction
from itertools import combinations

if hasattr(sys, "set_int_max_str_digits"):
    sys.set_int_max_str_digits(0)
rng = random.Random(1)


def run(sets):
    """Returns the program's two counts. Each set is a list of (label, pay)."""
    rows = [
        f"Job {at // 40},Site {at % 40},{label},{pay}\n"
        for at, people in enumerate(sets)
        for label, pay in people
    ]
    rng.shuffle(rows)
    report = subprocess.run(
        [os.environ["PROGRAM"], "--threshold", "0.05", "--all-digits"],
        input="job,location,group,pay\n" + "".join(rows),
        stdout=subprocess.PIPE,
        text=True,
        check=True,
    ).stdout
    as_large, total = map(int, re.search(r"Reassignments +(\d+) of (\d+)", report).groups())
    assert ("Flagged:" in report) == (20 * as_large <= total)
    return as_large, total


def random_sets(count):
    return [
        [(rng.choice("FM"), rng.randrange(20)) for _ in range(rng.randint(2, 8))]
        for _ in range(count)
    ]


def gaps(people):
    """Returns a set's gap, and the gap under each reassignment, as F's wins minus its losses."""

    def gap(chosen):
        others = [pay for at, (_, pay) in enumerate(people) if at not in chosen]
        return sum((people[at][1] > pay) - (people[at][1] < pay) for at in chosen for pay in others)

    actual = [at for at, (label, _) in enumerate(people) if label == "F"]
    return gap(actual), [gap(chosen) for chosen in combinations(range(len(people)), len(actual))]


def check_mixed_sets():
    sets = random_sets(400)
    observed, counts = 0, {0: 1}
    for actual, possible in map(gaps, sets):
        observed += actual
        extended = Counter()
        for added, ways in Counter(possible).items():
            for gap, count in counts.items():
                extended[gap + added] += count * ways
        counts = extended
    as_large = sum(count for gap, count in counts.items() if abs(gap) >= abs(observed))
    assert Fraction(*run(sets)) == Fraction(as_large, sum(counts.values()))


def check_many_pairs():
    pairs, higher = 20_000, 9_800
    sets = [[("F", 3 if at < higher else 1), ("M", 2)] for at in range(pairs)]
    tail, binomial = 0, 1
    for k in range(higher + 1):
        tail += binomial
        binomial = binomial * (pairs - k) // (k + 1)
    assert run(sets) == (2 * tail, 2**pairs)


def check_a_multinational():
    """No plain count is quick enough for 100,000 people, but the normal curve is close by then."""
    sets = random_sets(20_000)
    observed, variance, expected_total = 0, 0, 1
    for actual, possible in map(gaps, sets):
        if any(possible):
            observed += actual
            variance += sum(gap * gap for gap in possible) / len(possible)
            expected_total *= len(possible)
    as_large, total = run(sets)
    assert total == expected_total
    assert abs(as_large / total - math.erfc((abs(observed) - 0.5) / math.sqrt(2 * variance))) < 1e-4


check_mixed_sets()
check_many_pairs()
check_a_multinational()
