#!/usr/bin/env python3
"""Checks the built program, $PROGRAM, against counts that share none of its code, at real sizes."""
import math
import os
import random
import re
import subprocess
import sys
from bisect import bisect_left, bisect_right
from collections import Counter
from decimal import ROUND_UP, Context, Decimal
from fractions import Fraction
from itertools import accumulate, combinations

if hasattr(sys, "set_int_max_str_digits"):
    sys.set_int_max_str_digits(0)
rng = random.Random(1)


def run(sets, weighted=False, max_set=None, timeout=None):
    """Returns the program's two counts. Each set is a list of (label, pay)."""
    rows = [
        f"Job {at // 40},Site {at % 40},{label},{pay}\n"
        for at, people in enumerate(sets)
        for label, pay in people
    ]
    rng.shuffle(rows)
    options = (["--weighted"] if weighted else []) + (["--max-set", str(max_set)] if max_set else [])
    report = subprocess.run(
        [os.environ["PROGRAM"], "--threshold", "0.05", "--all-digits", *options],
        input="job,location,group,pay\n" + "".join(rows),
        stdout=subprocess.PIPE,
        text=True,
        check=True,
        timeout=timeout,
    ).stdout
    as_large, total = map(int, re.search(r"Reassignments +(\d+) of (\d+)", report).groups())
    assert ("Flagged:" in report) == (20 * as_large <= total)
    check_decimal(report, as_large, total)
    check_nobody_is_left_out(report, sets, max_set)
    check_set_aside_table(report, sets, max_set)
    return as_large, total


def check_decimal(report, as_large, total):
    shown, rounded = re.search(r"Probability +(\S+)( \(rounded up\))?", report).groups()
    assert Decimal(shown) == Context(prec=6, rounding=ROUND_UP).divide(as_large, total)
    assert (rounded is None) == (Fraction(shown) == Fraction(as_large, total))


def heading_of(people, max_set):
    labels, pays = map(set, zip(*people))
    if len(labels) == 1 or len(pays) == 1:
        return "No comparison"
    return "Set aside" if max_set and len(people) > max_set else "Compared"


def weight(people, weighted):
    return max(math.floor(Fraction(120, len(people) + 1) + Fraction(1, 2)), 1) if weighted else 1


def check_set_aside_table(report, sets, max_set):
    expected = []
    for people in sets:
        if heading_of(people, max_set) == "Set aside":
            women, men = (sorted(pay for label, pay in people if label == wanted) for wanted in "FM")
            net = sum(bisect_left(men, pay) + bisect_right(men, pay) - len(men) for pay in women)
            lower = "F" if net < 0 else "M" if net > 0 else "neither"
            expected.append((len(women), len(men), Fraction(abs(net), 2), lower))
    rows = re.findall(r" (\d+) +(\d+) +(\S+)  (F|M|neither)$", report, re.MULTILINE)
    shown = [(int(women), int(men), Fraction(gap), lower) for women, men, gap, lower in rows]
    assert sorted(shown) == sorted(expected)


def check_nobody_is_left_out(report, sets, max_set):
    sizes = {"Compared": [], "No comparison": []}
    for people in sets:
        sizes.setdefault(heading_of(people, max_set), []).append(len(people))
    for heading, expected in sizes.items():
        shown = re.search(rf"{heading} +(\S+) sets?, (\S+) ", report).groups()
        assert [int(number.replace(",", "")) for number in shown] == [len(expected), sum(expected)]
    assert report.count("  everyone ") == len(sizes["No comparison"])


def random_sets(count):
    return [
        [(rng.choice("FM"), rng.randrange(20)) for _ in range(rng.randint(2, 8))]
        for _ in range(count)
    ]


def gaps(people, weighted):
    """Returns a set's gap, and the gap under each reassignment, as F's wins minus its losses."""
    factor = weight(people, weighted)

    def gap(chosen):
        others = [pay for at, (_, pay) in enumerate(people) if at not in chosen]
        return sum((people[at][1] > pay) - (people[at][1] < pay) for at in chosen for pay in others)

    actual = [at for at, (label, _) in enumerate(people) if label == "F"]
    possible = combinations(range(len(people)), len(actual))
    return factor * gap(actual), [factor * gap(chosen) for chosen in possible]


def combine_small_sets(sets, weighted=False):
    """Returns the overall gap, and how many reassignments give each gap."""
    observed, counts = 0, {0: 1}
    for people in sets:
        actual, possible = gaps(people, weighted)
        observed += actual
        extended = Counter()
        for added, ways in Counter(possible).items():
            for gap, count in counts.items():
                extended[gap + added] += count * ways
        counts = extended
    return observed, counts


def combine_large_sets(sets, weighted=False):
    """The same, for sets with too many reassignments to list. It goes up each set's pay levels,
    and chooses how many people on each level are F. F gets 2 points for a win and 1 for a tie.
    The counts are the digits of one huge number, where digit k counts the ways to get k points."""
    digit_bytes = sum(map(len, sets)) // 8 + 1
    observed, pairs, product = 0, 0, 1
    for people in sets:
        women, men = ([pay for label, pay in people if label == wanted] for wanted in "FM")
        factor = weight(people, weighted)
        observed += factor * sum((hers > his) - (hers < his) for hers in women for his in men)
        pairs += factor * len(women) * len(men)
        by_headcounts = {(0, 0): 1}
        for _, tied in sorted(Counter(women + men).items()):
            extended = Counter()
            for (women_below, men_below), digits in by_headcounts.items():
                for f in range(tied + 1):
                    m = tied - f
                    if women_below + f <= len(women) and men_below + m <= len(men):
                        shift = 8 * digit_bytes * factor * f * (2 * men_below + m)
                        ways = digits * math.comb(tied, f)
                        extended[women_below + f, men_below + m] += ways << shift
            by_headcounts = extended
        product *= by_headcounts[len(women), len(men)]
    packed = product.to_bytes(digit_bytes * (2 * pairs + 1), "little")
    return observed, {
        at // digit_bytes - pairs: int.from_bytes(packed[at : at + digit_bytes], "little")
        for at in range(0, len(packed), digit_bytes)
    }


def exact_probability(small_sets, large_sets, weighted=False):
    small_gap, small = combine_small_sets(small_sets, weighted)
    large_gap, large = combine_large_sets(large_sets, weighted)
    distance = abs(small_gap + large_gap)
    ordered = sorted(small)
    running = [0, *accumulate(small[gap] for gap in ordered)]
    nearer = 0
    for gap, count in large.items():
        start, end = bisect_right(ordered, -distance - gap), bisect_left(ordered, distance - gap)
        if start < end:
            nearer += count * (running[end] - running[start])
    return 1 - Fraction(nearer, running[-1] * sum(large.values()))


def large_set(women, men, pay_levels, lead=0):
    """Fewer pay levels make more ties, and each M is paid `lead` levels more than he drew."""
    return [("F", rng.randrange(pay_levels)) for _ in range(women)] + [
        ("M", rng.randrange(pay_levels) + lead) for _ in range(men)
    ]


def check_both_counts_here_agree():
    sets = random_sets(30)
    observed, counts = combine_large_sets(sets)
    assert (observed, +Counter(counts)) == combine_small_sets(sets)


def check_mixed_sets():
    sets = random_sets(400)
    observed, counts = combine_small_sets(sets)
    as_large = sum(count for gap, count in counts.items() if abs(gap) >= abs(observed))
    assert Fraction(*run(sets)) == Fraction(as_large, sum(counts.values()))


def check_large_sets_among_small_ones():
    repeated = large_set(35, 45, pay_levels=6)
    untied = [(rng.choice("FM"), pay) for pay in range(70)]
    nearly_all_tied = large_set(60, 87, pay_levels=1) + [("F", 1), ("M", 1), ("M", 2)]
    cases = {
        "a typical file": (
            random_sets(300),
            [large_set(72, 78, 40), large_set(30, 70, 12), large_set(29, 21, 200)],
        ),
        "far into the tail": (
            random_sets(100),
            [large_set(50, 60, 10, lead=6), large_set(40, 25, 8, lead=4)],
        ),
        "lopsided sets, whose two tails differ": (
            random_sets(50),
            [large_set(1, 149, 4), large_set(117, 3, 3), nearly_all_tied],
        ),
        "sets of the same shape": (random_sets(100), [repeated] * 3 + [untied]),
        "large sets with no comparison": (
            random_sets(100),
            [large_set(150, 0, 30), large_set(60, 60, 1), large_set(25, 25, 2)],
        ),
    }
    for name, (small, large) in cases.items():
        assert Fraction(*run(small + large)) == exact_probability(small, large), name


def check_many_pairs():
    pairs, higher = 20_000, 9_800
    sets = [[("F", 3 if at < higher else 1), ("M", 2)] for at in range(pairs)]
    tail, binomial = 0, 1
    for k in range(higher + 1):
        tail += binomial
        binomial = binomial * (pairs - k) // (k + 1)
    assert run(sets) == (2 * tail, 2**pairs)


def check_a_multinational(set_count, weighted):
    """No plain count is quick enough for thousands of sets, but the normal curve is close by then."""
    sets = random_sets(set_count)
    observed, variance, expected_total = 0, 0, 1
    for people in sets:
        actual, possible = gaps(people, weighted)
        if any(possible):
            observed += actual
            variance += sum(gap * gap for gap in possible) / len(possible)
            expected_total *= len(possible)
    as_large, total = run(sets, weighted)
    assert total == expected_total
    assert abs(as_large / total - math.erfc((abs(observed) - 0.5) / math.sqrt(2 * variance))) < 1e-4


def check_both_options_on_sets_of_every_size():
    small = random_sets(100)
    middling = [large_set(7, 8, 9), large_set(20, 27, 12, lead=2), large_set(3, 76, 5)]
    large = [large_set(40, 40, 10), large_set(2, 248, 4)]
    for weighted, max_set in (True, None), (True, 79), (False, 79):
        expected = exact_probability(small, middling if max_set else middling + large, weighted)
        assert Fraction(*run(small + middling + large, weighted, max_set)) == expected


def check_a_huge_set_is_set_aside_quickly():
    """Pay has different numbers of decimal places, which is the slowest kind to compare."""
    teams = [[("F", 1), ("F", 2), ("M", 3), ("M", 4)]] * 30
    huge = [(rng.choice("FM"), Decimal(rng.randrange(50_000)) / 4) for _ in range(20_000)]
    for weighted in False, True:
        assert run(teams + [huge], weighted, max_set=100, timeout=5) == (2, 6**30)


check_both_counts_here_agree()
check_mixed_sets()
check_large_sets_among_small_ones()
check_many_pairs()
check_a_multinational(20_000, weighted=False)  # That's 100,000 people.
check_a_multinational(5_000, weighted=True)
check_both_options_on_sets_of_every_size()
check_a_huge_set_is_set_aside_quickly()
