#!/usr/bin/env python3
"""Checks the built program, $PROGRAM, on untidy files of real sizes."""
import os
import random
import subprocess

rng = random.Random(1)


def run(rows):
    return subprocess.run(
        [os.environ["PROGRAM"], "--threshold", "0.05", "--max-set", "2"],
        input="job,location,group,pay,note\n" + "".join(rows),
        capture_output=True,
        encoding="utf-8",
    )


def check_no_warning_is_lost():
    """Each set has a zero, and its people are scattered through the file, in several spellings."""
    count = 50_000
    people = [(at, group, pay) for at in range(count) for group, pay in [("F", 0), ("M", 5), ("M", 7)]]
    rng.shuffle(people)
    line = {(at, pay): number for number, (at, _, pay) in enumerate(people, 2)}
    jobs, locations = ["Job -", "job –", "JOB\x1f -"], ["St John's", "st john’s"]
    result = run(
        f"{rng.choice(jobs)} {at:05},{rng.choice(locations)},{group},{pay},\n" for at, group, pay in people
    )
    assert result.returncode == 0 and f"Set aside      {count:,} sets, {3 * count:,} people" in result.stdout
    assert result.stderr.splitlines() == [
        f"paygap: line {line[at, 7]} has more than twenty times the pay of line {line[at, 0]}, "
        "in the same job and location"
        for at in range(count)
    ]


def check_stray_quotes_far_apart():
    ditto = 'Cook,Rio,F,1,"\n'
    result = run(["Cook,Rio,M,2,\n", ditto, "Cook,Rio,M,2,\n" * 200_000, ditto])
    assert (result.returncode, result.stdout) == (1, "")
    assert result.stderr.startswith("paygap: line 3: a stray quote may have joined rows")


check_no_warning_is_lost()
check_stray_quotes_far_apart()
