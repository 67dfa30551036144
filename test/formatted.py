#!/usr/bin/env python3
"""Checks that formatting pay never changes the report of the built program, $PROGRAM, at real sizes."""
import os
import random
import subprocess

rng = random.Random(1)


def report(rows):
    return subprocess.run(
        [os.environ["PROGRAM"], "--threshold", "0.05", "--all-digits", "--top", "100000"],
        input="job,location,group,pay\n" + "".join(rows),
        stdout=subprocess.PIPE,
        encoding="utf-8",
        check=True,
    ).stdout


def check_a_multinational():
    """Each cell has a form of its own. Colleagues' pay is close, and often tied or just at a comma."""
    plain, formatted = [], []
    for at in range(10_000):
        sign, base = "$€£¥"[at % 4], 10 ** rng.randrange(1, 25)
        for _ in range(rng.randint(2, 8)):
            start = f"Job {at // 40},Site {at % 40},{rng.choice('FM')}"
            whole = base + rng.randint(-2, 2)
            decimals = rng.choice(["", ".", ".00", ".5", ".500", ".500000000000000000001"])
            prefix = rng.choice(["", sign, sign + " ", sign + "   "])
            grouped = rng.choice([f"{whole}", f"{whole:,}"])
            plain.append(f"{start},{whole}{decimals}\n")
            formatted.append(f'{start},"{prefix}{grouped}{decimals}"\n')
    assert report(formatted) == report(plain)


def check_a_huge_amount_keeps_its_last_digit():
    amount = "1" + ",000" * 100_000
    rows = [f'Cook,Rio,F,"${amount}.01"\n', f"Cook,Rio,M,{amount.replace(',', '')}\n"]
    assert "M ranks lower overall" in report(rows)


check_a_multinational()
check_a_huge_amount_keeps_its_last_digit()
