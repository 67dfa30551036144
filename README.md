# paygap

Tests whether one of two groups ranks lower in pay than colleagues in the same job and location. It
combines many small teams into one exact probability, with no sampling and no normal approximation.

    stet build
    tmp/main --threshold 0.05 examples/pay.csv

The report begins like this, and then lists the sets that contribute most and those that offer no
comparison. All of it is in [examples/report.txt](examples/report.txt).

    Compared       4 sets, 16 people
    No comparison  2 sets, 4 people
    Gap            F ranks lower overall, with a rank sum 6.5 below what's expected
    Reassignments  44 of 1200 give a gap at least as large, in either direction
    Probability    0.0366667 (rounded up)
    Threshold      0.05
    Result         Flagged: the exact probability is at or below the threshold

## Using it
The input is a UTF-8, comma-separated file, or standard input, with the columns `job`, `location`,
`group` and `pay`. Other columns are ignored. `group` has exactly two labels. Pay is a plain decimal
of any precision, and has to be in one currency and period within each job and location.

| Option | |
|-|-|
| `--threshold P` | Required, so choose it before you look. It's between 0 and 1, such as `0.05` or `1/60`. |
| `--top N` | How many contributing sets to list in each direction. The default is 10. |
| `--all-digits` | Print the counts of reassignments even if they have over 30 digits. |

It exits with 0 after a report, flagged or not, with 1 for a mistake in the data, with 2 for a wrong
option or a file that can't be read, and with 3 if the report couldn't be written.

## The test
This is a two-sided, stratified Wilcoxon rank-sum test. A *set* is everyone with one job and location.

1. Pay is ranked within each set, from 1 for the lowest. Equal pay shares the mean rank.
2. A set's gap is how far a group's rank sum is from what its headcount would give on average. The
   overall gap adds these up, so gaps in opposite directions cancel.
3. A reassignment deals each set's labels out again among that set's people. The probability is the
   share of all reassignments whose overall gap is at least as far from zero.

A set with only one group, or where everyone has the same pay, offers no comparison. The result says
nothing about a gap's cause, its size in money, or who gets which jobs.

On four cores, 25,000 people in sets of 2 to 8 take a second, 100,000 take 10 s, and 200,000 take 40 s.
One large set is slower. With balanced groups, 200 people take 4 s and 400 take 45 s and 600 MB, and
1,000 are beyond most machines. It warns of such a set before it starts counting.

## What's proved and what's tested
Proved, for every run that finishes:
- Each person is in exactly one set, with everyone who has their job and location and nobody else.
- Each set is compared or recorded as offering no comparison, and such a set never hides a gap.
- Equal pay gets equal rank, and higher pay gets a higher rank.
- A set's gap is half the difference between the pairs of colleagues in which a group is paid more
  and those in which it's paid less. The overall gap is the sum of the sets' gaps.
- Given one set's ranks and headcounts, its reassignments are counted exactly, for every gap.
- A gap is flagged exactly when the counted probability is at or below the threshold.
- The sets that contribute in each direction are put in order of their gaps.

Only tested:
- Passing the sets' ranks to the count, and combining their counts into the probability. That's
  compared with trying every reassignment of up to 11 people, with a separate exact count of 400 mixed
  sets, and with the binomial formula for 20,000 pairs. Each run also checks its arithmetic with a
  spare prime, and stops rather than report a count that fails the check.
- Reading the file and the threshold, matching names, and the report's words, tables and decimals.
