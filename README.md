# paygap

This command is for an analyst who reviews pay across many small teams. It tests whether one of two
groups, such as women and men, ranks lower in pay than colleagues in the same job and location. One
small team can't show much, so it combines all the teams into one exact probability, with no sampling
and no normal approximation. It doesn't say what caused a gap.

The ranks, the probability and the decision to flag a gap are proved to be right for the rows that were
read. Splitting the file into rows and printing the report are only tested.
[What's proved and what's tested](#whats-proved-and-whats-tested) has the whole list.

## A first run
The input is a CSV file with a row for each person. The example has twenty people, and begins like this:

    $ head -7 examples/pay.csv
    job,location,group,pay
    Engineer,Berlin,F,71000
    Engineer,Berlin,F,74000
    Engineer,Berlin,F,78000
    Engineer,Berlin,M,78000
    Engineer,Berlin,M,81000
    Engineer,Berlin,M,84500

Before you look at any result, choose a threshold, which is how unlikely a gap has to be for you to flag
it. Then run `stet build` in this folder, which writes the program to tmp/main, and run that:

    $ tmp/main --threshold 0.05 examples/pay.csv
    Compared       4 sets, 16 people
    No comparison  2 sets, 4 people
    Gap            F ranks lower overall, with a rank sum 6.5 below what's expected
    Reassignments  44 of 1200 give a gap at least as large, in either direction
    Probability    0.0366667 (rounded up)
    Threshold      0.05
    Result         Flagged: the exact probability is at or below the threshold

    Sets where F ranks lower, largest contribution first
    Job       Location  F  M  F rank sum  Expected  Gap
    Engineer  Berlin    3  3         6.5      10.5    4
    Engineer  Lisbon    2  3           4         6    2
    Analyst   Tokyo     1  2           1         2    1

    Sets where M ranks lower, largest contribution first
    Job       Location  F  M  M rank sum  Expected  Gap
    Designer  Berlin    1  1           1       1.5  0.5

    Sets that offer no comparison
    Job      Location  F  M  Reason
    Counsel  Lisbon    2  0  everyone is in group F
    Support  Lisbon    1  1  everyone has the same pay

    The probability is how often a gap this large would arise if labels were dealt at random within
    each set. It doesn't show what caused a gap or how much money is involved, and a result that
    isn't flagged doesn't show that pay is equal.

## Reading the report
Start with **Result**. This gap is flagged, because its probability of about 0.037 is below the
threshold of 0.05. The other lines show how that came about.

- **Compared** and **No comparison** count the sets and their people. A *set* is everyone with one job
  and location. It offers no comparison if it has only one group, or if everyone in it has the same pay.
  Check these headcounts against your own, since an [untidy file](#untidy-files) can lose or repeat people.
- **Gap** says which group ranks lower, and by how many ranks. Pay is ranked within each set, from 1 for
  the lowest, and a group's *rank sum* adds up its people's ranks. Among the engineers in Berlin, F has
  the ranks 1, 2 and 3.5, since two people share the third and fourth places. That makes 6.5, where three
  of those six would have 10.5 on average, so the set's gap is 4. The four sets together give
  4 + 2 + 1 − 0.5, or 6.5.
- **Reassignments** counts the ways to deal each set's labels out again among its own people. Here there
  are 1,200, and 44 of them give an overall gap of 6.5 or more, against either group.
- **Probability** is that share, 44 / 1,200. Its decimal is rounded up.
- **The tables** show the sets that contribute most in each direction, which are where to look first,
  and then those that couldn't be compared.

## The input
The input is a UTF-8, comma-separated file, or standard input, with the columns `job`, `location`,
`group` and `pay`. Other columns are ignored. The `group` column has exactly two labels. From a
spreadsheet, save it as "CSV UTF-8", since other kinds may write `€`, `£` and `¥` in another encoding.

Pay is a decimal of any precision. It may be plain or formatted, cell by cell, so `"$52,000.00"`,
`$ 52000` and `52000` are the same amount.
- It may begin with one currency sign, `$`, `€`, `£` or `¥`, and then ordinary spaces, as in `£ 18.75`.
  A tab or a no-break space after the sign is refused.
- It may have commas between thousands, as in `"1,250,000.5"`, and then the cell needs its quotes. The
  first group has one to three digits and doesn't begin with 0, every later group has three, and no
  comma comes after the point. So `18,75`, `0,500`, `1234,567` and `52.000,50` are refused.
- A point is always a decimal point, so remove any that separate thousands: `€1.200` is 1.2.
- Anything else refuses the file, such as a sign alone or after the number, `USD`, a minus or brackets.

Nothing is converted, so pay has to be in one currency and period within each job and location. A file
may have several signs, but it's refused if a job and location with both groups has two different
ones. That can't catch pay with no sign, which is taken to be in its colleagues' currency, or currencies
that share a sign, as US and Canadian dollars do.

## Options and exit codes
| Option | What it does |
|-|-|
| `--threshold P` | Flag a gap whose probability is at most P. It's required, and is between 0 and 1, such as `0.05` or `1/60`. |
| `--weighted` | Give large sets less weight. |
| `--max-set N` | Set aside each set of more than N people that offers a comparison. N is at least 2. |
| `--top N` | List at most N contributing sets in each direction. The default is 10. |
| `--all-digits` | Print the counts of reassignments even if they have over 30 digits. |

It exits with 0 after a report, flagged or not, with 1 for a mistake in the data, with 2 for a wrong
option or a file that can't be read, and with 3 if the report couldn't be written. A closed pipe,
as with `| head`, ends it quietly with 141. A refusal gives line numbers, and never repeats a cell of a
person's row, so you can pass it on when you ask for help.

## Untidy files
A file can't always say what was meant, so some mistakes go unnoticed, and each check has a limit.

**Rows pasted twice count twice.** The rows are anonymous, so a repeated row looks like a colleague with
the same pay. Pasting the example's rows twice takes its probability from 0.0367 to 0.000735.

**Digits that an export loses or adds.** Saving as CSV keeps only the digits that are shown, which can
hide a gap: without their pence, `£18.55` and `£19.40` are both `£19`. A rounding error in an export
counts as a difference in pay, which can make a gap: `57200.00000000001` ranks above `57200`.

**Stray quotes.** Two lone `"` in one column, such as ditto marks, would make one cell of all the rows
between them. So a file is refused if any cell, even in the header or an ignored column, has both a
line break and at least as many commas as separate the header's columns: four commas for five columns.
The message gives the line where that row begins. Four or more ditto marks can share those commas between
cells, so a row is refused too if a cell of one line begins and ends with a comma, and two of the row's
lines each have that many commas. Other cells of several lines are read.
*The limit:* a real note of several lines with that many commas is refused too, so take out its line
breaks or its column. And a swallowed line with too few commas to be a whole row can pass for a note.
Four or more stray quotes can also still pass both checks. Under `job,location,group,pay`, these two rows
are read as one person, whose location, which the report may show, has the first row's pay in it:

    " , "," ,51001
    Nurse,",F,51002

So check the report's headcounts against your own.

**Pay on the wrong scale.** `€1.200` meant as twelve hundred, hourly pay among salaries, a zero for
missing pay and `52000` cut off at `52` are all ranked as they're written, and can flag the wrong group.
So each set that offers a comparison, even if it's set aside, gets a line on standard error before the
counting starts, if its highest pay is more than twenty times its lowest:

    paygap: line 5 has more than twenty times the pay of line 6, in the same job and location

Those are the set's first rows with its highest and its lowest pay. Zero beside any higher pay gets a
warning. Warnings don't change the report or the exit code.
*The limit:* a mistake of twenty times or less gets none, such as monthly pay among yearly pay, or `52000`
cut off at `5200`. And pay that really is that far apart gets one.

**Names that look the same.** Jobs, locations, labels and column names are compared without their case,
the spaces around them or invisible characters, and any run of spaces counts as one. Control characters
are invisible, except those that count as spaces, such as tabs and line breaks. `‘` and `’` count as
`'`, and the en dash `–` as `-`. A name is shown as it's first spelled, with `�` for a control character.
*The limit:* every other difference still splits a team, as with `İzmir` and `izmir`, `St.` and `St`, an
accent, a full-width letter, the em dash `—`, or a Cyrillic `а` for a Latin one. And two teams become one
if their names differ only in what's ignored.

## When large sets drown small teams
With neither option, every pair of colleagues counts once, so one large set can hide a gap that many
small teams share. **Choose both options, and N, before you look,** like the threshold. If you try
several and keep the one that flags, the probability no longer means what it says.

`--weighted` helps when sets differ in size and you want them all tested. A set of n people weighs
120 / (n + 1), rounded with halves up, and at least 1. These are van Elteren's weights, made whole so
that the count stays exact. So 2 people weigh 40, 15 weigh 8, and 80 or more weigh 1. Since weights
stop at 1, a set of several hundred can still outweigh the small teams. Thirty teams of four, with
both F paid lowest in each, give 9e-24. Adding a set of 120 with no gap makes that 0.76, or 9e-9 with
weights. With a set of 300 instead, even the weighted probability is 0.06.

`--max-set N` helps when a set is that large, or too slow to count. A set that's set aside is listed
with its headcounts, its unweighted gap and the group that ranks lower there. It isn't tested, so the
result says nothing about it. The two options can be used together.

## The test
This is a two-sided, stratified Wilcoxon rank-sum test.

1. Pay is ranked within each set, from 1 for the lowest. Equal pay shares the mean rank.
2. A set's gap is how far a group's rank sum is from what its headcount would give on average. The
   overall gap adds these up, so gaps in opposite directions cancel. With `--weighted`, each is first
   multiplied by its set's weight.
3. A reassignment deals each set's labels out again among that set's people. The probability is the
   share of all reassignments whose overall gap is at least as far from zero. Both directions are
   counted, with no doubling, so one F below 19 equally paid M gives 1 of 20.

The result says nothing about a gap's cause, its size in money, or who gets which jobs.

## How long it takes
On four cores, 25,000 people in sets of 2 to 8 take a second, 100,000 take 10 s, and 200,000 take 40 s.
One large set is slower. With balanced groups, 200 people take 4 s and 400 take 45 s and 600 MB, and
1,000 are beyond most machines. It warns of such a set before it starts counting. Many sets of middle
size are slow too, and get no warning: 500 sets of 40 take 20 s.

`--weighted` makes many small sets slower: those 25,000 people take about 15 s, and the slowest such
file that was tried took 47 s. Such a file can need 330 MB. A set of 20,000 that's set aside adds a tenth
of a second.

Some files take minutes with no warning:
- 100,000 people in sets of 2 to 40, with ties, were still being counted after five and a half minutes.
- 100,000 people in sets of 2 to 8 took two minutes with `--weighted`.
- 100 sets of 200, with ties, took over three minutes and 700 MB.

## What's proved and what's tested
These rules are proved for every run that makes a report, with `--weighted`, `--max-set`, both or neither:
- No row is skipped, apart from the header and blank rows. Each has as many cells as the header, and
  gives a person with that row's job, location, group and pay.
- Spellings that count as one name never make two sets or two groups.
- Pay, whether plain or formatted, and the threshold are read as exactly the numbers that were written.
- A cell of pay, without the spaces around it, is read if it has one of the forms above, and only then.
- No set with both groups has two different currency signs.
- Each person is in exactly one set, with everyone who has their job and location and nobody else.
- Sets are sorted by job and then location, as those names are compared. The two labels are sorted too.
- The check for pay on the wrong scale picks out a set exactly when it offers a comparison and someone
  in it has more than twenty times a colleague's pay. It finds the first people there with the highest
  and the lowest pay.
- Each set is compared, is set aside or offers no comparison, and only one of those. If it offers no
  comparison, the reason is true, and leaving it out changes neither the gap nor the probability.
- A set is set aside exactly when it offers a comparison and has more people than `--max-set`.
- A compared set's weight comes from its size alone, as above, and is 1 without `--weighted`. No weight
  erases a set's gap or turns it around.
- Equal pay gets equal rank, and higher pay gets a higher rank.
- A set's gap, even if it's set aside, comes from comparing each person in one group with each in the
  other. It's half the difference between how often the first is paid more and how often less.
- The overall gap is the sum of the compared sets' gaps, each times its weight.
- The two counts behind the probability are exact, at any size. One is the number of ways to deal each
  compared set's labels out again within that set, and the other is how many of those give an overall
  gap at least as large, under the same weights. The probability is never zero.
- A gap is flagged exactly when that probability is at or below the threshold that was given, and a
  gap of zero never is.
- The sentence about the overall gap names the group that ranks lower by that gap.
- A table of sets where a group ranks lower is made from all such compared sets and no others, sorted
  by gap times weight, largest first.
- The table of sets that are set aside is made from all of them. Its word for who ranks lower in a set
  is the right label, or "neither".
- If the exit code is 0, the whole report was printed.

To check what the probability is claimed to be, read the claims in src/review.stet, and the
definitions that they use in src/method.stet, src/sets.stet, src/ranks.stet, src/labelings.stet and
src/outcomes.stet. Those about reading pay are in src/pay.stet, src/currencies.stet and src/scales.stet.
The lemmas in src/proofs/ needn't be read. The proofs rely on the claims of Stet's own libraries.

These are checked on every run, which stops without a report if a check fails:
- The counting works with remainders by large primes, and checks its divisions by multiplying back.
  The proof that the counts are exact rests on this check, since the primes aren't proved to be prime.
- The probability isn't above 1. The counting uses a spare prime, so a slip would almost surely show here.

The rest is only tested:
- A run finishes and passes those checks, a valid file or option is accepted, and the right sets get a
  warning about time.
- A refusal says what's wrong, and repeats no cell of a person's row. That's tried on generated files,
  with cells lost and columns swapped.
- The file is split into the right rows and cells, and no row is read twice. The checks for stray quotes
  are tried with two of them in every pair of cells of a small file, and with ditto marks in any cells of
  two rows.
- The right spellings count as the same name, and a blank name is refused.
- Each warning about pay is printed, with the right lines, and the warnings and the tables keep the
  order of the sets.
- The report shows what was worked out. Each part is in it, including the result, its numbers are
  printed correctly, and its tables have the right rows and cells. The tables are compared with a
  separate model on generated files.
- The rest of the report's words are right, and it claims no cause.

Tests also check the probability without the claims' definitions. They try every reassignment of up
to 11 people, and test/independent.py compares the built program with exact counts of its own: for 400
small sets, for 20,000 pairs, for a few sets of 50 to 150, with ties, among many small ones, and with
each option and both, for sets of up to 250. At 100,000 people, and at 25,000 with weights, it checks
the total exactly, and the probability only against the normal curve.

src/main.tests and src/end_to_end/ run the whole command on a simulated machine.
test/formatted.py checks that 50,000 people give the same report with formatted pay as with plain pay.
test/untidy.py checks that 50,000 sets in mixed spellings each get their warning, in order.
