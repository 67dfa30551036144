# Reviews

## 2027-01-07, at 7c1ad5a
One bug: two refusals can print people's pay. No wrong count, rank or flag was found.

### Bug: a refusal about group labels repeats pay
Run `tmp/main --threshold 0.05` on this file. Its last row has lost its group cell, as when a
spreadsheet deletes a cell and shifts the rest left.

    job,location,group,pay,bonus
    Nurse,Leeds,F,"$51,000.00",500
    Nurse,Leeds,M,"$52,000.00",500
    Nurse,Leeds,"$53,250.75",500,

**The right answer** is to refuse line 4 without showing the amount. TICKET.md and rule 9 of NOTES.md
both say "No message repeats anyone's pay", and an analyst may well pass an error on to ask for help.

**The program** exits with 1, and prints that person's pay beside their line:

    paygap: line 4: there can only be two group labels, but there are three: F, M, $53,250.75

These do it too:

| Header | Rows, each after `a,x,` | The message ends |
|-|-|-|
| `job,location,pay,group,note` | `51000,F,` then `52000,M,` then `$53,250.75,F`, with no quotes or note | `there are three: F, M, 250.75` |
| `job,location,group,pay` | `51000,1` then `52000,2` then `53000,1`: groups coded 1 and 2, with the two columns swapped | `there are three: 51000, 52000, 53000` |
| `job,location,group,pay` | `51000,1` then `51000,2`: the same, with equal pay | `every row has 51000` |

### For the owner to decide
Each was seen, and could hurt a user. None is counted as a bug, since it's documented or the file is
valid CSV. The first six give a report with no warning.
1. **A point between thousands can flag the wrong group.** Four F at `€950` to `€953` and four M at
   `€1.200` to `€1.203` give "M ranks lower", flagged at 2 of 70. The ticket asks for that reading.
   Likewise `"€18,750"`, if it's meant as 18.75, ranks above `€19`.
2. **Two stray quotes swallow the people between them.** With a lone `"`, as a ditto mark, in an
   ignored `note` column on the second and fourth of five rows, the report has three people and names
   M instead of F. In the `job` column, it prints a swallowed row's pay as part of a job: `,x,F,52000`.
3. **Rows pasted twice count twice.** That takes examples/pay.csv from 0.0367 to 0.000735. It's only
   refused if the header is repeated too.
4. **Pay with no sign is ranked with any currency.** `"$100,000"` ranks below `9800000`, meant as yen.
5. **Part of an amount can pass for all of it.** A file that's cut off at `a,x,M,52` gives pay of 52.
   So does `a,x,F,$52,000` under `job,location,group,pay,note`, if it lacks both its quotes and its note.
6. **Spellings that look alike split a set.** Writing half of a team of eight in `İzmir` as `izmir`
   turns a flagged 0.029 into an unflagged 0.056. `St John's` and `St John’s` are two locations too.
7. **Sets of middle size with ties take minutes, with no warning.** 100,000 people in sets of 2 to 40,
   on 30 pay steps, were stopped unfinished after 330 s. Without ties they took 56 s. 25,000 on those
   steps took 19 s, or 60 s with `--weighted`.
8. **One large set still drowns small teams under `--weighted`,** as README.md says: a set of 300 with
   no gap takes thirty teams' 9e-24 to 0.062.

### What was tried
- 2,402 generated files against a separate exact model, with ties, formatted pay, both options, `--top`,
  and thresholds equal to the probability or 1e-60 below it. The counts, the decimal, the flag, the
  group that's named and every table row matched. Sets are listed with capitals before small letters.
- 4,000 generated cells of pay against the ticket's forms, of which 683 were good. All matched.
- A byte-order mark, CRLF, lone CRs, UTF-16, semicolons, blank rows, line numbers after cells of several
  lines, combining accents, terminal escapes and long names, and bad or huge values of each option.
- A link, a slow pipe, a folder, closed input, full or closed output, and the report piped back in.
- Lopsided sets, from 1 and 10,000 to 20 and 500, both ways round, took at most 1.4 s. A set of 200,000
  that's set aside took 0.4 s. README.md's 25,000 and 100,000 people, set of 400 and 500 sets of 40 were
  all within its times.

## 2027-01-07, at b0a18c2
A second review of the same code, looking where the first didn't. No new bug was found. The bug above
is still open.

### For the owner to decide
These go on from the list above. Each was seen, and none is counted as a bug, since it's documented or
an owner could fairly want it. Only the last gets a warning.

9. **A cell's format can hide a gap,** since saving as CSV keeps only the digits that are shown. Four F
   at `£18.55` to `£18.70` and four M at `£19.25` to `£19.40` are flagged at 2 of 70. Written without
   pence, they're all `£19`, and "everyone has the same pay". README.md doesn't mention this.
10. **A rounding error in an export can make a gap.** Four F at `57200` and four M at
    `57200.00000000001`, which is 52000 × 1.1 in floating point, are flagged at 2 of 70, by rule 2.
11. **A zero for missing pay is ranked lowest.** Adding one M at `0` to four F below four M turns a
    flagged 0.029 into an unflagged 0.19.
12. **Hourly and yearly pay in one set can flag the wrong group.** Four F at `40000` to `43000` and
    four M at `25` to `28` give "M ranks lower", flagged. README.md asks for one period.
13. **A control character in a name splits its set.** A U+001F after `Nurse` on half of a team of eight
    turns 0.029 into 0.056. NOTES.md says that invisible characters don't count, but not whether these
    are among them. The report shows `Nurse�`, if it lists that set.
14. **Opposite gaps cancel.** Thirty teams of four with F lowest in Leeds, and thirty with M lowest in
    Oslo, give a probability of 1, as README.md describes. The tables do show both.
15. **Two more kinds of file take minutes,** like 7. With `--weighted`, 100,000 people in sets of 2 to
    8 took 118 s, against 4 s without. 100 sets of 100 F and 100 M, with ties, took 192 s and 700 MB.
    Each of those sets is just too small for the warning.
16. **A large set is slow even on two rates of pay.** With balanced groups and a third on the higher
    rate, 3,000 people took 47 s, and 5,000 were stopped after 200 s. A direct sum for those 5,000 took
    0.4 s in Python. README.md says that sets this large need `--max-set`.

### What was tried
- 150 generated files of 100 to 1,500 people, with and without each option. Shuffling the rows, or
  moving the differences in pay past the 80th decimal, left the report the same. Swapping the labels or
  reversing the order of pay left both counts the same.
- Files built to have a known probability at the edges of printing: 0.1, 1e-6, 1e-7, 1e-400, rounding
  that carries, and counts of 30 and 31 digits. All were right.
- Interrupt, terminate and hang-up signals while reading, counting and writing. Each ended the run, and
  no partial report came with exit code 0. Nor did one that hit a limit on file size.
- One core, a pause, the file emptied during the count, typed input, pipes that don't block, a reader
  that stalls for 35 s, and a full or closed standard error. Each gave its report.
- A CSV inside a cell, two files joined with a byte-order mark between them, `sep=`, title and total
  rows, trailing NULs and Ctrl-Z, and accounting formats. Each was read rightly or refused. A full-width
  `￥` is refused, since it isn't one of the ticket's signs.
- Names such as `C`, `C++`, `C#`, `1`, `01` and `null`, Greek and Japanese, line breaks in names, and
  escapes in the warning. A group called `neither` reads like no gap in the table of sets that are set
  aside, where only the Gap column tells them apart.
- Two file names, an empty one, one that isn't UTF-8, and misspelled options such as `--weighted=false`.
- Five files of 25,000 people in sets of at most 8, with ties, made to be slow with `--weighted`. The
  slowest took 47 s, which is over README.md's 38 s but within the minute that its ticket asked for.
  A million sets of one took 5 s and 830 MB.
