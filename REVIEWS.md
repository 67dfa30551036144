# Reviews

## 2027-01-07, at 7c1ad5a
One bug: two refusals can print people's pay. No wrong count, rank or flag was found.

### Bug: a refusal about group labels repeats pay
Run `tmp/main --threshold 0.05` on this file. Its last row has lost its group cell, as when a
spreadsheet deletes a cell and shifts the rest left.

    job,location,group,pay,bonus
    Nurse,Leeds,F,"$51,000.00",500
    Nurse,Leeds,M,"$52,000.00",500
    Nurse,Leeds,"$53,250.75",500,

**The right answer** is to refuse line 4 without showing the amount. TICKET.md and rule 9 of NOTES.md
both say "No message repeats anyone's pay", and an analyst may well pass an error on to ask for help.

**The program** exits with 1, and prints that person's pay beside their line:

    paygap: line 4: there can only be two group labels, but there are three: F, M, $53,250.75

These do it too:

| Header | Rows, each after `a,x,` | The message ends |
|-|-|-|
| `job,location,pay,group,note` | `51000,F,` then `52000,M,` then `$53,250.75,F`, with no quotes or note | `there are three: F, M, 250.75` |
| `job,location,group,pay` | `51000,1` then `52000,2` then `53000,1`: groups coded 1 and 2, with the two columns swapped | `there are three: 51000, 52000, 53000` |
| `job,location,group,pay` | `51000,1` then `51000,2`: the same, with equal pay | `every row has 51000` |

### For the owner to decide
Each was seen, and could hurt a user. None is counted as a bug, since it's documented or the file is
valid CSV. The first six give a report with no warning.
1. **A point between thousands can flag the wrong group.** Four F at `€950` to `€953` and four M at
   `€1.200` to `€1.203` give "M ranks lower", flagged at 2 of 70. The ticket asks for that reading.
   Likewise `"€18,750"`, if it's meant as 18.75, ranks above `€19`.
2. **Two stray quotes swallow the people between them.** With a lone `"`, as a ditto mark, in an
   ignored `note` column on the second and fourth of five rows, the report has three people and names
   M instead of F. In the `job` column, it prints a swallowed row's pay as part of a job: `,x,F,52000`.
3. **Rows pasted twice count twice.** That takes examples/pay.csv from 0.0367 to 0.000735. It's only
   refused if the header is repeated too.
4. **Pay with no sign is ranked with any currency.** `"$100,000"` ranks below `9800000`, meant as yen.
5. **Part of an amount can pass for all of it.** A file that's cut off at `a,x,M,52` gives pay of 52.
   So does `a,x,F,$52,000` under `job,location,group,pay,note`, if it lacks both its quotes and its note.
6. **Spellings that look alike split a set.** Writing half of a team of eight in `İzmir` as `izmir`
   turns a flagged 0.029 into an unflagged 0.056. `St John's` and `St John’s` are two locations too.
7. **Sets of middle size with ties take minutes, with no warning.** 100,000 people in sets of 2 to 40,
   on 30 pay steps, were stopped unfinished after 330 s. Without ties they took 56 s. 25,000 on those
   steps took 19 s, or 60 s with `--weighted`.
8. **One large set still drowns small teams under `--weighted`,** as README.md says: a set of 300 with
   no gap takes thirty teams' 9e-24 to 0.062.

### What was tried
- 2,402 generated files against a separate exact model, with ties, formatted pay, both options, `--top`,
  and thresholds equal to the probability or 1e-60 below it. The counts, the decimal, the flag, the
  group that's named and every table row matched. Sets are listed with capitals before small letters.
- 4,000 generated cells of pay against the ticket's forms, of which 683 were good. All matched.
- A byte-order mark, CRLF, lone CRs, UTF-16, semicolons, blank rows, line numbers after cells of several
  lines, combining accents, terminal escapes and long names, and bad or huge values of each option.
- A link, a slow pipe, a folder, closed input, full or closed output, and the report piped back in.
- Lopsided sets, from 1 and 10,000 to 20 and 500, both ways round, took at most 1.4 s. A set of 200,000
  that's set aside took 0.4 s. README.md's 25,000 and 100,000 people, set of 400 and 500 sets of 40 were
  all within its times.
