# Notes

## Open questions
- **How much should each set weigh?** The spec doesn't say. Ranks are added up as they are, so every
  pair of colleagues counts once, and a large set can outweigh many small ones. Van Elteren's test
  would divide each set's ranks by its size plus one, and can give another answer.
- **Is a gap "at least as large" in one direction or in both?** In both, since the spec names no
  group as the one that's expected to be paid less. Ties can leave only one direction possible: one F
  below 19 equally paid M is 1 of 20, and is flagged at 0.05. Doubling one direction would give 0.1.
- **Does a probability equal to the threshold meet it?** Yes.
- **Are "Nurse" and "nurse " the same job?** Yes. Jobs, locations and labels are compared without
  their case, the spaces around them or invisible characters, and any run of spaces counts
  as one. So codes that differ only in case have to be renamed. Accents and full-width letters do
  count, and so does the Turkish dotted or dotless i: "İzmir" and "izmir" are two locations.
- **Should pay such as `1.200` be refused as ambiguous?** It's read as 1.2. If a country's export means
  1,200 by it, that person ranks below a colleague on 950, with no warning. Refusing it would also
  refuse currencies and hourly rates that have three decimal places.

## Rules that must always hold
1. A label is only ever reassigned among people in the same job and location.
2. Equal pay gets equal rank and higher pay gets a higher rank, however small the difference.
3. The probability is the exact share of reassignments whose gap is at least as large. Nothing is
   sampled, approximated or rounded on the way to it.
4. A gap is flagged when the exact probability meets the threshold that I set, and never otherwise.
5. Nobody is left out silently. Each row is in one set, each set is compared or listed as offering no
   comparison, and a row that can't be read stops the run.
6. The report never names the wrong group as ranking lower, and never claims a cause.

## Other rules
- A blank cell in one of the four columns, or pay with a sign, a currency or a comma, refuses the
  whole file. Pay of zero is accepted, and a row with nothing in any cell is skipped.
- A file with no people, or with only one label, is refused.
- The header is the first row that isn't blank. It's refused if it repeats one of the four columns, and
  so is a later row that isn't blank and has another number of cells.
- Column names may be in any case and order. A job, location or label is shown as it's first spelled.
- Sets that offer no comparison aren't in the counts of reassignments, since they'd multiply both by
  the same number. If no set offers one, there's no probability and nothing is flagged.
- The decimal probability has six significant digits and is rounded up. The flag never uses it.
- The report shows nobody's pay, and no probability for a single set. A small set's rank sum can
  still show who in it is paid more.
- Sets with equal gaps, and those with no comparison, are listed by job and then location.
- Giving `--threshold` or `--top` twice is refused.
