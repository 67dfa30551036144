# Notes

## Rules that must always hold
1. A label is only ever reassigned among people in the same job and location.
2. Pay is read as exactly the number that was written, to its last digit, however it's formatted.
   Equal pay gets equal rank and higher pay gets a higher rank, however small the difference.
3. The probability is the exact share of the compared sets' reassignments whose overall gap is at
   least as large, with any options. With `--weighted`, the real labels and every reassignment use the
   same whole-number weights. Nothing is sampled, approximated or rounded on the way from those to it.
4. A gap is flagged when the exact probability, and not its rounded decimal, meets the threshold that
   was set, and never otherwise.
5. Nobody is left out silently. Each row is in exactly one set, which is compared, listed as set
   aside, or listed as offering no comparison. A row that can't be read stops the run, and so do
   stray quotes that would join whole rows, whether there are two of them or four or more. README.md
   gives the checks for those, and what can still get past them.
6. The report never names the wrong group as ranking lower, and never claims a cause.
7. A set's weight, and whether a set that offers a comparison is set aside, never depend on who in it
   has which label or pay.
8. No message repeats anyone's pay, or gives a sample amount, which could be someone's. Since pay can
   end up in any column, no refusal repeats any cell of a person's row.

## Other rules
Neither SPEC.md nor README.md gives these.

**The file**
- A row with nothing in any cell is skipped, and the header is the first row that isn't.
- The header may have its columns in any order. It's refused if it repeats one of the four, and so is
  a later row that has another number of cells.
- A blank cell in one of the four columns refuses the file. A cell is blank if it has nothing but
  spaces and invisible characters, such as control characters.
- A file with no people is refused.

**The options**
- Giving `--threshold`, `--top` or `--max-set` twice is refused.
- The threshold takes no currency sign and no commas.
- `--top` and `--max-set` each take a whole number that fits in 63 bits.

**The report and the warnings**
- Sets that offer no comparison aren't in the counts of reassignments, since they'd multiply both by
  the same number. If no set is compared, there's no probability and nothing is flagged.
- The decimal probability has six significant digits.
- The report shows nobody's pay, and no probability for a single set. A small set's rank sum can
  still show who in it is paid more.
- The first table of contributors is for the group that ranks lower overall, which with `--weighted`
  goes by the weighted gaps.
- Every set that's set aside is listed, whatever `--top` is, and none gets a warning about time.
- Sets that contribute equally, are set aside, offer no comparison or get a warning are listed by job
  and then location. Those, like the two labels, are ordered as they're compared, without case, and by
  code point: "analyst" comes before "Zoo keeper", and that before "Éditeur".
- Warnings about pay on the wrong scale come before any warning about time.
