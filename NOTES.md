# Notes

## Open questions
- Is it right to refuse rows that four or more ditto marks join? `",",",52000` and then `Nurse,",M,53000`
  would be read as one person, though no one cell has both a line break and the header's commas. The
  ticket on untidy files says that other cells are still read, but rule 5 outranks that. So a row is also
  refused if a cell of one line begins and ends with a comma, and two of the row's lines each have the
  header's commas.

## Rules that must always hold
1. A label is only ever reassigned among people in the same job and location.
2. Equal pay gets equal rank and higher pay gets a higher rank, however small the difference.
3. The probability is the exact share of the compared sets' reassignments whose overall gap is at
   least as large, with any options. With `--weighted`, the real labels and every reassignment use the
   same whole-number weights. Nothing is sampled, approximated or rounded on the way from those to it.
4. A gap is flagged when the exact probability meets the threshold that I set, and never otherwise.
5. Nobody is left out silently. Each row is in exactly one set, which is compared, listed as set
   aside, or listed as offering no comparison. A row that can't be read stops the run, and so do
   stray quotes that would join whole rows.
6. The report never names the wrong group as ranking lower, and never claims a cause.
7. A set's weight, and whether a set that offers a comparison is set aside, never depend on who in it
   has which label or pay.
8. Pay is read as exactly the number that was written, to its last digit, however it's formatted.
9. No message repeats anyone's pay. Since pay can end up in any column, no refusal repeats any cell of
   a person's row.

## Other rules
- With `--weighted`, a compared set of n people weighs 120 / (n + 1), rounded with halves up, and at
  least 1. Weighted gaps decide the probability, the group that's named, and the order of the tables
  of contributors and of their rows.
- With `--max-set N`, a set of more than N people that offers a comparison is set aside. All of those
  are listed, whatever `--top` is, with their unweighted gaps, and none gets a warning about time.
- N is a whole number, at least 2. Like `--top`'s, it has to fit in 63 bits.
- Both directions are counted, with no doubling: one F below 19 equally paid M is 1 of 20.
- Jobs, locations and labels are compared without their case, the spaces around them or invisible
  characters, as README.md says, and so are column names. Accents and full-width letters do count. A
  name of nothing but spaces and invisible characters, such as control characters, is blank.
- Pay may begin with one of `$`, `€`, `£` and `¥`, and then any number of ordinary spaces (U+0020, so
  no tab or no-break space). Commas may separate thousands before the point: the first group has one
  to three digits and doesn't begin with 0, and the others have three. The threshold takes neither.
- Two currency signs in a set with both groups refuse the file. Pay with no sign is taken to be in its
  colleagues' currency. A set with only one group is never ranked, so it may have several signs.
- A blank cell in one of the four columns, or pay in any other form, refuses the whole file. The
  message about bad pay has no sample amount, which could be someone's. Pay of zero is accepted, and a
  row with nothing in any cell is skipped.
- A file with no people, or with only one label, is refused.
- The header is the first row that isn't blank. It's refused if it repeats one of the four columns, and
  so is a later row that isn't blank and has another number of cells.
- Column names may be in any case and order. A job, location or label is shown as it's first spelled.
- Sets that offer no comparison aren't in the counts of reassignments, since they'd multiply both by
  the same number. If no set is compared, there's no probability and nothing is flagged.
- The decimal probability has six significant digits and is rounded up. The flag never uses it.
- The report shows nobody's pay, and no probability for a single set. A small set's rank sum can
  still show who in it is paid more.
- Sets that contribute equally, are set aside or offer no comparison are listed by job and then location.
  Those, like the two labels, are ordered as they're compared, without case, and by code point: "analyst"
  comes before "Zoo keeper", and that before "Éditeur".
- Warnings about pay on the wrong scale come in that order too, and before any warning about time.
- Giving `--threshold`, `--top` or `--max-set` twice is refused.
