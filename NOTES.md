# Notes

## Open questions
- **How much should each set weigh?** The spec doesn't say. Ranks are added up as they are, so every
  pair of colleagues counts once, and a large set can outweigh many small ones. Van Elteren's test
  would divide each set's ranks by its size plus one, and can give another answer.
- **Is a gap "at least as large" in one direction or in both?** In both, since the spec names no
  group as the one that's expected to be paid less.
- **Does a probability equal to the threshold meet it?** Yes.
- **Are "Nurse" and "nurse " the same job?** Yes. Jobs, locations and labels are compared without
  their case or the spaces around them, so codes that differ only in case have to be renamed.

## Rules that must always hold
1. A label is only ever reassigned among people in the same job and location.
2. Equal pay gets equal rank and higher pay gets a higher rank, however small the difference.
3. The probability is the exact share of reassignments whose gap is at least as large. Nothing is
   sampled, approximated or rounded on the way to it.
4. A gap is flagged when the exact probability meets the threshold that I set, and never otherwise.
5. Nobody is left out silently. Each row is in one set, each set is compared or listed as offering no
   comparison, and a row that can't be read stops the run.
6. The report never names the wrong group as ranking lower, and never claims a cause.
