Compared       4 sets, 16 people
No comparison  2 sets, 4 people
Gap            F ranks lower overall, with a rank sum 6.5 below what's expected
Reassignments  44 of 1200 give a gap at least as large, in either direction
Probability    0.0366667 (rounded up)
Threshold      0.05
Result         Flagged: the exact probability is at or below the threshold

Sets where F ranks lower, largest contribution first
Job       Location  F  M  F rank sum  Expected  Gap
Engineer  Berlin    3  3         6.5      10.5    4
Engineer  Lisbon    2  3           4         6    2
Analyst   Tokyo     1  2           1         2    1

Sets where M ranks lower, largest contribution first
Job       Location  F  M  M rank sum  Expected  Gap
Designer  Berlin    1  1           1       1.5  0.5

Sets that offer no comparison
Job      Location  F  M  Reason
Counsel  Lisbon    2  0  everyone is in group F
Support  Lisbon    1  1  everyone has the same pay

The probability is how often a gap this large would arise if labels were dealt at random within
each set. It doesn't show what caused a gap or how much money is involved, and a result that
isn't flagged doesn't show that pay is equal.
