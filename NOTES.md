# Notes

## Open questions for the owner

1. **What happens to a carcass that no loaded animal can be?** No farm may share in it, yet every
   carcass must be credited and payouts plus costs must equal the total. No settlement does all
   three, so the load is refused and the carcasses are named. The same goes for three carcasses
   that only two animals fit. So one untagged carcass that's a kilo too light stops every farm's
   payment. The alternative is to pay the rest and hold that money back.
3. **Who bears the loss when one of several look-alike animals is missing?** They all do: each is
   paid as part of a head. An animal that is certainly missing earns nothing and still pays freight.
5. **What if the pooled shares can't be made to add up?** After 1,000,000 rounds of balancing the
   load is refused, since paying it could break rule 5. No such load is known: the worst of 12,000
   that were built to be slow took 59,000 rounds.
7. **Should odd cents be evened out over the load?** Each carcass is rounded by itself, and a tie
   always goes to the same farm. Two farms with 30 look-alikes each can end 0.60 apart. The
   alternative is to take turns.
8. **Will one pool ever hold many hundreds of head?** A pool that's built to be slow takes 0.1 seconds
   for 100 head, 1.5 for 200 and over two minutes for 1,000. That's taken to be enough for a truck.
   The alternative is another way of balancing.

## Rules that must always hold

1. Every carcass is credited once: the farms' parts of it add up to its value and its penalties.
2. Payouts plus freight equal the buyer's total, to the cent.
3. A farm shares in an unidentified carcass only if one of its unmatched animals could be that one.
4. What my identified animal earned comes to me whole, and is never pooled.
5. Nobody is paid for more head than they loaded, and no missing animal goes unreported.
6. The order of the records, or of a carcass's scans, changes nobody's pay.
7. If a carcass could really have been my animal, it's on my statement.
8. A carcass is worth its weight at the grid's price, and freight follows live weight.
9. No farm is paid for a carcass on the strength of an animal too light to have made it.
10. A carcass that the scans settle goes whole to one farm, and no animal is believed to be two
    carcasses.

## Other rules that a user would notice

- Tags are compared, and printed, in capitals and without spaces or characters that can't be seen.
  Accents count, however they were typed, and so do hyphens. Grades are compared exactly.
- A tag that's nearly right counts for nothing: the carcass is treated as if it had none.
- A settled set of scans is believed as firmly as a single tag. If that leaves another carcass with
  no animal, the load is refused.
- A steer reported as a bull, or a heifer as a cow, keeps its tag. Without a tag it doesn't fit.
- Each scan that was ignored, or believed despite an odd fit, is listed after the statements. If a
  carcass is both too heavy and of the opposite sex, the sex is the reason given.
- The buyer's total is after penalties, and is optional. The only cost that comes out of it is freight.
- A carcass's value is rounded to the cent, with halves going up.
- Odd cents go to the farms that rounding cost the most, and on a tie to the first by name. Pooled
  shares are worked out in billionths, so equal shares of animals that don't fit alike may not tie.
- A payout is negative if freight and penalties come to more than the farm's carcasses.
- A grid's lightest band leaves out `from_weight`, since a weight of 0 is refused.
- A condemned carcass needs a weight, and a grade that the grid prices at 0.
- Records are refused for no animals, a blank or repeated tag, a repeated carcass id, an unknown
  field, a farm's name written in two ways, or sums too large to hold. Ids and names are the same if
  they differ only in case, spacing, unseen characters or how an accent was typed. Where their words
  break counts, so "1 12" isn't "11 2", and so do leading zeros.
