# Notes

## Rules that must always hold

1. Every carcass is credited once: the farms' parts of it add up to its value and its penalties.
2. Payouts plus freight equal the buyer's total, to the cent.
3. A farm shares in an unidentified carcass only if one of its unmatched animals could be that one.
4. What my identified animal earned comes to me whole, and is never pooled.
5. Nobody is paid for more head than they loaded, and no missing animal goes unreported.
6. The order of the records, or of a carcass's scans, changes nobody's pay.
7. If a carcass could really have been my animal, it's on my statement.
8. A carcass is worth its weight at the grid's price, and freight follows live weight.
9. No farm is paid for a carcass on the strength of an animal too light to have made it.
10. A carcass that the scans settle goes whole to one farm, and no animal is believed to be two
    carcasses.

## Other rules that a user would notice

- A load that can't be explained is refused, and the carcasses are named. That's one that no loaded
  animal can be, or three that only two animals fit. Nobody is paid until the records are mended.
- A load whose pooled shares don't add up after 1,000,000 rounds of balancing is refused too, since
  paying it could break rule 5.
- Look-alikes share the loss of a missing one: each is paid as part of a head. An animal that is
  certainly missing earns nothing and still pays freight.
- Tags are compared, and printed, in capitals and without spaces or characters that can't be seen.
  Accents count, however they were typed, and so do hyphens. Grades are compared exactly.
- A tag that's nearly right counts for nothing: the carcass is treated as if it had none.
- A settled set of scans is believed as firmly as a single tag. If that leaves another carcass with
  no animal, the load is refused.
- A steer reported as a bull, or a heifer as a cow, keeps its tag. Without a tag it doesn't fit.
- Each scan that was ignored, or believed despite an odd fit, is listed after the statements. If a
  carcass is both too heavy and of the opposite sex, the sex is the reason given.
- The buyer's total is after penalties, and is optional. The only cost that comes out of it is freight.
- A carcass's value is rounded to the cent, with halves going up.
- Each carcass is rounded by itself, so that a farmer can check one line alone. Odd cents aren't evened
  out over the load, so two farms with 30 look-alikes each can end 0.60 apart.
- Odd cents go to the farms that rounding cost the most, and on a tie to the first by name. Pooled
  shares are worked out in billionths, so equal shares of animals that don't fit alike may not tie.
- A payout is negative if freight and penalties come to more than the farm's carcasses.
- A grid's lightest band leaves out `from_weight`, since a weight of 0 is refused.
- A condemned carcass needs a weight, and a grade that the grid prices at 0.
- Records are refused for no animals, a blank or repeated tag, a repeated carcass id, an unknown
  field, a farm's name written in two ways, or sums too large to hold. Ids and names are the same if
  they differ only in case, spacing, unseen characters or how an accent was typed. Where their words
  break counts, so "1 12" isn't "11 2", and so do leading zeros.
- It has to be fast enough for a truck. One pool of many hundreds of head may take minutes.
