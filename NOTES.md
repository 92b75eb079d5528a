# Notes

## Open questions

- Should rule 16 cover elimination too? Say that Ash's exact tag is on carcasses 1 and 2, and that the
  untagged carcass 3 fits only Ash's animal and Birch's. If a slip on carcass 4 is corrected to Birch's,
  then carcass 3 can only be Ash's, so elimination leaves Ash no part of 1 or 2. Today that correction
  is made, since Birch's animal isn't spoken for, and a correction is as firm as a tag.

## Rules that must always hold

A carcass is *identified* if the farms agreed on its animal, or a scan of it is believed or
corrected. An animal is *set aside* if it's in `agreed` or `no_carcass`. These hold with or without
`--hold`.

1. Every carcass is either credited once or held. The farms' parts of a credited one add up to its
   value and its penalties, and no farm has a part of a held one.
2. Payouts, held amounts and freight add up to the total, to the cent.
3. A farm shares in an unidentified carcass only if one of its unmatched animals could be that one.
   An animal that's waiting shares in nothing.
4. What my identified animal earned comes to me whole, and is never pooled.
5. Nobody is paid for more head than they loaded, and no animal without a carcass goes unreported:
   it's listed as missing or as waiting.
6. The order of the records, or of a carcass's scans, changes nobody's pay.
7. If a carcass could really have been my animal, it's on my statement, as a credit or as held.
8. A carcass is worth its weight at the grid's price, and freight follows live weight.
9. No farm is paid for a carcass on the strength of an animal too light to have made it, even by
   agreement.
10. A carcass that the scans settle goes whole to one farm, and no animal is believed to be two
    carcasses. Scans of a set-aside animal, or on an agreed carcass, count for nothing.
11. Nothing is held needlessly: `--hold` changes nothing in a load that settles without it, and never
    holds an identified carcass.
12. An agreed carcass goes whole to the agreed animal's farm, and a set-aside animal shares in no
    other.
13. What was paid already changes no payout. What's still due is the payout less that.
14. A scan is corrected only to a tag that's one character off, of an animal that fits the carcass. A
    scan of just one character is never corrected.
15. Every corrected scan is listed for the farms to check.
16. A correction never shuts my animal out of an unidentified carcass that fits it and bears its exact
    tag: no scan is corrected to that animal.
17. Writing a tag, id or name in another way that counts as the same never hides a tag, an agreement
    or a payment, or gets a carcass or a farm listed twice.

## Other rules that a user would notice

- Without `--hold`, a load that can't be explained is refused, and the command names the carcasses
  and the option. With it, just those carcasses are held. Every other refusal stands either way.
- Nobody bears a held carcass's penalties until it's credited, and they aren't itemized until then.
- A load whose pooled shares don't add up after 1,000,000 rounds of balancing is refused too, since
  paying it could break rule 5.
- Look-alikes share the loss of a missing one: each is paid as part of a head. An animal that is
  certainly missing earns nothing and still pays freight.
- Tags are compared, and printed, in capitals and without spaces or characters that can't be seen.
  Accents count, however they were typed, and so do hyphens. Grades are compared exactly.
- In a tag, id or farm's name, every control character is unseen, so one that has nothing else is blank.
  Tabs and line breaks are spaces. In a grade or a penalty's reason, a control character isn't blank.
- `'` and `’` are the same character in a tag, id or farm's name. A tag prints it as `'`.
- So are `I`, `İ`, `ı` and `i`, however the dot was typed. A tag prints them as `I`. Any other accent on
  one still counts, and so does a dot on another letter.
- A tag that's nearly right counts for nothing unless it's corrected: the carcass is treated as if it
  had none. A letter with all its accents is one character, and "ß" is the two of "SS". A blank scan
  is a scan, so one beside it isn't the carcass's only one.
- A scan that's one character from two animals that fit isn't corrected, even if one of them is
  spoken for. A correction never settles a tie, or leads to another.
- A slip that isn't corrected is listed as a tag that no animal was loaded with, whatever stopped it.
- A settled set of scans is believed as firmly as a single tag. If that leaves another carcass with
  no animal, the load is refused, or that carcass is held. The same goes for an agreement, and for a
  corrected scan.
- A steer reported as a bull, or a heifer as a cow, keeps its tag. Without a tag it doesn't fit.
- Each scan that was ignored, or believed despite an odd fit, is listed after the statements. If a
  carcass is both too heavy and of the opposite sex, the sex is the reason given. On an agreed
  carcass, a tag that no animal was loaded with is still listed as that.
- An agreed carcass is priced by the sex that the buyer reported, and not by its animal's.
- An entry that's repeated in `agreed` or `no_carcass` is refused, even if it says the same again. One
  that's repeated in `paid` is a second payment.
- The rows for what's paid and due are printed even if the entries in `paid` come to 0.00. The JSON
  can't show that, so a settlement that's read back from JSON has the rows only if some farm's `paid`
  isn't 0.00.
- A settlement that was saved before `held` and `paid` existed is read as holding nothing, with each
  payout still due.
- The buyer's total is after penalties, and is optional. The only cost that comes out of it is freight.
- A carcass's value is rounded to the cent, with halves going up.
- Each carcass is rounded by itself, so that a farmer can check one line alone. Odd cents aren't evened
  out over the load, so two farms with 30 look-alikes each can end 0.60 apart.
- Odd cents go to the farms that rounding cost the most, and on a tie to the first by name. Pooled
  shares are worked out in billionths, so equal shares of animals that don't fit alike may not tie.
- A payout is negative if freight and penalties come to more than the farm's carcasses.
- A grid's lightest band leaves out `from_weight`, since a weight of 0 is refused.
- A condemned carcass needs a weight, and a grade that the grid prices at 0.
- Records are refused for no animals, a blank or repeated tag, a repeated carcass id, an unknown
  field, a farm's name written in two ways, or sums too large to hold. Ids and names are the same if
  they differ only in case, spacing, unseen characters, how an accent was typed, or which apostrophe
  or i they have. Where their words break counts, so "1 12" isn't "11 2", and so do leading zeros.
- It has to be fast enough for a truck. One pool of many hundreds of head may take minutes.
