# Notes

## Rules that must always hold

A carcass is *identified* if the farms agreed on its animal, or a scan of it is believed or
corrected. An animal is *set aside* if it's in `agreed` or `no_carcass`, and *waiting* if it fits a
held carcass and is neither identified nor set aside. These rules hold with or without `--hold`.

1. Every carcass is either credited once or held. The farms' parts of a credited one add up to its
   value and its penalties, and no farm has a part of a held one.
2. Payouts, held amounts and freight add up to the total, to the cent.
3. A farm shares in an unidentified carcass only if one of its unmatched animals could be that one.
   An animal that's waiting or set aside shares in no such carcass.
4. An identified carcass goes whole to its animal's farm, and is never pooled or held. No animal is
   identified as two carcasses. Scans of a set-aside animal, or on an agreed carcass, count for nothing.
5. Nobody is paid for more head than they loaded, and no animal without a carcass goes unreported:
   it's listed as missing or as waiting.
6. The order of the records, or of a carcass's scans, changes nobody's pay.
7. If a carcass could really have been my animal, it's on my statement, as a credit or as held.
8. A carcass is worth its weight at the grid's price, and freight follows live weight.
9. No farm is paid for a carcass on the strength of an animal too light to have made it, even by
   agreement.
10. Nothing is held needlessly: `--hold` changes nothing in a load that settles without it.
11. What was paid already changes no payout. What's still due is the payout less that.
12. A scan is corrected only if it has several characters, and only to a tag that's one character off,
    of an animal that fits the carcass. Every corrected scan is listed for the farms to check.
13. No scan is corrected to an animal whose exact tag is on an unidentified carcass that it fits.
    Elimination may still rule that animal out of that carcass, even because another animal's scan was
    corrected, since a correction is as firm as a tag.
14. Writing a tag, id or name in another way that counts as the same never hides a tag, an agreement
    or a payment, or gets a carcass or a farm listed twice.

## Other rules that a user would notice

### Records

- Records are refused for no animals, a blank or repeated tag, a repeated carcass id, a farm's name
  written in two ways, a blank id, name, grade or reason, an unknown field, or sums too large to hold.
- In a tag, id or farm's name, accents, hyphens and leading zeros count, and so does a dot on any letter
  but i. Tabs and line breaks are spaces, and other control characters are unseen, so a name that has
  nothing else is blank. In an id or a name, where the words break counts, so "1 12" isn't "11 2". A tag
  is compared and printed in capitals, without spaces or unseen characters, with `'` for either
  apostrophe and `I` for any i. A grade or a penalty's reason is taken exactly as written.
- An entry that's repeated in `agreed` or `no_carcass` is refused, even if it says the same again. One
  that's repeated in `paid` is a second payment.
- A grid's lightest band leaves out `from_weight`, since a weight of 0 is refused.
- A condemned carcass needs a weight, and a grade that the grid prices at 0.

### Scans

- A steer reported as a bull, or a heifer as a cow, keeps its tag.
- In correcting a scan, a letter with all its accents is one character, and "ß" is the two of "SS". A
  blank scan is a scan, so one beside it isn't the carcass's only one.
- A scan that's one character from two animals that fit isn't corrected, even if one of them is
  spoken for. A correction never settles a tie, or leads to another.
- An identified carcass stays so even if that leaves another carcass with no animal. The load is then
  refused, or that other carcass is held.
- Each scan that was ignored, or believed despite an odd fit, is listed to be checked. A scan that's no
  loaded animal's tag, and isn't corrected, counts for nothing and is always listed as that. If a
  carcass is both too heavy and of the opposite sex, the sex is the reason given.

### Money

- A carcass is priced by the sex that the buyer reported, even if it's agreed to be an animal of another.
- Look-alikes share the loss of a missing one: each is paid as part of a head. An animal that is
  certainly missing earns nothing and still pays freight.
- The only cost that comes out of the buyer's total is freight. A payout is negative if freight and
  penalties come to more than the farm's carcasses.
- Nobody bears a held carcass's penalties until it's credited, and they aren't itemized until then.
- Each carcass is rounded by itself, so that a farmer can check one line alone. Odd cents aren't evened
  out over the load, so two farms with 30 look-alikes each can end 0.60 apart.
- Odd cents go to the farms that rounding cost the most, and on a tie to the first by name. Pooled
  shares are worked out in billionths, so equal shares of animals that don't fit alike may not tie.

### Output

- When the command refuses a load that can't be explained, it names the carcasses and `--hold`.
- The rows for what's paid and due are printed even if the entries in `paid` come to 0.00. The JSON
  can't show that, so a settlement that's read back from JSON has the rows only if some farm's `paid`
  isn't 0.00.
- A settlement that was saved before `held` and `paid` existed is read as holding nothing, with each
  payout still due.
- It has to be fast enough for a truck. One pool of many hundreds of head may take minutes.
