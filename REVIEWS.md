# Reviews

## 2027-01-09, after the correction of misread tags

### What was tried

- 20,000 random loads of up to 6 head, with slips, ties, agreements and payments, with and without
  `--hold`, against a model written for this review. Who shares in each carcass, how it's matched,
  what's held, waiting or missing, the totals and the printed amounts all agreed, in either order.
- 4,000 loads of 40 to 150 head with few tags: none was refused, and none took over 0.03 s. Four of
  1,000 head (untagged, all misread, and two with long chains of tied scans) took at most 0.25 s.
- About 50 odd pairs of tag and scan, and names that try to forge a line of a statement.
- Odd and huge numbers, repeated fields, and input that's empty, cut short, doubled, linked or the
  program's own output. A full disk. The library from another project, with its JSON read back.

Below, each animal is a steer of 600 and each carcass weighs 340, unless it says otherwise. The range
is 50 to 62, the price is 5 (0 if condemned), and there's no freight.

### One bug, a small one

**A control character hides a tag.** Some scanners put these around what they read.

```json
{"animals": [{"tag": "UK4417", "farm": "Ash", "sex": "steer", "live_weight": 600},
             {"tag": "UK9000", "farm": "Birch", "sex": "steer", "live_weight": 600}],
 "carcasses": [{"id": "1", "scans": ["\u0002UK4417\u0003"], "weight": 340, "grade": "R"},
               {"id": "2", "weight": 340, "grade": "X"}],
 "grid": [{"grade": "R", "price": 5}, {"grade": "X", "price": 0}],
 "dressing": {"lowest": 50, "highest": 62}, "freight": 0}
```

- **Right answer:** Ash gets 1,700.00 by tag, and Birch 0.00. NOTES.md says that tags are compared and
  printed without "characters that can't be seen", and a zero-width space there does give that answer.
- **What it did:** it pooled both carcasses, and paid each farm 850.00. It does list the scan, with a
  replacement mark at each end, as one that "no animal was loaded with". A single `\u0000`, `\u001d`
  or `\u007f` after the tag does the same.
- **Also seen:** the scan `UK441\u0003` is corrected to `UK4417`, though a dropped character mustn't
  be. The carcass ids `1` and `1\u0000` are both paid, and the farms `Ash` and `Ash\u0000` get a
  statement each, though NOTES.md has each pair refused.

### For the owner to decide

These follow the rules as written, but could cost a farm money.

1. **Two swapped digits can be "corrected" to a neighbor's tag.** Ash loads UK4417, and Birch UK4470.
   Ash's carcass is read as `UK4471`, and Birch's is untagged and condemned. Birch gets all 1,700.00 by
   corrected tag, and Ash nothing, where pooling would give each 850.00. The scan is listed. Tags with
   close numbers make this likelier. Should a scan that's also a swap of a fitting tag be left alone?
2. **A slip outranks the exact tag, if that was read twice** (the second question in NOTES.md). Ash
   loads UK4417, Birch UK9000 and Cedar UK4488. Carcasses 1 and 2 both read `UK4417`, and carcass 3,
   condemned, reads `UK4477`. Ash gets 0.00, and no part of either carcass that bore its tag. The others
   get 1,700.00 each. All three scans are listed.
3. **A correction can get a load refused, and then isn't mentioned.** Ash loads UK4417, and Birch
   UK9000 at 680. Carcass 1 (350) reads `UK4477`, and carcass 2 (310) is untagged. Without that scan the
   load settles. With it, the message is "no unmatched animal could be carcass 2", and nothing points
   to carcass 1 until `--hold` is used. Should the refusal name the corrected scans?
4. **A farm that's sent only its own statement isn't told of a correction that cost it.** Scans to
   check are in the load's summary, which `statement_text` leaves out. In case 1, Ash's statement just
   has the condemned carcass as "UK4417, by elimination".
5. **A slip that's left alone because its animal is spoken for looks like a stranger's tag** (the first
   question in NOTES.md). With scans `UK4477` and `UK4411` on two carcasses, both are pooled and listed
   as "no animal was loaded with that tag". Nothing suggests an agreement about UK4417.
6. **A line that's entered twice can count twice.** Two equal entries in `paid` are both taken off
   what's due, and only their sum is shown. A carcass listed as `1` and as `01` is paid twice, if there's
   no `buyer_total` and a look-alike is missing. That animal then isn't reported.

## 2027-01-09, a second look, where the first didn't

The code hasn't changed since the review above, so its bug and its six cases still stand.

### What was tried

- 70,000 loads of 7 to 30 head against a new model, for what the first one left out: the size of each
  pooled share, grids with sexes and weight bands (at their edges), penalties above a carcass's value,
  and freight. A third had something held. Every amount agreed to within a cent, and the totals exactly.
- A search for a load that balancing can't finish: 250,000 steps toward the slowest of 40 to 100 head,
  63,000 barely linked herds of 120 to 400, and untagged loads of up to 1,000 with ranges as narrow as
  55 to 55.2. None was refused or panicked, and none took over 0.7 s.
- 5,000 tagged head, 1,000 agreements and payments, 1,001 held carcasses, and 300 scans on each of 300
  carcasses took under 0.2 s each. One pool of 1,000 farms took 2 s.
- Every character of Unicode 14 in a tag: in either case, with its accents apart, and typed back as it's
  printed. Every letter that has a case, in a farm's name.
- Files with a byte-order mark, CRLF, UTF-16, Latin-1, nulls or deep nesting. Odd arguments, a slow
  pipe, and closed input and output. All through the command: the import wasn't tried again.

Below, animals, carcasses and prices are as in the review above, unless it says otherwise.

### One bug, a small one

**A Turkish name in capitals counts as another farm.**

```json
{"animals": [{"tag": "A1", "farm": "Yıldız", "sex": "steer", "live_weight": 600},
             {"tag": "A2", "farm": "YILDIZ", "sex": "steer", "live_weight": 600}],
 "carcasses": [{"id": "1", "scans": ["A1"], "weight": 340, "grade": "R"},
               {"id": "2", "scans": ["A2"], "weight": 340, "grade": "R"}],
 "grid": [{"grade": "R", "price": 5}, {"grade": "X", "price": 0}],
 "dressing": {"lowest": 50, "highest": 62}, "freight": 0,
 "paid": [{"farm": "Yıldız", "amount": 3400}]}
```

- **Right answer:** the records are refused for a farm's name written in two ways, as `Müller` and
  `MÜLLER` are. NOTES.md says that names are the same if they differ only in case.
- **What it did:** it wrote two statements, with no warning. The farm has been paid in full, but YILDIZ
  is still due 1,700.00, and Yıldız owes 1,700.00.
- **Also seen:** `Şahin Çiftliği` and `ŞAHİN ÇİFTLİĞİ` are two farms. The carcass ids `Sıra 1` and
  `SIRA 1` are both paid. If only `Yıldız` loaded, a payment to `YILDIZ` is refused, as to a farm "which
  loaded no animal".

### For the owner to decide

These follow the rules as written, but could cost a farm money. The first three give no warning.

7. **A tag that's misread as a neighbor's is simply believed** (a gap that README.md names). Ash loads
   UK4417, and Birch UK4418. Ash's carcass is read as `UK4418`, and Birch's is untagged and condemned.
   Birch gets 1,700.00 by tag, Ash gets nothing, and no scan is listed. Should a scan be listed when it's
   one character from an unmatched animal that also fits?
8. **An untagged carcass just outside its animal's range goes whole to another farm.** Ash loads a steer
   of 600, and Birch one of 560 that goes missing. Ash's carcass is trimmed to 295, which is 49.2%.
   Birch gets its 1,475.00 "by elimination", and Ash is told that its animal is missing. README.md
   expects light carcasses from trimming, but allows for them only if they have a tag. The top of the
   range is as sharp: at 372.01, Ash's carcass goes whole to a steer of 620. Should near misses be listed?
9. **So does an untagged steer that's reported as a bull,** if another farm loaded a bull of that weight
   which went missing. That farm gets the 1,700.00 by elimination, and the steer is "missing".
10. **A stranger's carcass can be held, but the load can never be finished.** Ash's and Birch's carcasses
    have their tags, and the buyer also reports and pays for a third, tagged `ZZ999`. `--hold` holds its
    1,700.00, and neither farm's statement shows it. An agreement can't name `ZZ999`, and leaving the
    carcass out is refused until `buyer_total` is changed too. If the farms' carcasses are untagged and
    look like it, all of them are held. Should the farms be able to agree that a carcass is none of theirs?
11. **A carcass with two farms' tags is shared with a third.** Ash, Birch and Cedar each load a steer.
    Carcass 1 reads `A1` and `B1`, and the other two are untagged and condemned. Cedar gets 566.66 of
    carcass 1, where Ash and Birch might expect 850.00 each. Both scans are listed.
12. **A buyer's mark for "no tag" can be corrected to a real one.** Ash loads tag 0001, and Birch 4417. A
    carcass read as `0000` goes whole to Ash. So does one read as `?`, if Ash's tag is 1. The scan is
    listed.
13. **A curly apostrophe makes a second farm.** `O'Neill` and `O’Neill` get a statement each, as in the bug
    above, and so do `Brook End` and `BrookEnd`. Phones type the curly one unasked.
