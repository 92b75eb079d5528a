# Reviews

## 2027-01-09, after the correction of misread tags

### What was tried

- 20,000 random loads of up to 6 head, with slips, ties, agreements and payments, with and without
  `--hold`, against a model written for this review. Who shares in each carcass, how it's matched,
  what's held, waiting or missing, the totals and the printed amounts all agreed, in either order.
- 4,000 loads of 40 to 150 head with few tags: none was refused, and none took over 0.03 s. Four of
  1,000 head (untagged, all misread, and two with long chains of tied scans) took at most 0.25 s.
- About 50 odd pairs of tag and scan, and names that try to forge a line of a statement.
- Odd and huge numbers, repeated fields, and input that's empty, cut short, doubled, linked or the
  program's own output. A full disk. The library from another project, with its JSON read back.

Below, each animal is a steer of 600 and each carcass weighs 340, unless it says otherwise. The range
is 50 to 62, the price is 5 (0 if condemned), and there's no freight.

### One bug, a small one

**A control character hides a tag.** Some scanners put these around what they read.

```json
{"animals": [{"tag": "UK4417", "farm": "Ash", "sex": "steer", "live_weight": 600},
             {"tag": "UK9000", "farm": "Birch", "sex": "steer", "live_weight": 600}],
 "carcasses": [{"id": "1", "scans": ["\u0002UK4417\u0003"], "weight": 340, "grade": "R"},
               {"id": "2", "weight": 340, "grade": "X"}],
 "grid": [{"grade": "R", "price": 5}, {"grade": "X", "price": 0}],
 "dressing": {"lowest": 50, "highest": 62}, "freight": 0}
```

- **Right answer:** Ash gets 1,700.00 by tag, and Birch 0.00. NOTES.md says that tags are compared and
  printed without "characters that can't be seen", and a zero-width space there does give that answer.
- **What it did:** it pooled both carcasses, and paid each farm 850.00. It does list the scan, with a
  replacement mark at each end, as one that "no animal was loaded with". A single `\u0000`, `\u001d`
  or `\u007f` after the tag does the same.
- **Also seen:** the scan `UK441\u0003` is corrected to `UK4417`, though a dropped character mustn't
  be. The carcass ids `1` and `1\u0000` are both paid, and the farms `Ash` and `Ash\u0000` get a
  statement each, though NOTES.md has each pair refused.

### For the owner to decide

These follow the rules as written, but could cost a farm money.

1. **Two swapped digits can be "corrected" to a neighbor's tag.** Ash loads UK4417, and Birch UK4470.
   Ash's carcass is read as `UK4471`, and Birch's is untagged and condemned. Birch gets all 1,700.00 by
   corrected tag, and Ash nothing, where pooling would give each 850.00. The scan is listed. Tags with
   close numbers make this likelier. Should a scan that's also a swap of a fitting tag be left alone?
2. **A slip outranks the exact tag, if that was read twice** (the second question in NOTES.md). Ash
   loads UK4417, Birch UK9000 and Cedar UK4488. Carcasses 1 and 2 both read `UK4417`, and carcass 3,
   condemned, reads `UK4477`. Ash gets 0.00, and no part of either carcass that bore its tag. The others
   get 1,700.00 each. All three scans are listed.
3. **A correction can get a load refused, and then isn't mentioned.** Ash loads UK4417, and Birch
   UK9000 at 680. Carcass 1 (350) reads `UK4477`, and carcass 2 (310) is untagged. Without that scan the
   load settles. With it, the message is "no unmatched animal could be carcass 2", and nothing points
   to carcass 1 until `--hold` is used. Should the refusal name the corrected scans?
4. **A farm that's sent only its own statement isn't told of a correction that cost it.** Scans to
   check are in the load's summary, which `statement_text` leaves out. In case 1, Ash's statement just
   has the condemned carcass as "UK4417, by elimination".
5. **A slip that's left alone because its animal is spoken for looks like a stranger's tag** (the first
   question in NOTES.md). With scans `UK4477` and `UK4411` on two carcasses, both are pooled and listed
   as "no animal was loaded with that tag". Nothing suggests an agreement about UK4417.
6. **A line that's entered twice can count twice.** Two equal entries in `paid` are both taken off
   what's due, and only their sum is shown. A carcass listed as `1` and as `01` is paid twice, if there's
   no `buyer_total` and a look-alike is missing. That animal then isn't reported.
