# Shared cattle load proceeds

Small farms often fill a cattle truck together, and the buyer pays for it as one load. This library
and its small command divide that money among the farms, even when some ear tags were lost or misread.
Each farm gets a statement with its carcasses, penalties, freight and missing animals.

## A first load

The records say what the farms loaded and what the buyer reported. In
[demo/small.json](demo/small.json), two farms load four animals, and the buyer reports three carcasses.
Only one of those had a tag that could be read.

```json
{
  "animals": [
    {"tag": "A1", "farm": "Ash", "sex": "steer", "live_weight": 600},
    {"tag": "A2", "farm": "Ash", "sex": "steer", "live_weight": 600},
    {"tag": "B1", "farm": "Birch", "sex": "steer", "live_weight": 600},
    {"tag": "B2", "farm": "Birch", "sex": "heifer", "live_weight": 500}
  ],
  "carcasses": [
    {"id": "1", "scans": ["A1"], "sex": "steer", "weight": 350, "grade": "R"},
    {"id": "2", "sex": "steer", "weight": 340, "grade": "R"},
    {"id": "3", "sex": "steer", "weight": 320, "grade": "R",
     "penalties": [{"reason": "bruising", "amount": 30}]}
  ],
  "grid": [{"grade": "R", "price": 5}],
  "dressing": {"lowest": 50, "highest": 62},
  "freight": 230,
  "buyer_total": 5020
}
```

The `grid` has the buyer's prices. The `dressing` range says that a carcass plausibly weighs from 50% to
62% of its live animal. Run `stet build` in this folder to make the command, tmp/main, and then give
it the records:

```text
$ tmp/main demo/small.json
== Ash: 2 head loaded, live weight 1200 ==
Carcass  Grade  Weight   Price  Share     Value  Penalties  Matched
1        R      350.00  5.0000   100%  1,750.00       0.00  A1, by tag
2        R      340.00  5.0000    50%    850.00       0.00  pooled, could be A2
3        R      320.00  5.0000    50%    800.00      15.00  pooled, could be A2
Penalty on carcass 3: bruising, 30.00 in all
Carcasses  3,400.00
Penalties    -15.00
Freight     -120.00
Payout     3,265.00

== Birch: 2 head loaded, live weight 1100 ==
Carcass  Grade  Weight   Price  Share   Value  Penalties  Matched
2        R      340.00  5.0000    50%  850.00       0.00  pooled, could be B1
3        R      320.00  5.0000    50%  800.00      15.00  pooled, could be B1
Penalty on carcass 3: bruising, 30.00 in all
Missing: B2
Carcasses  1,650.00
Penalties    -15.00
Freight     -110.00
Payout     1,525.00

== The whole load ==
Payout to Ash    3,265.00
Payout to Birch  1,525.00
Freight            230.00
Buyer's total    5,020.00
```

Carcass 1 is *identified* by its tag, so all of its value goes to Ash. Carcasses 2 and 3 have no tag,
and each could be either of the steers that are still *unmatched*, A2 and B1. So they're *pooled*: each
farm gets half of their value, and bears half of the penalty. No carcass *fits* Birch's heifer by sex
and weight, so she's reported as missing, and Birch still pays her freight.

## Running the command

    tmp/main demo/load.json           # prints a larger load's statements, as in demo/statements.txt
    tmp/main --json < demo/load.json  # prints the same settlement, for programs to read
    tmp/main --hold demo/first.json   # pays what's clear, and holds the rest

It exits with 1 if the records are refused, and says why. It exits with 2 for a wrong option or a
file that can't be read, and with 3 if output was lost.

## Before you pay

- **Read the scans to check.** A scan that was ignored, corrected or believed despite an odd fit is
  listed in the load's summary. One farm's statement doesn't list them, so send the summary with it.
- **A correction is a guess.** A scan with one wrong character may be corrected to a loaded tag, and
  swapped digits can mislead that: `UK4471`, read for `UK4417`, is corrected to a neighbor's `UK4470`.
  So can a mark for "no tag", such as `0000` if an animal's tag is `0001`.
- **A near miss gives no warning.** An untagged carcass that's just outside its animal's dressing range,
  or is reported as another class, such as a bull for a steer, doesn't fit that animal. It can then go
  whole to another farm.
- **Some spellings count as different.** In a tag, id or farm's name, case, extra spaces, unseen or
  control characters and the way an accent was typed don't matter. Nor does `’` for `'`, or which of
  `I`, `İ`, `ı` and `i` was used. But `BrookEnd` isn't `Brook End`, and would get a statement of its own.

## When the animals can't account for every carcass

Such a load is refused. With `--hold`, the carcasses in doubt are *held* instead: their money goes to
nobody yet, and the rest is paid. An unmatched animal that fits a held carcass is shown as *waiting*.

In [demo/first.json](demo/first.json), Ash, Birch and Cedar each load a steer of 600. Carcass 1 has
Cedar's tag. Carcass 2 could be Ash's or Birch's, and carcass 3, at 380, is too far over the dressing
range to fit either. So the load is refused, but with `--hold` the rest can be paid:

```text
$ tmp/main --hold demo/first.json
== Ash: 1 head loaded, live weight 600 ==
Carcass  Grade  Weight   Price  Share   Value  Penalties  Matched
2        R      340.00  5.0000    50%  850.00       0.00  pooled, could be A1
Missing: 1 of your A1 and other farms' B1
Held: carcass 3, 1,900.00
Carcasses  850.00
Penalties    0.00
Freight    -60.00
Payout     790.00
...
== The whole load ==
Payout to Ash         790.00
Payout to Birch       790.00
Payout to Cedar     1,690.00
Held for carcass 3  1,900.00
Freight               180.00
Buyer's total       5,350.00
```

Those payouts are made. Later the farms agree that carcass 3 was Ash's A1, so
[demo/last.json](demo/last.json) adds this to the same records:

```json
  "agreed": [{"tag": "A1", "carcass": "3"}],
  "paid": [
    {"farm": "Ash", "amount": 790},
    {"farm": "Birch", "amount": 790},
    {"farm": "Cedar", "amount": 1690}
  ]
```

The whole load is settled afresh. Carcass 2 can now only be Birch's, and what's still due comes to the
1,900.00 that was held:

```text
$ tmp/main demo/last.json
== Ash: 1 head loaded, live weight 600 ==
Carcass  Grade  Weight   Price  Share     Value  Penalties  Matched
3        R      380.00  5.0000   100%  1,900.00       0.00  A1, by agreement
Carcasses     1,900.00
Penalties         0.00
Freight         -60.00
Payout        1,840.00
Paid already   -790.00
Still due     1,050.00
...
== The whole load ==
Payout to Ash       1,840.00
Payout to Birch     1,640.00
Payout to Cedar     1,690.00
Freight               180.00
Buyer's total       5,350.00
Still due to Ash    1,050.00
Still due to Birch    850.00
Still due to Cedar      0.00
```

A first payment isn't final. An agreement can move a pooled or scanned carcass to another farm, and a
farm that was paid too much is then shown what it owes.

If a held carcass was a stranger's, no agreement can name its animal. Finish the load by taking that
carcass out of the records, and its amount out of `buyer_total`.

## The records

Use one unit for all weights. Prices are per that unit, and have up to four decimal places. Other
numbers have up to two. `?` marks what's optional.

| Field | What it holds |
|-|-|
| `animals` | `tag`, `farm`, `sex` (steer, bull, heifer or cow) and `live_weight` |
| `carcasses` | `id`, `scans`? (the tags read on it), `sex`?, `weight`, `grade` and `penalties`? (each a `reason` and an `amount`) |
| `grid` | `grade`, `sex`?, `from_weight`?, `below_weight`? and `price`. Exactly one row must apply to each carcass |
| `dressing` | The `lowest` and `highest` percentage of its live weight that a carcass can plausibly weigh |
| `freight` | The cost of the truck |
| `buyer_total`? | What the buyer pays, after penalties. If it's given, the carcasses must come to exactly that |
| `agreed`? | Each a `tag`, and the id of the `carcass` that the farms agree was that animal |
| `no_carcass`? | The tags of animals that are known to have none |
| `paid`? | Each a `farm` and an `amount` that it has had. They add up, and a negative one is money that it paid in |

The last three may spell a tag, id or farm in any way that counts as the same. The records are refused
if they name an unknown one, if `agreed` and `no_carcass` name one twice, or if an agreed carcass is
too heavy for its animal, as step 2 below describes.

With no `buyer_total`, nothing checks the carcasses' sum, and the summary calls it `Total by the grid`.
The JSON has that sum as `buyer_total` either way, followed by `total_stated`, true or false.

After the load's `freight`, the JSON has `held`, a list of `carcass` and `amount`. Each statement ends
with `waiting` (tags), `held` (ids), `paid` and `due`. A corrected scan is given as it was read, and
its credit's `basis` and its doubt's `reason` are both `corrected`.

## How a load is settled

A carcass is worth its weight at the grid's price, rounded to the cent with halves going up. It *fits*
an animal if it's within the dressing range, and is of the same sex or has none reported. The first
four steps identify what carcasses they can, and each of those goes whole to its animal's farm.

1. **Agreements come first.** The animals and carcasses in `agreed` and `no_carcass` are *set aside*
   with their scans, whatever their sex and weight. An agreed carcass is identified as its animal. An
   animal with no carcass is missing, and no look-alike shares its loss.
2. **Tags are read.** A scan is ignored if the carcass is of the opposite sex, or is *too heavy*: more
   than 10 points above the `highest` percentage of that animal's live weight, or heavier than the
   animal. A light carcass keeps its tag, since trimming makes those. Any other scan is *believed*, and
   identifies its carcass, unless it's *tied* with another of that animal or carcass that's as good. A
   scan that fits beats one that doesn't.
3. **Tied scans are read together.** Those that fit link carcasses and animals into sets. A set is
   *settled*, and matched by tag, if it has as many animals as carcasses, and those scans leave exactly
   one way to give each carcass a different animal. Every other tie identifies nothing, and its
   carcasses are treated as untagged, even if only a part of its set can be read two ways.
4. **A misread tag is corrected.** A scan on a carcass that's still unidentified is *corrected* if it's
   the carcass's only scan, it has more than one character, no animal was loaded with that tag, and just
   one of the loaded animals that fit has a tag of the same length that differs in one character. So
   `B2O1` in demo/load.json is `B201`, but `B21` and `B021` wouldn't be. The carcass is identified as
   firmly as by its tag, and the scan is listed for the farms to check.

   The scan isn't corrected if that animal is *spoken for*: set aside, identified as another carcass,
   or what another carcass's scan would be corrected to. An animal is also spoken for if its exact tag
   was read on a carcass that it fits, and that the first three steps leave unidentified.
5. **Sex and weight narrow the rest.** Each other carcass could be any unmatched animal that it fits.
6. **Elimination narrows them further.** An animal is ruled out for a carcass if that would leave
   another carcass with no animal. If the animals can't account for every carcass, the load is refused.

   `--hold` lifts that refusal, and no other. As many carcasses as possible are given a different animal
   each, and every carcass that any such way leaves without one is held, at its value less penalties.
   A waiting animal shares in nothing, and isn't missing. A farm is shown all the held carcasses if it
   has an animal that's waiting, or possibly missing and not in `no_carcass`.
7. **What's still ambiguous is pooled.** Such a carcass is divided among the animals that it could be,
   along with its penalties. The shares are balanced so that each animal adds up to one head, counting
   its chance of being missing, and animals that fit alike get the same. If they don't add up after
   1,000,000 rounds of balancing, the load is refused.
8. **Freight is divided** by live weight loaded, and is charged in full even if something is held.
9. **Payments are taken off.** If `paid` lists anything, each farm is shown its payout less what it has
   had.

[NOTES.md](NOTES.md) has the rules that must always hold, and the smaller ones.

A load of 1,000 head with no tags, or with every tag misread, takes under a second. If each carcass
rules out just one more animal than the last, it takes about 5 seconds. The slowest load found is a
single pool of barely linked herds, which takes 1.5 seconds for 200 head, and over two minutes for
1,000.

## Using the library

Run this at the top of your own Stet project, with `PROCEEDS` set to the path of this folder. For a
new project, `stet new DIR tool empty` makes one.

    stet add "$PROCEEDS" farms/proceeds

With this as its src/main.stet, `stet run` prints `Ash: 1640.00`, `Birch: 1690.00` and the statements.

```stet
import farms/proceeds { Animal, Carcass, Dressing, GridRow, Records, Tag }

fn main() -> u8 {
  records = Records {
    animals: [
      Animal { tag: Tag("A1"), farm: "Ash", sex: :steer, live_weight: 600 },
      Animal { tag: Tag("B1"), farm: "Birch", sex: :steer, live_weight: 600 },
    ],
    carcasses: [
      Carcass { id: "1", scans: [Tag("A1")], weight: 340, grade: "R" },
      Carcass { id: "2", weight: 350, grade: "R" },
    ],
    grid: [GridRow { grade: "R", price: 5 }],
    dressing: Dressing { lowest: 50, highest: 62 },
    freight: 120,
  }

  settled = proceeds.settle(records) catch problem {
    Log.line("refused: {problem.message()}")
    return 1
  }

  for statement in settled.statements { Console.print("{statement.farm}: {statement.payout}") }
  Console.print(proceeds.settlement_text(settled))
  0
}
```

`proceeds.decode(input)` reads the same records from JSON, or fails with a `json.Error`. `settle` fails
with a `Problem`, which you can match on. `proceeds.settle(records, hold: true)` does what `--hold`
does. `statement_text` gives one farm's statement.
[proceeds.stet](proceeds.stet) lists every type.

## What's proved and what's tested

It's proved that every carcass is credited once or held, and that payouts, held amounts and freight
add up to the total, to the cent. It's also proved that an identified carcass goes whole to its farm,
and that a farm shares in any other only if one of its unmatched animals fits it. That every possible
owner shares, and that nobody is paid for more head than they loaded, is checked on every call. The
exact size of a pooled share is only tested, and so are reading the records and printing the statements.

`stet prove` checks the proofs, and `stet test --scripts` runs the tests. The proofs hold with or
without `--hold`, and they all have these limits:

- **A scan that's believed or corrected is taken to be right.** If it names the wrong animal, that
  animal's farm is paid, and not the true owner. Every correction is listed for the farms to check,
  but a tag that's misread as another loaded animal's may not be.
- They're about the amounts and lists that `settle` returns. That valid records get a settlement at all
  is only tested.
- They take each tag, carcass id and farm's name to be written one way. Recognizing the same one in
  another spelling is only tested, and so is splitting a tag into its characters.
- They assume that Stet's libraries do what they claim.

### Proved

**Accepted records are used as they were written.** Each carcass is priced by its one row of the grid,
its penalties and each farm's payments are added up, and a stated total agrees to the cent. Just the
agreements that were written are used, just the animals named are set aside, and no agreed carcass is
too heavy. The order of the records' six lists changes nothing in the settlement.

**The money adds up.** The farms' parts of a credited carcass come to its value and its penalties, and
no farm has a part of a held one. Each farm has one statement, which adds up, and is due its payout less
its payments. Its freight is less than a cent from its share of the live weight. A load that settles
without `--hold` gets the same settlement with it.

**Carcasses are identified by the steps above.** None is identified without an agreement, its animal's
tag or a corrected scan, and no animal is two carcasses. A tag is believed if no other scan disputes it,
any reported sex is its animal's, and the carcass isn't too heavy. The scans of a settled set are believed
too. A scan that's set aside identifies nothing, and disputes nothing. A scan is corrected exactly when
step 4 says, and just those scans are listed as corrected.

**Only possible owners share.** An identified carcass is never pooled or held, and an animal that's set
aside or waiting shares in no unidentified one. If an unidentified carcass fits an animal that isn't set
aside, and bears its exact tag, that animal is identified as no other carcass. Elimination may still
rule it out, even because another animal's scan was corrected.

### Checked on every call

Elimination uses a library that has no proof, and balancing uses floats, so each checks its own
answer. It's proved that a settlement which gets past those checks keeps the rules below. That the
checks pass is only tested: elimination would panic, and balancing would refuse the load.

An *explanation* is one way that the trip could have gone, in which as many carcasses as possible have
a different animal each, as steps 1 to 5 allow. It's proved that what really happened is one of them,
provided that no tag was misread, every carcass fits its true animal, and what the farms agreed is true.

**Just what can't be explained is held.** Without `--hold`, a load is settled only if some explanation
covers every carcass, and is refused as unexplained only if none does. With it, no load is refused as
unexplained. Just the carcasses that some explanation leaves out are held, and just the animals that
could be those are waiting.

**No possible owner is left out.** In any explanation, each carcass that isn't held is on the statement
of its animal's farm, though a very unlikely share can round to 0.00. Each animal with no carcass is
reported to its farm, with the right count. A farm is shown all that's held if one of its animals is a
held carcass, or has no carcass and isn't in `no_carcass`.

**Nobody is paid for more head than they loaded.** A farm gets its animals' shares of each carcass's
value and penalties, to within a cent. No animal has a share in a carcass that's too heavy for it. An
animal's shares add up to one head, though they may come to less if it's reported as possibly missing,
and one that's waiting has none. These counts allow for rounding: a cent on each carcass, and at most
about two millionths of each head in a load of 1,000. Balancing is proved to end.

### Only tested

Thousands of small loads are compared with a slow model that tries every assignment. That tests the
sizes of pooled shares, what comes of other disputed scans or of a sex that differs, which other scans
are listed, and how each credit says it was matched. It also tests that a farm has no share that
elimination rules out, and is told of no missing animal or held carcass needlessly.

Other generated loads test that the order of the records gets none refused, that the order of scans and
penalties changes no amount, that payments change no payout, and that holding a carcass doesn't change
how the rest are credited. They also test that a corrected scan pays what the right tag would, that
balancing ends well within its rounds, and that the text and the JSON have the settlement's amounts.

Examples test the refusals, who gets an odd cent, that look-alikes get the same, the layout, the exit
codes, reading older JSON, and the loads and the import that this page shows.
