# Shared cattle load proceeds

A library and a small command that divide the proceeds of a shared truck of cattle among its farms,
even when tags were lost or misread. Each farm gets a statement with its carcasses, penalties,
freight and missing animals. What can't be explained can be held, and paid once the farms agree.

## Running it

    stet build
    tmp/main demo/load.json           # prints demo/statements.txt
    tmp/main --json < demo/load.json  # the same settlement, for programs
    tmp/main --hold demo/first.json   # pays what's clear, and holds the rest

It exits with 1 if the records are refused, and says why. It exits with 2 for a wrong option or a
file that can't be read, and with 3 if output was lost.

## From first payment to last

In [demo/first.json](demo/first.json), Ash, Birch and Cedar each load a steer of 600. Carcass 1 has
Cedar's tag. Carcass 2 could be Ash's or Birch's, and carcass 3, at 380, is too far over the dressing
range to fit either. So the load is refused, but with `--hold` the rest can be paid:

```text
$ tmp/main --hold demo/first.json
== Ash: 1 head loaded, live weight 600 ==
Carcass  Grade  Weight   Price  Share   Value  Penalties  Matched
2        R      340.00  5.0000    50%  850.00       0.00  pooled, could be A1
Missing: 1 of your A1 and other farms' B1
Held: carcass 3, 1,900.00
Carcasses  850.00
Penalties    0.00
Freight    -60.00
Payout     790.00
...
== The whole load ==
Payout to Ash         790.00
Payout to Birch       790.00
Payout to Cedar     1,690.00
Held for carcass 3  1,900.00
Freight               180.00
Buyer's total       5,350.00
```

Those payouts are made. Later the farms agree that carcass 3 was Ash's A1, so
[demo/last.json](demo/last.json) adds this to the same records:

```json
  "agreed": [{"tag": "A1", "carcass": "3"}],
  "paid": [
    {"farm": "Ash", "amount": 790},
    {"farm": "Birch", "amount": 790},
    {"farm": "Cedar", "amount": 1690}
  ]
```

The whole load is settled afresh. Carcass 2 can now only be Birch's, and what's still due comes to the
1,900.00 that was held:

```text
$ tmp/main demo/last.json
== Ash: 1 head loaded, live weight 600 ==
Carcass  Grade  Weight   Price  Share     Value  Penalties  Matched
3        R      380.00  5.0000   100%  1,900.00       0.00  A1, by agreement
Carcasses     1,900.00
Penalties         0.00
Freight         -60.00
Payout        1,840.00
Paid already   -790.00
Still due     1,050.00
...
== The whole load ==
Payout to Ash       1,840.00
Payout to Birch     1,640.00
Payout to Cedar     1,690.00
Freight               180.00
Buyer's total       5,350.00
Still due to Ash    1,050.00
Still due to Birch    850.00
Still due to Cedar      0.00
```

A first payment isn't final. An agreement can move a pooled or scanned carcass to another farm, and a
farm that was paid too much is then shown what it owes.

## Using the library

Run this at the top of your own Stet project, with `PROCEEDS` set to the path of this folder. For a
new project, `stet new DIR tool empty` makes one.

    stet add "$PROCEEDS" farms/proceeds

With this as its src/main.stet, `stet run` prints `Ash: 1640.00`, `Birch: 1690.00` and the statements.

```stet
import farms/proceeds { Animal, Carcass, Dressing, GridRow, Records, Tag }

fn main() -> u8 {
  records = Records {
    animals: [
      Animal { tag: Tag("A1"), farm: "Ash", sex: :steer, live_weight: 600 },
      Animal { tag: Tag("B1"), farm: "Birch", sex: :steer, live_weight: 600 },
    ],
    carcasses: [
      Carcass { id: "1", scans: [Tag("A1")], weight: 340, grade: "R" },
      Carcass { id: "2", weight: 350, grade: "R" },
    ],
    grid: [GridRow { grade: "R", price: 5 }],
    dressing: Dressing { lowest: 50, highest: 62 },
    freight: 120,
  }

  settled = proceeds.settle(records) catch problem {
    Log.line("refused: {problem.message()}")
    return 1
  }

  for statement in settled.statements { Console.print("{statement.farm}: {statement.payout}") }
  Console.print(proceeds.settlement_text(settled))
  0
}
```

`proceeds.decode(input)` reads the same records from JSON, or fails with a `json.Error`. `settle` fails
with a `Problem`, which you can match on. `proceeds.settle(records, hold: true)` does what `--hold`
does. `statement_text` gives one farm's statement.
[proceeds.stet](proceeds.stet) lists every type.

## The records

[demo/load.json](demo/load.json) is a whole load. Use one unit for all weights. Prices are per that
unit, and have up to four decimal places. Other numbers have up to two. `?` marks what's optional.

| Field | What it holds |
|-|-|
| `animals` | `tag`, `farm`, `sex` (steer, bull, heifer or cow) and `live_weight` |
| `carcasses` | `id`, `scans`? (the tags read on it), `sex`?, `weight`, `grade` and `penalties`? (each a `reason` and an `amount`) |
| `grid` | `grade`, `sex`?, `from_weight`?, `below_weight`? and `price`. Exactly one row must apply to each carcass |
| `dressing` | The `lowest` and `highest` percentage of its live weight that a carcass can plausibly weigh |
| `freight` | The cost of the truck |
| `buyer_total`? | What the buyer pays, after penalties. If it's given, the carcasses must come to exactly that |
| `agreed`? | Each a `tag`, and the id of the `carcass` that the farms agree was that animal |
| `no_carcass`? | The tags of animals that are known to have none |
| `paid`? | Each a `farm` and an `amount` that it has had. They add up, and a negative one is money that it paid in |

The last three may spell a tag, id or farm in any way that counts as the same. The records are refused
if they name an unknown one, if `agreed` and `no_carcass` name one twice, or if an agreed carcass is
too heavy for its animal, as for a scan.

With no `buyer_total`, nothing checks the carcasses' sum, and the summary calls it `Total by the grid`.
The JSON has that sum as `buyer_total` either way, followed by `total_stated`, true or false.

After the load's `freight`, the JSON has `held`, a list of `carcass` and `amount`. Each statement ends
with `waiting` (tags), `held` (ids), `paid` and `due`. A corrected scan is given as it was read, and
its credit's `basis` and its doubt's `reason` are both `corrected`.

## How a load is settled

1. **Agreements, then tags.** The animals and carcasses in `agreed` and `no_carcass` are *set aside*
   with their scans, whatever their sex and weight. An agreed carcass is identified as its animal. An
   animal with no carcass is missing, and no look-alike shares its loss.

   A scan is ignored if the carcass is of the opposite sex, or is *too heavy*: more than 10
   points above the `highest` percentage of that animal's live weight, or heavier than the animal. A
   light carcass keeps its tag, since trimming makes those. Any other scan identifies an animal,
   unless another of that animal or carcass is as good. A scan that fits by sex and weight beats one
   that doesn't.

   Tied scans are then read together. Those that fit by sex and weight link carcasses and animals
   into sets. A set is *settled*, and matched by tag, if it has as many animals as carcasses, and
   those scans leave exactly one way to give each carcass a different animal. **Every other tie
   identifies nothing,** and its carcasses are treated as untagged. That includes a set with more animals
   than carcasses, or fewer, and all of a set of which only a part can be read two ways.

   Last, a scan on a carcass that's still unidentified is *corrected* if it's the carcass's only scan,
   it has more than one character, no animal was loaded with that tag, and just one of the loaded
   animals that fit by sex and weight has a tag of the same length that differs in one character. So
   `B2O1` in the demo is `B201`, but `B21` and `B021` wouldn't be. The carcass is identified as firmly
   as by its tag, and the scan is listed for the farms to check.

   **It isn't corrected if that animal is spoken for:** set aside, identified as another carcass, or
   what another carcass's scan would be corrected to. An animal is also spoken for if its exact tag
   was read on a carcass that it fits by sex and weight, and that agreements and believed scans leave
   unidentified.
2. **Sex and weight.** Each other carcass could be any unmatched animal of its sex and a plausible
   weight.
3. **Elimination.** An animal is ruled out for a carcass if that would leave another carcass with no
   animal. If the animals can't account for every carcass, the load is refused.

   With `--hold`, as many carcasses as possible are given a different animal each, and every carcass
   that any such way leaves without one is *held*, at its value less penalties. An unmatched animal
   that fits a held carcass is *waiting*: it shares in nothing, and isn't missing. A farm is shown all
   the held carcasses if it has an animal that's waiting, or possibly missing and not in `no_carcass`.
4. **Pooling.** A carcass that's still ambiguous is divided among the animals that it could be, along
   with its penalties. The shares are balanced so that each animal adds up to one head, counting its
   chance of being missing, and animals that fit alike get the same.
5. **Freight** is divided by live weight loaded, and charged in full even if something is held.
6. **The balance.** If `paid` lists anything, each farm is shown its payout less what it has had.

Recognizing tags and names has two limits:

- **A correction is a guess.** Swapped digits can mislead it: `UK4471`, read for `UK4417`, is corrected
  to a neighbor's `UK4470`. So can a mark for "no tag", such as `0000` if an animal's tag is `0001`.
- **Other spellings count as different.** Case, extra spaces, unseen or control characters and the way
  an accent was typed don't matter. Nor does `’` for `'`, or which of `I`, `İ`, `ı` and `i` was used.
  But `BrookEnd` isn't `Brook End`, and would get a statement of its own.

[NOTES.md](NOTES.md) has the rules that must always hold, and the smaller ones.

## What's proved and what's tested

An *explanation* of a load is one way that the trip could have gone: as many carcasses as possible are
each given a different animal, as steps 1 and 2 allow. It's *full* if every carcass has an animal.

The rules below hold with or without `--hold`. They all have these limits:

- **A scan that's believed or corrected is taken to be right.** If it names the wrong animal, that
  animal's farm is paid, and not the true owner. Every correction is listed for the farms to check,
  but a tag that's misread as another loaded animal's may not be.
- They're about the amounts and lists that `settle` returns. Reading the records, printing the
  statements, and that valid records get a settlement at all, are only tested.
- They take each tag, carcass id and farm's name to be written one way. Recognizing the same one in
  another spelling is only tested, and so is splitting a tag into its characters.
- They assume that Stet's libraries do what they claim.

### Proved

Of records that are accepted:

- Each carcass has exactly one row of the grid, and is worth its weight at that row's price, with
  half a cent going up. Its penalties are added up, and a stated total agrees to the cent.
- Just the agreements that were written are used, and just the animals that were named are set aside.
  No agreed carcass is too heavy for its animal. Refusing an unknown tag or carcass is only tested.
- Each farm's payments are added up, and none is lost.
- The order of `animals`, `carcasses`, `grid`, `agreed`, `no_carcass` and `paid` changes nothing in the
  settlement. That the order can't get records refused is only tested.

Of every settlement that `settle` returns:

- Every carcass is either credited once or held. The farms' parts of a credited one add up to its
  value, and to its penalties. No farm has a part of a held one.
- Each farm has one statement, which adds up, and is due its payout less its payments. Payouts, held
  amounts and freight equal the buyer's total, or if none was stated, the carcasses' value after
  penalties. `total_stated` says which.
- If a load settles without `--hold`, it gets the same settlement with it.
- A farm's freight is less than a cent from its share of the live weight loaded.
- A farm shares in an unidentified carcass only if it has an unmatched animal that fits by sex and
  weight, and isn't set aside or waiting.
- An identified animal's value and penalties go whole to its farm, whether by agreement, by tag or by
  corrected tag. They aren't held, and no other farm has a part.
- No animal is identified without an agreement, its tag or a corrected scan, or as two carcasses.
- A tag is believed if no other scan disputes it, any reported sex is its animal's, and the carcass
  isn't too heavy. A scan that's set aside identifies nothing, and disputes nothing.
- Tied scans are believed if their set is settled, as step 1 describes. What comes of any other
  dispute, or of a sex that differs, is only tested.
- On a carcass that's still unidentified, a scan is corrected exactly when step 1 says. So it's only
  corrected to a tag that's one character off and has another in common with it, of an animal that
  fits and isn't set aside.
- If an unidentified carcass bears the exact tag of an animal that fits it and isn't set aside, that
  animal is identified as no other carcass, by a correction or by a tag. So it's still a candidate in
  step 2. Elimination may then rule it out, even because another animal's scan was corrected.
- Every corrected scan is among the scans to check (`doubts` in the JSON), marked as corrected. No
  other scan is marked so.
- What really happened is one of the explanations, provided that no tag was misread, every carcass
  fits its true animal by sex and weight, and what the farms agreed is true. Tags may have been lost.

### Checked on every call

Elimination uses a library that has no proof, and balancing uses floats, so each checks its own
answer. It's proved that a settlement which gets past those checks keeps the rules below. That the
checks pass is only tested: elimination would panic, and balancing would refuse the load.

- Without `--hold`, a load is settled only if it has a full explanation, and is refused as unexplained
  only if it has none. With it, none is refused as unexplained.
- Just the carcasses that some explanation leaves out are held, and just the animals that could be
  those are listed as waiting.
- Every possible owner shares: in any explanation, each carcass that isn't held is on the statement of
  its animal's farm, with that animal's tag. A very unlikely share can round to 0.00.
- A farm is shown all that's held if, in any explanation, one of its animals is a held carcass, or has
  no carcass and isn't in `no_carcass`.
- Each carcass that isn't held is divided into shares for the animals that it could be. A farm gets
  its animals' shares of the value and of the penalties, to within a cent.
- An animal's shares add up to one head. They may come to less if it's reported as possibly missing,
  and one that's waiting has none. The exact size of a pooled share is only tested.
- No animal has a share in a carcass that's too heavy for it. One that's set aside shares in nothing
  but its agreed carcass.
- Nobody is paid for more head than they loaded, counting a carcass by the fraction of its value.
- In any explanation, each animal with no carcass is reported to its farm, and each report has the
  right count.

These counts of head allow for rounding: a cent on each carcass, and at most about two millionths of
each head in a load of 1,000.

Balancing is proved to end. It gives up after 1,000,000 rounds.

### Only tested

- Against a model that tries every assignment, on thousands of small loads: which disputed tags are
  believed outside a settled set, which other scans are listed, that a farm which elimination rules out
  has no share, that an animal which can't be missing isn't reported, that one in `no_carcass` has a
  line of its own, that no other farm is shown what's held, and how each credit says it was matched.
- Against a plain model: the exact sizes of pooled shares, of the many that would add up, and their
  percentages.
- On generated loads: that valid records are accepted, that the order of scans and penalties changes
  no amount, that balancing settles in a tenth of its rounds, that unrelated pools don't affect each
  other, that the rest of a load is credited as it would be without what's held, that payments change
  no payout, that a corrected scan pays what the right tag would, and that the text and the JSON have
  the settlement's amounts, and the right label for the total.
- On generated names: that case, spacing, unseen and control characters, the way an accent is typed,
  and the kind of apostrophe or i don't hide a tag, an agreement or a payment, or let a carcass or a
  farm be listed twice.
- By examples: who gets an odd cent, that look-alikes get the same, that an accented letter is one
  character, reading and refusing records, the layout of the text and its lines for scans to check,
  exit codes, reading older JSON, and the two payments and the import shown above.

A load of 1,000 head with no tags, or with every tag misread, takes under a second. If each carcass
rules out just one more animal than the last, it takes about 5 seconds. The slowest load found is a
single pool of barely linked herds, which takes 1.5 seconds for 200 head, and over two minutes for
1,000.
