# Shared cattle load proceeds

A library and a small command that divide the proceeds of a shared truck of cattle among its farms,
even when tags were lost or misread. Each farm gets a statement with its carcasses, penalties,
freight and missing animals.

## Running it

    stet build
    tmp/main demo/load.json           # prints demo/statements.txt
    tmp/main --json < demo/load.json  # the same settlement, for programs

It exits with 1 if the records are refused, and says why. It exits with 2 for a wrong option or a
file that can't be read, and with 3 if output was lost.

## Using the library

Run this at the top of your own Stet project, with `PROCEEDS` set to the path of this folder. For a
new project, `stet new DIR tool empty` makes one.

    stet add "$PROCEEDS" farms/proceeds

With this as its src/main.stet, `stet run` prints `Ash: 1640.00`, `Birch: 1690.00` and the statements.

```stet
import farms/proceeds { Animal, Carcass, Dressing, GridRow, Records, Tag }

fn main() -> u8 {
  records = Records {
    animals: [
      Animal { tag: Tag("A1"), farm: "Ash", sex: :steer, live_weight: 600 },
      Animal { tag: Tag("B1"), farm: "Birch", sex: :steer, live_weight: 600 },
    ],
    carcasses: [
      Carcass { id: "1", scans: [Tag("A1")], weight: 340, grade: "R" },
      Carcass { id: "2", weight: 350, grade: "R" },
    ],
    grid: [GridRow { grade: "R", price: 5 }],
    dressing: Dressing { lowest: 50, highest: 62 },
    freight: 120,
  }

  settled = proceeds.settle(records) catch problem {
    Log.line("refused: {problem.message()}")
    return 1
  }

  for statement in settled.statements { Console.print("{statement.farm}: {statement.payout}") }
  Console.print(proceeds.settlement_text(settled))
  0
}
```

`proceeds.decode(input)` reads the same records from JSON, or fails with a `json.Error`. `settle` fails
with a `Problem`, which you can match on. `statement_text` gives one farm's statement.
[proceeds.stet](proceeds.stet) lists every type.

## The records

[demo/load.json](demo/load.json) is a whole load. Use one unit for all weights. Prices are per that
unit, and have up to four decimal places. Other numbers have up to two. `?` marks what's optional.

| Field | What it holds |
|-|-|
| `animals` | `tag`, `farm`, `sex` (steer, bull, heifer or cow) and `live_weight` |
| `carcasses` | `id`, `scans`? (the tags read on it), `sex`?, `weight`, `grade` and `penalties`? (each a `reason` and an `amount`) |
| `grid` | `grade`, `sex`?, `from_weight`?, `below_weight`? and `price`. Exactly one row must apply to each carcass |
| `dressing` | The `lowest` and `highest` percentage of its live weight that a carcass can plausibly weigh |
| `freight` | The cost of the truck |
| `buyer_total`? | What the buyer pays, after penalties. If it's given, the carcasses must come to exactly that |

With no `buyer_total`, nothing checks the carcasses' sum, and the summary calls it `Total by the grid`.
The JSON has that sum as `buyer_total` either way, followed by `total_stated`, true or false.

## How a load is settled

1. **Tags.** A scan is ignored if the carcass is of the opposite sex, or is *too heavy*: more than 10
   points above the `highest` percentage of that animal's live weight, or heavier than the animal. A
   light carcass keeps its tag, since trimming makes those. Any other scan identifies an animal,
   unless another of that animal or carcass is as good. A scan that fits by sex and weight beats one
   that doesn't.

   Tied scans are then read together. Those that fit by sex and weight link carcasses and animals
   into sets. A set is *settled*, and matched by tag, if it has as many animals as carcasses, and
   those scans leave exactly one way to give each carcass a different animal. **Every other tie counts
   for nothing,** and its carcasses are treated as untagged. That includes a set with more animals
   than carcasses, or fewer, and all of a set of which only a part can be read two ways.
2. **Sex and weight.** Each other carcass could be any unmatched animal of its sex and a plausible
   weight.
3. **Elimination.** An animal is ruled out for a carcass if that would leave another carcass with no
   animal. If the animals can't account for every carcass, the load is refused.
4. **Pooling.** A carcass that's still ambiguous is divided among the animals that it could be, along
   with its penalties. The shares are balanced so that each animal adds up to one head, counting its
   chance of being missing, and animals that fit alike get the same.
5. **Freight** is divided by live weight loaded.

[NOTES.md](NOTES.md) has the rules that must always hold, and the smaller ones.

## What's proved and what's tested

Below, an *explanation* of a load gives each carcass a different animal that it could be, by steps 1
and 2. The proofs are about calls that return, and they assume the claims of Stet's libraries.
They take each tag, carcass id and farm's name to be written one way. Recognizing the same one in
another spelling is only tested.

### Proved

Of the checked and sorted records, or `Load`, that `settle` starts from:

- Each carcass has exactly one row of the grid, and is worth its weight at that row's price, with
  half a cent going up. Its penalties are added up, and a stated total agrees to the cent.
- Records that differ only in the order of their animals, carcasses or grid rows give the same
  `Load`, and so the same settlement. That the order can't get records refused is only tested.

Of every settlement that `settle` returns:

- Every carcass is credited once. The farms' parts add up to its value, and to its penalties.
- Each farm has one statement, which adds up. Payouts plus freight equal the buyer's total, or if
  none was stated, the carcasses' value after penalties. `total_stated` says which.
- A farm's freight is less than a cent from its share of the live weight loaded.
- A farm shares in an unidentified carcass only if it has an unmatched animal that fits by sex and
  weight.
- An identified animal's value and penalties go whole to its farm, and no other farm has a part.
- No animal is identified without its tag, or as two carcasses, and a tag that no other scan and
  no reported sex disputes is believed, unless the carcass is too heavy.
- A set of scans is found to be settled just when it is, and its carcasses are identified in its one
  way.
- If tags were only lost, and every sex and weight is plausible, what really happened is one of the
  explanations.

### Checked on every call

Elimination uses a library that has no proof, and balancing uses floats, so each checks its own
answer. It's proved that a settlement which gets past those checks keeps the rules below. That the
checks pass is only tested: elimination would panic, and balancing would refuse the load.

- A load is settled only if it has an explanation, and is refused as unexplained only if it has none.
- Every possible owner shares: in any explanation, each carcass is on the statement of its animal's
  farm, with that animal's tag. A very unlikely share can round to 0.00.
- A farm's part of a carcass's value and penalties is less than a cent from its animals' stakes. The
  stakes in a carcass add up to one head. So do an animal's, or to less if it's reported as possibly
  missing.
- No animal has a stake in a carcass that's too heavy for it.
- Nobody is paid for more head than they loaded, counting a carcass by the fraction of its value.
- In any explanation, each animal with no carcass is reported to its farm, and each report has the
  right count.

Head are counted to within rounding, which is about a billionth of each head for every animal in the
load. For head paid it's twice that, and a cent on each carcass.

Balancing is proved to end. It gives up after 1,000,000 rounds.

### Only tested

- Against a model that tries every assignment, on thousands of small loads: which disputed tags are
  believed outside a settled set, which scans are listed, that a farm which elimination rules out has
  no share, that an animal which can't be missing isn't reported, and how each credit says it was
  matched.
- Against a plain model: the exact sizes of pooled shares, of the many that would add up, and their
  percentages.
- On generated loads: that valid records are accepted, that the order of scans and penalties changes
  no amount, that balancing settles in a tenth of its rounds, that unrelated pools don't affect each
  other, and that the text and the JSON have the settlement's amounts, and the right label for the
  total.
- On generated names: that case, spacing, unseen characters and the way an accent is typed don't hide
  a tag, or let a carcass or a farm be listed twice.
- By examples: who gets an odd cent, that look-alikes get the same, reading and refusing records, the
  layout of the text, exit codes, and using the library from another project, as shown above.

A load of 1,000 head with no tags takes under a second. If each carcass rules out just one more
animal than the last, it takes about 5 seconds. The slowest load found is a single pool of barely
linked herds, which takes 1.5 seconds for 200 head, and over two minutes for 1,000.
