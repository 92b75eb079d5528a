# Shared cattle load proceeds

A library and a small command that divide the proceeds of a shared truck of cattle among its farms,
even when tags were lost or misread. Each farm gets a statement with its carcasses, penalties,
freight and missing animals.

## Running it

    stet build
    tmp/main demo/load.json           # prints demo/statements.txt
    tmp/main --json < demo/load.json  # the same settlement, for programs

It exits with 1 if the records are refused, and says why. It exits with 2 for a wrong option or a
file that can't be read, and with 3 if output was lost.

From Stet code in src/:

```stet
import json
import ./load { Load }
import ./records { Records }
import ./settlement

fn print_payouts(input: Str) {
  load = Load(json.decode_strict<Records>(input))
  for statement in settlement.settle(load).statements {
    Console.print("{statement.farm}: {statement.payout}")
  }
}
```

`Load` and `settle` fail with a `Problem`, whose `message()` says what to mend.

## The records

[demo/load.json](demo/load.json) is a whole load. Use one unit for all weights. Prices are per that
unit, and have up to four decimal places. Other numbers have up to two. `?` marks what's optional.

| Field | What it holds |
|-|-|
| `animals` | `tag`, `farm`, `sex` (steer, bull, heifer or cow) and `live_weight` |
| `carcasses` | `id`, `scans`? (the tags read on it), `sex`?, `weight`, `grade` and `penalties`? (each a `reason` and an `amount`) |
| `grid` | `grade`, `sex`?, `from_weight`?, `below_weight`? and `price`. Exactly one row must apply to each carcass |
| `dressing` | The `lowest` and `highest` percentage of its live weight that a carcass can plausibly weigh |
| `freight` | The cost of the truck |
| `buyer_total`? | What the buyer pays, after penalties. If it's given, the carcasses must come to exactly that |

## How a load is settled

1. **Tags.** A scan identifies an animal, unless the carcass is of the opposite sex, or another scan
   of that animal or carcass is as good. A scan that fits by sex and weight beats one that doesn't.
2. **Sex and weight.** Each other carcass could be any unmatched animal of its sex and a plausible
   weight.
3. **Elimination.** An animal is ruled out for a carcass if that would leave another carcass with no
   animal. If the animals can't account for every carcass, the load is refused.
4. **Pooling.** A carcass that's still ambiguous is divided among the animals that it could be, along
   with its penalties. The shares are balanced so that each animal adds up to one head, counting its
   chance of being missing, and animals that fit alike get the same.
5. **Freight** is divided by live weight loaded.

[NOTES.md](NOTES.md) has the open questions and the smaller rules.

## What's proved and what's tested

Proved, of every settlement that `settle` returns:

- Every carcass is credited once. The farms' parts add up to its value, and to its penalties.
- Each farm has one statement, which adds up. Payouts plus freight equal the buyer's total.
- A farm shares in an unidentified carcass only if it has an unmatched animal that fits by sex and
  weight.
- An identified animal's value and penalties go whole to its farm, and no other farm has a part.
- No animal is identified without its tag, or as two carcasses, and a tag that nothing disputes is
  believed.

Only tested:

- Against a model that tries every assignment, on thousands of small loads: disputed tags,
  elimination, the reports of missing animals, that nobody is paid for more head than they can have
  delivered, and that a load is refused as unexplained only when no assignment exists.
- On generated loads: that the true owner has a share when tags are only lost, and that the order of
  the records changes nothing.
- By examples: grid prices, the sizes of pooled shares and of freight shares, that balancing ends,
  reading the records, and the printed text and JSON.

A load of 1,000 head with no tags takes about a second. The slowest load found, in which each carcass
rules out just one more animal than the last, takes 2 seconds for 200 head and over a minute for 1,000.
