#!/bin/sh
# Adds the library to a new project, and uses it from there.
set -e
PROCEEDS="$(cd "$(dirname "$0")/.." && pwd)"

stet new user tool empty
cd user

# The README's command and example work as shown.
eval "$(grep '^    stet add ' "$PROCEEDS/README.md")"
sed -n '/^```stet$/,/^```$/p' "$PROCEEDS/README.md" | grep -v '^```' > src/main.stet
stet run > printed
test "$(head -n 2 printed)" = "Ash: 1640.00
Birch: 1690.00"
grep -q '^Total by the grid  3,450.00$' printed

# Decodes the demo, reads into each part of its settlement, and takes refusals apart.
cp "$PROCEEDS/demo/load.json" src/load.json
cat > src/main.stet <<'END'
import json
import farms/proceeds { Agreement, Basis, Held, Payment, Problem, Reason, Records, Settlement, Tag }

const demo: [u8] = embed "load.json"

fn check(settled: Settlement) -> Bool {
  ashgrove = settled.statements[0]
  corrected = settled.statements[1].credits[0]
  settled.total_stated
    and corrected.basis == Basis.corrected
    and corrected.whole.carcass.penalties[0].amount == 35
    and ashgrove.missing[0].own[0].code == "A103"
    and settled.doubts[0].reason == Reason.corrected
    and proceeds.settlement_text(settled).starts_with(proceeds.statement_text(ashgrove))
    and json.decode<Settlement>(json.encode(settled)) == settled
}

// With a second character misread, carcass 3's scan is ignored.
fn is_pooled(take records: Records) -> Bool {
  records.carcasses[2].scans = [Tag("82O1")]
  settled = proceeds.settle(records)
  settled.statements[0].credits[2].basis == Basis.pooled
    and settled.doubts[0].reason == Reason.not_loaded
}

fn is_wrong_total(records: Records) -> Bool {
  _ = proceeds.settle(records) catch problem {
    return problem == Problem.total_differs(1, 10405.29) and "{problem}".contains("is 1.00, but")
  }

  false
}

// With its live weight mistyped, C301 fits nothing, and carcass 4 is held until the farms agree.
fn is_paid_twice(take records: Records) -> Bool {
  records.animals[5].live_weight = 700
  first = proceeds.settle(records, hold: true)
  records.agreed = [Agreement { tag: Tag("C301"), carcass: "4" }]
  records.paid = first.statements.map(one => Payment { farm: one.farm, amount: one.payout })
  first.held == [Held { carcass: "4", amount: 2227.05 }]
    and proceeds.settle(records).statements.sum(one => one.due) == 2227.05
}

fn is_malformed(input: Str) -> Bool {
  _ = proceeds.decode(input) catch e { return "{e}".contains("carcasses[2]") }
  false
}

fn main() -> u8 {
  records = proceeds.decode(demo)
  settled = proceeds.settle(records)
  if not check(settled) { return 2 }
  if not is_wrong_total(Records { ..records, buyer_total: 1 }) { return 3 }
  if not is_malformed(demo.utf8_lossy().replace("penalties", "penalty")) { return 4 }
  if not is_paid_twice(copy records) { return 5 }
  if not is_pooled(records) { return 6 }

  Console.print(proceeds.settlement_text(settled).trim_end())
  0
}
END
stet run > printed
diff "$PROCEEDS/demo/statements.txt" printed
