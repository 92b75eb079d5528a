#!/bin/sh
# Settles many truckloads at once, with no tag read and every 50th of 1,000 animals missing.
set -e

awk 'BEGIN {
  printf "{\"animals\": ["
  for (i = 0; i < 1000; i++) {
    live[i] = 450 + (i * 37) % 350
    printf "%s{\"tag\": \"T%d\", \"farm\": \"F%d\", \"sex\": \"steer\", \"live_weight\": %d}",
      (i ? "," : ""), i, i % 20, live[i]
  }
  printf "], \"carcasses\": ["
  for (i = 1; i < 1000; i++) {
    if (i % 50 == 0) continue
    weight = int(live[i] * (52 + i % 12) / 100)
    total += 5 * weight
    printf "%s{\"id\": \"%d\", \"weight\": %d, \"grade\": \"R\"}", (i > 1 ? "," : ""), i, weight
  }
  printf "], \"grid\": [{\"grade\": \"R\", \"price\": 5}], \"freight\": 9000.01,"
  printf "\"dressing\": {\"lowest\": 50, \"highest\": 65}, \"buyer_total\": %d}", total
}' > load.json

"$PROGRAM" load.json > out
test "$(grep -c '^Missing: 20 of your ' out)" = 20

# The printed payouts and freight add up to the printed total, in cents.
sed -n '/^== The whole load/,$p' out | tr -d ',.' | awk '
  /^Payout to|^Freight/ { paid += $NF; lines++ }
  /^Buyer/ { total = $NF + 0 }
  END { exit !(lines == 21 && paid == total) }'
