#!/bin/sh
# Holds part of a load of 1,000 head with no tag read. 500 steers have one carcass too many, so all of
# those are held. Of 500 heifers, the first 100 are agreed on and the rest are pooled.
set -e

awk 'BEGIN {
  printf "{\"animals\": ["
  for (i = 0; i < 1000; i++) {
    printf "%s{\"tag\": \"T%d\", \"farm\": \"F%d\", \"sex\": \"%s\", \"live_weight\": 600}",
      (i ? "," : ""), i, i % 20, (i < 500 ? "heifer" : "steer")
  }
  printf "], \"carcasses\": ["
  for (i = 0; i <= 1000; i++) {
    printf "%s{\"id\": \"%d\", \"sex\": \"%s\", \"weight\": %d, \"grade\": \"R\"}",
      (i ? "," : ""), i, (i < 500 ? "heifer" : "steer"), 300 + i % 60
  }
  printf "], \"agreed\": ["
  for (i = 0; i < 100; i++) printf "%s{\"tag\": \"t%d\", \"carcass\": \"%d\"}", (i ? "," : ""), i, i
  printf "], \"grid\": [{\"grade\": \"R\", \"price\": 5}], \"freight\": 9000.01,"
  printf "\"dressing\": {\"lowest\": 50, \"highest\": 60}}"
}' > load.json

"$PROGRAM" --hold load.json > out
test "$(grep -c '^Waiting: ' out)" = 20
test "$(grep -c ', by agreement$' out)" = 100
test "$(grep -c '^Missing: ' out)" = 0

# The printed payouts, held amounts and freight add up to the printed total, in cents.
sed -n '/^== The whole load/,$p' out | tr -d ',.' | awk '
  /^Payout to|^Held for|^Freight/ { paid += $NF; lines++ }
  /^Total/ { total = $NF + 0 }
  END { exit !(lines == 20 + 501 + 1 && paid == total) }'
