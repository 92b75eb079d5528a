#!/bin/sh
# Settles 1,000 head with no tag read. 60 are two herds that only two carcasses of unknown sex link,
# which take many rounds to balance. The other 940 are bulls, which have nothing to do with them.
set -e

awk 'BEGIN {
  step = 1.2 ^ (1 / 6)
  printf "{\"animals\": ["
  for (i = 0; i < 1000; i++) {
    sex[i] = i < 30 ? "steer" : i < 60 ? "heifer" : "bull"
    printf "%s{\"tag\": \"T%d\", \"farm\": \"F%d\", \"sex\": \"%s\", \"live_weight\": %.2f}",
      (i ? "," : ""), i, i % 5, sex[i], (i < 60 ? 400 * step ^ (i % 30) : 600)
  }
  printf "], \"carcasses\": ["
  for (i = 0; i < 1000; i++) {
    lightest = i < 30 ? i - 1 : i - 34
    printf "%s{\"id\": \"%d\", %s\"weight\": %.2f, \"grade\": \"R\"}", (i ? "," : ""), i,
      (i == 1 || i == 59 ? "" : "\"sex\": \"" sex[i] "\", "),
      (i < 60 ? 240 * step ^ (lightest - 0.5) : 330)
  }
  printf "], \"grid\": [{\"grade\": \"R\", \"price\": 5}], \"freight\": 0,"
  printf "\"dressing\": {\"lowest\": 50, \"highest\": 60}}"
}' > load.json

# Either part alone takes under a second, so 15 seconds of CPU is plenty.
(ulimit -t 15 && exec "$PROGRAM" load.json) > out

# Each of the five farms has a fifth of each bull.
test "$(grep -c ' 330.00  5.0000  *20% ' out)" = 4700
