#!/bin/sh
# Settles 1,000 look-alikes with long tags, each of which has its last character misread. A tag ends
# with its number twice, so that no slip is one off from two of them.
set -e

awk 'BEGIN {
  printf "{\"animals\": ["
  for (i = 0; i < 1000; i++) {
    printf "%s{\"tag\": \"UK123456%03d%03d\", \"farm\": \"F%d\", \"sex\": \"steer\", \"live_weight\": 600}",
      (i ? "," : ""), i, i, i % 20
  }
  printf "], \"carcasses\": ["
  for (i = 0; i < 1000; i++) {
    printf "%s{\"id\": \"%d\", \"scans\": [\"UK123456%03d%02dX\"], \"weight\": %d, \"grade\": \"R\"}",
      (i ? "," : ""), i, i, int(i / 10), 300 + i % 60
  }
  printf "], \"grid\": [{\"grade\": \"R\", \"price\": 5}], \"freight\": 9000.01,"
  printf "\"dressing\": {\"lowest\": 50, \"highest\": 60}}"
}' > load.json

"$PROGRAM" load.json > out
test "$(grep -c 'was accepted, though one character was misread$' out)" = 1000

# Each carcass goes whole to the animal of its own number.
awk '
  /by corrected tag$/ && $5 == "100%" && $8 == sprintf("UK123456%03d%03d,", $1, $1) { right++ }
  END { exit right != 1000 }' out
