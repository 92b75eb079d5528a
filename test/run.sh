#!/bin/sh
# Runs the built program, $PROGRAM, on the demo.
set -e
demo="$(dirname "$0")/../demo"

"$PROGRAM" "$demo/load.json" > out
grep -qF '"buyer_total": 10405.29' out
