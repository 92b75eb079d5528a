#!/bin/sh
# Runs the built program, $PROGRAM, on the demo.
set -e
demo="$(dirname "$0")/../demo"

"$PROGRAM" "$demo/load.json" > out
diff "$demo/statements.txt" out
