#!/bin/sh
# Releases a project that imports the library. That proves some of the library's claims again, without
# proofs/found/, which can take over a minute. Run it by hand after changing a claim or its code.
set -e
tests="$(cd "$(dirname "$0")/../test" && pwd)"
work="$(mktemp -d)"
trap 'rm -rf "$work"' EXIT

cd "$work"
"$tests/import.sh"
cd user
stet prove deps
stet release
