#!/bin/sh
# Tests how the built program, $PROGRAM, refuses to start. It runs in an empty folder.
set -eu

"$PROGRAM" --help | grep -q usage

code=0
"$PROGRAM" missing.json --ledger ledger 2> err || code=$?
test "$code" = 2
grep -q missing.json err
