#!/bin/sh
# Runs the built program, $PROGRAM, on the example, and checks that lost output is reported.
set -e
cd "$(dirname "$0")"/../examples

"$PROGRAM" catalog.json deal.json | diff quote.txt -

if [ -c /dev/full ]; then
  code=0
  "$PROGRAM" catalog.json deal.json > /dev/full || code=$?
  [ "$code" = 3 ]
fi
