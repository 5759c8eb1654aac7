#!/bin/sh
# Runs the built program, $PROGRAM, on the examples, and checks that lost output is reported.
set -e
cd "$(dirname "$0")"/../examples

"$PROGRAM" catalog.json deal.json | diff quote.txt -
"$PROGRAM" catalog.json capped_deal.json | diff capped_quote.txt -
"$PROGRAM" catalog.json credit_deal.json | diff credit_quote.txt -

if [ -c /dev/full ]; then
  code=0
  "$PROGRAM" catalog.json deal.json > /dev/full || code=$?
  [ "$code" = 3 ]
fi
