#!/bin/sh
# Resettles an order far larger than a cooperative's. Each member holds a million cut pieces and a
# million unstarted ones. Every second member drops out, and the buyer cancels a quarter.
set -eu
members=${MEMBERS:-2000}
scratch=$(mktemp -d)
trap 'rm -rf "$scratch"' EXIT
cd "$scratch"

awk -v n="$members" 'BEGIN {
  printf "{\"quantity\": %d00000, \"sheet_price\": 650, \"stages\": [", n * 15
  printf "{\"name\": \"cut\", \"rate\": 80, \"sheets\": 2}, {\"name\": \"rivet\", \"rate\": 220}],"
  printf "\"members\": ["
  for (i = 0; i < n; i++) {
    printf "%s{\"name\": \"m%d\", \"capacity\": %d, ", (i ? "," : ""), i, (i % 2) * 3000000
    printf "\"advance\": 500, \"sheets_issued\": 4000000, \"sheets_held\": 2000000}\n"
  }
  printf "], \"batches\": ["
  for (i = 0; i < n; i++) {
    printf "%s{\"holder\": \"m%d\", \"count\": 1000000, \"done_by\": []},", (i ? "," : ""), i
    printf "{\"holder\": \"m%d\", \"count\": 1000000, \"done_by\": [\"m%d\"]}\n", i, i
  }
  print "]}"
}' > order.json

"$PROGRAM" order.json > out
wanted=$((members * 1500000))
[ "$(head -n 1 out | tr -d ,)" = \
  "$wanted pieces wanted: 0 finished $wanted assigned. $((members * 500000)) canceled." ]
