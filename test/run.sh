#!/bin/sh
# Runs the built program, $PROGRAM, and checks each of its exit codes.
set -eu
scratch=$(mktemp -d)
trap 'rm -rf "$scratch"' EXIT
cd "$scratch"

# Runs the program with its errors in the file err, and checks its exit code.
expect_exit() {
  expected=$1
  shift
  code=0
  "$PROGRAM" "$@" 2> err || code=$?
  [ "$code" = "$expected" ] || { echo "$*: exited with $code, not $expected: $(cat err)" >&2; exit 1; }
}

cat > order.json <<END
{
  "quantity": 2, "sheet_price": 650, "stages": [{"name": "cut", "rate": 80, "sheets": 2}],
  "members": [
    {"name": "Kamau", "capacity": 2, "advance": 0, "sheets_issued": 0, "sheets_held": 0},
    {"name": "Otieno", "capacity": 0, "advance": 100, "sheets_issued": 6, "sheets_held": 6}
  ],
  "batches": [{"holder": "Otieno", "count": 3, "done_by": []}]
}
END
expect_exit 0 order.json > out
grep -qF 'Otieno  Kamau  (unstarted)  to finish       2' out

head -c 50 order.json > cut.json
expect_exit 1 cut.json
expect_exit 2 missing.json
if [ -w /dev/full ]; then expect_exit 3 order.json > /dev/full; fi
