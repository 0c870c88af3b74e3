#!/bin/sh
# Adds the library to a new project, as a user would, and calls it from there.
set -eu
library=$(cd "$(dirname "$0")/.." && pwd)
scratch=$(mktemp -d)
trap 'rm -rf "$scratch"' EXIT
cd "$scratch"

stet new caller tool empty
cd caller
stet add "$library" coop/resettle
cp "$library/examples/trunks.json" src/
cat > src/main.stet <<'END'
import json
import coop/resettle { Order, resettle }

const trunks: Str = embed "trunks.json"

fn debtors(order_json: Str) -> List<Text> {
  settled = resettle(json.decode_strict<Order>(order_json))
  settled.statements.filter(member => member.debt() > 0).map(member => member.name)
}

fn main() { Console.print(debtors(trunks).join(", ")) }
END
[ "$(stet run)" = "Kamau, Otieno" ]
