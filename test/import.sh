#!/bin/sh
# Adds the library to a new project, as a user would, and prices the example from there.
set -e
library=$(cd "$(dirname "$0")/.." && pwd)
scratch=$(mktemp -d)
trap 'rm -r "$scratch"' EXIT

cd "$scratch"
stet new caller tool empty
cd caller
stet add "$library" vendor/deal_quote
cp "$library"/examples/*.json src
cat > src/main.stet <<'END'
import vendor/deal_quote { Catalog, Deal }

const catalog_json: [u8] = embed "catalog.json"
const deal_json: [u8] = embed "deal.json"

fn main() {
  quote = deal_quote.price(Catalog.read(catalog_json), Deal.read(deal_json))
  Console.print("{quote.total.proceeds}")
}
END
[ "$(stet run)" = 576724.15 ]
