// Writes each amount and percentage of a catalog and a deal in other ways, and reads them back.
import json { Json }
import ./catalog { Catalog, Listing }
import ./deal { Deal }

const full_listing = `
  {"products": [
     {"name": "crm", "pricing": {"per_seat": {"price": 100, "breaks": [{"from": 20, "price": 90.25}]}}},
     {"name": "support", "pricing": {"share": {"percent": 17.5, "of": ["crm"], "base": "net"}}}],
   "approvals": [{"name": "rep", "up_to": 10}],
   "resellers": [{"name": "north", "margin": 12.5, "product_margins": {"support": 5}}]}
  `

const full_deal = `
  {"years": 1, "lines": [{"product": "crm", "seats": [300]}], "requested_total": 5000, "concessions": [
    {"name": "a", "off": {"percent": 8}}, {"name": "b", "off": {"amount": 20000}},
    {"name": "c", "off": {"increase_cap": 3}}, {"name": "d", "off": {"extra_margin": 0.5}}]}
  `

type Spelling = plain | quoted | escaped | exponent | signed_exponent

fn Spelling.write(self, figure: Str) -> Text {
  match self {
    :plain => figure
    :quoted => json.quote(figure)
    :escaped => json.quote(figure).replace("0", `\u0030`).replace(".", `\u002e`)
    :exponent => "{figure}e0"
    :signed_exponent => "{figure}E+000"
  }
}

// The value's JSON, once for each of its figures, with these digits added to that one. `encode`
// writes every figure with two places, defaults included, so a new field is covered too.
fn respellings<T: Json>(value: T, digits: Str, spelling: Spelling) -> List<Text> {
  text = json.encode(value)
  var texts = List<Text>()
  for point, byte in text.bytes {
    if byte != '.' { continue }
    start = (text[..point].find_last(':') else panic("a figure is a field's value")) + 1
    texts.push(text[..start] + spelling.write(text[start..point + 3] + digits) + text[point + 3..])
  }

  texts
}

fn expect_too_many_places<E: Shown>(reading: fn() fails E) {
  reading() catch e {
    expect "{e}".ends_with(": must have at most 2 digits after the point")
    return
  }

  panic("a figure with too many places was read")
}

test "no figure may have a third digit after the point, however it's written or read" {
  (digits, spelling) = (each("0", "00", "1", "0".repeat(400)), each(Spelling.all))
  listings = respellings(json.decode<Listing>(full_listing), digits, spelling)
  deals = respellings(Deal.read(full_deal), digits, spelling)
  expect listings.size == 10 and deals.size == 5
  for text in listings {
    expect_too_many_places(() => { _ = Catalog.read(text) })
    expect_too_many_places(() => { _ = json.decode<Listing>(text) })
  }

  for text in deals {
    expect_too_many_places(() => { _ = Deal.read(text) })
    expect_too_many_places(() => { _ = json.parse(text).root().decode<Deal>() })
    expect_too_many_places(() => { _ = json.parse(text).tree().root().decode<Deal>() })
    expect json.try_decode<Deal>(text) is none
  }
}

test "a figure with two digits after the point means the same, however it's written" {
  spelling = each(Spelling.all)
  (listing, wanted) = (json.decode<Listing>(full_listing), Deal.read(full_deal))
  for text in respellings(listing, "", spelling) { expect json.decode<Listing>(text) == listing }
  for text in respellings(wanted, "", spelling) {
    expect Deal.read(text) == wanted and json.try_decode<Deal>(text) == wanted
    expect json.parse(text).root().decode<Deal>() == wanted
    expect json.parse(text).tree().root().decode<Deal>() == wanted
  }
}
