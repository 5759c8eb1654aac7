// Every total that a refusal offers gets a quote. None of this is built.
import ../catalog { Catalog }
import ../deal { Deal }
import ../quote
import ../spread { SpreadError }

pub proof fn every_offer_gets_a_quote(offered: Catalog, deal: Deal) {
  claim if quote.price(offered, deal) fails SpreadError(:not_exact(below, above)) {
    quote.price(offered, Deal { ..deal, requested_total: below }) succeeds
      and quote.price(offered, Deal { ..deal, requested_total: above }) succeeds
  }

  claim if quote.price(offered, deal) fails SpreadError(:not_exact_at_limit(above)) {
    quote.price(offered, Deal { ..deal, requested_total: above }) succeeds
  }
}
