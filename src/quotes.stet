// The route that prices a bundle for one buyer, for the store's checkout or a developer's check.
import error
import json { Json }
import server/http { MaybeStaff, Request }
import server/verbs { Verbs }
import ./access
import ./bundle { Status }
import ./money { Currency }
import ./state { database }

// It's a POST, with a larger body, since a buyer may own tens of thousands of games.
pub fn add_routes(edit router: http.Router<Text>) {
  router.with(http.Options { max_body: 2 << 20 }, group => {
    group.read("POST /bundles/:id/quote", quote)
  })
}

// `owns` has no default, so that a checkout can't charge for everything by forgetting it.
data Buyer is Json { currency: Currency, owns: List<Text> }

data Quote is Json {
  revision: Int,
  status: Status,
  currency: Text,
  already_owned: List<Text>,
  receives: List<Text>,
  subtotal: Int,
  price: Int,
  fee: Int,
  payouts: Map<Text, Int>,  // by developer
}

fn quote(viewer: MaybeStaff<Text>, request: Request, id: Str, buyer: Buyer) -> Quote {
  database.read(request, state => {
    bundle = access.bundle_to_see(state, viewer, id)
    terms = bundle.terms
    (sale, owned) = terms.quote(buyer.currency, state.contents_of("owns", buyer.owns))
      else fail error.new(422, "the bundle isn't sold in this currency", code: "not_sold")

    var payouts = Map<Text, Int>()
    for d, developer in terms.developers { payouts[developer] = sale.payouts[d] }
    Quote {
      revision: bundle.revision,
      status: bundle.status(),
      currency: buyer.currency,
      already_owned: terms.ids_in(owned),
      receives: terms.ids_in(~owned),
      subtotal: sale.subtotal,
      price: sale.price,
      fee: sale.fee,
      payouts,
    }
  })
}
