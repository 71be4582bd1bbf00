// The route that prices a bundle for one buyer, for the store's checkout or a developer's check.
part quote_proofs

import error
import json { Json }
import server/http { MaybeStaff, Request }
import server/verbs { Verbs }
import ./access { Viewer }
import ./bundle { Bundle, Status }
import ./consent { Condition }
import ./money { Currency, Price, whole }
import ./sales { GameSet, has_game }
import ./state { database, State }
import ./terms { Market, Terms, has_id, has_items, has_rates }
import ./views

// It's a POST, with a larger body, since a buyer may own tens of thousands of games.
pub fn add_routes(edit router: http.Router<Text>) {
  router.with(http.Options { max_body: 2 << 20 }, group => {
    group.read("POST /bundles/:id/quote", quote)
  })
}

// `owns` has no default, so that a checkout can't charge for everything by forgetting it.
data Buyer is Json { currency: Currency, owns: List<Text>, coupon: Price = 0 }

data Quote is Json {
  revision: Int,
  status: Status,
  currency: Text,
  already_owned: List<Text>,
  receives: List<Text>,
  subtotal: Int,
  coupon_used: Int,
  price: Int,
  fee: Int,
  payouts: Map<Text, Int>,  // by developer
}

fn quote(member: MaybeStaff<Text>, request: Request, id: Str, buyer: Buyer) -> Quote {
  viewer = access.reader(member)
  database.read(request, state => quote_of(state, access.bundle_to_see(state, viewer, id), buyer))
}

fn quote_of(state: State, bundle: Bundle, buyer: Buyer) -> Quote {
  claim succeeds
    == ((every id in buyer.owns { state.games.row(id) is not none })
      and bundle.terms.market_in(buyer.currency) is not none
      and not bundle.terms.overcharges())
  claim if succeeds {
    result.currency == buyer.currency and result.revision == bundle.revision
  }

  claim if succeeds { bundle.terms.counts_content_once() }

  // A checkout goes by this to tell whether the bundle is on sale.
  claim if succeeds {
    (result.status is :launched) == (bundle.stage is :launched(_))
      and (result.status is :ended) == (bundle.stage is :ended(_, _))
  }

  // The buyer receives just what they lack.
  claim if succeeds {
    every id: Text {
      if has_id(bundle.terms.contents, id) {
        result.already_owned.has(id) == state.brings(buyer.owns, id)
          and result.receives.has(id) == not state.brings(buyer.owns, id)
      } else {
        not result.already_owned.has(id) and not result.receives.has(id)
      }
    }
  }

  claim if succeeds
      and bundle.terms.is_sound()
      and bundle.terms.market_in(buyer.currency) is some(market) {
    result.adds_up(bundle.terms, market)
  }

  claim if succeeds
      and bundle.terms.is_sound()
      and bundle.terms.market_in(buyer.currency) is some(market) {
    result.pays_the_lowest(bundle.terms, market)
  }

  // Its amounts are those of the terms' sale, and each developer gets their own part of that.
  claim if succeeds
      and state.contents_of("owns", buyer.owns) returns held
      and bundle.terms.quote(buyer.currency, held, buyer.coupon) returns some((sold, _)) {
    result.subtotal == sold.subtotal
      and result.coupon_used == sold.coupon_used
      and result.price == sold.price
      and result.fee == sold.fee
      and if bundle.terms.is_sound() {
        every d, developer in bundle.terms.developers {
          result.payouts.get(developer) == sold.payouts[d]
        }
      }
  }

  terms = bundle.terms
  library = state.contents_of("owns", buyer.owns)
  (sale, owned) = terms.quote(buyer.currency, library, buyer.coupon)
    else fail error.new(422, "the bundle isn't sold in this currency", code: "not_sold")

  receives = terms.ids_in(~owned)
  prove every i, entry in terms.contents { receives.has(entry.0) == not has_game(owned, i) }
  proof if terms.is_sound() and terms.market_in(buyer.currency) is some(market) {
    ids_match_positions(terms, market, owned, receives)
    plain = market.sheet.sell(owned)
    prove sale.subtotal == plain.subtotal and sale.price + sale.coupon_used == plain.price
    prove plain.fee == plain.price * terms.fee / whole
    prove sale.fee == plain.fee - sale.coupon_used
    prove sale.payouts.size == terms.developers.size
      and market.earnings.size == terms.developers.size
    prove every d in 0..terms.developers.size {
      sale.payouts[d] == 0 or market.sheet.charges_for(d, owned)
    }
  }

  Quote {
    revision: bundle.revision,
    status: bundle.status(),
    currency: buyer.currency,
    already_owned: terms.ids_in(owned),
    receives,
    subtotal: sale.subtotal,
    coupon_used: sale.coupon_used,
    price: sale.price,
    fee: sale.fee,
    payouts: by_developer(terms.developers, sale.payouts),
  }
}

fn by_developer(developers: [Text], amounts: [Int]) -> Map<Text, Int> {
  claim if developers.size == amounts.size and developers.all_distinct(it => it) {
    result.values().sum() == amounts.sum()
      and every d, developer in developers { result.get(developer) == amounts[d] }
  }

  var payouts = Map<Text, Int>()
  for d, developer in developers {
    invariant every key, _ in payouts { developers[..d].has(key) }
    invariant if developers.size == amounts.size and developers.all_distinct(it => it) {
      payouts.values().sum() == amounts[..d].sum()
        and every i in 0..d { payouts.get(developers[i]) == amounts[i] }
    }

    payouts[developer] = amounts[d]
  }

  payouts
}

// Whether the price is for just what the buyer receives, less the coupon, which comes out of the
// fee, and the fee and payouts add up to it.
spec fn Quote.adds_up(self, terms: Terms, market: Market) -> Bool {
  without_coupon = @price + @coupon_used
  @subtotal == value_of(@receives, terms, market)
    and 0 <= @subtotal * (whole - terms.plan.discount) - without_coupon * whole < whole
    and @fee == without_coupon * terms.fee / whole - @coupon_used
    and @fee >= 0
    and @fee + @payouts.values().sum() == @price
    and @price >= 0
    and every developer in terms.developers { @payouts.get(developer) is some(it) and it >= 0 }
}

// Whether it pays each developer at least their lowest payout, or nothing if it isn't for their
// games.
spec fn Quote.pays_the_lowest(self, terms: Terms, market: Market) -> Bool {
  market.earnings.size == terms.developers.size and every d, developer in terms.developers {
    @payouts.get(developer) is some(payout)
      and if has_paid_game(@receives, developer, terms, market) {
        payout >= market.earnings[d].lowest
      } else {
        payout == 0
      }
  }
}

spec fn value_of(ids: [Text], terms: Terms, market: Market) -> Int {
  range_list(0, market.sheet.items.size).sum(i => {
    if i < terms.contents.size and ids.has(terms.contents[i].0) {
      market.sheet.items[i].value
    } else {
      0
    }
  })
}

// Whether one of these games is the developer's, and isn't free in this market.
spec fn has_paid_game(ids: [Text], developer: Text, terms: Terms, market: Market) -> Bool {
  any i, item in market.sheet.items {
    item.value > 0
      and i < terms.contents.size
      and terms.contents[i].1.developer == developer
      and ids.has(terms.contents[i].0)
  }
}
