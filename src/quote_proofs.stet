// Joins a quote to what a bundle's developers were shown, and to what they agreed to.
part of quotes

// No quote for a saved bundle pays a developer less than the lowest payout that its page shows
// them, if it charges for any of their games.
pub proof fn quote_pays_what_was_shown(state: State, viewer: Viewer, id: Str, buyer: Buyer) {
  require state.is_valid()
  claim if state.bundles.row(id) is some(bundle)
      and views.bundle_view(state, viewer, id, bundle) returns shown
      and quote_of(state, bundle, buyer) returns sold
      and bundle.terms.market_in(buyer.currency) is some(market) {
    every developer in shown.developers {
      every earned in developer.earnings {
        if earned.currency == sold.currency
            and has_paid_game(sold.receives, developer.id, bundle.terms, market) {
          sold.payouts.get(developer.id) is some(payout) and payout >= earned.lowest
        }
      }
    }
  }

  if state.bundles.row(id) is some(bundle) {
    prove bundle.terms.is_sound()
    prove bundle.terms.markets.all_distinct(market => market.currency)
  }
}

// A quote that hands over a developer's game pays them at least the lowest payout that the page
// shows them, unless the page shows that game as free.
pub proof fn quote_gives_away_only_what_was_shown(
  state: State,
  viewer: Viewer,
  id: Str,
  buyer: Buyer,
) {
  require state.is_valid()
  claim if state.bundles.row(id) is some(bundle)
      and views.bundle_view(state, viewer, id, bundle) returns shown
      and quote_of(state, bundle, buyer) returns sold {
    every developer in shown.developers {
      every earned in developer.earnings {
        every entry in bundle.terms.contents {
          if earned.currency == sold.currency
              and entry.1.developer == developer.id
              and sold.receives.has(entry.0)
              and not earned.free.has(entry.0) {
            sold.payouts.get(developer.id) is some(payout) and payout >= earned.lowest
          }
        }
      }
    }
  }

  quote_pays_what_was_shown(state, viewer, id, buyer)

  // Without this step, the proof takes a long search that doesn't always succeed.
  if state.bundles.row(id) is some(bundle)
      and views.bundle_view(state, viewer, id, bundle) returns shown
      and quote_of(state, bundle, buyer) returns sold
      and bundle.terms.market_in(buyer.currency) is some(market) {
    unlisted_games_are_paid_for(bundle.terms, market, shown.developers, sold.receives)
  }
}

// A game that the page doesn't show as free has a value.
proof fn unlisted_games_are_paid_for(
  terms: Terms,
  market: Market,
  shown: [views.Developer],
  receives: [Text],
) {
  require terms.is_sound(), terms.markets.has(market), views.shows_earnings(shown, terms)
  claim every developer in shown {
    every earned in developer.earnings {
      every entry in terms.contents {
        if earned.currency == market.currency
            and entry.1.developer == developer.id
            and receives.has(entry.0)
            and not earned.free.has(entry.0) {
          has_paid_game(receives, developer.id, terms, market)
        }
      }
    }
  }

  prove has_items(market, terms.contents, terms.includes, terms.developers)
}

// Once a bundle has launched, no quote that charges for a developer's games pays them less than a
// minimum that they set, or than the lowest payout that they accepted.
pub proof fn quote_pays_what_was_agreed(state: State, id: Str, buyer: Buyer, developer: Text) {
  require state.is_valid()
  claim if state.bundles.row(id) is some(bundle)
      and bundle.approval() is not none
      and quote_of(state, bundle, buyer) returns sold
      and bundle.terms.market_in(buyer.currency) is some(market)
      and has_paid_game(sold.receives, developer, bundle.terms, market) {
    sold.payouts.get(developer) is some(payout)
      and bundle.answers.get(developer) is some(answer)
      and every condition in answer.conditions { allows(condition, sold.currency, payout) }
  }

  if state.bundles.row(id) is some(bundle)
      and bundle.terms.market_in(buyer.currency) is some(market) {
    prove terms.are_developers(bundle.terms.developers, bundle.terms.contents)
    if bundle.approval() is not none and bundle.terms.developers.find(developer) is some(d) {
      launched_with_consent(bundle, market, d)
    }
  }
}

// A coupon takes as much as the store's fee can pay off what the same buyer is quoted without one,
// and changes nobody's payout.
pub proof fn coupon_takes_off_what_it_uses(state: State, bundle: Bundle, buyer: Buyer) {
  claim if quote_of(state, bundle, Buyer { ..buyer, coupon: 0 }) returns plain
      and quote_of(state, bundle, buyer) returns sold {
    plain.coupon_used == 0
      and sold.coupon_used == min(Int(buyer.coupon), plain.fee)
      and sold.subtotal == plain.subtotal
      and sold.price + sold.coupon_used == plain.price
      and sold.fee == max(plain.fee - buyer.coupon, 0)
      and if bundle.terms.is_sound() {
        every developer in bundle.terms.developers {
          plain.payouts.get(developer) is some(payout) and sold.payouts.get(developer) == payout
        }
      }
  }
}

spec fn allows(condition: Condition, currency: Text, payout: Int) -> Bool {
  match condition {
    :minimum(least) => least.currency != currency or payout >= least.amount
    :payouts(agreed) => agreed.currency != currency or payout >= agreed.lowest
    :sold_in(sold) => any it in sold.currencies { it == currency }
    :own_games(_) | :share(_) | :share_for(_) => true
  }
}

proof fn launched_with_consent(bundle: Bundle, market: Market, d: Int) {
  require bundle.approval() is not none, bundle.terms.markets.has(market)
  require 0 <= d < bundle.terms.developers.size
  require bundle.terms.developers.find(bundle.terms.developers[d]) == d
  claim bundle.answers.get(bundle.terms.developers[d]) is some(answer)
    and every condition in answer.conditions {
      allows(condition, market.currency, market.earnings[d].lowest)
    }

  developer = bundle.terms.developers[d]
  prove bundle.has_consent_of(developer)
}

// A sheet goes by positions, and a quote by ids. For sound terms, the two say the same.
proof fn ids_match_positions(terms: Terms, market: Market, owned: GameSet, receives: [Text]) {
  require terms.is_sound(), terms.markets.has(market), terms.contents.size <= sales.max_contents
  require every i, entry in terms.contents { receives.has(entry.0) == not has_game(owned, i) }
  claim has_rates(market.sheet, terms.plan, terms.fee, terms.developers)
  claim terms.developers.all_distinct(it => it)
  claim sales.lacking(market.sheet, owned) == value_of(receives, terms, market)
  claim every d, developer in terms.developers {
    market.sheet.charges_for(d, owned) == has_paid_game(receives, developer, terms, market)
  }

  prove market.sheet.items.size == terms.contents.size
  prove every i, item in market.sheet.items {
    terms.developers.get(item.developer) == terms.contents[i].1.developer
  }
}
