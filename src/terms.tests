import server/saved_state
import ./access
import ./bundle { Bundle }
import ./plain_model { Model, every_library, lacked_by }
import ./samples { game, plan_for, two_games }
import ./views

fn refusal_code(plan: Plan, games: [(Text, Game)]) -> Text? {
  _ = Terms(plan, 0, games) catch e { return e.client_code() }
  none
}

test "each currency is worked out from its own prices" {
  var games = two_games()
  games[0].1.prices["JPY"] = 101
  plan = Plan { ..plan_for(games, [("bo", 7500), ("ann", 2500)], 2000), currencies: ["USD", "JPY"] }
  terms = Terms(plan, 3000, games)
  expect terms.developers == ["ann", "bo"]
  expect terms.markets.map(market => market.earnings[0].full) == [560, 434]
  expect terms.markets.map(market => market.earnings[0].lowest) == [560, 56]
  expect terms.ids_in(terms.markets[1].earnings[0].lowest_when) == ["kite"]
}

test "an edition comes after what it includes, whatever their ids" {
  games = [game("a", "ann", 1500, ["z"]), game("z", "ann", 1000)]
  terms = Terms(plan_for(games, [("ann", 10_000)]), 0, games)
  expect terms.markets[0].earnings[0] == Earnings { full: 1500, lowest: 500, lowest_when: 0b01 }
  expect terms.ids_in(0b01) == ["z"]
}

test "the shares are for the games' developers, and nobody else" {
  games = two_games()
  expect refusal_code(plan_for(games, [("ann", 10_000)]), games) == "wrong_developers"
  expect refusal_code(plan_for(games, [("ann", 5000), ("cy", 5000)]), games) == "wrong_developers"
  three = plan_for(games, [("ann", 5000), ("bo", 4000), ("cy", 1000)])
  expect refusal_code(three, games) == "wrong_developers"
}

test "every game needs a price in each currency" {
  plan = Plan { ..plan_for(two_games(), [("ann", 5000), ("bo", 5000)]), currencies: ["USD", "EUR"] }
  expect refusal_code(plan, two_games()) == "missing_price"
}

test "a game may be free, but not all of a developer's" {
  games = [game("demo", "ann", 0), game("kite", "bo", 100), game("moss", "ann", 100)]
  shares: List<(Text, Share)> = [("ann", 5000), ("bo", 5000)]
  expect refusal_code(plan_for(games, shares), games) is none
  expect refusal_code(plan_for(games[..2], shares), games[..2]) == "all_free"
}

test "a bundle that would take too long to work through is refused" {
  parts = List.filled_by(20, i => game("part {i}", "ann", 100))
  collection = game("all", "ann", 1000, parts.map(((id, _)) => id))
  plan = plan_for([collection], [("ann", 10_000)])
  expect refusal_code(plan, parts + [collection]) == "too_large"

  smaller = game("all", "ann", 1000, parts[1..].map(((id, _)) => id))
  in_six = Plan { ..plan, currencies: ["USD", "JPY", "EUR", "GBP", "BRL", "KRW"] }
  expect refusal_code(in_six, parts[1..] + [smaller]) == "too_large"
}

fn Terms.sale_to(self, library: [(Text, Game)], currency: Str = "USD", coupon: Price = 0) -> Sale {
  ids = library.flat_map(((id, it)) => it.includes + [id])
  (@quote(currency, ids, coupon) else panic("it's sold in this currency")).0
}

test "a buyer pays once for an edition and what it includes, wherever they got it" {
  (base, deluxe) = (game("moss", "ann", 1000), game("deluxe", "ann", 1500, ["moss"]))
  games = [base, deluxe, game("kite", "bo", 3000)]
  terms = Terms(plan_for(games, [("ann", 5000), ("bo", 5000)]), 0, games)
  expect terms.sale_to([]).price == 4500
  expect terms.sale_to([base]).price == 3500
  expect terms.sale_to([deluxe]).price == 3000
  expect terms.sale_to([game("not in the bundle", "ann", 2000, ["moss"])]).price == 3500
  expect terms.sale_to([game("unrelated", "cy", 2000)]).price == 4500
  expect terms.quote("EUR", []) is none
}

test "terms overcharge if any saved value is off, even where the total or the currency is right" {
  games = [game("fern", "ann", 1000), game("moss", "ann", 1000)]
  plan = Plan { ..plan_for(games, [("ann", 10_000)]), currencies: ["USD", "JPY"] }
  var terms = Terms(plan, 0, games)
  expect not terms.overcharges()

  (fern, moss) = each((1001, 1000), (1000, 999), (1001, 999))
  items = [Item { developer: 0, value: Price(fern) }, Item { developer: 0, value: Price(moss) }]
  terms.markets[each(0, 1)].sheet.items = items
  expect terms.overcharges()
  expect terms.quote("USD", []) fails error.Error { status: 409, .. }
}

// The tests below make up small catalogs, and try every set of games that a buyer could have
// bought. What they expect comes from the README's words, and not from the code's helpers.
type Studio = ann | bo | cy
type Cents = Int where 0 <= it <= 5000
type Percent = Int where 1 <= it <= 33

data Release { studio: Studio, cents: Cents, yen: Price, includes: [Bool; 5] = [false; 5] }

// Each game includes those earlier ones of its studio that it picks, and all that they include.
fn catalog_of(releases: [Release]) -> List<(Text, Game)> {
  var games = List<(Text, Game)>()
  for at, release in releases {
    var includes = Set<Text>()
    for earlier, (id, other) in games {
      if release.includes[earlier] and other.developer == release.studio.name {
        includes.add(id)
        includes.extend(other.includes)
      }
    }

    games.push(game("{9 - at}", release.studio.name, release.cents, includes.keys()))
    games[at].1.prices["JPY"] = release.yen
  }

  games
}

// What the games cost outside the bundle, to a buyer who skips those that the others include.
fn separate_price(games: [(Text, Game)], currency: Str) -> Int {
  games.sum(((id, game)) => {
    if games.any(((_, other)) => other.includes.has(id)) { 0 } else { Int(game.prices[currency]) }
  })
}

// Rounding moves a payout by under a unit. The rest is for the floats' own error.
fn expect_fair_units(model: Model, library: [(Text, Game)], sale: Sale) {
  weights = model.developers().map(it => {
    F64(model.plan.shares[it] * model.charge(it, library)) / F64(model.charge(it, []))
  })

  for d, payout in sale.payouts {
    expect (F64(payout) - F64(sale.price - sale.fee) * weights[d] / weights.sum()).abs() < 1.001
  }
}

fn compare_market(terms: Terms, market: Market, model: Model) {
  var lowest = model.developers().map(_ => Int.max_value())
  for library in every_library(model.games) {
    (sale, expected) = (terms.sale_to(library, market.currency), model.sale_to(library))
    expect (sale.subtotal, sale.price, sale.fee)
      == (expected.subtotal, expected.price, expected.fee)
    expect sale.payouts == expected.payouts
    expect sale.fee + sale.payouts.sum() == sale.price
    expect sale.subtotal <= separate_price(lacked_by(library, model.games), market.currency)
    if sale.subtotal > 0 { expect_fair_units(model, library, sale) }

    for d, developer in model.developers() {
      if model.charge(developer, library) > 0 {
        lowest[d] = min(lowest[d], sale.payouts[d])
      } else {
        expect sale.payouts[d] == 0
      }
    }
  }

  expect market.earnings.map(it => it.lowest) == lowest
  expect market.earnings.map(it => it.full) == model.sale_to([]).payouts
  for d, found in market.earnings {
    worst = model.games.filter(((id, _)) => terms.ids_in(found.lowest_when).has(id))
    expect model.sale_to(worst).payouts[d] == lowest[d]
  }
}

// Tries each buyer with coupons on both sides of the fee, where a coupon stops.
fn compare_coupons(terms: Terms, market: Market, model: Model) {
  lowest = market.earnings.map(it => it.lowest)
  for library in every_library(model.games) {
    plain = model.sale_to(library)
    amounts = [plain.fee / 2, plain.fee - 1, plain.fee, plain.fee + 1, plain.price, money.max_price]
    for coupon in amounts.filter_map(amount => Price.of(amount)) {
      (sale, expected) = (terms.sale_to(library, market.currency, coupon), plain.less(coupon))
      expect (sale.subtotal, sale.coupon_used, sale.price, sale.fee)
        == (expected.subtotal, plain.price - expected.price, expected.price, expected.fee)
      expect sale.payouts == expected.payouts
      for d, developer in model.developers() {
        expect sale.payouts[d] >= lowest[d] or model.charge(developer, library) == 0
      }
    }
  }
}

// Checks the page's earnings in the market at position `at` against what each buyer is handed.
fn compare_free_games(terms: Terms, at: Int, model: Model) {
  state = samples.state_with(terms.contents)
  viewer = access.writer(saved_state.fake_tx(terms.developers[0], Moment.epoch(), 0))
  page = views.bundle_view(state, viewer, "id", Bundle(terms.developers[0], "Title", terms))
  for library in every_library(model.games) {
    sale = terms.sale_to(library, terms.markets[at].currency)
    for d, developer in page.developers {
      earned = developer.earnings[at]
      handed_over =
        lacked_by(library, model.games).filter(((_, it)) => it.developer == developer.id)
      expect sale.payouts[d] >= earned.lowest or handed_over.all(((id, _)) => earned.free.has(id))
    }
  }

  for developer in page.developers {
    expect developer.earnings[at].free == model.free_games_of(developer.id)
  }
}

// Compares the bundle with the model in each of the currencies, and returns false if both refuse
// it.
fn compare_with_model(
  releases: [Release],
  currencies: Currencies,
  percents: [Percent],
  discount: Rate,
  fee: Rate,
) -> Bool {
  games = catalog_of(releases)
  studios =
    Studio.all.filter(it => releases.any(release => release.studio == it)).map(it => it.name)
  var shares = List.filled_by(studios.size, d => (Text(studios[d]), Share(percents[d] * 100)))
  shares[0].1 += 10_000 - shares.sum(((_, share)) => Int(share))
  plan = Plan { ..plan_for(games, shares, discount), currencies }
  models = currencies.map(currency => Model(games, currency, plan, fee))
  if models.any(model => studios.any(studio => model.charge(studio, []) == 0)) {
    expect refusal_code(plan, games) == "all_free"
    return false
  }

  terms = Terms(plan, fee, games)
  expect not terms.overcharges()
  expect terms.markets.map(it => it.currency) == currencies
  for at, model in models {
    compare_market(terms, terms.markets[at], model)
    compare_coupons(terms, terms.markets[at], model)
    compare_free_games(terms, at, model)
  }

  true
}

test "every buyer's sale agrees with a plain model" (
  releases: [Release; 6],
  percents: [Percent; 3],
  discount: Rate,
  fee: Rate,
) {
  // If one currency has the bundle refused, the other may still be compared.
  if not compare_with_model(releases, ["USD", "JPY"], percents, discount, fee) {
    for currency in ["USD", "JPY"] {
      _ = compare_with_model(releases, [Currency(currency)], percents, discount, fee)
    }
  }
}

test "sales agree with the plain model given a free game, and collections that overlap or tie" {
  releases = [
    Release { studio: :ann, cents: 1500, yen: 0 },
    Release { studio: :ann, cents: 1500, yen: 999_999_937 },
    Release { studio: :ann, cents: 0, yen: 1_000_000_000 },
    Release { studio: :ann, cents: 2001, yen: 7, includes: [true, true, false, false, false] },
    Release { studio: :ann, cents: 333, yen: 500, includes: [false, true, true, false, false] },
    Release { studio: :bo, cents: 1999, yen: 3 },
  ]

  expect compare_with_model(releases, ["JPY", "USD"], [33, 17], each(0, 1234, 10_000), 3000)
}

// How much more a bundle of these games costs a buyer who has all that one of them includes, than
// a buyer who has that game too. They're all Ann's.
fn charge_for(entry: (Text, Game), games: [(Text, Game)]) -> Int {
  plan = plan_for(games, [("ann", 10_000)])
  if refusal_code(plan, games) == "all_free" { return 0 }
  terms = Terms(plan, 0, games)
  parts = games.filter(((id, _)) => entry.1.includes.has(id))
  terms.sale_to(parts).price - terms.sale_to([entry]).price
}

// Anything more would be a second charge for its parts, which the buyer already has.
test "no game adds more to a bundle's price than it does when it's sold alone" (
  releases: [Release; 6],
) {
  games = catalog_of(releases.map(release => Release { ..release, studio: :ann }))
  for entry in games {
    alone = games.filter(((id, _)) => id == entry.0 or entry.1.includes.has(id))
    expect charge_for(entry, games) <= charge_for(entry, alone)
  }
}
