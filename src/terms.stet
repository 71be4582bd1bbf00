// The terms of a bundle, worked out for every currency and for all that a buyer may already own.
part share_proofs

import error
import server/store
import ./catalog { Game }
import ./earnings { Earnings }
import ./editions
import ./money { Currency, Price, Rate, Share }
import ./sales { GameSet, Item, Sale, Sheet, has_game, max_contents }

// The most sales that one set of terms may take to work through, which bounds a request's time.
const max_sales = 3_000_000

pub type GameIds = List<Text>
  where 1 <= it.size <= 10 and Set.of(it).size == it.size, "must be 1 to 10 different games"

pub type Currencies = List<Currency>
  where 1 <= it.size <= 200 and Set.of(it).size == it.size, "must be 1 to 200 different currencies"

// By each developer's id.
pub type Shares = Map<Text, Share>
  where it.size <= 10 and it.values().sum() == money.whole, "must be up to 10 that add up to 10000"

// What an organizer chooses.
pub data Plan { games: GameIds, currencies: Currencies, discount: Rate, shares: Shares }

// The bundle in one currency. `earnings` has an entry for each developer.
pub data Market { currency: Currency, sheet: Sheet, earnings: List<Earnings> }

// Only `Terms.new` makes these, so the earnings are always those of the plan that they're with.
pub type Terms {
  pub readonly plan: Plan,
  pub readonly fee: Rate,
  // The plan's games and all that they include, as the catalog had them. A GameSet's positions are
  // in this list.
  pub readonly contents: List<(Text, Game)>,
  pub readonly includes: List<GameSet>,
  pub readonly developers: List<Text>,  // in the order of each market's shares and earnings
  pub readonly markets: List<Market>,
}
  where developers.all(developer => plan.shares.has(developer)),
    markets.all(market => market.earnings.size == developers.size)

pub Terms is store.Row

// `games` are the plan's games and all that they include. Fails with 422 if they can't be sold so.
pub fn Terms.new(plan: Plan, fee: Rate, games: [(Text, Game)]) -> Terms {
  claim if succeeds {
    identical(result.plan, plan) and result.fee == fee and is_permutation(result.contents, games)
  }

  claim if succeeds {
    result.is_sound() and result.is_exact() and not result.overcharges()
  }

  if games.size > max_contents {
    fail error.new(422, "a bundle holds up to 20 games with what they include", code: "too_large")
  }

  // An edition includes more than any game inside it does, so it comes after them.
  contents = games.sorted_by(((id, game)) => (game.includes.size, id[..]))
  includes = contents.map(((_, game)) => game_set(contents, game.includes))
  combinations = editions.combinations(includes)
  if combinations.size * plan.currencies.size > max_sales {
    fail error.new(422, "there are over 3,000,000 sales to work through", code: "too_large")
  }

  developers = developers_of(contents)
  shares = developers.filter_map(developer => plan.shares.get(developer))
  if shares.size != developers.size or shares.size != plan.shares.size {
    fail refusal("shares", "must name just the games' developers", "wrong_developers")
  }

  var markets = List<Market>()
  for at, currency in plan.currencies {
    invariant markets.size == at
    invariant every i, market in markets {
      market.currency == plan.currencies[i]
        and market.sheet.scaling is :exact
        and has_rates(market.sheet, plan, fee, developers)
        and has_items(market, contents, includes, developers)
        and is_worked_out(market, includes)
    }

    invariant every market in markets {
      if has_todays_values(market, contents, includes) returns agrees { agrees }
    }

    field = "currencies[{at}]"
    prices = list_prices(contents, currency)
      else fail refusal(field, "a game has no price in this currency", "missing_price")
    items = items_of(contents, developers, editions.content_values(includes, prices))
    sheet = Sheet { items, shares, discount: plan.discount, fee, scaling: :exact }
    if any d in 0..shares.size { not sheet.charges_for(d, 0) } {
      fail refusal(field, "all of one developer's games are free in this currency", "all_free")
    }

    market = Market { currency, sheet, earnings: earnings.work_out(sheet, combinations) }
    prove editions.is_possible(includes, 0)
    prove is_worked_out(market, includes)
    markets.push(market)
  }

  Terms { plan, fee, contents, includes, developers, markets }
}

// The same games at the same prices, split another way.
pub fn Terms.with_shares(self, shares: Shares) -> Terms {
  claim if succeeds {
    identical(result.plan, Plan { ..@plan, shares })
      and result.fee == @fee
      and is_permutation(result.contents, @contents)
      and result.is_sound()
      and result.is_exact()
  }

  Terms(Plan { ..@plan, shares }, @fee, @contents)
}

// Whether today's rule, at the saved prices, gives any game another value than the saved one. That
// can only be so of terms that an earlier build worked out.
pub fn Terms.overcharges(self) -> Bool {
  claim result or @counts_content_once()

  not @markets.all(market => has_todays_values(market, @contents, @includes))
}

fn has_todays_values(market: Market, contents: [(Text, Game)], includes: [GameSet]) -> Bool {
  prices = list_prices(contents, market.currency) else panic("terms keep all of their prices")
  market.sheet.items.map(item => Int(item.value)) == editions.content_values(includes, prices)
}

pub fn Terms.check_fit_to_sell(self) {
  if @overcharges() {
    fail error.conflict("the bundle charges twice for included content", code: "overcharges")
  }
}

// Whether all the rest follows from the plan, the fee and the contents. This isn't a claim on the
// type, since that would work through every sale again for each row that's read at startup.
pub spec fn Terms.is_sound(self) -> Bool {
  opaque
  are_includes(@includes, @contents)
    and are_developers(@developers, @contents)
    and @plan.shares.size == @developers.size
    and @markets.size == @plan.currencies.size
    and every i, market in @markets {
      market.currency == @plan.currencies[i]
        and has_rates(market.sheet, @plan, @fee, @developers)
        and has_items(market, @contents, @includes, @developers)
        and is_worked_out(market, @includes)
    }
}

// Whether its payouts follow the exact scaled shares. Those of terms that an earlier build saved
// needn't.
pub spec fn Terms.is_exact(self) -> Bool {
  every market in @markets { market.sheet.scaling is :exact }
}

// Whether no game's value, in any currency, has content in it that another's does. Unlike
// `is_sound`, this is asked of the terms that earlier builds saved too.
pub spec fn Terms.counts_content_once(self) -> Bool {
  every market in @markets {
    editions.are_values(
      market.sheet.items.map(item => Int(item.value)),
      @includes,
      prices_in(@contents, market.currency),
    )
  }
}

// Whether these are the listed games and all that they include, each once.
pub spec fn are_contents(games: [(Text, Game)], listed: [Text]) -> Bool {
  opaque
  games.all_distinct(entry => entry.0)
    and (every id in listed { has_id(games, id) })
    and (every entry in games {
      if listed.has(entry.0) {
        every part in entry.1.includes { has_id(games, part) }
      }
    })
    and every entry in games {
      listed.has(entry.0)
        or any edition in games { listed.has(edition.0) and edition.1.includes.has(entry.0) }
    }
}

pub spec fn has_id(games: [(Text, Game)], id: Text) -> Bool {
  any entry in games { entry.0 == id }
}

pub proof fn order_is_ignored(games: [(Text, Game)], sorted: [(Text, Game)], listed: [Text]) {
  require are_contents(games, listed), is_permutation(sorted, games)
  claim are_contents(sorted, listed)
}

// Whether `games` has just those of the contents whose ids are among `ids`.
pub spec fn is_set_of(games: GameSet, contents: [(Text, Game)], ids: [Text]) -> Bool {
  contents.size <= max_contents
    and Int(games) < 1 << contents.size
    and every i in 0..contents.size { has_game(games, i) == ids.has(contents[i].0) }
}

pub spec fn are_includes(includes: [GameSet], contents: [(Text, Game)]) -> Bool {
  includes.size == contents.size <= max_contents
    and every i in 0..contents.size { is_set_of(includes[i], contents, contents[i].1.includes) }
}

// Whether these are the contents' developers, each once.
pub spec fn are_developers(developers: [Text], contents: [(Text, Game)]) -> Bool {
  (every i in 0..contents.size { developers.has(contents[i].1.developer) })
    and developers.all_distinct(developer => developer)
    and every developer in developers {
      any i in 0..contents.size { contents[i].1.developer == developer }
    }
}

pub spec fn has_rates(sheet: Sheet, plan: Plan, fee: Rate, developers: [Text]) -> Bool {
  sheet.discount == plan.discount
    and sheet.fee == fee
    and sheet.shares.size == developers.size
    and every d, developer in developers { plan.shares.get(developer) == sheet.shares[d] }
}

// Whether the market has an item for each of the contents, with its developer, and a value that
// comes from the games' prices in this currency.
pub spec fn has_items(
  market: Market,
  contents: [(Text, Game)],
  includes: [GameSet],
  developers: [Text],
) -> Bool {
  items = market.sheet.items
  items.size == contents.size
    and (every i, item in items {
      developers.get(item.developer) == contents[i].1.developer
        and contents[i].1.prices.has(market.currency)
    })
    and editions.are_values(
      items.map(item => Int(item.value)),
      includes,
      prices_in(contents, market.currency),
    )
}

pub spec fn prices_in(contents: [(Text, Game)], currency: Currency) -> [Price] {
  contents.map(((_, game)) => game.prices.get(currency) else 0)
}

// Whether each developer's payouts are those of real sales, and no buyer pays less than the lowest.
pub spec fn is_worked_out(market: Market, includes: [GameSet]) -> Bool {
  market.earnings.size == market.sheet.shares.size and every d, found in market.earnings {
    earnings.are_real(found, market.sheet, d)
      and editions.is_possible(includes, found.lowest_when)
      and every owned: GameSet {
        if editions.is_possible(includes, owned) {
          earnings.pays_at_least(market.sheet, d, owned, found.lowest)
        }
      }
  }
}

fn refusal(field: Str, take reason: error.Sentence, code: error.Sentence) -> error.Error {
  error.with_field(error.new(422, reason, code), field)
}

// Those of `ids` that are among the contents.
fn game_set(contents: [(Text, Game)], ids: [Text]) -> GameSet {
  require contents.size <= max_contents
  claim is_set_of(result, contents, ids)

  var games: GameSet = 0
  for position, (id, _) in contents {
    if ids.has(id) { games |= u32(1) << position }
  }

  games
}

fn developers_of(contents: [(Text, Game)]) -> List<Text> {
  claim are_developers(result, contents)

  Set.of(contents.map(((_, game)) => game.developer)).keys().sorted()
}

// Returns none if a game isn't sold in this currency.
fn list_prices(contents: [(Text, Game)], currency: Currency) -> List<Price>? {
  claim (result is not none) == every i in 0..contents.size { contents[i].1.prices.has(currency) }
  claim if result is some(prices) { prices == prices_in(contents, currency) }

  var prices = List<Price>()
  for (_, game) in contents { prices.push(try game.prices.get(currency)) }
  prices
}

fn items_of(contents: [(Text, Game)], developers: [Text], values: [Int]) -> List<Item> {
  require values.size == contents.size
  claim result.map(item => Int(item.value)) == values
  claim every i, item in result { developers.get(item.developer) == contents[i].1.developer }

  List.filled_by(contents.size, position => {
    developer = developers.find(contents[position].1.developer) else panic("they're all listed")
    Item { developer, value: Price(values[position]) }
  })
}

// What a developer gets from a sale in one currency: of the whole bundle, and at worst.
pub data Payouts { currency: Currency, full: Int, lowest: Int }

// What the terms mean for one developer. `games` are their own that are in the bundle, and
// `shares` are everyone's.
pub data Deal { games: List<Text>, share: Share, payouts: List<Payouts>, shares: Shares }

// Returns none if they have no game in the bundle.
pub fn Terms.deal_for(self, developer: Str) -> Deal? {
  claim (result is not none) == @developers.has(developer)
  claim if result is some(deal) {
    every id: Text {
      deal.games.has(id) == any i in 0..@contents.size {
        @contents[i].0 == id and @contents[i].1.developer == developer
      }
    }
  }

  claim if result is some(deal) and @developers.find(developer) is some(d) {
    deal.share == @plan.shares[developer]
      and identical(deal.shares, @plan.shares)
      and deal.payouts.size == @markets.size
      and every i, market in @markets {
        deal.payouts[i].currency == market.currency
          and deal.payouts[i].full == market.earnings[d].full
          and deal.payouts[i].lowest == market.earnings[d].lowest
      }
  }

  d = try @developers.find(developer)
  games = @contents.filter(((_, game)) => game.developer == developer).map(((id, _)) => id)
  payouts = @markets.map(market => {
    Earnings { full, lowest, .. } = market.earnings[d]
    Payouts { currency: market.currency, full, lowest }
  })

  Deal { games, share: @plan.shares[developer], payouts, shares: @plan.shares }
}

// The ids of the games in a set.
pub fn Terms.ids_in(self, games: GameSet) -> List<Text> {
  claim every id: Text {
    result.has(id) == any i in 0..@contents.size { @contents[i].0 == id and has_game(games, i) }
  }

  var ids = List<Text>()
  for position, (id, _) in @contents {
    if has_game(games, position) { ids.push(id) }
  }

  ids
}

// The ids of a developer's games that have no value of their own in this market, in the order of
// the contents.
pub fn Terms.free_games(self, market: Market, developer: Int) -> List<Text> {
  claim @are_free_games(result, market, developer)

  var ids = List<Text>()
  for position, item in market.sheet.items {
    if item.developer == developer and item.value == 0 { ids.push(@contents[position].0) }
  }

  ids
}

pub spec fn Terms.are_free_games(self, ids: [Text], market: Market, developer: Int) -> Bool {
  every id: Text {
    ids.has(id) == any i, item in market.sheet.items {
      item.developer == developer
        and item.value == 0
        and i < @contents.size
        and @contents[i].0 == id
    }
  }
}

pub fn Terms.market_in(self, currency: Str) -> read Market? {
  claim (result is not none) == @markets.any(market => market.currency == currency)
  claim if result is some(market) { market.currency == currency and @markets.has(market) }

  @markets.first_where(it => it.currency == currency)
}

// The sale to a buyer, less their coupon, and which of the contents they already have. `library`
// has the ids of their games and of all that those include. Returns none if the bundle isn't sold
// in this currency, and otherwise fails with 409 if it overcharges.
pub fn Terms.quote(self, currency: Str, library: [Text], coupon: Price = 0) -> (Sale, GameSet)? {
  claim fails == (@market_in(currency) is not none and @overcharges())
  claim if succeeds { (result is not none) == (@market_in(currency) is not none) }
  claim if succeeds and result is some((sale, owned)) and @market_in(currency) is some(market) {
    is_set_of(owned, @contents, library)
      and sale == market.sheet.sell(owned).with_coupon(coupon)
      and if coupon == 0 { sale == market.sheet.sell(owned) }
  }

  // Nobody is quoted twice for included content, whichever build saved the terms.
  claim if succeeds and result is not none { @counts_content_once() }

  // It pays nobody whose games it charges for less than their lowest payout.
  claim if succeeds
      and @is_sound()
      and result is some((sale, owned))
      and @market_in(currency) is some(market) {
    every d in 0..@developers.size {
      sale.payouts[d] >= market.earnings[d].lowest or not market.sheet.charges_for(d, owned)
    }
  }

  market = try @market_in(currency)
  @check_fit_to_sell()
  owned = game_set(@contents, library)
  if not editions.can_own(@includes, owned) { panic("the lowest payouts left this buyer out") }
  sale = market.sheet.sell(owned).with_coupon(coupon)

  proof if @is_sound() { covers_buyer(self, owned) }
  (sale, owned)
}

// Sound terms have one market for each currency, and its lowest payouts cover any possible buyer.
pub proof fn covers_buyer(terms: Terms, owned: GameSet) {
  require terms.is_sound(), editions.is_possible(terms.includes, owned)
  claim terms.markets.all_distinct(market => market.currency)
  claim every market in terms.markets {
    market.sheet.shares.size == terms.developers.size and every d in 0..terms.developers.size {
      earnings.pays_at_least(market.sheet, d, owned, market.earnings[d].lowest)
    }
  }
}
