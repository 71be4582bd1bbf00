// How the catalog's prices have moved since a bundle's terms were worked out.
import ./catalog { Game }
import ./money { Currency, Price }
import ./state { State }
import ./terms { Terms }

// `now` is none if the game no longer has a price in this currency.
pub data PriceChange { game: Text, currency: Currency, saved: Price, now: Price? }

// Whether the catalog has the terms' price for each of their contents, in each of their currencies.
pub fn are_current(state: State, terms: Terms) -> Bool {
  claim result == every entry in terms.contents {
    state.games.row(entry.0) is some(game) and every currency in terms.plan.currencies {
      game.prices.get(currency) == entry.1.prices.get(currency)
    }
  }

  terms.contents.all(((id, saved)) => {
    state.games.read(id, game => has_same_prices(saved, game, terms.plan.currencies))
      else panic("no game is ever removed")
  })
}

fn has_same_prices(saved: Game, game: Game, currencies: [Currency]) -> Bool {
  currencies.all(currency => game.prices.get(currency) == saved.prices.get(currency))
}

// The prices that differ, in the order of the contents and then of the currencies.
pub fn list(state: State, terms: Terms) -> List<PriceChange> {
  var changes = List<PriceChange>()
  for (id, was) in terms.contents {
    game = state.game(id)
    for currency in terms.plan.currencies {
      (saved, now) = (was.prices[currency], game.prices.get(currency))
      if now != saved { changes.push(PriceChange { game: id, currency, saved, now }) }
    }
  }

  changes
}
