// What clients are sent about a bundle.
import json { Json }
import ./bundle { Bundle }
import ./terms { Terms }

pub data Summary is Json { id: Text, title: Text, organizer: Text, revision: Int }

pub fn summary(id: Str, bundle: Bundle) -> Summary {
  Summary { id, title: bundle.title, organizer: bundle.organizer, revision: bundle.revision }
}

pub data BundleView is Json {
  id: Text,
  title: Text,
  organizer: Text,
  revision: Int,
  games: List<Text>,
  contents: List<Content>,
  discount: Int,
  fee: Int,
  prices: List<FullPrice>,
  developers: List<Developer>,
}

pub data Content { id: Text, title: Text, developer: Text }

// The sale to a buyer who owns none of the bundle.
pub data FullPrice { currency: Text, subtotal: Int, price: Int, fee: Int }

pub data Developer { id: Text, name: Text, share: Int, earnings: List<Earned> }

pub data Earned { currency: Text, full: Int, lowest: Int, lowest_when_owning: List<Text> }

pub fn bundle_view(id: Str, bundle: Bundle) -> BundleView {
  terms = bundle.terms
  BundleView {
    id,
    title: bundle.title,
    organizer: bundle.organizer,
    revision: bundle.revision,
    games: terms.plan.games,
    contents: terms.contents.map(((game_id, game)) => {
      Content { id: game_id, title: game.title, developer: game.developer }
    }),
    discount: terms.plan.discount,
    fee: terms.fee,
    prices: terms.markets.map(market => {
      sale = market.sheet.sell(0)
      FullPrice {
        currency: market.currency,
        subtotal: sale.subtotal,
        price: sale.price,
        fee: sale.fee,
      }
    }),
    developers: developers(terms),
  }
}

fn developers(terms: Terms) -> List<Developer> {
  List.filled_by(terms.developers.size, d => {
    id = terms.developers[d]
    (_, game) = terms.contents.first_where(((_, it)) => it.developer == id)
      else panic("each developer has a game")
    Developer {
      id,
      name: game.developer_name,
      share: terms.plan.shares[id],
      earnings: earned(terms, d),
    }
  })
}

fn earned(terms: Terms, developer: Int) -> List<Earned> {
  terms.markets.map(market => {
    found = market.earnings[developer]
    Earned {
      currency: market.currency,
      full: found.full,
      lowest: found.lowest,
      lowest_when_owning: terms.ids_in(found.lowest_when),
    }
  })
}
