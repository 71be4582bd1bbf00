// What clients are sent about a bundle.
import json { Json }
import server/http { Response }
import server/saved_state { Tx }
import ./access { Viewer }
import ./bundle { Answer, AnswerKind, Approval, Bundle, Ending, Status }
import ./consent { Condition }
import ./price_changes { PriceChange }
import ./state { State }
import ./terms { Shares, Terms }

pub data Summary is Json {
  id: Text,
  title: Text,
  organizer: Text,
  revision: Int,
  status: Status,
  prices_changed: Bool,
}

pub fn summary(state: State, id: Str, bundle: Bundle) -> Summary {
  Summary {
    id,
    title: bundle.title,
    organizer: bundle.organizer,
    revision: bundle.revision,
    status: bundle.status(),
    prices_changed: not price_changes.are_current(state, bundle.terms),
  }
}

pub data BundleView is Json {
  id: Text,
  title: Text,
  organizer: Text,
  revision: Int,
  status: Status,
  overcharges: Bool,
  approval: Approval?,
  ending: Ending?,
  replaces: Text?,
  replacement: Text?,
  games: List<Text>,
  contents: List<Content>,
  discount: Int,
  fee: Int,
  prices: List<FullPrice>,
  price_changes: List<PriceChange>,
  developers: List<Developer>,
}

pub data Content { id: Text, title: Text, developer: Text }

// The sale to a buyer who owns none of the bundle.
pub data FullPrice { currency: Text, subtotal: Int, price: Int, fee: Int }

pub data Developer {
  id: Text,
  name: Text,
  share: Int,
  earnings: List<Earned>,
  consents: Bool,
  answer: AnswerView?,
}

// `unmet` are those of the conditions that don't hold now.
pub data AnswerView {
  kind: AnswerKind,
  revision: Int,
  conditions: List<Condition>,
  unmet: List<Condition>,
  proposed_shares: Shares?,
}

// `free` are the developer's games that a buyer may receive without paying them `lowest`.
pub data Earned {
  currency: Text,
  full: Int,
  lowest: Int,
  lowest_when_owning: List<Text>,
  free: List<Text>,
}

// Whether each developer is shown with the payouts and free games that the terms have for them.
pub spec fn shows_earnings(shown: [Developer], terms: Terms) -> Bool {
  shown.size == terms.developers.size and every d, developer in shown {
    developer.id == terms.developers[d] and shows_payouts(developer.earnings, terms, d)
  }
}

pub spec fn shows_payouts(shown: [Earned], terms: Terms, developer: Int) -> Bool {
  shown.size == terms.markets.size and every i, market in terms.markets {
    market.earnings.get(developer) is some(found)
      and shown[i].currency == market.currency
      and shown[i].full == found.full
      and shown[i].lowest == found.lowest
      and terms.are_free_games(shown[i].free, market, developer)
  }
}

pub fn bundle_view(state: State, viewer: Viewer, id: Str, bundle: Bundle) -> BundleView {
  claim result.revision == bundle.revision and shows_earnings(result.developers, bundle.terms)
  claim result.status == bundle.status() and result.overcharges == bundle.terms.overcharges()
  claim every shown in result.developers {
    shown.consents == bundle.has_consent_of(shown.id)
      and bundle.terms.plan.shares.get(shown.id) == shown.share
  }

  // It names no other bundle that the viewer may not see.
  claim if result.replaces is some(other) { access.may_see(state, viewer, other) }
  claim if result.replacement is some(other) { access.may_see(state, viewer, other) }

  terms = bundle.terms
  BundleView {
    id,
    title: bundle.title,
    organizer: bundle.organizer,
    revision: bundle.revision,
    status: bundle.status(),
    overcharges: terms.overcharges(),
    approval: bundle.approval(),
    ending: if bundle.stage is :ended(_, ending) { ending } else { none },
    replaces: link_to(state, viewer, bundle.replaces),
    replacement: link_to(state, viewer, state.replacement_of(id)),
    games: terms.plan.games,
    contents: terms.contents.map(((game_id, game)) => {
      Content { id: game_id, title: game.title, developer: game.developer }
    }),
    discount: terms.plan.discount,
    fee: terms.fee,
    prices: terms.markets.map(market => {
      sale = market.sheet.sell(0)
      FullPrice {
        currency: market.currency,
        subtotal: sale.subtotal,
        price: sale.price,
        fee: sale.fee,
      }
    }),
    price_changes: price_changes.list(state, terms),
    developers: developers(bundle),
  }
}

// The reply to a write, which is the bundle's page as its sender may see it.
pub fn reply(status: http.Success, state: State, tx: Tx, id: Str, bundle: Bundle) -> Response {
  http.json_of(status, bundle_view(state, access.writer(tx), id, bundle))
}

fn link_to(state: State, viewer: Viewer, id: Text?) -> Text? {
  if access.may_see(state, viewer, try id) { id } else { none }
}

fn developers(bundle: Bundle) -> List<Developer> {
  claim shows_earnings(result, bundle.terms)
  claim every shown in result {
    shown.consents == bundle.has_consent_of(shown.id)
      and bundle.terms.plan.shares.get(shown.id) == shown.share
  }

  terms = bundle.terms
  List.filled_by(terms.developers.size, d => {
    id = terms.developers[d]
    (_, game) = terms.contents.first_where(((_, it)) => it.developer == id)
      else panic("each developer has a game")
    Developer {
      id,
      name: game.developer_name,
      share: terms.plan.shares[id],
      earnings: earned(terms, d),
      consents: bundle.has_consent_of(id),
      answer: answer_view(bundle, id),
    }
  })
}

fn earned(terms: Terms, developer: Int) -> List<Earned> {
  claim shows_payouts(result, terms, developer)

  terms.markets.map(market => {
    found = market.earnings[developer]
    Earned {
      currency: market.currency,
      full: found.full,
      lowest: found.lowest,
      lowest_when_owning: terms.ids_in(found.lowest_when),
      free: terms.free_games(market, developer),
    }
  })
}

fn answer_view(bundle: Bundle, developer: Str) -> AnswerView? {
  answer = try bundle.answers.get(developer)
  deal = bundle.terms.deal_for(developer) else panic("they're one of its developers")
  unmet = answer.conditions.filter(condition => not condition.holds(deal))
  Answer { kind, revision, conditions, proposed_shares } = answer
  AnswerView { kind, revision, conditions, unmet, proposed_shares }
}
