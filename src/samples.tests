// Games and terms for the other tests.
import ./catalog { Game }
import ./money { Price, Rate, Share }
import ./state { State }
import ./terms { Plan, Terms }

// A game that costs `cents` in dollars, and as many yen.
pub fn game(id: Str, developer: Str, cents: Price, includes: [Text] = []) -> (Text, Game) {
  prices: catalog.Prices = Map.of_pairs([("USD", cents), ("JPY", cents)])
  (id, Game { developer, developer_name: developer, title: id, prices, includes: copy includes })
}

// A plan to sell the first ten of the games, in dollars.
pub fn plan_for(games: [(Text, Game)], shares: [(Text, Share)], discount: Rate = 0) -> Plan {
  ids = games.first_items(10).map(((id, _)) => id)
  Plan { games: ids, currencies: ["USD"], discount, shares: Map.of_pairs(shares) }
}

// Ann's game of 10.00 and Bo's of 30.00.
pub fn two_games() -> List<(Text, Game)> { [game("moss", "ann", 1000), game("kite", "bo", 3000)] }

// Those two games, with no fee.
pub fn two_game_terms(ann_share: Share, discount: Rate = 0) -> Terms {
  shares: List<(Text, Share)> = [("ann", ann_share), ("bo", 10_000 - ann_share)]
  Terms(plan_for(two_games(), shares, discount), 0, two_games())
}

// A State whose catalog has these games.
pub fn state_with(games: [(Text, Game)]) -> State {
  var state = State {}
  for (id, listed) in games { state.games.put(id, listed) }
  state
}
