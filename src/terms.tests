import ./samples { game, plan_for, two_games }

fn refusal_code(plan: Plan, games: [(Text, Game)]) -> Text? {
  _ = Terms(plan, 0, games) catch e { return e.client_code() }
  none
}

test "each currency is worked out from its own prices" {
  var games = two_games()
  games[0].1.prices["JPY"] = 101
  plan = Plan { ..plan_for(games, [("bo", 7500), ("ann", 2500)], 2000), currencies: ["USD", "JPY"] }
  terms = Terms(plan, 3000, games)
  expect terms.developers == ["ann", "bo"]
  expect terms.markets.map(market => market.earnings[0].full) == [560, 434]
  expect terms.markets.map(market => market.earnings[0].lowest) == [560, 56]
  expect terms.ids_in(terms.markets[1].earnings[0].lowest_when) == ["kite"]
}

test "an edition comes after what it includes, whatever their ids" {
  games = [game("a", "ann", 1500, ["z"]), game("z", "ann", 1000)]
  terms = Terms(plan_for(games, [("ann", 10_000)]), 0, games)
  expect terms.markets[0].earnings[0] == Earnings { full: 1500, lowest: 500, lowest_when: 0b01 }
  expect terms.ids_in(0b01) == ["z"]
}

test "the shares are for the games' developers, and nobody else" {
  games = two_games()
  expect refusal_code(plan_for(games, [("ann", 10_000)]), games) == "wrong_developers"
  expect refusal_code(plan_for(games, [("ann", 5000), ("cy", 5000)]), games) == "wrong_developers"
  three = plan_for(games, [("ann", 5000), ("bo", 4000), ("cy", 1000)])
  expect refusal_code(three, games) == "wrong_developers"
}

test "every game needs a price in each currency" {
  plan = Plan { ..plan_for(two_games(), [("ann", 5000), ("bo", 5000)]), currencies: ["USD", "EUR"] }
  expect refusal_code(plan, two_games()) == "missing_price"
}

test "a game may be free, but not all of a developer's" {
  games = [game("demo", "ann", 0), game("kite", "bo", 100), game("moss", "ann", 100)]
  shares: List<(Text, Share)> = [("ann", 5000), ("bo", 5000)]
  expect refusal_code(plan_for(games, shares), games) is none
  expect refusal_code(plan_for(games[..2], shares), games[..2]) == "all_free"
}

test "a bundle that would take too long to work through is refused" {
  parts = List.filled_by(20, i => game("part {i}", "ann", 100))
  collection = game("all", "ann", 1000, parts.map(((id, _)) => id))
  plan = plan_for([collection], [("ann", 10_000)])
  expect refusal_code(plan, parts + [collection]) == "too_large"

  smaller = game("all", "ann", 1000, parts[1..].map(((id, _)) => id))
  in_six = Plan { ..plan, currencies: ["USD", "JPY", "EUR", "GBP", "BRL", "KRW"] }
  expect refusal_code(in_six, parts[1..] + [smaller]) == "too_large"
}
