const offered = Deal {
  games: ["moss"],
  share: 4000,
  payouts: [
    Payouts { currency: "USD", full: 800, lowest: 350 },
    Payouts { currency: "JPY", full: 900, lowest: 400 },
  ],
  shares: Map.of_pairs([("ann", 4000), ("bo", 6000)]),
}

// Whether the conditions hold once the deal on offer has been changed.
fn survives(conditions: [Condition], change: fn(edit Deal)) -> Bool {
  var deal = copy offered
  change(edit deal)
  all_hold(conditions, deal)
}

fn at_least(dollars: Amount, yen: Amount, share: Share? = none) -> List<Condition> {
  with_minimums(offered, Map.of_pairs([("USD", dollars), ("JPY", yen)]), share)
    else panic("those are its currencies")
}

test "an acceptance holds for the same deal or a better one" {
  expect all_hold(accepting(offered), offered)
  expect survives(accepting(offered), deal => { deal.share = 4001 })
  expect survives(accepting(offered), deal => { deal.payouts[1].lowest += 1 })
}

test "an acceptance ends if anything is lower, by even one unit" {
  expect not survives(accepting(offered), deal => { deal.share = 3999 })
  expect not survives(accepting(offered), deal => { deal.payouts[1].lowest -= 1 })
  expect not survives(accepting(offered), deal => { deal.payouts[0].full -= 1 })
}

test "a minimum holds down to the very unit, in every currency" {
  expect all_hold(at_least(350, 400), offered)
  expect not all_hold(at_least(351, 400), offered)
  expect not all_hold(at_least(350, 401), offered)
}

test "a minimum lets the share fall, unless it has a least share" {
  expect survives(at_least(0, 0), deal => { deal.share = 1 })
  expect survives(at_least(0, 0, 3000), deal => { deal.share = 3000 })
  expect not survives(at_least(0, 0, 3000), deal => { deal.share = 2999 })
}

test "no consent stretches to another game or currency, and dropping a currency ends none" {
  conditions = each(accepting(offered), at_least(1, 1))
  expect not survives(conditions, deal => deal.games.push("fern"))
  expect not survives(conditions, deal => { deal.payouts[1].currency = "EUR" })
  expect survives(conditions, deal => deal.payouts.truncate(1))
}

test "minimums name just the bundle's currencies" {
  expect with_minimums(offered, Map.of_pairs([("USD", 1)]), none) is none
  expect with_minimums(offered, Map.of_pairs([("USD", 1), ("EUR", 1)]), none) is none
  expect with_minimums(offered, Map.of_pairs([("USD", 1), ("JPY", 1), ("EUR", 1)]), none) is none
}
