// What follows from editions that include other games. Here `includes` has, for each of a bundle's
// games, the set of all that it includes. Those come before it in the list.
import ./money { Price }
import ./sales { GameSet, has_game, max_contents }

// Whether a buyer can have just these games. Whoever owns an edition has all that it includes.
pub fn can_own(includes: [GameSet], owned: GameSet) -> Bool {
  require includes.size <= max_contents

  every i in 0..includes.size { not has_game(owned, i) or (includes[i] & ~owned) == 0 }
}

// Every set of the games that a buyer can own, starting with none of them.
pub fn combinations(includes: [GameSet]) -> List<GameSet> {
  require includes.size <= max_contents
  claim every owned: GameSet {
    result.has(owned) == (Int(owned) < 1 << includes.size and can_own(includes, owned))
  }

  var found = List<GameSet>()
  for owned in 0..u32(1) << includes.size {
    if can_own(includes, owned) { found.push(owned) }
  }

  found
}

// The total of the values that are in the set.
pub spec fn value_of(games: GameSet, values: [Int], count: Int) -> Int {
  range_list(0, count).sum(i => if has_game(games, i) { values[i] } else { 0 })
}

// Turns list prices into the value of each game's own content, so that values can be added up
// without counting anything twice.
pub fn content_values(includes: [GameSet], prices: [Price]) -> List<Int> {
  require includes.size == prices.size <= max_contents

  // An edition and all that it includes never come to more than the edition's price.
  claim result.size == prices.size
  claim every i in 0..prices.size {
    result[i] >= 0 and result[i] + value_of(includes[i], result, i) <= prices[i]
  }

  var values = List<Int>()
  for position, price in prices { values = with_game(values, includes[position], price) }

  values
}

// Adds the next game's value, which is its price less the value of what it includes. A collection
// may cost less than its parts. It then has no value of its own, and its price is spread over them.
fn with_game(values: [Int], included: GameSet, price: Price) -> List<Int> {
  require values.size < max_contents
  proved require every value in values { value >= 0 }
  claim result.size == values.size + 1 and result[values.size] >= 0
  claim result[values.size] + value_of(included, result, values.size) == price
  claim every i in 0..values.size { 0 <= result[i] <= values[i] }

  parts = List.filled_by(values.size, i => if has_game(included, i) { values[i] } else { 0 })
  if parts.sum() <= price { return values + [price - parts.sum()] }
  reduced = money.split(price, parts)
  List.filled_by(values.size, i => if has_game(included, i) { reduced[i] } else { values[i] }) + [0]
}
