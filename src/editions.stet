// What follows from editions that include other games. Here `includes` has, for each of a bundle's
// games, the set of all that it includes. Those come before it in the list.
import ./money { Price }
import ./sales { GameSet, has_game, max_contents }

// Whether a buyer can have just these games. Whoever owns an edition has all that it includes.
pub fn can_own(includes: [GameSet], owned: GameSet) -> Bool {
  require includes.size <= max_contents
  claim if every included in includes { included < 1 << max_contents } {
    result
      == every i in 0..includes.size { not has_game(owned, i) or is_subset(includes[i], owned) }
  }

  every i in 0..includes.size { not has_game(owned, i) or (includes[i] & ~owned) == 0 }
}

spec fn is_subset(some_games: GameSet, games: GameSet) -> Bool {
  every i in 0..max_contents { not has_game(some_games, i) or has_game(games, i) }
}

pub spec fn is_possible(includes: [GameSet], owned: GameSet) -> Bool {
  includes.size <= max_contents and Int(owned) < 1 << includes.size and can_own(includes, owned)
}

// Every set of the games that a buyer can own, starting with none of them.
pub fn combinations(includes: [GameSet]) -> List<GameSet> {
  require includes.size <= max_contents
  claim every owned: GameSet { result.has(owned) == is_possible(includes, owned) }

  var found = List<GameSet>()
  for owned in 0..u32(1) << includes.size {
    if can_own(includes, owned) { found.push(owned) }
  }

  found
}

// The total of the values that are in the set.
pub spec fn value_of(games: GameSet, values: [Int], count: Int) -> Int {
  range_list(0, count).sum(i => if has_game(games, i) { values[i] } else { 0 })
}

// What the game at this position comes to, with all that it includes.
pub spec fn value_with_parts(includes: [GameSet], values: [Int], position: Int) -> Int {
  values[position] + value_of(includes[position], values, position)
}

// Whether a later collection, which has no value of its own, includes this game or a part of it.
pub spec fn is_marked_down(includes: [GameSet], values: [Int], position: Int) -> Bool {
  any later in position + 1..values.size {
    values[later] == 0 and any part in 0..=position {
      has_game(includes[later], part) and (part == position or has_game(includes[position], part))
    }
  }
}

// The list prices of those games that the one at this position includes directly, and that include
// nothing themselves.
pub spec fn price_of_plain_parts(includes: [GameSet], prices: [Price], position: Int) -> Int {
  range_list(0, position).sum(part => {
    if is_plain_part(includes, position, part) { Int(prices[part]) } else { 0 }
  })
}

spec fn is_plain_part(includes: [GameSet], position: Int, part: Int) -> Bool {
  has_game(includes[position], part) and includes[part] == 0 and every other in 0..position {
    not (has_game(includes[position], other) and has_game(includes[other], part))
  }
}

// Whether each game, with all that it includes, comes to just its price. It may only come to less
// if a collection has marked it down. Each comes after its parts, so none of them is left out.
// Whatever else is in the bundle, no edition's own value has any of its plain parts' list prices.
pub spec fn are_values(values: [Int], includes: [GameSet], prices: [Price]) -> Bool {
  values.size == prices.size <= includes.size <= max_contents and every i in 0..values.size {
    values[i] >= 0
      and Int(includes[i]) < 1 << i
      and value_with_parts(includes, values, i) <= prices[i]
      and values[i] <= max(prices[i] - price_of_plain_parts(includes, prices, i), 0)
      and (value_with_parts(includes, values, i) == prices[i]
        or is_marked_down(includes, values, i))
  }
}

// Turns list prices into the value of each game's own content, so that values can be added up
// without counting anything twice.
pub fn content_values(includes: [GameSet], prices: [Price]) -> List<Int> {
  require includes.size == prices.size <= max_contents

  // A part that came after its edition would be charged for twice.
  require every i in 0..includes.size { Int(includes[i]) < 1 << i }
  claim are_values(result, includes, prices)

  var values = List<Int>()
  for position, price in prices {
    invariant are_values(values, includes, prices[..position])

    values = with_game(values, includes[position], price)
  }

  values
}

// Whether `next` is `values` with one more game's, which is its price less the value of what it
// includes. A collection may cost less than its parts. It then has no value of its own, and its
// price is spread over them in proportion.
spec fn adds_game(values: [Int], included: GameSet, price: Price, next: [Int]) -> Bool {
  parts = value_of(included, values, values.size)
  next.size == values.size + 1
    and next[values.size] == max(price - parts, 0)
    and next[values.size] + value_of(included, next, values.size) == price
    and every i in 0..values.size {
      0 <= next[i] <= values[i]
        and if parts > price and has_game(included, i) {
          money.is_within_a_unit(next[i], price, values[i], parts)
        } else {
          next[i] == values[i]
        }
    }
}

fn with_game(values: [Int], included: GameSet, price: Price) -> List<Int> {
  require values.size < max_contents
  proved require every value in values { value >= 0 }
  claim adds_game(values, included, price, result)

  parts = List.filled_by(values.size, i => if has_game(included, i) { values[i] } else { 0 })
  if parts.sum() <= price { return values + [price - parts.sum()] }
  reduced = money.split(price, parts)
  List.filled_by(values.size, i => if has_game(included, i) { reduced[i] } else { values[i] }) + [0]
}
