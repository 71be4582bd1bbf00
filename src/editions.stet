// What follows from editions that include other games. Here `includes` has, for each of a bundle's
// games, the set of all that it includes. Those come before it in the list.
part value_proofs

import ./money { Price }
import ./sales { GameSet, has_game, max_contents }

// Whether a buyer can have just these games. Whoever owns an edition has all that it includes.
pub fn can_own(includes: [GameSet], owned: GameSet) -> Bool {
  require includes.size <= max_contents
  claim if every included in includes { included < 1 << max_contents } {
    result
      == every i in 0..includes.size { not has_game(owned, i) or is_subset(includes[i], owned) }
  }

  every i in 0..includes.size { not has_game(owned, i) or (includes[i] & ~owned) == 0 }
}

spec fn is_subset(some_games: GameSet, games: GameSet) -> Bool {
  every i in 0..max_contents { not has_game(some_games, i) or has_game(games, i) }
}

pub spec fn is_possible(includes: [GameSet], owned: GameSet) -> Bool {
  includes.size <= max_contents and Int(owned) < 1 << includes.size and can_own(includes, owned)
}

// Every set of the games that a buyer can own, starting with none of them.
pub fn combinations(includes: [GameSet]) -> List<GameSet> {
  require includes.size <= max_contents
  claim every owned: GameSet { result.has(owned) == is_possible(includes, owned) }

  var found = List<GameSet>()
  for owned in 0..u32(1) << includes.size {
    if can_own(includes, owned) { found.push(owned) }
  }

  found
}

// The total of the values that are in the set.
pub spec fn value_of(games: GameSet, values: [Int], count: Int) -> Int {
  range_list(0, count).sum(i => if has_game(games, i) { values[i] } else { 0 })
}

// What the game at this position comes to, with all that it includes.
pub spec fn value_with_parts(includes: [GameSet], values: [Int], position: Int) -> Int {
  values[position] + value_of(includes[position], values, position)
}

// Whether a collection that has no value of its own includes this game or a part of it. One that's
// itself a part of this game doesn't count.
pub spec fn is_marked_down(includes: [GameSet], values: [Int], position: Int) -> Bool {
  require 0 <= position < includes.size <= max_contents, values.size <= includes.size

  any other in 0..values.size { values[other] == 0 and overlaps(includes, other, position) }
}

spec fn overlaps(includes: [GameSet], other: Int, position: Int) -> Bool {
  require 0 <= position < includes.size <= max_contents, 0 <= other < includes.size

  other != position and not has_game(includes[position], other) and any part in 0..=position {
    has_game(includes[other], part) and (part == position or has_game(includes[position], part))
  }
}

// The list prices of a game's plain parts, which include nothing and are in none of its other
// parts.
pub spec fn price_of_plain_parts(includes: [GameSet], prices: [Price], position: Int) -> Int {
  require 0 <= position < prices.size <= includes.size <= max_contents

  range_list(0, position).sum(part => {
    if is_plain_part(includes, position, part) { Int(prices[part]) } else { 0 }
  })
}

spec fn is_plain_part(includes: [GameSet], position: Int, part: Int) -> Bool {
  require 0 <= part < position < includes.size <= max_contents

  has_game(includes[position], part) and includes[part] == 0 and every other in 0..position {
    not (has_game(includes[position], other) and has_game(includes[other], part))
  }
}

// Whether each game, with all that it includes, comes to just its price. It may only come to less
// if a collection has marked it down. Each comes after its parts, so none of them is left out.
// Whatever else is in the bundle, no edition's own value has any of its plain parts' list prices.
pub spec fn are_values(values: [Int], includes: [GameSet], prices: [Price]) -> Bool {
  values.size == prices.size <= includes.size <= max_contents and every i in 0..values.size {
    values[i] >= 0
      and Int(includes[i]) < 1 << i
      and value_with_parts(includes, values, i) <= prices[i]
      and values[i] <= max(prices[i] - price_of_plain_parts(includes, prices, i), 0)
      and (value_with_parts(includes, values, i) == prices[i]
        or is_marked_down(includes, values, i))
  }
}

// Whether each game comes after its parts, and includes all that they do.
fn are_in_order(includes: [GameSet]) -> Bool {
  require includes.size <= max_contents

  every i in 0..includes.size {
    Int(includes[i]) < 1 << i and every part in 0..i {
      not has_game(includes[i], part) or every inner in 0..part {
        not has_game(includes[part], inner) or has_game(includes[i], inner)
      }
    }
  }
}

// Turns list prices into the value of each game's own content, so that values can be added up
// without counting anything twice.
pub fn content_values(includes: [GameSet], prices: [Price]) -> List<Int> {
  require includes.size == prices.size <= max_contents
  require are_in_order(includes)  // Otherwise a part could be charged for twice.
  claim are_values(result, includes, prices)

  // `alone` has, for each game, the values that its parts would have in a bundle of just that game.
  // It's worth no more than it would be there, or what another collection took off those parts
  // would be charged back as its own content.
  var values = List<Int>(), alone = List.filled(prices.size, List<Int>())
  for position, price in prices {
    invariant values.size == position and alone.size == prices.size
    invariant are_values(values, includes, prices[..position])
    invariant every parts in alone {
      parts.size == position and every value in parts { value >= 0 }
    }

    invariant every edition in position..prices.size {
      are_parts_alone(alone[edition], edition, values, includes, prices)
    }

    most = max(price - alone[position].sum(), 0)
    next = with_game(values, includes[position], price, most)
    next_alone = List.filled_by(prices.size, edition => {
      if has_game(includes[edition], position) {
        with_game(alone[edition], includes[position], price, most)
      } else {
        alone[edition] + [0]
      }
    })

    proof stays_valued(values, alone[position], includes, prices, next)
    prove every edition in position + 1..prices.size {
      are_parts_alone(next_alone[edition], edition, next, includes, prices)
    } by {
      if has_game(includes[edition], position) {
        spreads_alike(values, alone[edition], includes[position], price, most)
        takes_part(
          alone[edition],
          edition,
          values,
          includes,
          prices,
          most,
          next_alone[edition],
          next,
        )
      } else {
        skips_other(alone[edition], edition, values, includes, prices, most, next)
      }
    }

    (values, alone) = (next, next_alone)
  }

  values
}

// Whether `next` is `values` with one more game's, which is its price less the value of what it
// includes, up to `most`. A collection may cost less than its parts. It then has no value of its
// own, and its price is spread over them in proportion.
spec fn adds_game(values: [Int], included: GameSet, price: Price, most: Int, next: [Int]) -> Bool {
  parts = value_of(included, values, values.size)
  next.size == values.size + 1
    and next[values.size] == min(max(price - parts, 0), most)
    and value_of(included, next, values.size) == min(parts, price)
    and every i in 0..values.size {
      0 <= next[i] <= values[i]
        and if parts > price and has_game(included, i) {
          money.is_within_a_unit(next[i], price, values[i], parts)
        } else {
          next[i] == values[i]
        }
    }
}

fn with_game(values: [Int], included: GameSet, price: Price, most: Int) -> List<Int> {
  require values.size < max_contents
  proved require most >= 0 and every value in values { value >= 0 }
  claim adds_game(values, included, price, most, result)

  parts = List.filled_by(values.size, i => if has_game(included, i) { values[i] } else { 0 })
  prove parts.sum() == value_of(included, values, values.size)
  if parts.sum() <= price { return values + [min(price - parts.sum(), most)] }
  reduced = money.split(price, parts)
  next = List.filled_by(values.size, i => if has_game(included, i) {
    reduced[i]
  } else {
    values[i]
  }) + [0]

  prove value_of(included, next, values.size) == reduced.sum()
  prove every i in 0..values.size { reduced[i] <= parts[i] }
  next
}
