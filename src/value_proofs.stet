// Why the loop in `content_values` keeps its invariants. Each lemma is about adding the next game,
// which is the one at `values.size`.
part of editions

// Whether `parts` can be the values so far in a bundle of just this edition. They're the whole
// bundle's `values`, unless a collection from outside the edition has marked those down.
spec fn are_parts_alone(
  parts: [Int],
  edition: Int,
  values: [Int],
  includes: [GameSet],
  prices: [Price],
) -> Bool {
  parts.size == values.size <= edition < includes.size
    and includes.size == prices.size <= max_contents
    and (every i in 0..parts.size {
      parts[i] >= 0
        and (has_game(includes[edition], i) or parts[i] == 0)
        and if is_plain_part(includes, edition, i) { parts[i] == prices[i] }
    })
    and (is_marked_down(includes, values, edition) or agree_on(includes[edition], parts, values))
}

spec fn agree_on(games: GameSet, these: [Int], those: [Int]) -> Bool {
  these.size == those.size <= max_contents and every i in 0..these.size {
    if has_game(games, i) { these[i] == those[i] }
  }
}

proof fn stays_valued(
  values: [Int],
  parts: [Int],
  includes: [GameSet],
  prices: [Price],
  next: [Int],
) {
  require values.size < includes.size, includes.size == prices.size <= max_contents
  require are_in_order(includes), are_values(values, includes, prices[..values.size])
  require are_parts_alone(parts, values.size, values, includes, prices)
  require adds_game(
    values,
    includes[values.size],
    prices[values.size],
    max(prices[values.size] - parts.sum(), 0),
    next,
  )
  claim are_values(next, includes, prices[..next.size])

  at = values.size
  prove parts.sum() == value_of(includes[at], parts, at)
  prove price_of_plain_parts(includes, prices[..next.size], at) <= parts.sum()

  prove every i in 0..at {
    price_of_plain_parts(includes, prices[..next.size], i)
      == price_of_plain_parts(includes, prices[..at], i)
  }

  prove every i in 0..at {
    value_with_parts(includes, next, i) <= value_with_parts(includes, values, i)
  }

  prove every i in 0..at {
    value_with_parts(includes, next, i) == value_with_parts(includes, values, i)
      or (next[at] == 0 and overlaps(includes, at, i))
  }
}

// The game isn't a part of the edition.
proof fn skips_other(
  parts: [Int],
  edition: Int,
  values: [Int],
  includes: [GameSet],
  prices: [Price],
  most: Int,
  next: [Int],
) {
  require values.size < edition, are_parts_alone(parts, edition, values, includes, prices)
  require not has_game(includes[edition], values.size), most >= 0
  require adds_game(values, includes[values.size], prices[values.size], most, next)
  claim are_parts_alone(parts + [0], edition, next, includes, prices)
}

// The game is a part of the edition.
proof fn takes_part(
  parts: [Int],
  edition: Int,
  values: [Int],
  includes: [GameSet],
  prices: [Price],
  most: Int,
  next_parts: [Int],
  next: [Int],
) {
  require values.size < edition, are_parts_alone(parts, edition, values, includes, prices)
  require are_in_order(includes), has_game(includes[edition], values.size), most >= 0
  require if includes[values.size] == 0 { most == prices[values.size] }
  require adds_game(values, includes[values.size], prices[values.size], most, next)
  require adds_game(parts, includes[values.size], prices[values.size], most, next_parts)
  require if agree_on(includes[values.size], values, parts) {
    agree_on(includes[values.size], next, next_parts)
      and next[values.size] == next_parts[values.size]
  }

  claim are_parts_alone(next_parts, edition, next, includes, prices)
}

// What a game does to its parts depends on their values alone.
proof fn spreads_alike(these: [Int], those: [Int], included: GameSet, price: Price, most: Int) {
  require these.size == those.size < max_contents, most >= 0, Int(included) < 1 << these.size
  require every value in these { value >= 0 }
  require every value in those { value >= 0 }
  claim if agree_on(included, these, those)
      and with_game(these, included, price, most) returns one
      and with_game(those, included, price, most) returns other {
    agree_on(included, one, other) and one[these.size] == other[these.size]
  }
}
