// Amounts are whole numbers of a currency's smallest unit, such as cents, or yen.

// A code such as "USD".
pub type Currency = Text
  where it.size == 3 and it.bytes.all(byte => byte is 'A'..='Z'), "must be three capital letters"

pub const max_price = 1_000_000_000

// What one game costs.
pub type Price = Int where 0 <= it <= max_price

// Rates are in basis points, so this is 100%.
pub const whole = 10_000

pub type Rate = Int where 0 <= it <= whole

// A developer's part of what the whole bundle earns.
pub type Share = Int where 1 <= it <= whole

type Units = Decimal(0)

// Splits an amount in proportion to the weights. The units that rounding leaves over go to the
// parts that lost most by it, and on a tie to the earlier one.
pub fn split(amount: Int, weights: [Int]) -> List<Int> {
  proved require amount >= 0 and weights.sum() > 0
  proved require every weight in weights { weight >= 0 }
  claim result.size == weights.size and result.sum() == amount
  claim every i in 0..weights.size {
    is_within_a_unit(result[i], amount, weights[i], weights.sum())
  }

  claim every i in 0..weights.size { result[i] >= 0 and (weights[i] > 0 or result[i] == 0) }

  parts = Units.units(amount).split_by_weights(weights) else panic("some weight is positive")
  parts.map(part => part.units)
}

// Splits an amount in proportion to the weights, with no part over its cap. What a part has no room
// for is split among the others in the same way.
pub fn split_capped(amount: Int, weights: [Int], caps: [Int]) -> List<Int> {
  require weights.size == caps.size and 0 <= amount <= caps.sum()
  require every i in 0..caps.size { caps[i] == 0 or (caps[i] > 0 and weights[i] > 0) }
  claim result.size == caps.size and result.sum() == amount
  claim every i in 0..caps.size { 0 <= result[i] <= caps[i] }

  // Each round hands out all that's left, or fills a part.
  var parts = List.filled(caps.size, 0)
  while parts.sum() < amount {
    invariant parts.size == caps.size and parts.sum() <= amount
    invariant every i in 0..caps.size { 0 <= parts[i] <= caps[i] }

    open_weights = List.filled_by(caps.size, i => if parts[i] < caps[i] { weights[i] } else { 0 })
    more = split(amount - parts.sum(), open_weights)
    parts = List.filled_by(caps.size, i => min(parts[i] + more[i], caps[i]))
  }

  parts
}

// Whether `part` is less than one unit away from `amount * weight / total`.
pub spec fn is_within_a_unit(part: Int, amount: Int, weight: Int, total: Int) -> Bool {
  (part - 1) * total < amount * weight < (part + 1) * total
}
