// Amounts are whole numbers of a currency's smallest unit, such as cents, or yen.
import big { Integer }

// A code such as "USD".
pub type Currency = Text
  where it.size == 3 and it.bytes.all(byte => byte is 'A'..='Z'), "must be three capital letters"

pub const max_price = 1_000_000_000

// What one game costs.
pub type Price = Int where 0 <= it <= max_price

// Rates are in basis points, so this is 100%.
pub const whole = 10_000

pub type Rate = Int where 0 <= it <= whole

// A developer's part of what the whole bundle earns.
pub type Share = Int where 1 <= it <= whole

type Units = Decimal(0)

// Splits an amount in proportion to the weights. The units that rounding leaves over go to the
// parts that lost most by it, and on a tie to the earlier one.
pub fn split(amount: Int, weights: [Int]) -> List<Int> {
  proved require amount >= 0 and weights.sum() > 0
  proved require every weight in weights { weight >= 0 }
  claim result.size == weights.size and result.sum() == amount
  claim every i in 0..weights.size {
    is_within_a_unit(result[i], amount, weights[i], weights.sum())
  }

  claim every i in 0..weights.size { result[i] >= 0 and (weights[i] > 0 or result[i] == 0) }

  parts = Units.units(amount).split_by_weights(weights) else panic("some weight is positive")
  parts.map(part => part.units)
}

// The same, for weights that are too large for an Int.
pub fn split_big(amount: Int, weights: [Integer]) -> List<Int> {
  proved require amount >= 0 and values_of(weights).sum() > 0
  proved require every weight in weights { weight.value() >= 0 }
  claim is_fair_split(result, amount, values_of(weights))
  claim result.size == weights.size and result.sum() == amount
  claim every i in 0..weights.size {
    result[i] >= 0 and (weights[i].value() > 0 or result[i] == 0)
  }

  spec values = values_of(weights)
  var total = Integer.from_int(0)
  for at, weight in weights {
    invariant total.value() == values[..at].sum()

    total = total.add(weight)
  }

  var parts = List<Int>(), shortfalls = List<Integer>()
  for at, weight in weights {
    invariant parts.size == at and shortfalls.size == at
    invariant every i in 0..at {
      shortfalls[i].value() == amount * values[i] - parts[i] * total.value()
        and 0 <= shortfalls[i].value() < total.value()
    }

    invariant values_of(shortfalls).sum()
      == amount * values[..at].sum() - parts.sum() * total.value()

    division = weight.mul_int(amount).div_rem_floor(total) else panic("some weight is positive")
    parts.push(division.quotient.to_int() else panic("no part is more than the amount"))
    shortfalls.push(take division.remainder)
  }

  while parts.sum() < amount {
    invariant parts.size == weights.size
      and shortfalls.size == weights.size
      and parts.sum() <= amount
    invariant values_of(shortfalls).sum() == (amount - parts.sum()) * total.value()
    invariant every i in 0..parts.size {
      shortfalls[i].value() == amount * values[i] - parts[i] * total.value()
        and -total.value() < shortfalls[i].value() < total.value()
    }

    invariant every i in 0..parts.size, j in 0..parts.size {
      if shortfalls[i].value() < 0 <= shortfalls[j].value() {
        lost = shortfalls[i].value() + total.value()
        lost > shortfalls[j].value() or (lost == shortfalls[j].value() and i < j)
      }
    }

    most = find_largest(shortfalls)
    parts[most] += 1
    shortfalls[most] = shortfalls[most].sub(total)
  }

  prove every i in 0..parts.size { shortfall(parts, amount, values, i) == shortfalls[i].value() }
  parts
}

// The position of the first of the largest numbers.
fn find_largest(numbers: [Integer]) -> Int {
  require not numbers.is_empty()
  claim 0 <= result < numbers.size
  claim every i, number in numbers {
    number.value() < numbers[result].value()
      or (number.value() == numbers[result].value() and result <= i)
  }

  var largest = 0
  for i in 1..numbers.size {
    if numbers[i].compare(numbers[largest]) > 0 { largest = i }
  }

  largest
}

pub spec fn values_of(numbers: [Integer]) -> [Int] { numbers.map(number => number.value()) }

// Whether `part` is less than one unit away from `amount * weight / total`.
pub spec fn is_within_a_unit(part: Int, amount: Int, weight: Int, total: Int) -> Bool {
  (part - 1) * total < amount * weight < (part + 1) * total
}

// A part is no less than an estimate of it that rounds its weight down, and the total weight up.
pub proof fn estimate_is_safe(
  part: Int,
  amount: Int,
  weight: Int,
  total: Int,
  rough_weight: Int,
  rough_total: Int,
  divisor: Int,
  least: Int,
) {
  require is_within_a_unit(part, amount, weight, total), part >= 0, amount >= 0, divisor > 0
  require rough_weight * divisor <= weight, total <= rough_total * divisor
  claim if rough_weight * amount >= rough_total * least { part >= least }
}

// Whether the parts split the amount in proportion to the weights. Each is rounded down, and the
// units that are left go to those that lost most by that, and on a tie to the earlier one.
pub spec fn is_fair_split(parts: [Int], amount: Int, weights: [Int]) -> Bool {
  opaque
  total = weights.sum()
  parts.size == weights.size and parts.sum() == amount and every i in 0..parts.size {
    is_within_a_unit(parts[i], amount, weights[i], total) and every j in 0..parts.size {
      if shortfall(parts, amount, weights, i) < 0 <= shortfall(parts, amount, weights, j) {
        lost = shortfall(parts, amount, weights, i) + total
        lost > shortfall(parts, amount, weights, j)
          or (lost == shortfall(parts, amount, weights, j) and i < j)
      }
    }
  }
}

// How far a part is below its exact amount, times the total weight. It's negative if it's above.
spec fn shortfall(parts: [Int], amount: Int, weights: [Int], i: Int) -> Int {
  require 0 <= i < parts.size == weights.size

  amount * weights[i] - parts[i] * weights.sum()
}
