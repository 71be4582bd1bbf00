// One sale of a bundle in one currency: what the buyer pays, and who gets it.
part rounded_sales, sale_proofs

import big { Integer }
import ./money { Price, Rate, Share, whole }

// The most games that a bundle may hold, counting those that its editions include.
pub const max_contents = 20

// A set of a bundle's games, with a bit for each position.
pub type GameSet = u32

pub fn has_game(games: GameSet, position: Int) -> Bool {
  require 0 <= position < max_contents

  ((games >> position) & 1) == 1
}

// `value` is the price of a game's own content, without that of the games that it includes.
// `developer` is a position in the sheet's shares.
pub data Item { developer: Size, value: Price }

// All that decides a bundle's sales in one currency. The default is for sheets that were saved
// without a `scaling`.
pub data Sheet {
  items: List<Item>,
  shares: List<Share>,
  discount: Rate,
  fee: Rate,
  scaling: Scaling = :rounded,
} where items.size <= max_contents, items.all(item => item.developer < shares.size)

pub type Sale {
  pub readonly subtotal: Int,  // before the discount
  pub readonly coupon_used: Int = 0,
  pub readonly price: Int,
  pub readonly fee: Int,
  pub readonly payouts: List<Int>,  // for each developer
}
  claim @fee + @payouts.sum() == @price
  claim @fee >= 0 and every payout in @payouts { payout >= 0 }

// The value of the content that the buyer lacks, with each game counted once.
pub spec fn lacking(sheet: Sheet, owned: GameSet) -> Int {
  range_list(0, sheet.items.size)
    .sum(i => if has_game(owned, i) { 0 } else { sheet.items[i].value })
}

// The part of that value which is one developer's.
pub spec fn lacking_of(sheet: Sheet, developer: Int, owned: GameSet) -> Int {
  range_list(0, sheet.items.size).sum(i => {
    if has_game(owned, i) or sheet.items[i].developer != developer {
      0
    } else {
      sheet.items[i].value
    }
  })
}

// Each developer's share, times the value of theirs that the buyer lacks, over all of their value.
// The fractions are put over one denominator, which is then left out, so nothing is rounded.
pub spec fn exact_weights(sheet: Sheet, owned: GameSet) -> [Int] {
  range_list(0, sheet.shares.size).map(d => unit_weight(sheet, d) * lacking_of(sheet, d, owned))
}

// The developer's share over all of their value, times that one denominator.
spec fn unit_weight(sheet: Sheet, developer: Int) -> Int {
  require 0 <= developer < sheet.shares.size

  worth = range_list(0, sheet.shares.size).map(d => lacking_of(sheet, d, 0))
  sheet.shares[developer] * product_without(worth, developer)
}

// The product of all the values but one. A 0 is left out too, since it's never divided by.
spec fn product_without(values: [Int], skipped: Int) -> Int {
  claim result >= 1

  last = values.last() else return 1
  others = product_without(values[..values.size - 1], skipped)
  if values.size - 1 == skipped or last <= 0 { others } else { others * last }
}

// Whether the buyer lacks something of this developer's that isn't free.
pub fn Sheet.charges_for(self, developer: Int, owned: GameSet) -> Bool {
  any i in 0..@items.size {
    @items[i].developer == developer and @items[i].value > 0 and not has_game(owned, i)
  }
}

// The value of each developer's content that the buyer lacks.
fn Sheet.charges(self, owned: GameSet) -> List<Int> {
  claim result.size == @shares.size and result.sum() == lacking(self, owned)
  claim every d in 0..@shares.size { result[d] >= 0 and (result[d] > 0) == @charges_for(d, owned) }
  claim every d in 0..@shares.size { result[d] == lacking_of(self, d, owned) }

  var charges = List.filled(@shares.size, 0)
  for position, item in @items {
    if not has_game(owned, position) { charges[item.developer] += item.value }
  }

  charges
}

fn Sheet.price_and_fee(self, subtotal: Int) -> (Int, Int) {
  price = subtotal * (whole - @discount) / whole
  (price, price * @fee / whole)
}

// `owned` has to have the games that the buyer's editions include too.
pub fn Sheet.sell(self, owned: GameSet) -> Sale { Till(self).sell(owned) }

// A rough weight times two amounts has to fit in an i128.
const rough_bits = 50

// A sheet with the part of the arithmetic that's the same for every buyer, which is slow to repeat.
pub type Till {
  pub readonly sheet: Sheet,
  unit_weights: List<Integer>,
  // The unit weights over `divisor`, rounded down, which are small enough to multiply quickly.
  rough_weights: List<Int>,
  divisor: Integer,
}
  claim @unit_weights.size == @sheet.shares.size
    and every d, weight in @unit_weights { weight.value() == unit_weight(@sheet, d) }
  claim @rough_weights.size == @unit_weights.size
    and @divisor.value() > 0
    and every d, rough in @rough_weights {
      0 <= unit_weight(@sheet, d) - rough * @divisor.value() < @divisor.value()
    }

pub fn Till.new(sheet: Sheet) -> Till {
  claim result.sheet == sheet

  worth = sheet.charges(0)
  unit_weights = List.filled_by(worth.size, d => times_others(sheet.shares[d], worth, d))
  bits = unit_weights.map(it => it.magnitude.bit_length()).max() else 0
  divisor = Integer.from_int(1).shl(max(bits - rough_bits, 0))
  rough_weights = unit_weights.map(weight => {
    weight.div_rem_floor(divisor)?.quotient.to_int() else panic("it has at most 50 bits")
  })

  Till { sheet, unit_weights, rough_weights, divisor }
}

fn times_others(share: Share, worth: [Int], developer: Int) -> Integer {
  claim result.value() == share * product_without(worth, developer)

  var product = Integer.from_int(share)
  for d, value in worth {
    if d != developer and value > 0 { product = product.mul_int(value) }
  }

  product
}

// Saved bundles have lowest payouts that came from this arithmetic, so a change to it needs a new
// Scaling.
pub fn Till.sell(self, owned: GameSet) -> Sale {
  claim result.subtotal == lacking(@sheet, owned) and result.coupon_used == 0

  // The price is rounded down, in the buyer's favor, and the fee in the developers'.
  claim 0 <= result.subtotal * (whole - @sheet.discount) - result.price * whole < whole
  claim 0 <= result.price * @sheet.fee - result.fee * whole < whole
  claim result.price <= lacking(@sheet, owned)

  // Nobody is paid for content that the buyer already has.
  claim result.payouts.size == @sheet.shares.size
  claim every d in 0..@sheet.shares.size { result.payouts[d] == 0 or @sheet.charges_for(d, owned) }

  // What's left after the fee is split by the exact scaled shares, to the unit.
  claim if result.subtotal > 0 and @sheet.scaling is :exact {
    money.is_fair_split(result.payouts, result.price - result.fee, exact_weights(@sheet, owned))
  }

  // In terms that an earlier build saved, it's split by the rounded ones, to within a unit.
  claim if result.subtotal > 0 and @sheet.scaling is :rounded {
    is_rounded_split(result.payouts, result.price - result.fee, @sheet, owned)
  }

  charged = @sheet.charges(owned)
  subtotal = charged.sum()
  if subtotal == 0 {
    return Sale { subtotal, price: 0, fee: 0, payouts: List.filled(charged.size, 0) }
  }

  (price, fee) = @sheet.price_and_fee(subtotal)
  payouts = match @sheet.scaling {
    :exact => {
      weights = List.filled_by(charged.size, d => @unit_weights[d].mul_int(charged[d]))
      prove money.values_of(weights) == exact_weights(@sheet, owned)
      money.split_big(price - fee, weights)
    }
    :rounded => @sheet.split_rounded(price - fee, owned, charged)
  }

  Sale { subtotal, price, fee, payouts }
}

// Whether this sale is sure to pay each developer whose games it charges for at least their
// `least`. It's much quicker than the sale, and says no if that's too close to tell.
pub fn Till.surely_pays(self, owned: GameSet, least: [Int]) -> Bool {
  require least.size == @sheet.shares.size
  claim if result and @sell(owned) returns sale {
    every d in 0..least.size {
      sale.payouts[d] >= least[d] or not @sheet.charges_for(d, owned)
    }
  }

  charged = @sheet.charges(owned)
  (price, fee) = @sheet.price_and_fee(charged.sum())

  // Each developer's own weight is rounded down, and the total up.
  var total = i128(0)
  for d, charge in charged {
    invariant total * @divisor.value() >= exact_weights(@sheet, owned)[..d].sum()

    total += i128(@rough_weights[d] + 1) * charge
  }

  proof rough_payouts_are_safe(self, owned, charged, price - fee, total, least)
  @sheet.scaling is :exact and every d, charge in charged {
    charge == 0 or i128(@rough_weights[d]) * charge * (price - fee) >= total * least[d]
  }
}

// This sale with as much of a coupon taken off as the store's fee can pay for.
pub fn Sale.with_coupon(self, coupon: Price) -> Sale {
  claim result.subtotal == @subtotal and result.price + result.coupon_used == @price + @coupon_used
  claim 0 <= @price - result.price <= coupon
  claim result.fee == max(@fee - coupon, 0)
  claim result.payouts == @payouts

  used = min(coupon, @fee)
  Sale { ..self, coupon_used: @coupon_used + used, price: @price - used, fee: @fee - used }
}
