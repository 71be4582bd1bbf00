// Earlier builds rounded each scaled share up to eight decimal places. The terms that they saved
// are still sold that way, since their developers agreed to those amounts.
part of sales

pub type Scaling = exact | rounded

// Splits an amount by the rounded shares. `charged` is what the buyer lacks of each developer's.
fn Sheet.split_rounded(self, amount: Int, owned: GameSet, charged: [Int]) -> List<Int> {
  proved require amount >= 0 and charged.size == @shares.size and charged.sum() > 0
  proved require every d, charge in charged { charge == lacking_of(self, d, owned) }
  claim is_rounded_split(result, amount, self, owned) and result.sum() == amount
  claim every d, payout in result { payout >= 0 and (charged[d] > 0 or payout == 0) }

  worth = @charges(0)
  weights = List.filled_by(charged.size, d => rounded_weight(@shares[d], charged[d], worth[d]))
  prove weights == rounded_weights(self, owned)
  money.split(amount, weights)
}

// A developer's share, scaled by how much of their content is being paid for. It's rounded up so
// that nobody whose content is charged for drops out.
fn rounded_weight(share: Share, charged: Int, worth: Int) -> Int {
  require 0 <= charged <= worth
  claim result >= 0 and (result > 0) == (charged > 0)
  claim result == scaled(share, charged, worth)

  if charged == 0 { 0 } else { (share * whole * charged).ceil_div(worth) }
}

// Whether each payout is within a unit of its part of the amount, going by the rounded shares.
pub spec fn is_rounded_split(payouts: [Int], amount: Int, sheet: Sheet, owned: GameSet) -> Bool {
  weights = rounded_weights(sheet, owned)
  payouts.size == sheet.shares.size and every d in 0..sheet.shares.size {
    money.is_within_a_unit(payouts[d], amount, weights[d], weights.sum())
  }
}

spec fn rounded_weights(sheet: Sheet, owned: GameSet) -> [Int] {
  range_list(0, sheet.shares.size).map(d => {
    scaled(sheet.shares[d], lacking_of(sheet, d, owned), lacking_of(sheet, d, 0))
  })
}

spec fn scaled(share: Int, part: Int, total: Int) -> Int {
  if total > 0 { (share * whole * part).ceil_div(total) } else { 0 }
}
