// Compares one sale with another, and with its estimate.
part of sales

// Owning more of a bundle never makes it cost more.
pub proof fn owning_more_costs_no_more(sheet: Sheet, less: GameSet, more: GameSet) {
  require every i in 0..sheet.items.size {
    if has_game(less, i) { has_game(more, i) }
  }

  claim if sheet.sell(less) returns dearer and sheet.sell(more) returns cheaper {
    cheaper.price <= dearer.price
  }

  prove lacking(sheet, more) <= lacking(sheet, less)
}

// That holds with the same coupon on both sales too.
pub proof fn owning_more_costs_no_more_with_a_coupon(
  sheet: Sheet,
  less: GameSet,
  more: GameSet,
  coupon: Price,
) {
  require every i in 0..sheet.items.size {
    if has_game(less, i) { has_game(more, i) }
  }

  claim if sheet.sell(less).with_coupon(coupon) returns dearer
      and sheet.sell(more).with_coupon(coupon) returns cheaper {
    cheaper.price <= dearer.price
  }

  owning_more_costs_no_more(sheet, less, more)
}

// Why `Till.surely_pays` is right. `amount` is what the developers split, and `total` is their
// rough weights' sum, rounded up.
proof fn rough_payouts_are_safe(
  till: Till,
  owned: GameSet,
  charged: [Int],
  amount: Int,
  total: Int,
  least: [Int],
) {
  require charged.size == least.size == till.sheet.shares.size
  require charged.sum() == lacking(till.sheet, owned)
  require every d, charge in charged { charge >= 0 and charge == lacking_of(till.sheet, d, owned) }
  require total * till.divisor.value() >= exact_weights(till.sheet, owned).sum()
  claim every d, charge in charged {
    if till.sheet.scaling is :exact
        and till.sell(owned) returns sale
        and amount == sale.price - sale.fee
        and charge > 0
        and till.rough_weights[d] * charge * amount >= total * least[d] {
      sale.payouts[d] >= least[d]
    }
  } by {
    if till.sheet.scaling is :exact
        and till.sell(owned) returns sale
        and amount == sale.price - sale.fee
        and charge > 0 {
      weights = exact_weights(till.sheet, owned)
      (part, weight, sum) = (sale.payouts[d], weights[d], weights.sum())
      (rough, divisor) = (till.rough_weights[d] * charge, till.divisor.value())
      prove rough * divisor <= weight
      prove sale.subtotal > 0
      prove money.is_within_a_unit(part, amount, weight, sum)
      money.estimate_is_safe(part, amount, weight, sum, rough, total, divisor, least[d])
    }
  }
}
