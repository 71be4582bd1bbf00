// Works through a bundle's sales in one currency, to find what each developer can count on.
import ./sales { GameSet, Sheet, Till }

// What one developer gets from a sale.
pub data Earnings {
  full: Int,             // if the buyer owns none of the bundle
  lowest: Int,           // at worst, if the buyer is charged for anything of theirs
  lowest_when: GameSet,  // what a buyer owns in that worst case
}

// What the developer gets from a buyer who owns these games, or none if the buyer isn't charged
// for anything of theirs.
pub fn payout(sheet: Sheet, developer: Int, owned: GameSet) -> Int? {
  if sheet.charges_for(developer, owned) { sheet.sell(owned).payouts[developer] } else { none }
}

// These two leave out a sale that panics, since the store's proofs can't rely on one returning.
pub spec fn pays(sheet: Sheet, developer: Int, owned: GameSet, amount: Int) -> Bool {
  if payout(sheet, developer, owned) returns paid { paid is some(sum) and sum == amount }
}

pub spec fn pays_at_least(sheet: Sheet, developer: Int, owned: GameSet, least: Int) -> Bool {
  if payout(sheet, developer, owned) returns some(paid) { paid >= least }
}

// Whether both payouts are what those buyers pay the developer.
pub spec fn are_real(earnings: Earnings, sheet: Sheet, developer: Int) -> Bool {
  pays(sheet, developer, 0, earnings.full)
    and pays(sheet, developer, earnings.lowest_when, earnings.lowest)
}

// Whether these are the developer's earnings from buyers who own each of `combinations`.
pub spec fn are_earnings(
  earnings: Earnings,
  sheet: Sheet,
  developer: Int,
  combinations: [GameSet],
) -> Bool {
  are_real(earnings, sheet, developer)
    and (earnings.lowest_when == 0 or combinations.has(earnings.lowest_when))
    and every owned in combinations { pays_at_least(sheet, developer, owned, earnings.lowest) }
}

// Returns each developer's earnings, in the order of the sheet's shares.
pub fn work_out(sheet: Sheet, combinations: [GameSet]) -> List<Earnings> {
  require every d in 0..sheet.shares.size { sheet.charges_for(d, 0) }
  claim result.size == sheet.shares.size
  claim every d in 0..result.size { are_earnings(result[d], sheet, d, combinations) }

  till = Till(sheet)
  var found = till.sell(0).payouts.map(full => Earnings { full, lowest: full, lowest_when: 0 })
  for done, owned in combinations {
    invariant every d in 0..found.size { are_earnings(found[d], sheet, d, combinations[..done]) }

    // Most buyers are nobody's worst, and an exact sale is slow.
    if till.surely_pays(owned, found.map(it => it.lowest)) { continue }
    for d, payout in till.sell(owned).payouts {
      if payout < found[d].lowest and sheet.charges_for(d, owned) {
        found[d].lowest = payout
        found[d].lowest_when = owned
      }
    }
  }

  found
}
