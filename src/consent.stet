// A developer's consent is a list of conditions. It's never saved as a yes or a no, so it can't be
// left over from other terms.
import json { Json }
import ./earnings
import ./editions
import ./money { Currency, Share }
import ./sales { GameSet }
import ./terms { Deal, Payouts, Shares, Terms, covers_buyer }

pub type Amount = Int where it >= 0

pub type Condition =
  | own_games(OwnGames)  // The bundle has just these games of mine.
  | sold_in(SoldIn)      // It's sold in no other currency.
  | share(LeastShare)    // My share is at least this.
  | minimum(Minimum)     // Each sale that charges for my games pays me at least this.
  | payouts(Payouts)     // Neither of my payouts is lower than the one that I agreed to.
  | share_for(ShareFor)  // This other developer is in the bundle, with at least this share.

pub data OwnGames { games: List<Text> }
pub data SoldIn { currencies: List<Currency> }
pub data LeastShare { share: Share }
pub data Minimum { currency: Currency, amount: Amount }
pub data ShareFor { developer: Text, share: Share }
pub Condition is Json { tag = :member("type") }

// A condition about a currency holds if the bundle isn't sold in that currency.
pub fn Condition.holds(self, deal: Deal) -> Bool {
  match self {
    :own_games(own) => deal.games == own.games
    :sold_in(sold) => deal.payouts.all(it => sold.currencies.has(it.currency))
    :share(least) => deal.share >= least.share
    :minimum(least) =>
      deal.payouts.all(it => it.currency != least.currency or it.lowest >= least.amount)
    :payouts(agreed) => deal.payouts.all(it => {
      it.currency != agreed.currency or (it.lowest >= agreed.lowest and it.full >= agreed.full)
    })
    :share_for(least) => deal.shares.get(least.developer) is some(share) and share >= least.share
  }
}

// Whether this is the same condition as `other`, or one like it that asks for more.
fn Condition.covers(self, other: Condition) -> Bool {
  claim if result {
    every deal: Deal { not @holds(deal) or other.holds(deal) }
  }

  match (self, other) {
    (:share(this), :share(that)) => this.share >= that.share
    (:minimum(this), :minimum(that)) =>
      this.currency == that.currency and this.amount >= that.amount
    (:payouts(this), :payouts(that)) =>
      this.currency == that.currency and this.full >= that.full and this.lowest >= that.lowest
    (:share_for(this), :share_for(that)) =>
      this.developer == that.developer and this.share >= that.share
    else => self == other
  }
}

// While a developer's minimum holds, no buyer's sale in that currency pays them less, whatever the
// buyer owns.
pub proof fn no_sale_pays_under_a_minimum(
  terms: Terms,
  developer: Str,
  least: Minimum,
  owned: GameSet,
) {
  require terms.is_sound(), editions.is_possible(terms.includes, owned)
  require terms.deal_for(developer) is some(deal) and Condition.minimum(least).holds(deal)

  claim every market in terms.markets {
    if market.currency == least.currency and terms.developers.find(developer) is some(d) {
      earnings.pays_at_least(market.sheet, d, owned, least.amount)
    }
  }

  covers_buyer(terms, owned)
}

pub fn all_hold(conditions: [Condition], deal: Deal) -> Bool {
  conditions.all(condition => condition.holds(deal))
}

// Whether `later` is for the same games as `deal`, and in no new currency.
pub spec fn is_in_scope(later: Deal, deal: Deal) -> Bool {
  later.games == deal.games and every now in later.payouts {
    any was in deal.payouts { was.currency == now.currency }
  }
}

// What a developer means by accepting `deal`.
pub spec fn is_no_worse(later: Deal, deal: Deal) -> Bool {
  is_in_scope(later, deal) and later.share >= deal.share and every now in later.payouts {
    every was in deal.payouts {
      if was.currency == now.currency { now.lowest >= was.lowest and now.full >= was.full }
    }
  }
}

// What a developer means by setting minimums on `deal`.
pub spec fn meets_minimums(
  later: Deal,
  deal: Deal,
  minimums: Map<Currency, Amount>,
  share: Share?,
) -> Bool {
  is_in_scope(later, deal) and later.share >= (share else 1) and every now in later.payouts {
    minimums.get(now.currency) is some(amount) and now.lowest >= amount
  }
}

// Whether `later` meets each minimum that's among the conditions.
pub spec fn keeps_minimums(later: Deal, conditions: [Condition]) -> Bool {
  every condition in conditions {
    if condition is :minimum(least) {
      every now in later.payouts { now.currency != least.currency or now.lowest >= least.amount }
    }
  }
}

// Whether `later` has at least the proposed share for each other developer whose share that raises.
pub spec fn has_raises(later: Deal, proposer: Text, proposed: Shares, present: Shares) -> Bool {
  every developer, share in proposed {
    if developer != proposer and share > (present.get(developer) else 0) {
      later.shares.get(developer) is some(given) and given >= share
    }
  }
}

pub spec fn names_each_currency(minimums: Map<Currency, Amount>, deal: Deal) -> Bool {
  minimums.size == deal.payouts.size and every it in deal.payouts { minimums.has(it.currency) }
}

// The conditions of a developer who accepts this deal, and any that's no worse.
pub fn accepting(deal: Deal) -> List<Condition> {
  claim every later: Deal { all_hold(result, later) == is_no_worse(later, deal) }
  claim every condition in result { condition is not :minimum(_) }

  var conditions = scope_of(deal)
  conditions.push(:share(LeastShare { share: deal.share }))
  conditions + deal.payouts.map(it => Condition.payouts(it))
}

// The conditions of a developer who sets minimums, and perhaps a least share. Returns none unless
// there's a minimum for each of the deal's currencies and no other, so that none is overlooked.
pub fn with_minimums(
  deal: Deal,
  minimums: Map<Currency, Amount>,
  share: Share?,
) -> List<Condition>? {
  claim (result is not none) == names_each_currency(minimums, deal)
  claim if result is some(conditions) {
    every later: Deal {
      all_hold(conditions, later) == meets_minimums(later, deal, minimums, share)
    }
  }

  // These are the minimums that a later proposal keeps.
  claim if result is some(conditions) {
    every later: Deal {
      if is_in_scope(later, deal) {
        keeps_minimums(later, conditions) == meets_minimums(later, deal, minimums, none)
      }
    }
  }

  if minimums.size != deal.payouts.size or not deal.payouts.all(it => minimums.has(it.currency)) {
    return none
  }

  var conditions = scope_of(deal)
  if share is some(least) { conditions.push(:share(LeastShare { share: least })) }
  conditions + deal.payouts.map(it => {
    Condition.minimum(Minimum { currency: it.currency, amount: minimums[it.currency] })
  })
}

// The conditions of a developer who proposes this deal in place of the `present` shares. They may
// not have seen its payouts yet, so the minimums among their `earlier` conditions still stand.
pub fn proposing(
  proposer: Str,
  deal: Deal,
  present: Shares,
  earlier: [Condition],
) -> List<Condition> {
  claim every later: Deal {
    all_hold(result, later)
      == (is_no_worse(later, deal)
        and keeps_minimums(later, earlier)
        and has_raises(later, proposer, deal.shares, present))
  }

  // So they outlast the next proposal too.
  claim every later: Deal {
    keeps_minimums(later, result) == keeps_minimums(later, earlier)
  }

  accepting(deal)
    + earlier.filter(condition => condition is :minimum(_))
    + raising(proposer, deal.shares, present)
}

// A condition for each other developer whose share the proposal raises, in the order of their ids.
fn raising(proposer: Str, proposed: Shares, present: Shares) -> List<Condition> {
  claim every later: Deal {
    all_hold(result, later) == has_raises(later, proposer, proposed, present)
  }

  claim every condition in result { condition is :share_for(_) }

  raised = proposed.keys()
    .sorted()
    .filter(it => it != proposer and proposed[it] > (present.get(it) else 0))
  raised.map(developer => Condition.share_for(ShareFor { developer, share: proposed[developer] }))
}

// The `first` conditions, and whichever of the `second` ask for more.
pub fn combined(first: [Condition], second: [Condition]) -> List<Condition> {
  claim every deal: Deal {
    all_hold(result, deal) == (all_hold(first, deal) and all_hold(second, deal))
  }

  first + second.filter(condition => not first.any(it => it.covers(condition)))
}

// Every consent is for the games and the currencies that the developer was shown.
fn scope_of(deal: Deal) -> List<Condition> {
  claim every later: Deal { all_hold(result, later) == is_in_scope(later, deal) }
  claim every condition in result { condition is not :minimum(_) }

  currencies = deal.payouts.map(it => it.currency)
  [:own_games(OwnGames { games: deal.games }), :sold_in(SoldIn { currencies })]
}
