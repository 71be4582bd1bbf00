// Why a proposal of other shares always asks for something that the present ones don't give.
part of terms

// Shares add up to the same whole, so a change to them raises somebody's.
pub proof fn a_change_raises_a_share(present: Shares, proposed: Shares) {
  require proposed != present
  claim any developer, share in proposed { share > (present.get(developer) else 0) }

  if every developer, share in proposed { share <= (present.get(developer) else 0) } {
    lower_shares_add_up_to_less(proposed, present)
  }
}

proof fn lower_shares_add_up_to_less(lower: Map<Text, Share>, higher: Map<Text, Share>) {
  require every developer, share in lower { share <= (higher.get(developer) else 0) }
  claim lower.values().sum() < higher.values().sum()
    or (lower.values().sum() == higher.values().sum() and lower == higher)
  decreases lower.size

  developer = lower.keys().first() else return
  lower_shares_add_up_to_less(without(lower, developer), without(higher, developer))
}

spec fn without(shares: Map<Text, Share>, developer: Text) -> Map<Text, Share> {
  claim every other: Text {
    result.get(other) == if other == developer { none } else { shares.get(other) }
  }

  claim result.values().sum() == shares.values().sum() - (shares.get(developer) else 0)

  var rest = shares
  _ = rest.swap_remove(developer)
  rest
}
