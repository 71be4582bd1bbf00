# Notes

## Open questions about the spec
- **Do the games inside an edition count toward the ten?** Taken as no. A bundle lists up to ten
  games, and whatever they include comes with them.
- **Who is paid when a buyer already has some of the games?** Taken as only the developers of what
  the buyer lacks. So a developer's lowest payout is over the sales that charge for something of
  theirs, since it would otherwise always be 0.
- **Does a plain acceptance, which states no conditions, outlast a revision?** Taken as only if the
  revision leaves that developer's share and payouts no lower. Otherwise an organizer could gather
  acceptances and then cut the shares.
- **May an edition include another developer's game?** Taken as no, since that would give away a
  game without its developer's consent.
- **Can two regions that share a currency have different prices?** Taken as no. A region is a
  currency. Tax and exchange rates are left out.

## What must always hold
1. The store's fee and the developers' payouts add up exactly to what the buyer pays, in the
   currency's smallest unit.
2. Nobody pays for content that they already own, or twice for content that an edition includes.
3. No sale of my games pays me less than the lowest payout that I was shown.
4. A revision keeps my consent only if all of my conditions still hold.
5. A bundle launches only when staff approve it, and every developer's conditions hold together.
6. Nobody can answer for me, or change my games.
7. Once a bundle has launched, its terms and answers never change.
