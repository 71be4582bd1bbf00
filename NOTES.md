# Notes

## Open questions about the spec
- **Should a member of staff who ends a bundle with no game of theirs withdraw from its replacement,
  if they have a game in that?** Rule 15 is taken to be about the bundle's own developers, since
  "staff with no game in the bundle change no answer by ending it" hasn't been taken back. Such an
  answer is never a carried one, and they can withdraw it from the replacement itself.
- **Should a developer who has just been dropped from a replacement be able to withdraw from it?**
  They get 404, as rule 8 asks. If it's then canceled, the next one starts with their carried
  answer, and they have to withdraw from that, or end the old bundle.

## What must always hold
1. The store's fee and the developers' payouts add up exactly to what the buyer pays, in the
   currency's smallest unit, and no amount is negative. That holds with a coupon too.
2. Nobody pays for content that they already own, or twice for content that an edition includes,
   whichever build saved the bundle.
3. A sale that hands over a game of mine either pays me at least the lowest payout that I was shown,
   or hands over only games of mine that I was shown as `free`. That holds with a coupon too.
4. A revision keeps my consent only if all of my conditions still hold.
5. A bundle launches only when staff approve it, and every developer's conditions hold together.
6. Nobody can answer for me, or change my games.
7. Once a bundle has launched, its terms, answers and approval never change. Its only change is to
   end, and then it never changes again.
8. Only a bundle's present developers and staff can learn anything about it, apart from the answers
   that are carried into a replacement.
9. Nobody adds a game or a bundle unless they're admitted, and only staff change who is.
10. A bundle and its replacement are never both launched, and the changeover leaves no moment when
    neither is, even in a crash or a race.
11. A replacement has my consent only if all of the conditions that I last stated hold for it.
12. A bundle launches only at the prices that the catalog has at that moment. One that an earlier
    build launched may not have.
13. A quote's `price` and `coupon_used` add up to the price without the coupon, and `coupon_used` is
    never more than the coupon. A quote with no coupon has just the amounts that the terms give.
14. A coupon never changes anyone's payout.
15. Once my ending of a bundle of mine, or my withdrawal from a replacement of it, has given 200, no
    replacement of that bundle has my consent until I answer again. A canceled one's page stays as
    it was.
16. A new proposal of other shares never counts as consent to the revision that it answers.
17. A saved revision keeps the earnings that it shows, and the amounts that it's quoted at without a
    coupon, whichever build saved it.

## Other rules
- Accounts, games and bundles are never deleted, and what an edition includes and a bundle's title
  never change.
- A malformed body gets 400 even from a member who isn't admitted. For a new game or bundle,
  `not_admitted` comes next.
- Only the organizer has to be admitted to draft a bundle. Its other developers needn't be.
- Any member of staff may take back anyone's admission, even an admin's.
- An edition includes up to 100 games, and only its own developer's.
- A bundle lists up to ten games, and holds up to 20, counting what its editions include. Its
  ownership combinations times its currencies may come to 3,000,000.
- A region is a currency, so two that share one have the same prices. Tax and exchange rates are
  left out.
- A price is from 0 to 1,000,000,000 units, in up to 200 currencies. A currency is any three capital
  letters. A developer may have 1,000 games, and organize 1,000 bundles, counting
  replacements and those that were canceled or have ended.
- Every game in a bundle, included or listed, needs a price in each of its currencies. In each of
  them, every developer needs something that isn't free. A share is at least one basis point.
- The organizer needs a game in the bundle, and has to answer like everyone else.
- Staff may launch a bundle that has a game of their own.
- Only the developers of what a buyer lacks are paid.
- A sale that hands over only a developer's `free` games pays them 0, whatever their minimum, and
  doesn't count toward their lowest payout.
- A game's going free doesn't end its developer's consent. `free` is shown, but it isn't one of an
  answer's conditions.
- A plain acceptance outlasts only a revision that leaves that developer's share and payouts no
  lower.
- A revision keeps the prices and the fee that it was made with, even after its launch. New ones
  reach an open bundle by another revision, and a launched one only by a replacement.
- A price that's changed and then changed back doesn't count as changed, and nor does one in a
  currency that the bundle isn't sold in.
- A replacement stays open when the old bundle ends, and can still launch. If it's canceled then,
  there can't be another.
- A replacement may leave out developers of the old bundle. Its launch ends that without their
  consent, and they see only the ending.
- What a developer last said to a canceled replacement also binds the next one, whose developers see
  those conditions. Their carried answer gets the conditions that they stated last, and none is
  carried if they last withdrew.
- A member of staff with a game in a bundle ends it as a developer does, and so withdraws from its
  replacement. Launching the replacement withdraws nothing.
- Conditions stand until their developer answers again or withdraws, which they may do until the
  launch. So consent that one revision loses comes back if a later one meets the conditions.
- An acceptance or a minimum replaces the developer's whole last answer. A proposal keeps only their
  minimums, so the shares that they propose take the place of an earlier least share or proposal.
- A proposal is worked out at the bundle's own prices, and a preview at the catalog's present ones.
  Both go by today's rule, even for a bundle that overcharges. If that rule makes all of one
  developer's games free, they get 422 `all_free`, as does a revision that doesn't change that.
- A proposal is exact even if the revision that it answers was saved with rounded shares. So one of
  the very same shares isn't consent to that revision if it pays the proposer less.
- A bundle that overcharges in one currency is quoted in none, even once it has ended. It's still
  listed under its saved status, and only its page says `overcharges`. Its earnings and `free` go by
  its saved values.
- Dropping a currency, or changing other developers' games, ends nobody's consent by itself.
  Dropping a developer ends that of anyone who proposed a higher share for them.
- A proposal's `share_for` conditions come last, in the order of the developers' ids. They can name
  a developer who isn't in the bundle, once that one is dropped or the answer is carried.
- A developer who is dropped from a bundle can no longer see it, and their answer is removed.
  Repeating an earlier write under its `Idempotency-Key` still gets the reply that they had then.
- A bundle's developers see one another's earnings and conditions. Other developers get 404.
- Only the latest revision is kept.
- Collections that overlap are spread in the order of how many games they include, and then of their
  ids. A leftover unit that two parts have an equal claim to goes by the same order.
- A quote records no sale, and works in any status, so a checkout has to look for `launched`. It's
  refused if it names a game that isn't in the catalog.
- A page's prices and fees are those of sales with no coupon.
- A `coupon` of null gets 400. Coupons aren't issued, checked or remembered.
- An ending or a withdrawal still works when memory is so short that other writes get 507.
- A retried write whose reply was over 1 MiB isn't done again, but gets 409 `already_done`.
- An admin can't be removed, and their role can't be changed.
- A new password needs 8 to 4,096 characters, and can't be a well-known one or the member's name.
  That's checked before the old password. It may be the same as the old one, which still ends the
  other sessions. After five wrong old passwords, further tries are slowed, and may get 429.
- Nobody can reset a password, so it stays with whoever changes it first, even a thief.
