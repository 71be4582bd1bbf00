# Notes

## What must always hold
1. The store's fee and the developers' payouts add up exactly to what the buyer pays, in the
   currency's smallest unit, and no amount is negative.
2. Nobody pays for content that they already own, or twice for content that an edition includes,
   whichever build saved the bundle.
3. A sale that hands over a game of mine either pays me at least the lowest payout that I was shown,
   or hands over only games of mine that I was shown as `free`.
4. A coupon never changes anyone's payout, and is no exception to the rules above. A quote's `price`
   and `coupon_used` add up to the price without it, and no more is used than the coupon is for.
5. A saved revision keeps the earnings that it shows, and a quote with no coupon has just the
   amounts that its terms give, whichever build saved it.
6. A revision or a replacement has my consent only if all of the conditions that I last stated hold
   for it. A new proposal of other shares is never consent to the revision that it answers.
7. Once my ending of a bundle that has a game of mine, or my withdrawal from a replacement of it,
   has given 200, no replacement of that bundle has my consent until I answer again. A canceled
   one's page stays as it was.
8. A bundle launches only when staff approve it, every developer's conditions hold together, and its
   prices are those that the catalog has at that moment. One that an earlier build launched may have
   had other prices.
9. Once a bundle has launched, its terms, answers and approval never change. Its only change is to
   end, and then it never changes again.
10. A bundle and its replacement are never both launched, and the changeover leaves no moment when
    neither is, even in a crash or a race.
11. Nobody can answer for me, or change my games.
12. Nobody adds a game or a bundle unless they're admitted, and only staff change who is.
13. Only a bundle's present developers and staff can learn anything about it, apart from the answers
    that are carried into a replacement.

## Other rules

### Accounts
- Accounts, games and bundles are never deleted, and what an edition includes and a bundle's title
  never change.
- An admin can't be removed, and their role can't be changed. Any member of staff may take back
  anyone's admission, even an admin's.
- A malformed body gets 400 even from a member who isn't admitted. For a new game or bundle,
  `not_admitted` comes next. Of a bundle's developers, only the organizer has to be admitted.
- A new password needs 8 to 4,096 characters, and can't be a well-known one or the member's name.
  That's checked before the old password. It may be the same as the old one, which still ends the
  other sessions. After five wrong old passwords, further tries are slowed, and may get 429.
- Nobody can reset a password, so it stays with whoever changes it first, even a thief.

### Limits
- A price is from 0 to 1,000,000,000 units, in up to 200 currencies. A currency is any three capital
  letters, and regions that share one have the same prices. Tax and exchange rates are left out.
- An edition includes up to 100 games, and only its own developer's.
- A developer may have 1,000 games, and organize 1,000 bundles, counting replacements and those that
  were canceled or have ended.
- A bundle holds up to 20 games, counting what its editions include. Its ownership combinations
  times its currencies may come to 3,000,000.
- Every game in a bundle, included or listed, needs a price in each of its currencies. In each of
  them, every developer needs something that isn't free. A share is at least one basis point.
- A list's `limit` is from 1 to 200, and 50 by default. Bundles are listed newest first.

### Sales
- Collections that overlap are spread in the order of how many games they include, and then of their
  ids. A leftover unit that two parts have an equal claim to goes by the same order.
- A quote is refused if it names a game that isn't in the catalog, and a `coupon` of null gets 400.
  Coupons aren't issued, checked or remembered, and a page's amounts are for sales without one.

### Answers and revisions
- A bundle's developers see one another's earnings and conditions, even those that were carried over
  from a canceled replacement.
- Only the latest revision is kept. A developer whom it drops gets 404, and their answer is removed.
- A proposal is worked out at the bundle's own prices, and a preview at the catalog's present ones.
  A preview gets 409 where a revision would, so also for a bundle that's no longer open.
- A proposal takes the place of its developer's earlier least share or proposal. Its `share_for`
  conditions come last, in the order of the developers' ids. They can name a developer who isn't in
  the bundle, once that one is dropped or the answer is carried.
- Nobody's consent ends just because a game goes free, a currency is dropped, or other developers'
  games change.
- Staff may launch a bundle that has a game of their own.

### Endings and replacements
- Ending or replacing a bundle that isn't `launched` gets 409 `not_launched`, except for a late
  ending. An ended bundle's page has an `ending`, with `by` and `at`.
- A replacement's page has `replaces`, and the old page has `replacement` unless that's canceled.
  Each is only shown to those who may see that other bundle.
- A carried answer also gets any stricter conditions that its developer last stated to a canceled
  replacement, and none is carried if they last withdrew.
- A developer of the old bundle can withdraw late, by ending it once it has ended, or by withdrawing
  from a canceled replacement that has a game of theirs. That works while the old one is `launched`,
  or its open replacement has a game of theirs, and otherwise gets 409. They get 200 and the page
  that they named, which doesn't change.
- A replacement stays open when the old bundle ends, and can still launch. If it's canceled then,
  there can't be another.
- A replacement may leave out developers of the old bundle. Its launch ends that without their
  consent, and they see only the ending.
- A member of staff with a game in a bundle ends it as a developer does. One with no game in it
  changes no answer by ending it, even if they have a game in its replacement, so they have to
  withdraw from that. Launching a replacement withdraws nothing.
- A developer who is dropped from a replacement gets 404 for a withdrawal from it, even once it's
  canceled. The next one that has their game starts with their carried answer, and they have to
  withdraw from that, or end the old bundle.
- An ending or a withdrawal still works when memory is so short that other writes get 507.

### Retries
- A write that's repeated under its `Idempotency-Key` gets its first reply and does nothing again,
  even after a restart, or once its sender has been dropped from the bundle. So a repeated ending
  doesn't withdraw an answer that was given since.
- If that first reply was over 1 MiB, the repeat gets 409 `already_done`.

### Bundles that earlier builds saved
- A bundle that overcharges in one currency is quoted in none, even once it has ended. It's still
  listed under its saved status, and only its page says `overcharges`. Its earnings and `free` go by
  its saved values.
- A proposal or a preview goes by today's rules, whichever build saved the revision. So a proposal
  of the very same shares isn't consent to a rounded revision that pays the proposer less. If
  today's values make all of one developer's games free, it gets 422 `all_free`, as does a preview
  or a revision that doesn't change that.
