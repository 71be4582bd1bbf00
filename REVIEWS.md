# Reviews

The bug below is fixed, and each question for the owner is settled. README.md and NOTES.md say what
holds today.

## 2027-01-09, of commit a6f2e87
One small bug, in how very large sales are split. Nothing else went against SPEC.md, README.md,
NOTES.md or the coupon ticket. The fee is 3000 throughout.

### Bug: at very large prices, a payout can be several units off its scaled share
- **Input:** In IDR, Ann has a game at 900,000,000 and an edition of it at 950,000,000. Bo has a
  game at 800,000,000 and an edition of it at 900,000,000. The bundle lists the two editions, with
  no discount, and shares of 1000 for Ann and 9000 for Bo. The buyer owns both base games and has
  no coupon, so the price is 150,000,000 and the fee 45,000,000.
- **Right answer:** 5,250,000 for Ann and 99,750,000 for Bo. By step 4 of "How a sale is worked
  out", the scaled shares are 1000 × 50/950 and 9000 × 100/900, which is exactly 1 to 19. README.md
  also called it proved that each payout is within a unit of that.
- **What it did:** It gave Ann 5,250,002 and Bo 99,749,998.
- **How much it matters:** Little. The total still adds up, and lowest payouts still hold. Among
  random bundles, the worst was 613 units off, with prices of up to 1,000,000,000. With prices of up
  to 1,000,000, none was off by a unit.

### For the owner to decide
README.md or NOTES.md allows each of these, but it could hurt someone. All were seen in the built
server. "The bundle" is the ticket's: Ann's Moss at 1999 and Bo's Kite at 1499, with a discount of
2000 and equal shares.

1. **A coupon can take nearly all of one developer's payout, and they have no say.** Put Moss Deluxe
   (2099, includes Moss) in place of Moss. Ann accepts a `full` of 1008 and Bo 1007. A buyer who
   owns nothing and has a coupon of 2000 pays **Ann 41** and Bo 840. Her lowest payout came from a
   $1 upgrade, but the coupon applies it to a sale of her whole game. With Deluxe at 2000, she gets
   **0** for it. Bundles that launched before there were coupons take them too. This bears on the
   open question in NOTES.md.
2. **A buyer may not be able to spend a coupon that covers the price.** With 5000 on the bundle's
   2798, they still pay 1820. One who owns Moss still pays 840 of 1199. This is the same question.
3. **A developer who tries to end a bundle second stays in its replacement.** With a `ready`
   replacement, Ann ends the old bundle, and Bo's ending then gets 409 `not_launched`, which
   withdraws nothing. Ann accepts the replacement, and staff launch it with Bo's game, on his
   carried answer. Had he been first, he'd have been withdrawn.
4. **A quote says nothing of changed prices.** After the launch, Bo cuts Kite to 499. An owner of
   Moss is still quoted 1199 for Kite alone, as `launched`. The bundle also goes on selling in USD
   once Kite has no USD price. Only the page and the list show it, and a checkout may read neither.
5. **A minimum doesn't cover a free upgrade.** Ann's edition and its base game both cost 1000, and
   she sets a minimum of 500. An owner of the base game receives the edition, and she gets 0. It's
   shown as `free`, as an earlier ticket asked.
6. **Whoever learns a password can keep the account.** They change it, the developer's token and
   password get 401, and no route resets it. The thief can then answer for them, and end their
   bundles.

### What was tried
- 400 random bundles with editions and overlapping collections, at prices of up to 1,000,000,000.
  Every possible buyer was quoted with and without a coupon, 12,502 quotes in all. They were checked
  against exact fractions, and against the page's `full`, `lowest` and `free`.
- Odd coupons, repeated and unknown fields, odd names, titles and queries, paging through 301
  bundles, bad settings, and README.md's examples.
- Strangers on eight of a bundle's routes and its page, and an `Idempotency-Key` that's reused by
  another member or for another request.
- 150 races of a replacement's launch with an ending, a withdrawal, a revision and a cancellation.
  A withdrawal after being dropped and put back, and then a new replacement.
- Ten kills during changeovers, a second server on the same data, and each data file cut short or
  removed. It kept the latest bundle or refused to start. Coupons and replacements on the old data.
- Ten developers in 200 currencies through 12 replacements, the limit of 3,000,000 sales (1.2 s),
  and a buyer with 9,500 games, most of them editions of 100 (0.03 s). Quotes and answers took under
  0.1 s during 30 of the largest previews.

## 2027-01-09, a second review, of commit 860cc66
No new bug. This looked where the review above didn't. The code hasn't changed since, so that
review's bug and questions still stand.

### For the owner to decide
README.md or NOTES.md allows each of these too, and all were seen in the built server. The fee and
"the bundle" are as above.

1. **A proposal can count as consent to the very shares that it asks to change.** Add Cy's game at
   999 to the bundle, with shares of 4000, 4000 and 2000 for Ann, Bo and Cy. Ann and Cy accept. Bo
   thinks that Cy is underpaid, and proposes 3000, 4000 and 3000. His own share and payouts would be
   no higher, so his proposal makes the bundle `ready`, and staff launch it with Cy at 2000.
2. **A buyer can pay twice for a game that came in another developer's pack.** If Bo sells "Kite
   with Moss", listing Ann's Moss in it gets 403 `not_your_game`, so he can only list Kite. Its
   owner is then quoted 1599 for Moss. Nor can a developer add a part that they forgot to list,
   since `includes` never changes.
3. **A withdrawal that comes just after a cancellation is lost.** Ann drafts a replacement and
   cancels it. Bo's withdrawal from it gets 409 `closed`. Her next replacement is `ready` at once,
   on his carried answer. Until she drafts it, he can only refuse by ending the bundle that's on
   sale.
4. **Staff can't stop a developer from putting bundles in other people's lists.** After staff take
   back Cy's admission, she revises her open bundle to bring in Bo's game, at a share of 1. It shows
   in his list under her title. He can't leave it, and neither he nor staff can cancel it. She can
   do that with each of up to 1,000 bundles, though none can launch without him.
5. **Some ordinary bundles of up to ten games get 422 `too_large`.** One is seven deluxe editions
   that each include a game and its soundtrack, even in one currency. Another is a collection of ten
   games with nine other games, in six currencies. In five, that takes 0.7 s.
6. **A bundle launches at an old fee with no warning.** While the bundle is `ready`, the server is
   restarted with `STORE_FEE` at 1500. Staff launch it, and it sells with a fee of 839 where today's
   would be 419. Its page shows the saved fee, but nothing says that the store's has changed.
7. **One game that isn't in this catalog stops a buyer's quote,** with 422 `unknown_game`. So a
   checkout can't send a whole library unless every game in the store has been entered here.
8. **A former admin stays an admin.** After a restart with another `ADMIN_NAME`, the new admin gets
   403 for dismissing the old one, whose token still appoints staff.

### What was tried
- 30,000 random steps by four developers and staff, with answers, revisions, price changes,
  launches, endings and replacements, and 120 kills. They checked `unmet`, `price_changes`, a quote
  for each `lowest_when_owning`, each preview against its revision, and every member's list in every
  status against the pages.
- 1,500 random catalogs with nested and overlapping editions. No edition added more to a bundle's
  price than it does alone.
- About 120 bundles saved by each of four earlier builds (db6c312, d13664b, 7e74f65 and 9cb83f2),
  then opened by this one. Pages and quotes were as before, apart from those that overcharge, and
  the bundles could be revised or replaced. Tokens and `Idempotency-Key`s carried over.
- Full memory, and a data file that can't grow. Writes that didn't fit got 507, and nothing that had
  been saved was lost. With memory full, developers could still withdraw and end a bundle.
- 1,000 `ready` bundles of ten developers in 200 currencies. They took 570 MB, a restart 3 s, and
  the slowest list 1.4 s. A quote for a buyer with 59,000 games took 0.3 s.
- A dismissed member of staff's token and retries, ended sessions after a kill, an `ADMIN_NAME` that
  a developer already has, and eight drafts at once under one `Idempotency-Key`.
- Huge and oddly written minimums, and fees and discounts of 0 and 100%, with and without a coupon.
