# Game Bundle Consent

An HTTP service that gathers developers' consent to a shared game bundle. An organizer drafts a
bundle of up to ten games. The service works through everything that a buyer may already own, in
every currency, and shows each developer their lowest payout. Developers accept, set a minimum or
propose other shares, and store staff launch the bundle once everyone's conditions hold together.
A launched bundle can be ended, or replaced by one at new prices.

## Running it

    stet build
    ADMIN_NAME=boss ADMIN_PASSWORD='a long password' tmp/main

| Setting | What it is | Default |
|-|-|-|
| `ADMIN_NAME`, `ADMIN_PASSWORD` | An admin to add, who is staff and appoints other staff. A restart doesn't reset their password | none |
| `STORE_FEE` | The store's part of each sale, in basis points | 3000, which is 30% |
| `HOST`, `PORT` | Where it listens | 127.0.0.1, 8080 |
| `DATA` | The folder for its data | data |

This takes a bundle from draft to launch, with curl and jq:

```sh
post() { curl -s "127.0.0.1:8080$2" -H "Authorization: Bearer $1" --json "$3"; }
enter() {
  curl -s "127.0.0.1:8080$1" --json '{"name":"'$2'","password":"a long password"}' | jq -r ".$3"
}
ann_id=$(enter /join ann id); ann=$(enter /login ann token)
bo_id=$(enter /join bo id); bo=$(enter /login bo token)
boss=$(enter /login boss token)
for id in $ann_id $bo_id; do
  curl -s -X PUT "127.0.0.1:8080/developers/$id" -H "Authorization: Bearer $boss"
done

moss=$(post $ann /games '{"title":"Moss","prices":{"USD":1000,"JPY":1200}}' | jq -r .id)
deluxe=$(post $ann /games '{"title":"Moss Deluxe","prices":{"USD":1500,"JPY":1700},
  "includes":["'$moss'"]}' | jq -r .id)
kite=$(post $bo /games '{"title":"Kite","prices":{"USD":2500,"JPY":3000}}' | jq -r .id)
bundle=/bundles/$(post $ann /bundles '{"title":"Moss and Kite","games":["'$deluxe'","'$kite'"],
  "currencies":["USD","JPY"],"discount":2000,"shares":{"'$ann_id'":4000,"'$bo_id'":6000}}' |
  jq -r .id)

post $ann $bundle/accept '{"revision":1}' | jq -c '.developers[0].earnings[0] | [.full, .lowest]'
# [896,280]: Ann gets $8.96 from the whole bundle, and $2.80 from an upgrade alone.
post $bo $bundle/minimum '{"revision":1,"minimums":{"USD":1500,"JPY":1500}}' |
  jq -c '.developers[1].answer.unmet'
# [{"type":"minimum","currency":"USD","amount":1500}]
post $ann $bundle/revisions '{"revision":1,"discount":1000}' | jq -r .status
# ready
post $boss $bundle/launch '{"revision":2}' | jq -r .status
# launched
post $boss $bundle/quote '{"currency":"USD","owns":["'$moss'"]}' | jq -c '[.price, .fee, .payouts[]]'
# [2700,810,344,1546]
```

The same buyer has a coupon for $5, and then one for $50:

```sh
with_coupon() {
  post $boss $bundle/quote '{"currency":"USD","owns":["'$moss'"],"coupon":'$1'}' |
    jq -c '[.coupon_used, .price, .fee, .payouts[]]'
}
with_coupon 500
# [500,2200,310,344,1546]: the store's fee pays for it.
with_coupon 5000
# [810,1890,0,344,1546]: it stops at the fee, and Ann and Bo are paid the same.
```

Later Bo cuts his price. This goes on from there, and reprices the bundle:

```sh
get() { curl -s "127.0.0.1:8080$2" -H "Authorization: Bearer $1"; }
curl -s -o /dev/null -X PUT "127.0.0.1:8080/games/$kite/prices" -H "Authorization: Bearer $bo" \
  --json '{"prices":{"USD":1500,"JPY":3000}}'
get $ann $bundle | jq -c '.price_changes[] | [.currency, .saved, .now]'
# ["USD",2500,1500]

new=/bundles/$(post $ann $bundle/replacement '{"revision":2}' | jq -r .id)
get $bo $new | jq -c '[.status, .prices[0].price, .developers[].consents]'
# ["gathering",2700,false,false]: both answers were carried over, and neither holds at this price.
post $ann $new/accept '{"revision":1}' | jq -r .status
# gathering
post $bo $new/minimum '{"revision":1,"minimums":{"USD":900,"JPY":1500}}' | jq -r .status
# ready
post $boss $bundle/quote '{"currency":"USD","owns":[]}' | jq -c '[.status, .price]'
# ["launched",3600]: the old bundle has stayed on sale.

post $boss $new/launch '{"revision":1}' | jq -r .status
# launched
get $ann $bundle | jq -r .status
# ended
post $boss $new/quote '{"currency":"USD","owns":[]}' | jq -c '[.status, .price]'
# ["launched",2700]
```

## Routes
Amounts are whole numbers of a currency's smallest unit. Discounts, fees and shares are in basis
points, and `shares` maps developers' ids to parts that add up to 10000. A refusal has an `error`
code and a `message`. A write to games or bundles can be retried under an `Idempotency-Key` header.

| Route | Who | Body, and what it does |
|-|-|-|
| `POST /join`, `POST /login` | anyone | `name`, `password`. Returns an `id` and a bearer `token` |
| `POST /logout` | members | Ends the session |
| `POST /password` | members | `old_password`, `new_password`. Ends all of the member's sessions, and returns a new `token` |
| `PUT /staff/:id`, `DELETE /staff/:id` | admins | Appoints or dismisses a member of staff |
| `PUT /developers/:id`, `DELETE /developers/:id` | staff | Admits a member, or takes that back |
| `GET /games`, `GET /games/:id` | members | The catalog. The list takes `?developer=` |
| `POST /games` | admitted members | `title`, `prices`, and for an edition `includes` |
| `PUT /games/:id/prices` | its developer | `prices`, which replace the old ones |
| `POST /bundles` | an admitted developer in it | `title`, `games`, `currencies`, `discount`, `shares` |
| `GET /bundles`, `GET /bundles/:id` | its developers, staff | The terms, earnings and answers. The list takes `?status=` |
| `POST /bundles/:id/accept` | its developers | `revision` |
| `POST /bundles/:id/minimum` | its developers | `revision`, `minimums` for each currency, and optionally a least `share` |
| `POST /bundles/:id/proposal` | its developers | `revision`, `shares` |
| `DELETE /bundles/:id/answer` | its developers | Withdraws the caller's answer |
| `POST /bundles/:id/revisions` | its organizer | `revision`, and any of `games`, `currencies`, `discount`, `shares`. To adopt a proposal, send its shares |
| `POST /bundles/:id/preview` | its developers, staff | The same. Shows the result and who would consent, and saves nothing |
| `POST /bundles/:id/cancel` | its organizer | Calls it off before its launch |
| `POST /bundles/:id/launch` | staff | `revision`. A replacement's launch also ends the old bundle |
| `POST /bundles/:id/end` | its developers, staff | Takes a launched bundle off sale for good |
| `POST /bundles/:id/replacement` | its organizer, if admitted | The same as for a revision. Drafts a new bundle to replace a launched one |
| `POST /bundles/:id/quote` | its developers, staff | `currency`, the games that a buyer `owns`, and optionally a `coupon`. Returns the price, fee, payouts and `coupon_used` |
| `GET /healthz` | anyone | Says that the server is up |

Anyone may join and read the catalog, but a member who isn't admitted gets 403 `not_admitted` for a
new game or bundle. That goes for staff and admins too, who may admit themselves. Taking admission
back stops nothing else, and the developer's consent stands. An account that was saved before there
were admissions starts admitted just if it has a game.

A bundle's status is `gathering`, `ready`, `launched`, `canceled` or `ended`. `revision` is the one
that the caller looked at, and any but the latest gets 409. Lists take `?limit=`, and `?from=` with
the last page's `next`.

A bundle's page has `overcharges`, which is true if today's rule, at the bundle's own saved prices,
gives any of its games another value than the saved one, in any currency. Only a bundle that an
earlier build saved can overcharge. It keeps its terms, answers and status, but a launch or a quote
that nothing else refuses gets 409 `overcharges`. A revision mends an open one, and may cost it
some acceptances. **A launched one has to be replaced.**

## Changed prices, endings and replacements
A bundle keeps the prices and the fee of its last revision, even after its launch. New ones reach an
open bundle by another revision, and a launched one only by a replacement.

A page's `price_changes` has each `game` and `currency` of the bundle whose price in the catalog
differs, with the `saved` price and the one `now`, which is absent if there's none. A list entry
says `prices_changed`. Such a bundle keeps its status, consent and quotes, but a launch that nothing
else refuses gets 409 `prices_changed`, until it's revised. A change of the store's fee doesn't
count.

An ended bundle keeps its terms, answers and approval, and its page has an `ending`, with `by` and
`at`. Ending or replacing a bundle that isn't `launched` gets 409 `not_launched`, except as below.

A replacement is a new bundle with the same title and organizer, at today's prices and fee. It's
answered, revised, canceled and launched like any other, and the old one stays on sale until then.
While it's open, a second gets 409 `has_replacement`. Its page has `replaces`, and the old page has
`replacement` unless it's canceled. Each is only shown to those who may see that other bundle.

- It starts with the answers of the developers who stay, which show `revision` 0 and are judged
  afresh. Whoever is added or put back later has to answer.
- Canceling it and drafting another doesn't undo what a developer said. Their carried answer also
  gets any stricter conditions that they stated last, and they have none if they last withdrew.
- A developer of both bundles may withdraw from a replacement that's canceled, so long as the old
  one is `launched` or they have a game in its open replacement. They get 200 and the canceled page,
  which doesn't change. That withdraws them from the open one, and is what they last said.
- A developer who ends the old bundle also withdraws their answer from its open replacement. If it
  has ended already, and they have a game in that replacement, they still do. They get 200 and the
  old page, which doesn't change.

## How a sale is worked out
1. Each game has a value: its price, less the value of what it includes. If a collection costs less
   than its parts, its price is spread over them instead, in proportion to their values. That
   saving isn't charged back through another edition of those parts, since no game's value is more
   than it would be in a bundle of just that game.
2. The buyer pays for the values of the games that they lack, less the discount, rounded down.
   Whoever owns an edition has all that it includes, even if the edition isn't in the bundle.
3. The store takes its fee, rounded down.
4. The developers split the rest by their shares, each scaled by how much of that developer's value
   the buyer lacks. Those fractions are exact. Each payout is rounded down, and leftover units go to
   those who lost most by that, or on a tie to the id that sorts first.
5. A `coupon`, of 0 to 1,000,000,000 units, then comes off the price and the fee. `coupon_used` is
   the smaller of the coupon and that fee, and the checkout keeps the rest. **Some of a coupon can
   be left while the buyer still has a price to pay.**

A developer's `full` payout is from a buyer who owns nothing. Their `lowest` is over every buyer who
is charged for something of theirs, and `lowest_when_owning` says what that buyer has. `free` lists
their games whose own value is 0 in that currency, such as an edition that costs no more than its
parts. A buyer who lacks only those of their games receives them, and the developer gets 0,
whatever their minimum.

A quote records no sale, and works in any status, so a checkout has to look for `launched`.

Earlier builds rounded each scaled share up to eight decimal places, which can move a large payout
by hundreds of units. A revision that they saved keeps its earnings and its quotes, since its
developers agreed to those, and can still be launched and sold. Its next revision or its replacement
is exact, and loses the acceptance of anyone whom that pays less.

## How consent works
Every developer has to answer, even the organizer, who needs a game in the bundle. An answer is a
list of conditions, and a developer consents while they all hold. It stands until they answer again
or withdraw, which they may do until the launch. So consent that one revision loses comes back if a
later one meets the conditions. Every answer is only for the developer's present games in the
bundle, and its present currencies. Beyond that:

- **Accepting** requires that their share, and their full and lowest payouts, don't fall.
- **A minimum** requires that their lowest payout in each currency is at least that.
- **A proposal** accepts the bundle as it would be with those shares, and keeps their minimums. Each
  other developer whose share it raises also has to be in the bundle, with at least that share. That
  shows as `{"type":"share_for","developer":ID,"share":N}`. So a proposal of other shares is never
  consent to the revision that it answers.

**A proposal that was saved before there was `share_for` keeps the conditions that it has.** It may
therefore count as consent to the shares that it asked to change, until its developer answers again.

## What's proved, and what's only tested
The proofs cover every call that returns, and take the store's library at its word.

**Proved about money:**
- A saved bundle holds the games that it lists and all that they include, each once. In each
  currency it's sold at its own discount, shares and fee. A draft or a revision is worked out from
  the plan that it's given, and the prices that the catalog had when it was read.
- A game's value, with all that it includes, is never more than its price. It's exactly its price,
  unless some of that content is also in another collection that has no value of its own.
- An edition's own value is at most its price less the list prices of its plain parts, or else 0,
  whatever else is in the bundle. A plain part includes nothing, and is in none of its other parts.
- Whichever build saved a bundle, it's only launched or quoted if its values meet those two rules,
  in every currency. That holds because they're worked out again and compared on every call. Terms
  that this build works out never overcharge.
- A quote is for just the games that the buyer lacks, where owning an edition counts as owning all
  that it includes. Its price is their value less the discount and `coupon_used`. With the same
  coupon, owning more never costs more.
- A quote's fee and payouts add up exactly to its price, and none is negative. A payout is 0 if the
  buyer is charged for nothing of that developer's.
- In every draft, revision, preview, proposal and replacement that this build works out, a sale is
  split just as step 4 says, to the unit. In a revision that an earlier build saved, each payout is
  within a unit of what the rounded shares give.
- A quote's `price` and `coupon_used` add up to its price without the coupon, and `coupon_used` is
  the smaller of the coupon and the fee without it. No coupon changes anyone's payout.
- The full and lowest payouts that a bundle shows are those of sales to buyers who could exist. No
  quote of that revision which charges for a developer's games pays them less than that lowest.
- A page's `free` has just the developer's games whose value is 0 in that currency. A quote that
  hands over any other game of theirs pays them at least their lowest payout.
- After the launch, no quote that charges for their games pays less than a minimum in the
  developer's last answer, or than the lowest payout that it accepted.

**Proved about consent:**
- An acceptance, a minimum or a proposal saves conditions that hold exactly when "How consent works"
  says. A withdrawal removes the answer. None of these changes anything else in the bundle.
- A proposal of other shares that this build saves isn't consent to the revision that it answers.
- A bundle refuses an answer only if it's closed, the revision is stale, the minimums name the
  wrong currencies, or a proposal's shares can't be worked out, as when they name other developers.
- A revision keeps the answers of those who stay in the bundle. Each of them is then shown as
  consenting exactly if all their conditions hold for the new terms.
- A new replacement has a developer's consent exactly if it meets their answer to the old bundle,
  and their last answer to any canceled replacement. If they last withdrew, it has none.
- However often the organizer revises, cancels and replaces again, a replacement that isn't canceled
  has a developer's consent only if what they last said to any replacement of that bundle holds.
- A developer's ending of a bundle, or withdrawal from a replacement of it, is saved as what they
  last said. If a developer of the old bundle gets `not_launched` or `closed` instead, then no open
  replacement has their consent, and none that can still be drafted would start with it.
- A bundle launches exactly if it's open, at the named revision, has every developer's consent,
  doesn't overcharge, and has the catalog's prices.
- A bundle's page says `ready` exactly if it's open and has that consent. Its page and its quotes
  say `launched` exactly if it has launched and not ended, and `ended` exactly if it has ended.

**Proved of every route, including any that's added,** and also checked on every saved change:
- Only an admitted member adds a game or a bundle, and only staff admit anyone or take that back.
- Only a game's developer changes it, or includes it in an edition.
- Nobody answers for another, apart from the answers that a replacement starts with. Only the
  organizer revises, cancels or replaces, and new terms get a new number.
- Only staff launch, in their own name, and only at the prices that the catalog has at that moment.
- A launched bundle's only change is to end, which only staff or its developers do, in their own
  name. One that has ended or been canceled never changes.
- A replacement's launch is only saved with the old bundle ended, so they're never both launched.

**Proved about privacy:** looking a bundle up by its id gives the same refusal to a developer with no
game in it as if it didn't exist. Its own developers and staff always find it. A page's `replaces`
and `replacement` only name a bundle that the viewer it's made for may see.

**Where the proofs stop:**
- What's said of saved bundles is proved of each change, starting from an empty store. Of a bundle
  that an earlier build saved, only the games' values are worked out again. The rest, such as its
  lowest payouts, is trusted.
- They start from a request's values and end at the record that's sent. Signing in, and reading and
  writing JSON, are the library's.

**Only checked at run time:** the limits of 1,000 games and 1,000 bundles, that an edition is valued
after its parts and includes all that they do, and that a quote's buyer is one of those who were
worked through. If either of the last two were false, the request would fail with 500.

**Only tested:**
- How several cheap collections are spread over their parts, and which part gets a leftover unit.
  Generated catalogs are compared with a plain model, to the unit, for every buyer in two
  currencies.
- That developers are in the order of their ids, which decides a tie for a leftover unit.
- That an edition of other editions adds no more to a bundle's price than it does when sold alone.
- That each route hands on what it was sent. Generated answers, revisions, price changes, launches,
  endings and replacements are compared with a plain account of who consents and what they're paid.
- The entries of `price_changes`, the order of a replacement's refusals, and that a late ending or
  withdrawal is refused unless it's one of those that are allowed above.
- That a valid draft or proposal can be worked out, and a reply's other fields, such as `unmet`,
  `lowest_when_owning` and the order of `free`.
- That no route, list or count tells an outsider or a dropped developer about a bundle. These tests
  find new routes by themselves. They don't compare how long a reply takes.
- That only an admin appoints or dismisses staff. Every rule above about staff rests on that.
- That staff's routes admit and take back just the member they name, and that a stranger's draft is
  refused before it's worked out.
- That a new password ends the old one and every earlier token, and is held to joining's rules.
- That an earlier build's data opens, and that its bundles which don't overcharge still sell. They
  can be ended and replaced. Its revisions keep their amounts, and its proposals their conditions.
  test/overcharging_data.stet and test/rounded_data.stet run the server on stores of such builds.
- Requests that race, and crashes and disk failures, including that the changeover to a replacement
  leaves no moment when neither is on sale.
- The largest bundles. Ten games in 200 currencies took 0.15 s to work out, and ten editions with
  their ten base games in 50 currencies about 1 s. That's up to 5 s if most buyers pay someone just
  their lowest payout, as with equal shares and equal prices. Checking for an overcharge adds up to
  about 15 ms to a page or a quote, for a chain of 20 editions in 200 currencies. A list of 200 such
  bundles takes about 30 ms to check for changed prices.
