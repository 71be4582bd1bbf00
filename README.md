# Game Bundle Consent

This HTTP service helps independent developers agree to sell up to ten games as one discounted
bundle. That's harder than it sounds, because buyers only pay for the games that they lack, and some
editions include others. A share that looks fair can earn a developer very little from some buyers.

So the service works through everything that a buyer may already own, in every currency, and shows
each developer their lowest payout. Developers accept, set a minimum or propose other shares. The
store's staff launch the bundle once everyone's conditions hold together, and the store's checkout
then asks the service what to charge each buyer, and who gets the money.

## Running it

    stet build
    ADMIN_NAME=boss ADMIN_PASSWORD='a long password' tmp/main

| Setting | What it is | Default |
|-|-|-|
| `ADMIN_NAME`, `ADMIN_PASSWORD` | An admin to add, who is staff and appoints other staff. A restart doesn't reset their password | none |
| `STORE_FEE` | The store's part of each sale, in basis points | 3000, which is 30% |
| `HOST`, `PORT` | Where it listens | 127.0.0.1, 8080 |
| `DATA` | The folder for its data | data |

## From draft to launch
Start the server as above, with no data, and run these in a second shell. They need curl and jq.
Amounts are whole numbers of a currency's smallest unit, such as cents. Discounts, fees and shares
are in basis points, so 2000 is 20%.

Ann and Bo join, and a member of staff admits them as developers.

```sh
send() { curl -s -X $1 "127.0.0.1:8080$3" -H "Authorization: Bearer $2" --json "$4"; }
post() { send POST "$@"; }
get() { send GET "$@"; }
enter() {
  curl -s "127.0.0.1:8080$1" --json '{"name":"'$2'","password":"a long password"}' | jq -r ".$3"
}

ann_id=$(enter /join ann id); ann=$(enter /login ann token)
bo_id=$(enter /join bo id); bo=$(enter /login bo token)
boss=$(enter /login boss token)
for id in $ann_id $bo_id; do send PUT $boss /developers/$id; done
```

They add their games, and Ann's Moss Deluxe includes her Moss. Ann then drafts a bundle, which makes
her its organizer. It's 20% off, and her share is 40%.

```sh
moss=$(post $ann /games '{"title":"Moss","prices":{"USD":1000,"JPY":1200}}' | jq -r .id)
deluxe=$(post $ann /games '{"title":"Moss Deluxe","prices":{"USD":1500,"JPY":1700},
  "includes":["'$moss'"]}' | jq -r .id)
kite=$(post $bo /games '{"title":"Kite","prices":{"USD":2500,"JPY":3000}}' | jq -r .id)
bundle=/bundles/$(post $ann /bundles '{"title":"Moss and Kite","games":["'$deluxe'","'$kite'"],
  "currencies":["USD","JPY"],"discount":2000,"shares":{"'$ann_id'":4000,"'$bo_id'":6000}}' |
  jq -r .id)
```

Ann would get $8.96 from the whole bundle, and at worst $2.80, from a buyer who only lacks her
upgrade. She accepts that. Bo asks for at least $15 from every sale, which these terms don't meet.

```sh
post $ann $bundle/accept '{"revision":1}' | jq -c '.developers[0].earnings[0] | [.full, .lowest]'
# [896,280]
post $bo $bundle/minimum '{"revision":1,"minimums":{"USD":1500,"JPY":1500}}' |
  jq -c '.developers[1].answer.unmet'
# [{"type":"minimum","currency":"USD","amount":1500}]
```

Ann revises the discount to 10%. That meets Bo's minimum and leaves her no worse off, so neither has
to answer again, and staff can launch it.

```sh
post $ann $bundle/revisions '{"revision":1,"discount":1000}' | jq -r .status
# ready
post $boss $bundle/launch '{"revision":2}' | jq -r .status
# launched
```

The checkout asks for a quote for a buyer who owns Moss. They pay $27.00, of which the store gets
$8.10, Ann $3.44 and Bo $15.46. A coupon comes out of the store's part alone, so one for $50 only
takes off $8.10.

```sh
quote() {
  post $boss $bundle/quote '{"currency":"USD","owns":["'$moss'"],"coupon":'$1'}' |
    jq -c '[.coupon_used, .price, .fee, .payouts[]]'
}

quote 0
# [0,2700,810,344,1546]
quote 500
# [500,2200,310,344,1546]
quote 5000
# [810,1890,0,344,1546]
```

## How a sale is worked out
1. Each game has a value, which is its price less the value of what it includes. If a collection
   costs less than its parts, its price is spread over them instead, in proportion to their values.
   That saving isn't charged back through another edition of those parts, since no game's value is
   more than it would be in a bundle of just that game.
2. The buyer pays for the values of the games that they lack, less the discount, rounded down.
   Whoever owns an edition has all that it includes, even if the edition isn't in the bundle.
3. The store takes its fee, rounded down.
4. The developers split the rest by their shares, each scaled by how much of that developer's value
   the buyer lacks. Those fractions are exact. Each payout is rounded down, and leftover units go to
   those who lost most by that, or on a tie to the id that sorts first.
5. A `coupon`, of 0 to 1,000,000,000 units, then comes off the price and the fee. `coupon_used` is
   the smaller of the coupon and that fee, and the checkout keeps the rest. **Some of a coupon can
   be left while the buyer still has a price to pay.**

A bundle's page shows each developer's earnings in each currency. Their `full` payout is from a
buyer who owns nothing. Their `lowest` is over every buyer who is charged for something of theirs,
and `lowest_when_owning` says what that buyer has. `free` lists their games whose own value is 0,
such as an edition that costs no more than its parts. A buyer who lacks only those of their games
receives them, and the developer gets 0, whatever their minimum.

A quote records no sale, and works in any status, so a checkout has to look for `launched`.

## How consent works
Every developer has to answer, even the organizer, who needs a game in the bundle. An answer is a
list of conditions, and a developer consents while they all hold. Every answer is only for the
developer's present games in the bundle, and its present currencies. There are three kinds:

- **An acceptance** requires that their share, and their full and lowest payouts, don't fall.
- **A minimum** requires that their lowest payout in each currency is at least that amount.
- **A proposal** accepts the bundle as it would be with other shares, and keeps their minimums. Each
  other developer whose share it raises also has to be in the bundle, with at least that share. That
  shows as `{"type":"share_for","developer":ID,"share":N}`. So a proposal of other shares is never
  consent to the revision that it answers.

An answer stands until its developer answers again or withdraws, which they may do until the launch.
Each revision is judged against it afresh, so consent that one loses comes back if a later one meets
the conditions. A bundle is `gathering` until everyone consents, and then it's `ready`. Staff can
then make it `launched`. Until they do, its organizer can make it `canceled`.

## When prices change
A bundle keeps the prices and the fee of its last revision. If the catalog's prices differ from
those, the page's `price_changes` has each such `game` and `currency`, with the `saved` price and
the one `now`, which is absent if there's none. A list entry says `prices_changed`. Such a bundle
keeps its status, consent and quotes, but a launch that nothing else refuses gets 409
`prices_changed`, until it's revised. A change of the store's fee doesn't count.

A launched bundle can't be revised, so its organizer drafts a replacement. That's a new bundle with
the same title, at today's prices and fee, which starts with the answers of the developers who stay.
The old one stays on sale until the new one launches. Here Bo cuts his price, and neither answer
holds at the new one, so both developers answer again.

```sh
send PUT $bo /games/$kite/prices '{"prices":{"USD":1500,"JPY":3000}}' >/dev/null
get $ann $bundle | jq -c '.price_changes[] | [.currency, .saved, .now]'
# ["USD",2500,1500]
new=/bundles/$(post $ann $bundle/replacement '{"revision":2}' | jq -r .id)
get $bo $new | jq -c '[.status, .prices[0].price, .developers[].consents]'
# ["gathering",2700,false,false]
post $ann $new/accept '{"revision":1}' | jq -r .status
# gathering
post $bo $new/minimum '{"revision":1,"minimums":{"USD":900,"JPY":1500}}' | jq -r .status
# ready
post $boss $new/launch '{"revision":1}' | jq -r .status
# launched
get $ann $bundle | jq -r .status
# ended
```

A replacement is answered, revised and canceled like any other bundle. Its carried answers show
`revision` 0, and whoever is added or put back later has to answer. While it's open, a second gets
409 `has_replacement`. Canceling it and drafting another doesn't undo what a developer said to it.

Staff or any of its developers can also end a launched bundle, which is then `ended` for good. A
developer who does that withdraws from its replacement too. NOTES.md has the finer rules, such as
what happens when an ending or a withdrawal comes late.

## Routes
A refusal has an `error` code and a `message`. `revision` is the one that the caller looked at, and
any but the latest gets 409. `shares` maps developers' ids to parts that add up to 10000. Lists take
`?limit=`, and `?from=` with the last reply's `next`. A write to games or bundles can be retried
under an `Idempotency-Key` header.

| Route | Who | Body, and what it does |
|-|-|-|
| `POST /join`, `POST /login` | anyone | `name`, `password`. Returns an `id` and a bearer `token` |
| `POST /logout` | members | Ends the session |
| `POST /password` | members | `old_password`, `new_password`. Ends all of the member's sessions, and returns a new `token` |
| `PUT /staff/:id`, `DELETE /staff/:id` | admins | Appoints or dismisses a member of staff |
| `PUT /developers/:id`, `DELETE /developers/:id` | staff | Admits a member, or takes that back |
| `GET /games`, `GET /games/:id` | members | The catalog. The list takes `?developer=` |
| `POST /games` | admitted members | `title`, `prices`, and for an edition `includes` |
| `PUT /games/:id/prices` | its developer | `prices`, which replace the old ones |
| `POST /bundles` | an admitted developer in it | `title`, `games`, `currencies`, `discount`, `shares` |
| `GET /bundles`, `GET /bundles/:id` | its developers, staff | The terms, earnings and answers. The list takes `?status=` |
| `POST /bundles/:id/accept` | its developers | `revision` |
| `POST /bundles/:id/minimum` | its developers | `revision`, `minimums` for each currency, and optionally a least `share` |
| `POST /bundles/:id/proposal` | its developers | `revision`, `shares` |
| `DELETE /bundles/:id/answer` | its developers | Withdraws the caller's answer |
| `POST /bundles/:id/revisions` | its organizer | `revision`, and any of `games`, `currencies`, `discount`, `shares`. To adopt a proposal, send its shares |
| `POST /bundles/:id/preview` | its developers, staff | The same. Shows the result and who would consent, and saves nothing |
| `POST /bundles/:id/cancel` | its organizer | Calls it off before its launch |
| `POST /bundles/:id/launch` | staff | `revision`. A replacement's launch also ends the old bundle |
| `POST /bundles/:id/end` | its developers, staff | Takes a launched bundle off sale for good |
| `POST /bundles/:id/replacement` | its organizer, if admitted | The same as for a revision. Drafts a new bundle to replace a launched one |
| `POST /bundles/:id/quote` | its developers, staff | `currency`, the games that a buyer `owns`, and optionally a `coupon`. Returns the price, fee, payouts and `coupon_used` |
| `GET /healthz` | anyone | Says that the server is up |

Anyone may join and read the catalog, but a member who isn't admitted gets 403 `not_admitted` for a
new game or bundle. That goes for staff and admins too, who may admit themselves. Taking admission
back stops nothing else, and the developer's consent stands.

## What's proved, and what's only tested
`stet prove` shows that these promises hold for every input, in every call that returns.

**Money**
- A quote's fee and payouts add up exactly to its price, and none is negative.
- A quote is for just the games that the buyer lacks, and charges their value less the discount and
  `coupon_used`. The values of an edition and all that it includes come to no more than its price.
  With the same coupon, owning more never costs more.
- A sale is split just as step 4 says, to the unit, though it's only tested that a tie goes by id.
- A coupon takes off just what step 5 says, and changes nobody's payout.
- The full and lowest payouts on a page are those of buyers who could exist. A quote that hands over
  a developer's game pays them at least that lowest, unless the page shows the game as `free`.
- After the launch, no quote that charges for a developer's games pays less than the minimum in
  their answer, or than the lowest payout that they accepted.

**Consent**
- An answer saves just the conditions that "How consent works" gives. After any revision, a
  developer is shown as consenting exactly if all of theirs hold.
- A bundle launches exactly if it's open at the named revision, every developer consents, and it has
  the catalog's prices. The last section has one more condition, for older data.
- A replacement starts with a developer's consent only if it meets their answer to the old bundle.
  Unless it's canceled, it never has their consent against what they last said to any replacement of
  that bundle. Their ending of the bundle counts as a withdrawal, even if it comes late.
- A bundle and its replacement are never both launched.

**Who may do what,** on every route, including any that's added
- Only an admitted member adds a game or a bundle, and only staff change who is admitted.
- Only a game's developer changes it, or includes it in an edition. Nobody answers for another,
  apart from the answers that a replacement starts with.
- Only the organizer revises, cancels or replaces a bundle, and only staff launch it.
- A launched bundle's only change is to end, which only staff or its developers do. One that has
  ended or been canceled never changes.

The proofs take the store's library at its word, and leave signing in and JSON to it. The limits of
1,000 games and 1,000 bundles are checked on every change. It's checked on every call that an
edition is valued after its parts and includes all that they do, and that a quote's buyer is one of
those who were worked through. A request would get 500 if either of those were false.

`stet test --scripts` covers the rest, which is **only tested:**
- No route or list tells an outsider about a bundle. It's proved only that looking one up by its id
  doesn't, and that a page names no bundle that its viewer may not see. Timing isn't compared.
- Only an admin appoints staff, on which every promise about staff rests. A new password ends the
  old one and every earlier token.
- Each route hands on what it was sent, refuses in the right order, and fills in a reply's other
  fields, such as `unmet` and `price_changes`. A valid draft or proposal can be worked out.
- Cheap collections are spread as step 1 says, even where they overlap, and no edition adds more to
  a bundle than it does alone. Generated catalogs are compared with a plain model, to the unit.
- Races, crashes and disk failures lose nothing that was acknowledged, and leave no gap between a
  bundle and its replacement. Developers can withdraw and end a bundle when memory is full.
- The largest bundles work. Ten games in 200 currencies take about 0.15 s to work out. Ten editions
  and their base games in 50 currencies take about 1 s, or up to 5 s at equal prices and shares.

## Data that earlier builds saved
You only need this section if you're upgrading. Such data still opens, with these differences.

- **A bundle may charge twice for included content.** Its page then says `overcharges`, which means
  that step 1, at its saved prices, gives a game another value than the saved one. It keeps its
  terms, answers and status, but a launch or a quote that nothing else refuses gets 409
  `overcharges`. A revision mends an open one, and may cost it some acceptances. **A launched one
  has to be replaced.**
- **A revision may have rounded shares.** Earlier builds rounded each scaled share up to eight
  decimal places, which can move a large payout by hundreds of units. Such a revision keeps its
  earnings and quotes, since its developers agreed to those, and can still be launched and sold. Its
  next revision or its replacement is exact, and loses the acceptance of anyone whom that pays less.
- **A proposal may lack `share_for`.** It keeps the conditions that it has, so it may count as
  consent to the shares that it asked to change, until its developer answers again.
- **An account may be from before there were admissions.** It starts admitted just if it has a game.

The proofs about saved bundles start from an empty store, so an older bundle's lowest payouts are
trusted. Its values are checked again on every launch and quote, and it's proved that a rounded sale
is within a unit of what the rounded shares give. The rest is only tested, on stores that two
earlier builds saved, by test/overcharging_data.stet and test/rounded_data.stet.
