# Game Bundle Consent

An HTTP service that gathers developers' consent to a shared game bundle. An organizer drafts a
bundle of up to ten games. The service works through everything that a buyer may already own, in
every currency, and shows each developer their lowest payout. Developers accept, set a minimum or
propose other shares, and store staff launch the bundle once everyone's conditions hold together.

## Running it

    stet build
    ADMIN_NAME=boss ADMIN_PASSWORD='a long password' tmp/main

| Setting | What it is | Default |
|-|-|-|
| `ADMIN_NAME`, `ADMIN_PASSWORD` | An admin to add, who is staff and appoints other staff | none |
| `STORE_FEE` | The store's part of each sale, in basis points | 3000, which is 30% |
| `HOST`, `PORT` | Where it listens | 127.0.0.1, 8080 |
| `DATA` | The folder for its data | data |

This takes a bundle from draft to launch, with curl and jq:

```sh
post() { curl -s "127.0.0.1:8080$2" -H "Authorization: Bearer $1" --json "$3"; }
enter() {
  curl -s "127.0.0.1:8080$1" --json '{"name":"'$2'","password":"a long password"}' | jq -r ".$3"
}
ann_id=$(enter /join ann id); ann=$(enter /login ann token)
bo_id=$(enter /join bo id); bo=$(enter /login bo token)
boss=$(enter /login boss token)

moss=$(post $ann /games '{"title":"Moss","prices":{"USD":1000,"JPY":1200}}' | jq -r .id)
deluxe=$(post $ann /games '{"title":"Moss Deluxe","prices":{"USD":1500,"JPY":1700},
  "includes":["'$moss'"]}' | jq -r .id)
kite=$(post $bo /games '{"title":"Kite","prices":{"USD":2500,"JPY":3000}}' | jq -r .id)
bundle=/bundles/$(post $ann /bundles '{"title":"Moss and Kite","games":["'$deluxe'","'$kite'"],
  "currencies":["USD","JPY"],"discount":2000,"shares":{"'$ann_id'":4000,"'$bo_id'":6000}}' |
  jq -r .id)

post $ann $bundle/accept '{"revision":1}' | jq -c '.developers[0].earnings[0] | [.full, .lowest]'
# [896,280]: Ann gets $8.96 from the whole bundle, and $2.80 from an upgrade alone.
post $bo $bundle/minimum '{"revision":1,"minimums":{"USD":1500,"JPY":1500}}' |
  jq -c '.developers[1].answer.unmet'
# [{"type":"minimum","currency":"USD","amount":1500}]
post $ann $bundle/revisions '{"revision":1,"discount":1000}' | jq -r .status
# ready
post $boss $bundle/launch '{"revision":2}' | jq -r .status
# launched
post $boss $bundle/quote '{"currency":"USD","owns":["'$moss'"]}' | jq -c '[.price, .fee, .payouts[]]'
# [2700,810,344,1546]
```

## Routes
Amounts are whole numbers of a currency's smallest unit. Discounts, fees and shares are in basis
points, and `shares` maps developers' ids to parts that add up to 10000. A refusal has an `error`
code and a `message`. A write to games or bundles can be retried under an `Idempotency-Key` header.

| Route | Who | Body, and what it does |
|-|-|-|
| `POST /join`, `POST /login` | anyone | `name`, `password`. Returns an `id` and a bearer `token` |
| `POST /logout` | members | Ends the session |
| `PUT /staff/:id`, `DELETE /staff/:id` | admins | Appoints or dismisses a member of staff |
| `GET /games`, `GET /games/:id` | members | The catalog. The list takes `?developer=` |
| `POST /games` | members | `title`, `prices`, and for an edition `includes` |
| `PUT /games/:id/prices` | its developer | `prices`, which replace the old ones |
| `POST /bundles` | a developer in it | `title`, `games`, `currencies`, `discount`, `shares` |
| `GET /bundles`, `GET /bundles/:id` | its developers, staff | The terms, earnings and answers. The list takes `?status=` |
| `POST /bundles/:id/accept` | its developers | `revision` |
| `POST /bundles/:id/minimum` | its developers | `revision`, `minimums` for each currency, and optionally a least `share` |
| `POST /bundles/:id/proposal` | its developers | `revision`, `shares` |
| `DELETE /bundles/:id/answer` | its developers | Withdraws the caller's answer |
| `POST /bundles/:id/revisions` | its organizer | `revision`, and any of `games`, `currencies`, `discount`, `shares`. To adopt a proposal, send its shares |
| `POST /bundles/:id/preview` | its developers, staff | The same. Shows the result and who would consent, and saves nothing |
| `POST /bundles/:id/cancel` | its organizer | Ends it before its launch |
| `POST /bundles/:id/launch` | staff | `revision` |
| `POST /bundles/:id/quote` | its developers, staff | `currency`, and the games that a buyer `owns`. Returns the price, fee and payouts |
| `GET /healthz` | anyone | Says that the server is up |

A bundle's status is `gathering`, `ready`, `launched` or `canceled`. `revision` is the one that the
caller looked at, and any but the latest gets 409. Lists take `?limit=`, and `?from=` with the last
page's `next`.

## How a sale is worked out
1. Each game has a value: its price, less the value of what it includes. If a collection costs less
   than its parts, its price is spread over them instead.
2. The buyer pays for the values of the games that they lack, less the discount, rounded down.
   Whoever owns an edition has all that it includes, even if the edition isn't in the bundle.
3. The store takes its fee, rounded down.
4. The developers split the rest by their shares, each scaled by how much of that developer's value
   the buyer lacks. Leftover units go to those who lost most by rounding.

A developer's `full` payout is from a buyer who owns nothing. Their `lowest` is over every buyer who
is charged for something of theirs, and `lowest_when_owning` says what that buyer has.

## How consent works
An answer is a list of conditions, and a developer consents while they all hold. Every answer is
only for the developer's present games in the bundle, and its present currencies. Beyond that:

- **Accepting** requires that their share, and their full and lowest payouts, don't fall.
- **A minimum** requires that their lowest payout in each currency is at least that.
- **A proposal** accepts the bundle as it would be with those shares, and keeps their minimums.

## What's proved, and what's only tested
Proved, for every call that returns:
- A sale's fee and payouts add up exactly to its price, and none of them is negative.
- A sale's price is the discounted value of just the games that the buyer lacks, each counted once.
  An edition's value with all that it includes is never more than its price. Owning more never
  costs more, and no developer is paid by a buyer who has all their games.
- A lowest payout is that of a real sale, and no combination that a buyer can own pays less while
  charging for that developer's games. So while a minimum holds, no such sale pays less than it.
- After a revision, a developer consents exactly if all their conditions hold for the new terms.
  The conditions of an acceptance or a minimum allow nothing worse than the section above says.
- A bundle launches exactly if it's open, at the named revision, and has every developer's consent.
  No step changes a bundle that has launched or been canceled.

Checked on every saved change: only a game's developer changes it, nobody answers for another, only
the organizer revises or cancels, and only staff launch.

Only tested:
- Turning the catalog, a plan and a buyer's library into the numbers that those proofs start from,
  and weighting the shares. Generated catalogs are compared with a plain model for every buyer.
- That each route saves the answer that it was sent, what a proposal requires, and the replies.
- Who may see what, requests that race, and crashes and disk failures.
- The largest bundles. Ten games in 200 currencies took 0.15 s to work out, and ten editions with
  their ten base games in 50 currencies under 2 s.
