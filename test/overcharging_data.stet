// Starts the built server on data that the build at commit db6c312 saved, when a bundle could
// still charge twice for content. overcharging_data/make.sh says what's in it, and
// overcharging_data/pages.jsonl has its three bundles as that build showed them.
import exec
import json { Json }
import settings
import web
import ./built_server { Member, check, enter, first_revision, outcome, start }
import ./saved_data { Page, check_unchanged, reread }

const old_store = embed "overcharging_data/store/"
const old_pages: Str = embed "overcharging_data/pages.jsonl"

data Buyer is Json { currency: Text = "USD", owns: List<Text>, coupon: Int? = none }
data Quote is Json { price: Int, fee: Int, payouts: Map<Text, Int> }
data Repriced is Json { price_changes: List<PriceChange> }
data PriceChange { saved: Int, now: Int }

// A buyer who has all that the bundle's editions include, and its other games.
fn owner_of_plain_games(page: Page) -> Buyer {
  plain = page.contents.filter(game => game.title != "Pack" and game.title != "Complete")
  Buyer { owns: plain.map(game => game.id) }
}

fn check_not_for_sale(boss: Member, outsider: Member, page: Page) {
  path: Url = "/bundles/{page.id}/quote"
  for buyer in [owner_of_plain_games(page), Buyer { owns: [] }, Buyer { owns: page.games }] {
    check("a quote", outcome(boss, path, json.encode(buyer)), "409 overcharges")
    check("an outsider's quote", outcome(outsider, path, json.encode(buyer)), "404 not_found")
  }

  with_coupon = json.encode(Buyer { owns: [], coupon: 500 })
  check("a quote with a coupon", outcome(boss, path, with_coupon), "409 overcharges")
  in_euros = json.encode(Buyer { currency: "EUR", owns: [] })
  check("a quote in euros", outcome(boss, path, in_euros), "422 not_sold")
  misspelled = json.encode(Buyer { owns: ["misspelled"] })
  check("a quote for an unknown game", outcome(boss, path, misspelled), "422 unknown_game")
  check("overcharges", reread(boss, page).says_overcharges(), true)
  check_unchanged(boss, page)
}

fn check_launch_refused(boss: Member, ann: Member, page: Page) {
  path: Url = "/bundles/{page.id}/launch"
  check("the saved bundle", (page.status[..], page.prices[0].price), ("ready", 4600))
  check("a launch", outcome(boss, path, first_revision), "409 overcharges")
  check("a stale launch", outcome(boss, path, `{"revision":2}`), "409 stale_revision")

  _ = ann.api.request("/bundles/{page.id}/answer", web.Request { method: "DELETE" })
  check("a launch without consent", outcome(boss, path, first_revision), "409 no_consent")
  check("an acceptance", outcome(ann, "/bundles/{page.id}/accept", first_revision), "200")
  check_unchanged(boss, page)
}

fn check_revision_mends(ann: Member, page: Page) {
  previewed = ann.api.post_json<Page>("/bundles/{page.id}/preview", first_revision)
  check("a preview overcharges", previewed.says_overcharges(), false)
  revised = ann.api.post_json<Page>("/bundles/{page.id}/revisions", first_revision)
  check("the revision", (revised.status[..], revised.prices[0].price), ("gathering", 4200))
  check("the revision overcharges", reread(ann, page).says_overcharges(), false)
  buyer = json.encode(owner_of_plain_games(page))
  check("nothing new costs", ann.api.post_json<Quote>("/bundles/{page.id}/quote", buyer).price, 0)
}

// One of its games has had its price cut since the launch.
fn check_still_for_sale(boss: Member, page: Page) {
  check("a plain bundle overcharges", reread(boss, page).says_overcharges(), false)
  check_unchanged(boss, page)
  quote = boss.api.post_json<Quote>("/bundles/{page.id}/quote", json.encode(Buyer { owns: [] }))
  check("its quote", (quote.price, quote.fee, quote.payouts.values()), (2000, 600, [700, 700]))

  for (coupon, price, fee) in [(500, 1500, 100), (2000, 1400, 0)] {
    buyer = json.encode(Buyer { owns: [], coupon })
    less = boss.api.post_json<Quote>("/bundles/{page.id}/quote", buyer)
    check("its quote with a coupon", (less.price, less.fee), (price, fee))
    check("its payouts with a coupon", less.payouts.values(), quote.payouts.values())
  }
}

// The acceptances that are carried over were of the higher price.
fn check_replacement_mends(boss: Member, developers: [Member], page: Page) {
  next = developers[0].api.post_json<Page>("/bundles/{page.id}/replacement", first_revision)
  check("the replacement", (next.status[..], next.prices[0].price), ("gathering", 4200))
  check("the replacement overcharges", reread(boss, next).says_overcharges(), false)
  check_unchanged(boss, page)
  for member in developers {
    check("its acceptance", outcome(member, "/bundles/{next.id}/accept", first_revision), "200")
  }

  check("its launch", outcome(boss, "/bundles/{next.id}/launch", first_revision), "200")
  check_unchanged(boss, Page { ..page, status: "ended" })
  check("the replacement's status", reread(boss, next).status, "launched")
}

fn check_ending(developer: Member, page: Page) {
  changes = developer.api.get_json<Repriced>("/bundles/{page.id}").price_changes
  check("the cut", changes.map(it => (it.saved, it.now)), [(1000, 500)])
  _ = developer.api.request("/bundles/{page.id}/end", web.Request { method: "POST" })
}

fn add_game(member: Member) -> Text {
  outcome(member, "/games", `{"title":"New","prices":{"USD":1}}`)
}

// Ann and Bo had games, and Cy and the admin had none.
fn check_admissions(boss: Member, ann: Member, bo: Member, cy: Member) {
  for member in [ann, bo] { check("an old developer's game", add_game(member), "201") }
  for member in [boss, cy] { check("a first game", add_game(member), "403 not_admitted") }
  _ = boss.api.request("/developers/{bo.id}", web.Request { method: "DELETE" })
  check("a game once admission is taken back", add_game(bo), "403 not_admitted")
}

fn main() {
  url = settings.url("URL") else panic("URL isn't set")
  saved_data.unpack(old_store)
  var pages = saved_data.pages_in(old_pages)
  for at, overcharges in [true, true, false] { pages[at].overcharges = overcharges }
  [open, launched, plain] = pages else panic("there are three pages")

  var server = start()
  [boss, ann, bo, cy] = ["boss", "ann", "bo", "cy"].map(name => enter(url, "/login", name))
    else panic("there are four members")

  for page in [open, launched] { check_not_for_sale(boss, cy, page) }
  relaunch = outcome(boss, "/bundles/{launched.id}/launch", first_revision)
  check("a second launch", relaunch, "409 closed")
  check_launch_refused(boss, ann, open)
  check_revision_mends(ann, open)
  check_still_for_sale(boss, plain)
  check_replacement_mends(boss, [ann, bo], launched)
  check_ending(bo, plain)
  check_admissions(boss, ann, bo, cy)

  _ = exec.stop(server, :kill, 0s)
  server = start()
  check("that game after a restart", add_game(bo), "403 not_admitted")
  for page in [launched, plain] { check_unchanged(boss, Page { ..page, status: "ended" }) }
  _ = exec.stop(server, :term, 10s)
}
