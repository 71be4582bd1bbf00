// Tries the built server, for what a simulation can't show: real sockets and files, and the time
// that the largest bundles take.
import exec
import json { Json }
import settings
import unix
import web
import ./built_server { Member, currencies, enter, first_revision, start }

data Made is Json { id: Text }
data NewGame is Json { title: Text, prices: Map<Text, Int>, includes: List<Text> }

data NewBundle is Json {
  title: Text = "Largest",
  games: List<Text>,
  currencies: List<Text>,
  discount: Int = 1,
  shares: Map<Text, Int>,
}

data Proposal is Json { revision: Int = 1, shares: Map<Text, Int> }
data Buyer is Json { currency: Text, owns: List<Text>, coupon: Int? = none }
data Quote is Json { coupon_used: Int, price: Int, fee: Int, payouts: Map<Text, Int> }
data Earned is Json { currency: Text, lowest: Int, lowest_when_owning: List<Text> }
data Developer is Json { id: Text, earnings: List<Earned> }
data Bundle is Json { id: Text, status: Text, developers: List<Developer> }

const largest_coupon = 1_000_000_000

fn add_game(developer: Member, price: Int, includes: [Text]) -> Text {
  var prices = Map<Text, Int>()
  for i, currency in currencies(200) { prices[currency] = price - i * 7919 }
  developer.api.post_json<Made>("/games", json.encode(NewGame {
    title: "A game",
    prices,
    includes,
  })).id
}

// Takes a bundle from its draft to its launch, and then replaces it. Returns the replacement's id.
fn launch(developers: [Member], boss: Member, games: [Text], currency_count: Int) -> Text {
  var shares = Map<Text, Int>()
  for i, developer in developers { shares[developer.id] = 955 + i * 10 }

  began = Clock.monotonic()
  draft = NewBundle { games, currencies: currencies(currency_count), shares }
  id = developers[0].api.post_json<Made>("/bundles", json.encode(draft)).id
  Log.line("a draft in {currency_count} currencies took {Clock.monotonic() - began}")

  proposal = json.encode(Proposal { shares })
  _ = developers[0].api.post_json<Made>("/bundles/{id}/proposal", proposal)
  _ = boss.api.post_json<Made>("/bundles/{id}/preview", proposal)
  for developer in developers[1..] {
    _ = developer.api.post_json<Made>("/bundles/{id}/accept", first_revision)
  }

  _ = developers[0].api.post_json<Made>("/bundles/{id}/revisions", first_revision)
  _ = boss.api.post_json<Made>("/bundles/{id}/launch", `{"revision":2}`)
  launch_replacement(developers[0], boss, id)
}

// Launches a replacement on the answers that it carries over, and returns its id.
fn launch_replacement(organizer: Member, boss: Member, old_id: Str) -> Text {
  began = Clock.monotonic()
  id = organizer.api.post_json<Made>("/bundles/{old_id}/replacement", `{"revision":2}`).id
  Log.line("its replacement took {Clock.monotonic() - began}")
  _ = boss.api.post_json<Made>("/bundles/{id}/launch", first_revision)
  if boss.api.get_json<Bundle>("/bundles/{old_id}").status != "ended" { panic("it didn't end") }
  id
}

// Each developer's worst buyer, with a very long library, pays them what they were shown.
fn check_lowest_payouts(boss: Member, id: Str) {
  bundle = boss.api.get_json<Bundle>("/bundles/{id}")
  if bundle.status != "launched" { panic("the launch is lost") }
  for developer in bundle.developers {
    worst = developer.earnings.last() else panic("it has no currency")
    owned = worst.lowest_when_owning
    owns = List.filled_by(if owned.is_empty() { 0 } else { 50_000 }, i => owned[i % owned.size])
    buyer = json.encode(Buyer { currency: worst.currency, owns })
    quote = boss.api.post_json<Quote>("/bundles/{id}/quote", buyer)
    if quote.payouts[developer.id] != worst.lowest { panic("a quote isn't what was shown") }
    if quote.fee + quote.payouts.values().sum() != quote.price { panic("a quote doesn't add up") }
    check_largest_coupon(boss, bundle, Buyer { currency: worst.currency, owns }, quote)
  }
}

// `plain` is the buyer's quote with no coupon.
fn check_largest_coupon(boss: Member, bundle: Bundle, buyer: Buyer, plain: Quote) {
  body = json.encode(Buyer { ..buyer, coupon: largest_coupon })
  quote = boss.api.post_json<Quote>("/bundles/{bundle.id}/quote", body)
  if quote.payouts != plain.payouts { panic("a coupon changed a payout") }
  if quote.coupon_used != min(largest_coupon, plain.fee) { panic("`coupon_used` is wrong") }
  if quote.price + quote.coupon_used != plain.price { panic("the price is wrong") }
  if quote.fee + quote.payouts.values().sum() != quote.price { panic("a coupon doesn't add up") }
}

fn main() {
  url = settings.url("URL") else panic("URL isn't set")
  var server = start(), developers = List<Member>(), bases = List<Text>(), editions = List<Text>()
  boss = enter(url, "/login", "boss")
  for i in 0..10 {
    developer = enter(url, "/join", "studio{i}")
    boss.admit(developer.id)
    bases.push(add_game(developer, 900_000_000 - i * 77_777_777, []))
    editions.push(add_game(developer, 1_000_000_000, [bases[i]]))
    developers.push(developer)
  }

  // The most currencies, and then nearly the most sales: 59,049 combinations in 50 currencies.
  bundles = [launch(developers, boss, bases, 200), launch(developers, boss, editions, 50)]

  _ = exec.stop(server, :kill, 0s)
  server = start()
  for id in bundles {
    check_lowest_payouts(boss, id)
    _ = developers[9].api.request("/bundles/{id}/end", web.Request { method: "POST" })
  }

  // On Windows, :term is a kill.
  stopped = exec.stop(server, :term, 10s)
  if stopped is not :exited(0) and Process.system() is not :windows {
    panic("the server didn't stop cleanly")
  }
}
