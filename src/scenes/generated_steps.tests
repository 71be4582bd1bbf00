// Takes generated steps on both the server and the plain account, and compares them after each one.
// That covers what the proofs leave out: that each route hands on what it was sent.
import json
import server/scenarios { Reply }
import ../catalog { Game }
import ../money { Price, Share }
import ../samples
import ../terms { Plan }
import ./catalogs { Pair, set_up_pair }
import ./people { Person, at_revision, log_in, restart, with_server }
import ./plain_account { Account, Stated }
import ./replies { consents, path_of, price_change, refusal }

with scenarios

type Who = ann | bo
type Nudge = Int where -1 <= it <= 1
type Change = nothing | shares(Nudge) | discount(Nudge) | toggle_yen | toggle_deluxe

type Step =
  | accept(Who)
  | minimum(Who, dollars: Nudge, yen: Nudge, share: Nudge?)
  | propose(Who, Nudge)
  | withdraw(Who)
  | withdraw_late(Who)  // from the replacement that was last canceled
  | revise(Change)
  | reprice_kite(Nudge)
  | launch
  | end(Who)
  | replace(Change)  // If there's an open replacement, it's canceled first.
  | crash

type Steps = List<Step> where it.size <= 12

fn Pair.person(self, who: Who) -> Person {
  if who is :ann { @ann } else { @bo }
}

// The contents of a bundle that lists these games.
fn Pair.contents(self, listed: [Text], kite_price: Price) -> List<(Text, Game)> {
  var games = [
    samples.game(@base, @ann.id, 1000),
    samples.game(@deluxe, @ann.id, 1500, [@base]),
    samples.game(@kite, @bo.id, kite_price),
  ]

  for at, yen in [1200, 1700, 3000] { games[at].1.prices["JPY"] = yen }
  games.filter(((id, _)) => id != @deluxe or listed.has(id))
}

fn Pair.changed(self, plan: Plan, change: Change) -> Plan {
  match change {
    :nothing => plan
    :shares(nudge) => {
      anns = plan.shares[@ann.id] + nudge * 100
      Plan {
        ..plan,
        shares: Map.of_pairs([(@ann.id, Share(anns)), (@bo.id, Share(10_000 - anns))]),
      }
    }
    :discount(nudge) => Plan { ..plan, discount: plan.discount + nudge * 100 }
    :toggle_yen => Plan {
      ..plan,
      currencies: if plan.currencies.has("JPY") { ["USD"] } else { ["USD", "JPY"] },
    }
    :toggle_deluxe => Plan {
      ..plan,
      games: [if plan.games.has(@deluxe) { @base } else { @deluxe }, @kite],
    }
  }
}

// Adds the one field of the new plan that the change is to.
fn with_change(take body: json.Writer, change: Change, plan: Plan) -> json.Writer {
  match change {
    :nothing => body
    :shares(_) => body.put("shares", plan.shares)
    :discount(_) => body.put("discount", plan.discount)
    :toggle_yen => body.put("currencies", plan.currencies)
    :toggle_deluxe => body.put("games", plan.games)
  }
}

// The price in dollars that the bundle has for Kite.
fn saved_kite_price(account: Account) -> Price {
  (_, kite) = account.games.last() else panic("Kite comes last")
  kite.prices["USD"]
}

// A step that changes one open bundle, with its amounts worked out.
type Request =
  | accept(Person)
  | minimum(Person, minimums: Map<Text, Int>, share: Int?)
  | propose(Person, terms.Shares)
  | withdraw(Person)
  | revise(Person, Change, Plan)
  | launch(Person)

fn Request.send(self, path: Str, revision: Int) -> Reply {
  match self {
    :accept(person) => person.accept(path, revision)
    :minimum(person, minimums, share) => {
      body = at_revision(revision).put("minimums", minimums).put("share", share)
      person.client.post("{path}/minimum", body.finish())
    }
    :propose(person, shares) =>
      person.propose(path, revision, Map.of(shares.keys(), id => (id, Int(shares[id]))))
    :withdraw(person) => person.withdraw(path)
    :revise(person, change, plan) =>
      person.revise(path, with_change(at_revision(revision), change, plan))
    :launch(person) => person.launch(path, revision)
  }
}

// Minimums that are within a unit of the developer's present lowest payouts and share.
fn minimums_near(
  account: Account,
  person: Person,
  dollars: Nudge,
  yen: Nudge,
  share: Nudge?,
) -> Request {
  present = account.acceptance(person.id)
  minimums = Map.of(account.plan.currencies, it => {
    (Text(it), present.accepted[it].1 + if it == "USD" { dollars } else { yen })
  })

  :minimum(person, minimums, share.map(nudge => present.share + nudge))
}

// A bundle whose replacement is open, and what each developer last said to a replacement of it.
data Replaced { path: Text, account: Account, last_said: Map<Text, Stated?> = Map() }

// A replacement that was canceled, and the path of the bundle that it was to replace.
data Canceled { path: Text, old_path: Text }

// `path` and `account` are the newest bundle's, and `kite_price` is the catalog's.
data Scene {
  pair: Pair,
  boss: Person,
  path: Text,
  account: Account,
  replaced: Replaced? = none,
  canceled: Canceled? = none,
  kite_price: Price = 2500,
}

fn Scene.compare(self, path: Str, account: Account) {
  (ann, bo) = (@pair.ann, @pair.bo)
  shown = bo.client.get(path)
  expect shown.int_at("revision") == account.revision
  expect shown.text_at("status") == match account.phase {
    :open => if account.is_agreed() { "ready" } else { "gathering" }
    else => account.phase.name
  }

  expect consents(shown) == "{account.consents(ann.id)} {account.consents(bo.id)}"
  changes = [price_change(@pair.kite, "USD", saved_kite_price(account), @kite_price)]
  expect shown.json_at("price_changes") == json.encode(changes.filter(it => it.now != it.saved))
  for at, currency in account.plan.currencies {
    model = account.model(currency)
    (quote, sale) = (bo.quote(path, currency, [@pair.base]), model.sale_to(account.games[..1]))
    expect (quote.int_at("price"), quote.int_at("fee")) == (sale.price, sale.fee)
    for d, developer in model.developers() {
      expect quote.int_at("payouts.{developer}") == sale.payouts[d]
      earned = "developers.{d}.earnings.{at}"
      expect (shown.int_at("{earned}.full"), shown.int_at("{earned}.lowest"))
        == model.payouts_of(developer)
    }
  }
}

fn Scene.refusal_of(self, request: Request) -> Str? {
  if @account.phase is not :open { return "409 closed" }
  if request is not :launch(_) { return none }
  if not @account.is_agreed() { return "409 no_consent" }
  if saved_kite_price(@account) != @kite_price { "409 prices_changed" } else { none }
}

// Notes in the account what a request does if it's allowed.
fn Scene.note(edit self, request: Request) {
  match request {
    :accept(person) => @account.accept(person.id)
    :minimum(person, minimums, share) => @account.set_minimums(person.id, minimums, share)
    :propose(person, shares) => @account.propose(person.id, shares)
    :withdraw(person) => @account.withdraw(person.id)
    :revise(_, _, plan) => @account.revise(plan, @pair.contents(plan.games, @kite_price))
    :launch(_) => @account.phase = :launched
  }

  if request is :accept(person) | :minimum(person, _, _) | :propose(person, _) | :withdraw(person)
      and edit @replaced is some(replaced) {
    replaced.last_said[person.id] = @account.stated.get(person.id)
  }
}

fn Scene.change_bundle(edit self, request: Request) {
  reply = request.send(@path, @account.revision)
  if @refusal_of(request) is some(expected) {
    expect refusal(reply) == expected
    return
  }

  expect reply.status() == if request is :revise(_, _, _) { 201 } else { 200 }
  @note(request)
  if request is :launch(_) and @replaced.take() is some(replaced) {
    @compare(replaced.path, Account { ..replaced.account, phase: :ended })
  }
}

fn Scene.withdraw_late(edit self, person: Person) {
  canceled = copy @canceled else return
  page = person.client.get(canceled.path).body
  reply = person.withdraw(canceled.path)
  if @replaced?.path == canceled.old_path {
    expect reply.status() == 200 and reply.body == page
    @note(:withdraw(person))
  } else {
    expect refusal(reply) == "409 closed"
  }
}

fn Scene.end(edit self, person: Person) {
  reply = person.end(@replaced?.path else @path)
  if edit @replaced is some(replaced) {
    expect reply.status() == 200
    replaced.account.phase = :ended
    @account.withdraw(person.id)
  } else if @account.phase is :launched {
    expect reply.status() == 200
    @account.phase = :ended
  } else {
    expect refusal(reply) == "409 not_launched"
  }
}

fn Scene.replace(edit self, change: Change) {
  ann = @pair.ann
  replaced = @replaced else Replaced { path: @path, account: @account }
  if replaced.account.phase is not :launched {
    expect refusal(ann.replace(replaced.path, at_revision(1))) == "409 not_launched"
    return
  }

  if @replaced is not none {
    expect ann.cancel(@path).status() == 200
    @canceled = Canceled { path: @path, old_path: replaced.path }
  }

  plan = @pair.changed(replaced.account.plan, change)
  body = with_change(at_revision(replaced.account.revision), change, plan)
  games = @pair.contents(plan.games, @kite_price)
  account = replaced.account.replacement(plan, games, replaced.last_said)
  self = Scene { ..self, path: path_of(ann.replace(replaced.path, body)), account, replaced }
}

fn Scene.take_step(edit self, step: Step) {
  (pair, plan) = (@pair, @account.plan)
  match step {
    :accept(who) => @change_bundle(:accept(pair.person(who)))
    :minimum(who, dollars, yen, share) =>
      @change_bundle(minimums_near(@account, pair.person(who), dollars, yen, share))
    :propose(who, nudge) =>
      @change_bundle(:propose(pair.person(who), pair.changed(plan, :shares(nudge)).shares))
    :withdraw(who) => @change_bundle(:withdraw(pair.person(who)))
    :withdraw_late(who) => @withdraw_late(pair.person(who))
    :revise(change) => @change_bundle(:revise(pair.ann, change, pair.changed(plan, change)))
    :reprice_kite(nudge) => {
      @kite_price += nudge * 100
      pair.bo.set_prices(pair.kite, "\{\"USD\":{@kite_price},\"JPY\":3000}")
    }
    :launch => @change_bundle(:launch(@boss))
    :end(who) => @end(pair.person(who))
    :replace(change) => @replace(change)
    :crash => restart()
  }
}

fn take_steps(steps: [Step]) {
  with_server(() => {
    (pair, boss) = (set_up_pair(), log_in("boss"))
    shares: terms.Shares = Map.of_pairs([(pair.ann.id, 4000), (pair.bo.id, 6000)])
    plan = Plan { games: pair.body().games, currencies: ["USD", "JPY"], discount: 2000, shares }
    account = Account { plan, games: pair.contents(plan.games, 2500) }
    var scene = Scene { pair, boss, path: pair.ann.draft(pair.body()), account }
    for step in steps {
      scene.take_step(step)
      scene.compare(scene.path, scene.account)
      if scene.replaced is some(it) { scene.compare(it.path, it.account) }
    }
  })
}

test "the server agrees with a plain account of who consents" (steps: Steps) { take_steps(steps) }

// Few generated steps would get as far as a replacement by themselves.
test "the server agrees with the plain account once a bundle has a replacement" (
  change: Change,
  steps: Steps,
) {
  launched: List<Step> = [:minimum(:ann, -1, -1, none), :accept(:bo), :launch]
  take_steps(launched + [Step.replace(change)] + steps)
}

test "the server agrees with the plain account once a replacement has been canceled" (
  steps: Steps,
) {
  launched: List<Step> = [:accept(:ann), :accept(:bo), :launch]
  take_steps(launched + List.filled(2, Step.replace(:nothing)) + steps)
}

test "the server agrees with the plain account when an answer is carried through two replacements" {
  take_steps([
    :accept(:ann),
    :accept(:bo),
    :launch,
    :replace(:discount(-1)),
    :minimum(:bo, dollars: 0, yen: 0, share: none),
    :replace(:discount(-1)),
    :launch,
    :replace(:discount(1)),
    :accept(:ann),
    :propose(:bo, -1),
    :replace(:nothing),
    :end(:bo),
    :accept(:bo),
    :launch,
    :end(:ann),
  ])
}

test "the server agrees with the plain account on a least share, and a proposal after a new price" {
  take_steps([
    :minimum(:bo, dollars: -1, yen: 0, share: 1),
    :minimum(:ann, dollars: 0, yen: 0, share: none),
    :launch,
    :reprice_kite(1),
    :propose(:bo, -1),
    :revise(:toggle_deluxe),
    :revise(:toggle_deluxe),
    :revise(:shares(-1)),
    :accept(:ann),
    :revise(:toggle_yen),
    :launch,
    :crash,
    :withdraw(:bo),
  ])
}

test "the server agrees with the plain account that an ending withdraws a carried minimum" {
  take_steps([
    :accept(:ann),
    :accept(:bo),
    :launch,
    :replace(:nothing),
    :minimum(:bo, dollars: 1, yen: 0, share: none),
    :replace(:nothing),
    :end(:bo),
    :propose(:bo, 0),
  ])
}
