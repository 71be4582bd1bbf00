// These tests break each rule in `State.rules` on purpose. The routes never do, so nothing else
// would notice if a rule were weakened or removed.
import ./samples
import ./money
import ./consent
import ./terms { Terms }

// Returns whether the rules let `user_id` make this edit, starting from a State in which Ann has
// one game, and has drafted and accepted a bundle with Bo. Both are admitted.
fn is_allowed(user_id: Str, make_edit: fn(edit State)) -> Bool {
  var before = State {}
  for developer in ["ann", "bo"] { before.admissions.put(developer, :admitted) }
  add_game(edit before, "ann", "moss")
  add_bundle(edit before, "ann", "pair")
  change_bundle(edit before, it => it.accept("ann", 1))
  passes_rules(before, user_id, 0, make_edit)
}

fn passes_rules(before: State, user_id: Str, role: Int, make_edit: fn(edit State)) -> Bool {
  var after = copy before, tx = saved_state.fake_tx(user_id, Moment.epoch(), role)
  make_edit(edit after)
  saved_state.run_rules(before, after, edit tx)
  tx.broken_rule is none
}

fn add_game(edit state: State, developer: Str, id: Str, includes: [Text] = []) {
  state.games.put(id, samples.game(id, developer, 1000, includes).1)
}

fn add_bundle(edit state: State, organizer: Str, id: Str, ann_share: money.Share = 2500) {
  draft = Bundle(organizer, "Pair", samples.two_game_terms(ann_share)) catch _ {
    panic("it's valid")
  }

  state.bundles.put(id, draft)
}

fn reprice(edit state: State) {
  _ = state.games.update("moss", game => { game.prices = Map.of_pairs([("USD", 1)]) })
}

test "only staff change who is admitted" {
  var before = State {}
  before.admissions.put("bo", :taken_back)
  role = each(0, access.staff_role, access.admin_role)
  expect passes_rules(before, "ann", role, it => it.admissions.put("ann", :admitted)) == (role > 0)
  expect passes_rules(before, "ann", role, it => it.admissions.put("cy", :taken_back)) == (role > 0)
  expect passes_rules(before, "bo", role, it => it.admissions.remove("bo")) == (role > 0)
}

test "only an admitted member adds a game or a bundle, whatever their role" {
  (decision, has_game, may_add) = each<(Admission?, Bool, Bool)>(
    (none, false, false),
    (none, true, true),
    (:admitted, false, true),
    (:admitted, true, true),
    (:taken_back, false, false),
    (:taken_back, true, false),
  )

  var before = State {}
  add_game(edit before, "bo", "kite")
  if has_game { add_game(edit before, "ann", "moss") }
  if decision is some(admission) { before.admissions.put("ann", admission) }
  role = each(0, access.staff_role, access.admin_role)
  expect passes_rules(before, "ann", role, it => add_game(edit it, "ann", "fern")) == may_add
  expect passes_rules(before, "ann", role, it => add_bundle(edit it, "ann", "pair")) == may_add
  expect passes_rules(before, "ann", role, reprice)
}

test "only its developer adds or changes a game" {
  expect is_allowed("ann", reprice)
  expect not is_allowed("bo", reprice)
  expect not is_allowed("bo", state => add_game(edit state, "ann", "fern"))
  expect not is_allowed("bo", state => add_game(edit state, "bo", "moss"))
}

test "a game is never removed, and never includes anything else" {
  expect not is_allowed("ann", state => state.games.remove("moss"))
  expect not is_allowed("ann", state => {
    _ = state.games.update("moss", game => { game.includes = ["fern"] })
  })
}

test "an edition includes only its developer's earlier games" {
  expect is_allowed("ann", state => add_game(edit state, "ann", "deluxe", ["moss"]))
  expect not is_allowed("bo", state => add_game(edit state, "bo", "loot", ["moss"]))
  expect not is_allowed("ann", state => add_game(edit state, "ann", "deluxe", ["nothing"]))
  expect not is_allowed("ann", state => add_game(edit state, "ann", "deluxe", ["deluxe"]))
}

test "a developer has at most 1,000 games" {
  expect is_allowed("ann", state => for i in 1..1_000 { add_game(edit state, "ann", "{i}") })
  expect not is_allowed("ann", state => for i in 1..1_001 { add_game(edit state, "ann", "{i}") })
}

test "only its organizer drafts a bundle, and nobody removes one" {
  expect is_allowed("bo", state => add_bundle(edit state, "bo", "another"))
  expect not is_allowed("bo", state => add_bundle(edit state, "ann", "another"))
  expect not is_allowed("bo", state => add_bundle(edit state, "bo", "pair"))
  expect not is_allowed("ann", state => state.bundles.remove("pair"))
  expect not is_allowed("bo", state => change_bundle(edit state, it => it.cancel()))

  terms = samples.two_game_terms(1000)
  expect is_allowed("ann", state => change_bundle(edit state, it => it.revise(1, terms)))
  expect not is_allowed("bo", state => change_bundle(edit state, it => it.revise(1, terms)))
  same = samples.two_game_terms(2500)
  expect not is_allowed("bo", state => change_bundle(edit state, it => it.revise(1, same)))
}

test "new terms get the next revision number" {
  terms = samples.two_game_terms(1000)
  expect not is_allowed("ann", state => add_bundle(edit state, "ann", "pair", 1000))
  expect not is_allowed("ann", state => change_bundle(edit state, it => {
    for revision in 1..=2 { it.revise(revision, terms) }
  }))
}

test "only its developers and staff change a bundle" {
  games = [samples.game("loot", "cy", 100)]
  terms = Terms(samples.plan_for(games, [("cy", 10_000)]), 0, games)
  expect not is_allowed("cy", state => change_bundle(edit state, it => it.propose("cy", 1, terms)))
}

test "a developer organizes at most 1,000 bundles" {
  expect is_allowed("ann", state => for i in 1..1_000 { add_bundle(edit state, "ann", "{i}") })
  expect not is_allowed("ann", state => for i in 1..1_001 { add_bundle(edit state, "ann", "{i}") })
}

fn change_bundle(edit state: State, change: fn(edit Bundle) fails error.Error) {
  _ = state.bundles.update("pair", change) catch _ { panic("the bundle allows this step") }
}

test "nobody answers for another developer" {
  expect is_allowed("bo", state => change_bundle(edit state, it => it.accept("bo", 1)))
  expect not is_allowed("ann", state => change_bundle(edit state, it => it.accept("bo", 1)))
  expect not is_allowed("bo", state => change_bundle(edit state, it => it.withdraw("ann")))
}

fn with_ready_bundle() -> State {
  var state = samples.state_with(samples.two_games())
  add_bundle(edit state, "ann", "pair")
  for developer in ["ann", "bo"] { change_bundle(edit state, it => it.accept(developer, 1)) }
  state
}

fn launch(edit state: State, by: Str) {
  change_bundle(edit state, it => it.launch(it.revision, bundle.Approval {
    by,
    at: Moment.epoch(),
  }))
}

test "only staff launch a bundle, and on the terms that it had" {
  expect passes_rules(with_ready_bundle(), "sam", access.staff_role, it => launch(edit it, "sam"))
  expect not passes_rules(with_ready_bundle(), "ann", 0, it => launch(edit it, "ann"))
  expect not passes_rules(
    with_ready_bundle(),
    "sam",
    access.staff_role,
    it => launch(edit it, "boss"),
  )

  var generous = with_ready_bundle()
  minimums: Map<money.Currency, consent.Amount> = Map.of_pairs([("USD", 0)])
  change_bundle(edit generous, it => it.set_minimums("bo", 1, minimums, none))
  terms = samples.two_game_terms(3000)
  expect not passes_rules(generous, "ann", access.staff_role, state => {
    change_bundle(edit state, it => it.revise(1, terms))
    launch(edit state, "ann")
  })
}

test "a bundle launches only at the catalog's prices" {
  var repriced = with_ready_bundle()
  reprice(edit repriced)
  expect not passes_rules(repriced, "sam", access.staff_role, it => launch(edit it, "sam"))
  expect passes_rules(with_ready_bundle(), "ann", access.staff_role, it => launch(edit it, "ann"))
  expect not passes_rules(with_ready_bundle(), "ann", access.staff_role, state => {
    reprice(edit state)
    launch(edit state, "ann")
  })
}

fn with_launched_bundle() -> State {
  var state = with_ready_bundle()
  launch(edit state, "sam")
  state
}

fn end(edit state: State, by: Str) {
  change_bundle(edit state, it => it.end(bundle.Ending { by, at: Moment.epoch() }))
}

test "only a launched bundle ends, and in the name of its developer or of staff" {
  expect passes_rules(with_launched_bundle(), "bo", 0, it => end(edit it, "bo"))
  expect passes_rules(with_launched_bundle(), "sam", access.staff_role, it => end(edit it, "sam"))
  expect not passes_rules(with_launched_bundle(), "bo", 0, it => end(edit it, "ann"))
  expect not passes_rules(with_launched_bundle(), "cy", 0, it => end(edit it, "cy"))
  expect not passes_rules(with_ready_bundle(), "bo", 0, state => {
    launch(edit state, "bo")
    end(edit state, "bo")
  })
}

test "an ending keeps the approval and the answers, and is final" {
  var other = with_ready_bundle()
  is_same_approval = each(true, false)
  if is_same_approval {
    change_bundle(edit other, it => it.set_minimums("bo", 1, Map.of_pairs([("USD", 0)]), none))
  }

  launch(edit other, if is_same_approval { "sam" } else { "boss" })
  end(edit other, "bo")
  expect not passes_rules(with_launched_bundle(), "bo", 0, it => copy_bundle(edit it, other))

  var ended = with_launched_bundle()
  end(edit ended, "bo")
  expect not passes_rules(ended, "sam", access.staff_role, state => {
    copy_bundle(edit state, with_launched_bundle())
  })
}

fn copy_bundle(edit state: State, from: State) {
  state.bundles.put("pair", from.bundles.get("pair") else panic("it has that bundle"))
}

test "a bundle that has been canceled never changes" {
  var closed = with_ready_bundle()
  change_bundle(edit closed, it => it.withdraw("bo"))
  change_bundle(edit closed, it => it.cancel())
  expect not passes_rules(closed, "ann", 0, state => add_bundle(edit state, "ann", "pair"))
}

// Saves under `id` a replacement of the bundle that `from` has.
fn add_replacement(edit state: State, from: State, id: Str = "next") {
  var answers = Map<Text, Answer>()
  for developer in ["ann", "bo"] {
    if from.carried_answer("pair", developer) is some(answer) { answers[developer] = answer }
  }

  next = from.bundle("pair").replacement("pair", samples.two_game_terms(2500), answers) catch _ {
    panic("it's valid")
  }

  state.bundles.put(id, next)
}

test "only its organizer replaces a launched bundle, by a new one" {
  launched = with_launched_bundle()
  expect passes_rules(launched, "ann", 0, it => add_replacement(edit it, launched))
  expect not passes_rules(with_ready_bundle(), "ann", 0, it => add_replacement(edit it, launched))

  var bos = State {}
  add_bundle(edit bos, "bo", "pair")
  change_bundle(edit bos, it => it.accept("ann", 1))
  expect not passes_rules(launched, "bo", 0, it => add_replacement(edit it, bos))

  var replaced = copy launched
  add_replacement(edit replaced, launched)
  for developer in ["ann", "bo"] {
    change_replacement(edit replaced, it => it.withdraw(developer))
  }

  expect not passes_rules(replaced, "ann", 0, it => add_bundle(edit it, "ann", "next"))
}

test "a replacement counts toward its organizer's 1,000 bundles" {
  var before = with_launched_bundle()
  count = each(999, 1_000)
  for i in 1..count { add_bundle(edit before, "ann", "{i}") }
  expect passes_rules(before, "ann", 0, it => add_replacement(edit it, before)) == (count < 1_000)
}

test "a replacement starts with the answers that others gave to the old bundle" {
  var forged = with_ready_bundle()
  change_bundle(edit forged, it => if each(true, false) {
    it.set_minimums("bo", 1, Map.of_pairs([("USD", 0)]), none)
  } else {
    it.withdraw("bo")
  })

  expect not passes_rules(with_launched_bundle(), "ann", 0, it => add_replacement(edit it, forged))

  var withdrawn = with_launched_bundle()
  withdrawn.last_statements.put(("pair", "bo"), :withdrawn)
  expect passes_rules(withdrawn, "ann", 0, it => add_replacement(edit it, withdrawn))
  expect not passes_rules(withdrawn, "ann", 0, state => {
    add_replacement(edit state, with_launched_bundle())
  })
}

fn change_replacement(edit state: State, change: fn(edit Bundle) fails error.Error) {
  _ = state.bundles.update("next", change) catch _ { panic("the bundle allows this step") }
}

test "a replacement's launch ends the old bundle" {
  var before = with_launched_bundle()
  add_replacement(edit before, with_launched_bundle())
  ends_old = each(true, false)
  expect ends_old == passes_rules(before, "sam", access.staff_role, state => {
    if ends_old { end(edit state, "sam") }
    approval = bundle.Approval { by: "sam", at: Moment.epoch() }
    change_replacement(edit state, it => it.launch(1, approval))
  })
}

test "only its developer changes a statement, and nobody removes one" {
  var before = State {}
  before.last_statements.put(("pair", "bo"), :withdrawn)
  user_id = each("ann", "bo")
  answered = with_ready_bundle().bundle("pair").statement_of("bo")
  expect (user_id == "bo")
    == passes_rules(before, user_id, 0, it => it.last_statements.put(("pair", "bo"), answered))
  expect not passes_rules(before, user_id, 0, it => it.last_statements.remove(("pair", "bo")))
}

test "an answer to a replacement is saved as a statement" {
  var before = with_launched_bundle()
  add_replacement(edit before, with_launched_bundle())
  var next = before.bundle("next")
  next.withdraw("bo")
  expect passes_rules(before, "bo", 0, it => it.save_answered("next", next, "bo"))
  expect not passes_rules(before, "bo", 0, it => it.bundles.put("next", next))
}
