// These tests break each rule in `State.rules` on purpose. The routes never do, so nothing else
// would notice if a rule were weakened or removed.
import ./samples
import ./money
import ./consent

// Returns whether the rules let `user_id` make this edit, starting from a State in which Ann has
// one game, and has drafted and accepted a bundle with Bo.
fn is_allowed(user_id: Str, make_edit: fn(edit State)) -> Bool {
  var before = State {}
  add_game(edit before, "ann", "moss")
  add_bundle(edit before, "ann", "pair")
  change_bundle(edit before, it => it.accept("ann", 1))
  passes_rules(before, user_id, 0, make_edit)
}

fn passes_rules(before: State, user_id: Str, role: Int, make_edit: fn(edit State)) -> Bool {
  var after = copy before, tx = saved_state.fake_tx(user_id, Moment.epoch(), role)
  make_edit(edit after)
  saved_state.run_rules(before, after, edit tx)
  tx.broken_rule is none
}

fn add_game(edit state: State, developer: Str, id: Str) {
  state.games.put(id, samples.game(id, developer, 1000).1)
}

fn add_bundle(edit state: State, organizer: Str, id: Str) {
  draft = Bundle(organizer, "Pair", samples.two_game_terms(2500)) catch _ { panic("it's valid") }
  state.bundles.put(id, draft)
}

fn reprice(edit state: State) {
  _ = state.games.update("moss", game => { game.prices = Map.of_pairs([("USD", 1)]) })
}

test "only its developer adds or changes a game" {
  expect is_allowed("ann", reprice)
  expect not is_allowed("bo", reprice)
  expect not is_allowed("bo", state => add_game(edit state, "ann", "fern"))
  expect not is_allowed("bo", state => add_game(edit state, "bo", "moss"))
}

test "a game is never removed, and never includes anything else" {
  expect not is_allowed("ann", state => state.games.remove("moss"))
  expect not is_allowed("ann", state => {
    _ = state.games.update("moss", game => { game.includes = ["fern"] })
  })
}

test "a developer has at most 1,000 games" {
  expect is_allowed("ann", state => for i in 1..1_000 { add_game(edit state, "ann", "{i}") })
  expect not is_allowed("ann", state => for i in 1..1_001 { add_game(edit state, "ann", "{i}") })
}

test "only its organizer drafts a bundle, and nobody removes one" {
  expect is_allowed("bo", state => add_bundle(edit state, "bo", "another"))
  expect not is_allowed("bo", state => add_bundle(edit state, "ann", "another"))
  expect not is_allowed("bo", state => add_bundle(edit state, "bo", "pair"))
  expect not is_allowed("ann", state => state.bundles.remove("pair"))
  expect not is_allowed("bo", state => change_bundle(edit state, it => it.cancel()))

  terms = samples.two_game_terms(1000)
  expect is_allowed("ann", state => change_bundle(edit state, it => it.revise(1, terms)))
  expect not is_allowed("bo", state => change_bundle(edit state, it => it.revise(1, terms)))
}

test "a developer organizes at most 1,000 bundles" {
  expect is_allowed("ann", state => for i in 1..1_000 { add_bundle(edit state, "ann", "{i}") })
  expect not is_allowed("ann", state => for i in 1..1_001 { add_bundle(edit state, "ann", "{i}") })
}

fn change_bundle(edit state: State, change: fn(edit Bundle) fails error.Error) {
  _ = state.bundles.update("pair", change) catch _ { panic("the bundle allows this step") }
}

test "nobody answers for another developer" {
  expect is_allowed("bo", state => change_bundle(edit state, it => it.accept("bo", 1)))
  expect not is_allowed("ann", state => change_bundle(edit state, it => it.accept("bo", 1)))
  expect not is_allowed("bo", state => change_bundle(edit state, it => it.withdraw("ann")))
}

fn with_ready_bundle() -> State {
  var state = State {}
  add_bundle(edit state, "ann", "pair")
  for developer in ["ann", "bo"] { change_bundle(edit state, it => it.accept(developer, 1)) }
  state
}

fn launch(edit state: State) {
  change_bundle(edit state, it => it.launch(it.revision, bundle.Approval {
    by: "sam",
    at: Moment.epoch(),
  }))
}

test "only staff launch a bundle, and on the terms that it had" {
  expect passes_rules(with_ready_bundle(), "sam", access.staff_role, launch)
  expect not passes_rules(with_ready_bundle(), "ann", 0, launch)

  var generous = with_ready_bundle()
  minimums: Map<money.Currency, consent.Amount> = Map.of_pairs([("USD", 0)])
  change_bundle(edit generous, it => it.set_minimums("bo", 1, minimums, none))
  terms = samples.two_game_terms(3000)
  expect not passes_rules(generous, "ann", access.staff_role, state => {
    change_bundle(edit state, it => it.revise(1, terms))
    launch(edit state)
  })
}

test "a bundle that has launched or been canceled never changes" {
  var closed = with_ready_bundle()
  change_bundle(edit closed, it => it.withdraw("bo"))
  change_bundle(edit closed, it => it.cancel())
  expect not passes_rules(closed, "ann", 0, state => add_bundle(edit state, "ann", "pair"))
}
