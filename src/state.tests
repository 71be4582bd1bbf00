// These tests break each rule in `State.rules` on purpose. The routes never do, so nothing else
// would notice if a rule were weakened or removed.
import ./samples

// Returns whether the rules let `user_id` make this edit, starting from a State in which Ann has
// one game, and has drafted and accepted a bundle with Bo.
fn is_allowed(user_id: Str, make_edit: fn(edit State)) -> Bool {
  var before = State {}
  add_game(edit before, "ann", "moss")
  add_bundle(edit before, "ann", "pair")
  change_bundle(edit before, it => it.accept("ann", 1))
  var after = copy before, tx = saved_state.fake_tx(user_id, Moment.epoch())
  make_edit(edit after)
  saved_state.run_rules(before, after, edit tx)
  tx.broken_rule is none
}

fn add_game(edit state: State, developer: Str, id: Str) {
  state.games.put(id, samples.game(id, developer, 1000).1)
}

fn add_bundle(edit state: State, organizer: Str, id: Str) {
  terms = samples.two_game_terms(2500) catch _ { panic("those terms are valid") }
  state.bundles.put(id, Bundle(organizer, "Pair", terms))
}

fn reprice(edit state: State) {
  _ = state.games.update("moss", game => { game.prices = Map.of_pairs([("USD", 1)]) })
}

test "only its developer adds or changes a game" {
  expect is_allowed("ann", reprice)
  expect not is_allowed("bo", reprice)
  expect not is_allowed("bo", state => add_game(edit state, "ann", "fern"))
  expect not is_allowed("bo", state => add_game(edit state, "bo", "moss"))
}

test "a game is never removed, and never includes anything else" {
  expect not is_allowed("ann", state => state.games.remove("moss"))
  expect not is_allowed("ann", state => {
    _ = state.games.update("moss", game => { game.includes = ["fern"] })
  })
}

test "a developer has at most 1,000 games" {
  expect is_allowed("ann", state => for i in 1..1_000 { add_game(edit state, "ann", "{i}") })
  expect not is_allowed("ann", state => for i in 1..1_001 { add_game(edit state, "ann", "{i}") })
}

test "only its organizer drafts a bundle, and nobody removes one" {
  expect is_allowed("bo", state => add_bundle(edit state, "bo", "another"))
  expect not is_allowed("bo", state => add_bundle(edit state, "ann", "another"))
  expect not is_allowed("bo", state => add_bundle(edit state, "bo", "pair"))
  expect not is_allowed("ann", state => state.bundles.remove("pair"))

  terms = samples.two_game_terms(1000)
  expect is_allowed("ann", state => change_bundle(edit state, it => it.revise(1, terms)))
  expect not is_allowed("bo", state => change_bundle(edit state, it => it.revise(1, terms)))
}

test "a developer organizes at most 1,000 bundles" {
  expect is_allowed("ann", state => for i in 1..1_000 { add_bundle(edit state, "ann", "{i}") })
  expect not is_allowed("ann", state => for i in 1..1_001 { add_bundle(edit state, "ann", "{i}") })
}

fn change_bundle(edit state: State, change: fn(edit Bundle) fails error.Error) {
  _ = state.bundles.update("pair", change) catch _ { panic("the bundle allows this step") }
}

test "nobody answers for another developer" {
  expect is_allowed("bo", state => change_bundle(edit state, it => it.accept("bo", 1)))
  expect not is_allowed("ann", state => change_bundle(edit state, it => it.accept("bo", 1)))
  expect not is_allowed("bo", state => change_bundle(edit state, it => it.withdraw("ann")))
}
