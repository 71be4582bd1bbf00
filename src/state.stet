// The stored data, and the rules that every change to it follows.
import error
import server/saved_state { Tx }
import server/store
import ./access
import ./bundle { Bundle }
import ./catalog { Game }

const max_games_per_developer = 1_000
const max_bundles_per_organizer = 1_000

pub data GameIndexes { developer: store.Index<Text> }

pub GameIndexes is store.Indexes<Text, Game> {
  fn add_keys(edit self, _id: Text, game: Game) { @developer.add(game.developer) }
}

pub data BundleIndexes {
  organizer: store.Index<Text>,
  developer: store.Index<Text>,
  status: store.Index<Text>,
}

pub BundleIndexes is store.Indexes<Text, Bundle> {
  fn add_keys(edit self, _id: Text, bundle: Bundle) {
    @organizer.add(bundle.organizer)
    @status.add(bundle.status().name)
    for developer in bundle.terms.developers { @developer.add(developer) }
  }
}

pub type State {
  pub games: store.Table<Text, Game, store.InMemory, GameIndexes> = store.Table(),
  pub bundles: store.Table<Text, Bundle, store.InMemory, BundleIndexes> = store.Table(),
}

pub State is store.Tables

pub const database = saved_state.Database<State>.new()

// The ids that a request has in `field`, and those of all that their games include, each once and
// in order. Fails with 422 unless they're all in the catalog.
pub fn State.contents_of(self, field: Str, ids: [Text]) -> List<Text> {
  claim succeeds == every id in ids { @games.row(id) is not none }
  claim if succeeds {
    result.all_distinct(id => id) and every id: Text { result.has(id) == @brings(ids, id) }
  }

  var contents = Set<Text>()
  for at, id in ids {
    invariant every listed in ids[..at] { @games.row(listed) is not none }
    invariant every other: Text { contents.has(other) == @brings(ids[..at], other) }

    includes = @games.read(id, game => game.includes) else fail error.with_field(
      error.new(422, "isn't a game", code: "unknown_game"),
      "{field}[{at}]",
    )

    contents.add(id)
    contents.extend(includes)
  }

  contents.keys().sorted()
}

// Whether whoever has these games has this one.
pub spec fn State.brings(self, ids: [Text], id: Text) -> Bool {
  any held in ids {
    held == id or (@games.row(held) is some(game) and game.includes.has(id))
  }
}

// The game with an id that's known to be in the catalog.
pub fn State.game(self, id: Str) -> Game { @games.get(id) else panic("no game is ever removed") }

pub State is saved_state.Stored {
  keeps_members = true

  fn rules(before: State, after: State, edit tx: Tx) {
    State { games, bundles } = after  // A new table won't compile until it's listed here.

    only_own_games = games.all_old_rows(before.games, game => game.developer == tx.user_id)
      and games.all_new_values(before.games, game => game.developer, id => id == tx.user_id)
    tx.guard_rule("only its developer adds or changes a game", only_own_games)

    contents_fixed = games.all_changes(before.games, (_, was, now) => {
      was is none or was?.includes == now?.includes
    })

    tx.guard_rule("a game is never removed, and never includes anything else", contents_fixed)

    tx.guard_rule(
      "a developer has at most 1,000 games",
      games.count_by(it => it.developer, tx.user_id) <= max_games_per_developer,
      message: "You have too many games.",
    )

    by_organizer = bundles.all_changes(before.bundles, (_, was, now) => {
      is_drafted_by_organizer(was, now, tx.user_id)
    })

    tx.guard_rule("only its organizer drafts a bundle, and nobody removes one", by_organizer)

    own_answers = bundles.all_changes(before.bundles, (_, was, now) => {
      keeps_others_answers(was, now, tx.user_id)
    })

    tx.guard_rule("nobody answers for another developer", own_answers)

    approved = bundles.all_changes(before.bundles, (_, was, now) => {
      now?.stage is not some(:launched(_))
        or (tx.role >= access.staff_role and was?.terms == now?.terms)
    })

    tx.guard_rule("only staff launch a bundle, and on the terms that it had", approved)

    only_open = bundles.all_old_rows(before.bundles, bundle => bundle.stage is :open)
    tx.guard_rule("a bundle that has launched or been canceled never changes", only_open)

    tx.guard_rule(
      "a developer organizes at most 1,000 bundles",
      bundles.count_by(it => it.organizer, tx.user_id) <= max_bundles_per_organizer,
      message: "You have organized too many bundles.",
    )
  }
}

fn is_drafted_by_organizer(was: Bundle?, now: Bundle?, user_id: Str) -> Bool {
  new = now else return false
  earlier = was else return new.organizer == user_id
  is_redrafted = new.terms != earlier.terms or new.title != earlier.title or new.stage is :canceled
  new.organizer == earlier.organizer and (not is_redrafted or user_id == new.organizer)
}

// An answer may only go without its developer's say if they're no longer in the bundle.
fn keeps_others_answers(was: Bundle?, now: Bundle?, user_id: Str) -> Bool {
  new = now else return true
  (new.terms.developers + new.answers.keys()).all(developer => {
    developer == user_id or new.answers.get(developer) == was?.answers.get(developer)
  })
}
