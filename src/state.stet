// The tables of stored data.
part state_invariants, state_queries, state_rules

import error
import server/saved_state { Tx }
import server/store
import ./access
import ./bundle { Answer, Bundle, Statement }
import ./catalog { Game }
import ./price_changes
import ./terms

pub data GameIndexes { developer: store.Index<Text> }

pub GameIndexes is store.Indexes<Text, Game> {
  fn add_keys(edit self, _id: Text, game: Game) { @developer.add(game.developer) }
}

pub data BundleIndexes {
  organizer: store.Index<Text>,
  developer: store.Index<Text>,
  status: store.Index<Text>,
  replaces: store.Index<Text>,  // Those that were canceled are left out.
}

pub BundleIndexes is store.Indexes<Text, Bundle> {
  fn add_keys(edit self, _id: Text, bundle: Bundle) {
    claim every old_id: Text {
      @replaces.has(old_id) == ((old @replaces).has(old_id) or bundle.is_replacement_of(old_id))
    }

    @organizer.add(bundle.organizer)
    @status.add(bundle.status().name)
    for developer in bundle.terms.developers { @developer.add(developer) }
    if bundle.replaces is some(old_id) and bundle.stage is not :canceled {
      @replaces.add_unique(old_id)
    }
  }
}

pub type Admission = admitted | taken_back

pub type State {
  pub games: store.Table<Text, Game, store.InMemory, GameIndexes> = store.Table(),
  pub bundles: store.Table<Text, Bundle, store.InMemory, BundleIndexes> = store.Table(),
  // What staff last decided about a member, by the member's id. Read it through `is_admitted`.
  pub admissions: store.Table<Text, Admission> = store.Table(),
  // What each developer last said to any replacement of a bundle, by that bundle's id and theirs.
  // It's kept apart from the replacement, which may drop them or be canceled.
  pub last_statements: store.Table<(Text, Text), Statement> = store.Table(),
}

pub State is store.Tables

pub const database = saved_state.Database<State>.new()

// Saves a bundle that this developer has just answered or withdrawn from.
pub fn State.save_answered(edit self, id: Str, bundle: Bundle, developer: Str) {
  @bundles.put(id, bundle)
  if bundle.replaces is some(old_id) {
    @last_statements.put((old_id, developer), bundle.statement_of(developer))
  }
}
