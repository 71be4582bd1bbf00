// What's true of every saved row, which other proofs start from. It's proved of each change, and
// never tested as the server runs.
part of state

pub spec fn State.is_valid(self) -> Bool {
  @has_sound_bundles()
    and @has_whole_editions()
    and @has_ordered_replacements()
    and @has_single_replacements()
    and @has_no_stray_answers()
    and @heeds_last_statements()
}

pub spec fn State.has_sound_bundles(self) -> Bool {
  every id: Text {
    if @bundles.row(id) is some(bundle) {
      bundle.terms.is_sound() and terms.are_contents(bundle.terms.contents, bundle.terms.plan.games)
    }
  }
}

pub spec fn State.has_whole_editions(self) -> Bool {
  every id: Text {
    if @games.row(id) is some(edition) { @is_whole(edition.includes) }
  }
}

// Whether each bundle that's replaced has launched, and has ended if its replacement has launched.
pub spec fn State.has_ordered_replacements(self) -> Bool {
  every id: Text {
    if @bundles.row(id) is some(bundle) and bundle.replaces is some(old_id) {
      @bundles.row(old_id) is some(replaced)
        and replaced.approval() is not none
        and (bundle.approval() is none or replaced.stage is :ended(_, _))
    }
  }
}

pub spec fn State.has_single_replacements(self) -> Bool {
  every id: Text, other_id: Text {
    if @bundles.row(id) is some(bundle)
        and @bundles.row(other_id) is some(other)
        and bundle.replaces is some(old_id)
        and bundle.is_replacement_of(old_id)
        and other.is_replacement_of(old_id) {
      id == other_id
    }
  }
}

// Whether each answer is from one of its bundle's present developers.
pub spec fn State.has_no_stray_answers(self) -> Bool {
  every id: Text, developer: Text {
    if @bundles.row(id) is some(bundle) and bundle.answers.get(developer) is not none {
      bundle.terms.developers.has(developer)
    }
  }
}

// Whether each answer in a replacement asks for all that its developer last did, in that
// replacement or an earlier one.
pub spec fn State.heeds_last_statements(self) -> Bool {
  every id: Text, developer: Text {
    if @bundles.row(id) is some(bundle)
        and bundle.replaces is some(old_id)
        and bundle.stage is not :canceled
        and bundle.answers.get(developer) is some(answer)
        and @last_statements.row((old_id, developer)) is some(statement) {
      answer.heeds(statement)
    }
  }
}

// Whether these are games, and all that they include is among them.
pub spec fn State.is_whole(self, ids: [Text]) -> Bool {
  every id in ids {
    @games.row(id) is some(game) and every part in game.includes { ids.has(part) }
  }
}

pub proof fn new_state_is_valid() { claim State {}.is_valid() }
