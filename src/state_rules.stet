// The rules that every change to the stored data follows. Each has a function of its own, which is
// given the State as it was before and after the change.
//
// `keeps_rule` checks a rule as the server runs, and `proved require` has every route prove it.
// Only a function with such a line of its own passes a proof on to its callers. So the rules can't
// share those two lines, and `rules` can't move its own to a helper.
part of state

const max_games_per_developer = 1_000
const max_bundles_per_organizer = 1_000

pub State is saved_state.Stored {
  keeps_members = true

  fn rules(before: State, after: State, edit tx: Tx) {
    // A new table won't compile until it's named here, as a reminder to give it rules.
    State { games: _, bundles: _, admissions: _, last_statements: _ } = after

    only_staff_admit(before, after, edit tx)
    only_the_admitted_add(before, after, edit tx)

    only_its_developer_changes_a_game(before, after, edit tx)
    games_keep_their_contents(before, after, edit tx)
    editions_include_own_games(before, after, edit tx)
    games_are_limited(after, edit tx)

    only_its_organizer_drafts(before, after, edit tx)
    revisions_are_numbered(before, after, edit tx)
    only_insiders_change_a_bundle(before, after, edit tx)

    nobody_answers_for_another(before, after, edit tx)
    only_its_developer_changes_a_statement(before, after, edit tx)
    answers_become_statements(before, after, edit tx)

    only_staff_launch(before, after, edit tx)
    launches_have_current_prices(before, after, edit tx)
    closed_bundles_stay_closed(before, after, edit tx)
    only_launched_bundles_end(before, after, edit tx)

    only_its_organizer_replaces(before, after, edit tx)
    launches_end_what_they_replace(before, after, edit tx)
    bundles_are_limited(after, edit tx)

    // Every route keeps `State.is_valid` true.
    if not tx.skips_proof {
      proved require if before.has_sound_bundles() { after.has_sound_bundles() }
      proved require if before.has_whole_editions() { after.has_whole_editions() }
      proved require if before.has_ordered_replacements() { after.has_ordered_replacements() }
      proved require if before.has_single_replacements() { after.has_single_replacements() }
      proved require if before.has_no_stray_answers() { after.has_no_stray_answers() }
      proved require if before.has_ordered_replacements()
          and before.has_single_replacements()
          and before.has_no_stray_answers()
          and before.heeds_last_statements() {
        after.heeds_last_statements()
      }
    }
  }
}

fn only_staff_admit(before: State, after: State, edit tx: Tx) {
  holds = after.admissions.all_changes(before.admissions, (_, _, _) => tx.role >= access.staff_role)
  kept = tx.keeps_rule("only staff change who is admitted", holds)
  proved require kept

  // Admission also depends on the games, so the rule on its table doesn't say this by itself.
  if not tx.skips_proof {
    proved require tx.role >= access.staff_role
      or every member: Text { after.admits(member) == before.admits(member) }
  }
}

fn only_the_admitted_add(before: State, after: State, edit tx: Tx) {
  may_add = before.is_admitted(tx.user_id)
  holds = after.games.all_changes(before.games, (_, was, _) => was is not none or may_add)
    and after.bundles.all_changes(before.bundles, (_, was, _) => was is not none or may_add)
  kept = tx.keeps_rule("only an admitted member adds a game or a bundle", holds)
  proved require kept
}

fn only_its_developer_changes_a_game(before: State, after: State, edit tx: Tx) {
  holds = after.games.all_old_rows(before.games, game => game.developer == tx.user_id)
    and after.games.all_new_values(before.games, game => game.developer, id => id == tx.user_id)
  kept = tx.keeps_rule("only its developer adds or changes a game", holds)
  proved require kept
}

fn games_keep_their_contents(before: State, after: State, edit tx: Tx) {
  holds = after.games.all_changes(before.games, (_, was, now) => {
    was is none or was?.includes == now?.includes
  })

  kept = tx.keeps_rule("a game is never removed, and never includes anything else", holds)
  proved require kept
}

fn editions_include_own_games(before: State, after: State, edit tx: Tx) {
  holds = after.games.all_changes(before.games, (_, was, now) => {
    was is not none
      or now is some(edition)
        and edition.includes.all(part => { before.games.get(part)?.developer == edition.developer })
  })

  kept = tx.keeps_rule("an edition includes only its developer's earlier games", holds)
  proved require kept
}

// An honest request can break a limit, so it gets 409 and isn't proved.
fn games_are_limited(after: State, edit tx: Tx) {
  holds = after.games.count_by(it => it.developer, tx.user_id) <= max_games_per_developer
  tx.guard_rule("a developer has at most 1,000 games", holds, message: "You have too many games.")
}

fn only_its_organizer_drafts(before: State, after: State, edit tx: Tx) {
  holds = after.bundles.all_changes(before.bundles, (_, was, now) => {
    new = now else return false
    earlier = was else return new.organizer == tx.user_id
    is_redrafted = new.revision != earlier.revision
      or new.terms != earlier.terms
      or new.title != earlier.title
      or new.stage is :canceled
    new.organizer == earlier.organizer and (not is_redrafted or tx.user_id == new.organizer)
  })

  kept = tx.keeps_rule("only its organizer drafts a bundle, and nobody removes one", holds)
  proved require kept
}

// So a request that names a revision can only be about the terms that its sender saw.
fn revisions_are_numbered(before: State, after: State, edit tx: Tx) {
  holds = after.bundles.all_changes(before.bundles, (_, was, now) => {
    (some(earlier), some(new)) = (was, now) else return true
    new.revision - 1 == earlier.revision
      or (new.revision == earlier.revision and new.terms == earlier.terms)
  })

  kept = tx.keeps_rule("new terms get the next revision number", holds)
  proved require kept
}

fn only_insiders_change_a_bundle(before: State, after: State, edit tx: Tx) {
  holds = after.bundles.all_old_rows(before.bundles, bundle => {
    bundle.terms.developers.has(tx.user_id) or tx.role >= access.staff_role
  })

  kept = tx.keeps_rule("only its developers and staff change a bundle", holds)
  proved require kept
}

// An answer may only go without its developer's say if they're no longer in the bundle, and only
// come without it as a replacement is drafted.
fn nobody_answers_for_another(before: State, after: State, edit tx: Tx) {
  holds = after.bundles.all_changes(before.bundles, (_, was, now) => {
    new = now else return true
    (new.terms.developers + new.answers.keys()).all(developer => {
      developer == tx.user_id
        or if was is none and new.replaces is some(old_id) {
          new.answers.get(developer) == before.carried_answer(old_id, developer)
        } else {
          new.answers.get(developer) == was?.answers.get(developer)
        }
    })
  })

  kept = tx.keeps_rule("nobody answers for another developer", holds)
  proved require kept
}

fn only_its_developer_changes_a_statement(before: State, after: State, edit tx: Tx) {
  holds = after.last_statements.all_changes(before.last_statements, (key, _, now) => {
    key.1 == tx.user_id and now is not none
  })

  kept = tx.keeps_rule("only its developer changes a statement, and nobody removes one", holds)
  proved require kept
}

fn answers_become_statements(before: State, after: State, edit tx: Tx) {
  holds = after.bundles.all_changes(before.bundles, (_, was, now) => {
    (some(earlier), some(new)) = (was, now) else return true
    old_id = new.replaces else return true
    new.answers.get(tx.user_id) == earlier.answers.get(tx.user_id)
      or after.last_statements.get((old_id, tx.user_id)) == new.statement_of(tx.user_id)
  })

  kept = tx.keeps_rule("an answer to a replacement is saved as a statement", holds)
  proved require kept
}

fn only_staff_launch(before: State, after: State, edit tx: Tx) {
  holds = after.bundles.all_changes(before.bundles, (_, was, now) => {
    some(:launched(approval)) = now?.stage else return true
    tx.role >= access.staff_role and approval.by == tx.user_id and was?.terms == now?.terms
  })

  kept = tx.keeps_rule("only staff launch a bundle, and on the terms that it had", holds)
  proved require kept
}

fn launches_have_current_prices(before: State, after: State, edit tx: Tx) {
  holds = after.bundles.all_changes(before.bundles, (_, _, now) => {
    new = now else return true
    new.stage is not :launched(_) or price_changes.are_current(after, new.terms)
  })

  kept = tx.keeps_rule("a bundle launches only at the catalog's prices", holds)
  proved require kept
}

fn closed_bundles_stay_closed(before: State, after: State, edit tx: Tx) {
  holds = after.bundles.all_changes(before.bundles, (_, was, now) => {
    earlier = was else return true
    earlier.stage is :open or (now is some(new) and new.is_end_of(earlier))
  })

  kept = tx.keeps_rule("a closed bundle never changes, except that a launched one ends", holds)
  proved require kept
}

fn only_launched_bundles_end(before: State, after: State, edit tx: Tx) {
  holds = after.bundles.all_changes(before.bundles, (_, was, now) => {
    some(:ended(_, ending)) = now?.stage else return true
    was?.stage is some(:launched(_)) and ending.by == tx.user_id
  })

  kept = tx.keeps_rule("only a launched bundle ends, and in the caller's name", holds)
  proved require kept
}

fn only_its_organizer_replaces(before: State, after: State, edit tx: Tx) {
  holds = after.bundles.all_changes(before.bundles, (_, was, now) => {
    if was is not none { return was?.replaces == now?.replaces }
    old_id = now?.replaces else return true
    before.bundles.get(old_id) is some(replaced)
      and replaced.stage is :launched(_)
      and replaced.organizer == tx.user_id
  })

  kept = tx.keeps_rule("only its organizer replaces a launched bundle, by a new one", holds)
  proved require kept
}

fn launches_end_what_they_replace(before: State, after: State, edit tx: Tx) {
  holds = after.bundles.all_changes(before.bundles, (_, _, now) => {
    (some(:launched(_)), some(old_id)) = (now?.stage, now?.replaces) else return true
    after.bundles.get(old_id)?.stage is some(:ended(_, _))
  })

  kept = tx.keeps_rule("a replacement's launch ends the old bundle", holds)
  proved require kept
}

fn bundles_are_limited(after: State, edit tx: Tx) {
  tx.guard_rule(
    "a developer organizes at most 1,000 bundles",
    after.bundles.count_by(it => it.organizer, tx.user_id) <= max_bundles_per_organizer,
    message: "You have organized too many bundles.",
  )
}
