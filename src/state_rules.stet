// The rules that every change to the stored data follows.
part of state

const max_games_per_developer = 1_000
const max_bundles_per_organizer = 1_000

pub State is saved_state.Stored {
  keeps_members = true

  fn rules(before: State, after: State, edit tx: Tx) {
    // A new table won't compile until it's here.
    State { games, bundles, admissions, last_statements } = after

    by_staff = admissions.all_changes(before.admissions, (_, _, _) => tx.role >= access.staff_role)
    kept_by_staff = tx.keeps_rule("only staff change who is admitted", by_staff)
    proved require kept_by_staff

    may_add = before.is_admitted(tx.user_id)
    by_admitted = games.all_changes(before.games, (_, was, _) => was is not none or may_add)
      and bundles.all_changes(before.bundles, (_, was, _) => was is not none or may_add)
    kept_by_admitted = tx.keeps_rule("only an admitted member adds a game or a bundle", by_admitted)
    proved require kept_by_admitted

    only_own_games = games.all_old_rows(before.games, game => game.developer == tx.user_id)
      and games.all_new_values(before.games, game => game.developer, id => id == tx.user_id)
    kept_only_own_games = tx.keeps_rule("only its developer adds or changes a game", only_own_games)
    proved require kept_only_own_games

    contents_fixed = games.all_changes(before.games, (_, was, now) => {
      was is none or was?.includes == now?.includes
    })

    kept_contents_fixed =
      tx.keeps_rule("a game is never removed, and never includes anything else", contents_fixed)
    proved require kept_contents_fixed

    own_parts = games.all_changes(before.games, (_, was, now) => {
      was is not none
        or now is some(edition) and edition.includes.all(part => {
          before.games.get(part)?.developer == edition.developer
        })
    })

    kept_own_parts =
      tx.keeps_rule("an edition includes only its developer's earlier games", own_parts)
    proved require kept_own_parts

    tx.guard_rule(
      "a developer has at most 1,000 games",
      games.count_by(it => it.developer, tx.user_id) <= max_games_per_developer,
      message: "You have too many games.",
    )

    by_organizer = bundles.all_changes(before.bundles, (_, was, now) => {
      is_drafted_by_organizer(was, now, tx.user_id)
    })

    kept_by_organizer =
      tx.keeps_rule("only its organizer drafts a bundle, and nobody removes one", by_organizer)
    proved require kept_by_organizer

    numbered = bundles.all_changes(before.bundles, (_, was, now) => is_numbered_in_order(was, now))
    kept_numbered = tx.keeps_rule("new terms get the next revision number", numbered)
    proved require kept_numbered

    by_insider = bundles.all_old_rows(before.bundles, bundle => {
      bundle.terms.developers.has(tx.user_id) or tx.role >= access.staff_role
    })

    kept_by_insider = tx.keeps_rule("only its developers and staff change a bundle", by_insider)
    proved require kept_by_insider

    own_answers = bundles.all_changes(before.bundles, (_, was, now) => {
      keeps_others_answers(before, was, now, tx.user_id)
    })

    kept_own_answers = tx.keeps_rule("nobody answers for another developer", own_answers)
    proved require kept_own_answers

    own_statements = last_statements.all_changes(before.last_statements, (key, _, now) => {
      key.1 == tx.user_id and now is not none
    })

    kept_own_statements = tx.keeps_rule(
      "only its developer changes a statement, and nobody removes one",
      own_statements,
    )
    proved require kept_own_statements

    recorded = bundles.all_changes(before.bundles, (_, was, now) => {
      (some(earlier), some(new)) = (was, now) else return true
      old_id = new.replaces else return true
      new.answers.get(tx.user_id) == earlier.answers.get(tx.user_id)
        or last_statements.get((old_id, tx.user_id)) == new.statement_of(tx.user_id)
    })

    kept_recorded = tx.keeps_rule("an answer to a replacement is saved as a statement", recorded)
    proved require kept_recorded

    approved = bundles.all_changes(before.bundles, (_, was, now) => {
      some(:launched(approval)) = now?.stage else return true
      tx.role >= access.staff_role and approval.by == tx.user_id and was?.terms == now?.terms
    })

    kept_approved =
      tx.keeps_rule("only staff launch a bundle, and on the terms that it had", approved)
    proved require kept_approved

    at_present_prices = bundles.all_changes(before.bundles, (_, _, now) => {
      new = now else return true
      new.stage is not :launched(_) or price_changes.are_current(after, new.terms)
    })

    kept_at_present_prices =
      tx.keeps_rule("a bundle launches only at the catalog's prices", at_present_prices)
    proved require kept_at_present_prices

    only_open = bundles.all_changes(before.bundles, (_, was, now) => {
      earlier = was else return true
      earlier.stage is :open or (now is some(new) and new.is_end_of(earlier))
    })

    kept_only_open =
      tx.keeps_rule("a closed bundle never changes, except that a launched one ends", only_open)
    proved require kept_only_open

    ended_by_caller = bundles.all_changes(before.bundles, (_, was, now) => {
      some(:ended(_, ending)) = now?.stage else return true
      was?.stage is some(:launched(_)) and ending.by == tx.user_id
    })

    kept_ended_by_caller =
      tx.keeps_rule("only a launched bundle ends, and in the caller's name", ended_by_caller)
    proved require kept_ended_by_caller

    own_replacement = bundles.all_changes(before.bundles, (_, was, now) => {
      if was is not none { return was?.replaces == now?.replaces }
      old_id = now?.replaces else return true
      before.bundles.get(old_id) is some(replaced)
        and replaced.stage is :launched(_)
        and replaced.organizer == tx.user_id
    })

    kept_own_replacement =
      tx.keeps_rule("only its organizer replaces a launched bundle, by a new one", own_replacement)
    proved require kept_own_replacement

    one_on_sale = bundles.all_changes(before.bundles, (_, _, now) => {
      (some(:launched(_)), some(old_id)) = (now?.stage, now?.replaces) else return true
      bundles.get(old_id)?.stage is some(:ended(_, _))
    })

    kept_one_on_sale = tx.keeps_rule("a replacement's launch ends the old bundle", one_on_sale)
    proved require kept_one_on_sale

    tx.guard_rule(
      "a developer organizes at most 1,000 bundles",
      bundles.count_by(it => it.organizer, tx.user_id) <= max_bundles_per_organizer,
      message: "You have organized too many bundles.",
    )

    if not tx.skips_proof {
      proved require if before.has_sound_bundles() { after.has_sound_bundles() }
      proved require if before.has_whole_editions() { after.has_whole_editions() }
      proved require if before.has_ordered_replacements() { after.has_ordered_replacements() }
      proved require if before.has_single_replacements() { after.has_single_replacements() }
      proved require if before.has_no_stray_answers() { after.has_no_stray_answers() }
      proved require if before.has_ordered_replacements()
          and before.has_single_replacements()
          and before.has_no_stray_answers()
          and before.heeds_last_statements() {
        after.heeds_last_statements()
      }

      // Admission also depends on the games, so the rule on its table doesn't say this by itself.
      proved require tx.role >= access.staff_role
        or every member: Text { after.admits(member) == before.admits(member) }
    }
  }
}

fn is_drafted_by_organizer(was: Bundle?, now: Bundle?, user_id: Str) -> Bool {
  new = now else return false
  earlier = was else return new.organizer == user_id
  is_redrafted = new.revision != earlier.revision
    or new.terms != earlier.terms
    or new.title != earlier.title
    or new.stage is :canceled
  new.organizer == earlier.organizer and (not is_redrafted or user_id == new.organizer)
}

// So a request that names a revision can only be about the terms that its sender saw.
fn is_numbered_in_order(was: Bundle?, now: Bundle?) -> Bool {
  (some(earlier), some(new)) = (was, now) else return true
  new.revision - 1 == earlier.revision
    or (new.revision == earlier.revision and new.terms == earlier.terms)
}

// An answer may only go without its developer's say if they're no longer in the bundle.
fn keeps_others_answers(before: State, was: Bundle?, now: Bundle?, user_id: Str) -> Bool {
  new = now else return true
  (new.terms.developers + new.answers.keys()).all(developer => {
    developer == user_id
      or if was is none and new.replaces is some(old_id) {
        new.answers.get(developer) == before.carried_answer(old_id, developer)
      } else {
        new.answers.get(developer) == was?.answers.get(developer)
      }
  })
}
