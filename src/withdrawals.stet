// The routes that take consent back: withdrawing an answer, and ending a bundle.
//
// Either may come late, just after a replacement was canceled or someone else ended the old bundle.
// A refusal could then leave the developer's carried answer to put their games back on sale. So a
// late request leaves its own bundle as it is, but still withdraws from the replacements.
import server/http { Request, Response, SignedIn }
import server/saved_state { Tx }
import server/verbs { Verbs }
import ./access
import ./bundle { Bundle, Ending }
import ./state { database, State }
import ./views

pub fn add_routes(edit router: http.Router<Text>) {
  router.write("DELETE /bundles/:id/answer", withdraw)
  router.write("POST /bundles/:id/end", end)
}

fn withdraw(caller: SignedIn<Text>, request: Request, id: Str) -> Response {
  database.write(request, caller, (state, tx) => {
    allow_when_full(edit tx)
    bundle = take_answer_back(edit state, id, tx.user_id)
    views.reply(200, state, tx, id, bundle)
  })
}

fn end(caller: SignedIn<Text>, request: Request, id: Str) -> Response {
  database.write(request, caller, (state, tx) => {
    allow_when_full(edit tx)
    bundle = end_and_withdraw(edit state, tx, id)
    views.reply(200, state, tx, id, bundle)
  })
}

// These changes save a statement, so they can add data, and would then get 507 if memory is short.
// Whoever filled it could keep a developer's games on sale. It's safe to let them through, since
// they add at most one statement for each developer of a bundle.
fn allow_when_full(edit tx: Tx) { tx.allow_when_full() }

// Returns the bundle as that leaves it.
fn take_answer_back(edit state: State, id: Str, developer: Str) -> Bundle {
  // Whether it succeeds or is refused, it leaves a developer of both bundles nothing to withdraw.
  claim if (old state).is_valid()
      and is_developer_of(old state, id, developer)
      and (old state).bundles.row(id)?.replaces is some(old_id)
      and is_developer_of(old state, old_id, developer) {
    has_nothing_to_withdraw(state, old_id, developer)
  }

  claim if succeeds and (old state).bundles.row(id)?.replaces is some(old_id) {
    state.last_statements.row((old_id, developer)) is some(:withdrawn)
  }

  var bundle = access.bundle_of_developer(state, developer, id)
  if bundle.stage is :canceled
      and bundle.replaces is some(old_id)
      and withdraw_from_replacements(edit state, old_id, developer) {
    return bundle
  }

  bundle.withdraw(developer)
  state.save_answered(id, bundle, developer)
  bundle
}

// Whoever may see a bundle may end it. Returns the ended bundle.
fn end_and_withdraw(edit state: State, tx: Tx, id: Str) -> Bundle {
  // Whether it succeeds or is refused, it leaves a developer of the bundle nothing to withdraw.
  claim if (old state).is_valid() and is_developer_of(old state, id, tx.user_id) {
    has_nothing_to_withdraw(state, id, tx.user_id)
  }

  claim if succeeds and is_developer_of(old state, id, tx.user_id) {
    state.last_statements.row((id, tx.user_id)) is some(:withdrawn)
  }

  var bundle = access.bundle_to_see(state, access.writer(tx), id)
  has_withdrawn = withdraw_from_replacements(edit state, id, tx.user_id)
  if bundle.stage is :ended(_, _) and has_withdrawn { return bundle }

  bundle.end(Ending { by: tx.user_id, at: tx.now })
  state.bundles.put(id, bundle)
  bundle
}

// Takes the member's answer out of the bundle's open replacement, and out of any that's drafted
// before they answer again. Returns false, and changes nothing, if they may not.
fn withdraw_from_replacements(edit state: State, old_id: Str, member: Str) -> Bool {
  if not access.may_withdraw_from_replacements(state, old_id, member) { return false }

  if state.open_replacement_with(old_id, member) is some(id) {
    var bundle = state.bundle(id)
    bundle.withdraw(member)
    state.bundles.put(id, bundle)
  }

  state.last_statements.put((old_id, member), :withdrawn)
  true
}

spec fn is_developer_of(state: State, id: Text, developer: Text) -> Bool {
  state.bundles.row(id) is some(bundle) and bundle.terms.developers.has(developer)
}

// Whether no open replacement of this bundle has the developer's consent, and none that can still
// be drafted would start with it.
spec fn has_nothing_to_withdraw(state: State, old_id: Text, developer: Text) -> Bool {
  (every id: Text {
    if state.bundles.row(id) is some(bundle)
        and bundle.replaces == old_id
        and bundle.stage is :open {
      not bundle.has_consent_of(developer)
    }
  })
    and if state.bundles.row(old_id) is some(replaced) and replaced.stage is :launched(_) {
      state.last_statements.row((old_id, developer)) is some(:withdrawn)
    }
}
