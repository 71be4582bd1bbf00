// The routes that put a bundle on sale, and take it off again.
import error
import json { Json }
import server/http { Request, Response, SignedIn, Staff }
import server/saved_state { Tx }
import server/verbs { Verbs }
import ./access
import ./bundle { Approval, Bundle, Ending }
import ./price_changes
import ./state { database, State }
import ./views

pub fn add_routes(edit router: http.Router<Text>) {
  router.write("POST /bundles/:id/launch", launch)
  router.write("POST /bundles/:id/end", end)
}

data Reviewed is Json { revision: Int }

fn launch(staff: Staff<Text>, request: Request, id: Str, reviewed: Reviewed) -> Response {
  database.write(request, staff, (state, tx) => {
    bundle = approve(edit state, id, reviewed.revision, Approval { by: tx.user_id, at: tx.now })
    views.reply(200, state, tx, id, bundle)
  })
}

// Saves the bundle as launched, and any that it replaces as ended. Returns the launched one.
fn approve(edit state: State, id: Str, revision: Int, approval: Approval) -> Bundle {
  claim if (old state).has_ordered_replacements() {
    succeeds
      == ((old state).bundles.row(id) is some(saved)
        and saved.can_launch(revision)
        and price_changes.are_current(old state, saved.terms))
  }

  claim if succeeds {
    identical(state.bundles.row(id), some(result)) and result.stage == :launched(approval)
  }

  var bundle = error.found(state.bundles.get(id))
  bundle.launch(revision, approval)
  if not price_changes.are_current(state, bundle.terms) {
    fail error.conflict("prices have changed since this revision", code: "prices_changed")
  }

  if bundle.replaces is some(old_id) {
    var replaced = state.bundle(old_id)
    if replaced.stage is not :ended(_, _) {
      replaced.end(Ending { by: approval.by, at: approval.at })
      state.bundles.put(old_id, replaced)
    }
  }

  state.bundles.put(id, bundle)
  bundle
}

fn end(caller: SignedIn<Text>, request: Request, id: Str) -> Response {
  database.write(request, caller, (state, tx) => {
    tx.allow_when_full()  // It adds at most one statement for each developer of a bundle.
    bundle = take_off_sale(edit state, tx, id)
    views.reply(200, state, tx, id, bundle)
  })
}

// Whoever may see a bundle may end it. Returns the ended bundle.
fn take_off_sale(edit state: State, tx: Tx, id: Str) -> Bundle {
  // It's only refused to one of its developers if they have nothing left to withdraw.
  claim if (old state).is_valid() and (old state).is_developer_of(id, tx.user_id) {
    state.has_nothing_to_withdraw(id, tx.user_id)
  }

  claim if succeeds and (old state).is_developer_of(id, tx.user_id) {
    state.last_statements.row((id, tx.user_id)) is some(:withdrawn)
  }

  var bundle = access.bundle_to_see(state, access.writer(tx), id)
  is_developer = bundle.terms.developers.has(tx.user_id)
  only_withdraws = is_developer
    and bundle.stage is :ended(_, _)
    and state.open_replacement_with(id, tx.user_id) is not none
  if not only_withdraws {
    bundle.end(Ending { by: tx.user_id, at: tx.now })
    state.bundles.put(id, bundle)
  }

  // Otherwise a carried answer could put their games back on sale.
  if is_developer { state.withdraw_from_replacements(id, tx.user_id) }
  bundle
}
