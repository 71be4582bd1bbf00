// The route by which staff put a bundle on sale.
import error
import json { Json }
import server/http { Request, Response, Staff }
import server/verbs { Verbs }
import ./bundle { Approval, Bundle, Ending }
import ./price_changes
import ./state { database, State }
import ./views

pub fn add_routes(edit router: http.Router<Text>) {
  router.write("POST /bundles/:id/launch", launch)
}

data Reviewed is Json { revision: Int }

fn launch(staff: Staff<Text>, request: Request, id: Str, reviewed: Reviewed) -> Response {
  database.write(request, staff, (state, tx) => {
    bundle = approve(edit state, id, reviewed.revision, Approval { by: tx.user_id, at: tx.now })
    views.reply(200, state, tx, id, bundle)
  })
}

// Saves the bundle as launched, and any that it replaces as ended. Returns the launched one.
fn approve(edit state: State, id: Str, revision: Int, approval: Approval) -> Bundle {
  claim if (old state).has_ordered_replacements() {
    succeeds
      == ((old state).bundles.row(id) is some(saved)
        and saved.can_launch(revision)
        and price_changes.are_current(old state, saved.terms))
  }

  claim if succeeds {
    identical(state.bundles.row(id), some(result)) and result.stage == :launched(approval)
  }

  var bundle = error.found(state.bundles.get(id))
  bundle.launch(revision, approval)
  if not price_changes.are_current(state, bundle.terms) {
    fail error.conflict("prices have changed since this revision", code: "prices_changed")
  }

  if bundle.replaces is some(old_id) {
    var replaced = state.bundle(old_id)
    if replaced.stage is not :ended(_, _) {
      replaced.end(Ending { by: approval.by, at: approval.at })
      state.bundles.put(old_id, replaced)
    }
  }

  state.bundles.put(id, bundle)
  bundle
}
