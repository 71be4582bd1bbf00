// The route by which an organizer drafts a new bundle to take the place of a launched one.
import error
import settings
import server/http { Created, Reply, Request, Response, SignedIn }
import server/verbs { Verbs }
import ./access
import ./bundle { Bundle }
import ./bundles { Changes }
import ./drafting { StoreFee }
import ./state { database, State }
import ./views

pub fn add_routes(edit router: http.Router<Text>) {
  router.with(drafting.slow, group => group.write("POST /bundles/:id/replacement", create))
}

fn create(caller: SignedIn<Text>, request: Request, id: Str, changes: Changes) -> Response {
  fee = settings.Given<StoreFee>.get()
  prepared = drafting.prepare(request, state => {
    replaced = bundle_to_replace(state, caller.id, id, changes.revision)
    drafting.draft(state, changes.applied_to(replaced.terms.plan), fee)
  })

  database.write(request, caller, (state, tx) => {
    replaced = bundle_to_replace(state, tx.user_id, id, changes.revision)
    bundle = replaced.replacement(id, prepared.value().terms)
    new_id = tx.new_id()
    state.bundles.insert(new_id, bundle)
    Created(views.bundle_view(state, access.writer(tx), new_id, bundle)).respond()
  })
}

// The API fixes the order of these refusals.
fn bundle_to_replace(state: State, organizer: Str, id: Str, revision: Int) -> Bundle {
  bundle = access.bundle_of_organizer(state, organizer, id)
  access.check_admitted(state, organizer)
  bundle.check_replaceable(revision)
  if state.replacement_of(id) is not none {
    fail error.conflict("the bundle already has an open replacement", code: "has_replacement")
  }

  bundle
}
