// The route by which staff approve a bundle's launch.
import error
import json { Json }
import server/http { Request, Response, Staff }
import server/verbs { Verbs }
import ./bundle { Approval }
import ./state { database }
import ./views

pub fn add_routes(edit router: http.Router<Text>) {
  router.write("POST /bundles/:id/launch", launch)
}

data Reviewed is Json { revision: Int }

fn launch(staff: Staff<Text>, request: Request, id: Str, reviewed: Reviewed) -> Response {
  database.write(request, staff, (state, tx) => {
    var bundle = error.found(state.bundles.get(id))
    bundle.launch(reviewed.revision, Approval { by: tx.user_id, at: tx.now })
    state.bundles.put(id, bundle)
    http.json_of(200, views.bundle_view(state, id, bundle))
  })
}
