// The routes by which a developer answers a bundle. Each names the revision that they looked at.
import error
import json { Json }
import server/http { Request, Response, SignedIn }
import server/saved_state { Tx }
import server/verbs { Verbs }
import ./access
import ./bundle { Bundle }
import ./consent { Amount }
import ./drafting
import ./money { Currency, Share }
import ./state { database, State }
import ./terms { Shares }
import ./views

pub fn add_routes(edit router: http.Router<Text>) {
  router.write("POST /bundles/:id/accept", accept)
  router.write("POST /bundles/:id/minimum", set_minimum)
  router.with(drafting.slow, group => group.write("POST /bundles/:id/proposal", propose))
}

// Changes one of the caller's bundles, and responds with it.
fn answer(
  edit state: State,
  tx: Tx,
  id: Str,
  change: fn(edit Bundle) fails error.Error,
) -> Response {
  var bundle = access.bundle_of_developer(state, tx.user_id, id)
  change(edit bundle)
  state.save_answered(id, bundle, tx.user_id)
  views.reply(200, state, tx, id, bundle)
}

data Acceptance is Json { revision: Int }

fn accept(caller: SignedIn<Text>, request: Request, id: Str, sent: Acceptance) -> Response {
  database.write(request, caller, (state, tx) => {
    answer(edit state, tx, id, bundle => bundle.accept(tx.user_id, sent.revision))
  })
}

data Minimums is Json { revision: Int, minimums: Map<Currency, Amount>, share: Share? }

fn set_minimum(caller: SignedIn<Text>, request: Request, id: Str, sent: Minimums) -> Response {
  database.write(request, caller, (state, tx) => {
    answer(edit state, tx, id, bundle => {
      bundle.set_minimums(tx.user_id, sent.revision, sent.minimums, sent.share)
    })
  })
}

data Proposal is Json { revision: Int, shares: Shares }

fn propose(caller: SignedIn<Text>, request: Request, id: Str, sent: Proposal) -> Response {
  prepared = drafting.prepare(request, state => {
    bundle = access.bundle_of_developer(state, caller.id, id)
    bundle.check_current(sent.revision)
    bundle.terms.with_shares(sent.shares)
  })

  database.write(request, caller, (state, tx) => {
    answer(
      edit state,
      tx,
      id,
      bundle => bundle.propose(tx.user_id, sent.revision, prepared.value()),
    )
  })
}
