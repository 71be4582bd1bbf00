// The routes by which a developer answers a bundle. Each names the revision that they looked at.
import error
import json { Json }
import server/http { Request, Response, SignedIn }
import server/saved_state { Tx }
import server/verbs { Verbs }
import ./access
import ./bundle { Bundle }
import ./consent { Amount }
import ./drafting
import ./money { Currency, Share }
import ./state { database, State }
import ./terms { Shares }
import ./views

pub fn add_routes(edit router: http.Router<Text>) {
  router.write("POST /bundles/:id/accept", accept)
  router.write("POST /bundles/:id/minimum", set_minimum)
  router.write("DELETE /bundles/:id/answer", withdraw)
  router.with(drafting.slow, group => group.write("POST /bundles/:id/proposal", propose))
}

// Changes one of the caller's bundles, and responds with it.
fn answer(
  edit state: State,
  tx: Tx,
  id: Str,
  change: fn(edit Bundle) fails error.Error,
) -> Response {
  var bundle = access.bundle_of_developer(state, tx.user_id, id)
  change(edit bundle)
  state.save_answered(id, bundle, tx.user_id)
  views.reply(200, state, tx, id, bundle)
}

data Acceptance is Json { revision: Int }

fn accept(caller: SignedIn<Text>, request: Request, id: Str, sent: Acceptance) -> Response {
  database.write(request, caller, (state, tx) => {
    answer(edit state, tx, id, bundle => bundle.accept(tx.user_id, sent.revision))
  })
}

data Minimums is Json { revision: Int, minimums: Map<Currency, Amount>, share: Share? }

fn set_minimum(caller: SignedIn<Text>, request: Request, id: Str, sent: Minimums) -> Response {
  database.write(request, caller, (state, tx) => {
    answer(edit state, tx, id, bundle => {
      bundle.set_minimums(tx.user_id, sent.revision, sent.minimums, sent.share)
    })
  })
}

data Proposal is Json { revision: Int, shares: Shares }

fn propose(caller: SignedIn<Text>, request: Request, id: Str, sent: Proposal) -> Response {
  prepared = drafting.prepare(request, state => {
    bundle = access.bundle_of_developer(state, caller.id, id)
    bundle.check_current(sent.revision)
    bundle.terms.with_shares(sent.shares)
  })

  database.write(request, caller, (state, tx) => {
    answer(
      edit state,
      tx,
      id,
      bundle => bundle.propose(tx.user_id, sent.revision, prepared.value()),
    )
  })
}

fn withdraw(caller: SignedIn<Text>, request: Request, id: Str) -> Response {
  database.write(request, caller, (state, tx) => {
    tx.allow_when_full()  // It adds at most one statement for each developer of a bundle.
    bundle = take_answer_back(edit state, id, tx.user_id)
    views.reply(200, state, tx, id, bundle)
  })
}

// Returns the bundle as that leaves it.
fn take_answer_back(edit state: State, id: Str, developer: Str) -> Bundle {
  // It's only refused to a developer of both bundles if they have nothing left to withdraw.
  claim if (old state).is_valid()
      and (old state).is_developer_of(id, developer)
      and (old state).bundles.row(id)?.replaces is some(old_id)
      and (old state).is_developer_of(old_id, developer) {
    state.has_nothing_to_withdraw(old_id, developer)
  }

  claim if succeeds and (old state).bundles.row(id)?.replaces is some(old_id) {
    state.last_statements.row((old_id, developer)) is some(:withdrawn)
  }

  var bundle = access.bundle_of_developer(state, developer, id)
  if bundle.stage is :canceled
      and bundle.replaces is some(old_id)
      and may_still_be_replaced(state, old_id, developer) {
    state.withdraw_from_replacements(old_id, developer)
  } else {
    bundle.withdraw(developer)
    state.save_answered(id, bundle, developer)
  }

  bundle
}

// Whether this is a bundle of the developer's, and a replacement could still launch on an answer of
// theirs.
fn may_still_be_replaced(state: State, id: Str, developer: Str) -> Bool {
  bundle = state.bundle(id)
  bundle.terms.developers.has(developer)
    and (bundle.stage is :launched(_) or state.open_replacement_with(id, developer) is not none)
}
