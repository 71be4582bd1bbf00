// Proves that the ways in which a route fetches a bundle for its caller tell an outsider nothing.
// Nothing calls this code. scenes/outsiders.tests checks that each route gives no more away.
import error
import server/http { MaybeStaff }
import ./access
import ./bundle { Bundle }
import ./state { State }

pub type Lookup = to_see | as_developer | as_organizer

type Outcome = found(Bundle) | refused(error.Error)

fn outcome_of(state: State, viewer: MaybeStaff<Text>, lookup: Lookup, id: Str) -> Outcome {
  bundle = match lookup {
    :to_see => access.bundle_to_see(state, access.reader(viewer), id)
    :as_developer => access.bundle_of_developer(state, viewer.caller.id, id)
    :as_organizer => access.bundle_of_organizer(state, viewer.caller.id, id)
  } catch refusal {
    return :refused(refusal)
  }

  :found(bundle)
}

// To someone who isn't staff, a bundle with no game of theirs is just like none at all, whatever
// they ask for. `fails nothing` makes sure that refusals are compared too.
pub fn hidden_bundle_changes_no_lookup(
  edit state: State,
  viewer: MaybeStaff<Text>,
  lookup: Lookup,
  asked_id: Str,
  hidden_id: Str,
  hidden: Bundle,
) -> ProofOnly<Bool> fails nothing {
  claim result

  if viewer.staff is not none or hidden.terms.developers.has(viewer.caller.id) {
    return proof_only(true)
  }

  state.bundles.remove(hidden_id)
  without = outcome_of(state, viewer, lookup, asked_id)
  state.bundles.put(hidden_id, hidden)
  with_it = outcome_of(state, viewer, lookup, asked_id)
  proof_only(identical(without, with_it))
}
