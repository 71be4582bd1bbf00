// Who may do what. Handlers don't test the caller themselves.
import error
import server/http { MaybeStaff }
import server/members { Member }
import server/saved_state { Tx }
import server/store
import ./bundle { Bundle, Status }
import ./catalog { Game }
import ./state { State }

// Developers have role 0. Staff admit developers, see every bundle and approve launches, and admins
// also appoint staff.
pub const staff_role = 1
pub const admin_role = 2

// An admin's role can't be changed, so that the store can't be left without one.
pub fn check_not_admin(member: Member) {
  if member.role >= admin_role {
    fail error.forbidden("that member is an admin", code: "outranked")
  }
}

// Only an admitted member may add a game or draft a bundle. Being staff makes no difference.
pub fn check_admitted(state: State, member: Str) {
  claim succeeds == state.is_admitted(member)

  if not state.is_admitted(member) {
    fail error.forbidden("staff have to admit you as a developer", code: "not_admitted")
  }
}

// Every member may see a game. Only its developer may change it, or include it in an edition.
pub fn check_own_game(tx: Tx, game: Game) {
  claim succeeds == (game.developer == tx.user_id)

  if game.developer != tx.user_id {
    fail error.forbidden("that is another developer's game", code: "not_your_game")
  }
}

// The member whom a reply is for.
pub type Viewer { pub readonly id: Text, pub readonly is_staff: Bool }

pub fn reader(member: MaybeStaff<Text>) -> Viewer {
  claim result.id == member.caller.id and result.is_staff == (member.staff is not none)

  Viewer { id: member.caller.id, is_staff: member.staff is not none }
}

pub fn writer(tx: Tx) -> Viewer { Viewer { id: tx.user_id, is_staff: tx.role >= staff_role } }

// Staff see every bundle, and a developer those that have a game of theirs.
fn Viewer.sees(self, bundle: Bundle) -> Bool { @is_staff or bundle.terms.developers.has(@id) }

// Whether there's a bundle with this id for the viewer to see.
pub fn may_see(state: State, viewer: Viewer, id: Str) -> Bool {
  claim result
    == (state.bundles.row(id) is some(saved)
      and (viewer.is_staff or saved.terms.developers.has(viewer.id)))

  state.bundles.read(id, bundle => viewer.sees(bundle)) == true
}

// Whoever may not see the bundle gets 404, as if it didn't exist.
pub fn bundle_to_see(state: State, viewer: Viewer, id: Str) -> Bundle {
  claim succeeds == may_see(state, viewer, id)
  claim if succeeds { identical(state.bundles.row(id), some(result)) }

  bundle = error.found(state.bundles.get(id))
  if not viewer.sees(bundle) { fail error.not_found() }
  bundle
}

// Up to `limit` of the bundles that the viewer may see, newest first. The indexes only narrow the
// search.
pub fn list_bundles<T: Owned>(
  state: State,
  viewer: Viewer,
  status: Status?,
  from: Str,
  limit: Int,
  show: fn(Str, Bundle) -> T,
) -> store.Page<T> {
  if not viewer.is_staff {
    theirs = state.bundles.all_with_key(it => it.developer, viewer.id).reversed()
    theirs.page(from, limit, (id, bundle) => {
      is_wanted = status is none or status == bundle.status()
      if is_wanted { entry(viewer, id, bundle, show) } else { none }
    })
  } else if status is some(wanted) {
    matching = state.bundles.all_with_key(it => it.status, wanted.name).reversed()
    matching.page(from, limit, (id, bundle) => entry(viewer, id, bundle, show))
  } else {
    all = state.bundles.all().reversed()
    all.page(from, limit, (id, bundle) => entry(viewer, id, bundle, show))
  }
}

fn entry<T: Owned>(viewer: Viewer, id: Str, bundle: Bundle, show: fn(Str, Bundle) -> T) -> T? {
  if viewer.sees(bundle) { show(id, bundle) } else { none }
}

pub fn bundle_of_developer(state: State, developer: Str, id: Str) -> Bundle {
  claim succeeds == (state.bundles.row(id) is some(saved) and saved.terms.developers.has(developer))
  claim if succeeds { identical(state.bundles.row(id), some(result)) }

  bundle = error.found(state.bundles.get(id))
  if not bundle.terms.developers.has(developer) { fail error.not_found() }
  bundle
}

pub fn bundle_of_organizer(state: State, organizer: Str, id: Str) -> Bundle {
  claim succeeds
    == (state.bundles.row(id) is some(saved)
      and saved.terms.developers.has(organizer)
      and saved.organizer == organizer)
  claim if succeeds { identical(state.bundles.row(id), some(result)) }

  bundle = bundle_of_developer(state, organizer, id)
  if bundle.organizer != organizer {
    fail error.forbidden("only the bundle's organizer may do this", code: "not_organizer")
  }

  bundle
}

// Whether the member has a game in this bundle, and a replacement of it could still launch on an
// answer of theirs. Being staff makes no difference.
pub fn may_withdraw_from_replacements(state: State, old_id: Str, member: Str) -> Bool {
  (has_game, is_on_sale) = state.bundles.read(old_id, it => {
    (it.terms.developers.has(member), it.stage is :launched(_))
  }) else panic("no bundle is ever removed")

  has_game and (is_on_sale or state.open_replacement_with(old_id, member) is not none)
}
