// The routes by which an organizer drafts a bundle, and by which its developers and staff see it.
import json { Json }
import settings
import server/http { MaybeStaff, Request, Response, SignedIn }
import server/verbs { Verbs }
import ./access
import ./bundle { Bundle, Status }
import ./catalog { Title }
import ./drafting { StoreFee }
import ./money { Rate }
import ./paging { PageSize }
import ./state { database }
import ./terms { Currencies, GameIds, Plan, Shares }
import ./views { BundleView, Summary }

pub fn add_routes(edit router: http.Router<Text>) {
  router.read("GET /bundles", list)
  router.read("GET /bundles/:id", show)
  router.write("POST /bundles/:id/cancel", cancel)
  router.with(drafting.slow, group => {
    group.write("POST /bundles", create)
    group.write("POST /bundles/:id/revisions", revise)
    group.read("POST /bundles/:id/preview", preview)
  })
}

data Wanted is http.Query { status: Status?, from: Text = "", limit: PageSize = 50 }

data BundleList { bundles: List<Summary>, next: Text? }
BundleList is Json { writes_null = true }

fn list(member: MaybeStaff<Text>, request: Request, wanted: Wanted) -> BundleList {
  viewer = access.reader(member)
  database.read(request, state => {
    Wanted { status, from, limit } = wanted
    listed = access.list_bundles(state, viewer, status, from, limit, (id, bundle) => {
      views.summary(state, id, bundle)
    })

    BundleList { bundles: listed.items, next: listed.next }
  })
}

fn show(member: MaybeStaff<Text>, request: Request, id: Str) -> BundleView {
  viewer = access.reader(member)
  database.read(
    request,
    state => views.bundle_view(state, viewer, id, access.bundle_to_see(state, viewer, id)),
  )
}

data NewBundle is Json {
  title: Title,
  games: GameIds,
  currencies: Currencies,
  discount: Rate,
  shares: Shares,
}

fn create(caller: SignedIn<Text>, request: Request, new: NewBundle) -> Response {
  NewBundle { title, games, currencies, discount, shares } = new
  fee = settings.Given<StoreFee>.get()
  prepared = drafting.prepare(request, state => {
    access.check_admitted(state, caller.id)  // so that a stranger can't keep the server busy
    drafting.draft(state, Plan { games, currencies, discount, shares }, fee)
  })

  database.write(request, caller, (state, tx) => {
    access.check_admitted(state, tx.user_id)  // It may have been taken back meanwhile.
    id = tx.new_id()
    bundle = Bundle(tx.user_id, title, prepared.value().terms)
    state.bundles.insert(id, bundle)
    views.reply(201, state, tx, id, bundle)
  })
}

// What's left out stays as it is, but prices and the store's fee are always taken afresh.
pub data Changes is Json {
  revision: Int,
  games: GameIds?,
  currencies: Currencies?,
  discount: Rate?,
  shares: Shares?,
}

pub fn Changes.applied_to(self, plan: Plan) -> Plan {
  Plan {
    games: @games else plan.games,
    currencies: @currencies else plan.currencies,
    discount: @discount else plan.discount,
    shares: @shares else plan.shares,
  }
}

fn revise(caller: SignedIn<Text>, request: Request, id: Str, changes: Changes) -> Response {
  fee = settings.Given<StoreFee>.get()
  prepared = drafting.prepare(request, state => {
    bundle = access.bundle_of_organizer(state, caller.id, id)
    bundle.check_current(changes.revision)
    drafting.draft(state, changes.applied_to(bundle.terms.plan), fee)
  })

  database.write(request, caller, (state, tx) => {
    var bundle = access.bundle_of_organizer(state, tx.user_id, id)
    bundle.revise(changes.revision, prepared.value().terms)
    state.bundles.put(id, bundle)
    views.reply(201, state, tx, id, bundle)
  })
}

// Shows the bundle as a revision would leave it, with who would consent, and saves nothing.
fn preview(member: MaybeStaff<Text>, request: Request, id: Str, changes: Changes) -> BundleView {
  viewer = access.reader(member)
  fee = settings.Given<StoreFee>.get()
  database.read(request, state => {
    var bundle = access.bundle_to_see(state, viewer, id)
    bundle.check_current(changes.revision)
    drafted = drafting.draft(state, changes.applied_to(bundle.terms.plan), fee)
    bundle.revise(changes.revision, drafted.terms)
    views.bundle_view(state, viewer, id, bundle)
  })
}

fn cancel(caller: SignedIn<Text>, request: Request, id: Str) -> Response {
  database.write(request, caller, (state, tx) => {
    var bundle = access.bundle_of_organizer(state, tx.user_id, id)
    bundle.cancel()
    state.bundles.put(id, bundle)
    views.reply(200, state, tx, id, bundle)
  })
}
