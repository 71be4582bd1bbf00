// Works out terms ahead of the change that saves them, since that may take seconds, and other
// writers wait for a change.
import error
import server/http { Request }
import ./money { Rate }
import ./state { database, State }
import ./terms { Plan, Terms }

// The store's part of each sale, which main provides. Terms keep the fee that they were made with.
pub data StoreFee { rate: Rate }

// For the routes that work out terms. The largest take a few seconds, on a helper thread.
pub const slow = http.Options { cpu: 30s, time_limit: 60s }

// A refusal is held until the change runs. A repeat of a request that was saved skips the change,
// so it gets its first response, even if it would be refused by now.
pub type Prepared = ready(Terms) | refused(error.Error)

pub fn prepare(request: Request, work_out: pure fn(State) -> Terms fails error.Error) -> Prepared {
  :ready(database.read(request, work_out) catch e { return :refused(e) })
}

pub fn Prepared.terms(self) -> Terms {
  match self {
    :ready(terms) => terms
    :refused(e) => fail e
  }
}

// The terms of a plan at the catalog's present prices.
pub fn terms_for(state: State, plan: Plan, fee: StoreFee) -> Terms {
  games = state.contents_of("games", plan.games).map(id => (id, state.game(id)))
  Terms(plan, fee.rate, games)
}
