// Works out terms ahead of the change that saves them, since that may take seconds, and other
// writers wait for a change.
import error
import server/http { Request }
import ./catalog { Game }
import ./money { Rate }
import ./state { database, State }
import ./terms { Plan, Terms, are_contents }

// The store's part of each sale, which main provides. Terms keep the fee that they were made with.
pub data StoreFee { rate: Rate }

// For the routes that work out terms. The largest take a few seconds, on a helper thread.
pub const slow = http.Options { cpu: 30s, time_limit: 60s }

// A refusal is held until the change runs. A repeat of a request that was saved skips the change,
// so it gets its first response, even if it would be refused by now.
pub type Prepared<T> = ready(T) | refused(error.Error)

pub fn prepare<T: Owned + Copy>(
  request: Request,
  work_out: pure fn(State) -> T fails error.Error,
) -> Prepared<T> {
  :ready(database.read(request, work_out) catch e { return :refused(e) })
}

pub fn Prepared.value<T: Copy>(self) -> T {
  match self {
    :ready(value) => value
    :refused(e) => fail e
  }
}

// Terms that are fit to be saved. This carries that fact from the read that works them out to the
// change that saves them.
pub type Drafted { pub readonly terms: Terms }
  claim @terms.is_sound() and @terms.is_exact() and are_contents(@terms.contents, @terms.plan.games)

// The terms of a plan at the catalog's present prices.
pub fn draft(state: State, plan: Plan, fee: StoreFee) -> Drafted {
  claim if succeeds {
    identical(result.terms.plan, plan)
      and result.terms.fee == fee.rate
      and are_in_catalog(result.terms.contents, state)
  }

  games = games_for(state, plan.games)
  made = Terms(plan, fee.rate, games)
  proof terms.order_is_ignored(games, made.contents, plan.games)
  Drafted { terms: made }
}

pub spec fn are_in_catalog(games: [(Text, Game)], state: State) -> Bool {
  every entry in games {
    state.games.row(entry.0) is some(game) and identical(game, entry.1)
  }
}

fn games_for(state: State, listed: [Text]) -> List<(Text, Game)> {
  claim if succeeds {
    are_contents(result, listed) and are_in_catalog(result, state)
  }

  ids = state.contents_of("games", listed)
  games = ids.map(id => (id, state.game(id)))
  prove are_in_catalog(games, state)
  prove every i, id in ids { games[i].0 == id }
  prove every id: Text { terms.has_id(games, id) == state.brings(listed, id) }
  prove every id in listed { terms.has_id(games, id) }
  games
}
