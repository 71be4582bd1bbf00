// The routes of the catalog.
import error
import json { Json }
import server/http { Created, Reply, Request, Response, SignedIn }
import server/verbs { Verbs }
import ./access
import ./catalog { Game, Included, Prices, Title }
import ./paging { PageSize }
import ./state { database }

pub fn add_routes(edit router: http.Router<Text>) {
  router.read("GET /games", list)
  router.read("GET /games/:id", show)
  router.write("POST /games", create)
  router.write("PUT /games/:id/prices", set_prices)
}

data GameView is Json {
  id: Text,
  developer: Text,
  developer_name: Text,
  title: Text,
  prices: Prices,
  includes: List<Text>,
}

fn view(id: Str, game: Game) -> GameView {
  Game { developer, developer_name, title, prices, includes } = game
  GameView { id, developer, developer_name, title, prices, includes }
}

data Wanted is http.Query { developer: Text?, from: Text = "", limit: PageSize = 50 }

data GameList { games: List<GameView>, next: Text? }
GameList is Json { writes_null = true }

fn list(_: SignedIn<Text>, request: Request, wanted: Wanted) -> GameList {
  database.read(request, state => {
    page = if wanted.developer is some(developer) {
      rows = state.games.all_with_key(it => it.developer, developer)
      rows.page(wanted.from, wanted.limit, (id, game) => view(id, game))
    } else {
      state.games.all().page(wanted.from, wanted.limit, (id, game) => view(id, game))
    }

    GameList { games: page.items, next: page.next }
  })
}

fn show(_: SignedIn<Text>, id: Str) -> GameView {
  view(id, error.found(database.state().games.get(id)))
}

data NewGame is Json { title: Title, prices: Prices, includes: Included = [] }

fn create(caller: SignedIn<Text>, request: Request, new: NewGame) -> Response {
  database.write(request, caller, (state, tx) => {
    access.check_admitted(state, tx.user_id)
    included = state.contents_of("includes", new.includes)
    for part in included { access.check_own_game(tx, state.game(part)) }
    includes = Included.of(included)
      else fail error.new(422, "an edition can include up to 100 games", code: "too_many_games")

    id = tx.new_id()
    developer_name = (tx.members.get(tx.user_id) else panic("the caller is a member")).name
    game = Game {
      developer: tx.user_id,
      developer_name,
      title: new.title,
      prices: new.prices,
      includes,
    }

    state.games.insert(id, game)
    Created(view(id, game)).respond()
  })
}

data NewPrices is Json { prices: Prices }

fn set_prices(caller: SignedIn<Text>, request: Request, id: Str, new: NewPrices) -> Response {
  database.write(request, caller, (state, tx) => {
    var game = error.found(state.games.get(id))
    access.check_own_game(tx, game)
    game.prices = new.prices
    state.games.put(id, game)
    http.json_of(200, view(id, game))
  })
}
