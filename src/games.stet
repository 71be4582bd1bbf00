// The routes of the catalog.
import json { Json }
import server/http { Created, Reply, Request, Response, SignedIn }
import server/verbs { Verbs }
import ./catalog { Game, Prices, Title }
import ./state { database }

pub fn add_routes(edit router: http.Router<Text>) { router.write("POST /games", create) }

data GameView is Json { id: Text, developer: Text, title: Text, prices: Prices }

fn view(id: Str, game: Game) -> GameView {
  GameView { id, developer: game.developer, title: game.title, prices: game.prices }
}

data NewGame is Json { title: Title, prices: Prices }

fn create(caller: SignedIn<Text>, request: Request, new: NewGame) -> Response {
  database.write(request, caller, (state, tx) => {
    id = tx.new_id()
    game = Game { developer: tx.user_id, title: new.title, prices: new.prices }
    state.games.insert(id, game)
    Created(view(id, game)).respond()
  })
}
