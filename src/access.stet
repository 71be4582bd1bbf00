// Who may do what. Handlers don't test the caller themselves.
import error
import server/saved_state { Tx }
import ./catalog { Game }

// Every member may see a game. Only its developer may change it, or include it in an edition.
pub fn check_own_game(tx: Tx, game: Game) {
  claim succeeds == (game.developer == tx.user_id)

  if game.developer != tx.user_id {
    fail error.forbidden("that is another developer's game", code: "not_your_game")
  }
}
