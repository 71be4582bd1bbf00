// Who may do what. Handlers don't test the caller themselves.
import error
import server/members { Member }
import server/saved_state { Tx }
import ./catalog { Game }

// Developers have role 0. Staff see every bundle and approve launches, and admins also appoint
// staff.
pub const staff_role = 1
pub const admin_role = 2

// An admin's role can't be changed, so that the store can't be left without one.
pub fn check_not_admin(member: Member) {
  if member.role >= admin_role {
    fail error.forbidden("that member is an admin", code: "outranked")
  }
}

// Every member may see a game. Only its developer may change it, or include it in an edition.
pub fn check_own_game(tx: Tx, game: Game) {
  claim succeeds == (game.developer == tx.user_id)

  if game.developer != tx.user_id {
    fail error.forbidden("that is another developer's game", code: "not_your_game")
  }
}
