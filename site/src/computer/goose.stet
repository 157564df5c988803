// The computer's goose. It always does the same thing in the same position, so it can be outwitted.
import ../rules/game { Game, Move }
import ./atlas { Atlas }
import ./routes { unreachable }

// It goes for the quickest forced catch, and otherwise gets as close as it can. It never sits on a
// doorstep, which would spoil the baker's game without winning its own.
pub fn choose(game: Game, edit atlas: Atlas) -> Move {
  require game.turn == :goose and not game.is_over()

  // A move that was refused would leave the person waiting for ever.
  claim game.allows(result)

  // A lured goose's moves take longer to weigh, and there's often no need.
  moves = game.moves()
  if moves is [only] { return only }
  if game.crust is :on_ground(_) and moves.has(:step(game.baker)) { return :step(game.baker) }

  best = moves.min_by(move => {
    outlook = atlas.outlook(game.after(move))
    (outlook.catch_in else unreachable, outlook.lead)
  })

  best else panic("there's always a move")
}
