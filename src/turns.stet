// Making a move.
import calls
import server/backend { Tx }
import ../share/game { Move, Refusal }
import ./state { State }

// `moves_seen` is how many moves had been made when the player chose this one, and `game_seen` is
// which game that was in, counting from 0. Without them, a move that was delayed, or sent from an
// old screen, could be played a round or a game later than it was meant.
export mutation make_move(
  edit db: State,
  edit tx: Tx,
  id: Text,
  moves_seen: Int,
  move: Move,
  game_seen: Int = 0,
) {
  // A move is accepted exactly when it's from an up-to-date screen, and the rules allow it.
  claim succeeds
    == ((old db).saved_picnic(id) is some(was)
      and was.game_index() == game_seen
      and was.moves.size == moves_seen
      and was.seat_of(tx.user_id) is some(seat)
      and was.stage is :playing
      and was.game() is some(position)
      and position.allows(seat, move))

  // The move that's saved is the one that was sent, and a replay makes it for the sender's seat.
  claim if succeeds {
    (old db).saved_picnic(id) is some(was)
      and db.saved_picnic(id) is some(now)
      and now.moves == was.moves + [move]
      and now.players == was.players
      and now.game_index() == was.game_index()
      and (was.game(), was.seat_of(tx.user_id), now.game())
        is (some(before), some(seat), some(after))
      and after.follows(before, seat, move)
  }

  claim db.changes_only(old db, id)

  seated = db.seated(tx.user_id, id)
  if seated.picnic.stage is :between_games(_) | :finished(_) {
    fail calls.invalid(explain(:game_over))
  }

  var game = seated.picnic.game() else fail calls.invalid("The picnic hasn't started yet.")
  if game_seen != seated.picnic.game_index() or moves_seen != seated.picnic.moves.size {
    fail calls.invalid("The game has moved on since you chose that. Have another look.")
  }

  game.play(seated.seat, move) catch refusal { fail calls.invalid(explain(refusal)) }
  db.stamp_and_save(tx, id, seated.picnic.with_move(move))
}

table explain(refusal: Refusal) -> Str {
  :game_over      => "The blanket can't open any further, so the game is over."
  :not_your_turn  => "It isn't your turn to set a dish yet."
  :already_placed => "You've already set your dish for this round."
  :off_blanket    => "A dish has to go on the blanket."
  :square_taken   => "There's already a dish on that square."
  :dishes_missing => "The blanket stays as it is until everyone has set a dish."
  :not_last       => "Only the player in last place may unfold."
  :no_room        => "The blanket would cross the county line that way."
}
